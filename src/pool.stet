// The switch's packet memory: equal cells, linked into a chain for each packet. A packet's bytes
// don't affect the results, so a cell holds only its link.
//
// A freed chain stays linked, and waits with others of its length for the next packet that needs
// that many cells. So links are only followed when one length has run out.
import ./units { Cells, FrameCells }

const max_length = 1 << 11
pub type Length = u16 where it <= max_length

// Describes a chain, and the copy of a packet that holds it. The last cell's link means nothing,
// since `cells` says where the chain ends. Of a packet's copies, only the last to leave has cells.
pub type Slot {
  pub next: u32,  // the next slot in its queue, or among the spare ones
  first: u32,
  pub readonly cells: Length,
  pub length: u16,  // the packet's size in cells, which counts in every copy's queue
  pub waste: u16,   // the unfilled bytes of the chain's last cell
  pub source: u16,
}

// This is a head, and so is never spare.
const end: u32 = 0

const blank = Slot { next: end, first: 0, cells: 0, length: 0, waste: 0, source: 0 }

// A free cell is in a spare chain, or is one of the `loose` cells that are linked from
// `first_loose`, or has never been needed and so has no link yet.
pub type Pool {
  pub slots: List<Slot>,
  pub readonly size: Cells,
  longest: FrameCells,
  spare: [u32; max_length + 1] = [end; max_length + 1],  // the first spare slot of each length
  links: List<u32> = [],
  first_loose: u32 = 0,
  loose: Int = 0,
  next_to_break: FrameCells = 1,
}

// The first `heads` slots have no cells, and are the caller's to keep.
pub fn Pool.new(size: Cells, longest: FrameCells, heads: Size) -> Pool {
  require heads > 0

  Pool { slots: List.filled(heads, blank), size, longest }
}

// How many cells have ever been needed.
pub fn Pool.linked_cells(self) -> Int { @links.size }

pub fn Pool.resize(edit self, size: Cells) {
  require @links.size <= size

  @size = size
}

pub inline fn Pool.has_spare(self, cells: Length) -> Bool { @spare[cells] != end }

// Returns the slot of a chain of this many cells, which may be 0.
pub inline fn Pool.take(edit self, cells: Length) -> u32 {
  if not @has_spare(cells) { @link_spare(cells) }
  @take_spare(cells)
}

pub inline fn Pool.take_spare(edit self, cells: Length) -> u32 {
  id = @spare[cells]
  @spare[cells] = @slots[id].next
  id
}

pub inline fn Pool.release(edit self, id: u32) {
  cells = @slots[id].cells
  @slots[id].next = replace(edit @spare[cells], id)
}

// Makes a spare chain of this many cells from other free ones.
fn Pool.link_spare(edit self, cells: Length) {
  while @loose < cells and @links.size < @size {
    @links.push(@first_loose)
    (@first_loose, @loose) = (u32(@links.size - 1), @loose + 1)
  }

  var misses = 0
  while @loose < cells {
    misses = if @break_spare() { 0 } else { misses + 1 }
    if misses == @longest { panic("a packet is only admitted if there are cells for it") }
  }

  if @spare[0] == end {
    @spare[0] = u32(@slots.size)
    @slots.push(blank)
  }

  // The loose cells are already linked, so the chain only has to be cut off.
  id = @take_spare(0)
  @slots[id] = Slot { ..blank, first: @first_loose, cells, next: @spare[cells] }
  @spare[cells] = id
  for _ in 0..cells { @first_loose = @links[@first_loose] }
  @loose -= cells
}

// Adds a spare chain's cells to the loose ones. Each length takes its turn, and may have none.
fn Pool.break_spare(edit self) -> Bool {
  length = @next_to_break
  @next_to_break = if length < @longest { length + 1 } else { 1 }
  id = @spare[length]
  if id == end { return false }

  slot = @slots[id]
  var last = slot.first
  for _ in 1..length { last = @links[last] }
  @links[last] = @first_loose
  (@first_loose, @loose) = (slot.first, @loose + length)
  @spare[length] = slot.next
  @slots[id] = Slot { ..blank, next: replace(edit @spare[0], id) }
  true
}

// Follows every link, and returns whether each cell is in exactly one place: free, or in the chain
// of one of these slots.
pub fn Pool.is_sound(self, stored: [u32]) -> Bool {
  var is_seen = List.filled(@links.size, false)
  if not @mark(@first_loose, @loose, edit is_seen) { return false }

  for length in 1..=@longest {
    var id = @spare[length]
    while id != end {
      slot = @slots[id]
      if slot.cells != length or not @mark(slot.first, length, edit is_seen) { return false }
      id = slot.next
    }
  }

  for id in stored {
    if not @mark(@slots[id].first, @slots[id].cells, edit is_seen) { return false }
  }

  is_seen.all(seen => seen) and @links.size <= @size
}

// Marks a run of linked cells. Returns false if a link leads out of the pool, or to a cell that's
// already marked.
fn Pool.mark(self, first: u32, count: Int, edit is_seen: [Bool]) -> Bool {
  var at = first
  for _ in 0..count {
    if is_seen.get(at) != false { return false }
    is_seen[at] = true
    at = @links[at]
  }

  true
}
