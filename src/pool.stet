// The switch's packet memory: equal cells, linked into a chain for each packet. A packet's bytes
// don't affect the results, so a cell holds only its link.
//
// A freed chain stays linked, and waits with others of its length for the next packet that needs
// that many cells. So links are only followed when one length has run out.
import ./units { Cells, FrameCells }

// Describes a chain, and the copy of a packet that holds it. The last cell's link means nothing,
// since `cells` says where the chain ends. Of a packet's copies, only the last to leave has cells.
pub type Slot {
  pub leaves: Int,  // when the copy's last bit does
  pub next: u32,    // the next slot in its queue, or among the spare ones
  first: u32,
  pub readonly cells: u16,
  pub length: u16,  // the packet's size in cells, which counts in every copy's queue
  pub waste: u16,   // the unfilled bytes of the chain's last cell
  pub source: u16,
}

// This slot ends every list, and never leaves.
pub const end: u32 = 0
pub const no_time = Int.max_value()

const blank = Slot {
  leaves: no_time,
  next: end,
  first: 0,
  cells: 0,
  length: 0,
  waste: 0,
  source: 0,
}

// A free cell is in a spare chain, or is one of the `loose` cells that are linked from
// `first_loose`, or has never been needed and so has no link yet.
pub type Pool {
  pub slots: List<Slot>,
  pub readonly size: Cells,
  pub readonly taken: Int = 0,  // These two count cells, from the start.
  pub readonly returned: Int = 0,
  spare: List<u32>,  // the first spare slot of each length
  links: List<u32> = [],
  first_loose: u32 = 0,
  loose: Int = 0,
  next_to_break: Int = 1,
}

// Slots 1 to `heads` have no cells, and are the caller's to keep.
pub fn Pool.new(size: Cells, longest: FrameCells, heads: Size) -> Pool {
  Pool { slots: List.filled(heads + 1, blank), size, spare: List.filled(longest + 1, end) }
}

pub fn Pool.resize(edit self, size: Cells) {
  require @links.size <= size

  @size = size
}

pub inline fn Pool.occupied(self) -> Int { @taken - @returned }

pub inline fn Pool.has_spare(self, cells: Int) -> Bool { @spare[cells] != end }

// Returns the slot of a chain of this many cells, which may be 0.
pub fn Pool.take(edit self, cells: Int) -> u32 {
  if not @has_spare(cells) { @link_spare(cells) }
  @take_spare(cells)
}

pub inline fn Pool.take_spare(edit self, cells: Int) -> u32 {
  id = @spare[cells]
  @spare[cells] = @slots[id].next
  @taken += cells
  id
}

pub inline fn Pool.release(edit self, id: u32) {
  cells = @slots[id].cells
  @slots[id].next = replace(edit @spare[cells], id)
  @returned += cells
}

// Makes a spare chain of this many cells from other free ones.
fn Pool.link_spare(edit self, cells: Int) {
  require @occupied() + cells <= @size

  while @loose < cells and @links.size < @size {
    @links.push(@first_loose)
    (@first_loose, @loose) = (u32(@links.size - 1), @loose + 1)
  }

  while @loose < cells { @break_spare() }

  if @spare[0] == end {
    @spare[0] = u32(@slots.size)
    @slots.push(blank)
  }

  // The loose cells are already linked, so the chain only has to be cut off.
  id = @take_spare(0)
  @slots[id] = Slot { ..blank, first: @first_loose, cells: u16(cells), next: @spare[cells] }
  @spare[cells] = id
  for _ in 0..cells { @first_loose = @links[@first_loose] }
  @loose -= cells
}

// Adds a spare chain's cells to the loose ones. Each length takes its turn.
fn Pool.break_spare(edit self) {
  length = @next_to_break
  @next_to_break = if length + 1 < @spare.size { length + 1 } else { 1 }
  id = @spare[length]
  if id == end { return }

  slot = @slots[id]
  var last = slot.first
  for _ in 1..length { last = @links[last] }
  @links[last] = @first_loose
  (@first_loose, @loose) = (slot.first, @loose + length)
  @spare[length] = slot.next
  @slots[id] = Slot { ..blank, next: replace(edit @spare[0], id) }
}

// Follows every link, and returns whether each cell is in exactly one place: free, or in the chain
// of one of these slots.
pub fn Pool.is_sound(self, stored: [u32]) -> Bool {
  var is_seen = List.filled(@links.size, false)
  if not @mark(@first_loose, @loose, edit is_seen) { return false }

  for length in 1..@spare.size {
    var id = @spare[length]
    while id != end {
      slot = @slots[id]
      if slot.cells != length or not @mark(slot.first, length, edit is_seen) { return false }
      id = slot.next
    }
  }

  for id in stored {
    if not @mark(@slots[id].first, @slots[id].cells, edit is_seen) { return false }
  }

  is_seen.all(seen => seen)
    and @links.size <= @size
    and stored.sum(id => Int(@slots[id].cells)) == @occupied()
}

// Marks a run of linked cells. Returns false if a link leads out of the pool, or to a cell that's
// already marked.
fn Pool.mark(self, first: u32, count: Int, edit is_seen: [Bool]) -> Bool {
  var at = first
  for _ in 0..count {
    if is_seen.get(at) != false { return false }
    is_seen[at] = true
    at = @links[at]
  }

  true
}
