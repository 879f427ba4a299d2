// The switch's packet memory: equal cells, linked into a chain for each packet. A packet's bytes
// don't affect the results, so a cell holds only its link.
//
// A freed chain stays linked, and waits with others of its length for the next packet that needs
// that many cells. So links are only followed when one length has run out.
import ./units { Cells, FrameCells }

const max_length = 1 << 11
pub type Length = u16 where it <= max_length

// What a queue has to know about a copy.
pub data Label {
  length: u16 = 0,  // the packet's size in cells, which counts in every copy's queue
  waste: u16 = 0,   // the unfilled bytes of the chain's last cell
  source: u16 = 0,
}

// Stands for a chain, and for the copy of a packet that holds it. Of a packet's copies, only the
// last to leave has cells.
pub data Slot {
  next: u32,  // the next slot in its queue, or among the spare ones
  cells: Length,
  label: Label,
}

// The last cell's link means nothing, since its slot says how long the chain is.
data Chain { first: u32 = 0, last: u32 = 0 }

// This is a head, and so is never spare.
const end: u32 = 0

const blank = Slot { next: end, cells: 0, label: Label {} }

// A free cell is in a spare chain, or is one of the `loose` cells that are linked from
// `first_loose`, or has never been needed and so has no link yet.
pub type Pool {
  pub readonly slots: List<Slot>,
  chains: List<Chain>,  // for each slot
  pub readonly size: Cells,
  longest: FrameCells,
  spare: [u32; max_length + 1] = [end; max_length + 1],  // the first spare slot of each length
  links: List<u32> = [],
  first_loose: u32 = 0,
  loose: Int = 0,
  next_to_break: FrameCells = 1,
}

// The first `heads` slots have no cells, and are the caller's to keep.
pub fn Pool.new(size: Cells, longest: FrameCells, heads: Size) -> Pool {
  require heads > 0

  Pool { slots: List.filled(heads, blank), chains: List.filled(heads, Chain {}), size, longest }
}

// How many cells have ever been needed.
pub fn Pool.linked_cells(self) -> Int { @links.size }

pub fn Pool.resize(edit self, size: Cells) {
  require @links.size <= size

  @size = size
}

pub inline fn Pool.has_spare(self, cells: Length) -> Bool { @spare[cells] != end }

// Returns the slot of a spare chain of this many cells, which may be 0.
pub inline fn Pool.take(edit self, cells: Length, label: Label) -> u32 {
  id = @spare[cells]
  @spare[cells] = @slots[id].next
  @slots[id].label = label
  id
}

pub inline fn Pool.link(edit self, id: u32, next: u32) { @slots[id].next = next }

pub inline fn Pool.release(edit self, id: u32) {
  cells = @slots[id].cells
  @slots[id].next = replace(edit @spare[cells], id)
}

// Makes a spare chain of this many cells from other free ones.
pub fn Pool.link_spare(edit self, cells: Length) {
  while @loose < cells and @links.size < @size {
    @links.push(@first_loose)
    (@first_loose, @loose) = (u32(@links.size - 1), @loose + 1)
  }

  var misses = 0
  while @loose < cells {
    misses = if @break_spare() { 0 } else { misses + 1 }
    if misses == @longest { panic("a packet is only admitted if there are cells for it") }
  }

  if @spare[0] == end {
    @spare[0] = u32(@slots.size)
    @slots.push(blank)
    @chains.push(Chain {})
  }

  // The loose cells are already linked, so the chain only has to be cut off.
  id = @take(0, Label {})
  @slots[id] = Slot { ..blank, cells, next: @spare[cells] }
  @spare[cells] = id
  if cells == 0 { return }

  var last = @first_loose
  for _ in 1..cells { last = @links[last] }
  @chains[id] = Chain { first: @first_loose, last }
  @first_loose = @links[last]
  @loose -= cells
}

// Adds a spare chain's cells to the loose ones. Each length takes its turn, and may have none.
fn Pool.break_spare(edit self) -> Bool {
  length = @next_to_break
  @next_to_break = if length < @longest { length + 1 } else { 1 }
  id = @spare[length]
  if id == end { return false }

  @links[@chains[id].last] = @first_loose
  (@first_loose, @loose) = (@chains[id].first, @loose + length)
  @spare[length] = @slots[id].next
  @slots[id] = Slot { ..blank, next: replace(edit @spare[0], id) }
  true
}

// Follows every link, and returns whether each cell is in exactly one place: free, or in the chain
// of one of these slots.
pub fn Pool.is_sound(self, stored: [u32]) -> Bool {
  var is_seen = List.filled(@links.size, false)
  if @loose > 0 and @mark(@first_loose, @loose, edit is_seen) is none { return false }

  for length in 1..=@longest {
    var id = @spare[length]
    while id != end {
      slot = @slots[id]
      if slot.cells != length or not @mark_chain(id, edit is_seen) { return false }
      id = slot.next
    }
  }

  for id in stored {
    if not @mark_chain(id, edit is_seen) { return false }
  }

  is_seen.all(seen => seen) and @links.size <= @size
}

fn Pool.mark_chain(self, id: u32, edit is_seen: [Bool]) -> Bool {
  cells = @slots[id].cells
  cells == 0 or @mark(@chains[id].first, cells, edit is_seen) == @chains[id].last
}

// Marks a run of linked cells, and returns the last. Returns none if a link leads out of the pool,
// or to a cell that's already marked.
fn Pool.mark(self, first: u32, count: Int, edit is_seen: [Bool]) -> u32? {
  var at = first, last = first
  for _ in 0..count {
    if try is_seen.get(at) { return none }
    is_seen[at] = true
    (last, at) = (at, @links[at])
  }

  last
}
