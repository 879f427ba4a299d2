// The switch's packet memory: equal cells, each linked to the next one of its packet or of the
// free list. A packet's bytes don't affect the results, so a cell holds only its bookkeeping.
import ./units { Cells, FrameCells }

type Cell {
  next: u32,
  copies: u32,  // In a packet's first cell, this counts the copies that have yet to leave.
}

// Refers to a stored packet. All of its copies hold the same Chain. The last cell's link means
// nothing, since `size` says where the chain ends.
pub type Chain { first: u32, last: u32, pub readonly size: u16 }

// The free list is the `free` cells that are linked from `first_free`.
pub type Pool { cells: List<Cell>, first_free: u32, pub readonly free: Cells }

pub fn Pool.new(size: Cells) -> Pool {
  cells = List.filled_by(size, index => Cell { next: u32(index + 1), copies: 0 })
  Pool { cells, first_free: 0, free: size }
}

// Stores a packet once, however many copies of it will be sent.
pub fn Pool.store(edit self, size: FrameCells, copies: u32) -> Chain {
  require size <= @free, copies > 0
  claim @free == old @free - size and result.size == size
  claim @cells[result.first].copies == copies

  // The front of the free list is already linked, so it only has to be cut off.
  first = @first_free
  var last = first
  for _ in 1..size { last = @cells[last].next }
  @first_free = @cells[last].next
  @free -= size
  @cells[first].copies = copies
  Chain { first, last, size: u16(size) }
}

// Lets go of one copy. If that was the last, frees the packet's cells and returns true.
pub fn Pool.release(edit self, chain: Chain) -> Bool {
  claim @cells[chain.first].copies == old @cells[chain.first].copies - 1
  claim result == (@cells[chain.first].copies == 0)
  claim @free == old @free + if result { chain.size } else { 0 }

  @cells[chain.first].copies -= 1
  if @cells[chain.first].copies > 0 { return false }

  @cells[chain.last].next = @first_free
  @first_free = chain.first
  @free += chain.size
  true
}

// Follows every link, and returns whether each cell is in exactly one place: on the free list, or
// in one of these packets.
pub fn Pool.is_sound(self, stored: [Chain]) -> Bool {
  var is_seen = List.filled(@cells.size, false)
  if @free > 0 and @mark(@first_free, @free, edit is_seen) is none { return false }

  for chain in stored {
    if @mark(chain.first, chain.size, edit is_seen) != chain.last { return false }
  }

  is_seen.all(seen => seen)
}

// Marks a run of linked cells, and returns the last. Returns none if a link leads out of the pool,
// or to a cell that's already marked.
fn Pool.mark(self, first: u32, count: Int, edit is_seen: [Bool]) -> u32? {
  var at = first, last = first
  for _ in 0..count {
    if try is_seen.get(at) { return none }
    is_seen[at] = true
    (last, at) = (at, @cells[at].next)
  }

  last
}
