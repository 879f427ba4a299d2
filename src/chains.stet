// The links between the pool's cells. A packet's bytes don't affect the results, so a cell holds
// only its link.

// The last cell's link means nothing, since a chain's owner knows how long it is.
data Ends { first: u32 = 0, last: u32 = 0 }

// Cells that are in no chain are *loose*, and are linked from `first_loose`.
pub type Chains {
  pub readonly links: List<u32> = [],
  pub readonly loose: Int = 0,
  first_loose: u32 = 0,
  ends: List<Ends>,

  // The cells that the links lead through, in order.
  pub readonly cells: ProofOnly<List<List<u32>>>,
  loose_cells: ProofOnly<List<u32>> = proof_only([]),
}
  // Each cell is in exactly one place.
  claim every cell: u32 {
    @loose_cells.count_of(cell) + @cells.sum(chain => chain.count_of(cell))
      == if cell < @links.size { 1 } else { 0 }
  }
  claim @loose + @cells.sum(chain => chain.size) == @links.size

  // The real links agree with those lists.
  claim @loose == @loose_cells.size and leads_through(@links, @first_loose, @loose_cells)
  claim @ends.size == @cells.size and every id, chain in @cells {
    leads_through(@links, @ends[id].first, chain)
      and (chain.is_empty() or chain[chain.size - 1] == @ends[id].last)
  }

spec fn leads_through(links: [u32], first: u32, cells: [u32]) -> Bool {
  (cells.is_empty() or cells[0] == first)
    and every at in 0..cells.size - 1 { links.get(cells[at]) == cells[at + 1] }
}

// Starts with this many empty chains, and no cells.
pub fn Chains.new(count: Size) -> Chains {
  claim result.links.is_empty() and result.cells.size == count
  claim every chain in result.cells { chain.is_empty() }

  Chains {
    ends: List.filled(count, Ends {}),
    cells: proof_only(range_list(0, count).map(_ => List<u32>())),
  }
}

pub fn Chains.add_empty(edit self) {
  claim @cells == old @cells + [[]] and @links == old @links and @loose == old @loose

  @ends.push(Ends {})
  @cells = proof_only(@cells + [[]])
}

pub fn Chains.add_loose_cell(edit self) {
  claim @cells == old @cells and @links.size == old @links.size + 1

  cell = u32(@links.size)
  @links.push(@first_loose)
  (@first_loose, @loose) = (cell, @loose + 1)
  @loose_cells = proof_only([cell] + @loose_cells)
}

// Fills an empty chain. The loose cells are already linked, so it only has to be cut off.
pub fn Chains.fill(edit self, id: u32, length: Int) {
  require 0 < length <= @loose
  proved require id < @cells.size and @cells[id].is_empty()
  claim @cells == (old @cells).with_item_at(id, @cells[id]) and @cells[id].size == length
  claim @links == old @links

  var last = @first_loose
  for done in 1..length {
    invariant last == @loose_cells[done - 1]

    last = @links[last]
  }

  @ends[id] = Ends { first: @first_loose, last }
  (@first_loose, @loose) = (@links[last], @loose - length)
  @cells = proof_only(@cells.with_item_at(id, @loose_cells[..length]))
  @loose_cells = proof_only(@loose_cells[length..])
}

// Adds a chain's cells to the loose ones.
pub fn Chains.loosen(edit self, id: u32, length: Int) {
  proved require id < @cells.size and @cells[id].size == length and length > 0
  claim @cells == (old @cells).with_item_at(id, []) and @links.size == old @links.size

  Ends { first, last } = @ends[id]
  prove not @loose_cells.has(last)
  prove every other, chain in @cells { other == id or not chain.has(last) }
  prove every at in 0..length - 1 { @cells[id][at] != last }
  @links[last] = @first_loose
  (@first_loose, @loose) = (first, @loose + length)
  @loose_cells = proof_only(@cells[id] + @loose_cells)
  @cells = proof_only(@cells.with_item_at(id, []))
}

// These two are for an audit. They return false if the links are broken.
pub fn Chains.mark_loose(self, edit is_seen: [Bool]) -> Bool {
  @mark(@first_loose, @loose, edit is_seen) is not none
}

pub fn Chains.mark_chain(self, id: u32, length: Int, edit is_seen: [Bool]) -> Bool {
  length == 0 or @mark(@ends[id].first, length, edit is_seen) == @ends[id].last
}

// Marks a run of linked cells, and returns the last. Returns none if a link leads out of the pool,
// or to a cell that's already marked.
fn Chains.mark(self, first: u32, count: Int, edit is_seen: [Bool]) -> u32? {
  var at = first, last = first
  for _ in 0..count {
    if try is_seen.get(at) { return none }
    is_seen[at] = true
    (last, at) = (at, @links[at])
  }

  last
}
