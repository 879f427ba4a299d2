// The switch's packet memory: equal cells, linked into a chain for each packet.
//
// A freed chain stays linked, and waits with others of its length for the next packet that needs
// that many cells. So links are only followed when one length has run out.
import ./chains { Chains }
import ./topology { Payer }
import ./units { Cells, FrameCells }

const max_length = 1 << 11
pub type Length = u16 where it <= max_length

// What a queue has to know about a copy.
pub data Label {
  length: u16 = 0,  // the packet's size in cells, which counts in every copy's queue
  waste: u16 = 0,   // the unfilled bytes of the chain's last cell
  payer: Payer = 0,
}

// Stands for a chain, and for the copy of a packet that holds it. Of a packet's copies, only the
// last to leave has cells.
pub data Slot {
  next: u32,  // the next slot in its queue, or among the spare ones
  cells: Length,
  label: Label,
  is_taken: ProofOnly<Bool>,
}

// This is a head, and so is never spare.
const end: u32 = 0

fn blank(next: u32, is_taken: Bool) -> Slot {
  Slot { next, cells: 0, label: Label {}, is_taken: proof_only(is_taken) }
}

pub type Pool {
  pub readonly slots: List<Slot>,
  pub readonly size: Cells,
  chains: Chains,  // one for each slot
  longest: FrameCells,
  spare: [u32; max_length + 1] = [end; max_length + 1],  // the first spare slot of each length
  next_to_break: FrameCells = 1,
  spare_lists: ProofOnly<List<List<u32>>>,  // all the spare slots of each length, in order
}
  // Free and occupied cells add up to the pool.
  claim @free() + @occupied() == @size and @chains.links.size <= @size

  // A slot really has as many cells as it says.
  claim @chains.cells.size == @slots.size
    and every id, slot in @slots { @chains.cells[id].size == slot.cells }

  // A slot is either taken, or is linked once among the spare ones of its length.
  claim @is_taken(end) and @spare_lists.size == max_length + 1
  claim every length, ids in @spare_lists {
    is_linked(@slots, @spare[length], ids) and every id: u32 {
      ids.count_of(id) == if is_spare(@slots, id, length) { 1 } else { 0 }
    }
  }
  claim every method except [resize] { @size == old @size }

// A free cell is in a spare chain, or is loose, or has never been needed and so has no link yet.
pub spec fn Pool.free(self) -> Int {
  in_spares = @slots.sum(slot => if slot.is_taken { 0 } else { Int(slot.cells) })
  in_spares + @chains.loose + @size - @chains.links.size
}

pub spec fn Pool.occupied(self) -> Int {
  @slots.sum(slot => if slot.is_taken { Int(slot.cells) } else { 0 })
}

pub spec fn Pool.is_taken(self, id: Int) -> Bool { @slots.get(id) is some(slot) and slot.is_taken }

// Whether the same slots are taken, and they hold what they did.
pub spec fn Pool.has_same_taken(self, before: Pool) -> Bool {
  @slots.size >= before.slots.size
    and @occupied() == before.occupied()
    and every id, slot in @slots {
      if before.is_taken(id) { slot == before.slots[id] } else { not slot.is_taken }
    }
}

spec fn is_spare(slots: [Slot], id: u32, length: Int) -> Bool {
  slots.get(id) is some(slot) and not slot.is_taken and slot.cells == length
}

spec fn is_linked(slots: [Slot], first: u32, ids: [u32]) -> Bool {
  first == (ids.first() else end) and every at, id in ids {
    slots.get(id) is some(slot) and slot.next == (ids.get(at + 1) else end)
  }
}

// The first `heads` slots have no cells, and are the caller's to keep.
pub fn Pool.new(size: Cells, longest: FrameCells, heads: Size) -> Pool {
  require heads > 0
  claim result.size == size and result.occupied() == 0
  claim result.slots.size == heads and every slot in result.slots { slot.is_taken }

  Pool {
    slots: List.filled(heads, blank(end, is_taken: true)),
    chains: Chains(heads),
    size,
    longest,
    spare_lists: proof_only(range_list(0, max_length + 1).map(_ => List<u32>())),
  }
}

// How many cells have ever been needed.
pub fn Pool.linked_cells(self) -> Int { @chains.links.size }

pub fn Pool.resize(edit self, size: Cells) {
  require @linked_cells() <= size
  claim @size == size and @slots == old @slots

  @size = size
}

pub inline fn Pool.has_spare(self, cells: Length) -> Bool { @spare[cells] != end }

// Returns the slot of a spare chain of this many cells, which may be 0.
pub inline fn Pool.take(edit self, cells: Length, label: Label) -> u32 {
  proved require @has_spare(cells)
  claim @occupied() == (old self).occupied() + cells and @free() == (old self).free() - cells

  // Nobody else had the slot, and no other slot changes.
  claim @is_taken(result) and not (old self).is_taken(result)
  claim @slots[result].cells == cells and @slots[result].label == label
  claim @slots == (old @slots).with_item_at(result, @slots[result])

  id = @spare[cells]
  @spare[cells] = @slots[id].next
  @slots[id].label = label
  @slots[id].is_taken = proof_only(true)
  @spare_lists = proof_only(@spare_lists.with_item_at(cells, @spare_lists[cells][1..]))
  id
}

pub inline fn Pool.link(edit self, id: u32, next: u32) {
  proved require @is_taken(id)
  claim @slots == (old @slots).with_item_at(id, Slot { ..old @slots[id], next })
  claim @occupied() == (old self).occupied()

  @slots[id].next = next
}

// Frees a slot's cells. It can't be released twice.
pub inline fn Pool.release(edit self, id: u32) {
  proved require @is_taken(id) and id > 0
  spec freed = (old @slots)[id].cells
  claim @occupied() == (old self).occupied() - freed and @free() == (old self).free() + freed
  claim not @is_taken(id) and @slots == (old @slots).with_item_at(id, @slots[id])

  cells = @slots[id].cells
  @slots[id].next = replace(edit @spare[cells], id)
  @slots[id].is_taken = proof_only(false)
  @spare_lists = proof_only(@spare_lists.with_item_at(cells, [id] + @spare_lists[cells]))
}

// Makes a spare chain of this many cells from other free ones.
pub fn Pool.link_spare(edit self, cells: Length) {
  claim @has_spare(cells) and @has_same_taken(old self)

  @loosen(cells)
  id = @take_blank()
  if cells > 0 { @chains.fill(id, cells) }
  @slots[id].cells = cells
  @release(id)
}

// Sees to it that this many cells are loose.
fn Pool.loosen(edit self, cells: Length) {
  claim @has_same_taken(old self)

  while @chains.loose < cells and @chains.links.size < @size { @chains.add_loose_cell() }

  var misses = 0
  while @chains.loose < cells {
    misses = if @break_spare() { 0 } else { misses + 1 }
    if misses == @longest { panic("a packet is only admitted if there are cells for it") }
  }
}

// Returns a slot that has no cells, which may be a new one.
fn Pool.take_blank(edit self) -> u32 {
  if @has_spare(0) { return @take(0, Label {}) }
  id = u32(@slots.size)
  @slots.push(blank(end, is_taken: true))
  @chains.add_empty()
  id
}

// Adds a spare chain's cells to the loose ones. Each length takes its turn, and may have none.
fn Pool.break_spare(edit self) -> Bool {
  claim @has_same_taken(old self)

  length = u16(@next_to_break)
  @next_to_break = if length < @longest { length + 1 } else { 1 }
  if not @has_spare(length) { return false }

  id = @take(length, Label {})
  @chains.loosen(id, length)
  @slots[id].cells = 0
  @release(id)
  true
}

// Follows every link, and returns whether each cell is in exactly one place: free, or in the chain
// of one of these slots.
pub fn Pool.is_sound(self, stored: [u32]) -> Bool {
  var is_seen = List.filled(@linked_cells(), false)
  if not @chains.mark_loose(edit is_seen) { return false }

  for length in 1..=@longest {
    var id = @spare[length]
    while id != end {
      slot = @slots[id]
      if slot.cells != length or not @chains.mark_chain(id, length, edit is_seen) { return false }
      id = slot.next
    }
  }

  for id in stored {
    if not @chains.mark_chain(id, @slots[id].cells, edit is_seen) { return false }
  }

  is_seen.all(seen => seen) and @linked_cells() <= @size
}
