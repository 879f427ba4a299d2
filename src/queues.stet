// The output queues, which are linked through the pool's slots. Nothing pauses the output, so a
// copy's time of leaving is known as it's queued.
import ./arrival { Arrival }
import ./pool { Label, Length, Pool, Slot }
import ./topology { Payer }
import ./units {
  ByteTime, CellBytes, Cells, FrameBytes, FrameCells, Time, WireTime, no_time, priority_count,
}

// Queues are searched for copies that have left in blocks of this many, a row at a time.
pub const block_size = 64
pub const row_size = 16

// How many cells a frame takes, and how many of their bytes it leaves unfilled.
pub data Fit { size: Length where it > 0, waste: u16 }

pub fn Fit.new(bytes: Int, cell: CellBytes) -> Fit {
  padded = FrameBytes(max(bytes, units.min_frame_bytes))
  size = units.cells_for(padded, cell)
  Fit { size: u16(size), waste: u16(size * cell - padded) }
}

pub data Tail {
  idle_at: Time = 0,  // when the queue's last copy leaves
  last: u32 = 0,      // that copy's slot, until it's taken out
  worst_latency: Int = 0,
}

// One copy of a packet.
pub data Queued { slot: u32, leaves: Time, cells: Length, label: Label }

// Port n's queue is linked from slot n, which is its *head*.
pub type Queues {
  pub readonly links: List<ByteTime>,
  pub readonly pool: Pool,
  pub readonly tails: List<Tail>,
  pub readonly worst_latencies: [Int; priority_count] = [0; priority_count],
  pub readonly due: List<Int>,  // for each slot, when the copy after it in its queue leaves

  // No copy leaves each block before these times. Then come the least and the most of them.
  pub readonly block_due: List<Int>,
  pub readonly next_due: Int = no_time,
  last_block_due: Int = no_time,

  pub readonly copies: ProofOnly<List<List<Queued>>>,  // what's in each queue, in order
}
  claim @copies.size == @tails.size and @due.size == @pool.slots.size
  claim @block_due.size == @tails.size.ceil_div(block_size)

  // The copies have all the occupied cells, and the real links and times agree with `copies`.
  claim @pool.occupied() == cells_in(@copies)
  claim have_slots(@copies, @pool) and share_no_slot(@copies)
  claim every target, queue in @copies {
    is_linked(queue, target, @pool.slots, @due) and is_in_order(queue, @tails[target])
  }

  // A search that goes by the blocks' times misses no copy, and finds none where there's no port.
  claim every target in 0..@tails.size {
    @next_due <= @due[target] and @block_due[target / block_size] <= @due[target]
  }
  claim heads_for(@tails.size) <= @due.size
    and every unused in @tails.size..heads_for(@tails.size) { @due[unused] == no_time }
  claim @next_due <= @last_block_due and every time in @block_due { time <= @last_block_due }

  claim every method { @tails.size == old @tails.size }
  claim every method except [resize] { @pool.size == old @pool.size }

// The heads are taken, and so is each copy's slot, which isn't one of them.
spec fn have_slots(copies: [List<Queued>], memory: Pool) -> Bool {
  (every head in 0..heads_for(copies.size) { memory.is_taken(head) }) and every queue in copies {
    every each in queue {
      each.slot >= heads_for(copies.size) and memory.is_taken(each.slot)
    }
  }
}

spec fn share_no_slot(copies: [List<Queued>]) -> Bool {
  every a, one in copies {
    every b, other in copies {
      every i in 0..one.size {
        every j in 0..other.size { one[i].slot != other[j].slot or (a == b and i == j) }
      }
    }
  }
}

spec fn heads_for(ports: Int) -> Int { (ports + row_size - 1) / row_size * row_size }

spec fn is_linked(queue: [Queued], head: Int, slots: [Slot], due: [Int]) -> Bool {
  leads_to(head, queue.first(), slots, due) and every at, each in queue {
    leads_to(each.slot, queue.get(at + 1), slots, due)
      and slots[each.slot].cells == each.cells
      and slots[each.slot].label == each.label
  }
}

spec fn leads_to(id: Int, next: Queued?, slots: [Slot], due: [Int]) -> Bool {
  0 <= id < slots.size
    and id < due.size
    and if next is some(each) {
      slots[id].next == each.slot and due[id] == each.leaves
    } else {
      due[id] == no_time
    }
}

spec fn is_in_order(queue: [Queued], tail: Tail) -> Bool {
  (every later in 0..queue.size {
    every at in 0..later { queue[at].leaves <= queue[later].leaves }
  })
    and (queue.is_empty()
      or (queue[queue.size - 1].slot == tail.last and queue[queue.size - 1].leaves == tail.idle_at))
}

spec fn cells_in(copies: [List<Queued>]) -> Int {
  copies.sum(queue => queue.sum(each => Int(each.cells)))
}

// A queue's length counts all of a packet's cells, whichever copy has them.
pub spec fn length_of(queue: [Queued]) -> Int { queue.sum(each => Int(each.label.length)) }

// The cells of the packets that are charged to one account.
pub spec fn cells_from(copies: [List<Queued>], payer: Int) -> Int {
  copies.sum(queue => queue.sum(each => if each.label.payer == payer {
    Int(each.cells)
  } else {
    0
  }))
}

pub fn Queues.new(links: [ByteTime], size: Cells, longest: FrameCells) -> Queues {
  claim result.pool.size == size and result.tails.size == links.size
  claim every queue in result.copies { queue.is_empty() }

  heads = links.size.round_up(row_size)
  Queues {
    links,
    pool: Pool(size, longest, heads),
    tails: List.filled(links.size, Tail {}),
    due: List.filled(heads, no_time),
    block_due: List.filled(links.size.ceil_div(block_size), no_time),
    copies: proof_only(range_list(0, links.size).map(_ => List<Queued>())),
  }
}

pub fn Queues.resize(edit self, size: Cells) { @pool.resize(size) }

pub fn Queues.forget_latencies(edit self) {
  for edit tail in @tails { tail.worst_latency = 0 }
  @worst_latencies.fill(0)
}

// Stores a packet once, with the copy that will leave last. Of two that leave at once, that's the
// one for the higher port.
pub fn Queues.store(edit self, packet: Arrival, targets: [u16], fit: Fit) {
  require not targets.is_empty()
  claim is_added(old @copies, @copies, packet.tag.payer(), fit.size, targets, fit.size)
  claim if are_distinct(targets) {
    leaves_with_last_copy(old @copies, @copies, targets, fit.size)
  }

  last = @last_to_leave(packet, targets)
  for at, target in targets {
    spec taken = if at > last { fit.size } else { 0 }

    invariant is_added(old @copies, @copies, packet.tag.payer(), taken, targets[..at], fit.size)
    invariant @links == old @links
      and if are_distinct(targets) {
        every position, each in targets {
          if position < at {
            has_grown(old @copies, @copies, each)
              and newest(@copies[each]).leaves == (old self).leaving_time(packet, each)
              and newest(@copies[each]).cells == if position == last { fit.size } else { 0 }
          } else {
            @copies.get(each) == (old @copies).get(each)
              and @tails.get(each) == (old @tails).get(each)
          }
        }
      }

    @stock(u16(at == last) * fit.size)
    @push(packet, target, @links[target].wire_time(packet.bytes), fit, has_cells: at == last)
  }
}

spec fn are_distinct(targets: [u16]) -> Bool {
  every later in 0..targets.size {
    every at in 0..later { targets[at] != targets[later] }
  }
}

// Each target has one more copy. One that has any cells has them all, and no other leaves after it.
spec fn leaves_with_last_copy(
  before: [List<Queued>],
  after: [List<Queued>],
  targets: [u16],
  size: Int,
) -> Bool {
  (every target in targets { has_grown(before, after, target) }) and every target in targets {
    added = newest(after[target])
    added.cells == 0
      or (added.cells == size
        and every other in targets { newest(after[other]).leaves <= added.leaves })
  }
}

spec fn has_grown(before: [List<Queued>], after: [List<Queued>], target: u16) -> Bool {
  target < before.size and target < after.size and after[target].size == before[target].size + 1
}

spec fn newest(queue: [Queued]) -> Queued {
  require not queue.is_empty()

  queue[queue.size - 1]
}

spec fn Queues.leaving_time(self, packet: Arrival, target: u16) -> Int {
  tail = @tails.get(target) else return no_time
  link = @links.get(target) else return no_time
  max(packet.time, tail.idle_at) + link.wire_time(packet.bytes)
}

// A packet has taken its cells once, and has lengthened the queue of each copy.
pub spec fn is_added(
  before: [List<Queued>],
  after: [List<Queued>],
  payer: Payer,
  cells: Int,
  targets: [u16],
  length: Int,
) -> Bool {
  after.size == before.size
    and cells_in(after) == cells_in(before) + cells
    and (every other: Payer {
      cells_from(after, other) == cells_from(before, other) + if other == payer { cells } else { 0 }
    })
    and every queue in 0..before.size {
      length_of(after[queue])
        == length_of(before[queue]) + length * targets.count(target => target == queue)
    }
}

// Returns a position among the targets.
inline fn Queues.last_to_leave(self, packet: Arrival, targets: [u16]) -> Size {
  claim targets.is_empty() or result < targets.size
  claim every target in targets {
    @leaving_time(packet, target) <= @leaving_time(packet, targets[result])
  }

  claim every later in result + 1..targets.size {
    @leaving_time(packet, targets[later]) < @leaving_time(packet, targets[result])
  }

  var last: Size = 0, latest = Int.min_value()
  if targets.size == 1 { return last }
  for at, target in targets {
    invariant if at == 0 {
      last == 0 and latest == Int.min_value()
    } else {
      last < at and latest == @leaving_time(packet, targets[last])
    }

    leaves = max(packet.time, @tails[target].idle_at) + @links[target].wire_time(packet.bytes)
    if leaves >= latest { (last, latest) = (at, leaves) }
  }

  last
}

// Stores packets of one size and priority, which are all bound for one port.
pub inline fn Queues.store_alike(edit self, arrivals: [Arrival], target: u16, fit: Fit) {
  claim are_added(old @copies, @copies, arrivals, target, fit.size)

  var done: Size = 0
  while arrivals.get(done) is some(packet) {
    invariant done <= arrivals.size
      and are_added(old @copies, @copies, arrivals[..done], target, fit.size)

    @stock(fit.size)
    @push(packet, target, packet.tag.duration(), fit, has_cells: true)
    done += 1
    if done < arrivals.size { done += @push_alike(arrivals[done..], target, fit) }
  }
}

// Each packet has taken this many cells for its own payer, and has lengthened the one queue.
pub spec fn are_added(
  before: [List<Queued>],
  after: [List<Queued>],
  packets: [Arrival],
  target: u16,
  size: Int,
) -> Bool {
  after.size == before.size
    and cells_in(after) == cells_in(before) + packets.size * size
    and (every payer: Payer {
      cells_from(after, payer)
        == cells_from(before, payer)
          + packets.sum(packet => if packet.tag.payer() == payer { size } else { 0 })
    })
    and every queue in 0..before.size {
      length_of(after[queue])
        == length_of(before[queue]) + if queue == target { packets.size * size } else { 0 }
    }
}

// Sees to it that there's a spare chain of this many cells.
inline fn Queues.stock(edit self, cells: Length) {
  claim @pool.has_spare(cells) and @copies == old @copies

  if @pool.has_spare(cells) { return }
  @pool.link_spare(cells)
  @due.grow_to(@pool.slots.size, no_time)
}

// Queues one copy of a packet, in a spare slot.
pub inline fn Queues.push(
  edit self,
  packet: Arrival,
  target: u16,
  duration: WireTime,
  fit: Fit,
  has_cells: Bool,
) {
  spec cells = if has_cells { fit.size } else { 0 }
  proved require @pool.has_spare(cells)
  claim target < @copies.size
    and @copies[target].last() is some(added)
    and @copies == (old @copies).with_item_at(target, (old @copies)[target] + [added])
    and added.leaves == max(packet.time, old @tails[target].idle_at) + duration
    and added.cells == cells
    and added.label.length == fit.size
    and added.label.payer == packet.tag.payer()
  claim is_added(old @copies, @copies, packet.tag.payer(), cells, [target], fit.size)
  claim @tails == (old @tails).with_item_at(target, @tails[target])

  label = Label { length: fit.size, waste: u16(has_cells) * fit.waste, payer: packet.tag.payer() }
  id = @pool.take(u16(has_cells) * fit.size, label)

  edit tail = @tails[target]
  (head, last) = (u32(target), replace(edit tail.last, id))
  before = if @due[head] == no_time { head } else { last }
  leaves = max(packet.time, tail.idle_at) + duration
  tail.idle_at = leaves
  @pool.link(before, id)
  @due[before] = leaves
  @due[id] = no_time
  @copies = proof_only(
    @copies.with_item_at(target, @copies[target] + [Queued { slot: id, leaves, cells, label }])
  )
  if leaves - packet.ready > tail.worst_latency { tail.worst_latency = leaves - packet.ready }
  raise(edit @worst_latencies[packet.tag.priority()], leaves - packet.ready)

  if leaves < @last_block_due {
    @block_due[target / block_size] = min(@block_due[target / block_size], leaves)
    @next_due = min(@next_due, leaves)
    if @block_due.size == 1 { @last_block_due = leaves }
  }
}

// A record is seldom broken, so a test is quicker than `max`.
inline fn raise(edit record: Int, value: Int) {
  if value > record { record = value }
}

// Adds packets to a queue that isn't empty, for as long as there are spare chains. Returns how many
// got one.
fn Queues.push_alike(edit self, arrivals: [Arrival], target: u16, fit: Fit) -> Size {
  require @due.size == @pool.slots.size
  proved require target < @copies.size and not @copies[target].is_empty()
  claim result <= arrivals.size
    and are_added(old @copies, @copies, arrivals[..result], target, fit.size)

  var Tail { idle_at, last, .. } = @tails[target], worst_latency = 0, count: Size = 0
  while arrivals.get(count) is some(packet) and @pool.has_spare(fit.size) {
    invariant count <= arrivals.size
      and are_added(old @copies, @copies, arrivals[..count], target, fit.size)
    invariant have_slots(@copies, @pool) and share_no_slot(@copies)
    invariant @pool.occupied() == cells_in(@copies) and @due.size == @pool.slots.size
    invariant @copies == (old @copies).with_item_at(target, @copies[target])
    invariant not @copies[target].is_empty()
      and is_in_order(@copies[target], Tail { idle_at, last })
    invariant last < @due.size and heads_for(@tails.size) <= last
    invariant every head in 0..heads_for(@tails.size) { @due[head] == (old @due)[head] }
    invariant every head, queue in @copies {
      is_linked(queue, head, @pool.slots, @due.with_item_at(last, no_time))
    }

    idle_at = max(packet.time, idle_at) + packet.tag.duration()
    worst_latency = max(worst_latency, idle_at - packet.ready)
    label = Label { length: fit.size, waste: fit.waste, payer: packet.tag.payer() }
    id = @pool.take(fit.size, label)
    @pool.link(last, id)
    @due[last] = idle_at
    spec added = Queued { slot: id, leaves: idle_at, cells: fit.size, label }
    @copies = proof_only(@copies.with_item_at(target, @copies[target] + [added]))
    (last, count) = (id, count + 1)
  }

  @due[last] = no_time
  raise(edit @worst_latencies[arrivals[0].tag.priority()], worst_latency)
  raise(edit worst_latency, @tails[target].worst_latency)
  @tails[target] = Tail { idle_at, last, worst_latency }
  count
}

// Takes out a queue's first copy, and returns what its slot held.
pub inline fn Queues.pop(edit self, target: u16) -> Slot {
  proved require target < @tails.size and @due[target] != no_time
  claim (old @copies)[target].first() is some(first)
    and @copies == (old @copies).with_item_at(target, (old @copies)[target][1..])
    and first.leaves == old @due[target]
    and first.cells == result.cells
    and first.label == result.label
  claim @pool.free() == (old @pool).free() + result.cells
  claim every other in 0..@tails.size { other == target or @due[other] == (old @due)[other] }

  id = @pool.slots[target].next
  slot = @pool.slots[id]
  @pool.release(id)
  @pool.link(target, slot.next)  // Linking last is a little faster, as the next pop reads it.
  @due[target] = @due[id]
  @copies = proof_only(@copies.with_item_at(target, @copies[target][1..]))
  slot
}

// Records a later time before which no copy leaves a block.
pub inline fn Queues.put_off(edit self, block: Size, time: Int) {
  proved require every target in 0..@tails.size {
    target / block_size != block or time <= @due[target]
  }

  @block_due[block] = time
  @last_block_due = no_time
}

pub inline fn Queues.reckon_next_due(edit self) {
  var least = no_time, most = 0
  for at, time in @block_due {
    invariant every earlier in 0..at { least <= @block_due[earlier] <= most }

    (least, most) = (min(least, time), max(most, time))
  }

  (@next_due, @last_block_due) = (least, max(least, most))
}

pub fn Queues.idle_at(self) -> Int { @tails.map(tail => tail.idle_at).max() else 0 }

// Returns the slots of a port's copies, in order.
pub fn Queues.slots_in(self, target: Int) -> List<u32> {
  var ids = List<u32>(), at = u32(target)
  while @due[at] != no_time {
    at = @pool.slots[at].next
    ids.push(at)
  }

  ids
}

// Adds a step for each pair of copies that it compares.
pub fn Queues.holds_same_as(self, other: Queues, edit steps: Int) -> Bool {
  require @tails.size == other.tails.size
  claim if result { @has_copies_of(other) }

  for target in 0..@tails.size {
    invariant every done in 0..target { are_alike(@copies[done], other.copies[done]) }

    var mine = u32(target), theirs = u32(target)
    spec var count = 0
    loop {
      invariant 0 <= count <= min(@copies[target].size, other.copies[target].size)
      invariant mine == if count == 0 { target } else { @copies[target][count - 1].slot }
      invariant theirs == if count == 0 { target } else { other.copies[target][count - 1].slot }
      invariant are_alike(@copies[target][..count], other.copies[target][..count])

      if @due[mine] != other.due[theirs] { return false }
      if @due[mine] == no_time { break }
      (mine, theirs) = (@pool.slots[mine].next, other.pool.slots[theirs].next)
      (a, b) = (@pool.slots[mine], other.pool.slots[theirs])
      if a.cells != b.cells or a.label != b.label { return false }
      steps += 1
      spec count += 1
    }
  }

  true
}

pub spec fn Queues.has_copies_of(self, other: Queues) -> Bool {
  @copies.size == other.copies.size
    and every target, queue in @copies { are_alike(queue, other.copies[target]) }
}

// They may be in different slots.
spec fn are_alike(queue: [Queued], other: [Queued]) -> Bool {
  queue.size == other.size
    and every at, each in queue { each == Queued { ..other[at], slot: each.slot } }
}
