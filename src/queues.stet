// The output queues, which are linked through the pool's slots. Nothing pauses the output, so a
// copy's time of leaving is known as it's queued.
import ./pool { Label, Length, Pool, Slot }
import ./schedule { Arrival }
import ./units { ByteTime, CellBytes, Cells, FrameBytes, FrameCells }

pub const no_time = Int.max_value()

// Queues are searched for copies that have left in blocks of this many, a row at a time.
pub const block_size = 64
pub const row_size = 16

// How many cells a frame takes, and how many of their bytes it leaves unfilled.
pub data Fit { size: Length where it > 0, waste: u16 }

pub fn Fit.new(bytes: Int, cell: CellBytes) -> Fit {
  padded = FrameBytes(max(bytes, units.min_frame_bytes))
  size = units.cells_for(padded, cell)
  Fit { size: u16(size), waste: u16(size * cell - padded) }
}

pub data Tail {
  idle_at: Int = 0,  // when the queue's last copy leaves
  last: u32 = 0,     // that copy's slot, until it's taken out
  worst_latency: Int = 0,
}

// Port n's queue is linked from slot n, which is its *head*.
pub type Queues {
  pub readonly links: List<ByteTime>,
  pub readonly pool: Pool,
  pub readonly tails: List<Tail>,
  pub readonly due: List<Int>,  // for each slot, when the copy after it in its queue leaves

  // No copy leaves each block before these times. Then come the least and the most of them.
  pub readonly block_due: List<Int>,
  pub readonly next_due: Int = no_time,
  last_block_due: Int = no_time,
}

pub fn Queues.new(links: [ByteTime], size: Cells, longest: FrameCells) -> Queues {
  heads = links.size.round_up(row_size)
  Queues {
    links,
    pool: Pool(size, longest, heads),
    tails: List.filled(links.size, Tail {}),
    due: List.filled(heads, no_time),
    block_due: List.filled(links.size.ceil_div(block_size), no_time),
  }
}

pub fn Queues.resize(edit self, size: Cells) { @pool.resize(size) }

pub fn Queues.forget_latencies(edit self) {
  for edit tail in @tails { tail.worst_latency = 0 }
}

// Stores a packet once, with the copy that will leave last. Of two that leave at once, that's the
// one for the higher port.
pub fn Queues.store(edit self, packet: Arrival, targets: [u16], fit: Fit) {
  last = @last_to_leave(packet, targets)
  for at, target in targets {
    @stock(u16(at == last) * fit.size)
    @push(packet, target, @links[target].wire_time(packet.bytes), fit, has_cells: at == last)
  }
}

// Returns a position among the targets.
inline fn Queues.last_to_leave(self, packet: Arrival, targets: [u16]) -> Size {
  var last: Size = 0, latest = Int.min_value()
  if targets.size == 1 { return last }
  for at, target in targets {
    leaves = max(packet.time, @tails[target].idle_at) + @links[target].wire_time(packet.bytes)
    if leaves >= latest { (last, latest) = (at, leaves) }
  }

  last
}

// Stores packets of one size, which are all bound for one port.
pub inline fn Queues.store_alike(edit self, arrivals: [Arrival], target: u16, fit: Fit) {
  var done: Size = 0
  while arrivals.get(done) is some(packet) {
    @stock(fit.size)
    @push(packet, target, packet.duration, fit, has_cells: true)
    done += 1
    if done < arrivals.size { done += @push_alike(arrivals[done..], target, fit) }
  }
}

// Sees to it that there's a spare chain of this many cells.
inline fn Queues.stock(edit self, cells: Length) {
  if @pool.has_spare(cells) { return }
  @pool.link_spare(cells)
  @due.grow_to(@pool.slots.size, no_time)
}

// Queues one copy of a packet, in a spare slot.
pub inline fn Queues.push(
  edit self,
  packet: Arrival,
  target: u16,
  duration: Int,
  fit: Fit,
  has_cells: Bool,
) {
  label = Label { length: fit.size, waste: u16(has_cells) * fit.waste, source: packet.source }
  id = @pool.take(u16(has_cells) * fit.size, label)

  edit tail = @tails[target]
  (head, last) = (u32(target), replace(edit tail.last, id))
  before = if @due[head] == no_time { head } else { last }
  leaves = max(packet.time, tail.idle_at) + duration
  tail.idle_at = leaves
  @pool.link(before, id)
  @due[before] = leaves
  @due[id] = no_time
  if leaves - packet.ready > tail.worst_latency { tail.worst_latency = leaves - packet.ready }

  if leaves < @last_block_due {
    @block_due[target / block_size] = min(@block_due[target / block_size], leaves)
    @next_due = min(@next_due, leaves)
    if @block_due.size == 1 { @last_block_due = leaves }
  }
}

// Adds packets to a queue that isn't empty, for as long as there are spare chains. Returns how many
// got one.
fn Queues.push_alike(edit self, arrivals: [Arrival], target: u16, fit: Fit) -> Size {
  require @due.size == @pool.slots.size

  var Tail { idle_at, last, worst_latency } = @tails[target], count: Size = 0
  while arrivals.get(count) is some(packet) and @pool.has_spare(fit.size) {
    idle_at = max(packet.time, idle_at) + packet.duration
    worst_latency = max(worst_latency, idle_at - packet.ready)
    id = @pool.take(fit.size, Label { length: fit.size, waste: fit.waste, source: packet.source })
    @pool.link(last, id)
    @due[last] = idle_at
    (last, count) = (id, count + 1)
  }

  @due[last] = no_time
  @tails[target] = Tail { idle_at, last, worst_latency }
  count
}

// Takes out a queue's first copy, and returns what its slot held.
pub inline fn Queues.pop(edit self, target: u16) -> Slot {
  id = @pool.slots[target].next
  slot = @pool.slots[id]
  @pool.link(target, slot.next)
  @pool.release(id)
  @due[target] = @due[id]
  slot
}

// Records a later time before which no copy leaves a block.
pub inline fn Queues.put_off(edit self, block: Size, time: Int) {
  @block_due[block] = time
  @last_block_due = no_time
}

pub inline fn Queues.reckon_next_due(edit self) {
  var least = no_time, most = 0
  for time in @block_due { (least, most) = (min(least, time), max(most, time)) }
  (@next_due, @last_block_due) = (least, most)
}

pub fn Queues.idle_at(self) -> Int { @tails.map(tail => tail.idle_at).max() else 0 }

// Returns the slots of a port's copies, in order.
pub fn Queues.slots_in(self, target: Int) -> List<u32> {
  var ids = List<u32>(), at = u32(target)
  while @due[at] != no_time {
    at = @pool.slots[at].next
    ids.push(at)
  }

  ids
}

pub fn Queues.holds_same_as(self, other: Queues) -> Bool {
  for target in 0..@tails.size {
    var mine = u32(target), theirs = u32(target)
    loop {
      if @due[mine] != other.due[theirs] { return false }
      if @due[mine] == no_time { break }
      (mine, theirs) = (@pool.slots[mine].next, other.pool.slots[theirs].next)
      (a, b) = (@pool.slots[mine], other.pool.slots[theirs])
      if a.cells != b.cells or a.label != b.label { return false }
    }
  }

  true
}
