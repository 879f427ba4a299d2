// The switch's memory and output queues, as packets arrive and leave.
//
// Nothing pauses the output, so a copy's time of leaving is known as it's queued. Copies that have
// left are only taken out of the counts when it matters, which is called *settling*. Until then the
// counts are too high, so a packet that fits under them, and sets no record, needs no settling.
import hint
import masks
import cpu/simd512
import ./alpha { Alpha }
import ./arrivals { Arrival }
import ./budget { Budget, Verdict }
import ./outcome { Outcome, PortTotals, Usage }
import ./pool { Pool, no_time }
import ./senders { Standing }
import ./timers { Timer }
import ./units { ByteTime, CellBytes, CellShare, Cells, FrameBytes, FrameCells }

// Queues are searched for copies that have left in blocks of this many.
const block_size = 64

// Port n's queue is linked from slot n + 1.
type Output {
  idle_at: Int = 0,  // when its last copy leaves
  last: u32 = 0,
  peak_queue: u32 = 0,
  worst_latency: Int = 0,
  sent: Int = 0,
}

// These two are kept while a port is paused. Its resume depends on the free cells at the instant
// that one of its packets left, and so on what changed between then and the settling.
data Leaver { time: Int, target: u16, source: u16, cells: u16 }
data Change { time: Int, rank: i32, freed: i32 }

// At one instant, departures rank by their ports, and arrivals come after them all.
const arrival_rank: i32 = 1 << 16

inline fn Change.is_after(self, leaver: Leaver) -> Bool {
  @time + Int(@rank > i32(leaver.target)) > leaver.time
}

pub data Resume { source: u16, time: Int }

// Whether a packet from each kind of port might get in, although it's over its limit here.
pub data Doubts { lossy: Bool = false, lossless: Bool = false }

pub type Buffer {
  doubts: Doubts = Doubts {},
  cell: CellBytes,
  share: CellShare,
  links: List<ByteTime>,
  budget: Budget,
  pool: Pool,
  outputs: List<Output>,
  totals: List<PortTotals>,  // what `outputs` doesn't count

  // When the first copy leaves each queue, and no later than when one leaves each block, or any.
  due: List<Int>,
  block_due: List<Int>,
  pub readonly next_due: Int = no_time,

  wasted: Int = 0,  // These two count bytes, from the start.
  waste_returned: Int = 0,
  peak_cells: Int = 0,
  peak_waste: Int = 0,
  extra_copies: Int = 0,

  pub readonly paused: Int = 0,  // how many ports are
  paused_at: List<Int>,
  leavers: List<Leaver> = [],
  changes: List<Change> = [],
  pub resumes: List<Resume> = [],  // The caller passes these on to the senders.
}

pub fn Buffer.new(links: [ByteTime], cell: CellBytes, size: Cells, take budget: Budget) -> Buffer {
  Buffer {
    cell,
    share: CellShare(cell),
    links,
    pool: Pool(size, budget.limits.max_frame, heads: links.size),
    outputs: List.filled(links.size, Output {}),
    totals: budget.accounts.map(account => PortTotals { reserve: account.reserve }),
    budget,
    due: List.filled(links.size.round_up(16), no_time),
    block_due: List.filled(links.size.ceil_div(block_size), no_time),
    paused_at: List.filled(links.size, 0),
  }
}

pub fn Buffer.set_limits(
  edit self,
  size: Cells,
  queue_alpha: Alpha,
  pause_alpha: Alpha,
  doubts: Doubts,
) {
  @budget.set_limits(@budget.shared_size + size - @pool.size, queue_alpha, pause_alpha)
  @pool.resize(size)
  @doubts = doubts
}

// Takes packets from position `from` on, and returns the position of the first that's left for
// `arrive`. It stops at one that comes after `alarm`, whose id is a port, or once there are
// resumes.
pub fn Buffer.run(
  edit self,
  arrivals: [Arrival],
  from: Size,
  standings: [Standing],
  alarm: Timer,
) -> Size {
  var at = from
  loop {
    at = @run_unsettled(arrivals, at, standings, alarm)
    packet = arrivals.get(at) else return at
    if is_after(packet, alarm) or packet.group >= @outputs.size or packet.time < @next_due {
      return at
    }

    @settle(packet.time)
    if not @resumes.is_empty() { return at }
  }
}

inline fn is_after(packet: Arrival, alarm: Timer) -> Bool {
  packet.time >= alarm.time and (packet.time > alarm.time or packet.source > alarm.id)
}

// Takes the packets for one port that need no settling, cause no pause and find a spare chain.
fn Buffer.run_unsettled(
  edit self,
  arrivals: [Arrival],
  from: Size,
  standings: [Standing],
  alarm: Timer,
) -> Size {
  hint.no_inline()
  for at in from..arrivals.size {
    packet = arrivals[at]
    if is_after(packet, alarm) { return at }
    standing = standings[packet.source]
    if standing is :late { continue }
    if packet.group >= @outputs.size { return at }

    target = u16(packet.group)
    size = @share.cells_for(packet.bytes)
    if not @budget.has_room(packet.source, target, size, is_lossless: standing is :on_time) {
      if packet.time >= @next_due or standing is :on_time or @doubts.lossy { return at }
      @totals[packet.source].dropped += 1
      @totals[target].lost += 1
      continue
    }

    waste = size * @cell - packet.bytes
    length = @budget.queued[target] + size
    if length > @outputs[target].peak_queue
        or @pool.occupied() + size > @peak_cells
        or @wasted - @waste_returned + waste > @peak_waste
        or not @pool.has_spare(size) {
      return at
    }

    @budget.charge_shared(packet.source, target, size)
    @wasted += waste
    leaves = max(packet.time, @outputs[target].idle_at) + packet.duration
    @enqueue(@pool.take_spare(size), packet, target, leaves, size, waste)
    if @paused > 0 {
      @changes.push(Change { time: packet.time, rank: arrival_rank, freed: -i32(size) })
    }
  }

  arrivals.size
}

inline fn Buffer.enqueue(
  edit self,
  id: u32,
  packet: Arrival,
  target: u16,
  leaves: Int,
  size: FrameCells,
  waste: Int,
) {
  edit slot = @pool.slots[id]
  slot.leaves = leaves
  slot.next = pool.end
  slot.length = u16(size)
  slot.waste = u16(waste)
  slot.source = packet.source

  edit output = @outputs[target]
  due = @due[target]
  head = u32(target) + 1
  @pool.slots[if due == no_time { head } else { output.last }].next = id
  @due[target] = min(due, leaves)
  output.last = id
  output.idle_at = leaves
  output.sent += 1
  output.worst_latency = max(output.worst_latency, leaves - packet.ready)
  if leaves < @block_due[target / block_size] {
    hint.cold_path()
    @block_due[target / block_size] = leaves
    @next_due = min(@next_due, leaves)
  }
}

// The last bit of any kind of packet has arrived. Returns none, and leaves the packet, if it's over
// a limit that's in doubt.
pub fn Buffer.arrive(edit self, packet: Arrival, targets: [u16], is_lossless: Bool) -> Verdict? {
  source = packet.source
  size = @share.cells_for(packet.bytes)
  if @budget.accounts[source].is_paused or not @has_room(source, targets, size, is_lossless) {
    @settle(packet.time)
    is_in_doubt = if is_lossless { @doubts.lossless } else { @doubts.lossy }
    if is_in_doubt and not @has_room(source, targets, size, is_lossless) { return none }
  }

  verdict = if is_lossless {
    @budget.admit_lossless(source, targets, size)
  } else {
    @budget.admit_lossy(source, targets, size)
  }

  if verdict is :dropped {
    @totals[source].dropped += 1
    for target in targets { @totals[target].lost += 1 }
    return verdict
  }

  // A packet that goes in a reserve comes straight after a settling, so no leaver is before it.
  if @paused > 0 and packet.time >= @next_due {
    @changes.push(Change { time: packet.time, rank: arrival_rank, freed: -i32(size) })
  }

  @store(packet, targets, size)
  @note_peaks(packet, targets)
  if verdict is :admitted_with_pause {
    @paused += 1
    @paused_at[source] = packet.time
    @totals[source].pauses += 1
  }

  verdict
}

inline fn Buffer.has_room(
  self,
  source: u16,
  targets: [u16],
  size: FrameCells,
  is_lossless: Bool,
) -> Bool {
  targets.all(target => @budget.has_room(source, target, size, is_lossless))
}

// Stores a packet once, with the copy that will leave last. Of two that leave at once, that's the
// one for the higher port.
fn Buffer.store(edit self, packet: Arrival, targets: [u16], size: FrameCells) {
  var last = targets[0], latest = 0
  for target in targets {
    leaves = @leaving_time(packet, target)
    if leaves >= latest { (last, latest) = (target, leaves) }
  }

  waste = size * @cell - packet.bytes
  for target in targets {
    owned = Int(target == last)
    @enqueue(
      @pool.take(owned * size),
      packet,
      target,
      @leaving_time(packet, target),
      size,
      owned * waste,
    )
  }

  @wasted += waste
  @extra_copies += targets.size - 1
}

inline fn Buffer.leaving_time(self, packet: Arrival, target: u16) -> Int {
  max(packet.time, @outputs[target].idle_at) + @links[target].wire_time(packet.bytes)
}

fn Buffer.note_peaks(edit self, packet: Arrival, targets: [u16]) {
  edit totals = @totals[packet.source]
  totals.peak_reserve = max(totals.peak_reserve, @budget.accounts[packet.source].reserve_used)
  if @pool.occupied() <= @peak_cells
      and @wasted - @waste_returned <= @peak_waste
      and targets.all(target => @budget.queued[target] <= @outputs[target].peak_queue) {
    return
  }

  @settle(packet.time)
  @peak_cells = max(@peak_cells, @pool.occupied())
  @peak_waste = max(@peak_waste, @wasted - @waste_returned)
  for target in targets {
    @outputs[target].peak_queue = max(@outputs[target].peak_queue, u32(@budget.queued[target]))
  }
}

// Takes out every copy that has left by `now`.
pub fn Buffer.settle(edit self, now: Int) {
  if now >= @next_due { @take_out_due(now) }
  if not @leavers.is_empty() { @refund_leavers() }
  @changes.clear()
}

simd fn Buffer.take_out_due(edit self, now: Int) {
  simd512.enable()
  var next_due = no_time
  for block in 0..@block_due.size {
    if @block_due[block] <= now {
      first = block * block_size
      end = min(first + block_size, @due.size)
      var queues = due_by(@due[first..end], now)

      // Taking one copy from each queue in turn lets the processor work on several at once.
      while queues != 0 {
        var again: u64 = 0
        while queues != 0 {
          lane = masks.first_set_bit(queues)
          queues = masks.clear_first_set_bit(queues)
          again |= u64(@dequeue(u16(first + lane)) <= now) << lane
        }

        queues = again
      }

      @block_due[block] = earliest(@due[first..end])
    }

    next_due = min(next_due, @block_due[block])
  }

  @next_due = next_due
}

inline fn due_by(times: [Int], now: Int) -> u64 {
  var found: u64 = 0, at: Size = 0
  while at + 16 <= times.size {
    found |= u64(masks.bitmask_x16(lane => times[at + lane] <= now)) << at
    at += 16
  }

  found
}

inline fn earliest(times: [Int]) -> Int {
  var least = [no_time; 16], at: Size = 0
  while at + 16 <= times.size {
    for lane in 0..16 { least[lane] = min(least[lane], times[at + lane]) }
    at += 16
  }

  var time = no_time
  for lane in 0..16 { time = min(time, least[lane]) }
  time
}

// Takes out a queue's first copy, and returns when the next one leaves.
inline fn Buffer.dequeue(edit self, target: u16) -> Int {
  head = Int(target) + 1
  id = @pool.slots[head].next
  slot = @pool.slots[id]
  due = @pool.slots[slot.next].leaves
  @pool.slots[head].next = slot.next
  @due[target] = due
  @pool.release(id)
  @waste_returned += slot.waste
  @budget.dequeue(target, slot.length)
  if @paused == 0 {
    @budget.refund_running(slot.source, slot.cells)
  } else if @budget.accounts[slot.source].is_paused and slot.cells > 0 {
    @leavers.push(Leaver { time: slot.leaves, target, source: slot.source, cells: slot.cells })
  } else {
    @budget.refund_running(slot.source, slot.cells)
    @changes.push(Change { time: slot.leaves, rank: i32(target), freed: i32(slot.cells) })
  }

  due
}

// Adding up the changes for each of more leavers than this would take longer than sorting them.
const few_leavers = 12

fn Buffer.refund_leavers(edit self) {
  @leavers.sort_with((a, b) => (a.time, a.target) < (b.time, b.target))
  is_sorted = @leavers.size > few_leavers
  var later = 0, passed = 0
  if is_sorted {
    @changes.sort_by(change => (change.time, change.rank))
    later = @changes.sum(change => Int(change.freed))
  }

  for position in 0..@leavers.size {
    leaver = @leavers[position]
    if is_sorted {
      while @changes.get(passed) is some(change) and not change.is_after(leaver) {
        (later, passed) = (later - change.freed, passed + 1)
      }
    } else if @budget.accounts[leaver.source].reserve_used <= leaver.cells {
      later = @changes.sum(change => change.freed * Int(change.is_after(leaver)))
    } else {
      later = 0  // The reserve won't be whole, so the free cells don't matter.
    }

    if @budget.refund(leaver.source, leaver.cells, freed_since: later) {
      @paused -= 1
      @totals[leaver.source].paused_time += leaver.time - @paused_at[leaver.source]
      @resumes.push(Resume { source: leaver.source, time: leaver.time })
    }
  }

  @leavers.clear()
}

pub fn Buffer.idle_at(self) -> Int { @outputs.map(output => output.idle_at).max() else 0 }

// Whether each cell is either free or in exactly one queued packet, and is charged to a port if so.
pub fn Buffer.is_sound(self) -> Bool {
  var queued = List<u32>()
  for head in 1..@outputs.size + 1 {
    var id = @pool.slots[head].next
    while id != pool.end {
      queued.push(id)
      id = @pool.slots[id].next
    }
  }

  charged = @budget.accounts.sum(account => account.shared_used + account.reserve_used)
  @pool.is_sound(queued) and charged == @pool.occupied()
}

// A bug that lost a cell or a packet would make the report wrong without showing in it, so every
// replay ends with an audit. `received` counts each port's packets.
pub fn Buffer.finish(edit self, received: [Int]) -> Outcome {
  @settle(@idle_at())
  if not @is_sound() or @pool.occupied() > 0 or @budget.shared_free != @budget.shared_size {
    panic("every cell is free once the traffic has left")
  }

  ports = List.filled_by(@outputs.size, at => PortTotals {
    ..@totals[at],
    received: received[at],
    sent: @outputs[at].sent,
    peak_queue: @outputs[at].peak_queue,
    worst_latency: @outputs[at].worst_latency,
  })

  if ports.sum(each => each.sent + each.dropped) - @extra_copies != received.sum() {
    panic("no sender stays paused")
  }

  usage = Usage {
    peak_cells: @peak_cells,
    peak_wasted_bytes: @peak_waste,
    stored_bytes: @pool.taken * @cell - @wasted,
    wasted_bytes: @wasted,
  }

  Outcome { ports, usage }
}
