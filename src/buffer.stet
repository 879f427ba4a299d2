// The switch's memory and output queues, as packets arrive and leave.
//
// Nothing pauses the output, so a copy's time of leaving is known as it's queued. Copies that have
// left are only taken out of the counts when it matters, which is called *settling*. Until then the
// counts are too high, so a packet that fits under them, and sets no record, needs no settling.
import hint
import masks

part settling

import cpu/simd512
import ./alpha { Alpha }
import ./arrivals { Arrival }
import ./budget { Budget, Verdict }
import ./outcome { Outcome, PortTotals, Usage }
import ./pool { Length, Pool, Slot, no_time }
import ./senders { Standing }
import ./timers { Timer }
import ./units { ByteTime, CellBytes, Cells, FrameBytes, FrameCells }

// Queues are searched for copies that have left in blocks of this many.
const block_size = 64

// Port n's queue is linked from slot n + 1.
type Output {
  idle_at: Int = 0,  // when its last copy leaves
  last: u32 = 0,
  peak_queue: u32 = 0,
  worst_latency: Int = 0,
  sent: u64 = 0,
}

// How many cells a frame takes, and how many of their bytes it leaves unfilled.
data Fit { size: Length where it > 0, waste: u16 }

fn Fit.new(bytes: Int, cell: CellBytes) -> Fit {
  padded = FrameBytes(max(bytes, units.min_frame_bytes))
  size = units.cells_for(padded, cell)
  Fit { size: u16(size), waste: u16(size * cell - padded) }
}

pub data Resume { source: u16, time: Int }

// Whether a packet from each kind of port might get in, although it's over its limit here.
pub data Doubts { lossy: Bool = false, lossless: Bool = false }

pub type Buffer {
  doubts: Doubts = Doubts {},
  cell: CellBytes,
  fits: List<Fit>,  // by the size of a frame
  links: List<ByteTime>,
  budget: Budget,
  pool: Pool,
  outputs: List<Output>,
  totals: List<PortTotals>,  // what `outputs` doesn't count

  // When the first copy leaves each queue, and no later than when one leaves each block, or any.
  due: List<Int>,
  block_due: List<Int>,
  pub readonly next_due: Int = no_time,

  last_block_due: Int = no_time,

  waste: u64 = 0,  // the unfilled bytes of the occupied cells
  peak_cells: Cells = 0,
  least_free: Int = 0,  // With fewer shared cells free than this, `peak_cells` is passed.
  peak_waste: u64 = 0,
  is_record_in_doubt: Bool = false,
  usage: Usage = Usage {},  // Its sums are of the packets that have left.
  uncounted: Int = 0,       // Packets number this many more than the copies sent and the drops.

  pub readonly paused: Int = 0,  // how many ports are
  paused_at: List<Int>,
  leavers: List<Leaver> = [],
  changes: List<Change> = [],
  pub resumes: List<Resume> = [],  // The caller passes these on to the senders.
}

pub fn Buffer.new(
  links: [ByteTime],
  max_frame: FrameBytes,
  cell: CellBytes,
  size: Cells,
  take budget: Budget,
) -> Buffer {
  Buffer {
    cell,
    fits: List.filled_by(Int(max_frame) + 1, bytes => Fit(bytes, cell)),
    links,
    pool: Pool(size, budget.limits.max_frame, heads: links.size),
    outputs: List.filled(links.size, Output {}),
    totals: budget.accounts.map(account => PortTotals { reserve: account.reserve }),
    least_free: budget.shared_size,
    budget,
    due: List.filled(links.size.round_up(16), no_time),
    block_due: List.filled(links.size.ceil_div(block_size), no_time),
    paused_at: List.filled(links.size, 0),
  }
}

pub fn Buffer.set_limits(
  edit self,
  size: Cells,
  queue_alpha: Alpha,
  pause_alpha: Alpha,
  doubts: Doubts,
) {
  @budget.set_limits(@budget.shared_size + size - @pool.size, queue_alpha, pause_alpha)
  @pool.resize(size)
  @doubts = doubts
  @reckon_least_free()
}

inline fn Buffer.reckon_least_free(edit self) {
  @least_free = @budget.shared_size + @budget.reserves_used - @peak_cells
}

// Takes packets from position `from` on, and returns the position of the first that's left for
// `arrive`. It stops at one that comes after `alarm`, whose id is a port, or once there are
// resumes. `standings` is empty if no sender is late.
pub fn Buffer.run(
  edit self,
  arrivals: [Arrival],
  from: Size,
  standings: [Standing],
  alarm: Timer,
) -> Size {
  var at = from
  loop {
    at = if standings.is_empty() {
      @run_calmly(arrivals, at)
    } else {
      @run_until(arrivals, at, standings, alarm)
    }

    if @is_record_in_doubt {
      @is_record_in_doubt = false
      @note_peaks(arrivals[at - 1].time, [u16(arrivals[at - 1].group)])
    } else {
      packet = arrivals.get(at) else return at
      if is_after(packet, alarm) or packet.group >= @outputs.size or packet.time < @next_due {
        return at
      }

      @settle(packet.time)
    }

    if not @resumes.is_empty() { return at }
  }
}

inline fn is_after(packet: Arrival, alarm: Timer) -> Bool {
  packet.time >= alarm.time and (packet.time > alarm.time or packet.source > alarm.id)
}

fn Buffer.run_calmly(edit self, arrivals: [Arrival], from: Size) -> Size {
  require @due.size >= @outputs.size, @budget.queued.size == @outputs.size
  require @budget.accounts.size == @outputs.size, @totals.size == @outputs.size

  require @outputs.size <= 1 << 16

  hint.no_inline()

  for at in from..arrivals.size {
    match @take_quickly(arrivals[at], is_logged: false) {
      :taken => {}
      :left => return at
      :may_be_record => {
        @is_record_in_doubt = true
        return at + 1
      }
    }
  }

  arrivals.size
}

fn Buffer.run_until(
  edit self,
  arrivals: [Arrival],
  from: Size,
  standings: [Standing],
  alarm: Timer,
) -> Size {
  require @due.size >= @outputs.size, @budget.queued.size == @outputs.size
  require @budget.accounts.size == @outputs.size, @totals.size == @outputs.size
  require standings.size == @outputs.size

  require @outputs.size <= 1 << 16

  hint.no_inline()

  for at in from..arrivals.size {
    packet = arrivals[at]
    if is_after(packet, alarm) { return at }
    if standings[packet.source] is :late { continue }
    match @take_quickly(packet, is_logged: @paused > 0) {
      :taken => {}
      :left => return at
      :may_be_record => {
        @is_record_in_doubt = true
        return at + 1
      }
    }
  }

  arrivals.size
}

type Taking = taken | left | may_be_record

// Admits or drops a packet, if it's for one port, needs no settling, causes no pause and finds a
// spare chain. Otherwise it changes nothing.
inline fn Buffer.take_quickly(edit self, packet: Arrival, is_logged: Bool) -> Taking {
  if packet.group >= @outputs.size { return :left }
  (source, target) = (packet.source, u16(packet.group))
  fit = @fits[packet.bytes]
  if not @budget.has_room(source, target, fit.size) {
    if packet.time >= @next_due or @budget.accounts[source].is_lossless or @doubts.lossy {
      return :left
    }

    @totals[source].dropped += 1
    @totals[target].lost += 1
    return :taken
  }

  if not @pool.has_spare(fit.size) { return :left }
  @budget.charge_shared(source, target, fit.size)
  id = @pool.take_spare(fit.size)
  if is_logged { @log_arrival(packet.time, fit.size) }
  @waste += fit.waste
  @enqueue(id, packet, target, packet.duration, fit)
  if @may_be_record(target) { :may_be_record } else { :taken }
}

inline fn Buffer.may_be_record(self, target: u16) -> Bool {
  @budget.queued[target] > @outputs[target].peak_queue
    or @budget.shared_free < @least_free
    or @waste > @peak_waste
}

inline fn Buffer.log_arrival(edit self, time: Int, size: FrameCells) {
  @changes.push(Change { time, rank: arrival_rank, freed: i32(-size) })
}

inline fn Buffer.enqueue(
  edit self,
  id: u32,
  packet: Arrival,
  target: u16,
  duration: Int,
  fit: Fit,
) {
  edit slot = @pool.slots[id]
  slot.next = pool.end
  slot.length = fit.size
  slot.waste = fit.waste
  slot.source = packet.source

  edit output = @outputs[target]
  leaves = max(packet.time, output.idle_at) + duration
  slot.leaves = leaves
  output.idle_at = leaves
  output.sent += 1
  output.worst_latency = max(output.worst_latency, leaves - packet.ready)

  due = @due[target]
  (head, last) = (u32(target) + 1, replace(edit output.last, id))
  @pool.slots[if due == no_time { head } else { last }].next = id
  @due[target] = min(due, leaves)
  if leaves < @last_block_due {
    hint.cold_path()
    @block_due[target / block_size] = min(@block_due[target / block_size], leaves)
    @next_due = min(@next_due, leaves)
    if @block_due.size == 1 { @last_block_due = leaves }
  }
}

// The last bit of any kind of packet has arrived. Returns none, and leaves the packet, if it's over
// a limit that's in doubt.
pub fn Buffer.arrive(edit self, packet: Arrival, targets: [u16]) -> Verdict? {
  source = packet.source
  is_lossless = @budget.accounts[source].is_lossless
  size = @fits[packet.bytes].size
  if @budget.accounts[source].is_paused or not @has_room(source, targets, size) {
    @settle(packet.time)
    is_in_doubt = if is_lossless { @doubts.lossless } else { @doubts.lossy }
    if is_in_doubt and not @has_room(source, targets, size) { return none }
  }

  verdict = if is_lossless {
    @budget.admit_lossless(source, targets, size)
  } else {
    @budget.admit_lossy(source, targets, size)
  }

  if verdict is :dropped {
    @totals[source].dropped += 1
    for target in targets { @totals[target].lost += 1 }
    return verdict
  }

  // A packet that goes in a reserve comes straight after a settling, so no leaver is before it.
  if @paused > 0 and packet.time >= @next_due { @log_arrival(packet.time, size) }

  @store(packet, targets)
  if @budget.accounts[source].is_paused {
    edit totals = @totals[source]
    totals.peak_reserve = max(totals.peak_reserve, @budget.accounts[source].reserve_used)
    @reckon_least_free()
  }

  if targets.any(target => @may_be_record(target)) { @note_peaks(packet.time, targets) }
  if verdict is :admitted_with_pause {
    @paused += 1
    @paused_at[source] = packet.time
    @totals[source].pauses += 1
  }

  verdict
}

inline fn Buffer.has_room(self, source: u16, targets: [u16], size: FrameCells) -> Bool {
  targets.all(target => @budget.has_room(source, target, size))
}

// Stores a packet once, with the copy that will leave last. Of two that leave at once, that's the
// one for the higher port.
fn Buffer.store(edit self, packet: Arrival, targets: [u16]) {
  var last = targets[0], latest = 0
  for target in targets {
    leaves = max(packet.time, @outputs[target].idle_at) + @links[target].wire_time(packet.bytes)
    if leaves >= latest { (last, latest) = (target, leaves) }
  }

  fit = @fits[packet.bytes]
  for target in targets {
    owned = u16(target == last)
    duration = @links[target].wire_time(packet.bytes)
    @enqueue(@pool.take(owned * fit.size), packet, target, duration, Fit {
      ..fit,
      waste: owned * fit.waste,
    })
  }

  @waste += fit.waste
  @uncounted -= targets.size - 1
}

fn Buffer.note_peaks(edit self, now: Int, targets: [u16]) {
  @settle(now)
  @peak_cells = max(@peak_cells, @budget.occupied())
  @reckon_least_free()
  @peak_waste = max(@peak_waste, @waste)
  for target in targets {
    @outputs[target].peak_queue = max(@outputs[target].peak_queue, @budget.queued[target])
  }
}

pub fn Buffer.idle_at(self) -> Int { @outputs.map(output => output.idle_at).max() else 0 }

// Whether each cell is either free or in exactly one queued packet, and is charged to a port if so.
pub fn Buffer.is_sound(self) -> Bool {
  var queued = List<u32>()
  for head in 1..@outputs.size + 1 {
    var id = @pool.slots[head].next
    while id != pool.end {
      queued.push(id)
      id = @pool.slots[id].next
    }
  }

  charged = @budget.accounts.sum(account => Int(account.shared_used) + account.reserve_used)
  @pool.is_sound(queued)
    and queued.sum(id => Int(@pool.slots[id].cells)) == charged
    and charged == @budget.occupied()
}

// Whether two buffers with the same cell size, both just settled, have the same copies queued.
pub fn Buffer.holds_same_as(self, other: Buffer) -> Bool {
  if @waste != other.waste or @budget.queued != other.budget.queued { return false }
  for head in 1..@outputs.size + 1 {
    var (mine, theirs) = (@pool.slots[head].next, other.pool.slots[head].next)
    while mine != pool.end and theirs != pool.end {
      (a, b) = (@pool.slots[mine], other.pool.slots[theirs])
      if (a.leaves, a.source, a.length, a.cells, a.waste)
          != (b.leaves, b.source, b.length, b.cells, b.waste) {
        return false
      }

      (mine, theirs) = (a.next, b.next)
    }
  }

  true
}

pub fn Buffer.linked_cells(self) -> Int { @pool.linked_cells() }

// How many packets have been dropped, and how many pauses there have been.
pub fn Buffer.refusals(self) -> (Int, Int) {
  (@totals.sum(each => each.dropped), @totals.sum(each => each.pauses))
}

// Returns what's been measured, apart from the packets received, and starts the sums again.
pub fn Buffer.take_outcome(edit self) -> Outcome {
  ports = List.filled_by(@outputs.size, at => PortTotals {
    ..@totals[at],
    sent: Int(@outputs[at].sent),
    peak_queue: @outputs[at].peak_queue,
    worst_latency: @outputs[at].worst_latency,
  })

  @uncounted += ports.sum(each => each.sent + each.dropped)
  for edit totals in @totals { totals = PortTotals { reserve: totals.reserve } }
  for edit output in @outputs { (output.sent, output.worst_latency) = (0, 0) }
  sums = replace(edit @usage, Usage {})
  usage = Usage { ..sums, peak_cells: @peak_cells, peak_wasted_bytes: Int(@peak_waste) }
  Outcome { ports, usage }
}

// Keeps only the records that both have reached. Starting them from 0 would be right too, but slow.
pub fn Buffer.lower_peaks_to(edit self, other: Buffer) {
  @peak_cells = min(@peak_cells, other.peak_cells)
  @peak_waste = min(@peak_waste, other.peak_waste)
  for at, edit output in @outputs {
    output.peak_queue = min(output.peak_queue, other.outputs[at].peak_queue)
  }

  @reckon_least_free()
}

// A bug that lost a cell or a packet would make the report wrong without showing in it, so every
// replay ends with an audit. `received` counts each port's packets.
pub fn Buffer.finish(edit self, received: [Int]) -> Outcome {
  @settle(@idle_at())
  if not @is_sound() or @budget.occupied() > 0 {
    panic("every cell is free once the traffic has left")
  }

  var result = @take_outcome()
  if @uncounted != received.sum() { panic("no sender stays paused") }
  for at, edit totals in result.ports { totals.received = received[at] }
  result
}
