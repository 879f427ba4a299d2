// The switch's memory and output queues, as packets arrive and leave.
//
// Nothing pauses the output, so a copy's time of leaving is known as it's queued. Copies that have
// left are only taken out of the counts when it matters, which is called *settling*. Until then the
// counts are too high, so a packet that fits under them, and sets no record, needs no settling.
part quick, rush, settling, measuring

import masks
import cpu/simd512
import ./alpha { Alpha }
import ./budget { Budget, Verdict }
import ./outcome { Outcome, PortTotals, Usage }
import ./pool { Length, Pool, Slot }
import ./schedule { Arrival, fetch_ahead }
import ./senders { Standing }
import ./timers { Timer }
import ./units { ByteTime, CellBytes, Cells, FrameBytes, FrameCells }

const no_time = Int.max_value()

// Queues are searched for copies that have left in blocks of this many, a row at a time.
const block_size = 64
const row_size = 16

// Port n's queue is linked from slot n, which is its *head*.
type Output {
  idle_at: Int = 0,  // when its last copy leaves
  last: u32 = 0,     // that copy's slot, until it's taken out
  peak_queue: u32 = 0,
  worst_latency: Int = 0,
  lost: u64 = 0,
}

// How many cells a frame takes, and how many of their bytes it leaves unfilled.
data Fit { size: Length where it > 0, waste: u16 }

fn Fit.new(bytes: Int, cell: CellBytes) -> Fit {
  padded = FrameBytes(max(bytes, units.min_frame_bytes))
  size = units.cells_for(padded, cell)
  Fit { size: u16(size), waste: u16(size * cell - padded) }
}

pub data Resume { source: u16, time: Int }

// Whether a packet from each kind of port might get in, although it's over its limit here.
pub data Doubts { lossy: Bool = false, lossless: Bool = false }

pub type Buffer {
  doubts: Doubts = Doubts {},
  cell: CellBytes,
  fits: List<Fit>,  // by the size of a frame
  links: List<ByteTime>,
  budget: Budget,
  pool: Pool,
  outputs: List<Output>,
  totals: List<PortTotals>,  // what `outputs` doesn't count

  due: List<Int>,  // for each slot, when the copy after it in its queue leaves
  settled_at: Int = 0,

  // No copy leaves each block before these times. Then come the least and the most of them.
  block_due: List<Int>,
  pub readonly next_due: Int = no_time,
  last_block_due: Int = no_time,

  waste: u64 = 0,  // the unfilled bytes of the occupied cells
  peak_cells: Cells = 0,
  least_free: Int = 0,  // With fewer shared cells free than this, `peak_cells` is passed.
  peak_waste: u64 = 0,
  usage: Usage = Usage {},  // Its sums are of the packets that have left.
  copies_ended: Int = 0,    // those that have left, and those lost before the last `take_outcome`

  pub readonly paused: Int = 0,  // how many ports are
  paused_at: List<Int>,
  leavers: List<Leaver> = [],
  changes: List<Change> = [],
  pub resumes: List<Resume> = [],  // The caller passes these on to the senders.
}

pub fn Buffer.new(
  links: [ByteTime],
  max_frame: FrameBytes,
  cell: CellBytes,
  size: Cells,
  take budget: Budget,
) -> Buffer {
  heads = links.size.round_up(row_size)
  Buffer {
    cell,
    fits: List.filled_by(Int(max_frame) + 1, bytes => Fit(bytes, cell)),
    links,
    pool: Pool(size, budget.limits.max_frame, heads),
    outputs: List.filled(links.size, Output {}),
    totals: budget.accounts.map(account => PortTotals { reserve: account.reserve }),
    least_free: budget.shared_size,
    budget,
    due: List.filled(heads, no_time),
    block_due: List.filled(links.size.ceil_div(block_size), no_time),
    paused_at: List.filled(links.size, 0),
  }
}

pub fn Buffer.set_limits(
  edit self,
  size: Cells,
  queue_alpha: Alpha,
  pause_alpha: Alpha,
  doubts: Doubts,
) {
  @budget.set_limits(@budget.shared_size + size - @pool.size, queue_alpha, pause_alpha)
  @pool.resize(size)
  @doubts = doubts
  @reckon_least_free()
}

inline fn Buffer.reckon_least_free(edit self) {
  @least_free = @budget.shared_size + @budget.reserves_used - @peak_cells
}

inline fn Buffer.log_arrival(edit self, time: Int, size: FrameCells) {
  @changes.push(Change { time, rank: arrival_rank, freed: i32(-size) })
}

inline fn Buffer.enqueue(edit self, id: u32, packet: Arrival, target: u16, duration: Int) {
  @due[id] = no_time

  edit output = @outputs[target]
  (head, last) = (u32(target), replace(edit output.last, id))
  before = if output.idle_at <= @settled_at { head } else { last }
  leaves = max(packet.time, output.idle_at) + duration
  output.idle_at = leaves
  @pool.slots[before].next = id
  @due[before] = leaves
  if leaves - packet.ready > output.worst_latency { output.worst_latency = leaves - packet.ready }

  if leaves < @last_block_due {
    @block_due[target / block_size] = min(@block_due[target / block_size], leaves)
    @next_due = min(@next_due, leaves)
    if @block_due.size == 1 { @last_block_due = leaves }
  }
}

// The last bit of any kind of packet has arrived. Returns none, and leaves the packet, if it's over
// a limit that's in doubt.
pub fn Buffer.arrive(edit self, packet: Arrival, targets: [u16]) -> Verdict? {
  source = packet.source
  is_lossless = @budget.accounts[source].is_lossless
  size = @fits[packet.bytes].size
  if @budget.accounts[source].is_paused or not @has_room(source, targets, size) {
    @settle(packet.time)
    is_in_doubt = if is_lossless { @doubts.lossless } else { @doubts.lossy }
    if is_in_doubt and not @has_room(source, targets, size) { return none }
  }

  verdict = if is_lossless {
    @budget.admit_lossless(source, targets, size)
  } else {
    @budget.admit_lossy(source, targets, size)
  }

  if verdict is :dropped {
    @totals[source].dropped += 1
    for target in targets { @outputs[target].lost += 1 }
    return verdict
  }

  // A packet that goes in a reserve comes straight after a settling, so no leaver is before it.
  if @paused > 0 and packet.time >= @next_due { @log_arrival(packet.time, size) }

  @store(packet, targets)
  if @budget.accounts[source].is_paused {
    edit totals = @totals[source]
    totals.peak_reserve = max(totals.peak_reserve, @budget.accounts[source].reserve_used)
    @reckon_least_free()
  }

  if targets.any(target => @may_be_record(target)) { @note_peaks(packet.time, targets) }
  if verdict is :admitted_with_pause {
    @paused += 1
    @paused_at[source] = packet.time
    @totals[source].pauses += 1
  }

  verdict
}

inline fn Buffer.has_room(self, source: u16, targets: [u16], size: FrameCells) -> Bool {
  targets.all(target => @budget.has_room(source, target, size))
}

// Stores a packet once, with the copy that will leave last. Of two that leave at once, that's the
// one for the higher port.
fn Buffer.store(edit self, packet: Arrival, targets: [u16]) {
  var last = targets[0], latest = 0
  if targets.size > 1 {
    for target in targets {
      leaves = max(packet.time, @outputs[target].idle_at) + @links[target].wire_time(packet.bytes)
      if leaves >= latest { (last, latest) = (target, leaves) }
    }
  }

  fit = @fits[packet.bytes]
  for target in targets {
    id = @take_slot(packet, fit, has_cells: target == last)
    @enqueue(id, packet, target, @links[target].wire_time(packet.bytes))
  }

  @waste += fit.waste
}

inline fn Buffer.take_slot(edit self, packet: Arrival, fit: Fit, has_cells: Bool) -> u32 {
  id = @pool.take(u16(has_cells) * fit.size)
  if id == @due.size { @due.push(no_time) }
  edit slot = @pool.slots[id]
  (slot.length, slot.waste, slot.source) = (fit.size, u16(has_cells) * fit.waste, packet.source)
  id
}

inline fn Buffer.may_be_record(self, target: u16) -> Bool {
  @budget.queued[target] > @outputs[target].peak_queue
    or @budget.shared_free < @least_free
    or @waste > @peak_waste
}

fn Buffer.note_peaks(edit self, now: Int, targets: [u16]) {
  @settle(now)
  @peak_cells = max(@peak_cells, @budget.occupied())
  @reckon_least_free()
  @peak_waste = max(@peak_waste, @waste)
  for target in targets {
    @outputs[target].peak_queue = max(@outputs[target].peak_queue, @budget.queued[target])
  }
}
