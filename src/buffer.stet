// The switch's memory and output queues, as packets arrive and leave.
//
// Copies that have left are only taken out of the counts when it matters, which is called
// *settling*. Until then the counts are too high, so a packet that fits under them, and sets no
// record, needs no settling.
part quick, rush, settling, measuring

import masks
import cpu/simd512
import ./alpha { Alpha }
import ./arrival { Arrival, fetch_ahead }
import ./budget { Budget, Limits, Verdict, has_same_ports, held, room_carries_over }
import ./outcome { Usage }
import ./queues { Fit, Queued, Queues, block_size, cells_from, length_of, row_size }
import ./senders { Standing }
import ./tally { PortTally, PriorityTally, Tally }
import ./timers { Timer }
import ./topology { Payer }
import ./units {
  ByteTime, CellBytes, Cells, FrameBytes, FrameCells, Time, cells_for, no_time, priority_count,
}

// A port's measurements are in two parts: one for the packets that arrive on it, and one for the
// copies that are bound for it. Every packet reads an `Output`, so that's kept small, and by
// itself.
type Input { dropped: Int = 0, pauses: Int = 0, paused_time: Int = 0, peak_reserve: Int = 0 }
type Output { peak_queue: u32 = 0, lost: u64 = 0 }

pub data Resume { source: u16, time: Int }

// A limit is *in doubt* if the settings that share a replay differ in it. A packet that's over it
// here might then get in under some of them.
pub type Doubt = queue_limit | pause_limit
pub data Doubts { queue_limit: Bool = false, pause_limit: Bool = false }

pub type Buffer {
  pub readonly doubts: Doubts = Doubts {},
  pub readonly cell: CellBytes,
  pub readonly max_frame: FrameBytes,
  fits: List<Fit>,  // by the size of a frame
  pub readonly budget: Budget,
  pub readonly queues: Queues,
  inputs: List<Input>,
  outputs: List<Output>,
  drops: [Int; priority_count] = [0; priority_count],

  waste: u64 = 0,  // the unfilled bytes of the occupied cells
  peak_cells: Cells = 0,
  least_free: Int = 0,  // With fewer shared cells free than this, `peak_cells` is passed.
  peak_waste: u64 = 0,
  usage: Usage = Usage {},  // Its sums are of the packets that have left.
  copies_ended: Int = 0,    // those that have left, and those lost before the last `take_tally`

  pub readonly paused: Int = 0,  // how many ports are
  paused_at: List<Int>,
  leavers: List<Leaver> = [],
  changes: List<Change> = [],
  pub readonly resumes: List<Resume> = [],  // The caller passes these on to the senders.
}
  // The budget counts just the cells that the pool has handed out. Only in the middle of a settling
  // are there leavers, whose cells are free and have yet to be refunded.
  claim @budget.size() == @queues.pool.size
  claim @budget.occupied() == @queues.pool.occupied() + @leavers.sum(leaver => Int(leaver.cells))

  // Each account is charged for its own packets, and each queue's length is that of its copies.
  claim @budget.queued.size == @queues.copies.size and @queues.copies.size <= 1 << 16
  claim every payer, account in @budget.accounts {
    held(account) == cells_from(@queues.copies, payer) + owed_to(@leavers, payer)
  }
  claim every target, queue in @queues.copies { @budget.queued[target] == length_of(queue) }

  // A resume waits for room for the switch's real largest frame.
  claim @budget.limits.max_frame == cells_for(@max_frame, @cell)

  claim @fits.size == @max_frame + 1
  claim every bytes: FrameBytes {
    bytes >= @fits.size or @fits[bytes].size == cells_for(bytes, @cell)
  }
  claim every method {
    @queues.tails.size == old @queues.tails.size and @cell == old @cell
  }
  claim every method except [set_limits] { @has_limits_of(old self) }
  claim every method { @has_ports_of(old self) }
  claim every pub method {
    if (old self).is_balanced() { @is_balanced() }
  }

  // Only `arrive` pauses a port, or uses its reserve.
  claim every method except [arrive, admit, clear_resumes] { @pauses_no_more(old self) }

// Whether the budget has had back every cell that the pool has freed.
pub spec fn Buffer.is_balanced(self) -> Bool { @leavers.is_empty() }

pub spec fn Buffer.has_ports_of(self, other: Buffer) -> Bool {
  @max_frame == other.max_frame and has_same_ports(other.budget, @budget)
}

pub spec fn Buffer.pauses_no_more(self, before: Buffer) -> Bool {
  every source in 0..@budget.accounts.size { @continues_pause(before, source, added: 0) }
}

// If this port is paused then it already was, it hasn't been resumed meanwhile, and no more than
// `added` cells have gone into its reserve.
pub spec fn Buffer.continues_pause(self, before: Buffer, source: Int, added: Int) -> Bool {
  @budget.accounts.get(source) is some(now)
    and before.budget.accounts.get(source) is some(was)
    and now.reserve_used <= was.reserve_used + added
    and (not now.is_paused
      or (was.is_paused and @resumes_for(source) == before.resumes_for(source)))
}

pub spec fn Buffer.resumes_for(self, source: Int) -> Int {
  @resumes.count(resume => resume.source == source)
}

pub spec fn Buffer.has_limits_of(self, other: Buffer) -> Bool {
  @cell == other.cell
    and @queues.pool.size == other.queues.pool.size
    and @budget.limits == other.budget.limits
    and @doubts == other.doubts
}

pub fn Buffer.new(
  links: [ByteTime],
  max_frame: FrameBytes,
  cell: CellBytes,
  size: Cells,
  reserves: [Cells],
  limits: Limits,
) -> Buffer {
  require reserves.size == links.size, links.size <= 1 << 16
  proved require limits.max_frame == cells_for(max_frame, cell)
  claim result.cell == cell and result.max_frame == max_frame and result.is_balanced()
  claim result.budget.queued.size == reserves.size
  claim every account in result.budget.accounts { not account.is_paused }
  claim every source, reserve in reserves {
    result.budget.accounts[source].reserve == reserve
      and result.budget.accounts[source].is_protected == (reserve > 0)
  }

  budget = Budget(size - reserves.sum(), reserves, limits)
  Buffer {
    cell,
    max_frame,
    fits: List.filled_by(Int(max_frame) + 1, bytes => Fit(bytes, cell)),
    queues: Queues(links, size, budget.limits.max_frame),
    inputs: List.filled(links.size, Input {}),
    outputs: List.filled(links.size, Output {}),
    least_free: budget.shared_size,
    budget,
    paused_at: List.filled(links.size, 0),
  }
}

pub fn Buffer.set_limits(
  edit self,
  size: Cells,
  queue_alpha: Alpha,
  pause_alpha: Alpha,
  doubts: Doubts,
) {
  claim @queues.pool.size == size and @doubts == doubts
  claim @budget.limits == Limits { ..old @budget.limits, queue_alpha, pause_alpha }

  @budget.set_limits(@budget.shared_size + size - @queues.pool.size, queue_alpha, pause_alpha)
  @queues.resize(size)
  @doubts = doubts
  @reckon_least_free()
}

pub fn Buffer.clear_resumes(edit self) { @resumes.clear() }

inline fn Buffer.reckon_least_free(edit self) {
  @least_free = @budget.shared_size + @budget.reserves_used - @peak_cells
}

inline fn Buffer.log_arrival(edit self, time: Int, size: FrameCells) {
  @changes.push(Change { time, rank: arrival_rank, freed: i32(-size) })
}

// The last bit of any kind of packet has arrived. Returns none, and leaves the packet, if it's over
// a limit that's in doubt.
pub fn Buffer.arrive(edit self, packet: Arrival, targets: [u16]) -> Verdict? {
  require not targets.is_empty()
  claim if (old self).is_under_limits(packet, targets) { result is some(:admitted) }

  // It's only refused once all that has left is out of the counts, and it's still over a limit.
  claim if result is none | some(:dropped) {
    @is_settled(packet.time) and not @is_under_limits(packet, targets)
  }

  claim @has_judged(old self, packet, result)

  // An unprotected packet never uses a reserve or causes a pause.
  claim if not @budget.accounts[packet.tag.payer()].is_protected {
    @pauses_no_more(old self) and result is not some(:admitted_with_pause)
  }

  (payer, size) = (packet.tag.payer(), @fits[packet.bytes].size)
  if @budget.accounts[payer].is_paused or not @has_room(payer, targets, size) {
    @settle(packet.time)
    prove every target in targets {
      if (old @budget).is_under_limit(payer, target, size) {
        @budget.is_under_limit(payer, target, size)
      }
    } by {
      // Settling only lowers the counts, so what fitted still does.
      room_carries_over(old @budget, @budget, payer, target, size)
    }

    if @is_in_doubt(payer) and not @has_room(payer, targets, size) { return none }
  }

  verdict = @admit(packet, targets)
  @measure(packet, targets, verdict)
  verdict
}

// What an arrival does to the reserves and the pauses.
pub spec fn Buffer.has_judged(self, before: Buffer, packet: Arrival, verdict: Verdict?) -> Bool {
  (payer, size) = (packet.tag.payer(), cells_for(packet.bytes, @cell))
  packet.bytes <= @max_frame
    and (every other in 0..@budget.accounts.size {
      other == payer or @continues_pause(before, other, added: 0)
    })
    and @budget.accounts.get(payer) is some(account)
    and match verdict {
      none => @continues_pause(before, payer, added: 0)
      some(:admitted) => @continues_pause(before, payer, added: size)
      some(:admitted_with_pause) => account.reserve_used <= size
      some(:dropped) => @continues_pause(before, payer, added: 0)
        and (not account.is_protected or account.reserve_used + size > account.reserve)
    }
}

pub inline fn Buffer.is_in_doubt(self, payer: Payer) -> Bool {
  if @budget.accounts[payer].is_protected { @doubts.pause_limit } else { @doubts.queue_limit }
}

// Counts that are too high, or limits that are too tight, will only do for a packet that fits.
inline fn Buffer.admit(edit self, packet: Arrival, targets: [u16]) -> Verdict {
  require not targets.is_empty()
  proved require packet.tag.payer() < @budget.accounts.size
  proved require @is_under_limits(packet, targets)
    or (@is_settled(packet.time) and not @is_in_doubt(packet.tag.payer()))
  claim if (old self).is_under_limits(packet, targets) { result is :admitted }
  claim if result is :dropped {
    identical(self, old self)
  } else {
    @has_stored(old self, packet, targets)
  }

  claim @has_judged(old self, packet, result)

  fit = @fits[packet.bytes]
  verdict = if @budget.accounts[packet.tag.payer()].is_protected {
    @budget.admit_protected(packet.tag.payer(), targets, fit.size)
  } else {
    @budget.admit_unprotected(packet.tag.payer(), targets, fit.size)
  }

  if verdict is :dropped { return verdict }
  @queues.store(packet, targets, fit)
  @waste += fit.waste
  verdict
}

spec fn Buffer.has_stored(self, before: Buffer, packet: Arrival, targets: [u16]) -> Bool {
  size = cells_for(packet.bytes, @cell)
  queues.is_added(before.queues.copies, @queues.copies, packet.tag.payer(), size, targets, size)
}

inline fn Buffer.measure(edit self, packet: Arrival, targets: [u16], verdict: Verdict) {
  claim if (old self).is_balanced() { @is_balanced() }
  claim if verdict is :dropped {
    identical(self, Buffer { ..old self, inputs: @inputs, outputs: @outputs, drops: @drops })
  }

  payer = packet.tag.payer()
  if verdict is :dropped {
    @inputs[packet.source].dropped += 1
    @drops[packet.tag.priority()] += 1
    for target in targets { @outputs[target].lost += 1 }
    return
  }

  // A packet that goes in a reserve comes straight after a settling, so no leaver is before it.
  if @paused > 0 and packet.time >= @queues.next_due {
    @log_arrival(packet.time, @fits[packet.bytes].size)
  }

  if @budget.accounts[payer].is_paused {
    edit input = @inputs[payer]
    input.peak_reserve = max(input.peak_reserve, @budget.accounts[payer].reserve_used)
    @reckon_least_free()
  }

  if targets.any(target => @may_be_record(target)) { @note_peaks(packet.time, targets) }
  if verdict is :admitted_with_pause {
    @paused += 1
    @paused_at[payer] = packet.time
    @inputs[payer].pauses += 1
  }
}

pub spec fn Buffer.is_under_limits(self, packet: Arrival, targets: [u16]) -> Bool {
  every target in targets {
    @budget.is_under_limit(packet.tag.payer(), target, cells_for(packet.bytes, @cell))
  }
}

inline fn Buffer.has_room(self, payer: Payer, targets: [u16], size: FrameCells) -> Bool {
  claim result == every target in targets { @budget.is_under_limit(payer, target, size) }

  targets.all(target => @budget.has_room(payer, target, size))
}

inline fn Buffer.may_be_record(self, target: u16) -> Bool {
  @budget.queued[target] > @outputs[target].peak_queue
    or @budget.shared_free < @least_free
    or @waste > @peak_waste
}

fn Buffer.note_peaks(edit self, now: Int, targets: [u16]) {
  claim if (old self).is_balanced() { @is_balanced() }

  @settle(now)
  @peak_cells = max(@peak_cells, @budget.occupied())
  @reckon_least_free()
  @peak_waste = max(@peak_waste, @waste)
  for target in targets {
    @outputs[target].peak_queue = max(@outputs[target].peak_queue, @budget.queued[target])
  }
}
