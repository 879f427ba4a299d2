// Replays a trace through a store-and-forward switch, a batch of arrivals at a time.
import ./alpha { Alpha }
import ./arrival { Arrival }
import ./budget { Limits, Verdict }
import ./buffer { Buffer, Doubt, Doubts }
import ./cable
import ./headroom { Link, is_enough, total_cells }
import ./schedule { Schedule }
import ./senders { Senders }
import ./sorting { Batch }
import ./tally { Tally }
import ./timers { Timer }
import ./topology { Port, Topology }
import ./units {
  ByteTime, CellBytes, Cells, FrameBytes, PoolBytes, cells_for, end_of_time, min_frame_bytes,
  no_time, wire_time,
}

pub data Settings { pool: PoolBytes, cell: CellBytes, queue_alpha: Alpha, pause_alpha: Alpha }

// Bytes that don't make up a whole cell go unused.
pub fn Settings.pool_cells(self) -> Cells {
  claim result * @cell <= @pool < (result + 1) * @cell

  @pool / @cell
}

// A port's cells, and how many its delay calls for. Those differ only if it states its reserve.
pub data Reserve { cells: Int, worked_out: Int }

// A stated reserve that some traffic could overflow, although its sender obeys in time.
pub data Shortfall { port_number: u16, reserve: Reserve }

pub type Refusal =
  | pool_too_small(reserved: Int, pool_cells: Int)
  | reserve_too_small(Shortfall)
  | out_of_time

pub Refusal is Shown {
  fn text(self) -> Text {
    match self {
      :pool_too_small(reserved, pool_cells) =>
        "the lossless ports reserve {reserved.with_commas()} cells, and the pool has only "
          + pool_cells.with_commas()
      :reserve_too_small(Shortfall { port_number, reserve }) =>
        "port {port_number} would drop a protected packet, since it reserves "
          + "{reserve.cells.with_noun("cell", "cells")}, and its delay calls for "
          + reserve.worked_out.with_commas()
      :out_of_time => "the traffic would take more than {units.max_replay_days} days to send"
    }
  }
}

// What it means for a port to drop a protected packet.
type ProtectedDrop =
  | impossible          // Its sender obeys in time, and its reserve covers any traffic.
  | refused(Shortfall)  // Its sender obeys in time, but its reserve is short, so there's no report.
  | counted             // Nothing was promised, since its sender obeys too late or it's lossy.

pub type Switch {
  pub readonly buffer: Buffer,
  senders: Senders,
  stopped_at: Size? = none,              // in a batch that was begun
  protected_drops: List<ProtectedDrop>,  // for each port

  // How far past a departure the switch may go before it looks for a resume that it caused.
  lookahead: Int,
}
  claim @buffer.is_balanced()
  claim @protected_drops.size == @buffer.budget.queued.size
    and @protected_drops.size == @senders.standings.size

  // These two are why `judge` never drops a protected packet where that's meant to be impossible.
  claim every source, meaning in @protected_drops {
    if meaning is :impossible { has_enough_reserve(@buffer, @senders, source) }
  }
  claim every source in 0..@protected_drops.size { agree_on_pause(@buffer, @senders, source) }

  claim every method { @protected_drops == old @protected_drops }
  claim every method { @buffer.has_ports_of(old @buffer) }
  claim every method except [set_limits] { @buffer.has_limits_of(old @buffer) }

spec fn has_enough_reserve(memory: Buffer, far_ends: Senders, source: Int) -> Bool {
  memory.budget.accounts.get(source) is some(account)
    and account.is_protected
    and far_ends.cable(source) is some(line)
    and line.is_covered_by(account.reserve, memory.max_frame, memory.cell)
}

// A paused port's sender has been told, and its reserve has only what has arrived since then.
spec fn agree_on_pause(memory: Buffer, far_ends: Senders, source: Int) -> Bool {
  account = memory.budget.accounts.get(source) else return false
  not account.is_paused
    or (memory.resumes_for(source) == 0
      and far_ends.cable(source) is some(line)
      and line.is_pausing()
      and account.reserve_used <= total_cells(line.arrived, memory.cell)
      and every bytes in line.arrived { bytes <= memory.max_frame })
}

pub spec fn are_reserves_of(reserves: [Reserve], layout: Topology, cell: CellBytes) -> Bool {
  reserves.size == layout.ports.size
    and every at, config in layout.ports { suits(reserves[at], config, layout.max_frame, cell) }
}

spec fn suits(reserve: Reserve, config: Port, max_frame: FrameBytes, cell: CellBytes) -> Bool {
  lossless = config.lossless else return reserve.cells == 0
  link = Link { speed: config.speed, delay: lossless.delay, max_frame }
  is_enough(reserve.worked_out, link, cell)
    and if lossless.reserve is some(bytes) {
      (reserve.cells - 1) * cell < bytes <= reserve.cells * cell
    } else {
      reserve.cells == reserve.worked_out
    }
}

pub fn reserves_for(layout: Topology, cell: CellBytes) -> List<Reserve> {
  claim are_reserves_of(result, layout, cell)

  var known = Map<Link, Int>()
  layout.ports.map(config => {
    invariant every each, reserve in known { is_enough(reserve, each, cell) }

    lossless = config.lossless else return Reserve { cells: 0, worked_out: 0 }
    link = Link { speed: config.speed, delay: lossless.delay, max_frame: layout.max_frame }
    worked_out = known.get_or_insert_by(link, () => headroom.cells_to_reserve(link, cell))
    Reserve { cells: lossless.reserve?.ceil_div(cell) else worked_out, worked_out }
  })
}

pub fn misfit(reserves: [Reserve], settings: Settings) -> Refusal? {
  (reserved, pool_cells) = (reserves.sum(reserve => reserve.cells), settings.pool_cells())
  if reserved > pool_cells { :pool_too_small(reserved, pool_cells) } else { none }
}

fn protected_drop_for(config: Port, reserve: Reserve) -> ProtectedDrop {
  if not config.obeys_in_time() { return :counted }
  if reserve.cells >= reserve.worked_out { return :impossible }
  :refused(Shortfall { port_number: config.number, reserve })
}

pub fn Switch.new(layout: Topology, settings: Settings, reserves: [Reserve]) -> Switch {
  require misfit(reserves, settings) is none
  proved require are_reserves_of(reserves, layout, settings.cell)
  claim result.buffer.cell == settings.cell and result.buffer.max_frame == layout.max_frame
  claim every source, config in layout.ports {
    is_in_time = config.lossless is some(link) and link.reaction <= link.delay
    is_short = reserves[source].cells < reserves[source].worked_out
    result.buffer.budget.accounts[source].reserve == reserves[source].cells
      and (result.protected_drops[source] is :impossible) == (is_in_time and not is_short)
      and (result.protected_drops[source] is :refused(_)) == (is_in_time and is_short)
  }

  // A reserve for the stated delay also covers a sender that reacts sooner, as does a larger one.
  prove every at, config in layout.ports {
    if config.lossless is some(link)
        and link.reaction <= link.delay
        and reserves[at].cells >= reserves[at].worked_out {
      is_enough(
        reserves[at].cells,
        Link { speed: config.speed, delay: link.reaction, max_frame: layout.max_frame },
        settings.cell,
      ) and reserves[at].cells > 0
    }
  }

  limits = Limits {
    queue_alpha: settings.queue_alpha,
    pause_alpha: settings.pause_alpha,
    max_frame: cells_for(layout.max_frame, settings.cell),
  }

  links = layout.ports.map(config => ByteTime(config.speed))
  Switch {
    buffer: Buffer(
      links,
      layout.max_frame,
      settings.cell,
      settings.pool_cells(),
      reserves.map(reserve => Cells(reserve.cells)),
      limits,
    ),
    senders: Senders(layout),
    protected_drops: List.filled_by(
      reserves.size,
      at => protected_drop_for(layout.ports[at], reserves[at]),
    ),
    lookahead: lookahead(layout),
  }
}

// A resume has no effect until its sender reacts. But the work of placing one grows with all that
// happened meanwhile, so that's kept to a few thousand events.
fn lookahead(layout: Topology) -> Int {
  claim every config in layout.ports {
    if config.lossless is some(link) { result <= link.reaction }
  }

  reaction = layout.ports.filter_map(config => config.lossless?.reaction).min() else 0
  quickest = layout.ports.map(config => wire_time(min_frame_bytes, config.speed)).min() else 0
  min(reaction, quickest * 4096 / layout.ports.size)
}

// Changes the pool and the alphas, to ones under which everything so far would have been the same.
pub fn Switch.set_limits(edit self, settings: Settings, doubts: Doubts) {
  @buffer.set_limits(settings.pool_cells(), settings.queue_alpha, settings.pause_alpha, doubts)
}

pub fn Switch.take_tally(edit self) -> Tally { @buffer.take_tally() }

pub fn Switch.lower_peaks_to(edit self, other: Switch) { @buffer.lower_peaks_to(other.buffer) }

pub fn Switch.raise_peaks_to(edit self, earlier: [read Tally]) { @buffer.raise_peaks_to(earlier) }

// Stops before a packet that's over a limit that's in doubt, and returns which limit that is. The
// next call goes on from there.
pub fn Switch.run(edit self, batch: Batch) -> Doubt? {
  if @stopped_at is none { @senders.add(batch.timetable, batch.from) }
  var at: Size = @stopped_at.take() else 0
  while batch.arrivals.get(at) is some(next) {
    alarm = @catch_up(next.time, next.source) else {
      @stopped_at = at
      return :queue_limit
    }

    reached = @buffer.run(batch.arrivals, at, @senders.standings_if_late(), alarm)
    if reached > at or not @buffer.resumes.is_empty() {
      at = reached
      continue
    }

    if next.source >= @senders.standings.size { panic("a packet arrives on one of the ports") }
    if @receive(next) is none {
      @stopped_at = at
      return if next.is_protected() { :pause_limit } else { :queue_limit }
    }

    at += 1
  }

  if @senders.late_count == 0 { @buffer.settle(batch.until) }
  none
}

// Whether two switches that have run the same batches, with the same cell size, are now the same
// in all but their limits and their tallies. Adds the work of finding out to `steps`.
pub fn Switch.is_in_step_with(self, other: Switch, edit steps: Int) -> Bool {
  @is_at_rest() and other.is_at_rest() and @buffer.holds_same_as(other.buffer, edit steps)
}

fn Switch.is_at_rest(self) -> Bool { @stopped_at is none and @senders.late_count == 0 }

// An alarm with this id comes after all the arrivals at its instant.
const after_every_port = Int.max_value()

// Handles the resumes and late senders' events that come before a scheduled arrival at this time
// and port, and returns when there may be more. A late arrival that ties with it is the same
// packet, whose scheduled arrival has to be passed over first. Returns none if it stopped before an
// unprotected packet that's over a limit that's in doubt.
fn Switch.catch_up(edit self, time: Int, source: Int) -> Timer? {
  claim if succeeds and result is some(alarm) { (alarm.time, alarm.id) >= (time, source) }

  loop {
    pass_on_resumes(edit @buffer, edit @senders)
    deadline = if @buffer.paused > 0 { @buffer.queues.next_due + @lookahead } else { no_time }
    if @senders.next() is some(event) and event.time <= deadline {
      if (event.time, Int(event.source)) >= (time, source) {
        return Timer { time: event.time, id: event.source }
      }

      if event.time > end_of_time { fail Refusal.out_of_time }
      packet = event.packet else {
        @senders.choose(event.source, event.time)
        continue
      }

      if @receive(packet) is not none { continue }
      if not packet.is_protected() { return none }
      panic("no limit that has caused a pause is in doubt")
    } else if deadline < time {
      @buffer.settle(deadline)
    } else {
      return Timer { time: deadline, id: after_every_port }
    }
  }
}

// Returns none, and leaves the packet, if it's over a limit that's in doubt.
inline fn Switch.receive(edit self, packet: Arrival) -> Verdict? {
  spec meaning = (old @protected_drops)[packet.source]
  proved require @senders.expects(packet)

  // Whatever the reserve, no replay goes on past a protected packet's drop if its sender obeys in
  // time. Only a reserve that's short has a replay refused for that.
  claim if succeeds and meaning is not :counted and packet.is_protected() {
    result is not some(:dropped)
  }

  claim if fails { meaning is :refused(_) and packet.is_protected() }

  verdict = try @judge(packet)
  if verdict is :dropped and packet.is_protected() {
    match @protected_drops[packet.source] {
      :impossible => panic("a lossless port's reserve covers a sender that obeys in time")
      :refused(shortfall) => fail Refusal.reserve_too_small(shortfall)
      :counted => {}
    }
  }

  verdict
}

inline fn Switch.judge(edit self, packet: Arrival) -> Verdict? {
  require packet.is_protected() or packet.tag.payer() == @buffer.budget.unprotected_payer()
  proved require @senders.expects(packet)

  // A protected packet is never dropped while its sender obeys pauses within the stated delay, and
  // its port reserves all that the delay calls for.
  claim if @protected_drops[packet.source] is :impossible and packet.is_protected() {
    result is not some(:dropped)
  }

  source = packet.source
  verdict = try @buffer.arrive(packet, @senders.targets(packet))
  proof if @protected_drops[source] is :impossible
      and packet.is_protected()
      and (old @buffer).budget.accounts[source].is_paused
      and @senders.cable(source) is some(line) {
    cable.next_frame_fits(
      line,
      packet.bytes,
      @buffer.budget.accounts[source].reserve,
      @buffer.max_frame,
      @buffer.cell,
    )
  }

  // A port may have been resumed just before the packet that pauses it again.
  pass_on_resumes(edit @buffer, edit @senders)
  prove every other in 0..@protected_drops.size {
    other == source or agree_on_pause(@buffer, @senders, other)
  }

  if verdict is :admitted_with_pause { @senders.pause(packet) }
  spec account = @buffer.budget.accounts[source]
  prove if account.is_paused {
    @senders.cable(source) is some(told)
      and told.is_pausing()
      and told.next == packet
      and account.reserve_used <= total_cells(cable.with_frame(told.arrived, packet), @buffer.cell)
      and every bytes in told.arrived { bytes <= @buffer.max_frame }
  }

  if @senders.is_late(source) { @senders.advance(source) }
  prove agree_on_pause(@buffer, @senders, source)
  verdict
}

inline fn pass_on_resumes(edit memory: Buffer, edit far_ends: Senders) {
  claim memory.resumes.is_empty() and memory.budget == old memory.budget
  claim memory.has_limits_of(old memory) and memory.has_ports_of(old memory)
  claim memory.is_balanced() == (old memory).is_balanced()
  claim hears_only(old far_ends, far_ends, old memory)
  claim every source in 0..far_ends.standings.size {
    if agree_on_pause(old memory, old far_ends, source) { agree_on_pause(memory, far_ends, source) }
  }

  if memory.resumes.is_empty() { return }
  for resume in memory.resumes { far_ends.resume(resume.source, resume.time) }
  memory.clear_resumes()
}

// No sender has been affected but those that the buffer has resumes for.
spec fn hears_only(before: Senders, after: Senders, memory: Buffer) -> Bool {
  after.has_cables_of(before)
    and (every packet: Arrival {
      if before.expects(packet) { after.expects(packet) }
    })
    and every source in 0..after.standings.size {
      memory.resumes_for(source) > 0 or after.cable(source) == before.cable(source)
    }
}

pub type Finish = finished(Tally) | stopped(Doubt)

// Takes the late senders' last packets. Like `run`, it stops before one whose limit is in doubt.
pub fn Switch.finish(edit self, plan: Schedule) -> Finish {
  claim if succeeds and result is :finished(latest) { @buffer.has_reserves_in(latest) }

  if plan.is_out_of_time { fail Refusal.out_of_time }
  if @catch_up(no_time, 0) is none { return :stopped(:queue_limit) }
  if @buffer.queues.idle_at() > end_of_time { fail Refusal.out_of_time }
  :finished(@buffer.finish(copies_offered: plan.counts.by_target.sum()))
}
