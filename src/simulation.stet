// Replays a trace through a store-and-forward switch, a batch of arrivals at a time.
import ./alpha { Alpha }
import ./arrivals { Batch }
import ./budget { Limits, Verdict }
import ./buffer { Buffer, Doubts }
import ./headroom { Link }
import ./outcome { Outcome }
import ./schedule { Arrival, Schedule }
import ./senders { Senders }
import ./timers { Timer }
import ./topology { Port, Topology }
import ./units {
  ByteTime, CellBytes, Cells, FrameBytes, PoolBytes, cells_for, end_of_time, min_frame_bytes,
  wire_time,
}

pub data Settings { pool: PoolBytes, cell: CellBytes, queue_alpha: Alpha, pause_alpha: Alpha }

// Bytes that don't make up a whole cell go unused.
pub fn Settings.pool_cells(self) -> Cells { @pool / @cell }

pub type Refusal = pool_too_small(reserved: Int, pool_cells: Int) | out_of_time

pub Refusal is Shown {
  fn text(self) -> Text {
    match self {
      :pool_too_small(reserved, pool_cells) =>
        "the lossless ports reserve {reserved.with_commas()} cells, and the pool has only "
          + pool_cells.with_commas()
      :out_of_time => "the traffic would take more than {units.max_replay_days} days to send"
    }
  }
}

pub type Switch {
  pub readonly buffer: Buffer,
  senders: Senders,
  must_not_drop: List<Bool>,
  stopped_at: Size? = none,  // in a batch that was begun

  // How far past a departure the switch may go before it looks for a resume that it caused.
  lookahead: Int,
}
  claim every method except [set_limits] { @buffer.has_limits_of(old @buffer) }

// Returns each port's reserve, in cells.
pub fn reserves_for(layout: Topology, cell: CellBytes) -> List<Int> {
  var known = Map<Link, Int>()
  layout.ports.map(config => {
    lossless = config.lossless else return 0
    link = Link { speed: config.speed, delay: lossless.delay, max_frame: layout.max_frame }
    known.get_or_insert_by(link, () => headroom.cells_to_reserve(link, cell))
  })
}

pub fn misfit(reserves: [Int], settings: Settings) -> Refusal? {
  (reserved, pool_cells) = (reserves.sum(), settings.pool_cells())
  if reserved > pool_cells { :pool_too_small(reserved, pool_cells) } else { none }
}

pub fn Switch.new(layout: Topology, settings: Settings, reserves: [Int]) -> Switch {
  require misfit(reserves, settings) is none

  limits = Limits {
    queue_alpha: settings.queue_alpha,
    pause_alpha: settings.pause_alpha,
    max_frame: cells_for(layout.max_frame, settings.cell),
  }

  links = layout.ports.map(config => ByteTime(config.speed))
  Switch {
    buffer: Buffer(
      links,
      layout.max_frame,
      settings.cell,
      settings.pool_cells(),
      reserves.map(cells => Cells(cells)),
      limits,
    ),
    senders: Senders(layout),
    must_not_drop: layout.ports.map(
      config => config.lossless is some(link) and link.reaction <= link.delay
    ),
    lookahead: lookahead(layout),
  }
}

// A resume has no effect until its sender reacts. But the work of placing one grows with all that
// happened meanwhile, so that's kept to a few thousand events.
fn lookahead(layout: Topology) -> Int {
  reaction = layout.ports.filter_map(config => config.lossless?.reaction).min() else 0
  quickest = layout.ports.map(config => wire_time(min_frame_bytes, config.speed)).min() else 0
  min(reaction, quickest * 4096 / layout.ports.size)
}

// Changes the pool and the alphas, to ones under which everything so far would have been the same.
pub fn Switch.set_limits(edit self, settings: Settings, doubts: Doubts) {
  @buffer.set_limits(settings.pool_cells(), settings.queue_alpha, settings.pause_alpha, doubts)
}

pub fn Switch.take_outcome(edit self) -> Outcome { @buffer.take_outcome() }

pub fn Switch.lower_peaks_to(edit self, other: Switch) { @buffer.lower_peaks_to(other.buffer) }

pub data Doubtful { is_lossless: Bool }

// Stops before a packet that's over a limit that's in doubt. The next call goes on from there.
pub fn Switch.run(edit self, batch: Batch) -> Doubtful? {
  if @stopped_at is none { @senders.add(batch.sent) }
  var at: Size = @stopped_at.take() else 0
  while batch.arrivals.get(at) is some(next) {
    alarm = @catch_up(next.time, next.source)
    reached = @buffer.run(batch.arrivals, at, @senders.standings_if_late(), alarm)
    if reached > at or not @buffer.resumes.is_empty() {
      at = reached
      continue
    }

    is_lossless = @senders.standings[next.source] is not :lossy
    verdict = @buffer.arrive(next, batch.sent.groups.members(next.group)) else {
      @stopped_at = at
      return Doubtful { is_lossless }
    }

    @obey(next, verdict)
    at += 1
  }

  if @senders.late_count == 0 { @buffer.settle(batch.sent.until) }
  none
}

// Whether two switches that have run the same batches, with the same cell size, are now the same
// in all but their limits and their totals.
pub fn Switch.is_in_step_with(self, other: Switch) -> Bool {
  @is_at_rest() and other.is_at_rest() and @buffer.holds_same_as(other.buffer)
}

fn Switch.is_at_rest(self) -> Bool { @stopped_at is none and @senders.late_count == 0 }

// Handles the resumes and the late arrivals that come before a scheduled arrival at this time and
// port, and returns when there may be more. A late arrival that ties with it is the same packet,
// whose scheduled arrival has to be passed over first.
fn Switch.catch_up(edit self, time: Int, source: Int) -> Timer {
  loop {
    @pass_on_resumes()
    deadline = if @buffer.paused > 0 {
      @buffer.queues.next_due + @lookahead
    } else {
      Int.max_value()
    }

    if @senders.next() is some(packet) and packet.time <= deadline {
      if (packet.time, Int(packet.source)) >= (time, source) {
        return Timer { time: packet.time, id: packet.source }
      }

      if packet.time > end_of_time { fail Refusal.out_of_time }
      verdict = @buffer.arrive(packet, @senders.targets(packet))
        else panic("no limit that has caused a pause is in doubt")
      @obey(packet, verdict)
    } else if deadline < time {
      @buffer.settle(deadline)
    } else {
      return Timer { time: deadline, id: Int.max_value() }
    }
  }
}

// A port may have been resumed just before the packet that pauses it again.
inline fn Switch.obey(edit self, packet: Arrival, verdict: Verdict) {
  @pass_on_resumes()
  match verdict {
    :admitted => {}
    :admitted_with_pause => @senders.pause(packet)
    :dropped => if @must_not_drop[packet.source] {
      panic("a lossless port's reserve covers a sender that obeys in time")
    }
  }

  if @senders.is_late(packet.source) { @senders.advance(packet.source) }
}

inline fn Switch.pass_on_resumes(edit self) {
  if @buffer.resumes.is_empty() { return }
  for resume in @buffer.resumes { @senders.resume(resume.source, resume.time) }
  @buffer.clear_resumes()
}

pub fn Switch.finish(edit self, plan: Schedule) -> Outcome {
  if plan.is_out_of_time { fail Refusal.out_of_time }
  _ = @catch_up(Int.max_value(), 0)
  if @buffer.queues.idle_at() > end_of_time { fail Refusal.out_of_time }
  @buffer.finish(plan.sent, plan.bound)
}
