// Replays a trace through a store-and-forward switch, one arrival or departure at a time.
import ./alpha { Alpha }
import ./arrivals { Arrival, Batch }
import ./budget { Budget, Limits }
import ./groups { Groups }
import ./headroom { Link }
import ./outcome { Outcome, PortTotals, Usage }
import ./pool { Chain, Pool }
import ./schedule { Schedule }
import ./senders { Senders }
import ./timers { Timers }
import ./topology { Port, Topology }
import ./trace { Trace }
import ./units { CellBytes, Cells, FrameBytes, PoolBytes, cells_for, end_of_time, wire_time }

pub data Settings { pool: PoolBytes, cell: CellBytes, queue_alpha: Alpha, pause_alpha: Alpha }

// Bytes that don't make up a whole cell go unused.
pub fn Settings.pool_cells(self) -> Cells { @pool / @cell }

pub type Refusal = pool_too_small(reserved: Int, pool_cells: Int) | out_of_time

pub Refusal is Shown {
  fn text(self) -> Text {
    match self {
      :pool_too_small(reserved, pool_cells) =>
        "the lossless ports reserve {reserved.with_commas()} cells, and the pool has only "
          + pool_cells.with_commas()
      :out_of_time => "the traffic would take more than {units.max_replay_days} days to send"
    }
  }
}

// One copy of a stored packet, in an output queue.
data Queued { chain: Chain, ready: Int, source: u16, bytes: FrameBytes }

type PortState {
  config: Port,
  paused_at: Int = 0,
  queue: Deque<Queued> = Deque(),  // The first copy is being sent.
  totals: PortTotals,
}

pub type Switch {
  cell: CellBytes,
  pool_cells: Cells,
  pool: Pool,
  budget: Budget,
  departures: Timers,
  senders: Senders,
  ports: List<PortState>,
  wasted_now: Int = 0,
  usage: Usage = Usage {},
}

pub fn replay(
  layout: Topology,
  settings: Settings,
  take traffic: Trace,
  batch_size: Size = schedule.usual_batch_size,
) -> Outcome {
  var switch = Switch(layout, settings), plan = Schedule(layout, traffic, batch_size)
  while plan.next() is some(sent) { switch.run(Batch(plan.links, sent)) }
  switch.finish(plan)
}

pub fn Switch.new(layout: Topology, settings: Settings) -> Switch {
  pool_cells = settings.pool_cells()
  reserves = layout.ports.map(config => reserve_for(config, layout.max_frame, settings.cell))
  reserved = reserves.sum()
  if reserved > pool_cells { fail Refusal.pool_too_small(reserved, pool_cells) }

  limits = Limits {
    queue_alpha: settings.queue_alpha,
    pause_alpha: settings.pause_alpha,
    max_frame: cells_for(layout.max_frame, settings.cell),
  }

  Switch {
    cell: settings.cell,
    pool_cells,
    pool: Pool(pool_cells),
    budget: Budget(pool_cells - reserved, reserves.map(cells => Cells(cells)), limits),
    departures: Timers(layout.ports.size),
    senders: Senders(layout),
    ports: List.filled_by(layout.ports.size, at => PortState(layout.ports[at], reserves[at])),
  }
}

fn reserve_for(config: Port, max_frame: FrameBytes, cell: CellBytes) -> Int {
  lossless = config.lossless else return 0
  headroom.cells_to_reserve(Link { speed: config.speed, delay: lossless.delay, max_frame }, cell)
}

fn PortState.new(config: Port, reserve: Int) -> PortState {
  PortState { config, totals: PortTotals { reserve } }
}

pub fn Switch.run(edit self, batch: Batch) {
  @senders.add(batch.sent)
  for packet in batch.arrivals { @step(packet, batch.sent.groups) }
}

fn Switch.step(edit self, packet: Arrival, groups: Groups) {
  @catch_up(packet.time, packet.source)
  if @senders.is_late(packet.source) { return }
  if @arrive(packet, groups.members(packet.group)) { @senders.pause(packet.source, packet.time) }
}

// Handles the departures and the late arrivals that come before this arrival. Cells that are freed
// at some instant can take a packet that arrives at that instant.
fn Switch.catch_up(edit self, time: Int, source: Int) {
  loop {
    late = @senders.next_before(time, source)
    if @departures.earliest() is some(timer) and timer.time <= (late?.time else time) {
      if timer.time > end_of_time { fail Refusal.out_of_time }
      @depart(u16(timer.id), timer.time)
      continue
    }

    packet = late else return
    if packet.time > end_of_time { fail Refusal.out_of_time }
    if @arrive(packet, @senders.targets(packet).list()) {
      @senders.pause(packet.source, packet.time)
    }

    @senders.advance(packet.source)
  }
}

// The last bit of a packet has arrived. Returns whether that pauses its sender.
fn Switch.arrive(edit self, packet: Arrival, targets: [u16]) -> Bool {
  source = packet.source
  @ports[source].totals.received += 1
  size = cells_for(packet.bytes, @cell)
  verdict = if @ports[source].config.lossless is none {
    @budget.admit_lossy(source, targets, size)
  } else {
    @budget.admit_lossless(source, targets, size)
  }

  if verdict is :dropped {
    @drop(source, targets)
  } else {
    @store(packet, size, source, targets, packet.time)
  }

  if verdict is not :admitted_with_pause { return false }
  @ports[source].paused_at = packet.time
  @ports[source].totals.pauses += 1
  true
}

fn Switch.drop(edit self, source: u16, targets: [u16]) {
  if @ports[source].config.lossless is some(lossless) and lossless.reaction <= lossless.delay {
    panic("a lossless port's reserve covers a sender that obeys in time")
  }

  @ports[source].totals.dropped += 1
  for target in targets { @ports[target].totals.lost += 1 }
}

fn Switch.store(edit self, packet: Arrival, size: Int, source: u16, targets: [u16], now: Int) {
  chain = @pool.store(size, u32(targets.size))
  for target in targets {
    edit output = @ports[target]
    output.queue.push_back(Queued { chain, ready: packet.ready, source, bytes: packet.bytes })
    output.totals.peak_queue = max(output.totals.peak_queue, @budget.queued[target])
    if output.queue.size == 1 {
      @departures.set(target, now + wire_time(packet.bytes, output.config.speed))
    }
  }

  edit totals = @ports[source].totals
  totals.peak_reserve = max(totals.peak_reserve, @budget.accounts[source].reserve_used)

  wasted = size * @cell - packet.bytes
  @wasted_now += wasted
  @usage.stored_bytes += packet.bytes
  @usage.wasted_bytes += wasted
  @usage.peak_wasted_bytes = max(@usage.peak_wasted_bytes, @wasted_now)
  @usage.peak_cells = max(@usage.peak_cells, @pool_cells - @pool.free)
}

// The last bit of a copy has left.
fn Switch.depart(edit self, target: u16, now: Int) {
  edit output = @ports[target]
  sent = output.queue.pop_front() else panic("an empty queue has no timer")
  output.totals.sent += 1
  output.totals.worst_latency = max(output.totals.worst_latency, now - sent.ready)
  if output.queue.first() is some(next) {
    @departures.set(target, now + wire_time(next.bytes, output.config.speed))
  } else {
    @departures.clear(target)
  }

  size = Int(sent.chain.size)
  @budget.dequeue(target, size)
  if not @pool.release(sent.chain) { return }

  @wasted_now -= size * @cell - sent.bytes
  if @budget.refund(sent.source, size) {
    @senders.resume(sent.source, now)
    @ports[sent.source].totals.paused_time += now - @ports[sent.source].paused_at
  }
}

// A bug that lost a cell or a packet would make the report wrong without showing in it, so every
// replay ends with an audit.
pub fn Switch.finish(edit self, plan: Schedule) -> Outcome {
  if plan.is_out_of_time { fail Refusal.out_of_time }
  @catch_up(Int.max_value(), 0)
  if not @pool.is_sound([]) or @budget.shared_free != @budget.shared_size {
    panic("every cell is free once the traffic has left")
  }

  result = Outcome { ports: @ports.map(state => state.totals), usage: @usage }
  if result.packets() != plan.packets { panic("no sender stays paused") }
  result
}
