// Replays a trace through a store-and-forward switch, one arrival or departure at a time.
import ./alpha { Alpha }
import ./budget { Budget, Limits }
import ./headroom { Link }
import ./outcome { Outcome, PortTotals, Usage }
import ./pool { Chain, Pool }
import ./sender { Sender }
import ./timers { Timer, Timers }
import ./topology { Port, Topology }
import ./trace { Packet, Trace }
import ./units { CellBytes, Cells, FrameBytes, PoolBytes, cells_for, wire_time }

pub data Settings { pool: PoolBytes, cell: CellBytes, queue_alpha: Alpha, pause_alpha: Alpha }

// Bytes that don't make up a whole cell go unused.
pub fn Settings.pool_cells(self) -> Cells { @pool / @cell }

// This is a little short of where picoseconds overflow.
const max_days = 100
const end_of_time = max_days * 24 * 3600 * units.second

pub type Refusal = pool_too_small(reserved: Int, pool_cells: Int) | out_of_time

pub Refusal is Shown {
  fn text(self) -> Text {
    match self {
      :pool_too_small(reserved, pool_cells) =>
        "the lossless ports reserve {reserved.with_commas()} cells, and the pool has only "
          + pool_cells.with_commas()
      :out_of_time => "the traffic would take more than {max_days} days to send"
    }
  }
}

// One copy of a stored packet, in an output queue.
data Queued { chain: Chain, ready: Int, source: u16, bytes: FrameBytes }

type PortState {
  config: Port,
  sender: Sender,
  is_held: Bool = false,  // The sender's next packet is waiting for a resume.
  paused_at: Int = 0,
  queue: Deque<Queued> = Deque(),  // The first copy is being sent.
  totals: PortTotals,  // Its `received` is also the position of the sender's next packet.
}

// Port n's departures use timer n, and the timers for arrivals come after all of those. So cells
// that are freed at some instant can take a packet that arrives at that instant.
type Switch {
  cell: CellBytes,
  pool_cells: Cells,
  pool: Pool,
  budget: Budget,
  timers: Timers,
  ports: List<PortState>,
  wasted_now: Int = 0,
  usage: Usage = Usage {},
}

pub fn replay(layout: Topology, settings: Settings, traffic: Trace) -> Outcome {
  var switch = Switch(layout, settings, traffic)
  while switch.timers.earliest() is some(timer) { switch.handle(timer, traffic) }
  switch.finish(traffic)
}

fn Switch.new(layout: Topology, settings: Settings, traffic: Trace) -> Switch {
  pool_cells = settings.pool_cells()
  reserves = layout.ports.map(config => reserve_for(config, layout.max_frame, settings.cell))
  reserved = reserves.sum()
  if reserved > pool_cells { fail Refusal.pool_too_small(reserved, pool_cells) }

  limits = Limits {
    queue_alpha: settings.queue_alpha,
    pause_alpha: settings.pause_alpha,
    max_frame: cells_for(layout.max_frame, settings.cell),
  }

  var switch = Switch {
    cell: settings.cell,
    pool_cells,
    pool: Pool(pool_cells),
    budget: Budget(pool_cells - reserved, reserves.map(cells => Cells(cells)), limits),
    timers: Timers(2 * layout.ports.size),
    ports: List.filled_by(layout.ports.size, at => PortState(layout.ports[at], reserves[at])),
  }

  for source in 0..layout.ports.size { switch.schedule_arrival(u16(source), traffic) }
  switch
}

fn reserve_for(config: Port, max_frame: FrameBytes, cell: CellBytes) -> Int {
  lossless = config.lossless else return 0
  headroom.cells_to_reserve(Link { speed: config.speed, delay: lossless.delay, max_frame }, cell)
}

fn PortState.new(config: Port, reserve: Int) -> PortState {
  PortState {
    config,
    sender: Sender(config.lossless?.reaction else 0),
    totals: PortTotals { reserve },
  }
}

fn Switch.handle(edit self, timer: Timer, traffic: Trace) {
  if timer.time > end_of_time { fail Refusal.out_of_time }

  if timer.id < @ports.size {
    @depart(u16(timer.id), timer.time, traffic)
  } else {
    @arrive(u16(timer.id - @ports.size), timer.time, traffic)
  }
}

// A port's pauses are caused only by its own arrivals, so no pause can come between this call and
// the arrival that it schedules.
fn Switch.schedule_arrival(edit self, source: u16, traffic: Trace) {
  timer = @ports.size + source
  edit input = @ports[source]
  packet = traffic.by_source[source].get(input.totals.received) else return @timers.clear(timer)
  arrival = input.sender.send(packet.ready, wire_time(packet.bytes, input.config.speed))
  input.is_held = arrival is none
  if arrival is some(time) { @timers.set(timer, time) } else { @timers.clear(timer) }
}

// The last bit of a packet has arrived.
fn Switch.arrive(edit self, source: u16, now: Int, traffic: Trace) {
  packet = traffic.by_source[source][@ports[source].totals.received]
  @ports[source].totals.received += 1
  targets = traffic.groups[packet.group]
  size = cells_for(packet.bytes, @cell)
  verdict = if @ports[source].config.lossless is none {
    @budget.admit_lossy(source, targets, size)
  } else {
    @budget.admit_lossless(source, targets, size)
  }

  if verdict is :dropped {
    @drop(source, targets)
  } else {
    @store(packet, size, source, targets, now)
  }

  if verdict is :admitted_with_pause { @ports[source].pause(now) }
  @schedule_arrival(source, traffic)
}

fn Switch.drop(edit self, source: u16, targets: [u16]) {
  if @ports[source].config.lossless is some(lossless) and lossless.reaction <= lossless.delay {
    panic("a lossless port's reserve covers a sender that obeys in time")
  }

  @ports[source].totals.dropped += 1
  for target in targets { @ports[target].totals.lost += 1 }
}

fn Switch.store(edit self, packet: Packet, size: Int, source: u16, targets: [u16], now: Int) {
  chain = @pool.store(size, u32(targets.size))
  for target in targets {
    edit output = @ports[target]
    output.queue.push_back(Queued { chain, ready: packet.ready, source, bytes: packet.bytes })
    output.totals.peak_queue = max(output.totals.peak_queue, @budget.queued[target])
    if output.queue.size == 1 {
      @timers.set(target, now + wire_time(packet.bytes, output.config.speed))
    }
  }

  edit totals = @ports[source].totals
  totals.peak_reserve = max(totals.peak_reserve, @budget.accounts[source].reserve_used)

  wasted = size * @cell - packet.bytes
  @wasted_now += wasted
  @usage.stored_bytes += packet.bytes
  @usage.wasted_bytes += wasted
  @usage.peak_wasted_bytes = max(@usage.peak_wasted_bytes, @wasted_now)
  @usage.peak_cells = max(@usage.peak_cells, @pool_cells - @pool.free)
}

// The last bit of a copy has left.
fn Switch.depart(edit self, target: u16, now: Int, traffic: Trace) {
  edit output = @ports[target]
  sent = output.queue.pop_front() else panic("an empty queue has no timer")
  output.totals.sent += 1
  output.totals.worst_latency = max(output.totals.worst_latency, now - sent.ready)
  if output.queue.first() is some(next) {
    @timers.set(target, now + wire_time(next.bytes, output.config.speed))
  } else {
    @timers.clear(target)
  }

  size = Int(sent.chain.size)
  @budget.dequeue(target, size)
  if not @pool.release(sent.chain) { return }

  @wasted_now -= size * @cell - sent.bytes
  if @budget.refund(sent.source, size) {
    @ports[sent.source].resume(now)
    if @ports[sent.source].is_held { @schedule_arrival(sent.source, traffic) }
  }
}

fn PortState.pause(edit self, now: Int) {
  @sender.pause(now)
  @paused_at = now
  @totals.pauses += 1
}

fn PortState.resume(edit self, now: Int) {
  @sender.resume(now)
  @totals.paused_time += now - @paused_at
}

// A bug that lost a cell or a packet would make the report wrong without showing in it, so every
// replay ends with an audit.
fn Switch.finish(self, traffic: Trace) -> Outcome {
  if not @pool.is_sound([]) or @budget.shared_free != @budget.shared_size {
    panic("every cell is free once the traffic has left")
  }

  result = Outcome { ports: @ports.map(state => state.totals), usage: @usage }
  if result.packets() != traffic.size() { panic("no sender stays paused") }
  result
}
