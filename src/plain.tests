// The plain reader and the plain replay, which the fast ones are tested against. They take one line
// and one event at a time. Cells are only counted here, since their links don't affect any result.
import ./budget { Budget, Limits }
import ./headroom { Link }
import ./mistake { Mistake }
import ./outcome { Outcome, PortTotals, PriorityTotals, Usage }
import ./simulation { Refusal, Reserve, Settings, Shortfall }
import ./timers { Timers }
import ./topology { Port, Topology }
import ./units { Cells, FrameBytes, Priority, cells_for, wire_time }

// `ready` is in nanoseconds, as the file has it.
pub data PlainPacket { ready: Int, targets: List<u16>, bytes: FrameBytes, priority: Priority }

// Returns each port's packets, in the order that they're sent.
pub fn parse(layout: Topology, text: [u8]) -> List<List<PlainPacket>> {
  var by_source = layout.ports.map(_ => List<PlainPacket>())
  for index, line in text.split('\n').list() {
    read_line(layout, line.cut('#').0, edit by_source) catch e { fail e.at_line(index + 1) }
  }

  for edit packets in by_source { packets.sort_by(packet => packet.ready) }
  times = by_source.flat_map(packets => packets.map(packet => packet.ready))
  if (times.max() else 0) - (times.min() else 0) > 30 * 24 * 3600 * 1_000_000_000 {
    fail Mistake("it spans more than 30 days")
  }

  by_source
}

fn read_line(layout: Topology, line: [u8], edit by_source: [List<PlainPacket>]) {
  words = line.words().list()
  if words.is_empty() { return }
  if not 4 <= words.size <= 5 {
    fail Mistake("expected TIME FROM TO BYTES, and perhaps PRIORITY")
  }

  (time, from, to, size) = (words[0], words[1], words[2], words[3])
  ready = time.parse_digits(10) else fail Mistake("the time must be a whole number of nanoseconds")
  source =
    position(layout, from.parse_digits(10) else fail Mistake("FROM must be one port's number"))

  targets: List<u16> = if to.parse_digits(10) is some(number) {
    [position(layout, number)]
  } else {
    topology.parse_numbers(to).map(number => position(layout, number))
  }

  bytes = size.parse_digits(10) else 0
  if not 1 <= bytes <= layout.max_frame {
    fail Mistake(
      "the size must be from 1 to {layout.max_frame} bytes, which is the switch's max-frame"
    )
  }

  priority = if words.size == 5 { words[4].parse_digits(10) else -1 } else { 0 }
  if not 0 <= priority <= 7 { fail Mistake("the priority must be from 0 to 7") }
  by_source[source].push(PlainPacket {
    ready,
    targets,
    bytes: FrameBytes(max(bytes, 64)),
    priority: Priority(priority),
  })
}

fn position(layout: Topology, number: Int) -> u16 {
  u16(
    layout.ports.find_where(each => each.number == number)
      else fail Mistake("the switch has no port {number}")
  )
}

data Stored { ready: Int, source: u16, bytes: FrameBytes, priority: Priority, copies: Int }

type PortState {
  config: Port,
  unsent: List<PlainPacket>,
  on_cable: PlainPacket? = none,
  signals: Deque<Int> = Deque(),  // when each pause or resume that's on its way takes effect
  is_stopped: Bool = false,
  paused_at: Int = 0,
  queue: Deque<Int> = Deque(),  // These are positions in `stored`. The first is being sent.
  totals: PortTotals,
}

// Port n's departures use timer n, then come the timers for arrivals, and then for senders'
// choices.
type Switch {
  settings: Settings,
  reserves: List<Reserve>,
  start: Int,
  budget: Budget,
  timers: Timers,
  ports: List<PortState>,
  stored: List<Stored> = [],
  cells_now: Int = 0,
  wasted_now: Int = 0,
  priorities: [PriorityTotals; 8] = [PriorityTotals {}; 8],
  usage: Usage = Usage {},
}

pub fn replay_text(layout: Topology, settings: Settings, text: Str) -> Outcome {
  replay(layout, settings, parse(layout, text))
}

pub fn replay(layout: Topology, settings: Settings, by_source: [List<PlainPacket>]) -> Outcome {
  reserves = layout.ports.map(config => {
    lossless = config.lossless else return Reserve { cells: 0, worked_out: 0 }
    link = Link { speed: config.speed, delay: lossless.delay, max_frame: layout.max_frame }
    worked_out = headroom.cells_to_reserve(link, settings.cell)
    bytes = lossless.reserve else return Reserve { cells: worked_out, worked_out }
    Reserve { cells: (bytes + settings.cell - 1) / settings.cell, worked_out }
  })

  (reserved, pool_cells) = (reserves.sum(each => each.cells), settings.pool / settings.cell)
  if reserved > pool_cells { fail Refusal.pool_too_small(reserved, pool_cells) }

  limits = Limits {
    queue_alpha: settings.queue_alpha,
    pause_alpha: settings.pause_alpha,
    max_frame: cells_for(layout.max_frame, settings.cell),
  }

  var switch = Switch {
    settings,
    reserves,
    start: by_source.filter_map(packets => packets.first()?.ready).min() else 0,
    budget: Budget(pool_cells - reserved, reserves.map(each => Cells(each.cells)), limits),
    timers: Timers(3 * layout.ports.size),
    ports: List.filled_by(layout.ports.size, at => PortState {
      config: layout.ports[at],
      unsent: by_source[at],
      totals: PortTotals { reserve: reserves[at].cells },
    }),
  }

  for source in 0..layout.ports.size { switch.choose(u16(source), 0) }
  while switch.timers.earliest() is some(timer) {
    if timer.time > 100 * 24 * 3600 * units.second { fail Refusal.out_of_time }
    at = u16(timer.id % layout.ports.size)
    match timer.id / layout.ports.size {
      0 => switch.depart(at, timer.time)
      1 => switch.arrive(at, timer.time)
      else => switch.choose(at, timer.time)
    }
  }

  Outcome {
    ports: switch.ports.map(state => state.totals),
    priorities: switch.priorities,
    usage: switch.usage,
  }
}

fn is_protected(config: Port, priority: Priority) -> Bool {
  config.lossless is some(link) and Int(link.priorities) / 2.pow(priority) % 2 == 1
}

fn Switch.payer(self, source: u16, priority: Priority) -> u32 {
  if is_protected(@ports[source].config, priority) { source } else { u32(@ports.size) }
}

// Begins the earliest packet that's ready and not stopped, or else waits for something to change.
fn Switch.choose(edit self, source: u16, now: Int) {
  (arrival, choice) = (@ports.size + source, 2 * @ports.size + source)
  @timers.clear(choice)
  edit input = @ports[source]
  if input.on_cable is not none { return }
  while input.signals.first() is some(time) and time <= now {
    input.signals.pop_front()
    input.is_stopped = not input.is_stopped
  }

  first = input.unsent.find_where(packet => {
    not (input.is_stopped and is_protected(input.config, packet.priority))
  })

  ready = first.map(at => (input.unsent[at].ready - @start) * units.nanosecond)
  if first is some(at) and ready is some(time) and time <= now {
    @timers.set(arrival, now + wire_time(input.unsent[at].bytes, input.config.speed))
    input.on_cable = input.unsent.remove(at)
  } else if [ready, copy input.signals.first()].filter_map(time => time).min() is some(time) {
    if not input.unsent.is_empty() { @timers.set(choice, time) }
  }
}

// Sends a pause or a resume, which take turns.
fn Switch.signal(edit self, source: u16, now: Int) {
  edit input = @ports[source]
  input.signals.push_back(now + (input.config.lossless?.reaction else panic("it's lossless")))
  @timers.set(2 * @ports.size + source, now)
}

fn Switch.arrive(edit self, source: u16, now: Int) {
  packet = @ports[source].on_cable.take() else panic("an idle cable has no timer")
  @ports[source].totals.received += 1
  @priorities[packet.priority].packets += 1
  size = cells_for(packet.bytes, @settings.cell)
  payer = @payer(source, packet.priority)
  verdict = if is_protected(@ports[source].config, packet.priority) {
    @budget.admit_protected(payer, packet.targets, size)
  } else {
    @budget.admit_unprotected(payer, packet.targets, size)
  }

  if verdict is :dropped {
    config = @ports[source].config
    if is_protected(config, packet.priority)
        and config.lossless is some(link)
        and link.reaction <= link.delay {
      short = Shortfall { port_number: config.number, reserve: @reserves[source] }
      fail Refusal.reserve_too_small(short)
    }

    @ports[source].totals.dropped += 1
    @priorities[packet.priority].drops += 1
    for target in packet.targets { @ports[target].totals.lost += 1 }
  } else {
    @store(packet, size, source, now)
  }

  if verdict is :admitted_with_pause {
    @signal(source, now)
    edit input = @ports[source]
    input.paused_at = now
    input.totals.pauses += 1
  }

  @timers.clear(@ports.size + source)
  @timers.set(2 * @ports.size + source, now)
}

fn Switch.store(edit self, packet: PlainPacket, size: Int, source: u16, now: Int) {
  for target in packet.targets {
    edit output = @ports[target]
    output.queue.push_back(@stored.size)
    output.totals.peak_queue = max(output.totals.peak_queue, @budget.queued[target])
    if output.queue.size == 1 {
      @timers.set(target, now + wire_time(packet.bytes, output.config.speed))
    }
  }

  ready = (packet.ready - @start) * units.nanosecond
  @stored.push(Stored {
    ready,
    source,
    bytes: packet.bytes,
    priority: packet.priority,
    copies: packet.targets.size,
  })

  edit totals = @ports[source].totals
  totals.peak_reserve = max(totals.peak_reserve, @budget.accounts[source].reserve_used)

  wasted = size * @settings.cell - packet.bytes
  @cells_now += size
  @wasted_now += wasted
  @usage.stored_bytes += packet.bytes
  @usage.wasted_bytes += wasted
  @usage.peak_wasted_bytes = max(@usage.peak_wasted_bytes, @wasted_now)
  @usage.peak_cells = max(@usage.peak_cells, @cells_now)
}

fn Switch.depart(edit self, target: u16, now: Int) {
  edit output = @ports[target]
  id = output.queue.pop_front() else panic("an empty queue has no timer")
  @stored[id].copies -= 1
  sent = @stored[id]
  output.totals.sent += 1
  output.totals.worst_latency = max(output.totals.worst_latency, now - sent.ready)
  edit alike = @priorities[sent.priority]
  alike.worst_latency = max(alike.worst_latency, now - sent.ready)
  if output.queue.first() is some(next) {
    @timers.set(target, now + wire_time(@stored[next].bytes, output.config.speed))
  } else {
    @timers.clear(target)
  }

  size = cells_for(sent.bytes, @settings.cell)
  @budget.dequeue(target, u32(size))
  if sent.copies > 0 { return }

  @cells_now -= size
  @wasted_now -= size * @settings.cell - sent.bytes
  if @budget.refund(@payer(sent.source, sent.priority), size) {
    @signal(sent.source, now)
    edit input = @ports[sent.source]
    input.totals.paused_time += now - input.paused_at
  }
}
