// A slow and plain switch, written from the rules, that calls none of the simulator's code. It has
// no events or links: it steps a clock, and recounts whatever it needs from lists of packets.
import ./outcome { Outcome, PortTotals, PriorityTotals, Usage }

// Every time in the model is a whole number of ticks. So a frame, with its 20 bytes of framing, has
// to be a multiple of 28 bytes, which take one tick at 8 Gbit/s.
pub const tick_ns = 28
const tick_ps = 1000 * tick_ns
pub const max_frame = 288

pub data ModelPort {
  slowness: Int,
  is_lossless: Bool,
  listed: List<Int>,
  delay: Int,
  reaction: Int,
  reserve_bytes: Int? = none,
}

pub data ModelPacket { ready: Int, source: Int, targets: List<Int>, bytes: Int, priority: Int }

pub data Scene {
  ports: List<ModelPort>,
  packets: List<ModelPacket>,  // in order of time
  pool_cells: Int,
  cell: Int,
  queue_eighths: Int,
  pause_eighths: Int,
}

fn Scene.cells(self, bytes: Int) -> Int { (bytes + @cell - 1) / @cell }
fn Scene.ticks(self, at: Int, bytes: Int) -> Int { (bytes + 20) / 28 * @ports[at].slowness }

pub fn Scene.is_protected(self, packet: ModelPacket) -> Bool {
  @ports[packet.source].is_lossless and @ports[packet.source].listed.has(packet.priority)
}

pub fn Scene.reserve(self, at: Int) -> Int {
  if not @ports[at].is_lossless { return 0 }
  if @ports[at].reserve_bytes is some(bytes) { @cells(bytes) } else { @worked_out(at) }
}

pub fn Scene.worked_out(self, at: Int) -> Int {
  var most = 0
  for bytes in 64..=max_frame {
    most = max(most, @ports[at].delay * 28 * @cells(bytes) / ((bytes + 20) * @ports[at].slowness))
  }

  most + 2 * @cells(max_frame)
}

// This port would drop a protected packet, although its sender obeys in time.
pub data Overflow { at: Int }

data Lane {
  unsent: List<Int>,  // Packets are named by their positions in the scene.
  on_cable: Int = 0,
  arrives_at: Int? = none,
  queue: List<Int> = [],
  leaves_at: Int? = none,
  in_reserve: Int = 0,
  is_paused: Bool = false,
  was_paused: List<Bool> = [],  // at the end of each tick
  totals: PortTotals,
}

type Model {
  scene: Scene,
  lanes: List<Lane>,
  priorities: [PriorityTotals; 8] = [PriorityTotals {}; 8],
  usage: Usage = Usage {},
  now: Int = 0,
}

fn Model.stored(self) -> List<ModelPacket> {
  Set.of(@lanes.flat_map(lane => lane.queue)).keys().map(id => @scene.packets[id])
}

fn Model.in_shared(self, at: Int) -> Int {
  own = @stored().filter(packet => packet.source == at and @scene.is_protected(packet))
  own.sum(packet => @scene.cells(packet.bytes)) - @lanes[at].in_reserve
}

fn Model.free(self) -> Int {
  var free = @scene.pool_cells - @stored().sum(packet => @scene.cells(packet.bytes))
  for lane in @lanes { free -= lane.totals.reserve - lane.in_reserve }
  free
}

fn Model.length(self, at: Int) -> Int {
  @lanes[at].queue.sum(id => @scene.cells(@scene.packets[id].bytes))
}

fn Model.fits(self, held: Int, bytes: Int, eighths: Int) -> Bool {
  @scene.cells(bytes) <= @free() and 8 * (held + @scene.cells(bytes)) <= eighths * @free()
}

fn Model.depart(edit self, at: Int) {
  id = @lanes[at].queue.remove(0)
  packet = @scene.packets[id]
  @lanes[at].leaves_at = none
  edit totals = @lanes[at].totals
  totals.sent += 1
  totals.worst_latency = max(totals.worst_latency, (@now - packet.ready) * tick_ps)
  edit alike = @priorities[packet.priority]
  alike.worst_latency = max(alike.worst_latency, (@now - packet.ready) * tick_ps)
  if @lanes.any(lane => lane.queue.has(id)) or not @scene.is_protected(packet) { return }

  from = packet.source
  @lanes[from].in_reserve = max(@lanes[from].in_reserve - @scene.cells(packet.bytes), 0)
  has_room = @in_shared(from) == 0 or @fits(@in_shared(from), max_frame, @scene.pause_eighths)
  if @lanes[from].in_reserve == 0 and has_room { @lanes[from].is_paused = false }
}

fn Model.admits(edit self, packet: ModelPacket) -> Bool {
  if not @scene.is_protected(packet) {
    return packet.targets.all(at => @fits(@length(at), packet.bytes, @scene.queue_eighths))
  }

  if @fits(@in_shared(packet.source), packet.bytes, @scene.pause_eighths) { return true }
  edit lane = @lanes[packet.source]
  if lane.in_reserve + @scene.cells(packet.bytes) > lane.totals.reserve { return false }
  lane.in_reserve += @scene.cells(packet.bytes)
  lane.totals.peak_reserve = max(lane.totals.peak_reserve, lane.in_reserve)
  if not lane.is_paused { lane.totals.pauses += 1 }
  lane.is_paused = true
  true
}

fn Model.arrive(edit self, at: Int) {
  id = @lanes[at].on_cable
  packet = copy @scene.packets[id]
  @lanes[at].arrives_at = none
  @lanes[at].totals.received += 1
  @priorities[packet.priority].packets += 1
  if not @admits(packet) {
    if @scene.is_protected(packet) and @scene.ports[at].reaction <= @scene.ports[at].delay {
      fail Overflow { at }
    }

    @lanes[at].totals.dropped += 1
    @priorities[packet.priority].drops += 1
    for target in packet.targets { @lanes[target].totals.lost += 1 }
    return
  }

  for target in packet.targets {
    @lanes[target].queue.push(id)
    @lanes[target].totals.peak_queue = max(@lanes[target].totals.peak_queue, @length(target))
  }

  cells = @stored().sum(each => @scene.cells(each.bytes))
  wasted = cells * @scene.cell - @stored().sum(each => each.bytes)
  @usage.peak_cells = max(@usage.peak_cells, cells)
  @usage.peak_wasted_bytes = max(@usage.peak_wasted_bytes, wasted)
  @usage.stored_bytes += packet.bytes
  @usage.wasted_bytes += (-packet.bytes).floor_mod(@scene.cell)
}

// Starts a frame on each of a port's two directions that's idle and has one to send.
fn Model.start(edit self, at: Int) {
  edit lane = @lanes[at]
  lane.was_paused.push(lane.is_paused)
  if lane.is_paused { lane.totals.paused_time += tick_ps }
  if lane.leaves_at is none and lane.queue.first() is some(id) {
    lane.leaves_at = @now + @scene.ticks(at, @scene.packets[id].bytes)
  }

  sees_pause = lane.was_paused.get(@now - @scene.ports[at].reaction) == true
  if lane.arrives_at is not none { return }
  earliest = lane.unsent.find_where(id => {
    packet = @scene.packets[id]
    packet.ready <= @now and not (sees_pause and @scene.is_protected(packet))
  })

  lane.on_cable = lane.unsent.remove(earliest else return)
  lane.arrives_at = @now + @scene.ticks(at, @scene.packets[lane.on_cable].bytes)
}

pub fn Scene.outcome(self) -> Outcome {
  var lanes = List.filled_by(@ports.size, at => Lane {
    unsent: [],
    totals: PortTotals { reserve: @reserve(at) },
  })

  for id, packet in @packets { lanes[packet.source].unsent.push(id) }

  var model = Model { scene: self, lanes }
  while model.lanes.any(
    lane => lane.unsent.size + lane.queue.size > 0 or lane.arrives_at is not none
  ) {
    for at in 0..@ports.size {
      if model.lanes[at].leaves_at == model.now { model.depart(at) }
    }

    for at in 0..@ports.size {
      if model.lanes[at].arrives_at == model.now { model.arrive(at) }
    }

    for at in 0..@ports.size { model.start(at) }
    model.now += 1
  }

  Outcome {
    ports: model.lanes.map(lane => lane.totals),
    priorities: model.priorities,
    usage: model.usage,
  }
}
