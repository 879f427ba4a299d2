import random
import ./helpers { eighth, parse_trace, settings_of, sort }
import ./lines { Packets }
import ./model { ModelPacket, ModelPort, Scene, tick_ns }
import ./outcome { Outcome, PortTotals, PriorityTotals, Usage }
import ./plain
import ./samples { Sample, any_mixed_sample, any_sample }
import ./trace { Trace }
import ./units { microsecond }

fn new_switch(layout: Topology, settings: Settings) -> Switch {
  reserves = reserves_for(layout, settings.cell)
  if misfit(reserves, settings) is some(reason) { fail reason }
  Switch(layout, settings, reserves)
}

fn reserved_cells(layout: Topology, cell: CellBytes) -> Int {
  reserves_for(layout, cell).sum(reserve => reserve.cells)
}

fn replay(
  layout: Topology,
  settings: Settings,
  take traffic: Trace,
  batch_size: Size = 1000,
) -> Outcome {
  var switch = new_switch(layout, settings), plan = Schedule(layout, traffic, batch_size)
  while plan.next() is some(stretch) { _ = switch.run(sort(layout, stretch)) }
  :finished(measured) = switch.finish(plan) else panic("no limit is in doubt")
  measured.outcome(plan.counts)
}

fn expect_plain_totals(layout: Topology, settings: Settings, text: Str, batch_size: Size) {
  expect replay(layout, settings, parse_trace(layout, text), batch_size)
    == plain.replay_text(layout, settings, text)
}

fn run(switch_text: Str, trace_text: Str, pool: PoolBytes, cell: CellBytes = 256) -> Outcome {
  layout = topology.parse(switch_text)
  replay(layout, settings_of(pool, cell), parse_trace(layout, trace_text))
}

// At 1 Gbit/s, a frame of 1,230 bytes takes 10 us. It fills 5 cells, and wastes 50 bytes.
test "a packet is stored whole before it's forwarded" {
  var priorities = [PriorityTotals {}; 8]
  priorities[0] = PriorityTotals { packets: 1, worst_latency: 20 * microsecond }
  expect run("ports 0-1 1G", "0 0 1 1230", 4096) == Outcome {
    ports: [
      PortTotals { received: 1 },
      PortTotals { sent: 1, peak_queue: 5, worst_latency: 20 * microsecond },
    ],
    priorities,
    usage: Usage { peak_cells: 5, peak_wasted_bytes: 50, stored_bytes: 1230, wasted_bytes: 50 },
  }
}

test "cells that are freed at an instant take the packet that arrives then" {
  result = run("ports 0-1 1G", "0 0 1 1230\n".repeat(100), 5 * 256)
  expect result.ports[1].sent == 100 and result.usage.peak_cells == 5
}

test "when many answer at once, those past the limit are dropped" {
  result = run("ports 0-3 1G", "0 1 0 1230\n0 2 0 1230\n0 3 0 1230", 20 * 256)
  expect result.ports.map(totals => totals.dropped) == [0, 0, 0, 1]
  expect result.ports[0].sent == 2 and result.ports[0].lost == 1
}

test "copies share cells, which stay taken until the slowest has left" {
  // The copy for port 2 leaves at 110 us. The other two packets arrive at 109 us and 119 us.
  traffic = "0 0 1-2 1230\n99000 0 1 1230\n109000 0 1 1230"
  result = run("ports 0-1 1G\nports 2 100M", traffic, 5 * 256)
  expect result.ports[0].dropped == 1 and result.usage.peak_cells == 5
  expect result.ports.map(totals => totals.sent) == [0, 2, 1]
}

// With no shared cells, the first frame causes a pause. Then come as many small frames as can begin
// within the stated delay, and a large one in place of the last.
fn worst_case(rest: Str, pool_cells: Int = 41) -> PortTotals {
  traffic = "0 0 1 1500\n" + "0 0 1 64\n".repeat(29) + "0 0 1 1500\n0 0 1 64"
  layout = "max-frame 1500\nports 0 10G lossless delay=2us {rest}\nports 1 1M"
  run(layout, traffic, pool_cells * 256).ports[0]
}

test "the worst traffic fills the reserve exactly" {
  totals = worst_case("reaction=2us")
  expect totals.dropped == 0 and totals.reserve == 41 and totals.peak_reserve == 41
}

test "a sender that obeys too late loses packets" { expect worst_case("reaction=4us").dropped == 1 }

test "a stated reserve that the worst traffic overflows by one cell is refused" {
  expect worst_case("reserve={40 * 256 + 1}") == worst_case("")
  short = Shortfall { port_number: 0, reserve: Reserve { cells: 40, worked_out: 41 } }
  expect worst_case("reserve={40 * 256}", pool_cells: 40) fails Refusal.reserve_too_small(short)
}

test "a reserve that's smaller than a frame takes only smaller ones" {
  layout = "ports 0 1G lossless delay=0s reserve=1\nports 1 1G"
  expect run(layout, "0 0 1 256", 256).ports[0].peak_reserve == 1
  expect run(layout, "0 0 1 257", 256) fails Refusal.reserve_too_small(_)

  // No packet's leaving could end a pause, so a slow sender's drop doesn't cause one.
  slow = run(layout.replace("0s", "0s reaction=1ns"), "0 0 1 257\n0 0 1 257", 256)
  expect slow.ports[0] == PortTotals { received: 2, dropped: 2, reserve: 1 }
}

test "a port whose reserve is short still drops unprotected packets" {
  layout = "ports 0 1G lossless delay=1us priorities=3 reserve=1\nports 1 1G"
  expect run(layout, "0 0 1 64 0", 256).drops() == 1
}

// Port 3's packets come and go while one of port 0's is being sent, and the last arrives just after
// that one has left. It mustn't count against the resume.
test "a resume is judged by the cells that were free as its packet left" {
  layout = "max-frame 230\nports 0 1G lossless delay=2us\nports 1 100M\nports 2-3 10G"
  quick = "47800 2 3 230\n47800 3 3 230\n52200 2 3 230\n63200 3 3 230"
  text = "0 0 1 230\n".repeat(6) + quick
  settings = settings_of(11 * 256)
  expect_plain_totals(topology.parse(layout), settings, text, batch_size: 1000)
}

test "a pool that can't hold the reserves is refused" {
  expect run(
    "max-frame 1500\nports 0-1 10G lossless delay=2us",
    "",
    81 * 256,
  ) fails Refusal.pool_too_small(82, 81)
}

test "time can't overflow" {
  layout = topology.parse("ports 0-1 1M")
  var traffic = parse_trace(layout, "0 0 1 64\n1 0 1 64")

  // The last packet arrives too late, or else arrives in time and leaves too late.
  traffic.by_source[0][1].ready = (end_of_time - each(0, units.millisecond)) / units.nanosecond
  expect replay(layout, settings_of(4096), traffic) fails Refusal.out_of_time
}

// The schedule has every packet arrive in time, but pauses hold them back for over a week, which is
// past where picoseconds overflow.
test "time can't overflow for a sender that pauses have made late" {
  layout = topology.parse("max-frame 65535\nports 0 10000G lossless delay=0s\nports 1 1M")
  var traffic = parse_trace(layout, "0 0 1 64")
  late = Packets {
    ready: (end_of_time - units.second) / units.nanosecond,
    group: 1,
    bytes: 65_535,
    count: 255,
  }

  traffic.by_source[0].grow_by(20 * 257, late)
  expect replay(layout, settings_of(1 << 20, cell: 65_536), traffic) fails Refusal.out_of_time
}

// A mixed port's packets are timed as soon as they're ready, and these would take over a year.
test "time can't overflow for a mixed port's backlog" {
  layout = topology.parse("max-frame 65535\nports 0 1M lossless delay=0s priorities=3")
  var traffic = Trace(layout)
  traffic.by_source[0].grow_by(250_000, Packets { ready: 0, group: 0, bytes: 65_535, count: 255 })
  var plan = Schedule(layout, traffic, batch_size: 1 << 20)
  while plan.next() is not none {}
  expect plan.is_out_of_time
}

// Port 1 takes 10 ms to send each of the held packets, so the schedule is many batches away from
// the last two when they pass. The first frame causes the pause, and each takes 10 us to arrive.
test "unprotected packets pass a long backlog at once" {
  layout = topology.parse("ports 0 1G lossless delay=0s priorities=3\nports 1 1M\nports 2 1G")
  text = "0 0 1 1230 3\n".repeat(1000) + "0 0 2 1230 1\n5000000 0 2 1230 2\n"
  settings = settings_of(17 * 256, pause_alpha: eighth)

  result = replay(layout, settings, parse_trace(layout, text), batch_size: each(1, 10, 10_000))
  expect result.priorities[1] == PriorityTotals { packets: 1, worst_latency: 30 * microsecond }
  expect result.priorities[2] == PriorityTotals { packets: 1, worst_latency: 20 * microsecond }
  expect result.drops() == 0 and result.pauses() == 1000
}

// Makes a small, crowded switch, in which ties are common and some senders obey too late.
fn random_scene(seed: u64) -> Scene {
  var rng = random.new(seed), packets = List<ModelPacket>(), ready = 0
  ports = List.filled_by(rng.between(1, 5), _ => {
    delay = rng.below(30)
    reaction = if rng.chance(0.5) { rng.between(delay / 2, delay) } else { rng.below(200) }
    listed =
      rng.sample([0, 1, 2, 3, 4, 5, 6, 7], if rng.chance(0.5) { 8 } else { rng.between(1, 7) })
    ModelPort { slowness: 1 << rng.below(3), is_lossless: rng.chance(0.5), listed, delay, reaction }
  })

  everyone = List.filled_by(ports.size, at => at)
  for _ in 0..rng.below(80) {
    targets = if rng.chance(0.5) { [0] } else { rng.sample(everyone, rng.between(1, ports.size)) }
    packets.push(ModelPacket {
      ready,
      source: rng.below(ports.size),
      targets,
      bytes: 64 + 28 * rng.below(9),
      priority: rng.below(8),
    })

    if rng.chance(0.1) { ready += rng.below(100) }
  }

  var scene = Scene {
    ports,
    packets,
    pool_cells: rng.below(50),
    cell: rng.between(32, 160),
    queue_eighths: 1 << rng.below(7),
    pause_eighths: 1 << rng.below(7),
  }

  scene.pool_cells = max(1, scene.pool_cells + everyone.sum(at => scene.reserve(at)))
  scene
}

fn inputs_of(scene: Scene) -> (Topology, Settings, Trace) {
  var switch_text = "max-frame {model.max_frame}", trace_text = ""
  for number, each in scene.ports {
    switch_text.add("\nports {number} {8 / each.slowness}G")
    if each.is_lossless {
      switch_text.add(
        " lossless delay={each.delay * tick_ns}ns reaction={each.reaction * tick_ns}ns"
      )
      switch_text.add(" priorities=" + each.listed.map(priority => "{priority}").join(","))
      if each.reserve_bytes is some(bytes) { switch_text.add(" reserve={bytes}") }
    }
  }

  for packet in scene.packets {
    targets = packet.targets.map(target => "{target}").join(",")
    trace_text.add(
      "{packet.ready * tick_ns} {packet.source} {targets} {packet.bytes} {packet.priority}\n"
    )
  }

  settings = Settings {
    pool: scene.pool_cells * scene.cell,
    cell: scene.cell,
    queue_alpha: Alpha { numerator: scene.queue_eighths, denominator: 8 },
    pause_alpha: Alpha { numerator: scene.pause_eighths, denominator: 8 },
  }

  layout = topology.parse(switch_text)
  traffic = parse_trace(layout, trace_text)
  (layout, settings, traffic)
}

test "every total matches the plain model's" (seed: u64) {
  scene = random_scene(seed)
  (layout, settings, traffic) = inputs_of(scene)
  expect replay(layout, settings, traffic, batch_size: each(1, 1000)) == scene.outcome()
}

test "the random scenes reach pauses, both kinds of drop, and full reserves" {
  ports = List.filled_by(100, seed => random_scene(u64(seed)).outcome().ports).flat_map(all => all)
  expect ports.count(totals => totals.pauses > 2) >= 10
  expect ports.count(totals => totals.reserve == 0 and totals.dropped > 0) >= 10
  expect ports.count(totals => totals.reserve > 0 and totals.dropped > 0) >= 3

  // Some of those drops are of protected packets, since their ports list every priority.
  expect List.filled_by(100, seed => random_scene(u64(seed))).count(scene => {
    result = scene.outcome()
    any at, each in scene.ports {
      each.is_lossless and each.listed.size == 8 and result.ports[at].dropped > 0
    }
  }) >= 3

  expect ports.any(totals => totals.reserve > 0 and totals.peak_reserve == totals.reserve)
}

// Most ports state a reserve, from one byte to twice the worked-out size. The shared part stays.
fn scene_with_reserves(seed: u64) -> Scene {
  var scene = random_scene(seed), rng = random.new(~seed)
  for at in 0..scene.ports.size {
    usual = scene.reserve(at)
    if usual == 0 or rng.chance(0.2) { continue }
    scene.ports[at].reserve_bytes = rng.between(1, (2 * usual * scene.cell) >> rng.below(3))
    scene.pool_cells += scene.reserve(at) - usual
  }

  scene
}

test "with stated reserves, the totals or the first overflow match the plain model's" (seed: u64) {
  scene = scene_with_reserves(seed)
  (layout, settings, traffic) = inputs_of(scene)
  batch_size = each(1, 1000)
  expected = scene.outcome() catch overflow {
    at = overflow.at
    reserve = Reserve { cells: scene.reserve(at), worked_out: scene.worked_out(at) }
    short = Shortfall { port_number: u16(at), reserve }
    expect replay(layout, settings, traffic, batch_size) fails Refusal.reserve_too_small(short)
    return
  }

  expect replay(layout, settings, traffic, batch_size) == expected
}

test "those scenes reach overflows, and small reserves that pause and hold" {
  var overflows = 0, held = 0
  for seed in 0..100 {
    scene = scene_with_reserves(u64(seed))
    result = scene.outcome() catch _ {
      overflows += 1
      continue
    }

    for at, each in scene.ports {
      is_short = each.reaction <= each.delay and scene.reserve(at) < scene.worked_out(at)
      held += Int(is_short and result.ports[at].pauses > 0)
    }
  }

  expect overflows >= 5 and held >= 5
}

test "every total matches the plain replay's" (seed: u64) {
  var rng = random.new(seed)
  Sample { layout, text, settings } = any_sample(edit rng)
  expect_plain_totals(layout, settings, text, batch_size: 1 << rng.below(10))
}

test "mixed links that are often paused end as in the plain replay" (seed: u64) {
  var rng = random.new(seed)
  Sample { layout, text, settings } = any_mixed_sample(edit rng)
  expect_plain_totals(layout, settings, text, batch_size: 1 << rng.below(10))
}

// A rush is only taken in runs once an earlier one has set the records, so there are several.
test "rushes of alike packets end as in the plain replay" (seed: u64) {
  var rng = random.new(seed), text = "", time = 0
  Sample { layout, settings, .. } = any_sample(edit rng)
  numbers = layout.ports.map(each => each.number)
  for _ in 0..8 {
    time += 1 << rng.below(22)
    client = numbers[rng.below(min(numbers.size, 2))]
    bytes = if rng.chance(0.7) { Int(layout.max_frame) } else { rng.between(1, layout.max_frame) }
    for server in rng.sample(numbers, rng.between(1, min(numbers.size, 4))) {
      text.add("{time} {server} {client} {bytes} {rng.below(8)}\n".repeat(rng.below(40)))
      text.add("{time} {server} {client} {rng.between(1, bytes)}\n")
    }
  }

  expect_plain_totals(layout, settings, text, batch_size: 8 << rng.below(8))
}

// Every port has the same speed and sends the same sizes, so events tie, and one settling finds
// dozens of packets that paused ports were waiting for.
test "a crowd of paused ports in exact step resumes as in the plain replay" (seed: u64) {
  var rng = random.new(seed), text = ""
  layout =
    topology.parse("max-frame 230\nports 0-7,16-23 1G\nports 8-15,24-31 1G lossless delay=6us")
  for _ in 0..600 { text.add("0 {rng.below(32)} {rng.below(32)} 230\n") }

  settings = Settings {
    pool: (reserved_cells(layout, 256) + rng.between(10, 60)) * 256,
    cell: 256,
    queue_alpha: samples.any_alpha(edit rng),
    pause_alpha: samples.any_alpha(edit rng),
  }

  expect_plain_totals(layout, settings, text, batch_size: 1000)
}

test "after every few events, each cell is free or in one queued packet" (seed: u64) {
  (layout, settings, traffic) = inputs_of(random_scene(seed))
  var switch = new_switch(layout, settings), plan = Schedule(layout, traffic, batch_size: 1)
  while plan.next() is some(stretch) {
    _ = switch.run(sort(layout, stretch))
    expect switch.buffer.is_sound()
  }
}

type ShortDelay = Int where 0 <= it <= 3000

// Unlike the model's scenes, these have speeds and sizes whose times don't come out even.
test "senders that obey in time lose nothing" (
  seed: u64,
  megabits: u16,
  delay_ns: ShortDelay,
  cell: u8,
  spare_cells: u8,
) {
  var rng = random.new(seed), trace_text = ""
  cell_bytes = 32 + Int(cell)
  sizes = [64, max(cell_bytes + 1, 64), 2 * cell_bytes + 1, 600]
  usual = sizes[rng.below(4)]
  for _ in 0..600 {
    trace_text.add(
      "0 {rng.below(2)} 2 {if rng.chance(0.9) { usual } else { sizes[rng.below(4)] }}\n"
    )
  }

  speed = Int(megabits) + 1
  link = Link { speed, delay: delay_ns * units.nanosecond, max_frame: 600 }
  pool_bytes = (2 * headroom.cells_to_reserve(link, cell_bytes) + spare_cells) * cell_bytes
  layout = "max-frame 600\nports 0-1 {speed}M lossless delay={delay_ns}ns\nports 2 100M"
  expect run(layout, trace_text, pool_bytes, cell_bytes).ports[2].sent == 600
}

// Priority 0 floods the same links and the same queue, and takes all the shared cells that it can.
test "protected packets lose nothing, whatever shares their link" (
  seed: u64,
  megabits: u16,
  delay_ns: ShortDelay,
  spare_cells: u8,
) {
  var rng = random.new(seed), text = ""
  for _ in 0..600 {
    bytes = if rng.chance(0.8) { 64 } else { rng.between(64, 600) }
    text.add("0 {rng.below(2)} 2 {bytes} {rng.below(3)}\n")
  }

  link = "{Int(megabits) + 1}M lossless delay={delay_ns}ns priorities=1-2"
  layout = "max-frame 600\nports 0-1 {link}\nports 2 100M"
  pool = (reserved_cells(topology.parse(layout), 64) + spare_cells) * 64
  result = run(layout, text, pool, cell: 64)
  expect result.drops() == result.priorities[0].drops
  expect result.ports[2].sent == 600 - result.drops()
}
