import ./helpers { parse_trace }
import ./units { microsecond }

const one = Alpha { numerator: 1, denominator: 1 }

fn run(switch_text: Str, trace_text: Str, pool: PoolBytes, cell: CellBytes = 256) -> Outcome {
  layout = topology.parse(switch_text)
  settings = Settings { pool, cell, queue_alpha: one, pause_alpha: one }
  replay(layout, settings, parse_trace(layout, trace_text))
}

// At 1 Gbit/s, a frame of 1,230 bytes takes 10 us. It fills 5 cells, and wastes 50 bytes.
test "a packet is stored whole before it's forwarded" {
  expect run("ports 0-1 1G", "0 0 1 1230", 4096) == Outcome {
    ports: [
      PortTotals { received: 1 },
      PortTotals { sent: 1, peak_queue: 5, worst_latency: 20 * microsecond },
    ],
    usage: Usage { peak_cells: 5, peak_wasted_bytes: 50, stored_bytes: 1230, wasted_bytes: 50 },
  }
}

test "cells that are freed at an instant take the packet that arrives then" {
  result = run("ports 0-1 1G", "0 0 1 1230\n".repeat(100), 5 * 256)
  expect result.ports[1].sent == 100 and result.usage.peak_cells == 5
}

test "when many answer at once, those past the limit are dropped" {
  result = run("ports 0-3 1G", "0 1 0 1230\n0 2 0 1230\n0 3 0 1230", 20 * 256)
  expect result.ports.map(totals => totals.dropped) == [0, 0, 0, 1]
  expect result.ports[0].sent == 2 and result.ports[0].lost == 1
}

test "copies share cells, which stay taken until the slowest has left" {
  // The copy for port 2 leaves at 110 us. The other two packets arrive at 109 us and 119 us.
  traffic = "0 0 1-2 1230\n99000 0 1 1230\n109000 0 1 1230"
  result = run("ports 0-1 1G\nports 2 100M", traffic, 5 * 256)
  expect result.ports[0].dropped == 1 and result.usage.peak_cells == 5
  expect result.ports.map(totals => totals.sent) == [0, 2, 1]
}

// With no shared cells, the first frame causes a pause. Then come as many small frames as can begin
// within the stated delay, and a large one in place of the last.
fn worst_case(reaction: Str) -> PortTotals {
  traffic = "0 0 1 1500\n" + "0 0 1 64\n".repeat(29) + "0 0 1 1500\n0 0 1 64"
  layout = "max-frame 1500\nports 0 10G lossless delay=2us reaction={reaction}\nports 1 1M"
  run(layout, traffic, 41 * 256).ports[0]
}

test "the worst traffic fills the reserve exactly" {
  totals = worst_case("2us")
  expect totals.dropped == 0 and totals.reserve == 41 and totals.peak_reserve == 41
}

test "a sender that obeys too late loses packets" { expect worst_case("4us").dropped == 1 }

test "a pool that can't hold the reserves is refused" {
  expect run(
    "max-frame 1500\nports 0-1 10G lossless delay=2us",
    "",
    81 * 256,
  ) fails Refusal.pool_too_small(82, 81)
}

test "time can't overflow" {
  layout = topology.parse("ports 0-1 1M")
  var traffic = parse_trace(layout, "0 0 1 64")
  traffic.by_source[0][0].ready = end_of_time
  expect replay(
    layout,
    Settings { pool: 4096, cell: 256, queue_alpha: one, pause_alpha: one },
    traffic,
  ) fails Refusal.out_of_time
}
