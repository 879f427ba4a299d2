import random
import ./helpers { eighth, replay_from_disk }
import ./outcome { PortTotals, PriorityTotals, Usage }
import ./passes { Sizes }
import ./plain
import ./report
import ./topology { Topology }

fn compare(layout: Topology, candidates: [Settings], text: Str) -> Comparison {
  sizes = Sizes { piece_bytes: 400, batch: 50 }
  rank(candidates, replay_from_disk(layout, candidates, text, sizes))
}

const alphas: List<Alpha> = [eighth, Alpha { numerator: 2, denominator: 1 }]

test "settings that run side by side get the results that they get alone, best first" {
  layout = topology.parse("ports 1-3 1G\nports 4 1G lossless delay=1us")
  traffic = "0 2 1 1230\n0 3 1-2 300\n0 4 1 700\n".repeat(50)
  grid = Grid {
    pools: [1024, 16_384, 1 << 20],
    cells: [64, 256],
    queue_alphas: alphas,
    pause_alphas: alphas,
  }

  candidates = grid.combinations()
  expect Set.of(candidates).size == 24

  comparison = compare(layout, candidates, traffic)
  expect comparison.ranked.size == 16 and comparison.refused.size == 8
  expect comparison.refused.all(((settings, _)) => settings.pool == 1024)
  for (settings, result) in comparison.ranked {
    expect result == plain.replay_text(layout, settings, traffic)
  }

  scores = comparison.ranked.map(((_, result)) => (result.drops(), result.pauses()))
  expect scores.is_sorted() and scores[0] == (0, 0) and scores[15].0 > 0
}

test "with nothing lost, the smaller pool wins, and then the smaller waste" {
  layout = topology.parse("ports 1-2 1G")
  grid = Grid {
    pools: [8192, 4096],
    cells: [256, 64],
    queue_alphas: [alphas[1]],
    pause_alphas: [alphas[1]],
  }

  ranked = compare(layout, grid.combinations(), "0 1 2 64").ranked
  expect ranked.map(((settings, _)) => (settings.pool, settings.cell))
    == [(4096, 64), (4096, 256), (8192, 64), (8192, 256)]
}

// Each drops one packet. Keeping the large one wastes more bytes, but a smaller share.
test "settings that drop different packets are ranked by the share that they waste" {
  layout = topology.parse("ports 1-3 10G")
  queue_alphas: List<Alpha> = [Alpha { numerator: 1, denominator: 2 }, alphas[1]]
  grid = Grid { pools: [1536], cells: [256], queue_alphas, pause_alphas: [alphas[1]] }
  ranked = compare(layout, grid.combinations(), "0 1 3 1281\n1000 2 3 128").ranked
  expect ranked.map(((_, result)) => (result.drops(), result.usage.wasted_bytes))
    == [(1, 255), (1, 128)]
}

// With so few values for each column, most rows tie in some of them.
test "the printed ranking is in order of its drops, pauses, pool and waste" (seed: u64) {
  var rng = random.new(seed)
  grid = Grid { pools: [900, 600], cells: [64, 256], queue_alphas: alphas, pause_alphas: alphas }
  candidates = grid.combinations()
  endings = candidates.map(_ => {
    stored_bytes = 64 * rng.below(8)
    Ending.finished(Outcome {
      ports: [PortTotals { received: 9, dropped: rng.below(2), pauses: rng.below(2) }],
      priorities: [PriorityTotals {}; 8],
      usage: Usage { stored_bytes, wasted_bytes: rng.between(0, stored_bytes) },
    })
  })

  rows = report.ranking(rank(candidates, endings)).lines()[3..].map(line => {
    columns = line.words().list()
    [4, 6, 0, 7].map(at => columns[at].trim_suffix("%").to_float() else panic("it's a number"))
  })

  expect rows.size == candidates.size
    and rows == rows.sorted_by(row => (row[0], row[1], row[2], row[3]))
}
