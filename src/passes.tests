import random
import ./helpers { replay_from_disk, settings_of }
import ./mistake { Mistake }
import ./plain
import ./samples { Sample, any_alpha, any_mixed_sample, any_sample }

fn plain_endings(layout: Topology, candidates: [Settings], text: Str) -> List<Ending> {
  by_source = plain.parse(layout, text)
  candidates.map(settings => :finished(plain.replay(layout, settings, by_source) catch e {
    return :refused(e)
  }))
}

test "however the work is cut up, each setting ends as in the plain replay" (seed: u64) {
  var rng = random.new(seed)
  expect_plain_endings(any_sample(edit rng), edit rng)
}

// Settings that differ only in alpha share a replay through pauses, and part at a late packet.
test "on mixed links that are often paused, each setting ends as in the plain replay" (seed: u64) {
  var rng = random.new(seed)
  expect_plain_endings(any_mixed_sample(edit rng), edit rng)
}

// A small reserve may overflow under some of the settings that share a replay, and not the others.
test "with stated reserves, each setting ends as in the plain replay" (seed: u64) {
  var rng = random.new(seed)
  sample = if each(false, true) { any_mixed_sample(edit rng) } else { any_sample(edit rng) }
  stated = samples.with_reserves(edit rng, sample)
  expect_plain_endings(stated, edit rng)
}

// Tries several settings around the sample's, with the work cut up at random.
fn expect_plain_endings(sample: Sample, edit rng: random.Rng) {
  Sample { layout, text, settings } = sample
  candidates = List.filled_by(rng.between(1, 8), _ => Settings {
    pool: max(settings.pool * rng.between(1, 4) / 2, 1),
    cell: settings.cell,
    queue_alpha: if rng.chance(0.5) { settings.queue_alpha } else { any_alpha(edit rng) },
    pause_alpha: if rng.chance(0.5) { settings.pause_alpha } else { any_alpha(edit rng) },
  })

  sizes = Sizes {
    piece_bytes: 8 << rng.below(10),
    batch: 1 << rng.below(8),
    settings_at_once: rng.between(5, 9),
  }

  endings = replay_from_disk(layout, candidates, text, sizes) catch e {
    expect text.is_empty() and "{e}" == "it has no packets"
    return
  }

  expect endings == plain_endings(layout, candidates, text)
}

const usual = settings_of(4096)

fn complaint(text: Str) -> Text {
  layout = topology.parse("ports 1-2 1G")
  _ = replay_from_disk(layout, [usual], text, Sizes {
    piece_bytes: each(3, 50, 200),
    batch: 100,
  }) catch e {
    return "{e}"
  }

  "accepted"
}

test "a mistake is found in any piece, and the first is named" {
  good = "5 1 2 64\n\n# a comment\n".repeat(20)
  expect complaint("\u{feff}" + good + "5 1 3 64\n" + good + "x")
    == "line 61: the switch has no port 3"
}

test "a trace that's read in pieces can't span more than 30 days" {
  start = "7 1 2 64\n".repeat(30)
  expect complaint(start + "2592000000000008 1 2 64") == "it spans more than 30 days"
}

test "a line may be longer than a piece" {
  expect complaint("5 1 2 64\n5 1 2{" ".repeat(9000)}64\n5 1 2 64") == "accepted"
}

test "a mixed link's trace that's read whole can be replayed more than once" {
  layout = topology.parse("ports 0 1G lossless delay=0s priorities=3\nports 1 1G")
  text = "0 0 1 1230 3\n0 0 0 64 0\n".repeat(10)
  sizes = Sizes { piece_bytes: 1000, batch: 4, settings_at_once: 1 }
  expect replay_from_disk(layout, [usual, usual], text, sizes)
    == plain_endings(layout, [usual, usual], text)
}

table Line | text: Str {
  empty    | "\n"
  blank    | " \t\r\n"
  comment  | "# 5 1 2 64\r5 1 2 64\n"
}

test "however it's read, a trace is replayed just if it has a packet" (
  before: List<Line>,
  has_packet: Bool,
  after: List<Line>,
) {
  text = each("", "\u{feff}")
    + before.map(line => line.text).join("")
    + (if has_packet { "5 1 2 64\n" } else { "" })
    + after.map(line => line.text).join("")

  // With the second of these, the setting doesn't fit.
  layout = topology.parse(each("ports 1-2 1G", "ports 1-2 1G lossless delay=1ms"))
  sizes = Sizes { piece_bytes: each(7, 10_000), batch: 100 }
  if has_packet {
    expect replay_from_disk(layout, [usual], text, sizes)
      == plain_endings(layout, [usual], "5 1 2 64")
  } else {
    expect replay_from_disk(layout, [usual], text, sizes) fails Mistake {
      message: "it has no packets",
      ..,
    }
  }
}
