import ./helpers { eighth, one, parse_trace, settings_of, sort }
import ./plain

test "settings split where their limits matter, and join again in a lull" {
  layout = topology.parse("ports 0-3 1G")
  rush = "0 1 0 1230\n0 2 0 1230\n0 3 0 1230\n"
  text = rush
    + "1000000 1 0 64\n".repeat(30)
    + rush.replace("0 1 0", "9000000 1 0").replace("\n0", "\n9000000")
  candidates = [20, 40, 80].map(cells => settings_of(cells * 256))

  var trials: List<Trial> = [start(layout, candidates, 256).0 else panic("they all fit")]
  var plan = Schedule(layout, parse_trace(layout, text), batch_size: 1)
  var counts = [trials.size].list()
  while plan.next() is some(stretch) {
    batch = sort(layout, stretch)
    var done = List<Trial>()
    while trials.pop() is some(popped) {
      var each = popped
      trials.append(each.run(batch))
      if edit done.last() is some(last) and last.pay_to_compare(each) {
        last.join(each)
      } else {
        done.push(each)
      }
    }

    trials = done
    counts.push(trials.size)
  }

  counts.dedup()
  expect counts == [1, 2, 1, 2]
  for edit each in trials {
    for (id, ending) in each.finish(plan) {
      expect ending == :finished(plain.replay_text(layout, candidates[id], text))
    }
  }
}

// The second line's packet is held until 10.01 ms, and makes the last one miss its schedule. So
// that's judged after the last batch, and is the first packet on which the alphas disagree.
test "settings can still split at a late sender's last packet" {
  layout = topology.parse("max-frame 1230\nports 0 1G lossless delay=0s priorities=3\nports 1 1M")
  text = "0 0 1 1230 3\n0 0 1 1230 3\n10010000 0 1 1230 0\n"
  alphas = [one, Alpha { numerator: 8, denominator: 1 }]
  candidates = alphas.map(each => settings_of(15 * 256, queue_alpha: each, pause_alpha: eighth))

  var shared = start(layout, candidates, 256).0 else panic("they both fit")
  var plan = Schedule(layout, parse_trace(layout, text), batch_size: 100)
  while plan.next() is some(stretch) { expect shared.run(sort(layout, stretch)).is_empty() }

  alone = candidates.map(settings => plain.replay_text(layout, settings, text))
  expect alone.map(result => result.drops()) == [1, 0]
  expect shared.finish(plan).sorted_by(((id, _)) => id)
    == [(0, :finished(alone[0])), (1, :finished(alone[1]))]
}

// With the small pool, a pause holds up priority 5. That replay's switch is the one that's kept.
test "settings that join keep their own totals for each priority" {
  layout = topology.parse("max-frame 1230\nports 0 1G lossless delay=0s\nports 1 100M\nports 2 1G")
  text = "0 0 1 1230 3\n".repeat(3)
    + "0 0 2 1230 5\n9000000 0 2 64 1\n"
    + "9900000 2 2 64 1\n".repeat(30)
  candidates = [12, 80].map(cells => settings_of(cells * 256))

  var first = start(layout, candidates, 256).0 else panic("they both fit"), others = List<Trial>()
  var plan = Schedule(layout, parse_trace(layout, text), batch_size: 1)
  while plan.next() is some(stretch) {
    batch = sort(layout, stretch)
    others.append(first.run(batch))
    for edit other in others { expect other.run(batch).is_empty() }
  }

  expect others.size == 1 and first.pay_to_compare(others[0])
  first.join(others.remove(0))
  for (id, ending) in first.finish(plan) {
    expect ending == :finished(plain.replay_text(layout, candidates[id], text))
  }
}

// The alphas only disagree about the first packets. Both switches then have the same long backlog.
test "a trial stops comparing when its credit runs out, until it has run more packets" {
  layout = topology.parse("ports 0 1M\nports 1 1G lossless delay=0s\nports 2-3 1G")
  text = "0 2 3 1518\n" + "1000000 1 0 64\n".repeat(500) + "2000000 2 3 64\n".repeat(3000)
  alphas = [one, Alpha { numerator: 1, denominator: 1000 }]
  candidates = alphas.map(each => settings_of(1 << 20, queue_alpha: each))

  var first = start(layout, candidates, 256).0 else panic("they both fit"), others = List<Trial>()
  var plan = Schedule(layout, parse_trace(layout, text), batch_size: 10), answers = List<Bool>()
  while plan.next() is some(stretch) {
    batch = sort(layout, stretch)
    others.append(first.run(batch))
    expect others[0].run(batch).is_empty()
    if batch.from > 2 * units.millisecond { answers.push(first.pay_to_compare(others[0])) }
  }

  expect answers.size > 100 and 2 <= answers.count(answer => answer) <= 3
}
