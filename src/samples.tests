// Makes up switches, settings and traffic, for comparing the fast code with the plain code.
import random { Rng }
import ./alpha { Alpha }
import ./headroom { Link }
import ./simulation { Settings }
import ./topology { Topology }

pub data Sample { layout: Topology, text: Text, settings: Settings }

fn pick<T: Copy>(edit rng: Rng, choices: [T]) -> T { choices[rng.below(choices.size)] }

pub fn any_alpha(edit rng: Rng) -> Alpha {
  Alpha { numerator: pick(edit rng, [1, 1, 3, 8]), denominator: pick(edit rng, [1, 2, 8]) }
}

// Has a few ports, or now and then more than 64. Some speeds make ties, and some uneven times.
fn any_layout(edit rng: Rng) -> Topology {
  var text = "max-frame {pick(edit rng, [100, 300, 1518])}", number = 0
  for _ in 0..rng.between(1, 4) {
    count = if rng.chance(0.1) { rng.between(30, 70) } else { rng.between(1, 3) }
    speed = pick(edit rng, ["10G", "10G", "25G", "1G", "777M", "100M", "1M"])
    text.add("\nports {number}-{number + count - 1} {speed}")
    number += count + pick(edit rng, [0, 0, 1, 995])
    if rng.chance(0.5) {
      delay = pick(edit rng, [0, 100, 672, 2000])
      reaction = pick(edit rng, [delay, delay, delay / 2, 3 * delay + 500])
      text.add(" lossless delay={delay}ns reaction={reaction}ns")
      if rng.chance(0.6) {
        text.add(" priorities={pick(edit rng, ["3", "0", "1-7", "0-2,5"])}")
      }
    }
  }

  topology.parse(text) catch e { panic("{e}") }
}

// Has bursts, lulls, repeated lines and a busy port that moves. Sometimes it has priorities, or
// lines out of order.
fn any_traffic(edit rng: Rng, layout: Topology, lines: Int) -> Text {
  numbers = layout.ports.map(each => Int(each.number))
  (gap, jitter) = (pick(edit rng, [1, 50, 400, 3000]), pick(edit rng, [1, 1, 300, 100_000]))
  var text = "", busy = numbers[0], time = pick(edit rng, [0, 99_990_000, 1 << 60])
  has_priorities = rng.chance(0.6)
  for _ in 0..lines {
    time += rng.below(gap)
    if rng.chance(0.02) { time += pick(edit rng, [20_000, 1_000_000, 1 << 40]) }
    if rng.chance(0.03) { busy = pick(edit rng, numbers) }
    targets: List<Int> = if rng.chance(0.1) {
      rng.sample(numbers, rng.between(1, min(numbers.size, 6)))
    } else {
      [if rng.chance(0.5) { busy } else { pick(edit rng, numbers) }]
    }

    most = Int(layout.max_frame)
    bytes = pick(edit rng, [64, most, rng.between(1, most)])
    to = targets.map(target => "{target}").join(",")
    priority = if has_priorities and rng.chance(0.8) { " {rng.below(8)}" } else { "" }
    line = "{time + rng.below(jitter)} {pick(edit rng, numbers)} {to} {bytes}{priority}\n"
    text.add(line.repeat(if rng.chance(0.1) { rng.between(2, 20) } else { 1 }))
  }

  text
}

pub fn any_sample(edit rng: Rng) -> Sample {
  layout = any_layout(edit rng)
  cell = pick(edit rng, [32, 100, 256, 2000])
  reserved = layout.ports.sum(config => {
    lossless = config.lossless else return 0
    link = Link { speed: config.speed, delay: lossless.delay, max_frame: layout.max_frame }
    headroom.cells_to_reserve(link, cell)
  })

  frames = pick(edit rng, [0, 2, 10, 40, 1000])
  settings = Settings {
    pool: max(reserved * cell + rng.between(frames, 2 * frames) * layout.max_frame, 1),
    cell,
    queue_alpha: any_alpha(edit rng),
    pause_alpha: any_alpha(edit rng),
  }

  Sample { text: any_traffic(edit rng, layout, rng.below(250)), layout, settings }
}

// Mixed ports with backlogs, which pauses hold again and again. With round sizes, many events tie.
pub fn any_mixed_sample(edit rng: Rng) -> Sample {
  var switch = "max-frame 230\nports 0 {pick(edit rng, ["250M", "1G"])}", text = "", time = 0
  for number in 1..4 {
    reaction = pick(edit rng, [0, 1000, 2000, 2000, 9000])
    switch.add("\nports {number} 1G lossless delay=2us reaction={reaction}ns priorities=1-2")
  }

  protected_share = pick(edit rng, [0.2, 0.6, 0.95])
  for _ in 0..rng.below(150) {
    if rng.chance(0.3) { time += 1000 * rng.below(pick(edit rng, [3, 30, 200])) }
    priority = pick(edit rng, if rng.chance(protected_share) { [1, 2] } else { [0, 5] })
    to = pick(edit rng, ["0", "0", "0", "1", "2", "0,3", "1-3"])
    line = "{time} {rng.below(4)} {to} {pick(edit rng, [105, 230])} {priority}\n"
    text.add(line.repeat(pick(edit rng, [1, 1, 2, 12])))
  }

  settings = Settings {
    pool: (3 * 4 + rng.below(30)) * 256,
    cell: 256,
    queue_alpha: any_alpha(edit rng),
    pause_alpha: any_alpha(edit rng),
  }

  Sample { layout: topology.parse(switch) catch e { panic("{e}") }, text, settings }
}

// Has about half of the lossless ports state a reserve, from one byte to twice the worked-out size.
// The shared part stays as it was.
pub fn with_reserves(edit rng: Rng, take sample: Sample) -> Sample {
  (max_frame, cell) = (sample.layout.max_frame, sample.settings.cell)
  var added = 0
  for edit config in sample.layout.ports {
    speed = config.speed
    if edit config.lossless is some(link) and rng.chance(0.5) {
      usual = headroom.cells_to_reserve(Link { speed, delay: link.delay, max_frame }, cell)
      bytes = rng.between(1, 2 * usual * cell)
      link.reserve = bytes
      added += bytes.ceil_div(cell) - usual
    }
  }

  sample.settings.pool += added * cell
  sample
}
