import ./helpers { parse_trace }

const workload = Workload {
  packets: 500,
  servers: 3,
  answer: 4000,
  period: 1_000_000,
  spread: 5000,
  seed: 1,
}

fn generated(layout: Topology, chosen: Workload) -> List<u8> {
  var text = List<u8>()
  generate(layout, chosen, piece => text.extend(piece))
  text
}

test "the trace reads back, with as many packets as were asked for" (
  packets: u8,
  answer: PoolBytes,
  max_frame: units.FrameBytes,
  seed: u64,
) {
  layout = topology.parse("max-frame {max_frame}\nports 2,4-6,9 10G")
  text = generated(layout, Workload { ..workload, packets, answer, seed })
  expect parse_trace(layout, text).size() == packets
}

test "the servers that were asked answer their client together" {
  text = generated(topology.parse("ports 1-8 10G"), workload).utf8_lossy()
  rows = text.lines().map(line => line.words().list())
  rounds = rows.group_by(row => (row[0].to_int() else panic("it's a time")) / 1_000_000).values()
  expect rounds.size > 30
  for number, round in rounds[..rounds.size - 1] {
    (client, asked) = (round[0][1], round[0][2].split(',').list())
    answers = round[1..].group_by(row => row[1])
    expect answers.keys() == asked and asked.size == 3 and not asked.has(client)
    for _, frames in answers {
      expect 2000 <= frames.sum(row => row[3].to_int() else panic("it's a size")) <= 6000
      expect frames.all(
        row => row[2] == client
          and row[0].to_int() is some(time)
          and time <= number * 1_000_000 + 5000
      )
    }
  }
}

test "the seed decides the traffic" {
  layout = topology.parse("ports 1-8 10G")
  expect generated(layout, workload) == generated(layout, workload)
  expect generated(layout, workload) != generated(layout, Workload { ..workload, seed: 2 })
}

test "a priority ends each line, and changes nothing else" (priority: Priority) {
  layout = topology.parse("ports 1-8 10G")
  expect generated(layout, Workload { ..workload, priority })
    == generated(layout, workload).replace("\n", " {priority}\n")
}
