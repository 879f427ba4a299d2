import ./helpers { parse_trace }

fn parse(text: [u8]) -> Trace { parse_trace(topology.parse("ports 1,2,5 10G"), text) }

fn complaint(text: Str) -> Text {
  _ = parse(text) catch e { return "{e}" }
  "accepted"
}

test "packets go to their senders, and repeated destinations share a group" {
  var groups = Groups()
  group = groups.add([0, 1, 2])
  expect parse("# time from to bytes\n0 1 5 100\n\n 7\t5  5,1-2 1518 # all\n9 1 5,1-2 64")
    == Trace {
      by_source: [
        [Packets { ready: 0, group: 2, bytes: 100 }, Packets { ready: 9, group, bytes: 64 }],
        [],
        [Packets { ready: 7, group, bytes: 1518 }],
      ],
      groups,
      lines: 5,
    }
}

test "lines are sorted by time, and ties keep their order" {
  packets = parse("9 1 2 100\n5 1 2 300\n5 1 2 200").by_source[0]
  expect packets.map(packet => (packet.ready, packet.bytes)) == [(5, 300), (5, 200), (9, 100)]
}

test "equal lines are counted" {
  expect parse("5 1 2 100\n".repeat(65_550)).by_source[0]
    .map(each => Int(each.count))
    .starts_with(List.filled(257, 255) + [12])
}

test "a line may give a priority, which is otherwise 0" {
  packets = parse("5 1 2 100 7\n5 1 2 100\n5 1 2,5 100 3 # storage\n5 1 2 100 0").by_source[0]
  expect packets.map(packet => packet.priority) == [7, 0, 3, 0]
}

test "times may count from 1970, but can't span more than 30 days" {
  expect parse("1800000000000000001 1 2 64\n1800000000000000000 2 1 64").earliest()
    == 1_800_000_000_000_000_000
  expect complaint("0 1 2 64\n2592000000000000 1 2 64") == "accepted"
  expect complaint("0 1 2 64\n2592000000000001 1 2 64") == "it spans more than 30 days"
}

test "a short frame is padded" {
  expect parse("0 1 2 {each(1, 63)}").by_source[0][0].bytes == 64
}

expect parse("").size() == 0

test "a mistake is reported with its line" {
  expect complaint("\n{each("0 1 2", "0 1 2 64 1 9")}")
    == "line 2: expected TIME FROM TO BYTES, and perhaps PRIORITY"
  expect complaint("\n0 1 2 64 {each("8", "9", "-1", "256", "1,2", "x")}")
    == "line 2: the priority must be from 0 to 7"
  expect complaint("{each("-1", "1.5", "9223372036854775808")} 1 2 64")
    == "line 1: the time must be a whole number of nanoseconds"
  expect complaint("0 1,2 5 64") == "line 1: FROM must be one port's number"
}

test "a packet has to suit the switch" {
  expect complaint("0 {each("3 1", "1 3", "1 2-5")} 64") == "line 1: the switch has no port 3"
  expect complaint("0 70000 1 64") == "line 1: the switch has no port 70000"
  expect complaint("0 1 2,2 64") == "line 1: port 2 is listed twice"
  expect complaint("0 1 2 {each(0, 1519)}").starts_with("line 1: the size must be from 1 to 1518")
}

test "damaged traffic is read or refused, with no panic" (position: u8, byte: u8?) {
  var text = copy "0 1 5 100\n7 5 5,1-2 1518 # all\n".bytes
  at = Int(position) % text.size
  if byte is some(new) { text[at] = new } else { text.truncate(at) }
  _ = parse(text) catch _ { return }
}
