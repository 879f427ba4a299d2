import random
import ./helpers { parse_trace }
import ./plain { PlainPacket }
import ./samples { Sample, any_sample }

fn read_fast(layout: Topology, text: [u8]) -> List<List<PlainPacket>> {
  traffic = parse_trace(layout, text)
  traffic.by_source.map(all => all.flat_map(packets => {
    targets = traffic.groups.members(packets.group).list()
    Packets { ready, bytes, priority, count, .. } = packets
    List.filled(count, PlainPacket { ready, targets, bytes, priority })
  }))
}

fn expect_agreement(layout: Topology, text: [u8]) {
  expected = plain.parse(layout, text) catch mistake {
    _ = read_fast(layout, text) catch e {
      expect e == mistake
      return
    }

    panic("it should be refused: {mistake}")
  }

  expect read_fast(layout, text) == expected
}

test "traffic, damaged or not, is read as the plain reader reads it" (seed: u64) {
  var rng = random.new(seed)
  Sample { layout, text: lines, .. } = any_sample(edit rng)
  var text = copy lines.bytes
  if rng.chance(0.3) { text = text.replace("\n", "\r\n") }
  if rng.chance(0.3) { text = text.replace(" ", "\t") }
  for _ in 0..rng.below(3) {
    if text.is_empty() { break }
    at = rng.below(text.size)
    odd = " \t\r\n#,-0/:9x\u{b0}".bytes
    match rng.below(3) {
      0 => text[at] = odd[rng.below(odd.size)]
      1 => text.insert(at, odd[rng.below(odd.size)])
      else => text.remove_range(at, at + 1)
    }
  }

  expect_agreement(layout, text)
}

test "lines are counted when the longest usual one is repeated to the end" {
  parser = Parser(topology.parse("ports 10-11 1G"))
  expect parser.read_new("1800000000000000000 010 11 1518\n".repeat(9)).lines == 9
}

test "numbers of every length are read exactly" {
  layout = topology.parse("max-frame 65535\nports 0,7,98,765,4321,54321 1G")
  time = "92233720368547758079"[..each(0..=20)]
  rest = each("0 7 1", "98 765 64", "4321 0 9999", "54321 7 65535", "7 54321 0007", "7 0 0", "7 0 ")
  expect_agreement(layout, "{time} {rest}\n".repeat(20))
}

test "whatever follows the size is read as the plain reader reads it" {
  layout = topology.parse("ports 1-2 1G")
  time = "1800000000000000000"[..each(1, 17, 18, 19)]
  rest = each(" 0", "\t7", " 8", " /", " 07", " 10", " 3 3", " 3x", "x3", "\r3", " ", "  3", " 3#")
  expect_agreement(layout, "{time} 01 2 1518{rest}{each("\n", "\r\n")}".repeat(20))
}
