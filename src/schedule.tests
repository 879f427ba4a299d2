import random
import ./helpers { parse_trace, sort }
import ./plain
import ./samples { Sample, any_sample }

test "batches hold every packet once, in order of arrival and then of port" (seed: u64) {
  var rng = random.new(seed), expected = List<(Int, Int, Int, List<u16>)>()
  Sample { layout, text, .. } = any_sample(edit rng)
  by_source = plain.parse(layout, text)
  origin = by_source.filter_map(packets => packets.first()?.ready).min() else 0
  for source, packets in by_source {
    var time = 0
    for packet in packets {
      ready = (packet.ready - origin) * nanosecond
      time = max(time, ready) + units.wire_time(packet.bytes, layout.ports[source].speed)
      expected.push((time, source, ready, packet.targets))
    }
  }

  batch_size = 1 << rng.below(10)
  var plan = Schedule(layout, parse_trace(layout, text), batch_size)
  var found = List<(Int, Int, Int, List<u16>)>()
  while plan.next() is some(sent) {
    expect 0 < sent.packets <= 2 * max(batch_size, layout.ports.size)
    batch = sort(layout, sent)
    for packet in batch.arrivals {
      targets = batch.sent.groups.members(packet.group).list()
      found.push((packet.time, Int(packet.source), packet.ready, targets))
    }
  }

  expect found == expected.sorted() and plan.sent.sum() == found.size
}
