import random
import ./arrival { Arrival }
import ./helpers { parse_trace, sort }
import ./plain
import ./samples { Sample, any_sample }

test "batches hold every packet once, in order of arrival and then of port" (seed: u64) {
  var rng = random.new(seed), expected = List<(Int, Int, Int, List<u16>)>()
  Sample { layout, text, .. } = any_sample(edit rng)
  by_source = plain.parse(layout, text)
  origin = by_source.filter_map(packets => packets.first()?.ready).min() else 0
  for source, packets in by_source {
    var time = 0
    for packet in packets {
      ready = (packet.ready - origin) * nanosecond
      time = max(time, ready) + units.wire_time(packet.bytes, layout.ports[source].speed)
      expected.push((time, source, ready, packet.targets))
    }
  }

  batch_size = 1 << rng.below(10)
  var plan = Schedule(layout, parse_trace(layout, text), batch_size)
  var found = List<(Int, Int, Int, List<u16>)>()
  while plan.next() is some(stretch) {
    expect 0 < stretch.packets <= 2 * max(batch_size, layout.ports.size)
    batch = sort(layout, stretch)
    for packet in batch.arrivals {
      targets = batch.timetable.groups.members(packet.group).list()
      found.push((packet.time, Int(packet.source), packet.ready, targets))
    }
  }

  expect found == expected.sorted() and plan.counts.total() == found.size
}

// Each piece has a packet for now and some for much later. Those take turns between two times, so
// that their sizes show whether ties keep the file's order.
test "pieces with packets for much later are sent before the end, and as if read whole" {
  layout = topology.parse("ports 0-1 10G")
  lead = each(30, 1000)
  pieces = List.filled_by(200, at => {
    later = List.filled_by(5, nth => "{(at / 3 + lead - nth % 2) * 3000} 0 1 {64 + at + nth}\n")
    "{at * 1000} {at % 2} 1 64\n" + later.join("")
  })

  var plan = Schedule.open(layout, batch_size: 8), found = List<Arrival>()
  for at, text in pieces {
    is_last = at == pieces.size - 1
    if is_last { expect found.size >= 100 }
    plan.add(lines.Parser(layout).read_new(text), is_last)
    found.extend(arrivals_so_far(layout, edit plan))
  }

  var whole = Schedule(layout, parse_trace(layout, pieces.join("")), batch_size: 8)
  expect found == arrivals_so_far(layout, edit whole) and found.size == 1200
}

fn arrivals_so_far(layout: Topology, edit plan: Schedule) -> List<Arrival> {
  var found = List<Arrival>()
  while plan.next() is some(stretch) { found.extend(sort(layout, stretch).arrivals) }
  found
}
