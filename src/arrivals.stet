// Puts a stretch's packets in the order that the switch sees them: by time, and then by port.
import hint
import sorted/numbers
import ./schedule { Arrival, Sent }
import ./topology { Topology }
import ./units { ByteTime }

// `sent` has only the bursts of lossless ports, which a late sender will need.
pub data Batch { arrivals: List<Arrival>, sent: Frozen<Sent> }

// A key has a packet's time, and then its burst's position. Bursts are in order of their ports, so
// that breaks a tie in time.
const position_bits = 20

pub fn Batch.new(layout: Topology, links: [ByteTime], take sent: Sent) -> Batch {
  fits_keys =
    sent.bursts.size <= 1 << position_bits and sent.until - sent.from < 1 << (63 - position_bits)
  arrivals = if fits_keys { sort_as_keys(links, sent) } else { sort_as_records(links, sent) }
  lossless = sent.only_from(source => layout.ports[source].lossless is not none)
  Batch { arrivals, sent: Frozen.of(lossless) }
}

fn sort_as_keys(links: [ByteTime], sent: Sent) -> List<Arrival> {
  var keys = list_keys(links, sent)
  numbers.sort_ints(edit keys)
  (bursts, from) = (sent.bursts[..], sent.from)
  keys.map(key => Arrival {
    ..bursts[key & ((1 << position_bits) - 1)].first,
    time: from + (key >> position_bits),
  })
}

fn list_keys(links: [ByteTime], sent: Sent) -> List<Int> {
  hint.no_inline()
  var keys = List.filled(sent.packets, 0), at: Size = 0
  for position, burst in sent.bursts {
    var key = ((burst.first.time - sent.from) << position_bits) | position
    keys[at] = key
    at += 1
    if burst.count == 1 { continue }

    step = links[burst.first.source].wire_time(burst.first.bytes) << position_bits
    for edit later in keys[at..at + burst.count - 1] {
      key += step
      later = key
    }

    at += burst.count - 1
  }

  keys
}

fn sort_as_records(links: [ByteTime], sent: Sent) -> List<Arrival> {
  hint.no_inline()
  var arrivals = List<Arrival>()
  for burst in sent.bursts {
    gap = links[burst.first.source].wire_time(burst.first.bytes)
    for nth in 0..Int(burst.count) {
      arrivals.push(Arrival { ..burst.first, time: burst.first.time + nth * gap })
    }
  }

  arrivals.sort_by_int(packet => packet.time)
  arrivals
}
