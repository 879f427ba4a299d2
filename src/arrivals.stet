// Puts a stretch's packets in the order that the switch sees them: by time, and then by port.
import sorted/numbers
import ./schedule { Burst, Sent }
import ./units { ByteTime, FrameBytes }

pub data Arrival {
  time: Int,  // when its last bit arrives
  ready: Int,
  duration: Int,  // how long it will take to leave, if it's bound for one port
  group: u32,
  source: u16,
  bytes: FrameBytes,
}

pub inline fn Arrival.new(links: [ByteTime], burst: Burst, source: u16, time: Int) -> Arrival {
  duration = links.get(burst.group)?.wire_time(burst.bytes) else 0
  Arrival { time, ready: burst.ready, duration, group: burst.group, source, bytes: burst.bytes }
}

pub data Batch { arrivals: List<Arrival>, sent: Frozen<Sent> }

pub fn Batch.new(links: [ByteTime], take sent: Sent) -> Batch {
  var sources = List<u16>()
  for source in 0..links.size { sources.grow_to(sent.starts[source + 1], u16(source)) }

  // Bursts are in order of their ports, so a burst's position breaks a tie in time.
  position_bits = u64(sent.bursts.size).bit_width()
  arrivals = if u64(sent.until - sent.from).bit_width() + position_bits < 64 {
    sort_as_numbers(links, sent, sources, position_bits)
  } else {
    sort_as_records(links, sent, sources)
  }

  Batch { arrivals, sent: Frozen.of(sent) }
}

inline fn each_packet(links: [ByteTime], sent: Sent, visit: fn(Int, Int)) {
  for source, link in links {
    for position in sent.starts[source]..sent.starts[source + 1] {
      burst = sent.bursts[position]
      gap = link.wire_time(burst.bytes)
      for nth in 1..Int(burst.count) + 1 { visit(burst.start + nth * gap, position) }
    }
  }
}

fn sort_as_numbers(links: [ByteTime], sent: Sent, sources: [u16], bits: Int) -> List<Arrival> {
  var keys = List<Int>()
  keys.reserve_exact(sent.packets)
  each_packet(links, sent, (time, position) => keys.push(((time - sent.from) << bits) | position))
  numbers.sort_ints(edit keys)
  keys.map(key => {
    position = key & ((1 << bits) - 1)
    Arrival(links, sent.bursts[position], sources[position], sent.from + (key >> bits))
  })
}

fn sort_as_records(links: [ByteTime], sent: Sent, sources: [u16]) -> List<Arrival> {
  var arrivals = List<Arrival>()
  each_packet(links, sent, (time, position) => {
    arrivals.push(Arrival(links, sent.bursts[position], sources[position], time))
  })

  arrivals.sort_by_int(packet => packet.time)
  arrivals
}
