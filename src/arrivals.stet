// Puts a stretch's packets in the order that the switch sees them: by time, and then by port.
import sorted/numbers
import ./schedule { Arrival, Burst, Sent }
import ./topology { Port, Topology }
import ./units { ByteTime }

// `sent` has only the bursts of lossless ports, which a late sender will need.
pub data Batch { arrivals: List<Arrival>, sent: Frozen<Sent> }

// A key has a packet's time, and then its burst's position. Bursts are in order of their ports, so
// that breaks a tie in time.
const position_bits = 20

// Keeps its working space from one batch to the next.
pub type Sorter {
  links: List<ByteTime>,
  ports: List<Port>,
  keys: List<Int> = [],
  bursts: List<Burst> = [],
}

pub fn Sorter.new(layout: Topology) -> Sorter {
  Sorter { links: layout.ports.map(each => ByteTime(each.speed)), ports: layout.ports }
}

// Returns the last stretch's list, for the next one to use.
pub fn Sorter.take_space(edit self) -> List<Burst> { @bursts.take() }

// The batch takes over the memory of `arrivals`.
pub fn Sorter.sort(edit self, take sent: Sent, take arrivals: List<Arrival> = []) -> Batch {
  if sent.bursts.size <= 1 << position_bits and sent.until - sent.from < 1 << (63 - position_bits) {
    resize(edit @keys, sent.packets, 0)
    list_keys(@links, sent, edit @keys)
    numbers.sort_ints(edit @keys)
    resize(edit arrivals, sent.packets, sent.bursts[0].first)
    look_up(@keys, sent.bursts, sent.from, edit arrivals)
  } else {
    arrivals = sort_as_records(@links, sent)
  }

  lossless = sent.for_senders(@ports)
  @bursts = take sent.bursts
  Batch { arrivals, sent: Frozen.of(lossless) }
}

// Leaves little spare room, where growing by itself would double the list.
fn resize<T: Copy>(edit items: List<T>, size: Size, filler: T) {
  from filler

  items.truncate(size)
  items.reserve_exact(size.round_up(512) - items.size)
  items.grow_to(size, filler)
}

simd fn look_up(keys: [Int], bursts: [Burst], from: Int, edit arrivals: [Arrival]) {
  require arrivals.size == keys.size

  for at, key in keys {
    arrivals[at] = bursts[key & ((1 << position_bits) - 1)].first
    arrivals[at].time = from + (key >> position_bits)
  }
}

fn list_keys(links: [ByteTime], sent: Sent, edit keys: [Int]) {
  var at: Size = 0
  for position, burst in sent.bursts {
    var key = ((burst.first.time - sent.from) << position_bits) | position
    keys[at] = key
    at += 1
    if burst.count == 1 { continue }

    step = links[burst.first.source].wire_time(burst.first.bytes) << position_bits
    for edit later in keys[at..at + burst.count - 1] {
      key += step
      later = key
    }

    at += burst.count - 1
  }
}

fn sort_as_records(links: [ByteTime], sent: Sent) -> List<Arrival> {
  var arrivals = List<Arrival>()
  for burst in sent.bursts {
    gap = links[burst.first.source].wire_time(burst.first.bytes)
    for nth in 0..Int(burst.count) {
      arrivals.push(Arrival { ..burst.first, time: burst.first.time + nth * gap })
    }
  }

  arrivals.sort_by_int(packet => packet.time)
  arrivals
}
