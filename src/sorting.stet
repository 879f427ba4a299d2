// Puts a stretch's packets in the order that the switch sees them: by time, and then by port.
import sorted/numbers
import ./arrival { Arrival }
import ./stretch { Burst, Stretch, Timetable }
import ./topology { Port, Topology }
import ./units { ByteTime }

// A stretch that's ready for a switch to run. `from` and `until` are the stretch's.
pub data Batch { from: Int, until: Int, arrivals: List<Arrival>, timetable: Frozen<Timetable> }

// A key has a packet's time, and then its burst's position. Bursts are in order of their ports, so
// that breaks a tie in time.
const position_bits = 20

// Keeps its working space from one batch to the next.
pub type Sorter {
  links: List<ByteTime>,
  ports: List<Port>,
  keys: List<Int> = [],
  bursts: List<Burst> = [],
}

pub fn Sorter.new(layout: Topology) -> Sorter {
  Sorter { links: layout.ports.map(each => ByteTime(each.speed)), ports: layout.ports }
}

// Returns the last stretch's list, for the next one to use.
pub fn Sorter.take_space(edit self) -> List<Burst> { @bursts.take() }

// The batch takes over the memory of `arrivals`.
pub fn Sorter.sort(edit self, take stretch: Stretch, take arrivals: List<Arrival> = []) -> Batch {
  if stretch.bursts.size <= 1 << position_bits
      and stretch.until - stretch.from < 1 << (63 - position_bits) {
    resize(edit @keys, stretch.packets, 0)
    list_keys(@links, stretch, edit @keys)
    numbers.sort_ints(edit @keys)
    resize(edit arrivals, stretch.packets, stretch.bursts[0].first)
    look_up(@keys, stretch.bursts, stretch.from, edit arrivals)
  } else {
    arrivals = sort_as_records(@links, stretch)
  }

  timetable = Frozen.of(Timetable(stretch, @ports))
  @bursts = take stretch.bursts
  Batch { from: stretch.from, until: stretch.until, arrivals, timetable }
}

// Leaves little spare room, where growing by itself would double the list.
fn resize<T: Copy>(edit items: List<T>, size: Size, filler: T) {
  from filler

  items.truncate(size)
  items.reserve_exact(size.round_up(512) - items.size)
  items.grow_to(size, filler)
}

simd fn look_up(keys: [Int], bursts: [Burst], from: Int, edit arrivals: [Arrival]) {
  require arrivals.size == keys.size

  for at, key in keys {
    arrivals[at] = bursts[key & ((1 << position_bits) - 1)].first
    arrivals[at].time = from + (key >> position_bits)
  }
}

fn list_keys(links: [ByteTime], stretch: Stretch, edit keys: [Int]) {
  var at: Size = 0
  for position, burst in stretch.bursts {
    var key = ((burst.first.time - stretch.from) << position_bits) | position
    keys[at] = key
    at += 1
    if burst.count == 1 { continue }

    step = links[burst.first.source].wire_time(burst.first.bytes) << position_bits
    for edit later in keys[at..at + burst.count - 1] {
      key += step
      later = key
    }

    at += burst.count - 1
  }
}

fn sort_as_records(links: [ByteTime], stretch: Stretch) -> List<Arrival> {
  var arrivals = List<Arrival>()
  for burst in stretch.bursts {
    gap = links[burst.first.source].wire_time(burst.first.bytes)
    for nth in 0..Int(burst.count) {
      arrivals.push(Arrival { ..burst.first, time: burst.first.time + nth * gap })
    }
  }

  arrivals.sort_by_int(packet => packet.time)
  arrivals
}
