// What the schedule plans for a stretch of time, and the part of that which senders need.
import ./arrival { Arrival }
import ./groups { Groups }
import ./topology { Port }

// Equal packets that follow one another on a cable.
pub data Burst { first: Arrival, count: u8 }

// The packets whose last bits arrive from `from` until `until`, inclusive.
pub data Stretch {
  from: Int,
  until: Int,
  packets: Int,         // how many are in `bursts`
  bursts: List<Burst>,  // by source, and then by time
  starts: List<Size>,   // where each source's bursts begin, and the last one's end
  groups: Groups,

  // The mixed ports' packets that have become ready since the last stretch, in the same order. One
  // that passes held packets can arrive long before the stretch that has it in `bursts`.
  announced: List<Burst>,
}

// The packets that a stretch gives each sender to time, if a pause puts it off the schedule. For a
// mixed port, those are the ones that were announced. For any other lossless port, they're the ones
// that are due to arrive, and a lossy port has none.
pub type Timetable {
  bursts: List<Burst>,
  starts: List<Size>,
  pub readonly groups: Groups,  // the destinations of all of the stretch's packets
}

// It has no more room than its bursts take, since a late sender may keep it for a long time.
pub fn Timetable.new(stretch: Stretch, ports: [Port]) -> Timetable {
  var starts: List<Size> = [0], bursts = List<Burst>()
  for source, config in ports {
    starts.push(starts[source] + stretch.for_sender(source, config).size)
  }

  bursts.reserve_exact(starts[ports.size])
  for source, config in ports { bursts.extend(stretch.for_sender(source, config)) }

  Timetable { bursts, starts, groups: stretch.groups }
}

fn Stretch.for_sender(self, source: Int, config: Port) -> [Burst] {
  if config.lossless is none { return @bursts[..0] }
  if not config.is_mixed() { return @bursts[@starts[source]..@starts[source + 1]] }
  first = @announced.partition_point(burst => burst.first.source < source)
  @announced[first..@announced.partition_point(burst => burst.first.source <= source)]
}

pub fn Timetable.from_source(self, source: Int) -> [Burst] {
  @bursts[@starts[source]..@starts[source + 1]]
}
