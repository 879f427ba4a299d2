// A place among one sender's packets, in the timetables that a switch still has.
import ./arrival { Arrival }
import ./stretch { Burst, Timetable }
import ./units { ByteTime }

// There's one for each stretch, and `first` is the number of the oldest that's kept.
pub data Timetables { kept: Deque<Frozen<Timetable>> = Deque(), first: Int = 0 }

pub fn Timetables.latest(self) -> Int { @first + @kept.size - 1 }

// Packet number `done` of a burst, which is counted among the sender's own in a stretch's
// timetable.
pub data Place { stretch: Int = 0, burst: Int = 0, done: Int = 0 }

// Moves on to the next packet that's protected, or the next that isn't, and returns it as the
// schedule has it. Returns none if that's in a stretch that's yet to come.
pub inline fn Place.find(
  edit self,
  timetables: Timetables,
  source: u16,
  link: ByteTime,
  is_protected: Bool,
) -> Arrival? {
  claim if result is some(packet) {
    packet.source == source and packet.is_protected() == is_protected
  }

  loop {
    bursts = (try timetables.kept.get(@stretch - timetables.first)).from_source(source)
    burst = bursts.get(@burst) else {
      (@stretch, @burst) = (@stretch + 1, 0)
      continue
    }

    packet = Arrival { ..burst.first, source }
    if @done == burst.count or packet.is_protected() != is_protected {
      (@burst, @done) = (@burst + 1, 0)
      continue
    }

    bursts.prefetch(@burst + 4)
    return Arrival { ..packet, time: packet.time + @done * link.wire_time(packet.bytes) }
  }
}

// Moves past the packets that the schedule has arrive before `time`. It never moves back, so `find`
// doesn't search the same packets again after each pause.
pub fn Place.skip_to(edit self, time: Int, timetables: Timetables, source: u16, link: ByteTime) {
  while timetables.kept.get(@stretch - timetables.first) is some(timetable) {
    bursts = timetable.from_source(source)
    at = bursts.partition_point(burst => last_arrival(burst, link) < time)
    if bursts.get(at) is some(burst) {
      done = max(time - burst.first.time, 0).ceil_div(link.wire_time(burst.first.bytes))
      if (at, done) > (@burst, @done) { (@burst, @done) = (at, done) }
      return
    }

    self = Place { stretch: @stretch + 1 }
  }
}

inline fn last_arrival(burst: Burst, link: ByteTime) -> Int {
  burst.first.time + (Int(burst.count) - 1) * link.wire_time(burst.first.bytes)
}
