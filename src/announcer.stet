// On a mixed port, an unprotected packet can pass those that a pause holds, and arrive long before
// the schedule has it. So such a port's packets are *announced* to its sender once they're ready.
import ./intake { Intake }
import ./stretch { Burst }
import ./topology { Topology }
import ./units { end_of_time, nanosecond }
import ./wiring { Wiring }

// A sender's entries before `next` have been announced. On schedule, they've arrived by `idle_at`.
data Announced { next: Size = 0, idle_at: Int = 0 }

pub type Announcer {
  by_source: List<Announced?>,  // This is none for a port that isn't mixed.
}

pub fn Announcer.new(layout: Topology) -> Announcer {
  Announcer {
    by_source: layout.ports.map(each => if each.is_mixed() { Announced {} } else { none }),
  }
}

pub fn Announcer.rewind(edit self) {
  for edit each in @by_source {
    if each is not none { each = Announced {} }
  }
}

// Records that a sender's first `count` entries have been removed from the intake.
pub fn Announcer.forget(edit self, source: Int, count: Size) {
  if edit @by_source[source] is some(announced) { announced.next -= count }
}

// Returns the mixed ports' packets that are ready before `until`, and haven't been announced yet.
pub fn Announcer.announce(edit self, until: Int, intake: Intake, wiring: Wiring) -> List<Burst> {
  origin = intake.origin else panic("there are packets to send")
  var bursts = List<Burst>()
  for source, edit each in @by_source {
    var Announced { next, idle_at } = each else continue
    for packets in intake.traffic.by_source[source][next..] {
      // A link that's busy past the end of time has the whole replay refused.
      ready = (packets.ready - origin) * nanosecond
      if ready >= until or idle_at > end_of_time { break }

      (start, gap) = (max(idle_at, ready), wiring.links[source].wire_time(packets.bytes))
      first = wiring.arrival(packets, u16(source), ready, time: start + gap)
      bursts.push(Burst { first, count: packets.count })
      (next, idle_at) = (next + 1, start + packets.count * gap)
    }

    each = Announced { next, idle_at }
  }

  bursts
}
