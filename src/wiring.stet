// What the schedule has to know about the ports, to turn a trace's packets into arrivals.
import ./arrival { Arrival }
import ./lines { Packets }
import ./tag { Tag }
import ./topology { Payer, Topology, unprotected_payer }
import ./units { ByteTime }

pub type Wiring {
  pub readonly links: List<ByteTime>,
  protected: List<u8>,  // the priorities that each port protects
}

pub fn Wiring.new(layout: Topology) -> Wiring {
  Wiring {
    links: layout.ports.map(each => ByteTime(each.speed)),
    protected: layout.ports.map(each => each.protected_priorities()),
  }
}

pub inline fn Wiring.arrival(
  self,
  packets: Packets,
  source: u16,
  ready: Int,
  time: Int,
) -> Arrival {
  require @links.size <= 1 << 16
  claim result.tag.priority() == packets.priority
  claim result.tag.payer()
    == if has_bit(@protected[source], packets.priority) {
      source
    } else {
      unprotected_payer(@links.size)
    }

  Packets { group, bytes, priority, .. } = packets
  duration = @links.get(group)?.wire_time(bytes) else 0
  is_protected = (@protected[source] >> priority) & 1 == 1
  payer = if is_protected { source } else { Payer(unprotected_payer(@links.size)) }
  Arrival { time, ready, tag: Tag(duration, payer, priority), group, source, bytes }
}
