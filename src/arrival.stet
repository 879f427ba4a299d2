// One packet, as it reaches the switch.
import ./tag { Tag }
import ./units { FrameBytes }

// Times are in picoseconds since the trace's earliest packet.
pub data Arrival {
  time: Int,   // when its last bit arrives
  ready: Int,  // when its sender had it ready
  tag: Tag,
  group: u32,
  source: u16,
  bytes: FrameBytes,
}

// How far ahead to fetch arrivals, which are usually in the cache of the core that sorted them.
pub const fetch_ahead = 48

pub inline fn Arrival.is_like(self, other: Arrival) -> Bool {
  @group == other.group and @bytes == other.bytes and @tag.priority() == other.tag.priority()
}

// A port's own account is for just the packets that it protects.
pub inline fn Arrival.is_protected(self) -> Bool { @tag.payer() == @source }
