// A lossless port's sender, and the one frame of its that's on the way to the switch.
import ./arrival { Arrival }
import ./headroom { Link, is_enough, total_cells, total_time }
import ./sender { Sender }
import ./units { ByteTime, CellBytes, Delay, FrameBytes, Megabits, cells_for }

pub type Cable {
  pub readonly sender: Sender,
  pub readonly link: ByteTime,
  pub readonly next: Arrival? = none,

  // The protected frames that have arrived since the last pause request, starting with its cause.
  pub readonly arrived: ProofOnly<List<FrameBytes>> = proof_only([]),
}
  claim if @next is some(packet) { packet.time == @sender.next_start }

  // Since a pause request, frames have come no faster than the link allows. If the next one is
  // protected, it began before the sender's reaction time was up.
  claim if @sender.stops_at() is some(stop) {
    spent = total_time(after_first(@arrived), @link.speed)
    since_request = @sender.next_start - (stop - @sender.reaction)
    if @next is some(packet) and packet.is_protected() and not @arrived.is_empty() {
      spent < @sender.reaction
        and spent + units.wire_time(packet.bytes, @link.speed) <= since_request
    } else {
      spent <= since_request
    }
  }
  claim every method {
    @link == old @link and @sender.reaction == old @sender.reaction
  }

spec fn after_first(frames: [FrameBytes]) -> [FrameBytes] { frames[min(frames.size, 1)..] }

pub spec fn with_frame(frames: [FrameBytes], packet: Arrival) -> [FrameBytes] {
  if packet.is_protected() { frames + [packet.bytes] } else { frames }
}

// Whether the switch has asked for a pause, and hasn't yet resumed the sender.
pub spec fn Cable.is_pausing(self) -> Bool { @sender.stops_at() is not none }

// Nothing has happened to it, except that a packet may have been sent.
pub spec fn Cable.goes_on_from(self, before: Cable) -> Bool {
  @is_pausing() == before.is_pausing()
    and @arrived == before.arrived
    and (before.next is none or @next == before.next)
}

pub spec fn Cable.is_covered_by(
  self,
  reserve: Int,
  max_frame: FrameBytes,
  cell: CellBytes,
) -> Bool {
  is_enough(reserve, Link { speed: @link.speed, delay: @sender.reaction, max_frame }, cell)
}

// Until a resume, the next protected frame always fits in the reserve, along with those before it.
pub proof fn next_frame_fits(
  cable: Cable,
  bytes: FrameBytes,
  reserve: Int,
  max_frame: FrameBytes,
  cell: CellBytes,
) {
  require cable.is_pausing(), cable.is_covered_by(reserve, max_frame, cell)
  require cable.next is some(packet) and packet.is_protected() and packet.bytes == bytes
  require bytes <= max_frame
  require every earlier in cable.arrived { earlier <= max_frame }
  claim total_cells(cable.arrived, cell) + cells_for(bytes, cell) <= reserve

  link = Link { speed: cable.link.speed, delay: cable.sender.reaction, max_frame }
  first = cable.arrived.first() else max_frame
  headroom.reserve_is_enough(reserve, link, cell, first, after_first(cable.arrived), bytes)
}

pub fn Cable.new(speed: Megabits, reaction: Delay) -> Cable {
  claim result.link.speed == speed and result.sender.reaction == reaction
  claim result.next is none and not result.is_pausing()

  Cable { sender: Sender(reaction), link: ByteTime(speed) }
}

// Asks for a pause as this packet arrives. It's either `next`, or was timed by the schedule.
pub inline fn Cable.pause(edit self, packet: Arrival) {
  proved require @next is none or @next == packet
  claim @is_pausing() and @next == packet and @arrived.is_empty()

  @sender.finish_frame(packet.time)
  @sender.pause(packet.time)
  (@next, @arrived) = (packet, proof_only([]))
}

pub inline fn Cable.resume(edit self, now: Int) {
  claim not @is_pausing()

  @sender.resume(now)
}

// Records that the next packet has arrived, and returns it.
pub inline fn Cable.deliver(edit self) -> Arrival {
  claim old @next == result and @arrived == with_frame(old @arrived, result)
  claim @next is none

  packet = @next.take() else panic("only a packet that was sent can arrive")
  @arrived = proof_only(with_frame(@arrived, packet))
  packet
}

pub type Sending =
  | on_schedule   // The packet can be left to the schedule.
  | arrives(Int)  // It has become `next`.
  | chooses(Int)  // The sender has to be asked again at this time.
  | waits         // Nothing can be sent before a resume, or another stretch.

// Times a packet, whose `time` is when the schedule has it arrive. It becomes `next` if it's late,
// or if a pause may yet come.
pub inline fn Cable.send(edit self, packet: Arrival) -> Sending {
  proved require @next is none
  claim @is_pausing() == (old self).is_pausing()
  claim if result is :on_schedule { @next is none and not @is_pausing() }
  claim if @next is some(timed) { timed.source == packet.source }

  duration = @link.wire_time(packet.bytes)
  time = if packet.is_protected() {
    @sender.send(packet.ready, duration) else return :waits
  } else {
    @sender.send_unprotected(packet.ready, duration)
  }

  if time <= packet.time and not @sender.expects_pause() { return :on_schedule }
  @next = Arrival { ..packet, time }
  :arrives(time)
}

// Sends the earlier of a mixed sender's first protected packet and its first unprotected one, or
// the unprotected one if a pause holds the other. All that takes effect before `now` is known.
pub fn Cable.send_either(
  edit self,
  protected: Arrival?,
  unprotected: Arrival?,
  now: Int,
) -> Sending {
  proved require @next is none
  proved require protected?.is_protected() != false and unprotected?.is_protected() != true
  claim @is_pausing() == (old self).is_pausing()
  claim if result is :on_schedule { @next is none and not @is_pausing() }
  claim if @next is some(timed) {
    timed.source == protected?.source or timed.source == unprotected?.source
  }

  // A pause never holds back an unprotected packet. Once it's ready and the link is free, some
  // frame begins, or the choice is put off just until that instant has passed.
  claim if unprotected is some(waiting) {
    latest = max(old @sender.next_start, waiting.ready)
    match result {
      :on_schedule =>
        @has_begun(waiting, latest) or (protected is some(first) and @has_begun(first, latest))
      :arrives(time) => @next is some(sent) and sent.time == time and @has_begun(sent, latest)
      :chooses(time) => now < time <= latest + 1 and @sender.next_start <= latest
      :waits => false
    }
  }

  // The earlier packet goes first, unless it's protected and a pause is in effect.
  claim if protected is some(first) and unprotected is some(other) and @next is some(sent) {
    if is_before(other, first) {
      sent == Arrival { ..other, time: sent.time }
    } else {
      sent == Arrival { ..first, time: sent.time }
        or (sent == Arrival { ..other, time: sent.time } and @sender.is_stopped())
    }
  }

  if protected is some(first) and not (unprotected is some(other) and is_before(other, first)) {
    match @sender.choose(first.ready, unprotected?.ready, now) {
      :protected => return @send(first)
      :undecided(until) => return :chooses((until else return :waits) + 1)
      :unprotected => {}
    }
  }

  @send(unprotected else return :waits)
}

// Whether the last frame that was sent began by this time, if it was this packet.
spec fn Cable.has_begun(self, packet: Arrival, time: Int) -> Bool {
  @sender.next_start - units.wire_time(packet.bytes, @link.speed) <= time
}

// The schedule has one sender's packets in the file's order where they're ready at once.
fn is_before(a: Arrival, b: Arrival) -> Bool { (a.ready, a.time) < (b.ready, b.time) }
