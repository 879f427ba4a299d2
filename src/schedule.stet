// Works out when packets would arrive if no sender were ever paused. That's the same under every
// setting, so it's done once, for one stretch of time after another.
import ./announcer { Announcer }
import ./counts { PacketCounts }
import ./groups { Selection }
import ./intake { Intake }
import ./lines { Piece }
import ./stretch { Burst, Stretch }
import ./topology { Topology }
import ./trace { Trace }
import ./units { end_of_time, nanosecond }
import ./wiring { Wiring }

// A sender has sent `done` of the packets at position `next`, and all that come before.
data Progress { next: Size = 0, done: u8 = 0, idle_at: Int = 0 }

pub type Schedule {
  pub readonly counts: PacketCounts,
  pub readonly is_out_of_time: Bool = false,
  pub readonly is_caught_up: Bool = false,  // There's nothing to send until a piece is added.
  wiring: Wiring,
  intake: Intake,
  announcer: Announcer,
  progress: List<Progress>,
  batch_size: Size,
  span: Int = end_of_time,  // a guess at how long that many packets take to arrive
}

// Schedules a whole trace.
pub fn Schedule.new(layout: Topology, take traffic: Trace, batch_size: Size) -> Schedule {
  Schedule.of(layout, Intake.whole(traffic), batch_size)
}

// Schedules a trace whose pieces will be added as they're needed.
pub fn Schedule.open(layout: Topology, batch_size: Size) -> Schedule {
  Schedule { ..Schedule.of(layout, Intake.empty(layout), batch_size), is_caught_up: true }
}

fn Schedule.of(layout: Topology, take intake: Intake, batch_size: Size) -> Schedule {
  Schedule {
    counts: PacketCounts(layout.ports.size),
    wiring: Wiring(layout),
    intake,
    announcer: Announcer(layout),
    progress: List.filled(layout.ports.size, Progress {}),
    batch_size: max(batch_size, layout.ports.size),  // That many can arrive at one instant.
  }
}

// Starts a whole trace again.
pub fn Schedule.rewind(edit self) {
  @counts = PacketCounts(@progress.size)
  @announcer.rewind()
  @progress.fill(Progress {})
  @is_caught_up = false
}

// Fails with `OutOfOrder` if the trace has to be read whole instead.
pub fn Schedule.add(edit self, piece: Piece, is_last: Bool) {
  for source, edit progress in @progress {
    forgotten = @intake.forget(source, progress.next)
    progress.next -= forgotten
    @announcer.forget(source, forgotten)
  }

  if @intake.add(piece, is_last) { @is_caught_up = false }
}

// Returns the next stretch's packets, or none if there are no more for now.
pub fn Schedule.next(edit self, take space: List<Burst> = []) -> Stretch? {
  @is_caught_up = true
  (from, known_until) = (try @next_arrival(), @intake.known_until)
  if from > known_until {
    @is_out_of_time = known_until == end_of_time
    return none
  }

  loop {
    span = min(@span, known_until - from)
    if @send(from, from + span, edit space) is some(stretch) {
      if stretch.packets < @batch_size {
        @span = max(@span, min(span, end_of_time / 2) / 2 * 3 + 2)
      }

      @is_caught_up = stretch.until == known_until and known_until < end_of_time
      return stretch
    }

    @span = span / 2
  }
}

fn Schedule.next_arrival(self) -> Int? {
  origin = try @intake.origin
  var earliest: Int? = none
  for source, progress in @progress {
    packets = @intake.traffic.by_source[source].get(progress.next) else continue
    start = max(progress.idle_at, (packets.ready - origin) * nanosecond)
    time = start + @wiring.links[source].wire_time(packets.bytes)
    earliest = min(time, earliest else time)
  }

  earliest
}

// Sends all that arrives by `until`. If that's over two batches, changes nothing and returns none.
fn Schedule.send(edit self, from: Int, until: Int, edit bursts: List<Burst>) -> Stretch? {
  var starts: List<Size> = [0], after = List<Progress>(), by_source = List<Int>()
  var room = 2 * @batch_size
  bursts.clear()
  for source in 0..@progress.size {
    (progress, count) = try @send_from(u16(source), until, room, edit bursts)
    room -= count
    starts.push(bursts.size)
    by_source.push(count)
    after.push(progress)
  }

  @progress = after
  @counts.add_sources(by_source)

  // A stretch has its own copy of the lists of destinations that it uses.
  all_groups = @intake.traffic.groups
  var selection = Selection(), announced = @announcer.announce(until, @intake, @wiring)
  for edit burst in bursts {
    @counts.add_burst(burst, all_groups)
    burst.first.group = selection.select(all_groups, burst.first.group)
  }

  for edit burst in announced {
    burst.first.group = selection.select(all_groups, burst.first.group)
  }

  packets = 2 * @batch_size - room
  Stretch {
    from,
    until,
    packets,
    bursts: bursts.take(),
    starts,
    groups: take selection.groups,
    announced,
  }
}

// Returns a sender's progress by `until`, and how many packets that is, unless it's over `room`.
fn Schedule.send_from(
  self,
  source: u16,
  until: Int,
  room: Int,
  edit bursts: List<Burst>,
) -> (Progress, Int)? {
  origin = @intake.origin else panic("there are packets to send")
  link = @wiring.links[source]
  var Progress { next, done, idle_at } = @progress[source], total = 0
  for packets in @intake.traffic.by_source[source][next..] {
    (ready, gap) = ((packets.ready - origin) * nanosecond, link.wire_time(packets.bytes))
    start = max(idle_at, ready)
    left = packets.count - done
    count = if start + left * gap <= until { left } else { u8(max(until - start, 0) / gap) }
    if count == 0 { break }

    total += count
    if total > room { return none }
    first = @wiring.arrival(packets, source, ready, time: start + gap)
    bursts.push(Burst { first, count })
    idle_at = start + count * gap
    if count < left {
      done += count
      break
    }

    (next, done) = (next + 1, 0)
  }

  (Progress { next, done, idle_at }, total)
}
