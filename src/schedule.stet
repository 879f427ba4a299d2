// Works out when packets would arrive if no sender were ever paused. That's the same under every
// setting, so it's done once, for one stretch of time after another.
import ./arrival { Arrival }
import ./groups { Groups, Selection }
import ./intake { Intake }
import ./lines { Packets, Piece }
import ./stretch { Burst, Stretch }
import ./tag { Tag }
import ./topology { Topology, unprotected_payer }
import ./trace { Trace }
import ./units { ByteTime, end_of_time, nanosecond, priority_count }

// A sender has sent `done` of the packets at position `next`, and all that come before.
data Progress { next: Size = 0, done: u8 = 0, idle_at: Int = 0 }

pub type Schedule {
  pub readonly links: List<ByteTime>,
  pub readonly sent: List<Int>,  // how many packets each port has
  pub readonly bound: List<Int>,  // how many copies have been bound for it
  pub readonly by_priority: [Int; priority_count] = [0; priority_count],  // packets sent
  pub readonly is_out_of_time: Bool = false,
  pub readonly is_caught_up: Bool = false,  // There's nothing to send until a piece is added.
  protected: List<u8>,                      // each port's priorities that it protects
  is_mixed: List<Bool>,
  intake: Intake,
  progress: List<Progress>,
  announced: List<Progress>,  // how far `Stretch.announced` has got, for a mixed port
  batch_size: Size,
  span: Int = end_of_time,  // a guess at how long that many packets take to arrive
}

// Schedules a whole trace.
pub fn Schedule.new(layout: Topology, take traffic: Trace, batch_size: Size) -> Schedule {
  Schedule.of(layout, Intake.whole(traffic), batch_size)
}

// Schedules a trace whose pieces will be added as they're needed.
pub fn Schedule.open(layout: Topology, batch_size: Size) -> Schedule {
  Schedule { ..Schedule.of(layout, Intake.empty(layout), batch_size), is_caught_up: true }
}

fn Schedule.of(layout: Topology, take intake: Intake, batch_size: Size) -> Schedule {
  Schedule {
    links: layout.ports.map(each => ByteTime(each.speed)),
    sent: List.filled(layout.ports.size, 0),
    bound: List.filled(layout.ports.size, 0),
    protected: layout.ports.map(each => each.protected_priorities()),
    is_mixed: layout.ports.map(each => each.is_mixed()),
    intake,
    progress: List.filled(layout.ports.size, Progress {}),
    announced: List.filled(layout.ports.size, Progress {}),
    batch_size: max(batch_size, layout.ports.size),  // That many can arrive at one instant.
  }
}

// Starts a whole trace again.
pub fn Schedule.rewind(edit self) {
  @sent.fill(0)
  @bound.fill(0)
  @by_priority.fill(0)
  @progress.fill(Progress {})
  @announced.fill(Progress {})
  @is_caught_up = false
}

// Fails with `OutOfOrder` if the trace has to be read whole instead.
pub fn Schedule.add(edit self, piece: Piece, is_last: Bool) {
  for source, edit progress in @progress {
    forgotten = @intake.forget(source, progress.next)
    progress.next -= forgotten
    if @is_mixed[source] { @announced[source].next -= forgotten }
  }

  if @intake.add(piece, is_last) { @is_caught_up = false }
}

// Returns the next stretch's packets, or none if there are no more for now.
pub fn Schedule.next(edit self, take space: List<Burst> = []) -> Stretch? {
  @is_caught_up = true
  (from, known_until) = (try @next_arrival(), @intake.known_until)
  if from > known_until {
    @is_out_of_time = known_until == end_of_time
    return none
  }

  loop {
    span = min(@span, known_until - from)
    if @send(from, from + span, edit space) is some(stretch) {
      if stretch.packets < @batch_size {
        @span = max(@span, min(span, end_of_time / 2) / 2 * 3 + 2)
      }

      @is_caught_up = stretch.until == known_until and known_until < end_of_time
      return stretch
    }

    @span = span / 2
  }
}

fn Schedule.next_arrival(self) -> Int? {
  origin = try @intake.origin
  var earliest: Int? = none
  for source, progress in @progress {
    packets = @intake.traffic.by_source[source].get(progress.next) else continue
    start = max(progress.idle_at, (packets.ready - origin) * nanosecond)
    time = start + @links[source].wire_time(packets.bytes)
    earliest = min(time, earliest else time)
  }

  earliest
}

// Sends all that arrives by `until`. If that's over two batches, changes nothing and returns none.
fn Schedule.send(edit self, from: Int, until: Int, edit bursts: List<Burst>) -> Stretch? {
  var starts: List<Size> = [0], selection = Selection()
  bursts.clear()
  var after = List<Progress>(), sent = List<Int>(), room = 2 * @batch_size
  for source in 0..@links.size {
    (progress, count) = try @send_from(u16(source), until, room, edit bursts)
    room -= count
    starts.push(bursts.size)
    sent.push(@sent[source] + count)
    after.push(progress)
  }

  for edit burst in bursts {
    priority = burst.first.tag.priority()
    if priority != 0 { @by_priority[priority] += burst.count }
    if edit @bound.get(burst.first.group) is some(copies) {
      copies += burst.count
    } else {
      for target in @intake.traffic.groups.members(burst.first.group) {
        @bound[target] += burst.count
      }

      burst.first.group = selection.select(@intake.traffic.groups, burst.first.group)
    }
  }

  announced = @announce(until, edit selection)
  (@progress, @sent) = (after, sent)
  packets = 2 * @batch_size - room
  @by_priority[0] = @sent.sum() - @by_priority[1..].sum()  // That's quicker than counting them.
  Stretch {
    from,
    until,
    packets,
    bursts: bursts.take(),
    starts,
    groups: take selection.groups,
    announced,
  }
}

// Returns a sender's progress by `until`, and how many packets that is, unless it's over `room`.
fn Schedule.send_from(
  self,
  source: u16,
  until: Int,
  room: Int,
  edit bursts: List<Burst>,
) -> (Progress, Int)? {
  origin = @intake.origin else panic("there are packets to send")
  (link, protected) = (@links[source], @protected[source])
  var Progress { next, done, idle_at } = @progress[source], total = 0
  for packets in @intake.traffic.by_source[source][next..] {
    (ready, gap) = ((packets.ready - origin) * nanosecond, link.wire_time(packets.bytes))
    start = max(idle_at, ready)
    left = packets.count - done
    count = if start + left * gap <= until { left } else { u8(max(until - start, 0) / gap) }
    if count == 0 { break }

    total += count
    if total > room { return none }
    first = @arrival(packets, source, protected, ready, time: start + gap)
    bursts.push(Burst { first, count })
    idle_at = start + count * gap
    if count < left {
      done += count
      break
    }

    (next, done) = (next + 1, 0)
  }

  (Progress { next, done, idle_at }, total)
}

// Returns the mixed ports' packets that are ready before `until`, and haven't been announced yet.
fn Schedule.announce(edit self, until: Int, edit selection: Selection) -> List<Burst> {
  var ready = List<Burst>()
  for source in 0..@links.size {
    if @is_mixed[source] { @announce_from(u16(source), until, edit ready) }
  }

  for edit burst in ready {
    burst.first.group = selection.select(@intake.traffic.groups, burst.first.group)
  }

  ready
}

fn Schedule.announce_from(edit self, source: u16, until: Int, edit bursts: List<Burst>) {
  origin = @intake.origin else panic("there are packets to send")
  var Progress { next, idle_at, .. } = @announced[source]
  for packets in @intake.traffic.by_source[source][next..] {
    // A link that's busy past the end of time has the whole replay refused.
    ready = (packets.ready - origin) * nanosecond
    if ready >= until or idle_at > end_of_time { break }

    (start, gap) = (max(idle_at, ready), @links[source].wire_time(packets.bytes))
    first = @arrival(packets, source, @protected[source], ready, time: start + gap)
    bursts.push(Burst { first, count: packets.count })
    (next, idle_at) = (next + 1, start + packets.count * gap)
  }

  @announced[source] = Progress { next, idle_at }
}

inline fn Schedule.arrival(
  self,
  packets: Packets,
  source: u16,
  protected: u8,
  ready: Int,
  time: Int,
) -> Arrival {
  require @links.size <= 1 << 16
  claim result.tag.priority() == packets.priority
  claim result.tag.payer()
    == if has_bit(protected, packets.priority) { source } else { unprotected_payer(@links.size) }

  Packets { group, bytes, priority, .. } = packets
  duration = @links.get(group)?.wire_time(bytes) else 0
  is_protected = (protected >> priority) & 1 == 1
  payer = if is_protected { source } else { unprotected_payer(@links.size) }
  Arrival { time, ready, tag: Tag(duration, payer, priority), group, source, bytes }
}
