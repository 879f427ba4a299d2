// Works out when packets would arrive if no sender were ever paused. That's the same under every
// setting, so it's done once, for one stretch of time after another.
import ./groups { Groups, Selection }
import ./lines { Packets, Piece }
import ./topology { Topology }
import ./trace { Trace }
import ./units { ByteTime, FrameBytes, end_of_time, nanosecond }

// Equal packets that follow one another on a cable. The first bit arrives at `start`. Times are in
// picoseconds since the trace's earliest packet.
pub data Burst { start: Int, ready: Int, group: u32, bytes: FrameBytes, count: u16 }

// The packets whose last bits arrive from `from` until `until`, inclusive.
pub data Sent {
  from: Int,
  until: Int,
  packets: Int,
  bursts: List<Burst>,  // by source, and then by time
  starts: List<Size>,   // where each source's bursts begin, and the last one's end
  groups: Groups,
}

pub fn Sent.from_source(self, source: Int) -> [Burst] {
  @bursts[@starts[source]..@starts[source + 1]]
}

// A sender has sent `done` of the packets at position `next`, and all that come before.
data Progress { next: Size = 0, done: Int = 0, idle_at: Int = 0 }

pub type Schedule {
  pub readonly links: List<ByteTime>,
  pub readonly sent: List<Int>,   // how many packets each port has
  pub readonly bound: List<Int>,  // how many copies have been bound for it
  pub readonly is_out_of_time: Bool = false,
  pub readonly is_caught_up: Bool = false,  // There's nothing to send until a piece is added.
  traffic: Trace,
  origin: Int?,
  known_until: Int = end_of_time,  // Pieces that are yet to come have no packet ready before this.
  progress: List<Progress>,
  batch_size: Size,
  span: Int = end_of_time,  // a guess at how long that many packets take to arrive
  tidy_at: Int = 0,         // how many members the groups may have before they're tidied
}

pub data OutOfOrder {}

// Schedules a whole trace.
pub fn Schedule.new(layout: Topology, take traffic: Trace, batch_size: Size) -> Schedule {
  Schedule {
    links: layout.ports.map(each => ByteTime(each.speed)),
    sent: List.filled(layout.ports.size, 0),
    bound: List.filled(layout.ports.size, 0),
    origin: traffic.earliest(),
    traffic,
    progress: List.filled(layout.ports.size, Progress {}),
    batch_size: max(batch_size, layout.ports.size),  // That many can arrive at one instant.
  }
}

// Starts a whole trace again.
pub fn Schedule.rewind(edit self) {
  @sent.fill(0)
  @bound.fill(0)
  @progress.fill(Progress {})
  @is_caught_up = false
}

// Schedules a trace whose pieces will be added as they're needed.
pub fn Schedule.open(layout: Topology, batch_size: Size) -> Schedule {
  Schedule { ..Schedule(layout, Trace(layout), batch_size), known_until: 0, is_caught_up: true }
}

// Fails if the piece begins earlier than one before it, since that time may have been sent. It also
// leaves a span that's too long for the reader of a whole trace to report.
pub fn Schedule.add(edit self, piece: Piece, is_last: Bool) {
  @forget_sent()
  if piece.mistake is none and piece.times is some((earliest, latest)) {
    origin = @origin else earliest
    if earliest - origin < @known_until / nanosecond or latest - origin > trace.max_span {
      fail OutOfOrder {}
    }

    (@origin, @known_until) = (origin, (earliest - origin) * nanosecond)
  }

  @traffic.merge(piece)
  if is_last { @known_until = end_of_time }
  @is_caught_up = false
}

fn Schedule.forget_sent(edit self) {
  for source, edit progress in @progress {
    edit all = @traffic.by_source[source]
    if 2 * progress.next >= all.size {
      all.remove_range(0, progress.next)
      progress.next = 0
    }
  }

  if @traffic.groups.member_count() > @tidy_at {
    @traffic.tidy_groups()
    @tidy_at = 2 * @traffic.groups.member_count() + @traffic.by_source.sum(all => all.size)
  }
}

// Returns the next stretch's packets, or none if there are no more for now.
pub fn Schedule.next(edit self) -> Sent? {
  @is_caught_up = true
  from = try @next_arrival()
  if from > @known_until {
    @is_out_of_time = @known_until == end_of_time
    return none
  }

  loop {
    span = min(@span, @known_until - from)
    if @send(from, from + span) is some(sent) {
      if sent.packets < @batch_size { @span = max(@span, min(span, end_of_time / 2) / 2 * 3 + 2) }
      @is_caught_up = sent.until == @known_until and @known_until < end_of_time
      return sent
    }

    @span = span / 2
  }
}

fn Schedule.next_arrival(self) -> Int? {
  origin = try @origin
  var earliest: Int? = none
  for source, progress in @progress {
    packets = @traffic.by_source[source].get(progress.next) else continue
    start = max(progress.idle_at, (packets.ready - origin) * nanosecond)
    time = start + @links[source].wire_time(packets.bytes)
    earliest = min(time, earliest else time)
  }

  earliest
}

// Sends all that arrives by `until`. If that's over two batches, changes nothing and returns none.
fn Schedule.send(edit self, from: Int, until: Int) -> Sent? {
  var bursts = List<Burst>(), starts: List<Size> = [0], selection = Selection()
  var after = List<Progress>(), sent = List<Int>(), room = 2 * @batch_size
  origin = @origin else panic("there are packets to send")
  for source, link in @links {
    room_before = room
    unsent = @traffic.by_source[source]
    var next = @progress[source].next, done = @progress[source].done
    var idle_at = @progress[source].idle_at
    while next < unsent.size {
      Packets { ready: nanoseconds, group, bytes, count: all } = unsent[next]
      ready = (nanoseconds - origin) * nanosecond
      (start, gap, left) = (max(idle_at, ready), link.wire_time(bytes), all - done)
      count = if start + left * gap <= until { left } else { (until - start) / gap }
      if count <= 0 { break }

      room -= count
      if room < 0 { return none }
      selected = selection.select(@traffic.groups, group)
      bursts.push(Burst { start, ready, group: selected, bytes, count: u16(count) })
      idle_at = start + count * gap
      if count < left {
        done += count
        break
      }

      (next, done) = (next + 1, 0)
    }

    starts.push(bursts.size)
    sent.push(@sent[source] + room_before - room)
    after.push(Progress { next, done, idle_at })
  }

  for burst in bursts {
    if edit @bound.get(burst.group) is some(copies) {
      copies += burst.count
    } else {
      for target in selection.groups.members(burst.group) { @bound[target] += burst.count }
    }
  }

  packets = 2 * @batch_size - room
  (@progress, @sent) = (after, sent)
  Sent { from, until, packets, bursts, starts, groups: take selection.groups }
}
