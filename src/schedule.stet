// Works out when packets would arrive if no sender were ever paused. That's the same under every
// setting, so it's done once, for one stretch of time after another.
import ./groups { Groups, Selection }
import ./lines { Packets }
import ./topology { Topology }
import ./trace { Trace }
import ./units { ByteTime, FrameBytes, end_of_time, nanosecond }

// This many arrivals stay in a core's cache.
pub const usual_batch_size = 16_384

// Equal packets that follow one another on a cable. The first bit arrives at `start`. Times are in
// picoseconds since the trace's earliest packet.
pub data Burst { start: Int, ready: Int, group: u32, bytes: FrameBytes, count: u16 }

// The packets whose last bits arrive from `from` until `until`, inclusive.
pub data Sent {
  from: Int,
  until: Int,
  packets: Int,
  bursts: List<Burst>,  // by source, and then by time
  starts: List<Size>,   // where each source's bursts begin, and the last one's end
  groups: Groups,
}

pub fn Sent.from_source(self, source: Int) -> [Burst] {
  @bursts[@starts[source]..@starts[source + 1]]
}

// A sender has sent `done` of the packets at position `next`, and all that come before.
data Progress { next: Size = 0, done: Int = 0, idle_at: Int = 0 }

pub type Schedule {
  pub readonly links: List<ByteTime>,
  pub readonly sent: List<Int>,  // how many packets each port has
  pub readonly is_out_of_time: Bool = false,
  traffic: Trace,
  origin: Int,
  progress: List<Progress>,
  batch_size: Size,
  span: Int = end_of_time,  // a guess at how long that many packets take to arrive
}

pub fn Schedule.new(
  layout: Topology,
  take traffic: Trace,
  batch_size: Size = usual_batch_size,
) -> Schedule {
  Schedule {
    links: layout.ports.map(each => ByteTime(each.speed)),
    sent: List.filled(layout.ports.size, 0),
    origin: traffic.earliest() else 0,
    traffic,
    progress: List.filled(layout.ports.size, Progress {}),
    batch_size: max(batch_size, layout.ports.size),  // That many can arrive at one instant.
  }
}

// Returns the next stretch's packets, or none once there are no more.
pub fn Schedule.next(edit self) -> Sent? {
  from = try @next_arrival()
  if from > end_of_time {
    @is_out_of_time = true
    return none
  }

  loop {
    span = min(@span, end_of_time - from)
    if @send(from, from + span) is some(sent) {
      if sent.packets < @batch_size { @span = max(@span, min(span, end_of_time / 2) / 2 * 3 + 2) }
      return sent
    }

    @span = span / 2
  }
}

fn Schedule.next_arrival(self) -> Int? {
  var earliest: Int? = none
  for source, progress in @progress {
    packets = @traffic.by_source[source].get(progress.next) else continue
    start = max(progress.idle_at, (packets.ready - @origin) * nanosecond)
    time = start + @links[source].wire_time(packets.bytes)
    earliest = min(time, earliest else time)
  }

  earliest
}

// Sends all that arrives by `until`. If that's over two batches, changes nothing and returns none.
fn Schedule.send(edit self, from: Int, until: Int) -> Sent? {
  var bursts = List<Burst>(), starts: List<Size> = [0], selection = Selection()
  var after = List<Progress>(), sent = List<Int>(), room = 2 * @batch_size
  origin = @origin
  for source, link in @links {
    room_before = room
    unsent = @traffic.by_source[source]
    var next = @progress[source].next, done = @progress[source].done
    var idle_at = @progress[source].idle_at
    while next < unsent.size {
      Packets { ready: nanoseconds, group, bytes, count: all } = unsent[next]
      ready = (nanoseconds - origin) * nanosecond
      (start, gap, left) = (max(idle_at, ready), link.wire_time(bytes), all - done)
      count = if start + left * gap <= until { left } else { (until - start) / gap }
      if count <= 0 { break }

      room -= count
      if room < 0 { return none }
      selected = selection.select(@traffic.groups, group)
      bursts.push(Burst { start, ready, group: selected, bytes, count: u16(count) })
      idle_at = start + count * gap
      if count < left {
        done += count
        break
      }

      (next, done) = (next + 1, 0)
    }

    starts.push(bursts.size)
    sent.push(@sent[source] + room_before - room)
    after.push(Progress { next, done, idle_at })
  }

  packets = 2 * @batch_size - room
  (@progress, @sent) = (after, sent)
  Sent { from, until, packets, bursts, starts, groups: take selection.groups }
}
