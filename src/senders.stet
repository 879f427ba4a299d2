// A sender keeps to the schedule until it's paused. It's then *late*: its scheduled arrivals don't
// happen, and its packets are timed here, one at a time, until one is on schedule again.
import ./cable { Cable }
import ./schedule { Arrival, Sent }
import ./timers { Timers }
import ./topology { Topology }

pub type Standing = lossy | on_time | late

// A lossless port's sender. While it's late, its next packet is number `done` of a burst, which is
// counted among its own in one of the stretches.
type Lossless {
  source: u16,
  cable: Cable,  // It has no next packet while it waits for a resume or for another stretch.
  stretch: Int = 0,
  burst: Int = 0,
  done: Int = 0,
}

pub type Senders {
  pub readonly standings: List<Standing>,
  pub readonly late_count: Int = 0,
  lossless: List<Lossless>,
  slots: List<u16>,  // each lossless port's position in `lossless`, and among the timers
  timers: Timers,

  // The latest stretch, and any earlier ones that a late sender hasn't finished.
  stretches: Deque<Frozen<Sent>> = Deque(),
  first_stretch: Int = 0,
}

pub fn Senders.new(layout: Topology) -> Senders {
  var lossless = List<Lossless>(), slots = List<u16>()
  for source, config in layout.ports {
    slots.push(u16(lossless.size))
    if config.lossless is some(link) {
      lossless.push(Lossless { source: u16(source), cable: Cable(config.speed, link.reaction) })
    }
  }

  Senders {
    standings: layout.ports.map(each => if each.lossless is none { :lossy } else { :on_time }),
    timers: Timers(lossless.size),
    lossless,
    slots,
  }
}

pub fn Senders.is_late(self, source: u16) -> Bool { @standings[source] is :late }

pub fn Senders.standings_if_late(self) -> [Standing] {
  if @late_count > 0 { @standings } else { @standings[..0] }
}

pub fn Senders.add(edit self, take sent: Frozen<Sent>) {
  var oldest = @first_stretch + @stretches.size
  @stretches.push_back(sent)
  for slot in 0..@lossless.size {
    if not @is_late(@lossless[slot].source) { continue }
    if @lossless[slot].cable.next is none { @send(slot) }
    oldest = min(oldest, @lossless[slot].stretch)
  }

  while @first_stretch < oldest {
    @stretches.pop_front()
    @first_stretch += 1
  }
}

// Returns the first late arrival.
pub fn Senders.next(self) -> Arrival? { @lossless[(try @timers.earliest()).id].cable.next }

// Returns where a late sender's next packet is bound.
pub fn Senders.targets(self, packet: Arrival) -> [u16] {
  @stretches[@lossless[@slots[packet.source]].stretch - @first_stretch].groups.members(packet.group)
}

// Moves on from a late packet that has arrived. A port's pauses are caused only by its own
// arrivals, so none can come between this call and the arrival that it times.
pub fn Senders.advance(edit self, source: u16) {
  slot = @slots[source]
  @lossless[slot].cable.deliver()
  @lossless[slot].done += 1
  @send(slot)
}

// Pauses the sender of a packet that has just arrived. That makes it late, with this packet next.
pub fn Senders.pause(edit self, packet: Arrival) {
  (source, now) = (packet.source, packet.time)
  edit port = @lossless[@slots[source]]
  port.cable.pause(packet)
  if @standings[source] is :late { return }

  @standings[source] = :late
  @late_count += 1
  port.stretch = @first_stretch + @stretches.size - 1
  bursts = @stretches[@stretches.size - 1].from_source(source)
  port.burst = bursts.partition_point(burst => burst.first.time <= now) - 1
  burst = bursts[port.burst]
  port.done = (now - burst.first.time) / port.cable.link.wire_time(burst.first.bytes)
}

pub fn Senders.resume(edit self, source: u16, now: Int) {
  slot = @slots[source]
  @lossless[slot].cable.resume(now)
  if @lossless[slot].cable.next is none { @send(slot) }
}

fn Senders.send(edit self, slot: Int) {
  @time_next(slot)
  if @lossless[slot].cable.next is some(packet) {
    @timers.set(slot, packet.time)
  } else {
    @timers.clear(slot)
  }
}

// The cable is left with no packet if the sender has to wait, or is back on schedule.
inline fn Senders.time_next(edit self, slot: Int) {
  edit port = @lossless[slot]
  loop {
    sent = @stretches.get(port.stretch - @first_stretch) else return
    burst = sent.from_source(port.source).get(port.burst) else {
      (port.stretch, port.burst) = (port.stretch + 1, 0)
      continue
    }

    if port.done == burst.count {
      (port.burst, port.done) = (port.burst + 1, 0)
      continue
    }

    sent.from_source(port.source).prefetch(port.burst + 4)
    time = burst.first.time + port.done * port.cable.link.wire_time(burst.first.bytes)
    if port.cable.send(Arrival { ..burst.first, time, source: port.source }) {
      @standings[port.source] = :on_time
      @late_count -= 1
    }

    return
  }
}
