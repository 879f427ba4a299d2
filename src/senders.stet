// A sender keeps to the schedule until it's paused. It's then *late*: its scheduled arrivals don't
// happen, and its packets are timed here, one at a time, until one is on schedule again.
import ./cable { Cable }
import ./schedule { Arrival, Sent }
import ./timers { Timers }
import ./topology { Topology }

pub type Standing = lossy | on_time | late

// A lossless port's sender. While it's late, its next packet is number `done` of a burst, which is
// counted among its own in one of the stretches.
type Lossless {
  source: u16,
  cable: Cable,  // It has no next packet while it waits for a resume or for another stretch.
  stretch: Int = 0,
  burst: Int = 0,
  done: Int = 0,
}

pub type Senders {
  pub readonly standings: List<Standing>,
  pub readonly late_count: Int = 0,
  lossless: List<Lossless>,
  slots: List<u16>,  // each lossless port's position in `lossless`, and among the timers
  timers: Timers,

  // The latest stretch, and any earlier ones that a late sender hasn't finished.
  stretches: Deque<Frozen<Sent>> = Deque(),
  first_stretch: Int = 0,
}
  claim @late_count == @standings.count(standing => standing is :late)
  claim @slots.size == @standings.size and every source, standing in @standings {
    standing is :lossy
      or (@slots[source] < @lossless.size and @lossless[@slots[source]].source == source)
  }
  claim every slot, each in @lossless {
    each.source < @slots.size and @slots[each.source] == slot and match @standings[each.source] {
      :lossy => false
      :on_time => each.cable.next is none and not each.cable.is_pausing()
      :late => if each.cable.next is some(packet) { packet.source == each.source }
    }
  }
  claim every method { @has_cables_of(old self) }

// A lossy port has none.
pub spec fn Senders.cable(self, source: Int) -> Cable? {
  if (try @standings.get(source)) is :lossy { none } else { @lossless[@slots[source]].cable }
}

pub spec fn Senders.has_cables_of(self, other: Senders) -> Bool {
  @standings.size == other.standings.size and every source in 0..@standings.size {
    if other.cable(source) is some(was) {
      @cable(source) is some(now)
        and now.link == was.link
        and now.sender.reaction == was.sender.reaction
    } else {
      @cable(source) is none
    }
  }
}

pub spec fn Senders.goes_on_from(self, before: Senders, source: Int) -> Bool {
  if before.cable(source) is some(was) {
    @cable(source) is some(now) and now.goes_on_from(was)
  } else {
    true
  }
}

// Whether this packet may arrive now: it's next on its cable, or its sender keeps to the schedule.
pub spec fn Senders.expects(self, packet: Arrival) -> Bool {
  @standings.get(packet.source) is some(standing)
    and (standing is not :late or @cable(packet.source)?.next == packet)
}

pub fn Senders.new(layout: Topology) -> Senders {
  claim result.standings.size == layout.ports.size and every source, config in layout.ports {
    if config.lossless is some(link) {
      result.cable(source) is some(cable)
        and cable.link.speed == config.speed
        and cable.sender.reaction == link.reaction
    }
  }

  var lossless = List<Lossless>(), slots = List<u16>()
  for source, config in layout.ports {
    invariant slots.size == source and every earlier, slot in slots {
      layout.ports[earlier].lossless is none
        or (slot < lossless.size and lossless[slot].source == earlier)
    }

    invariant every slot, each in lossless {
      each.source < source
        and slots[each.source] == slot
        and layout.ports[each.source].lossless?.reaction == each.cable.sender.reaction
        and layout.ports[each.source].speed == each.cable.link.speed
        and each.cable.next is none
        and not each.cable.is_pausing()
    }

    slots.push(u16(lossless.size))
    if config.lossless is some(link) {
      lossless.push(Lossless { source: u16(source), cable: Cable(config.speed, link.reaction) })
    }
  }

  Senders {
    standings: layout.ports.map(each => if each.lossless is none { :lossy } else { :on_time }),
    timers: Timers(lossless.size),
    lossless,
    slots,
  }
}

pub fn Senders.is_late(self, source: u16) -> Bool {
  claim if @cable(source) is some(line) and line.is_pausing() { result }

  @standings[source] is :late
}

pub fn Senders.standings_if_late(self) -> [Standing] {
  if @late_count > 0 { @standings } else { @standings[..0] }
}

pub fn Senders.add(edit self, take sent: Frozen<Sent>) {
  claim every source in 0..@standings.size { @goes_on_from(old self, source) }

  var oldest = @first_stretch + @stretches.size
  @stretches.push_back(sent)
  for slot in 0..@lossless.size {
    invariant @has_cables_of(old self)
      and every source in 0..@standings.size { @goes_on_from(old self, source) }

    if not @is_late(@lossless[slot].source) { continue }
    if @lossless[slot].cable.next is none { @send(slot) }
    oldest = min(oldest, @lossless[slot].stretch)
  }

  while @first_stretch < oldest {
    @stretches.pop_front()
    @first_stretch += 1
  }
}

// Returns the first late arrival.
pub fn Senders.next(self) -> Arrival? {
  claim if result is some(packet) { @expects(packet) }

  @lossless[(try @timers.earliest()).id].cable.next
}

// Returns where a packet is bound. It's in the latest stretch, unless its sender is late.
pub fn Senders.targets(self, packet: Arrival) -> [u16] {
  at = if @is_late(packet.source) {
    @lossless[@slots[packet.source]].stretch - @first_stretch
  } else {
    @stretches.size - 1
  }

  @stretches[at].groups.members(packet.group)
}

// Moves on from a late packet that has arrived. A port's pauses are caused only by its own
// arrivals, so none can come between this call and the arrival that it times.
pub fn Senders.advance(edit self, source: u16) {
  require @is_late(source)
  claim every other in 0..@standings.size {
    other == source or @cable(other) == (old self).cable(other)
  }

  claim (old self).cable(source) is some(was)
    and was.next is some(packet)
    and @cable(source) is some(now)
    and now.is_pausing() == was.is_pausing()
    and now.arrived == was.arrived + [packet.bytes]

  slot = @slots[source]
  @lossless[slot].cable.deliver()
  @lossless[slot].done += 1
  @send(slot)
}

// Pauses the sender of a packet that has just arrived. That makes it late, with this packet next.
pub fn Senders.pause(edit self, packet: Arrival) {
  require @standings[packet.source] is not :lossy
  proved require @expects(packet)
  claim every other in 0..@standings.size {
    other == packet.source or @cable(other) == (old self).cable(other)
  }

  claim @is_late(packet.source)
    and @cable(packet.source) is some(paused)
    and paused.is_pausing()
    and paused.next == packet
    and paused.arrived.is_empty()

  (source, now) = (packet.source, packet.time)
  edit port = @lossless[@slots[source]]
  port.cable.pause(packet)
  if @standings[source] is :late { return }

  @standings[source] = :late
  @late_count += 1
  port.stretch = @first_stretch + @stretches.size - 1
  bursts = @stretches[@stretches.size - 1].from_source(source)
  port.burst = bursts.partition_point(burst => burst.first.time <= now) - 1
  burst = bursts[port.burst]
  port.done = (now - burst.first.time) / port.cable.link.wire_time(burst.first.bytes)
}

pub fn Senders.resume(edit self, source: u16, now: Int) {
  require @is_late(source)
  claim every other in 0..@standings.size {
    other == source or @cable(other) == (old self).cable(other)
  }

  claim every packet: Arrival {
    if (old self).expects(packet) { @expects(packet) }
  }

  slot = @slots[source]
  @lossless[slot].cable.resume(now)
  if @lossless[slot].cable.next is none { @send(slot) }
}

// The cable is left with no packet if the sender has to wait, or is back on schedule.
fn Senders.send(edit self, slot: Int) {
  proved require @lossless.get(slot) is some(each)
    and each.cable.next is none
    and @is_late(each.source)
  claim @has_sent_from(old self, slot)

  edit port = @lossless[slot]
  if port.find_next(@stretches, @first_stretch) is some(packet) and port.cable.send(packet) {
    @standings[port.source] = :on_time
    @late_count -= 1
  }

  if @lossless[slot].cable.next is some(packet) {
    @timers.set(slot, packet.time)
  } else {
    @timers.clear(slot)
  }
}

spec fn Senders.has_sent_from(self, before: Senders, slot: Int) -> Bool {
  @lossless.get(slot) is some(now)
    and before.lossless.get(slot) is some(was)
    and now.source == was.source
    and now.cable.goes_on_from(was.cable)
    and @lossless == before.lossless.with_item_at(slot, now)
    and @standings == before.standings.with_item_at(now.source, @standings[now.source])
    and every other in 0..@standings.size {
      other == now.source or @cable(other) == before.cable(other)
    }
}

// Returns its next packet as the schedule has it, or none if that's in a stretch that's yet to
// come.
inline fn Lossless.find_next(
  edit self,
  stretches: Deque<Frozen<Sent>>,
  first_stretch: Int,
) -> Arrival? {
  claim if result is some(packet) { packet.source == @source }

  loop {
    bursts = (try stretches.get(@stretch - first_stretch)).from_source(@source)
    burst = bursts.get(@burst) else {
      (@stretch, @burst) = (@stretch + 1, 0)
      continue
    }

    if @done == burst.count {
      (@burst, @done) = (@burst + 1, 0)
      continue
    }

    bursts.prefetch(@burst + 4)
    time = burst.first.time + @done * @cable.link.wire_time(burst.first.bytes)
    return Arrival { ..burst.first, time, source: @source }
  }
}
