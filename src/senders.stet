// A sender keeps to the schedule until it's paused. It's then *late*: its scheduled arrivals don't
// happen, and its packets are timed here, one at a time, until one is on schedule again. Those
// of a mixed port's that pass held ones may be early instead.
import ./arrival { Arrival }
import ./cable { Cable, Sending, with_frame }
import ./place { Place, Timetables }
import ./stretch { Timetable }
import ./timers { Timers }
import ./topology { Topology }

pub type Standing = lossy | on_time | late

// A lossless port's sender. While it's late, its places are those of its next packet of each kind.
type PausableSender {
  source: u16,
  cable: Cable,  // It has no next packet while it waits to choose, for a resume or for a stretch.
  protected: Place = Place {},
  unprotected: Place?,  // Only a mixed port has this.
}

pub type Senders {
  pub readonly standings: List<Standing>,
  pub readonly late_count: Int = 0,
  pausable: List<PausableSender>,
  slots: List<u16>,  // each lossless port's position in `pausable`, and among the timers
  timers: Timers,

  // The latest stretch's, and any earlier ones that a late or mixed sender hasn't finished.
  timetables: Timetables = Timetables {},
}
  claim @late_count == @standings.count(standing => standing is :late)
  claim @slots.size == @standings.size and every source, standing in @standings {
    standing is :lossy
      or (@slots[source] < @pausable.size and @pausable[@slots[source]].source == source)
  }
  claim every slot, each in @pausable {
    each.source < @slots.size and @slots[each.source] == slot and match @standings[each.source] {
      :lossy => false
      :on_time => each.cable.next is none and not each.cable.is_pausing()
      :late => if each.cable.next is some(packet) { packet.source == each.source }
    }
  }
  claim every method { @has_cables_of(old self) }

// A lossy port has none.
pub spec fn Senders.cable(self, source: Int) -> Cable? {
  if (try @standings.get(source)) is :lossy { none } else { @pausable[@slots[source]].cable }
}

pub spec fn Senders.has_cables_of(self, other: Senders) -> Bool {
  @standings.size == other.standings.size and every source in 0..@standings.size {
    if other.cable(source) is some(was) {
      @cable(source) is some(now)
        and now.link == was.link
        and now.sender.reaction == was.sender.reaction
    } else {
      @cable(source) is none
    }
  }
}

pub spec fn Senders.goes_on_from(self, before: Senders, source: Int) -> Bool {
  if before.cable(source) is some(was) {
    @cable(source) is some(now) and now.goes_on_from(was)
  } else {
    true
  }
}

// Whether this packet may arrive now: it's next on its cable, or its sender keeps to the schedule.
pub spec fn Senders.expects(self, packet: Arrival) -> Bool {
  @standings.get(packet.source) is some(standing)
    and (standing is not :late or @cable(packet.source)?.next == packet)
}

pub fn Senders.new(layout: Topology) -> Senders {
  claim result.standings.size == layout.ports.size and every source, config in layout.ports {
    if config.lossless is some(link) {
      result.cable(source) is some(cable)
        and cable.link.speed == config.speed
        and cable.sender.reaction == link.reaction
    }
  }

  var pausable = List<PausableSender>(), slots = List<u16>()
  for source, config in layout.ports {
    invariant slots.size == source and every earlier, slot in slots {
      layout.ports[earlier].lossless is none
        or (slot < pausable.size and pausable[slot].source == earlier)
    }

    invariant every slot, each in pausable {
      each.source < source
        and slots[each.source] == slot
        and layout.ports[each.source].lossless?.reaction == each.cable.sender.reaction
        and layout.ports[each.source].speed == each.cable.link.speed
        and each.cable.next is none
        and not each.cable.is_pausing()
    }

    slots.push(u16(pausable.size))
    if config.lossless is some(link) {
      unprotected: Place? = if config.is_mixed() { Place {} } else { none }
      pausable.push(PausableSender {
        source: u16(source),
        cable: Cable(config.speed, link.reaction),
        unprotected,
      })
    }
  }

  Senders {
    standings: layout.ports.map(each => if each.lossless is none { :lossy } else { :on_time }),
    timers: Timers(pausable.size),
    pausable,
    slots,
  }
}

pub fn Senders.is_late(self, source: u16) -> Bool {
  claim if @cable(source) is some(line) and line.is_pausing() { result }

  @standings[source] is :late
}

pub fn Senders.standings_if_late(self) -> [Standing] {
  if @late_count > 0 { @standings } else { @standings[..0] }
}

// Takes the timetable of the next stretch, which begins at `from`.
pub fn Senders.add(edit self, take timetable: Frozen<Timetable>, from: Int) {
  claim every source in 0..@standings.size { @goes_on_from(old self, source) }

  @timetables.kept.push_back(timetable)
  var oldest = @timetables.latest()
  for slot in 0..@pausable.size {
    invariant @has_cables_of(old self)
      and every source in 0..@standings.size { @goes_on_from(old self, source) }

    if @is_late(@pausable[slot].source) {
      if @pausable[slot].cable.next is none { @send(slot) }
    } else if @pausable[slot].unprotected is not none {
      @pausable[slot].skip_to(from, @timetables)
    } else {
      continue
    }

    port = @pausable[slot]
    oldest = min(oldest, min(port.protected.stretch, port.unprotected?.stretch else oldest))
  }

  while @timetables.first < oldest {
    @timetables.kept.pop_front()
    @timetables.first += 1
  }
}

// What a late sender does next: its packet arrives, or if there's none, it chooses one.
pub data Event { time: Int, source: u16, packet: Arrival? }

pub inline fn Senders.next(self) -> Event? {
  claim if result?.packet is some(packet) { @expects(packet) }

  timer = try @timers.earliest()
  port = @pausable[timer.id]
  Event { time: timer.time, source: port.source, packet: port.cable.next }
}

// Every resume that takes effect before `now` has to have been passed on, and every stretch that
// begins before then has to have been added.
pub fn Senders.choose(edit self, source: u16, now: Int) {
  require @is_late(source), @pausable[@slots[source]].cable.next is none
  claim every other in 0..@standings.size { @goes_on_from(old self, other) }

  @send(@slots[source], now)
}

// Returns where a packet is bound. It's in the latest stretch, unless its sender is late.
pub fn Senders.targets(self, packet: Arrival) -> [u16] {
  stretch = if @is_late(packet.source) {
    @pausable[@slots[packet.source]].place_of(packet).stretch
  } else {
    @timetables.latest()
  }

  @timetables.kept[stretch - @timetables.first].groups.members(packet.group)
}

// Moves on from a late packet that has arrived. A port's pauses are caused only by its own
// arrivals, so none can come between this call and the arrival that it times.
pub fn Senders.advance(edit self, source: u16) {
  require @is_late(source)
  claim every other in 0..@standings.size {
    other == source or @cable(other) == (old self).cable(other)
  }

  claim (old self).cable(source) is some(was)
    and was.next is some(packet)
    and @cable(source) is some(now)
    and now.is_pausing() == was.is_pausing()
    and now.arrived == with_frame(was.arrived, packet)

  slot = @slots[source]
  edit port = @pausable[slot]
  port.place_of(port.cable.deliver()).done += 1
  @send(slot)
}

// Pauses the sender of a packet that has just arrived. That makes it late, with this packet next.
pub fn Senders.pause(edit self, packet: Arrival) {
  require @standings[packet.source] is not :lossy
  proved require @expects(packet)
  claim every other in 0..@standings.size {
    other == packet.source or @cable(other) == (old self).cable(other)
  }

  claim @is_late(packet.source)
    and @cable(packet.source) is some(paused)
    and paused.is_pausing()
    and paused.next == packet
    and paused.arrived.is_empty()

  source = packet.source
  edit port = @pausable[@slots[source]]
  port.cable.pause(packet)
  if @standings[source] is :late { return }

  @standings[source] = :late
  @late_count += 1
  if port.unprotected is none { port.protected = Place { stretch: @timetables.latest() } }
  port.skip_to(packet.time, @timetables)
}

pub fn Senders.resume(edit self, source: u16, now: Int) {
  require @is_late(source)
  claim every other in 0..@standings.size {
    other == source or @cable(other) == (old self).cable(other)
  }

  claim every packet: Arrival {
    if (old self).expects(packet) { @expects(packet) }
  }

  slot = @slots[source]
  @pausable[slot].cable.resume(now)
  if @pausable[slot].cable.next is none { @send(slot) }
}

// The cable is left with no packet if the sender has to wait, or is back on schedule. Only `choose`
// gives a `now`, so a choice between a held packet and another is always left to it.
fn Senders.send(edit self, slot: Int, now: Int = 0) {
  proved require @pausable.get(slot) is some(each)
    and each.cable.next is none
    and @is_late(each.source)
  claim @has_sent_from(old self, slot)

  match @pausable[slot].send(@timetables, now) {
    :arrives(time) | :chooses(time) => @timers.set(slot, time)
    :waits => @timers.clear(slot)
    :on_schedule => {
      @standings[@pausable[slot].source] = :on_time
      @late_count -= 1
      @timers.clear(slot)
    }
  }
}

spec fn Senders.has_sent_from(self, before: Senders, slot: Int) -> Bool {
  @pausable.get(slot) is some(now)
    and before.pausable.get(slot) is some(was)
    and now.source == was.source
    and now.cable.goes_on_from(was.cable)
    and @pausable == before.pausable.with_item_at(slot, now)
    and @standings == before.standings.with_item_at(now.source, @standings[now.source])
    and every other in 0..@standings.size {
      other == now.source or @cable(other) == before.cable(other)
    }
}

inline fn PausableSender.send(edit self, timetables: Timetables, now: Int) -> Sending {
  proved require @cable.next is none

  protected = @protected.find(timetables, @source, @cable.link, is_protected: true)
  edit place = @unprotected else return @cable.send(protected else return :waits)
  @cable.send_either(
    protected,
    place.find(timetables, @source, @cable.link, is_protected: false),
    now,
  )
}

fn PausableSender.skip_to(edit self, time: Int, timetables: Timetables) {
  @protected.skip_to(time, timetables, @source, @cable.link)
  if edit @unprotected is some(place) { place.skip_to(time, timetables, @source, @cable.link) }
}

// Returns the place of a packet that's on its cable.
inline fn PausableSender.place_of(self, packet: Arrival) -> edit Place {
  if packet.is_protected() { return @protected }
  @unprotected else panic("a lossless port with unprotected packets is mixed")
}
