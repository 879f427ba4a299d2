// The loops that take most packets: those for one port, which cause no pause and find a spare
// chain. They call nothing, so that they keep their registers.
part of buffer

// How many packets are taken one at a time before the next look for a rush.
const between_looks = 128

// Why a loop stopped: at a packet that it can't take, or after one that may have set a record.
type Stop = before_packet | after_packet

// Takes packets from position `from` on, and returns the position of the first that's left for
// `arrive`. It stops at one that comes after `alarm`, whose id is a port, or once there are
// resumes. `standings` is empty if no sender is late.
pub fn Buffer.run(
  edit self,
  arrivals: [Arrival],
  from: Size,
  standings: [Standing],
  alarm: Timer,
) -> Size {
  // It leaves no late sender's packet for `arrive`, since that isn't when the packet comes.
  claim result >= from
  claim if result == from and @resumes.is_empty() {
    not is_skipped(arrivals.get(from), standings, alarm)
  }

  var at = from
  while @resumes.is_empty() {
    (taken, stop) = if standings.is_empty() {
      at += @admit_rush(arrivals[at..])
      @run_calmly(arrivals[at..].first_items(between_looks))
    } else {
      @run_until(arrivals[at..], standings, alarm)
    }

    at += taken
    packet = arrivals.get(at) else break
    if stop is :after_packet {
      at += 1
      @note_peaks(packet.time, [u16(packet.group)])
    } else if taken == between_looks {
      continue
    } else if is_after(packet, alarm)
        or packet.group >= @outputs.size
        or packet.time < @queues.next_due {
      break
    } else {
      @settle(packet.time)
    }
  }

  at
}

inline fn is_after(packet: Arrival, alarm: Timer) -> Bool {
  packet.time >= alarm.time and (packet.time > alarm.time or packet.source > alarm.id)
}

spec fn is_skipped(next: Arrival?, standings: [Standing], alarm: Timer) -> Bool {
  next is some(packet)
    and not is_after(packet, alarm)
    and standings.get(packet.source) is some(:late)
}

// Testing this once saves testing each index against each list.
inline fn Buffer.is_even(self) -> Bool {
  @outputs.size <= 1 << 16
    and @budget.queued.size == @outputs.size
    and @budget.accounts.size == @outputs.size + 1
    and @inputs.size == @outputs.size
    and @queues.tails.size == @outputs.size
    and @queues.due.size == @queues.pool.slots.size
    and @outputs.size <= @queues.due.size
}

fn Buffer.run_calmly(edit self, arrivals: [Arrival]) -> (Size, Stop) {
  require @is_even()

  var rest = arrivals
  while rest.first() is some(packet) {
    rest.prefetch(fetch_ahead)
    if packet.group >= @outputs.size { break }
    (target, fit) = (u16(packet.group), @fits[packet.bytes])
    if @budget.has_room(packet.tag.payer(), target, fit.size) {
      if not @queues.pool.has_spare(fit.size) { break }
      if not @admit_quickly(packet, target, fit) {
        return (arrivals.size - rest.size, :after_packet)
      }

      rest = rest[1..]
    } else {
      dropped = @drop_alike(rest, [], until: @queues.next_due)
      if dropped == 0 { break }
      rest = rest[dropped..]
    }
  }

  (arrivals.size - rest.size, :before_packet)
}

fn Buffer.run_until(
  edit self,
  arrivals: [Arrival],
  standings: [Standing],
  alarm: Timer,
) -> (Size, Stop) {
  require @is_even(), standings.size == @outputs.size
  claim not is_skipped(arrivals.get(result.0), standings, alarm)
  claim result.0 <= arrivals.size and every at in 0..result.0 { not is_after(arrivals[at], alarm) }

  var rest = arrivals
  while rest.first() is some(packet) {
    rest.prefetch(fetch_ahead)
    if is_after(packet, alarm) { break }
    if standings[packet.source] is :late {
      rest = rest[1..]
      continue
    }

    if packet.group >= @outputs.size { break }
    (target, fit) = (u16(packet.group), @fits[packet.bytes])
    if @budget.has_room(packet.tag.payer(), target, fit.size) {
      if not @queues.pool.has_spare(fit.size) { break }
      if @paused > 0 { @log_arrival(packet.time, fit.size) }
      if not @admit_quickly(packet, target, fit) {
        return (arrivals.size - rest.size, :after_packet)
      }

      rest = rest[1..]
    } else {
      dropped = @drop_alike(rest, standings, until: min(@queues.next_due, alarm.time))
      if dropped == 0 { break }
      rest = rest[dropped..]
    }
  }

  (arrivals.size - rest.size, :before_packet)
}

// Returns false if the packet may have set a record.
inline fn Buffer.admit_quickly(edit self, packet: Arrival, target: u16, fit: Fit) -> Bool {
  proved require target == packet.group and fit.size == cells_for(packet.bytes, @cell)
  proved require @budget.is_under_limit(packet.tag.payer(), target, fit.size)
  proved require @queues.pool.has_spare(fit.size)
  claim @has_stored(old self, packet, [target])

  @budget.charge_shared(packet.tag.payer(), target, fit.size)
  @waste += fit.waste
  @queues.push(packet, target, packet.tag.duration(), fit, has_cells: true)
  not @may_be_record(target)
}

// The first packet is over its limit. Until something leaves or is admitted, so is each unprotected
// one that's bound for the same port and is no smaller. Drops a run of those that have one
// priority, and returns its length. It stops at a late sender's packet, which doesn't come now.
inline fn Buffer.drop_alike(
  edit self,
  arrivals: [Arrival],
  standings: [Standing],
  until: Int,
) -> Size {
  require not arrivals.is_empty()
  proved require until <= @queues.next_due and not @fits_its_queue(arrivals[0])
  claim result <= arrivals.size and every packet in arrivals[..result] {
    @must_drop(packet)
      and packet.group == arrivals[0].group
      and packet.time < until
      and standings.get(packet.source) is not some(:late)
  }

  // Each is counted against its source, its priority and its target, and nothing else changes.
  claim are_counted(old @inputs, @inputs, arrivals[..result])
  claim every priority, was in old @drops {
    @drops[priority] == was + arrivals[..result].count(packet => packet.tag.priority() == priority)
  }

  claim every target, was in old @outputs {
    @outputs[target].lost == was.lost + if target == arrivals[0].group { result } else { 0 }
  }

  claim identical(self, Buffer { ..old self, inputs: @inputs, outputs: @outputs, drops: @drops })

  if @doubts.queue_limit { return 0 }
  (target, bytes, priority) = (arrivals[0].group, arrivals[0].bytes, arrivals[0].tag.priority())
  var count: Size = 0
  while arrivals.get(count) is some(packet)
      and packet.time < until
      and packet.group == target
      and packet.bytes >= bytes
      and packet.tag.priority() == priority
      and not @budget.accounts[packet.tag.payer()].is_protected
      and standings.get(packet.source) is not some(:late) {
    invariant count <= arrivals.size and are_counted(old @inputs, @inputs, arrivals[..count])
    invariant every earlier in arrivals[..count] {
      (old self).must_drop(earlier)
        and earlier.group == target
        and earlier.tag.priority() == priority
        and earlier.time < until
        and standings.get(earlier.source) is not some(:late)
    }

    prove cells_for(packet.bytes, @cell) >= cells_for(bytes, @cell)
    arrivals.prefetch(count + fetch_ahead)
    @inputs[packet.source].dropped += 1
    count += 1
  }

  @outputs[target].lost += u64(count)
  @drops[priority] += count
  count
}

spec fn Buffer.fits_its_queue(self, packet: Arrival) -> Bool {
  @budget.is_under_limit(packet.tag.payer(), packet.group, cells_for(packet.bytes, @cell))
}

// The packet is unprotected, and is over a limit that isn't in doubt, by counts that are up to
// date.
spec fn Buffer.must_drop(self, packet: Arrival) -> Bool {
  @budget.accounts.get(packet.tag.payer()) is some(account)
    and not account.is_protected
    and not @fits_its_queue(packet)
    and not @doubts.queue_limit
    and @is_settled(packet.time)
}

spec fn are_counted(before: [Input], after: [Input], dropped: [Arrival]) -> Bool {
  after.size == before.size and every source, was in before {
    after[source].dropped == was.dropped + dropped.count(packet => packet.source == source)
  }
}
