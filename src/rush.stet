// When many servers answer at once, most packets are like the one before: they have the same size
// and priority, and are bound for one port. A run is charged in one loop, and queued in another.
part of buffer

// Returns how many packets it admitted. No port may be paused.
inline fn Buffer.admit_rush(edit self, arrivals: [Arrival]) -> Size {
  var at: Size = 0
  while is_rush(arrivals[at..]) {
    admitted = @admit_alike(arrivals[at..])
    if admitted == 0 { break }
    at += admitted
  }

  at
}

// This is a guess, which affects only the speed.
inline fn is_rush(arrivals: [Arrival]) -> Bool {
  arrivals.size > 4 and (arrivals[1].is_like(arrivals[2]) or arrivals[3].is_like(arrivals[4]))
}

// Admits the first packet and those like it that follow, for as long as they have room and set no
// record. Returns how many that was.
inline fn Buffer.admit_alike(edit self, arrivals: [Arrival]) -> Size {
  claim result <= arrivals.size and every packet in arrivals[..result] {
    u16.of(packet.group) is some(bound_for)
      and queues.are_added(
        old @queues.copies,
        @queues.copies,
        arrivals[..result],
        bound_for,
        cells_for(packet.bytes, @cell),
      )
  }

  first = arrivals[0]
  if first.group >= @outputs.size { return 0 }
  (target, fit) = (u16(first.group), @fits[first.bytes])
  if not @budget.has_room(first.tag.payer(), target, fit.size) { return 0 }

  cells = min(
    Int(@outputs[target].peak_queue) - @budget.queued[target],
    @budget.shared_free - @least_free,
  )

  most = min(cells / fit.size, (Int(@peak_waste) - Int(@waste)) / max(fit.waste, 1))
  if most <= 0 { return 0 }
  count = @budget.charge_alike(arrivals.first_items(most), target, fit.size)
  @waste += u64(count * fit.waste)
  @queues.store_alike(arrivals[..count], target, fit)
  count
}
