// Takes the copies that have left out of a Buffer's counts, and finds the resumes that they caused.
part of buffer

// These two are kept while a port is paused. Its resume depends on the free cells at the instant
// that one of its packets left, and so on what changed between then and the settling.
data Leaver { time: Int, target: u16, source: u16, cells: u16 }
data Change { time: Int, rank: i32, freed: i32 }

// At one instant, departures rank by their ports, and arrivals come after them all.
const arrival_rank: i32 = 1 << 16

inline fn Change.is_after(self, leaver: Leaver) -> Bool {
  @time + Int(@rank > i32(leaver.target)) > leaver.time
}

// Takes out every copy that has left by `now`.
pub inline fn Buffer.settle(edit self, now: Int) {
  if now >= @next_due { @take_out_due(now) }
  @changes.clear()
}

simd fn Buffer.take_out_due(edit self, now: Int) {
  simd512.enable()
  (occupied, waste) = (@budget.occupied(), @waste)
  var next_due = no_time, last_block_due = 0
  for block in 0..@block_due.size {
    if @block_due[block] <= now {
      first = block * block_size
      end = min(first + block_size, @due.size)
      queues = due_by(@due[first..end], now)
      if @paused > 0 { @drain_in_pause(first, queues, now) } else { @drain(first, queues, now) }
      @block_due[block] = earliest(@due[first..end])
    }

    next_due = min(next_due, @block_due[block])
    last_block_due = max(last_block_due, @block_due[block])
  }

  (@next_due, @last_block_due) = (next_due, last_block_due)
  if not @leavers.is_empty() { @refund_leavers() }
  @usage.wasted_bytes += Int(waste - @waste)
  @usage.stored_bytes += (occupied - @budget.occupied()) * @cell - Int(waste - @waste)
}

inline fn due_by(times: [Int], now: Int) -> u64 {
  var found: u64 = 0
  for quarter in 0..4 {
    row = times.slice(16 * quarter, 16 * quarter + 16) else break
    found |= u64(masks.bitmask_x16(lane => row[lane] <= now)) << (16 * quarter)
  }

  found
}

inline fn earliest(times: [Int]) -> Int {
  var least = [no_time; 8]
  for quarter in 0..4 {
    row = times.slice(16 * quarter, 16 * quarter + 16) else break
    for lane in 0..8 {
      least[lane] = min(least[lane], min(row[lane], row[lane + 8]))
    }
  }

  var time = no_time
  for lane in 0..8 { time = min(time, least[lane]) }
  time
}

// `queues` has a bit for each port from `first` on whose first copy has left.
simd fn Buffer.drain(edit self, first: Size, queues: u64, now: Int) {
  hint.no_inline()
  @each_departure(first, queues, now, (edit buffer, _, slot) => {
    buffer.budget.refund_running(slot.source, slot.cells)
  })
}

simd fn Buffer.drain_in_pause(edit self, first: Size, queues: u64, now: Int) {
  hint.no_inline()
  @each_departure(first, queues, now, (edit buffer, target, slot) => {
    Slot { leaves: time, source, cells, .. } = slot
    if buffer.budget.accounts[source].is_paused and cells > 0 {
      buffer.leavers.push(Leaver { time, target, source, cells })
    } else {
      buffer.budget.refund_running(source, cells)
      buffer.changes.push(Change { time, rank: i32(target), freed: i32(cells) })
    }
  })
}

inline fn Buffer.each_departure(
  edit self,
  first: Size,
  queues: u64,
  now: Int,
  refund: fn(edit Buffer, u16, Slot),
) {
  require @due.size >= @budget.queued.size, @budget.queued.size <= 1 << 16

  // Taking one copy from each queue in turn is easier to predict than emptying each.
  var round = queues
  while masks.clear_first_set_bit(round) != 0 {
    var left = replace(edit round, 0)
    while left != 0 {
      lane = masks.first_set_bit(left)
      left = masks.clear_first_set_bit(left)
      target = first + lane
      slot = @take_out(@pool.slots[target + 1].next, u16(target), refund)
      @budget.dequeue(u16(target), slot.length)
      @pool.slots[target + 1].next = slot.next
      due = @pool.slots[slot.next].leaves
      @due[target] = due
      round |= u64(due <= now) << lane
    }
  }

  if round == 0 { return }
  target = first + masks.first_set_bit(round)
  var id = @pool.slots[target + 1].next, length: u32 = 0
  while @pool.slots[id].leaves <= now {
    slot = @take_out(id, u16(target), refund)
    (id, length) = (slot.next, length + slot.length)
  }

  @budget.dequeue(u16(target), length)
  @pool.slots[target + 1].next = id
  @due[target] = @pool.slots[id].leaves
}

inline fn Buffer.take_out(
  edit self,
  id: u32,
  target: u16,
  refund: fn(edit Buffer, u16, Slot),
) -> Slot {
  slot = copy @pool.slots[id]
  @pool.release(id)
  @waste -= slot.waste
  refund(edit self, target, slot)
  slot
}

// Adding up the changes for each of more leavers than this would take longer than sorting them.
const few_leavers = 12

fn Buffer.refund_leavers(edit self) {
  @leavers.sort_with((a, b) => (a.time, a.target) < (b.time, b.target))
  is_sorted = @leavers.size > few_leavers
  var later = 0, passed = 0
  if is_sorted {
    @changes.sort_by(change => (change.time, change.rank))
    later = @changes.sum(change => Int(change.freed))
  }

  for position in 0..@leavers.size {
    leaver = @leavers[position]
    if is_sorted {
      while @changes.get(passed) is some(change) and not change.is_after(leaver) {
        (later, passed) = (later - change.freed, passed + 1)
      }
    } else if @budget.accounts[leaver.source].reserve_used <= leaver.cells {
      later = @changes.sum(change => change.freed * Int(change.is_after(leaver)))
    } else {
      later = 0  // The reserve won't be whole, so the free cells don't matter.
    }

    if @budget.refund(leaver.source, leaver.cells, freed_since: later) {
      @paused -= 1
      @totals[leaver.source].paused_time += leaver.time - @paused_at[leaver.source]
      @resumes.push(Resume { source: leaver.source, time: leaver.time })
    }
  }

  @leavers.clear()
  @reckon_least_free()
}
