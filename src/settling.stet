// Takes the copies that have left out of a Buffer's counts, and finds the resumes that they caused.
part of buffer

// These two are kept while a port is paused. Its resume depends on the free cells at the instant
// that one of its packets left, and so on what changed between then and the settling.
data Leaver { time: Int, target: u16, payer: Payer, cells: u16 }
data Change { time: Int, rank: i32, freed: i32 }

spec fn owed_to(leavers: [Leaver], payer: Int) -> Int {
  leavers.sum(leaver => if leaver.payer == payer { Int(leaver.cells) } else { 0 })
}

// At one instant, departures rank by their ports, and arrivals come after them all.
const arrival_rank: i32 = 1 << 16

inline fn Change.is_after(self, leaver: Leaver) -> Bool {
  @time + Int(@rank > i32(leaver.target)) > leaver.time
}

// Takes out every copy that has left by `time`, or by the last logged arrival if that's later. A
// copy that left before that arrival would need the log, which is cleared here.
pub inline fn Buffer.settle(edit self, time: Int) {
  claim @is_settled(time)
  claim @has_only_let_go(old self, max(time, (old @changes).last()?.time else time))
  claim if (old @leavers).is_empty() { @leavers.is_empty() }

  now: Time = max(time, @changes.last()?.time else time)
  if now >= @queues.next_due { @take_out_due(now) }
  @changes.clear()
}

// Whether every copy that has left by this time has been taken out.
spec fn Buffer.is_settled(self, time: Int) -> Bool {
  every queue in @queues.copies {
    every each in queue { each.leaves > time }
  }
}

// No copy has been taken out that leaves after `now`, and no count has grown.
spec fn Buffer.has_only_let_go(self, before: Buffer, now: Int) -> Bool {
  @budget.is_as_roomy_as(before.budget)
    and @pauses_no_more(before)
    and @has_ports_of(before)
    and @budget.limits == before.budget.limits
    and every target, queue in before.queues.copies {
      yet_to_leave(@queues.copies[target], now) == yet_to_leave(queue, now)
    }
}

spec fn yet_to_leave(queue: [Queued], now: Int) -> [Queued] {
  queue.filter(each => each.leaves > now)
}

// Whether the ports from `first` until `end` have no copy that has left by this time.
spec fn Buffer.has_none_due(self, first: Int, end: Int, time: Int) -> Bool {
  every target in 0..@queues.tails.size {
    if first <= target < end { @queues.due[target] > time }
  }
}

simd fn Buffer.take_out_due(edit self, now: Time) {
  claim @has_none_due(0, @queues.tails.size, now) and @leavers.is_empty()
  claim @has_only_let_go(old self, now)

  simd512.enable()
  (occupied, waste) = (@budget.occupied(), @waste)
  for block in 0..@queues.block_due.size {
    invariant @has_none_due(0, block * block_size, now) and @has_only_let_go(old self, now)

    if @queues.block_due[block] <= now { @take_out_block(block, now) }
  }

  @queues.reckon_next_due()
  if not @leavers.is_empty() { @refund_leavers() }
  @usage.wasted_bytes += Int(waste - @waste)
  @usage.stored_bytes += (occupied - @budget.occupied()) * @cell - Int(waste - @waste)
}

inline fn Buffer.take_out_block(edit self, block: Size, now: Time) {
  claim @has_only_let_go(old self, now)
  claim @has_none_due(block * block_size, (block + 1) * block_size, now)
  claim every target in 0..@queues.tails.size {
    target / block_size == block or @queues.due[target] == (old @queues.due)[target]
  }

  first = block * block_size
  times = @queues.due[first..min(first + block_size, @queues.tails.size.round_up(row_size))]
  lanes = due_by(times, now)

  // Where several queues are busy, another copy will soon have left in any case.
  var due = if masks.clear_first_set_bit(lanes) == 0 { earliest_after(times, now) } else { now + 1 }
  if lanes != 0 {
    if @paused > 0 { @drain_in_pause(first, lanes, now) } else { @drain(first, lanes, now) }
    due = min(due, @queues.due[first + masks.first_set_bit(lanes)])
  }

  @queues.put_off(block, due)
}

// Returns a bit for each time that's `now` or earlier.
inline fn due_by(times: [Int], now: Int) -> u64 {
  proved require times.size % row_size == 0
  claim every lane in 0..block_size {
    has_bit(result, lane) == (lane < times.size and times[lane] <= now)
  }

  var found: u64 = 0
  for number in 0..block_size / row_size {
    row = times.slice(number * row_size, (number + 1) * row_size) else break
    found |= u64(masks.bitmask_x16(lane => row[lane] <= now)) << (number * row_size)
  }

  found
}

inline fn earliest_after(times: [Int], now: Int) -> Int {
  proved require times.size % row_size == 0 and times.size <= block_size
  claim every time in times { time <= now or result <= time }

  var least = [no_time; row_size]
  for number in 0..block_size / row_size {
    row = times.slice(number * row_size, (number + 1) * row_size) else break
    for lane in 0..row_size {
      least[lane] = min(least[lane], if row[lane] <= now { no_time } else { row[lane] })
    }
  }

  var earliest = no_time
  for lane in 0..row_size { earliest = min(earliest, least[lane]) }
  earliest
}

// `lanes` has a bit for each port from `first` on whose first copy has left.
simd fn Buffer.drain(edit self, first: Size, lanes: u64, now: Time) {
  proved require @are_due(first, lanes, now)
  claim @is_drained(old self, first, lanes, now)

  @drain_lanes(first, lanes, now, is_in_pause: false)
}

simd fn Buffer.drain_in_pause(edit self, first: Size, lanes: u64, now: Time) {
  proved require @are_due(first, lanes, now)
  claim @is_drained(old self, first, lanes, now)

  @drain_lanes(first, lanes, now, is_in_pause: true)
}

spec fn is_among(target: Int, first: Int, lanes: u64) -> Bool {
  0 <= target - first < block_size and has_bit(lanes, target - first)
}

spec fn Buffer.are_due(self, first: Int, lanes: u64, now: Int) -> Bool {
  every lane in 0..block_size {
    if has_bit(lanes, lane) {
      0 <= first + lane < @queues.tails.size and @queues.due[first + lane] <= now
    }
  }
}

// These queues have no copy left that's due, and the others still begin as they did.
spec fn Buffer.is_drained(self, before: Buffer, first: Int, lanes: u64, now: Int) -> Bool {
  @has_only_let_go(before, now) and every target in 0..@queues.tails.size {
    if is_among(target, first, lanes) {
      @queues.due[target] > now
    } else {
      @queues.due[target] == before.queues.due[target]
    }
  }
}

inline fn Buffer.drain_lanes(edit self, first: Size, lanes: u64, now: Time, is_in_pause: Bool) {
  require @is_even()
  proved require @are_due(first, lanes, now)
  claim @is_drained(old self, first, lanes, now)

  // Taking one copy from each queue in turn is easier to predict than emptying each.
  var round = lanes
  while masks.clear_first_set_bit(round) != 0 {
    invariant @are_due(first, round, now) and @has_only_let_go(old self, now)
    invariant every target in 0..@queues.tails.size {
      if is_among(target, first, lanes) {
        @queues.due[target] > now or is_among(target, first, round)
      } else {
        @queues.due[target] == (old @queues.due)[target] and not is_among(target, first, round)
      }
    }

    @copies_ended += round.count_ones()
    var left = replace(edit round, 0)
    while left != 0 {
      invariant @are_due(first, round, now)
        and @are_due(first, left, now)
        and @has_only_let_go(old self, now)
      invariant every bit in 0..block_size { not (has_bit(round, bit) and has_bit(left, bit)) }
      invariant every other in 0..@queues.tails.size {
        is_to_do = is_among(other, first, round) or is_among(other, first, left)
        if is_among(other, first, lanes) {
          @queues.due[other] > now or is_to_do
        } else {
          @queues.due[other] == (old @queues.due)[other] and not is_to_do
        }
      }

      lane = masks.first_set_bit(left)
      left = masks.clear_first_set_bit(left)
      target = first + lane
      if target >= @outputs.size { panic("only a port has a queue") }
      @depart(u16(target), is_in_pause)
      round |= u64(@queues.due[target] <= now) << lane
    }
  }

  if round == 0 { return }
  target = u16(first + masks.first_set_bit(round))
  spec due_before = @queues.due
  var count: u32 = 0
  while @queues.due[target] <= now {
    invariant @has_only_let_go(old self, now) and every other in 0..@queues.tails.size {
      other == target or @queues.due[other] == due_before[other]
    }

    @depart(target, is_in_pause)
    count += 1
  }

  @copies_ended += count
}

inline fn Buffer.depart(edit self, target: u16, is_in_pause: Bool) {
  proved require target < @queues.tails.size and @queues.due[target] != no_time
  claim every now: Int {
    if now >= (old @queues.due)[target] { @has_only_let_go(old self, now) }
  }

  claim every other in 0..@queues.tails.size {
    other == target or @queues.due[other] == (old @queues.due)[other]
  }

  time = @queues.due[target]
  slot = @queues.pop(target)
  (payer, cells) = (slot.label.payer, slot.cells)
  @budget.dequeue(target, slot.label.length)
  @waste -= slot.label.waste
  if is_in_pause and @budget.accounts[payer].is_paused and cells > 0 {
    @leavers.push(Leaver { time, target, payer, cells })
  } else {
    @budget.refund_running(payer, cells)
    if is_in_pause {
      @changes.push(Change { time, rank: i32(target), freed: i32(cells) })
    }
  }
}

// Adding up the changes for each of more leavers than this would take longer than sorting them.
const few_leavers = 12

fn Buffer.refund_leavers(edit self) {
  claim @leavers.is_empty()
    and @budget.is_as_roomy_as(old @budget)
    and @budget.limits == old @budget.limits

  @leavers.sort_with((a, b) => (a.time, a.target) < (b.time, b.target))
  is_sorted = @leavers.size > few_leavers
  var later = 0, passed = 0
  if is_sorted {
    @changes.sort_by(change => (change.time, change.rank))
    later = @changes.sum(change => Int(change.freed))
  }

  for position in 0..@leavers.size {
    invariant @budget.is_as_roomy_as(old @budget) and @budget.limits == old @budget.limits
    invariant @pauses_no_more(old self) and @has_ports_of(old self)
    invariant @budget.size() == @queues.pool.size and @budget.queued == old @budget.queued
    invariant @budget.occupied()
      == @queues.pool.occupied() + @leavers[position..].sum(each => Int(each.cells))
    invariant every payer, account in @budget.accounts {
      held(account) == cells_from(@queues.copies, payer) + owed_to(@leavers[position..], payer)
    }

    leaver = @leavers[position]
    if is_sorted {
      while @changes.get(passed) is some(change) and not change.is_after(leaver) {
        (later, passed) = (later - change.freed, passed + 1)
      }
    } else if @budget.accounts[leaver.payer].reserve_used <= leaver.cells {
      later = @changes.sum(change => change.freed * Int(change.is_after(leaver)))
    } else {
      later = 0  // The reserve won't be whole, so the free cells don't matter.
    }

    if @budget.refund(leaver.payer, leaver.cells, freed_since: later) {
      @paused -= 1
      @inputs[leaver.payer].paused_time += leaver.time - @paused_at[leaver.payer]
      @resumes.push(Resume { source: u16(leaver.payer), time: leaver.time })
    }
  }

  @leavers.clear()
  @reckon_least_free()
}
