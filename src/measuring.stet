// Reads a Buffer's results, compares it with another, and audits it.
part of buffer

// Whether each cell is either free or in exactly one queued packet, and is charged for if so.
pub fn Buffer.is_sound(self) -> Bool {
  queued = List.filled_by(@outputs.size, port => @queues.slots_in(port)).flatten()
  charged = @budget.accounts.sum(account => Int(account.shared_used) + account.reserve_used)
  @queues.pool.is_sound(queued)
    and queued.sum(id => Int(@queues.pool.slots[id].cells)) == charged
    and charged == @budget.occupied()
}

// Whether two buffers with the same cell size, both just settled, have the same copies queued.
// Adds a step for each port or copy that it compares.
pub fn Buffer.holds_same_as(self, other: Buffer, edit steps: Int) -> Bool {
  if @waste != other.waste or @budget.occupied() != other.budget.occupied() { return false }
  steps += @outputs.size
  @budget.queued == other.budget.queued and @queues.holds_same_as(other.queues, edit steps)
}

pub fn Buffer.linked_cells(self) -> Int { @queues.pool.linked_cells() }

// These two count from the last `take_tally`.
pub fn Buffer.drop_count(self) -> Int { @inputs.sum(input => input.dropped) }
pub fn Buffer.pause_count(self) -> Int { @inputs.sum(input => input.pauses) }

// Returns what's been measured since the last call. The peaks of the pool and the queues carry
// over, since a replay is slow while it's near them.
pub fn Buffer.take_tally(edit self) -> Tally {
  claim @has_reserves_in(result)

  ports = List.filled_by(@outputs.size, at => {
    Input { dropped, pauses, paused_time, peak_reserve } = @inputs[at]
    PortTally {
      dropped,
      pauses,
      paused_time,
      reserve: @budget.accounts[at].reserve,
      peak_reserve,
      lost: Int(@outputs[at].lost),
      peak_queue: @outputs[at].peak_queue,
      worst_latency: @queues.tails[at].worst_latency,
    }
  })

  var priorities = [PriorityTally {}; priority_count]
  for at, edit each in priorities {
    each = PriorityTally { drops: @drops[at], worst_latency: @queues.worst_latencies[at] }
  }

  @copies_ended += ports.sum(each => each.lost)
  @inputs.fill(Input {})
  for edit output in @outputs { output.lost = 0 }
  @drops.fill(0)
  @queues.forget_latencies()
  sums = replace(edit @usage, Usage {})
  usage = Usage { ..sums, peak_cells: @peak_cells, peak_wasted_bytes: Int(@peak_waste) }
  Tally { ports, priorities, usage }
}

// Whether the tally gives the reserves that packets are judged by.
pub spec fn Buffer.has_reserves_in(self, result: Tally) -> Bool {
  every at, totals in result.ports { @budget.accounts.get(at)?.reserve == totals.reserve }
}

// Keeps only the records that both have reached. Starting them from 0 would be right too, but slow.
pub fn Buffer.lower_peaks_to(edit self, other: Buffer) {
  @peak_cells = min(@peak_cells, other.peak_cells)
  @peak_waste = min(@peak_waste, other.peak_waste)
  for at, edit output in @outputs {
    output.peak_queue = min(output.peak_queue, other.outputs[at].peak_queue)
  }

  @reckon_least_free()
}

// Raises each record to the lowest that these tallies have, if there are any.
pub fn Buffer.raise_peaks_to(edit self, earlier: [read Tally]) {
  @peak_cells = max(@peak_cells, lowest(earlier, each => each.usage.peak_cells))
  @peak_waste = max(@peak_waste, u64(lowest(earlier, each => each.usage.peak_wasted_bytes)))
  for at, edit output in @outputs {
    reached = lowest(earlier, each => each.ports[at].peak_queue)
    output.peak_queue = max(output.peak_queue, u32(reached))
  }

  @reckon_least_free()
}

fn lowest(tallies: [read Tally], peak: fn(Tally) -> Int) -> Int {
  peak(tallies.min_by(each => peak(each)) else return 0)
}

// A bug that lost a cell or a packet would make the report wrong without showing in it, so every
// replay ends with an audit.
pub fn Buffer.finish(edit self, copies_offered: Int) -> Tally {
  claim @has_reserves_in(result)

  @settle(@queues.idle_at())
  if not @is_sound() or @budget.occupied() > 0 {
    panic("every cell is free once the traffic has left")
  }

  latest = @take_tally()
  if @copies_ended != copies_offered { panic("no sender stays paused") }
  latest
}
