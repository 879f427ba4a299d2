// What a switch measures in a replay, or in a part of one. The numbers of packets that were offered
// are the same under every setting, so those only come in when a tally becomes an outcome.
import ./counts { PacketCounts }
import ./outcome { Outcome, PortTotals, PriorityTotals, Usage }
import ./units { priority_count }

// Each field means what it does in `PortTotals`.
pub data PortTally {
  dropped: Int,
  pauses: Int,
  paused_time: Int,
  reserve: Int,
  peak_reserve: Int,
  lost: Int,
  peak_queue: Int,
  worst_latency: Int,
}

pub data PriorityTally { drops: Int = 0, worst_latency: Int = 0 }

pub data Tally { ports: List<PortTally>, priorities: [PriorityTally; priority_count], usage: Usage }

// Joins the tallies of two parts of a replay.
pub fn Tally.followed_by(self, later: Tally) -> Tally {
  ports = List.filled_by(@ports.size, at => @ports[at].followed_by(later.ports[at]))
  usage = Usage {
    peak_cells: max(@usage.peak_cells, later.usage.peak_cells),
    peak_wasted_bytes: max(@usage.peak_wasted_bytes, later.usage.peak_wasted_bytes),
    stored_bytes: @usage.stored_bytes + later.usage.stored_bytes,
    wasted_bytes: @usage.wasted_bytes + later.usage.wasted_bytes,
  }

  var priorities = @priorities
  for at, edit each in priorities { each = each.followed_by(later.priorities[at]) }
  Tally { ports, priorities, usage }
}

fn PriorityTally.followed_by(self, later: PriorityTally) -> PriorityTally {
  PriorityTally {
    drops: @drops + later.drops,
    worst_latency: max(@worst_latency, later.worst_latency),
  }
}

fn PortTally.followed_by(self, later: PortTally) -> PortTally {
  PortTally {
    dropped: @dropped + later.dropped,
    pauses: @pauses + later.pauses,
    paused_time: @paused_time + later.paused_time,
    reserve: @reserve,
    peak_reserve: max(@peak_reserve, later.peak_reserve),
    lost: @lost + later.lost,
    peak_queue: max(@peak_queue, later.peak_queue),
    worst_latency: max(@worst_latency, later.worst_latency),
  }
}

// The tally has to be of a whole replay, by the end of which every copy is either sent or lost.
pub fn Tally.outcome(self, offered: PacketCounts) -> Outcome {
  claim result.ports.size == @ports.size
    and every at, totals in result.ports { totals.reserve == @ports[at].reserve }

  ports = List.filled_by(@ports.size, at => {
    each = @ports[at]
    PortTotals {
      received: offered.by_source[at],
      dropped: each.dropped,
      pauses: each.pauses,
      paused_time: each.paused_time,
      reserve: each.reserve,
      peak_reserve: each.peak_reserve,
      sent: offered.by_target[at] - each.lost,
      lost: each.lost,
      peak_queue: each.peak_queue,
      worst_latency: each.worst_latency,
    }
  })

  var priorities = [PriorityTotals {}; priority_count]
  for at, PriorityTally { drops, worst_latency } in @priorities {
    priorities[at] = PriorityTotals { packets: offered.with_priority(at), drops, worst_latency }
  }

  Outcome { ports, priorities, usage: @usage }
}
