// What a replay measures.
import ./units { priority_count }

// Times are in picoseconds, and amounts of memory are in cells.
pub data PortTotals {
  // These are about the packets that arrive on the port.
  received: Int = 0,
  dropped: Int = 0,
  pauses: Int = 0,
  paused_time: Int = 0,
  reserve: Int = 0,
  peak_reserve: Int = 0,

  // These are about the copies that are bound for it.
  sent: Int = 0,
  lost: Int = 0,
  peak_queue: Int = 0,
  worst_latency: Int = 0,  // from when the sender had a packet ready, until its last bit left
}

// The latency is the worst of any copy that was delivered.
pub data PriorityTotals { packets: Int = 0, drops: Int = 0, worst_latency: Int = 0 }

// How the pool was used. Waste is the unfilled part of each packet's last cell.
pub data Usage {
  peak_cells: Int = 0,
  peak_wasted_bytes: Int = 0,

  // These add up every packet that was admitted.
  stored_bytes: Int = 0,
  wasted_bytes: Int = 0,
}

// All the space that packets took.
pub fn Usage.taken_bytes(self) -> Int { @stored_bytes + @wasted_bytes }

pub fn Usage.waste_share(self) -> F64 {
  if @wasted_bytes == 0 { 0.0 } else { F64(@wasted_bytes) / F64(@taken_bytes()) }
}

pub data Outcome {
  ports: List<PortTotals>,
  priorities: [PriorityTotals; priority_count],
  usage: Usage,
}

pub fn Outcome.packets(self) -> Int { @ports.sum(totals => totals.received) }
pub fn Outcome.drops(self) -> Int { @ports.sum(totals => totals.dropped) }
pub fn Outcome.pauses(self) -> Int { @ports.sum(totals => totals.pauses) }

pub fn Outcome.worst_latency(self) -> Int {
  @ports.map(totals => totals.worst_latency).max() else 0
}

pub fn Outcome.reserved_cells(self) -> Int { @ports.sum(totals => totals.reserve) }

// Joins the outcomes of two parts of a replay.
pub fn Outcome.followed_by(self, later: Outcome) -> Outcome {
  ports = List.filled_by(@ports.size, at => @ports[at].followed_by(later.ports[at]))
  usage = Usage {
    peak_cells: max(@usage.peak_cells, later.usage.peak_cells),
    peak_wasted_bytes: max(@usage.peak_wasted_bytes, later.usage.peak_wasted_bytes),
    stored_bytes: @usage.stored_bytes + later.usage.stored_bytes,
    wasted_bytes: @usage.wasted_bytes + later.usage.wasted_bytes,
  }

  var priorities = @priorities
  for at, edit totals in priorities { totals = totals.followed_by(later.priorities[at]) }
  Outcome { ports, priorities, usage }
}

fn PriorityTotals.followed_by(self, later: PriorityTotals) -> PriorityTotals {
  PriorityTotals {
    packets: @packets + later.packets,
    drops: @drops + later.drops,
    worst_latency: max(@worst_latency, later.worst_latency),
  }
}

fn PortTotals.followed_by(self, later: PortTotals) -> PortTotals {
  PortTotals {
    received: @received + later.received,
    dropped: @dropped + later.dropped,
    pauses: @pauses + later.pauses,
    paused_time: @paused_time + later.paused_time,
    reserve: @reserve,
    peak_reserve: max(@peak_reserve, later.peak_reserve),
    sent: @sent + later.sent,
    lost: @lost + later.lost,
    peak_queue: max(@peak_queue, later.peak_queue),
    worst_latency: max(@worst_latency, later.worst_latency),
  }
}
