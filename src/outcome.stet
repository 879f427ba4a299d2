// The results of a whole replay.
import ./units { priority_count }

// Times are in picoseconds, and amounts of memory are in cells.
pub data PortTotals {
  // These are about the packets that arrive on the port.
  received: Int = 0,
  dropped: Int = 0,
  pauses: Int = 0,
  paused_time: Int = 0,
  reserve: Int = 0,
  peak_reserve: Int = 0,

  // These are about the copies that are bound for it.
  sent: Int = 0,
  lost: Int = 0,
  peak_queue: Int = 0,
  worst_latency: Int = 0,  // from when the sender had a packet ready, until its last bit left
}

// The latency is the worst of any copy that was delivered.
pub data PriorityTotals { packets: Int = 0, drops: Int = 0, worst_latency: Int = 0 }

// How the pool was used. Waste is the unfilled part of each packet's last cell.
pub data Usage {
  peak_cells: Int = 0,
  peak_wasted_bytes: Int = 0,

  // These add up every packet that was admitted.
  stored_bytes: Int = 0,
  wasted_bytes: Int = 0,
}

// All the space that packets took.
pub fn Usage.taken_bytes(self) -> Int { @stored_bytes + @wasted_bytes }

pub fn Usage.waste_share(self) -> F64 {
  if @wasted_bytes == 0 { 0.0 } else { F64(@wasted_bytes) / F64(@taken_bytes()) }
}

pub data Outcome {
  ports: List<PortTotals>,
  priorities: [PriorityTotals; priority_count],
  usage: Usage,
}

pub fn Outcome.packets(self) -> Int { @ports.sum(totals => totals.received) }
pub fn Outcome.drops(self) -> Int { @ports.sum(totals => totals.dropped) }
pub fn Outcome.pauses(self) -> Int { @ports.sum(totals => totals.pauses) }

pub fn Outcome.worst_latency(self) -> Int {
  @ports.map(totals => totals.worst_latency).max() else 0
}

pub fn Outcome.reserved_cells(self) -> Int { @ports.sum(totals => totals.reserve) }
