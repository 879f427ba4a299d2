// How many packets the schedule has sent. That's the same under every setting, so no replay has to
// count them.
import ./groups { Groups }
import ./stretch { Burst }
import ./units { priority_count }

pub type PacketCounts {
  pub readonly by_source: List<Int>,
  pub readonly by_target: List<Int>,  // A packet counts for each port that it's bound for.
  above_zero: [Int; priority_count] = [0; priority_count],  // by priority, leaving out priority 0
}

pub fn PacketCounts.new(port_count: Size) -> PacketCounts {
  PacketCounts { by_source: List.filled(port_count, 0), by_target: List.filled(port_count, 0) }
}

// Each packet has to be added twice: here, with the others from its port, and by `add_burst`.
pub fn PacketCounts.add_sources(edit self, counts: [Int]) {
  for source, count in counts { @by_source[source] += count }
}

pub inline fn PacketCounts.add_burst(edit self, burst: Burst, destinations: Groups) {
  priority = burst.first.tag.priority()
  if priority != 0 { @above_zero[priority] += burst.count }
  if edit @by_target.get(burst.first.group) is some(copies) {
    copies += burst.count
  } else {
    for target in destinations.members(burst.first.group) { @by_target[target] += burst.count }
  }
}

pub fn PacketCounts.total(self) -> Int { @by_source.sum() }

// Most packets have priority 0, and working out how many is quicker than counting them.
pub fn PacketCounts.with_priority(self, priority: Int) -> Int {
  if priority == 0 { @total() - @above_zero.sum() } else { @above_zero[priority] }
}
