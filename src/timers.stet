// A fixed set of timers, kept as a tournament: each node holds the earlier of its two children.
// Setting one takes a single pass from its leaf to the root.
import ./units { no_time }

// This is `no_time` for a timer that isn't set.
pub type Deadline = Int where it >= 0
pub data Timer { time: Deadline, id: Int }

// The root is node 1, the children of node n are 2n and 2n + 1, and the second half are the leaves.
pub type Timers { nodes: List<Timer> }

pub fn Timers.new(count: Size) -> Timers {
  var leaves = 1
  while leaves < count { leaves *= 2 }
  Timers { nodes: List.filled(2 * leaves, Timer { time: no_time, id: 0 }) }
}

// Returns the earliest timer that's set. The lowest id wins a tie.
pub fn Timers.earliest(self) -> Timer? {
  if @nodes[1].time == no_time { none } else { @nodes[1] }
}

pub fn Timers.set(edit self, id: Int, time: Deadline) {
  var at = @nodes.size / 2 + id, winner = Timer { time, id }
  while at > 1 {
    @nodes[at] = winner
    rival = @nodes[at ^ 1]

    // At an odd node the rival is on the left, so it also wins a tie.
    if rival.time - (at & 1) < winner.time { winner = rival }
    at >>= 1
  }

  @nodes[1] = winner
}

pub fn Timers.clear(edit self, id: Int) { @set(id, no_time) }
