// How much room a lossless port reserves for what still arrives after it asks for a pause.
import ./units { CellBytes, Delay, FrameBytes, Megabits, cells_for, min_frame_bytes, wire_time }

// `delay` runs from the switch's request until the last moment at which a new frame can begin to
// arrive. So it covers the cable in both directions, and the time that the sender takes to react.
pub data Link { speed: Megabits, delay: Delay, max_frame: FrameBytes }

// Returns room for the frame that causes the pause, for those that arrive within the delay, and for
// a last one that begins just before the delay is over.
pub fn cells_to_reserve(link: Link, cell: CellBytes) -> Int {
  claim is_enough(result, link, cell)

  2 * cells_for(link.max_frame, cell) + cells_within_delay(link, cell)
}

pub spec fn is_enough(reserve: Int, link: Link, cell: CellBytes) -> Bool {
  within_delay = reserve - 2 * cells_for(link.max_frame, cell)
  within_delay >= 0 and covers(within_delay, link, cell, link.max_frame + 1)
}

// Counting bytes isn't enough, since the smallest frames, or those that just spill into another
// cell, take far more room than their size. So this tries a stream of each size.
fn cells_within_delay(link: Link, cell: CellBytes) -> Int {
  claim result >= 0 and covers(result, link, cell, link.max_frame + 1)

  var most = 0
  for size in min_frame_bytes..Int(link.max_frame) + 1 {
    invariant most >= 0 and covers(most, link, cell, size)

    bytes = FrameBytes(size)
    most = max(most, link.delay * cells_for(bytes, cell) / wire_time(bytes, link.speed))
  }

  most
}

// Whatever their sizes, the frames that a sender can deliver while it obeys a pause in time fit in
// the reserve.
pub proof fn reserve_is_enough(
  reserve: Int,
  link: Link,
  cell: CellBytes,
  first: FrameBytes,
  between: [FrameBytes],
  last: FrameBytes,
) {
  require is_enough(reserve, link, cell)
  require first <= link.max_frame, last <= link.max_frame
  require every bytes in between { bytes <= link.max_frame }
  require total_time(between, link.speed) <= link.delay
  claim cells_for(first, cell) + total_cells(between, cell) + cells_for(last, cell) <= reserve

  most = reserve - 2 * cells_for(link.max_frame, cell)
  no_mix_is_denser(most, link, cell, between)
  prove (most + 1) * total_time(between, link.speed) <= (most + 1) * link.delay
}

pub spec fn total_cells(frames: [FrameBytes], cell: CellBytes) -> Int {
  frames.sum(bytes => cells_for(bytes, cell))
}

pub spec fn total_time(frames: [FrameBytes], speed: Megabits) -> Int {
  frames.sum(bytes => wire_time(bytes, speed))
}

// No stream of one size, below `end`, brings `most + 1` cells in the delay.
spec fn covers(most: Int, link: Link, cell: CellBytes, end: Int) -> Bool {
  every bytes: FrameBytes {
    if bytes < end {
      link.delay * cells_for(bytes, cell) < (most + 1) * wire_time(bytes, link.speed)
    }
  }
}

proof fn no_mix_is_denser(most: Int, link: Link, cell: CellBytes, frames: [FrameBytes]) {
  require covers(most, link, cell, link.max_frame + 1)
  require every bytes in frames { bytes <= link.max_frame }
  claim link.delay * total_cells(frames, cell) + frames.size
    <= (most + 1) * total_time(frames, link.speed)

  if frames.last() is some(bytes) {
    before = frames[..frames.size - 1]
    no_mix_is_denser(most, link, cell, before)
  }
}
