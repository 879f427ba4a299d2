// How much room a lossless port reserves for what still arrives after it asks for a pause.
import ./units { CellBytes, Delay, FrameBytes, Megabits, cells_for, min_frame_bytes, wire_time }

// `delay` runs from the switch's request until the last moment at which a new frame can begin to
// arrive. So it covers the cable in both directions, and the time that the sender takes to react.
pub data Link { speed: Megabits, delay: Delay, max_frame: FrameBytes }

// Returns room for the frame that causes the pause, for those that arrive within the delay, and for
// a last one that begins just before the delay is over.
pub fn cells_to_reserve(link: Link, cell: CellBytes) -> Int {
  2 * cells_for(link.max_frame, cell) + cells_within_delay(link, cell)
}

// Counting bytes isn't enough, since the smallest frames, or those that just spill into another
// cell, take far more room than their size. So this tries a stream of each size.
fn cells_within_delay(link: Link, cell: CellBytes) -> Int {
  var most = 0
  for size in min_frame_bytes..Int(link.max_frame) + 1 {
    bytes = FrameBytes(size)
    most = max(most, link.delay * cells_for(bytes, cell) / wire_time(bytes, link.speed))
  }

  most
}
