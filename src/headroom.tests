import ./units { microsecond }

const link = Link { speed: 10_000, delay: 2 * microsecond, max_frame: 1500 }

test "with large cells, the smallest frames need the most room" {
  // A frame of 64 bytes takes 67.2 ns, so 29 fit in the delay. The largest frame takes 6 cells.
  expect cells_to_reserve(link, 256) == 6 + 29 + 6
}

test "with small cells, frames that just spill into a second cell need the most room" {
  // A frame of 81 bytes brings two cells in 80.8 ns. The largest frame takes 19 cells.
  expect cells_to_reserve(link, 80) == 19 + 49 + 19
}

test "the longest and fastest link doesn't overflow the sum" {
  extreme = Link { speed: 10_000_000, delay: units.second, max_frame: 65535 }
  expect cells_to_reserve(extreme, 32) == 2 * 2048 + 3 * units.second / 68
}

test "any frames that can arrive after a pause request fit" (
  sizes: List<FrameBytes>,
  speed: Megabits,
  delay: Delay,
  cell: CellBytes,
) {
  max_frame = sizes.max() else return
  var cells = Int(max_frame).ceil_div(cell), time = 0
  for bytes in sizes {
    if time >= delay { break }
    cells += Int(bytes).ceil_div(cell)
    time += wire_time(bytes, speed)
  }

  expect cells <= cells_to_reserve(Link { speed, delay, max_frame }, cell)
}
