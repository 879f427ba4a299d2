// The quantities that describe a switch, with their ranges, their units and their arithmetic.

// Simulated time is counted in picoseconds, since a byte takes only 10 of them at 800 Gbit/s.
pub const nanosecond = 1000
pub const microsecond = 1000 * nanosecond
pub const millisecond = 1000 * microsecond
pub const second = 1000 * millisecond

// A replay has to end a little short of where picoseconds overflow.
pub const max_replay_days = 100
pub const end_of_time = max_replay_days * 24 * 3600 * second

// This stands for "never", and is later than any real time.
pub const no_time = Int.max_value()
pub type Time = Int where it < no_time

// Ethernet pads shorter frames to this size.
pub const min_frame_bytes = 64

// The preamble and the gap between frames take time on the cable, but no room in the switch.
const framing_bytes = 20

pub type FrameBytes = u16 where it >= min_frame_bytes
pub type CellBytes = Int where 32 <= it <= 1 << 16
pub type PoolBytes = Int where 1 <= it <= 1 << 32
pub type Megabits = Int where 1 <= it <= 10_000_000  // per second
pub type Delay = Int where 0 <= it <= second
pub type WireTime = Int where 0 <= it < second

pub const priority_count = 8
pub type Priority = u8 where it < priority_count

// As many as the largest pool or the largest frame has, with the smallest cells.
pub type Cells = Int where 0 <= it <= 1 << 27
pub type FrameCells = Int where 1 <= it <= 1 << 11

pub fn cells_for(bytes: FrameBytes, cell: CellBytes) -> FrameCells {
  // The frame fits, and wouldn't fit in fewer.
  claim (result - 1) * cell < bytes <= result * cell

  Int(bytes).ceil_div(cell)
}

// Returns how long a frame keeps a link busy, rounded up to a picosecond.
pub fn wire_time(bytes: FrameBytes, speed: Megabits) -> Int {
  claim 0 < result < second
  claim (result - 1) * speed < (bytes + 20) * 8_000_000 <= result * speed

  ((Int(bytes) + framing_bytes) * 8 * microsecond).ceil_div(speed)
}

// The picoseconds that a byte takes on a link, for working out wire times without dividing.
pub type ByteTime {
  whole: Int where 0 <= it <= 8 * microsecond,
  fraction: Int where 0 <= it < one,
  pub readonly speed: ProofOnly<Megabits>,
}
  claim 0 <= 8 * microsecond * one - (@whole * one + @fraction) * @speed < @speed

// A fraction is rounded down by less than 1 / `one`. Over the largest frame that adds up to less
// than 1 / `speed`, which is the least by which a true time can pass a whole picosecond.
const fraction_bits = 41
const one = 1 << fraction_bits

pub fn ByteTime.new(speed: Megabits) -> ByteTime {
  claim result.speed == speed

  fraction = i128(8 * microsecond % speed) * one / i128(speed)
  ByteTime { whole: 8 * microsecond / speed, fraction: Int(fraction), speed: proof_only(speed) }
}

pub inline fn ByteTime.wire_time(self, bytes: FrameBytes) -> WireTime {
  claim result == wire_time(bytes, @speed)

  count = Int(bytes) + framing_bytes
  time = count * @whole + ((count * @fraction + one - 1) >> fraction_bits)

  // The time rounds up `scaled`, which is too close to the exact time to round any other way.
  proof {
    scaled = count * (@whole * one + @fraction)
    exact = count * 8 * microsecond
    prove (time - 1) * one < scaled <= time * one
    prove (exact - 1) * one < scaled * @speed <= exact * one
    prove (time - 1) * @speed < exact <= time * @speed
  }

  time
}

// Each unit's suffix and worth, largest first.
pub const byte_units: [(Str, Int); 4] = [("G", 1 << 30), ("M", 1 << 20), ("K", 1 << 10), ("", 1)]
pub const speed_units: [(Str, Int); 2] = [("G", 1000), ("M", 1)]

pub const time_units: [(Str, Int); 4] = [
  ("s", second),
  ("ms", millisecond),
  ("us", microsecond),
  ("ns", nanosecond),
]
