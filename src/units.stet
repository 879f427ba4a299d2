// The quantities that describe a switch, with their ranges and how they're written.
import big { Nat }

// Simulated time is counted in picoseconds, since a byte takes only 10 of them at 800 Gbit/s.
pub const nanosecond = 1000
pub const microsecond = 1000 * nanosecond
pub const millisecond = 1000 * microsecond
pub const second = 1000 * millisecond

// A replay has to end a little short of where picoseconds overflow.
pub const max_replay_days = 100
pub const end_of_time = max_replay_days * 24 * 3600 * second

// Ethernet pads shorter frames to this size.
pub const min_frame_bytes = 64

// The preamble and the gap between frames take time on the cable, but no room in the switch.
const framing_bytes = 20

pub type FrameBytes = u16 where it >= min_frame_bytes
pub type CellBytes = Int where 32 <= it <= 1 << 16
pub type PoolBytes = Int where 1 <= it <= 1 << 32
pub type Megabits = Int where 1 <= it <= 10_000_000  // per second
pub type Delay = Int where 0 <= it <= second
pub type WireTime = Int where 0 <= it < second

pub const priority_count = 8
pub type Priority = u8 where it < priority_count

// As many as the largest pool or the largest frame has, with the smallest cells.
pub type Cells = Int where 0 <= it <= 1 << 27
pub type FrameCells = Int where 1 <= it <= 1 << 11

pub fn cells_for(bytes: FrameBytes, cell: CellBytes) -> FrameCells {
  // The frame fits, and wouldn't fit in fewer.
  claim (result - 1) * cell < bytes <= result * cell

  Int(bytes).ceil_div(cell)
}

// Returns how long a frame keeps a link busy, rounded up to a picosecond.
pub fn wire_time(bytes: FrameBytes, speed: Megabits) -> Int {
  claim 0 < result < second
  claim (result - 1) * speed < (bytes + 20) * 8_000_000 <= result * speed

  ((Int(bytes) + framing_bytes) * 8 * microsecond).ceil_div(speed)
}

// The picoseconds that a byte takes on a link, for working out wire times without dividing.
pub type ByteTime {
  whole: Int where 0 <= it <= 8 * microsecond,
  fraction: Int where 0 <= it < one,
  pub readonly speed: ProofOnly<Megabits>,
}
  claim 0 <= 8 * microsecond * one - (@whole * one + @fraction) * @speed < @speed

// A fraction is rounded down by less than 1 / `one`. Over the largest frame that adds up to less
// than 1 / `speed`, which is the least by which a true time can pass a whole picosecond.
const fraction_bits = 41
const one = 1 << fraction_bits

pub fn ByteTime.new(speed: Megabits) -> ByteTime {
  claim result.speed == speed

  fraction = i128(8 * microsecond % speed) * one / i128(speed)
  ByteTime { whole: 8 * microsecond / speed, fraction: Int(fraction), speed: proof_only(speed) }
}

pub inline fn ByteTime.wire_time(self, bytes: FrameBytes) -> WireTime {
  claim result == wire_time(bytes, @speed)

  count = Int(bytes) + framing_bytes
  time = count * @whole + ((count * @fraction + one - 1) >> fraction_bits)

  // The time rounds up `scaled`, which is too close to the exact time to round any other way.
  proof {
    scaled = count * (@whole * one + @fraction)
    exact = count * 8 * microsecond
    prove (time - 1) * one < scaled <= time * one
    prove (exact - 1) * one < scaled * @speed <= exact * one
    prove (time - 1) * @speed < exact <= time * @speed
  }

  time
}

const byte_units: [(Str, Int); 4] = [("G", 1 << 30), ("M", 1 << 20), ("K", 1 << 10), ("", 1)]

// Reads a size such as 256, 64K or 1.5M.
pub fn parse_bytes(text: Str) -> Int? { parse_quantity(text, byte_units) }

// Reads the size of a pool, or of a part of one.
pub fn parse_pool_bytes(text: Str) -> PoolBytes? { PoolBytes.of(try parse_bytes(text)) }

// Reads a speed such as 100M or 2.5G.
pub fn parse_speed(text: Str) -> Megabits? {
  Megabits.of(try parse_quantity(text, [("M", 1), ("G", 1000)]))
}

// Reads a time such as 800ns or 1.5us.
pub fn parse_delay(text: Str) -> Delay? {
  suffixes = [("ns", nanosecond), ("us", microsecond), ("ms", millisecond), ("s", second)]
  Delay.of(try parse_quantity(text, suffixes))
}

// Reads a decimal number, and multiplies it by the worth of the first suffix that it has. Returns
// none unless that gives a whole number.
pub fn parse_quantity(text: Str, suffixes: [(Str, Int)]) -> Int? {
  for (suffix, worth) in suffixes {
    digits = text.strip_suffix(suffix) else continue
    (numerator, denominator) = try parse_decimal(digits)
    return exact_quotient(numerator.mul(Nat.from_u64(u64(worth))), denominator)
  }

  none
}

// Reads a number such as 2, .5 or 1.5e-3 as a numerator and a denominator, however many places it
// has. Returns none if it's negative.
pub fn parse_decimal(text: Str) -> (Nat, Nat)? {
  lowered = text.lower_ascii()
  (number, power) = lowered.cut('e')
  exponent = try (power else "0").to_int()
  if without_sign(power else "0").size > 3 { return none }

  (whole, rest) = without_sign(number).cut('.')
  fraction = rest else ""
  digits = try parse_whole(whole + fraction)
  if number.starts_with("-") and not digits.is_zero() { return none }

  ten = Nat.from_u64(10)
  (digits.mul(ten.pow(max(exponent, 0))), ten.pow(fraction.size + max(-exponent, 0)))
}

fn without_sign(text: Str) -> Str { text.strip_prefix("-") else text.trim_prefix("+") }

pub fn parse_whole(digits: Str) -> Nat? { Nat.parse_decimal(digits, max_digits: digits.size) }

// Returns none unless it's a whole number that fits in an Int.
pub fn exact_quotient(dividend: Nat, divisor: Nat) -> Int? {
  division = try dividend.div_rem(divisor)
  if division.remainder.is_zero() { Int.of(try division.quotient.to_u64()) } else { none }
}

// Writes a size in the largest unit that it reaches, to one decimal place unless it's whole.
pub fn bytes_text(bytes: Int) -> Text {
  for (suffix, worth) in byte_units {
    if bytes >= worth { return "{rounded(bytes, worth)}{suffix}" }
  }

  "0"
}

// Writes a size with no rounding, so that two settings never look the same.
pub fn exact_bytes_text(bytes: PoolBytes) -> Text {
  (suffix, worth) = byte_units.first_where(unit => bytes % unit.1 == 0) else panic("1 divides it")
  "{bytes / worth}{suffix}"
}

type Hundredths = Decimal(2)

// Writes a size with no rounding, since a switch may be set from it. It's in the largest unit that
// it reaches and that needs at most two decimal places.
pub fn reserve_text(bytes: Int) -> Text {
  (suffix, worth) =
    byte_units.first_where(unit => bytes >= unit.1 and 100 * bytes % unit.1 == 0) else return "0"
  "{Hundredths.units(100 * bytes / worth).text().without_trailing_zeros()}{suffix}"
}

pub fn time_text(time: Int) -> Text {
  for (suffix, worth) in [("s", second), ("ms", millisecond), ("us", microsecond)] {
    if time >= worth { return "{rounded(time, worth)}{suffix}" }
  }

  if time == 0 { "0" } else { "{rounded(time, nanosecond)}ns" }
}

fn rounded(amount: Int, unit: Int) -> Text {
  if amount % unit == 0 { "{amount / unit}" } else { (F64(amount) / F64(unit)).to_fixed(1) }
}
