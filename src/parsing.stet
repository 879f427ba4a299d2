// Reads decimal numbers, and quantities with their units. Nothing is rounded.
import big { Nat }
import ./units { Delay, Megabits, PoolBytes, byte_units, speed_units, time_units }

// Reads a size such as 256, 64K or 1.5M.
pub fn parse_bytes(text: Str) -> Int? { parse_quantity(text, byte_units) }

// Reads the size of a pool, or of a part of one.
pub fn parse_pool_bytes(text: Str) -> PoolBytes? { PoolBytes.of(try parse_bytes(text)) }

// Reads a speed such as 100M or 2.5G.
pub fn parse_speed(text: Str) -> Megabits? { Megabits.of(try parse_quantity(text, speed_units)) }

// Reads a time such as 800ns or 1.5us.
pub fn parse_delay(text: Str) -> Delay? { Delay.of(try parse_quantity(text, time_units)) }

// Reads a decimal number, and multiplies it by the worth of the longest suffix that it has. Returns
// none unless that gives a whole number.
fn parse_quantity(text: Str, suffixes: [(Str, Int)]) -> Int? {
  (suffix, worth) = try suffixes.filter(unit => text.ends_with(unit.0)).max_by(unit => unit.0.size)
  (numerator, denominator) = try parse_decimal(text.trim_suffix(suffix))
  exact_quotient(numerator.mul(Nat.from_u64(u64(worth))), denominator)
}

// A power of ten is worked out in full, so a word as short as 1e999999999 would take a billion
// digits. Three digits already reach far beyond the range of every quantity.
const max_exponent_digits = 3

// Reads a number such as 2, .5 or 1.5e-3 as a numerator and a denominator, however many places it
// has. Returns none if it's negative, or its exponent is too long.
pub fn parse_decimal(text: Str) -> (Nat, Nat)? {
  lowered = text.lower_ascii()
  (number, power) = lowered.cut('e')
  exponent = try (power else "0").to_int()
  if without_sign(power else "0").size > max_exponent_digits { return none }

  (whole, rest) = without_sign(number).cut('.')
  fraction = rest else ""
  digits = try parse_whole(whole + fraction)
  if number.starts_with("-") and not digits.is_zero() { return none }

  ten = Nat.from_u64(10)
  (digits.mul(ten.pow(max(exponent, 0))), ten.pow(fraction.size + max(-exponent, 0)))
}

fn without_sign(text: Str) -> Str { text.strip_prefix("-") else text.trim_prefix("+") }

pub fn parse_whole(digits: Str) -> Nat? { Nat.parse_decimal(digits, max_digits: digits.size) }

// Returns none unless it's a whole number that fits in an Int.
pub fn exact_quotient(dividend: Nat, divisor: Nat) -> Int? {
  division = try dividend.div_rem(divisor)
  if division.remainder.is_zero() { Int.of(try division.quotient.to_u64()) } else { none }
}
