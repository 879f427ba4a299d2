// Writes sizes and times with their units.
import ./units { Delay, PoolBytes, byte_units, nanosecond, time_units }

// Writes a size in the largest unit that it reaches, to one decimal place unless it's whole.
pub fn rounded_size(bytes: Int) -> Text { rounded(bytes, byte_units) }

pub fn rounded_time(time: Int) -> Text { rounded(time, time_units) }

fn rounded(amount: Int, suffixes: [(Str, Int)]) -> Text {
  if amount == 0 { return "0" }
  (suffix, worth) = suffixes.first_where(unit => amount >= unit.1) else suffixes[suffixes.size - 1]
  if amount % worth == 0 { return "{amount / worth}{suffix}" }
  "{(F64(amount) / F64(worth)).to_fixed(1)}{suffix}"
}

// Writes a size exactly and with no decimal places, as in 1280K. It's for settings, no two of which
// may look the same.
pub fn size_in_whole_units(bytes: PoolBytes) -> Text { in_whole_units(bytes, byte_units) }

pub fn time_in_whole_units(time: Delay) -> Text {
  require time % nanosecond == 0

  in_whole_units(time, time_units)
}

fn in_whole_units(amount: Int, suffixes: [(Str, Int)]) -> Text {
  (suffix, worth) =
    suffixes.first_where(unit => amount % unit.1 == 0) else panic("the smallest unit divides it")
  "{amount / worth}{suffix}"
}

type Hundredths = Decimal(2)

// Writes a size exactly, in the largest unit that it reaches and that needs at most two decimal
// places, as in 1.25M. It's for reserves, since a switch may be set from one.
pub fn size_in_hundredths(bytes: Int) -> Text {
  (suffix, worth) =
    byte_units.first_where(unit => bytes >= unit.1 and 100 * bytes % unit.1 == 0) else return "0"
  "{Hundredths.units(100 * bytes / worth).text().without_trailing_zeros()}{suffix}"
}
