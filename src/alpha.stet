// The setting that makes a limit move with the free space.
import big { Nat }
import ./parsing { exact_quotient, parse_decimal, parse_whole }
import ./units { Cells, FrameCells }

type Term = Int where 1 <= it <= 1_000_000

// A queue may hold alpha times as many cells as are free. It's a fraction, so that a packet that
// just reaches the limit isn't at the mercy of rounding.
pub data Alpha { numerator: Term, denominator: Term }

// Whether a holder of `held` cells may take `more`, at a moment when `free` cells are free.
pub inline fn Alpha.allows(self, held: u32, more: FrameCells, free: Cells) -> Bool {
  claim result == (more <= free and held + more <= @numerator * free / @denominator)

  more <= free and (held + more) * @denominator <= @numerator * free
}

pub spec fn Alpha.is_at_most(self, other: Alpha) -> Bool {
  @numerator * other.denominator <= other.numerator * @denominator
}

pub Alpha is Shown {
  fn text(self) -> Text {
    if @denominator == 1 { "{@numerator}" } else { "{@numerator}/{@denominator}" }
  }
}

pub Alpha is FromText {
  misfit = "must be a positive number, such as 2, 0.5 or 1/8, whose numerator and denominator in "
    + "lowest terms are from 1 to 1,000,000"

  fn read(text: Str) -> Alpha? {
    if text.cut('/') is (above, some(below)) {
      return in_lowest_terms(try parse_whole(above), try parse_whole(below))
    }

    (numerator, denominator) = try parse_decimal(text)
    in_lowest_terms(numerator, denominator)
  }
}

fn in_lowest_terms(numerator: Nat, denominator: Nat) -> Alpha? {
  common = numerator.gcd(denominator)
  Alpha {
    numerator: try Term.of(try exact_quotient(numerator, common)),
    denominator: try Term.of(try exact_quotient(denominator, common)),
  }
}
