// Rounds exact figures to minor units, one by one or as a total.

import big
import ./charge { Percent, Percentage }
import ./fraction { Fraction }
import ./problem { Problem }
import ./subtotal { narrow }

internal fn to_units(exact: Fraction, rounding: Round) -> Int fails Problem {
  claim if succeeds { is_rounded(result, exact.top(), exact.bottom(), rounding) }

  exact.rounded(mirrored(rounding)) else fail :too_large
}

// Multiplies by a fraction from 0 to 1, and rounds to a whole unit.
internal fn fraction_of(
  units: Int,
  numerator: Int,
  denominator: Int,
  rounding: Round = :half_up,
) -> Int {
  units.mul_div(numerator, denominator, rounding) else panic("a fraction fits if its whole does")
}

internal fn to_multiple(units: Int, step: Int, rounding: Round) -> Int fails Problem {
  require step >= 1
  claim if succeeds { result % step == 0 and (result - units).abs() < step }
  claim if succeeds { is_rounded(result / step, units, step, rounding) }

  steps = fraction_of(units, 1, step, mirrored(rounding))
  narrow(i128(steps) * step)
}

// Whether `units` is `rate` percent of `base`, to all of the rate's six decimal places.
pub spec fn is_percent_of(units: Int, base: Int, rate: Percent, rounding: Round) -> Bool {
  is_rounded(units, base * rate.units, 100_000_000, rounding)
}

pub spec fn is_rounded(units: Int, dividend: Int, divisor: Int, rounding: Round) -> Bool {
  big.is_rounded_quotient(
    if dividend < 0 { -units } else { units },
    dividend.abs(),
    divisor,
    rounding,
  )
}

// A credit has to cancel the sale of the same size, so it's rounded as that sale's mirror image.
fn mirrored(rounding: Round) -> Round {
  match rounding {
    :floor => :down
    :ceiling => :up
    :up | :down | :half_up | :half_down | :half_even => rounding
  }
}

// Rounds a charge just once, however many schedules have it. Two charges are the same one if they
// share a name, a rate and a way of rounding.
internal type RunningTotals { exact: Map<(Text, Percent, Round), Fraction> }

internal fn RunningTotals.new() -> RunningTotals { RunningTotals { exact: Map() } }

// Adds to a charge's exact total, and returns how far that moves its rounded total.
internal fn RunningTotals.add(edit self, name: Str, percentage: Percentage, exact: Fraction) -> Int
    fails Problem {
  rounding = mirrored(percentage.rounding)
  edit total = @exact.get_or_insert((name, percentage.rate, rounding), Fraction.whole(0))
  before = to_units(total, rounding)
  total = total.plus(exact)
  narrow(i128(to_units(total, rounding)) - before)
}
