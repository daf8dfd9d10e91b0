// Rounds exact figures to minor units, one by one or as a total.

import ./charge { Percent, Percentage }
import ./fraction { Fraction }
import ./problem { Problem }
import ./subtotal { narrow }

internal fn to_units(exact: Fraction, rounding: Round) -> Int fails Problem {
  exact.rounded(mirrored(rounding)) else fail :too_large
}

// A credit has to cancel the sale of the same size, so it's rounded as that sale's mirror image.
fn mirrored(rounding: Round) -> Round {
  match rounding {
    :floor => :down
    :ceiling => :up
    :up | :down | :half_up | :half_down | :half_even => rounding
  }
}

// Rounds a charge just once, however many schedules have it. Two charges are the same one if they
// share a name, a rate and a way of rounding.
internal type RunningTotals { exact: Map<(Text, Percent, Round), Fraction> }

internal fn RunningTotals.new() -> RunningTotals { RunningTotals { exact: Map() } }

// Adds to a charge's exact total, and returns how far that moves its rounded total.
internal fn RunningTotals.add(edit self, name: Str, percentage: Percentage, exact: Fraction) -> Int
    fails Problem {
  rounding = mirrored(percentage.rounding)
  edit total = @exact.get_or_insert((name, percentage.rate, rounding), Fraction.whole(0))
  before = to_units(total, rounding)
  total = total.plus(exact)
  narrow(i128(to_units(total, rounding)) - before)
}
