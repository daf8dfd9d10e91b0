// Decides how much of each component one reversal gives back.

part proofs/proportion, proofs/reversing

import ./amount {
  Amount, add_up, charge_names, is_canceled, is_part_of, is_share, is_within, named_charges_add_up,
}
import ./apportion {
  Component, Sides, are_all_given, are_within, can_keep_up, follows, give_gross, give_net, minimum,
  offset_gross, offset_net, share_of, still_keep_up, sum_is_bounded,
}
import ./distributing { distributed }
import ./problem { Problem }
import ./signs {
  Signs, is_rounded_down_for_cash, is_under_twice_its_gross, signs_of, subtotals_have_one_sign,
  totals_are_within_gross,
}
import ./subtotal { Figure }

// Exactly `units` of `figure`, which is about `numerator / denominator` of what's left.
internal data Portion { figure: Figure, units: Int, numerator: Int, denominator: Int }
  where 0 < numerator <= denominator

// Its units are less than one from that fraction of what's `left`, and exactly that for the net. If
// they're all that's left, the fraction leaves less than a unit of anything under twice the gross.
internal spec fn Portion.fits(self, left: Amount) -> Bool {
  (@units * @denominator - left.figure(@figure) * @numerator).abs() < @denominator
    and (@figure == :gross or @units * @denominator == left.net * @numerator)
    and (@units != left.figure(@figure)
      or (2 * left.gross.abs() - 1) * (@denominator - @numerator) < @denominator)
}

// Takes `portion` off what's left of `original`, and returns the reversal.
internal fn take_off(edit left: Amount, original: Amount, portion: Portion) -> Amount {
  proved require is_part_of(left, original)
  proved require portion.fits(left)
  claim result.figure(portion.figure) == -portion.units and add_up(old left, result, left)
  claim is_part_of(left, old left)
  claim if portion.numerator == portion.denominator { is_canceled(left) }
  claim if goes_by_what_is_left(old left, original) {
    is_share(result, old left, -portion.numerator, portion.denominator)
  }

  claim if is_on_track(old left, original) { is_on_track(left, original) }
  claim if ends_with_its_gross(old left, original) { ends_with_its_gross(left, original) }

  signs = signs_of(original)
  is_last = portion.units == left.figure(portion.figure)
  {
    reversal = match method_for(signs, is_first: left == original, is_last) {
      :everything => everything(left, portion)
      :share_of_what_is_left => share_of_what_is_left(left, portion)
      :share_of_original => share_of_original(left, original, signs, portion)
    }

    left = left.plus(reversal)
    reversal
  } catch _ {
    panic("no part of an amount is larger than the whole")
  }
}

type Method = everything | share_of_what_is_left | share_of_original

// A reversal `is_last` if it takes all that's left of its figure.
table method_for(signs: Signs, is_first: Bool, is_last: Bool) -> Method {
  // Even a first share of such a bill could leave some net, and as much of a cash difference.
  :rounded_down_for_cash              | _     | true => :everything
  // There's no earlier rounding to make up for.
  _                                   | true  | _    => :share_of_what_is_left
  // The gross may be next to nothing, so it can't say how much of the original should be back.
  :exchange                           | _     | _    => :share_of_what_is_left
  :one_sign or :rounded_down_for_cash | false | _    => :share_of_original
}

// Returns the reversal of all that's left.
fn everything(left: Amount, portion: Portion) -> Amount {
  proved require portion.fits(left) and portion.units == left.figure(portion.figure)
  claim undoes(result, left)

  // If too little would be left of each component to make a unit, all of it is still a fair share.
  claim if is_under_twice_its_gross(left) {
    is_share(result, left, -portion.numerator, portion.denominator)
  }

  left.negated()
}

// Returns the reversal that's the portion's plain share of what's left.
fn share_of_what_is_left(left: Amount, portion: Portion) -> Amount fails Problem {
  proved require portion.fits(left)
  claim if succeeds {
    result.figure(portion.figure) == -portion.units
      and is_share(result, left, -portion.numerator, portion.denominator)
      and is_good_start(result, left, portion)
  }

  share =
    left.times_ratio_giving(-portion.numerator, portion.denominator, portion.figure, -portion.units)
  proof share_is_good_start(share, left, portion)
  share
}

// Returns the reversal of `units` that keeps each component near its share of the original. A
// credit is worked out as the sale that it mirrors.
fn share_of_original(left: Amount, original: Amount, signs: Signs, portion: Portion) -> Amount
    fails Problem {
  proved require signs != :exchange and is_part_of(left, original)
  proved require if signs == :one_sign { totals_are_within_gross(original) }
  proved require is_within(portion.units, left.figure(portion.figure))
  claim if succeeds {
    undoes_part_of(result, left) and result.figure(portion.figure) == -portion.units
  }

  claim if succeeds and signs == :one_sign {
    stays_on_track(result, original, left)
      and (portion.units != left.figure(portion.figure) or undoes(result, left))
  }

  claim if succeeds and signs != :one_sign and left.gross != 0 { result.gross != -left.gross }

  units = portion.units.abs()
  (names, before) = sides_of(original, left)
  proof positive_side_is_all(before, names, original, left)
  after = match (signs, portion.figure) {
    (:one_sign, :net) => Sides { ..before, positive: give_net(before.positive, units) }
    (:one_sign, :gross) => Sides { ..before, positive: give_gross(before.positive, units) }
    (_, :net) => offset_net(before, units)
    (_, :gross) => offset_gross(before, units)
  }

  given = before.moves_to(after)
  subtotals = distributed(original.subtotals, left.subtotals, given[0], names, given[1..])
  sale = Amount.of(original.fixed, subtotals)
  reversal = if original.gross < 0 { sale } else { sale.negated() }
  proof moves_undo_part(reversal, original, left, names, before, after)
  prove if signs == :one_sign {
    stays_on_track(reversal, original, left)
      and (not are_all_given(after.positive) or undoes(reversal, left))
  } by {
    moves_stay_on_track(reversal, original, left, names, before, after)
  }

  reversal
}

// Returns the names of the charges, and a component for the net and then for each of those.
fn sides_of(original: Amount, left: Amount) -> (List<Text>, Sides) {
  proved require is_part_of(left, original)
  claim lists_charges(result.0, original) and stand_for(result.1, result.0, original, left)

  sign = if original.gross < 0 { -1 } else { 1 }
  charged = original.charges()
  charges_left = left.charges()
  names = charged.keys()
  wholes = [sign * original.net] + names.map(name => sign * charged[name])
  lefts = [sign * left.net] + names.map(name => sign * charges_left[name])
  prove lists_charges(names, original) and lists_charges(names, left)
  proof figures_add_up(wholes, names, original, original)
  proof figures_add_up(lefts, names, left, original)
  (names, Sides.new(wholes, lefts))
}
