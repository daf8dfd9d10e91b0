// Decides how much of each component one reversal gives back.

part proofs/proportion, proofs/reversing

import ./amount {
  Amount, add_up, charge_names, is_canceled, is_part_of, is_share, is_within, named_charges_add_up,
}
import ./apportion {
  Component, Sides, are_all_given, are_within, can_keep_up, follows, give_gross, give_net, minimum,
  offset_gross, offset_net, share_of, still_keep_up, sum_is_bounded,
}
import ./problem { Problem }
import ./signs {
  Signs, is_rounded_down_for_cash, is_under_twice_its_gross, signs_of, subtotals_have_one_sign,
  totals_are_within_gross,
}
import ./subtotal { Figure }

// Exactly `units` of `figure`, which is about `part / whole` of what's left.
internal data Portion { figure: Figure, units: Int, part: Int, whole: Int } where 0 < part <= whole

// Its units are less than one from that fraction of what's `left`, and exactly that for the net. If
// they're all that's left, the fraction leaves less than a unit of anything under twice the gross.
internal spec fn Portion.fits(self, left: Amount) -> Bool {
  (@units * @whole - left.figure(@figure) * @part).abs() < @whole
    and (@figure == :gross or @units * @whole == left.net * @part)
    and (@units != left.figure(@figure) or (2 * left.gross.abs() - 1) * (@whole - @part) < @whole)
}

// Takes `portion` off what's left of `original`, and returns the reversal.
internal fn take_off(edit left: Amount, original: Amount, portion: Portion) -> Amount {
  proved require is_part_of(left, original)
  proved require portion.fits(left)
  claim result.figure(portion.figure) == -portion.units and add_up(old left, result, left)
  claim is_part_of(left, old left)
  claim if portion.part == portion.whole { is_canceled(left) }
  claim if goes_by_what_is_left(old left, original) {
    is_share(result, old left, -portion.part, portion.whole)
  }

  claim if is_on_track(old left, original) { is_on_track(left, original) }
  claim if ends_with_its_gross(old left, original) { ends_with_its_gross(left, original) }

  Portion { figure, units, part, whole } = portion
  {
    signs = signs_of(original)
    is_rounded_down = signs == :rounded_down_for_cash
    reversal = if is_rounded_down and units == left.figure(figure) {
      // Even a first share could leave some net, and as much of a cash difference.
      all = left.negated()
      prove if left == original { is_share(all, left, -part, whole) } by {
        all_is_a_share(all, left, part, whole)
      }

      all
    } else if left == original or signs == :exchange {
      // A first reversal has no earlier rounding to make up for. In an exchange, the gross may be
      // next to nothing, so it can't say how much of the original should be back.
      share = left.times_ratio_giving(-part, whole, figure, -units)
      proof share_undoes_part(share, left, part, whole)
      prove if is_rounded_down and figure == :net { share.gross != -left.gross } by {
        some_gross_is_left(left.net, -share.net, left.gross, -share.gross, part, whole)
      }

      share
    } else {
      share_of_original(original, left, signs, figure, units.abs())
    }

    spec before = left
    left = left.plus(reversal)
    prove if before == original { is_on_track(left, original) } by {
      if subtotals_have_one_sign(original) and original.gross != 0 {
        share_is_on_track(reversal, original, left, part, whole)
      }
    }

    reversal
  } catch _ {
    panic("no part of an amount is larger than the whole")
  }
}

internal spec fn goes_by_what_is_left(left: Amount, original: Amount) -> Bool {
  left == original or not (subtotals_have_one_sign(original) or is_rounded_down_for_cash(original))
}

// What's been given back of the net and each charge is less than two minor units from its share of
// the original, going by how much of the gross has been given back.
pub spec fn is_in_proportion(left: Amount, original: Amount) -> Bool {
  given = original.gross - left.gross
  is_near_share(original.net - left.net, original.net, given, original.gross) and every name: Text {
    is_near_share(
      original.charged(name) - left.charged(name),
      original.charged(name),
      given,
      original.gross,
    )
  }
}

spec fn is_near_share(units: Int, whole: Int, gross: Int, whole_gross: Int) -> Bool {
  (units * whole_gross - whole * gross).abs() < 2 * whole_gross.abs()
}

// If the original is one that has to stay in proportion, then it is, and it can go on being so.
pub spec fn is_on_track(left: Amount, original: Amount) -> Bool {
  if subtotals_have_one_sign(original) and original.gross != 0 and left != original {
    can_stay_in_proportion(left, original)
  }
}

// If the original is rounded down for cash, nothing is left of it once its gross is back.
pub spec fn ends_with_its_gross(left: Amount, original: Amount) -> Bool {
  if is_rounded_down_for_cash(original) and left.gross == 0 { is_canceled(left) }
}

// Returns the reversal of `units` that keeps each component near its share of the original. A
// credit is worked out as the sale that it mirrors.
fn share_of_original(
  original: Amount,
  left: Amount,
  signs: Signs,
  figure: Figure,
  units: Int,
) -> Amount fails Problem {
  proved require signs != :exchange and is_part_of(left, original)
  proved require if signs == :one_sign { totals_are_within_gross(original) }
  proved require 0 <= units <= as_sale(left.figure(figure), original)
  claim if succeeds {
    undoes_part_of(result, left) and paid(result.figure(figure), original) == units
  }

  claim if succeeds and signs == :one_sign {
    stays_on_track(result, original, left)
      and (units != left.figure(figure).abs() or undoes(result, left))
  }

  claim if succeeds and signs != :one_sign and left.gross != 0 { result.gross != -left.gross }

  (names, before) = sides_of(original, left)
  proof positive_side_is_all(before, names, original, left)
  after = match (signs, figure) {
    (:one_sign, :net) => Sides { ..before, positive: give_net(before.positive, units) }
    (:one_sign, :gross) => Sides { ..before, positive: give_gross(before.positive, units) }
    (_, :net) => offset_net(before, units)
    (_, :gross) => offset_gross(before, units)
  }

  given = before.moves_to(after)
  sale = original.part(left, given[0], names, given[1..])
  reversal = if original.gross < 0 { sale } else { sale.negated() }
  proof moves_undo_part(reversal, original, left, names, before, after)
  prove if signs == :one_sign {
    stays_on_track(reversal, original, left)
      and (not are_all_given(after.positive) or undoes(reversal, left))
  } by {
    moves_stay_on_track(reversal, original, left, names, before, after)
  }

  reversal
}

// Returns the names of the charges, and a component for the net and then for each of those.
fn sides_of(original: Amount, left: Amount) -> (List<Text>, Sides) {
  proved require is_part_of(left, original)
  claim lists_charges(result.0, original) and stand_for(result.1, result.0, original, left)

  sign = if original.gross < 0 { -1 } else { 1 }
  charged = original.charges()
  charges_left = left.charges()
  names = charged.keys()
  wholes = [sign * original.net] + names.map(name => sign * charged[name])
  lefts = [sign * left.net] + names.map(name => sign * charges_left[name])
  prove lists_charges(names, original) and lists_charges(names, left)
  proof figures_add_up(wholes, names, original, original)
  proof figures_add_up(lefts, names, left, original)
  (names, Sides.new(wholes, lefts))
}
