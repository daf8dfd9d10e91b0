// Decides how much of each component one reversal gives back.

part proofs/proportion, proofs/reversing

import ./amount {
  Amount, add_up, charge_names, is_canceled, is_part_of, is_share, is_within, named_charges_add_up,
}
import ./apportion {
  Component, are_all_given, can_keep_up, follows, give_gross, give_net, minimum, offset_gross,
  offset_net, share_of, still_keep_up, sum_is_bounded,
}
import ./problem { Problem }
import ./signs {
  Signs, is_rounded_down_for_cash, is_under_twice_its_gross, signs_of, subtotals_have_one_sign,
  totals_are_within_gross,
}
import ./subtotal { Figure }

// Exactly `units` of `figure`, which is about `part / whole` of what's left.
internal data Portion { figure: Figure, units: Int, part: Int, whole: Int } where 0 < part <= whole

// Its units are less than one from that fraction of what's `left`, and exactly that for the net. If
// they're all that's left, the fraction leaves less than a unit of anything under twice the gross.
internal spec fn Portion.fits(self, left: Amount) -> Bool {
  (@units * @whole - left.figure(@figure) * @part).abs() < @whole
    and (@figure == :gross or @units * @whole == left.net * @part)
    and (@units != left.figure(@figure) or (2 * left.gross.abs() - 1) * (@whole - @part) < @whole)
}

// Takes `portion` off what's left of `original`, and returns the reversal.
internal fn take_off(edit left: Amount, original: Amount, portion: Portion) -> Amount {
  proved require is_part_of(left, original)
  proved require portion.fits(left)
  claim result.figure(portion.figure) == -portion.units and add_up(old left, result, left)
  claim is_part_of(left, old left)
  claim if portion.part == portion.whole { is_canceled(left) }
  claim if goes_by_what_is_left(old left, original) {
    is_share(result, old left, -portion.part, portion.whole)
  }

  claim if is_on_track(old left, original) { is_on_track(left, original) }
  claim if ends_with_its_gross(old left, original) { ends_with_its_gross(left, original) }

  Portion { figure, units, part, whole } = portion
  {
    signs = signs_of(original)
    is_rounded_down = signs == :rounded_down_for_cash
    reversal = if is_rounded_down and units == left.figure(figure) {
      // Even a first share could leave some net, and as much of a cash difference.
      all = left.negated()
      prove if left == original { is_share(all, left, -part, whole) } by {
        all_is_a_share(all, left, part, whole)
      }

      all
    } else if left == original or signs == :exchange {
      // A first reversal has no earlier rounding to make up for. In an exchange, the gross may be
      // next to nothing, so it can't say how much of the original should be back.
      share = left.times_ratio_giving(-part, whole, figure, -units)
      proof share_undoes_part(share, left, part, whole)
      prove if is_rounded_down and figure == :net { share.gross != -left.gross } by {
        some_gross_is_left(left.net, -share.net, left.gross, -share.gross, part, whole)
      }

      share
    } else if is_rounded_down {
      if original.gross < 0 {
        offset_part(original.negated(), left.negated(), figure, -units)
      } else {
        offset_part(original, left, figure, units).negated()
      }
    } else {
      in_proportion(original, left, figure, units.abs())
    }

    spec before = left
    left = left.plus(reversal)
    prove if before == original { is_on_track(left, original) } by {
      if subtotals_have_one_sign(original) and original.gross != 0 {
        share_is_on_track(reversal, original, left, part, whole)
      }
    }

    reversal
  } catch _ {
    panic("no part of an amount is larger than the whole")
  }
}

internal spec fn goes_by_what_is_left(left: Amount, original: Amount) -> Bool {
  left == original or not (subtotals_have_one_sign(original) or is_rounded_down_for_cash(original))
}

// What's been given back of the net and each charge is less than two minor units from its share of
// the original, going by how much of the gross has been given back.
pub spec fn is_in_proportion(left: Amount, original: Amount) -> Bool {
  given = original.gross - left.gross
  is_near_share(original.net - left.net, original.net, given, original.gross) and every name: Text {
    is_near_share(
      original.charged(name) - left.charged(name),
      original.charged(name),
      given,
      original.gross,
    )
  }
}

spec fn is_near_share(units: Int, whole: Int, gross: Int, whole_gross: Int) -> Bool {
  (units * whole_gross - whole * gross).abs() < 2 * whole_gross.abs()
}

// If the original is one that has to stay in proportion, then it is, and it can go on being so.
pub spec fn is_on_track(left: Amount, original: Amount) -> Bool {
  if subtotals_have_one_sign(original) and original.gross != 0 and left != original {
    can_stay_in_proportion(left, original)
  }
}

// If the original is rounded down for cash, nothing is left of it once its gross is back.
pub spec fn ends_with_its_gross(left: Amount, original: Amount) -> Bool {
  if is_rounded_down_for_cash(original) and left.gross == 0 { is_canceled(left) }
}

// Returns the reversal of `units` that keeps each component near its share of the original.
fn in_proportion(original: Amount, left: Amount, figure: Figure, units: Int) -> Amount
    fails Problem {
  proved require totals_are_within_gross(original) and is_part_of(left, original)
  proved require 0 <= units <= left.figure(figure).abs()
  claim if succeeds {
    undoes_part_of(result, left) and result.figure(figure).abs() == units
  }

  claim if succeeds and units == left.figure(figure).abs() { undoes(result, left) }
  claim if succeeds and original.gross != 0 and can_stay_in_proportion(left, original) {
    every later: Amount {
      if add_up(left, result, later) { can_stay_in_proportion(later, original) }
    }
  }

  (names, before) = components_of(original, left)
  after = match figure {
    :net => give_net(before, units)
    :gross => give_gross(before, units)
  }

  given = List.filled_by(before.size, at => after[at].given - before[at].given)
  part = original.part(left, given[0], names, given[1..])
  reversal = if original.gross < 0 { part } else { part.negated() }
  proof step_undoes_part(reversal, original, left, names, before, after)
  prove if original.gross != 0 and can_stay_in_proportion(left, original) {
    every later: Amount {
      if add_up(left, reversal, later) { can_stay_in_proportion(later, original) }
    }
  } by {
    step_stays_on_track(reversal, original, left, names, before, after)
  }

  reversal
}

// Returns the part that goes with `units`, in a sale that's rounded down for cash. They aren't the
// last of their figure.
fn offset_part(original: Amount, left: Amount, figure: Figure, units: Int) -> Amount fails Problem {
  proved require is_part_of(left, original)
  claim if succeeds { is_part_of(result, left) and result.figure(figure) == units }
  claim if succeeds and left.gross != 0 { result.gross != left.gross }

  names = original.charges().keys()
  wholes = figures_of(original, names)
  lefts = figures_of(left, names)
  prove lists_charges(names, original) and lists_charges(names, left)
  proof listed_charges_add_up(names, left)
  prove lefts.sum() == left.gross
  given = match figure {
    :net => offset_net(wholes, lefts, units)
    :gross => offset_gross(wholes, lefts, units)
  }

  original.part(left, given[0], names, given[1..])
}

// Returns the net, and then each of the named charges.
fn figures_of(amount: Amount, names: [Text]) -> List<Int> {
  claim result == [amount.net] + names.map(name => amount.charged(name))

  charges = amount.charges()
  [amount.net] + names.map(name => charges[name])
}

// Returns the names of the charges, and a component for the net and then for each of those.
fn components_of(original: Amount, left: Amount) -> (List<Text>, List<Component>) {
  proved require totals_are_within_gross(original) and is_part_of(left, original)
  claim lists_charges(result.0, original) and describe(result.1, result.0, original, left)
  claim result.1.sum(each => each.whole) == original.gross.abs()
  claim result.1.sum(each => each.given) == original.gross.abs() - left.gross.abs()

  wholes = original.charges()
  lefts = left.charges()
  names = wholes.keys()
  charges = names.map(name => Component.new(wholes[name], lefts[name]))
  prove lists_charges(names, original) and lists_charges(names, left)
  proof charges_add_up(names, original)
  proof charges_add_up(names, left)
  prove charges.sum(each => each.whole) == names.sum(name => original.charged(name).abs())
  prove charges.sum(each => each.given)
    == names.sum(name => original.charged(name).abs()) - names.sum(name => left.charged(name).abs())
  (names, [Component.new(original.net, left.net)] + charges)
}
