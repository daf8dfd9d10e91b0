// Checks that one amount in saved text could have come from another.

import ./amount { Amount, is_part_of }
import ./problem { is_in_range }
import ./signs { has_nothing_negative }
import ./subtotal { Subtotal }

// Whether `left` has the schedules of `whole`, and between none and all of each component, both
// under each schedule and in total.
internal fn could_be_left_of(left: Amount, whole: Amount) -> Bool {
  claim if result { is_part_of(left, whole) }
  claim if result and has_nothing_negative(whole) { has_nothing_negative(left) }

  if left.fixed != whole.fixed or left.subtotals.size != whole.subtotals.size { return false }
  for at, subtotal in left.subtotals {
    if not is_within_subtotal(subtotal, whole.subtotals[at]) { return false }
  }

  limits = whole.charges()
  is_in_range(left.net, whole.net)
    and is_in_range(left.gross, whole.gross)
    and left.charges().all((name, units) => is_in_range(units, limits[name]))
}

fn is_within_subtotal(left: Subtotal, whole: Subtotal) -> Bool {
  if left.schedule != whole.schedule or not is_in_range(left.net, whole.net) { return false }
  for at, units in left.charges {
    if not is_in_range(units, whole.charges[at]) { return false }
  }

  true
}

// A discount lowers the fixed figure, raises nothing and leaves the flat charges.
internal fn could_be_discounted_from(sold: Amount, whole: Amount) -> Bool {
  claim if result { sold.fixed == whole.fixed and is_part_of(sold, whole) }
  claim if result and has_nothing_negative(whole) { has_nothing_negative(sold) }

  sold.figure(sold.fixed) < whole.figure(sold.fixed)
    and could_be_left_of(sold, whole)
    and sold.subtotals.map(flat_charges) == whole.subtotals.map(flat_charges)
}

fn flat_charges(subtotal: Subtotal) -> List<Int> {
  flats = subtotal.schedule.charges.filter(charge => charge.rule is :flat(_))
  flats.map(flat => subtotal.charge(flat.name))
}
