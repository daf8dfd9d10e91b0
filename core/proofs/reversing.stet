// Why a reversal never gives back more than is left.

part of reversing

internal spec fn goes_by_what_is_left(left: Amount, original: Amount) -> Bool {
  left == original or not (subtotals_have_one_sign(original) or is_rounded_down_for_cash(original))
}

// If the original is rounded down for cash, nothing is left of it once its gross is back.
pub spec fn ends_with_its_gross(left: Amount, original: Amount) -> Bool {
  if is_rounded_down_for_cash(original) and left.gross == 0 { is_canceled(left) }
}

spec fn undoes_part_of(reversal: Amount, left: Amount) -> Bool {
  is_within(-reversal.net, left.net)
    and is_within(-reversal.gross, left.gross)
    and every name: Text { is_within(-reversal.charged(name), left.charged(name)) }
}

spec fn undoes(reversal: Amount, left: Amount) -> Bool {
  reversal.net == -left.net
    and reversal.gross == -left.gross
    and every name: Text { reversal.charged(name) == -left.charged(name) }
}

proof fn share_is_within(share: Int, units: Int, part: Int, whole: Int) {
  require 0 <= part <= whole, (share * whole - units * part).abs() < whole
  claim is_within(share, units) and (part < whole or share == units)
}

proof fn share_undoes_part(share: Amount, left: Amount, part: Int, whole: Int) {
  require 0 <= part <= whole, is_share(share, left, -part, whole)
  claim undoes_part_of(share, left) and (part < whole or undoes(share, left))

  share_is_within(-share.net, left.net, part, whole)
  prove every name: Text {
    is_within(-share.charged(name), left.charged(name))
      and (part < whole or share.charged(name) == -left.charged(name))
  } by {
    share_is_within(-share.charged(name), left.charged(name), part, whole)
  }
}

// A unit of such a net is worth more than half a unit of the gross.
proof fn some_gross_is_left(
  net: Int,
  net_given: Int,
  gross: Int,
  gross_given: Int,
  part: Int,
  whole: Int,
) {
  require 0 < part <= whole, net.abs() < 2 * gross.abs()
  require net_given != net, net_given * whole == net * part
  require 2 * (gross_given * whole - gross * part).abs() <= whole
  claim gross_given != gross
}

// What later reversals need of a share. It's within the amount, and is all of it if the portion is.
// It leaves a plain sale on track, and a cash bill with some gross for any net that's left.
spec fn is_good_start(share: Amount, amount: Amount, portion: Portion) -> Bool {
  undoes_part_of(share, amount)
    and (portion.numerator < portion.denominator or undoes(share, amount))
    and (if subtotals_have_one_sign(amount) and amount.gross != 0 {
      every left: Amount {
        if add_up(amount, share, left) { can_stay_in_proportion(left, amount) }
      }
    })
    and (if is_under_twice_its_gross(amount) and portion.units != amount.figure(portion.figure) {
      share.gross != -amount.gross
    })
}

proof fn share_is_good_start(share: Amount, amount: Amount, portion: Portion) {
  require portion.fits(amount), share.figure(portion.figure) == -portion.units
  require is_share(share, amount, -portion.numerator, portion.denominator)
  require if portion.figure == :net {
    2 * (share.gross * portion.denominator + amount.gross * portion.numerator).abs()
      <= portion.denominator
  }

  claim is_good_start(share, amount, portion)

  Portion { figure, units, numerator: part, denominator: whole } = portion
  share_undoes_part(share, amount, part, whole)
  if is_under_twice_its_gross(amount) and figure == :net and units != amount.net {
    some_gross_is_left(amount.net, -share.net, amount.gross, -share.gross, part, whole)
  }

  if subtotals_have_one_sign(amount) and amount.gross != 0 {
    prove every left: Amount {
      if add_up(amount, share, left) { can_stay_in_proportion(left, amount) }
    } by {
      share_is_on_track(share, amount, left, part, whole)
    }
  }
}

// Every charge that isn't 0 is named, and none twice.
spec fn lists_charges(names: [Text], amount: Amount) -> Bool {
  names.all_distinct(name => name)
    and every name: Text { names.has(name) or amount.charged(name) == 0 }
}

spec fn describe(components: [Component], names: [Text], original: Amount, left: Amount) -> Bool {
  components.size == names.size + 1
    and describes(components[0], original.net, left.net)
    and every at in 0..names.size {
      describes(components[at + 1], original.charged(names[at]), left.charged(names[at]))
    }
}

spec fn describes(component: Component, whole: Int, left: Int) -> Bool {
  component.whole == whole.abs() and component.given == whole.abs() - left.abs()
}

proof fn charges_add_up(names: [Text], amount: Amount) {
  require lists_charges(names, amount)
  require (amount.net >= 0 and every name: Text { amount.charged(name) >= 0 })
    or (amount.net <= 0 and every name: Text { amount.charged(name) <= 0 })
  claim amount.net.abs() + names.sum(name => amount.charged(name).abs()) == amount.gross.abs()

  listed_charges_add_up(names, amount)
}

proof fn listed_charges_add_up(names: [Text], amount: Amount) {
  require lists_charges(names, amount)
  claim amount.net + names.sum(name => amount.charged(name)) == amount.gross

  named_charges_add_up(charge_names(amount), amount)
  lists_agree(names, charge_names(amount), amount, name => amount.charged(name))
}

// A sum over an amount's charges doesn't depend on how they're listed.
proof fn lists_agree(names: [Text], others: [Text], amount: Amount, f: fn(Text) -> Int) {
  require lists_charges(names, amount), lists_charges(others, amount)
  require every name: Text { amount.charged(name) != 0 or f(name) == 0 }
  claim names.sum(f) == others.sum(f)

  prove every name in names {
    f(name) == others.sum(other => if other == name { f(name) } else { 0 })
  }

  prove every other in others {
    f(other) == names.sum(name => if other == name { f(name) } else { 0 })
  } by {
    is_listed_once(names, other, f(other))
  }

  sum_by_rows_or_columns(
    names,
    others,
    (name, other) => if other == name { f(name) } else { 0 },
    f,
    f,
  )
}

proof fn is_listed_once(names: [Text], name: Text, units: Int) {
  require names.all_distinct(each => each)
  claim names.sum(each => if each == name { units } else { 0 })
    == if names.has(name) { units } else { 0 }

  if names.size > 0 { is_listed_once(names[..names.size - 1], name, units) }
}

// Whether `reversal` gives back just what `after` has given and `before` hasn't.
spec fn is_step(
  reversal: Amount,
  original: Amount,
  names: [Text],
  before: [Component],
  after: [Component],
) -> Bool {
  before.size == names.size + 1
    and follows(after, before)
    and paid(reversal.net, original) == after[0].given - before[0].given
    and paid(reversal.gross, original)
      == after.sum(each => each.given) - before.sum(each => each.given)
    and every at in 0..names.size {
      paid(reversal.charged(names[at]), original) == after[at + 1].given - before[at + 1].given
    }
    and every name: Text { names.has(name) or reversal.charged(name) == 0 }
}

spec fn paid(units: Int, original: Amount) -> Int {
  if original.gross < 0 { units } else { -units }
}

// A figure of `original`, or of a part of it, with the sign that it would have in a sale.
spec fn as_sale(units: Int, original: Amount) -> Int { -paid(units, original) }

// The net of `amount` and then each named charge, with the signs that they'd have in a sale.
spec fn figures_of(amount: Amount, names: [Text], original: Amount) -> [Int] {
  [as_sale(amount.net, original)] + names.map(name => as_sale(amount.charged(name), original))
}

proof fn figures_add_up(figures: [Int], names: [Text], amount: Amount, original: Amount) {
  require lists_charges(names, amount), figures == figures_of(amount, names, original)
  claim figures.sum() == as_sale(amount.gross, original)

  listed_charges_add_up(names, amount)
}

spec fn stand_for(sides: Sides, names: [Text], original: Amount, left: Amount) -> Bool {
  sides.are_of(figures_of(original, names, original), figures_of(left, names, original))
    and sides.whole_sum() == original.gross.abs()
    and sides.left_sum() == left.gross.abs()
}

// Whether `reversal` gives back just what `after` has given and `before` hasn't, on both sides.
spec fn makes_moves(
  reversal: Amount,
  original: Amount,
  names: [Text],
  before: Sides,
  after: Sides,
) -> Bool {
  after.follow(before)
    and paid(reversal.net, original) == before.moved(after, 0)
    and paid(reversal.gross, original) == after.given_sum() - before.given_sum()
    and every at in 0..names.size {
      paid(reversal.charged(names[at]), original) == before.moved(after, at + 1)
    }
    and every name: Text { names.has(name) or reversal.charged(name) == 0 }
}

proof fn moves_undo_part(
  reversal: Amount,
  original: Amount,
  left: Amount,
  names: [Text],
  before: Sides,
  after: Sides,
) {
  require is_part_of(left, original), lists_charges(names, original)
  require stand_for(before, names, original, left),
    makes_moves(reversal, original, names, before, after)
  require 0 <= after.given_sum() - before.given_sum() <= before.left_sum()
  claim undoes_part_of(reversal, left)
}

// With one sign, the positive side is the whole amount.
proof fn positive_side_is_all(sides: Sides, names: [Text], original: Amount, left: Amount) {
  require is_part_of(left, original), stand_for(sides, names, original, left)
  claim if totals_are_within_gross(original) {
    describe(sides.positive, names, original, left)
      and sides.positive.sum(each => each.whole) == original.gross.abs()
      and sides.positive.sum(each => each.given) == original.gross.abs() - left.gross.abs()
  }

  prove if totals_are_within_gross(original) {
    every each in sides.negative { each.whole == 0 }
  }
}

proof fn step_undoes_all(
  reversal: Amount,
  original: Amount,
  left: Amount,
  names: [Text],
  before: [Component],
  after: [Component],
) {
  require totals_are_within_gross(original),
    is_part_of(left, original),
    lists_charges(names, original)
  require describe(before, names, original, left), is_step(reversal, original, names, before, after)
  require before.sum(each => each.whole) == original.gross.abs()
  require before.sum(each => each.given) == original.gross.abs() - left.gross.abs()
  claim if are_all_given(after) { undoes(reversal, left) }

  prove if are_all_given(after) {
    after.sum(each => each.given) == before.sum(each => each.whole)
  }
}
