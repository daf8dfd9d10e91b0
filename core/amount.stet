// A net, its charges and their gross, in whole minor units.

part proofs/amount, proofs/terms

import big
import json { Json }
import ./cash
import ./charge { Charge, Percent }
import ./discount
import ./pricing
import ./problem { Problem, check_in_range }
import ./ratio { Ratio }
import ./rounding { is_percent_of, is_rounded, to_multiple }
import ./scaling { scaled }
import ./schedule { Schedule }
import ./subtotal { Figure, Subtotal, merged, multiplied }
import ./summary { SummaryRow, summarize }

pub type Amount {
  // The figure that never absorbs rounding.
  pub readonly fixed: Figure,
  pub readonly net: Int,
  pub readonly gross: Int,
  // One for each schedule, however many lines were added up.
  internal readonly subtotals: List<Subtotal>,
}
  claim @net == @subtotals.sum(subtotal => subtotal.net)
  claim @gross == @subtotals.sum(subtotal => subtotal.gross)

pub Amount is Equal

// Adds a schedule's charges to a net, which stays fixed. A negative net makes a credit.
pub fn Amount.from_net(net: Int, schedule: Schedule) -> Amount fails Problem {
  claim if succeeds { result.fixed == :net and result.net == net }
  claim if succeeds {
    every charge in schedule.charges.value { has_as_defined(result, charge) }
  }

  amount = Amount.of(:net, [pricing.price(schedule, :net, net)])
  spec subtotal = amount.subtotals[0]
  prove every charge in schedule.charges.value { has_as_defined(amount, charge) } by {
    if charge.rule is :percent(percentage) {
      sum_same(percentage.on.names(), name => amount.charged(name), name => subtotal.charge(name))
    }
  }

  amount
}

// Takes a schedule's charges out of a gross, which stays fixed. A negative gross makes a credit.
pub fn Amount.from_gross(gross: Int, schedule: Schedule) -> Amount fails Problem {
  claim if succeeds { result.fixed == :gross and result.gross == gross }
  claim if succeeds {
    every charge in schedule.charges.value {
      if charge.rule is :flat(flat) {
        result.charged(charge.name) == if gross < 0 { -flat } else { flat }
      }
    }
  }

  // The seller never pays to give a thing away.
  claim if succeeds and gross >= 0 { result.net >= 0 }

  Amount.of(:gross, [pricing.price(schedule, :gross, gross)])
}

// Returns the net or the gross.
pub fn Amount.figure(self, which: Figure) -> Int {
  match which {
    :net => @net
    :gross => @gross
  }
}

// Returns the total of the charges that have this name, which is 0 if there are none.
pub fn Amount.charge(self, name: Str) -> Int {
  claim result == @charged(name)

  @subtotals.sum(subtotal => subtotal.charge(name))
}

// Returns every charge by its name, including those that come to 0.
pub fn Amount.charges(self) -> Map<Text, Int> {
  claim @net + result.values().sum() == @gross
  claim every name: Text { (result.get(name) else 0) == @charged(name) }

  var totals = Map<Text, Int>()
  for done, subtotal in @subtotals {
    invariant totals.values().sum() == @subtotals[..done].sum(each => each.gross - each.net)
    invariant every name: Text {
      (totals.get(name) else 0) == @subtotals[..done].sum(each => each.charge(name))
    }

    spec before = totals.values().sum()
    for at, units in subtotal.charges {
      invariant totals.values().sum() == before + subtotal.charges[..at].sum()
      invariant every name: Text {
        (totals.get(name) else 0)
          == @subtotals[..done].sum(each => each.charge(name)) + subtotal.charge_among(at, name)
      }

      totals.get_or_insert(subtotal.schedule.charges[at].name, 0) += units
    }
  }

  totals
}

// Returns a row for each charge's name and rate, from the figures as they stand. Rows go by name,
// then flat first, then rising rate. One whose figures are all 0 is left out.
pub fn Amount.summary(self) -> List<SummaryRow> { summarize(@subtotals) }

// Returns true if the net and every charge are 0.
pub fn Amount.is_zero(self) -> Bool {
  claim result == is_canceled(self)

  @net == 0 and @charges().all((_, units) => units == 0)
}

// Returns the same figures, with `fixed` as the one that stays fixed from now on.
pub fn Amount.with_fixed(take self, fixed: Figure) -> Amount {
  claim result.fixed == fixed and result.net == old @net and result.gross == old @gross
  claim every name: Text { result.charged(name) == (old self).charged(name) }

  Amount { ..self, fixed }
}

// Adds the nets, and the charges of each name. Nothing is rounded. The schedules may differ, but
// both amounts must have the same figure fixed.
pub fn Amount.plus(self, other: Amount) -> Amount fails Problem {
  claim if succeeds { result.fixed == @fixed and result.fixed == other.fixed }
  claim if succeeds { add_up(self, other, result) }

  if other.fixed != @fixed { fail :mixed_fixed }
  Amount.of(@fixed, merged(copy @subtotals + other.subtotals))
}

// Adds any number of amounts, as `plus` does. Each must have the figure `fixed` fixed.
pub fn Amount.sum(fixed: Figure, amounts: [Amount]) -> Amount fails Problem {
  claim if succeeds {
    result.fixed == fixed and amounts.all(amount => amount.fixed == fixed)
  }

  claim if succeeds { result.net == amounts.sum(amount => amount.net) }
  claim if succeeds { result.gross == amounts.sum(amount => amount.gross) }
  claim if succeeds {
    every name: Text {
      result.charged(name) == amounts.sum(amount => amount.charged(name))
    }
  }

  var subtotals = List<Subtotal>()
  for done, amount in amounts {
    invariant every name: Text {
      subtotals.sum(each => each.charge(name)) == amounts[..done].sum(each => each.charged(name))
    }

    if amount.fixed != fixed { fail :mixed_fixed }
    subtotals.extend(amount.subtotals)
  }

  Amount.of(fixed, merged(subtotals))
}

// Returns the amount that cancels this one.
pub fn Amount.negated(self) -> Amount {
  claim result.fixed == @fixed and result.net == -@net and result.gross == -@gross
  claim every name: Text { result.charged(name) == -@charged(name) }

  @times(-1) catch _ { panic("the limit on an amount ignores signs") }
}

// Subtracts each component of `other`. Both amounts must have the same figure fixed.
pub fn Amount.minus(self, other: Amount) -> Amount fails Problem {
  claim if succeeds { result.fixed == @fixed and result.fixed == other.fixed }
  claim if succeeds { add_up(other, result, self) }

  @plus(other.negated())
}

// Multiplies every component, just as adding `count` copies would. Nothing is rounded.
pub fn Amount.times(self, count: Int) -> Amount fails Problem {
  claim if succeeds { result.fixed == @fixed }
  claim if succeeds {
    result.net == @net * count and result.gross == @gross * count
  }

  claim if succeeds {
    every name: Text { result.charged(name) == @charged(name) * count }
  }

  Amount.of(@fixed, multiplied(@subtotals, count))
}

// Multiplies by a fraction, as in `times_ratio(5, 2)` for two and a half hours. The net and the
// gross each go to the nearest minor unit, and the charges share what lies between them.
pub fn Amount.times_ratio(self, numerator: Int, denominator: Int) -> Amount fails Problem {
  require denominator > 0
  claim if succeeds { result.fixed == @fixed }
  claim if succeeds {
    2 * (result.net * denominator - @net * numerator).abs() <= denominator
  }

  claim if succeeds {
    big.is_rounded_quotient(result.gross, @gross * numerator, denominator, :half_up)
  }

  claim if succeeds {
    every name: Text {
      (result.charged(name) * denominator - @charged(name) * numerator).abs() < denominator
    }
  }

  claim if succeeds {
    every name: Text, rate: Int {
      (result.charged_at(name, rate) * denominator - @charged_at(name, rate) * numerator).abs()
        < denominator
    }
  }

  Amount.of(@fixed, scaled(@subtotals, @ratio(numerator, denominator)))
}

// Takes exactly `units` off the fixed figure. Flat charges stay. Percentage charges are worked out
// afresh on what's left under each schedule, but neither they nor the net ever rise, and none is
// taken below zero. For a credit, `units` is negative too.
pub fn Amount.discounted(self, units: Int) -> Amount fails Problem {
  claim if succeeds {
    result.fixed == @fixed and result.figure(@fixed) == @figure(@fixed) - units
  }

  claim if succeeds and @figure(@fixed) >= 0 { costs_no_more(result, self) }
  claim if succeeds and @figure(@fixed) < 0 { credits_no_more(result, self) }
  claim if succeeds and @figure(@fixed) >= 0 { makes_nothing_negative(result, self) }

  check_in_range(units, @figure(@fixed))
  if units == 0 { return self }
  if units > 0 {
    return Amount.of(@fixed, discount.spread(@subtotals, @fixed, units))
  }

  Amount.of(@fixed, discount.spread(@negated().subtotals, @fixed, -units)).negated()
}

// Takes `rate` percent off the fixed figure, as `discounted` does. `rounding` is for the discount.
pub fn Amount.discounted_percent(self, rate: Percent, rounding: Round = :half_up) -> Amount
    fails Problem {
  claim if succeeds and @figure(@fixed) >= 0 { costs_no_more(result, self) }
  claim if succeeds and @figure(@fixed) < 0 { credits_no_more(result, self) }
  claim if succeeds and @figure(@fixed) >= 0 { makes_nothing_negative(result, self) }

  claim if succeeds {
    result.fixed == @fixed
      and is_percent_of(@figure(@fixed) - result.figure(@fixed), @figure(@fixed), rate, rounding)
  }

  @discounted(discount.percent_of(@figure(@fixed), rate, rounding))
}

// Returns what this amount comes to if its percentage charges are rounded on the total, and not
// line by line. The fixed figure and the flat charges stay as they are. Charges that share a name,
// a rate and a way of rounding are rounded together, even if they're from different schedules.
pub fn Amount.rounded_once(self) -> Amount fails Problem {
  claim if succeeds {
    result.fixed == @fixed and result.figure(@fixed) == @figure(@fixed)
  }

  Amount.of(@fixed, pricing.rounded_once(@subtotals, @fixed))
}

// `difference` is `by_line` minus `on_total`, in the net, each charge and the gross.
pub data RoundingReport { by_line: Amount, on_total: Amount, difference: Amount }

// Compares this amount, whose lines were each rounded, with `rounded_once`.
pub fn Amount.rounding_report(self) -> RoundingReport fails Problem {
  claim if succeeds {
    result.by_line == self and add_up(result.on_total, result.difference, self)
  }

  claim if succeeds { result.difference.figure(@fixed) == 0 }

  on_total = @rounded_once()
  RoundingReport { by_line: self, difference: @minus(on_total), on_total }
}

// Takes the gross to a multiple of `step`, and adds the difference to the flat charge `name`. It
// may be negative, and nothing is levied on it. A fixed gross is refused unless it's already a
// multiple.
pub fn Amount.rounded_for_cash(self, step: Int, name: Str, rounding: Round = :half_up) -> Amount
    fails Problem {
  claim if succeeds {
    step >= 1 and not @has_percentage(name) and not result.has_percentage(name)
  }

  claim if succeeds {
    result.gross % step == 0 and (result.gross - @gross).abs() < step
  }

  claim if succeeds { is_rounded(result.gross / step, @gross, step, rounding) }
  claim if succeeds {
    result.fixed == @fixed and result.figure(@fixed) == @figure(@fixed)
  }

  claim if succeeds {
    result.net == @net and every other: Text {
      result.charged(other) - @charged(other)
        == if other == name { result.gross - @gross } else { 0 }
    }
  }

  claim if step >= 1 and not @has_percentage(name) and @gross % step == 0 {
    succeeds and result == self
  }

  if step < 1 { fail :step_too_small }
  if @has_percentage(name) { fail :names_percentage }
  if @gross % step == 0 { return self }
  if @fixed == :gross { fail :gross_is_fixed }

  difference = to_multiple(@gross, step, rounding) - @gross
  Amount.of(@fixed, cash.with_difference(@subtotals, name, difference))
}

// An amount prints as "1000 net + 200 VAT = 1200 gross".
pub Amount is Shown {
  fn text(self) -> Text {
    charges = @charges().map((name, units) => " + {units} {name}").join("")
    "{@net} net{charges} = {@gross} gross"
  }
}

internal data SavedAmount is Json { fixed: Figure, subtotals: List<Subtotal> }

// An amount is saved with its schedules, so a later change of rates doesn't affect its reversal.
pub Amount is StandIn {
  fn stand_in(self) -> SavedAmount { SavedAmount { fixed: @fixed, subtotals: @subtotals } }

  rejection = "must fit in 64 bits"

  fn from_stand_in(take saved: SavedAmount) -> Amount? {
    Amount.of(saved.fixed, merged(saved.subtotals)) catch _ { none }
  }
}

// The rest is for the package's own use.

internal fn Amount.of(fixed: Figure, take subtotals: List<Subtotal>) -> Amount fails Problem {
  // Within this limit, any sum of components fits in an Int, even where credits hide large sales.
  if subtotals.sum(subtotal => subtotal.magnitude()) > Int.max_value() { fail :too_large }

  net = subtotals.sum(subtotal => subtotal.net)
  gross = subtotals.sum(subtotal => subtotal.gross)
  Amount { fixed, net, gross, subtotals }
}

// Returns 0 of each component.
internal fn Amount.zeroed(self) -> Amount {
  claim is_canceled(result)

  @times(0) catch _ { panic("0 is never too large") }
}

// Like `times_ratio`, but `figure` comes to `units`, which may be on either side of its exact
// share.
internal fn Amount.times_ratio_giving(
  self,
  numerator: Int,
  denominator: Int,
  figure: Figure,
  units: Int,
) -> Amount fails Problem {
  proved require (units * denominator - @figure(figure) * numerator).abs() < denominator
  claim if succeeds { result.fixed == @fixed and result.figure(figure) == units }
  claim if succeeds { is_share(result, self, numerator, denominator) }
  claim if succeeds and units * denominator == @figure(figure) * numerator {
    2 * (result.gross * denominator - @gross * numerator).abs() <= denominator
  }

  ratio = @ratio(numerator, denominator).leaning(@figure(figure), units)
  Amount.of(@fixed, scaled(@subtotals, ratio))
}

// Ties go the way of the new gross, so a credit mirrors its sale.
fn Amount.ratio(self, numerator: Int, denominator: Int) -> Ratio {
  Ratio.nearest(numerator, denominator, ties_go_up: @is_credit() == (numerator < 0))
}

// Goes by the gross, or in an even exchange by the first component that isn't 0.
fn Amount.is_credit(self) -> Bool {
  if @gross != 0 { return @gross < 0 }
  if @net != 0 { return @net < 0 }
  @charges().values().first_where(units => units != 0) is some(first) and first < 0
}

// Returns how far the fixed figure would fall if it were made free, which is all that can come off.
internal fn Amount.room(self) -> Int fails Problem {
  @subtotals.map(subtotal => discount.room_in(subtotal, @fixed)).sum()
}

fn Amount.has_percentage(self, name: Str) -> Bool {
  @subtotals.any(each => each.schedule.has_percentage(name))
}
