// Takes a discount off a fixed figure, and lets the percentage charges follow.

import decimal
import ./charge { Percent }
import ./fraction { Fraction }
import ./pricing
import ./problem { Problem }
import ./rounding { to_units }
import ./sharing { share_out }
import ./subtotal { Figure, Subtotal, narrow }

// Returns what a discount of `rate` percent comes to.
internal fn percent_of(units: Int, rate: Percent, rounding: Round) -> Int fails Problem {
  if rate < 0 or rate > 100 { fail :percent_out_of_range }
  to_units(Fraction.whole(units).percent(rate), rounding)
}

// How far a subtotal's fixed figure would fall if it were made free. A credit has no room for a
// discount.
internal fn room_in(subtotal: Subtotal, fixed: Figure) -> Int fails Problem {
  if subtotal.net < 0 or subtotal.figure(fixed) <= 0 { return 0 }

  match fixed {
    :net => subtotal.net
    :gross => narrow(subtotal.gross - charges_when_free(subtotal).sum(units => i128(units)))
  }
}

// The flat charges and what's levied on them, rounded once, with none higher than it was.
fn charges_when_free(subtotal: Subtotal) -> List<Int> fails Problem { repriced(subtotal, :net, 0) }

// Takes `units` in all off the subtotals' fixed figures.
internal fn spread(subtotals: [Subtotal], fixed: Figure, units: Int) -> List<Subtotal>
    fails Problem {
  require units > 0
  claim if succeeds { is_lower(result, subtotals) }
  claim if succeeds { none_turn_negative(result, subtotals) }
  claim if succeeds {
    result.sum(each => each.figure(fixed)) == subtotals.sum(each => each.figure(fixed)) - units
  }

  rooms = subtotals.map(subtotal => room_in(subtotal, fixed))
  if units > rooms.sum(room => i128(room)) { fail :gross_too_small }

  cuts = share_out(units, rooms, (at, cut) => is_refused(subtotals[at], fixed, cut))
  var discounted = List<Subtotal>()
  for at, subtotal in subtotals {
    invariant discounted.sum(each => each.figure(fixed))
      == subtotals[..at].sum(each => each.figure(fixed)) - cuts[..at].sum()
    invariant none_turn_negative(discounted, subtotals[..at])

    discounted.push(reduced(subtotal, fixed, cuts[at], is_made_free: cuts[at] == rooms[at]))
  }

  discounted
}

fn is_refused(subtotal: Subtotal, fixed: Figure, cut: Int) -> Bool fails Problem {
  // Charges can't overrun a fixed net, and only a negative one can take another below zero.
  if fixed == :net and subtotal.charges.all(units => units >= 0) { return false }

  _ = reduced(subtotal, fixed, cut, is_made_free: false) catch :gross_too_small { return true }
  false
}

// Neither the net, the gross nor any charge is higher than it was.
internal spec fn is_lower(after: [Subtotal], before: [Subtotal]) -> Bool {
  after.sum(each => each.net) <= before.sum(each => each.net)
    and after.sum(each => each.gross) <= before.sum(each => each.gross)
    and every name: Text {
      after.sum(each => each.charge(name)) <= before.sum(each => each.charge(name))
    }
}

// Under each schedule, a net or a charge that was zero or more still is.
internal spec fn none_turn_negative(after: [Subtotal], before: [Subtotal]) -> Bool {
  after.size == before.size and every at, each in before { has_no_new_negative(after[at], each) }
}

spec fn has_no_new_negative(after: Subtotal, before: Subtotal) -> Bool {
  (before.net < 0 or after.net >= 0)
    and after.charges.size == before.charges.size
    and every at, units in before.charges { units < 0 or after.charges[at] >= 0 }
}

fn reduced(subtotal: Subtotal, fixed: Figure, cut: Int, is_made_free: Bool) -> Subtotal
    fails Problem {
  require cut >= 0
  claim if succeeds { has_no_new_negative(result, subtotal) }
  claim if succeeds { result.figure(fixed) == subtotal.figure(fixed) - cut }
  claim if succeeds {
    result.net <= subtotal.net and result.gross <= subtotal.gross
  }

  claim if succeeds {
    every name: Text { result.charge(name) <= subtotal.charge(name) }
  }

  if cut > 0 { return rounded_afresh(subtotal, fixed, cut, is_made_free) }
  if fixed == :gross or subtotal.net < 0 { return subtotal }
  if subtotal.net == 0 { return without_leftovers(subtotal) }

  // If only those with a share were rounded afresh, a larger discount could leave a larger bill. A
  // share of 0 is never refused, though.
  rounded_afresh(subtotal, :net, 0, is_made_free: false) catch _ { subtotal }
}

fn rounded_afresh(subtotal: Subtotal, fixed: Figure, cut: Int, is_made_free: Bool) -> Subtotal
    fails Problem {
  units = subtotal.figure(fixed) - cut
  charges = if is_made_free {
    charges_when_free(subtotal)
  } else {
    repriced(subtotal, fixed, units)
  }

  var discounted = Subtotal.new(subtotal.schedule, fixed, units, charges)
  if discounted.net < 0 { fail :gross_too_small }

  // Charges that were rounded up can fall by more than the cut, and the net would gain the rest.
  if discounted.net > subtotal.net { discounted = cut_from_charges(subtotal, charges, cut) }
  if any_turns_negative(subtotal.charges, discounted.charges) { fail :gross_too_small }
  discounted
}

fn any_turns_negative(before: [Int], after: [Int]) -> Bool {
  for at, units in after {
    if units < 0 <= before[at] { return true }
  }

  false
}

// A share of a sum can leave a schedule with no net, but a unit of a charge. No discount would
// reach that charge, so it's dropped if it has nothing left to be levied on.
fn without_leftovers(subtotal: Subtotal) -> Subtotal fails Problem {
  due = repriced(subtotal, :net, subtotal.net)
  charges = List.filled_by(due.size, at => if due[at] == 0 { 0 } else { subtotal.charges[at] })
  Subtotal.new(subtotal.schedule, :net, subtotal.net, charges)
}

// Returns the charges on a fixed figure of `units`. Where many lines each rounded a charge down,
// rounding it afresh could outweigh the discount. Such a charge stays as it was, as a flat one
// does, and the others are worked out around it.
fn repriced(subtotal: Subtotal, fixed: Figure, units: Int) -> List<Int> fails Problem {
  claim if succeeds {
    result.size == subtotal.charges.size
      and every at in 0..result.size { result[at] <= subtotal.charges[at] }
  }

  var schedule = subtotal.schedule
  loop {
    charges = pricing.charges_at(schedule, subtotal.charges, fixed, units)
    at = first_rise(subtotal.charges, charges) else return charges
    schedule = schedule.with_flat_at(at)
  }
}

fn first_rise(before: [Int], after: [Int]) -> Int? {
  for at, units in after {
    if units > before[at] { return at }
  }

  none
}

// Leaves the net, and spreads `cut` over the charges by how far each is above its `lowest`.
fn cut_from_charges(subtotal: Subtotal, lowest: [Int], cut: Int) -> Subtotal fails Problem {
  require cut >= 0, lowest.size == subtotal.charges.size
  claim if succeeds {
    result.net == subtotal.net and result.gross == subtotal.gross - cut
  }

  claim if succeeds {
    every name: Text { result.charge(name) <= subtotal.charge(name) }
  }

  rooms = List.filled_by(lowest.size, at => narrow(i128(subtotal.charges[at]) - lowest[at]))
  cuts = decimal.split_by_weights(cut, rooms) else panic("a net only rises if a charge falls")
  var charges = List<Int>()
  for at, units in subtotal.charges {
    invariant charges.sum() == subtotal.charges[..at].sum() - cuts[..at].sum()
    invariant charges.size == at and every done in 0..at { charges[done] <= subtotal.charges[done] }

    charges.push(units - cuts[at])
  }

  Subtotal.new(subtotal.schedule, :net, subtotal.net, charges)
}
