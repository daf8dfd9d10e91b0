// Takes a discount off a fixed figure, and lets the percentage charges follow.

part proofs/discount

import decimal
import ./charge { Percent }
import ./fraction { Fraction }
import ./pricing
import ./problem { Problem }
import ./rounding { to_units }
import ./sharing { share_out }
import ./subtotal { Figure, Subtotal, narrow }

// Returns what a discount of `rate` percent comes to.
internal fn percent_of(units: Int, rate: Percent, rounding: Round) -> Int fails Problem {
  if rate < 0 or rate > 100 { fail :percent_out_of_range }
  to_units(Fraction.whole(units).percent(rate), rounding)
}

// How far a subtotal's fixed figure would fall if it were made free. A credit has no room for a
// discount.
internal fn room_in(subtotal: Subtotal, fixed: Figure) -> Int fails Problem {
  if subtotal.net < 0 or subtotal.figure(fixed) <= 0 { return 0 }

  match fixed {
    :net => subtotal.net
    :gross => narrow(subtotal.gross - charges_when_free(subtotal).sum(units => i128(units)))
  }
}

// The flat charges and what's levied on them, rounded once, with none higher than it was.
fn charges_when_free(subtotal: Subtotal) -> List<Int> fails Problem { repriced(subtotal, :net, 0) }

// Takes `units` in all off the subtotals' fixed figures.
internal fn spread(subtotals: [Subtotal], fixed: Figure, units: Int) -> List<Subtotal>
    fails Problem {
  require units > 0
  claim if succeeds { is_lower(result, subtotals) }
  claim if succeeds { none_turn_negative(result, subtotals) }
  claim if succeeds {
    result.sum(each => each.figure(fixed)) == subtotals.sum(each => each.figure(fixed)) - units
  }

  rooms = subtotals.map(subtotal => room_in(subtotal, fixed))
  if units > rooms.sum(room => i128(room)) { fail :gross_too_small }

  cuts = share_out(units, rooms, (at, cut) => is_refused(subtotals[at], fixed, cut))
  var discounted = List<Subtotal>()
  discounted.reserve(subtotals.size)
  for at, subtotal in subtotals {
    invariant discounted.sum(each => each.figure(fixed))
      == subtotals[..at].sum(each => each.figure(fixed)) - cuts[..at].sum()
    invariant none_turn_negative(discounted, subtotals[..at])

    discounted.push(reduced(subtotal, fixed, cuts[at], rooms[at]))
  }

  discounted
}

fn is_refused(subtotal: Subtotal, fixed: Figure, cut: Int) -> Bool fails Problem {
  // Charges can't overrun a fixed net, and only a negative one can take another below zero. Making
  // such a schedule free never saves the discount, as its charges only fall further. But they may
  // then not fit, so leaving it untried would turn a `:too_large` into a `:gross_too_small`.
  if fixed == :net and subtotal.charges.all(units => units >= 0) { return false }

  _ = rounded_afresh(subtotal, fixed, cut) catch :gross_too_small { return true }
  false
}

// Takes `cut` off the fixed figure. The subtotal is made free if that's all its `room`.
fn reduced(subtotal: Subtotal, fixed: Figure, cut: Int, room: Int) -> Subtotal fails Problem {
  require cut >= 0
  claim if succeeds { has_no_new_negative(result, subtotal) }
  claim if succeeds { result.figure(fixed) == subtotal.figure(fixed) - cut }
  claim if succeeds {
    result.net <= subtotal.net and result.gross <= subtotal.gross
  }

  claim if succeeds {
    every name: Text { result.charge(name) <= subtotal.charge(name) }
  }

  if cut == 0 { return without_share(subtotal, fixed) }
  if cut == room { made_free(subtotal, fixed, cut) } else { rounded_afresh(subtotal, fixed, cut) }
}

// Returns what becomes of a schedule when all of a discount falls on others.
fn without_share(subtotal: Subtotal, fixed: Figure) -> Subtotal fails Problem {
  match (fixed, subtotal.net.sign()) {
    // If only those with a share were rounded afresh, a larger discount could leave a larger bill.
    // A share of 0 is never refused, though.
    (:net, 1) => rounded_afresh(subtotal, :net, 0) catch _ { subtotal }
    (:net, 0) => without_leftovers(subtotal)
    // Off a gross, a charge could only fall if the net rose. And a credit takes no discount.
    else => subtotal
  }
}

// Its charges are those on a net of 0, and aren't worked back from the gross that's left.
fn made_free(subtotal: Subtotal, fixed: Figure, cut: Int) -> Subtotal fails Problem {
  with_charges(subtotal, fixed, cut, charges_when_free(subtotal))
}

inline fn rounded_afresh(subtotal: Subtotal, fixed: Figure, cut: Int) -> Subtotal fails Problem {
  with_charges(subtotal, fixed, cut, repriced(subtotal, fixed, subtotal.figure(fixed) - cut))
}

// Takes `cut` off the fixed figure and lowers the charges to these, unless that would raise the net
// or make something negative.
fn with_charges(subtotal: Subtotal, fixed: Figure, cut: Int, take charges: List<Int>) -> Subtotal
    fails Problem {
  var discounted = Subtotal.new(subtotal.schedule, fixed, subtotal.figure(fixed) - cut, charges)
  if discounted.net < 0 { fail :gross_too_small }

  // Charges that were rounded up can fall by more than the cut, and the net would gain the rest.
  if discounted.net > subtotal.net {
    discounted = cut_from_charges(subtotal, discounted.charges, cut)
  }

  if any_turns_negative(subtotal.charges, discounted.charges) { fail :gross_too_small }
  discounted
}

fn any_turns_negative(before: [Int], after: [Int]) -> Bool {
  for at, units in after {
    if units < 0 <= before[at] { return true }
  }

  false
}

// A share of a sum can leave a schedule with no net, but a unit of a charge. No discount would
// reach that charge, so it's dropped if it has nothing left to be levied on.
fn without_leftovers(subtotal: Subtotal) -> Subtotal fails Problem {
  due = repriced(subtotal, :net, subtotal.net)
  charges = List.filled_by(due.size, at => if due[at] == 0 { 0 } else { subtotal.charges[at] })
  Subtotal.new(subtotal.schedule, :net, subtotal.net, charges)
}

// Returns the charges on a fixed figure of `units`. Where many lines each rounded a charge down,
// rounding it afresh could outweigh the discount. Such a charge stays as it was, as a flat one
// does, and the others are worked out around it.
fn repriced(subtotal: Subtotal, fixed: Figure, units: Int) -> List<Int> fails Problem {
  claim if succeeds {
    result.size == subtotal.charges.size
      and every at in 0..result.size { result[at] <= subtotal.charges[at] }
  }

  var schedule = subtotal.schedule
  loop {
    charges = pricing.charges_at(schedule, subtotal.charges, fixed, units)
    at = first_rise(subtotal.charges, charges) else return charges
    schedule = schedule.with_flat_at(at)
  }
}

fn first_rise(before: [Int], after: [Int]) -> Int? {
  for at, units in after {
    if units > before[at] { return at }
  }

  none
}

// Leaves the net, and spreads `cut` over the charges by how far each is above its `lowest`.
fn cut_from_charges(subtotal: Subtotal, lowest: [Int], cut: Int) -> Subtotal fails Problem {
  require cut >= 0, lowest.size == subtotal.charges.size
  claim if succeeds {
    result.net == subtotal.net and result.gross == subtotal.gross - cut
  }

  claim if succeeds {
    every name: Text { result.charge(name) <= subtotal.charge(name) }
  }

  rooms = List.filled_by(lowest.size, at => narrow(i128(subtotal.charges[at]) - lowest[at]))
  cuts = decimal.split_by_weights(cut, rooms) else panic("a net only rises if a charge falls")
  var charges = List<Int>()
  for at, units in subtotal.charges {
    invariant charges.sum() == subtotal.charges[..at].sum() - cuts[..at].sum()
    invariant charges.size == at and every done in 0..at { charges[done] <= subtotal.charges[done] }

    charges.push(units - cuts[at])
  }

  Subtotal.new(subtotal.schedule, :net, subtotal.net, charges)
}
