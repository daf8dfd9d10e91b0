// Records the difference that rounding for cash makes, as a flat charge.

import ./charge { Charge }
import ./problem { Problem }
import ./schedule { Schedule }
import ./subtotal { Subtotal, merged }

// Returns the schedule that a cash difference is kept under. Its one flat charge is defined as 0,
// since a schedule takes no negative charge, and all the differences of one name have to add up.
fn cash_schedule(name: Str) -> Schedule {
  claim is_cash_schedule(result) and result.charges[0].name == name

  Schedule.new([Charge.flat(name, 0)]) catch _ { panic("a flat charge of 0 is valid") }
}

// A cash difference is known only by the shape of its schedule, which is all that saved text has.
// So a user's own lone flat charge of 0 counts too, and a marker would change its shares.
internal fn is_cash_schedule(schedule: Schedule) -> Bool {
  schedule.charges.size == 1 and schedule.charges[0].rule is :flat(0)
}

// Adds `units` to the flat charge `name`, but only where nothing is levied on it. It first cancels
// what it can, so that 1 off a deposit of 25 leaves no negative component for an order to refuse.
// The rest goes under its `cash_schedule`.
internal fn with_difference(subtotals: [Subtotal], name: Str, units: Int) -> List<Subtotal>
    fails Problem {
  claim if succeeds { is_added_to(result, subtotals, name, units) }
  claim if succeeds and is_only_flat(subtotals, name) { is_only_flat(result, name) }

  var additions = List<Subtotal>(), left = units
  for subtotal in subtotals {
    invariant is_added_to(additions, [], name, units - left)
    invariant if is_only_flat(subtotals, name) { is_only_flat(additions, name) }

    canceled = (-subtotal.charge(name)).clamp(min(left, 0), max(left, 0))
    if canceled != 0 and not subtotal.schedule.levies_on(name) {
      additions.push(lone_charge(subtotal.schedule, name, canceled))
      left -= canceled
    }
  }

  if left != 0 { additions.push(lone_charge(cash_schedule(name), name, left)) }

  merged(copy subtotals + additions)
}

// The charge `name` and the gross have moved by `units`, and nothing else has.
internal spec fn is_added_to(after: [Subtotal], before: [Subtotal], name: Str, units: Int) -> Bool {
  after.sum(each => each.net) == before.sum(each => each.net)
    and after.sum(each => each.gross) == before.sum(each => each.gross) + units
    and every other: Text {
      after.sum(each => each.charge(other)) - before.sum(each => each.charge(other))
        == if other == name { units } else { 0 }
    }
}

internal spec fn is_only_flat(subtotals: [Subtotal], name: Str) -> Bool {
  subtotals.all(each => not each.schedule.has_percentage(name))
}

// Returns a subtotal that has `units` of the charge `name`, and nothing else.
fn lone_charge(schedule: Schedule, name: Str, units: Int) -> Subtotal fails Problem {
  claim if succeeds {
    result.schedule == schedule and result.net == 0 and result.gross == units
  }

  claim if succeeds {
    every other: Text {
      result.charge(other) == if other == name { units } else { 0 }
    }
  }

  at = schedule.position(name) else panic("the schedule has that charge")
  var charges = List.filled(schedule.charges.size, 0)
  charges[at] = units
  Subtotal.new(schedule, :net, 0, charges)
}
