// Records the difference that rounding for cash makes, as a flat charge.

import ./charge { Charge }
import ./problem { Problem }
import ./schedule { Schedule }
import ./subtotal { Subtotal, merged }

// Adds `units` to the flat charge `name`, but only where nothing is levied on it. It first cancels
// what it can, so that 1 off a deposit of 25 leaves no negative component for an order to refuse.
// The rest has a schedule of its own.
internal fn with_difference(subtotals: [Subtotal], name: Str, units: Int) -> List<Subtotal>
    fails Problem {
  claim if succeeds { is_added_to(result, subtotals, name, units) }
  claim if succeeds and is_only_flat(subtotals, name) { is_only_flat(result, name) }

  var parts = List<Subtotal>(), left = units
  for subtotal in subtotals {
    invariant is_added_to(parts, [], name, units - left)
    invariant if is_only_flat(subtotals, name) { is_only_flat(parts, name) }

    canceled = (-subtotal.charge(name)).clamp(min(left, 0), max(left, 0))
    if canceled != 0 and not subtotal.schedule.levies_on(name) {
      parts.push(lone_charge(subtotal.schedule, name, canceled))
      left -= canceled
    }
  }

  if left != 0 {
    own = Schedule.new([Charge.flat(name, 0)]) catch _ { panic("a flat charge of 0 is valid") }
    parts.push(lone_charge(own, name, left))
  }

  merged(copy subtotals + parts)
}

// The charge `name` and the gross have moved by `units`, and nothing else has.
internal spec fn is_added_to(after: [Subtotal], before: [Subtotal], name: Str, units: Int) -> Bool {
  after.sum(each => each.net) == before.sum(each => each.net)
    and after.sum(each => each.gross) == before.sum(each => each.gross) + units
    and every other: Text {
      after.sum(each => each.charge(other)) - before.sum(each => each.charge(other))
        == if other == name { units } else { 0 }
    }
}

internal spec fn is_only_flat(subtotals: [Subtotal], name: Str) -> Bool {
  subtotals.all(each => not each.schedule.has_percentage(name))
}

// Returns a subtotal that has `units` of the charge `name`, and nothing else.
fn lone_charge(schedule: Schedule, name: Str, units: Int) -> Subtotal fails Problem {
  claim if succeeds {
    result.schedule == schedule and result.net == 0 and result.gross == units
  }

  claim if succeeds {
    every other: Text {
      result.charge(other) == if other == name { units } else { 0 }
    }
  }

  at = schedule.position(name) else panic("the schedule has that charge")
  var charges = List.filled(schedule.charges.size, 0)
  charges[at] = units
  Subtotal.new(schedule, :net, 0, charges)
}
