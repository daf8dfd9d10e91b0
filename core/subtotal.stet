// The part of an amount that was priced under one schedule.

import json { Json }
import ./problem { Problem }
import ./schedule { Rates, Schedule }

// The figure before the charges, or the one after them.
pub type Figure = net | gross

// `charges` has the minor units of each of the schedule's charges, in the same order.
internal type Subtotal {
  internal readonly schedule: Schedule,
  internal readonly net: Int,
  internal readonly charges: List<Int>,
  internal readonly gross: Int,
} where charges.size == schedule.charges.size
  claim @net + @charges.sum() == @gross

pub Subtotal is Equal

// The `fixed` figure is `units`, and the other is whatever the charges make it.
internal fn Subtotal.new(
  schedule: Schedule,
  fixed: Figure,
  units: Int,
  take charges: List<Int>,
) -> Subtotal fails Problem {
  require charges.size == schedule.charges.size

  charged = charges.sum(charge => i128(charge))
  match fixed {
    :net => Subtotal { schedule, net: units, charges, gross: narrow(units + charged) }
    :gross => Subtotal { schedule, net: narrow(units - charged), charges, gross: units }
  }
}

internal fn Subtotal.figure(self, which: Figure) -> Int {
  match which {
    :net => @net
    :gross => @gross
  }
}

// A charge that isn't in the schedule comes to nothing.
internal fn Subtotal.charge(self, name: Str) -> Int {
  if @schedule.position(name) is some(at) { @charges[at] } else { 0 }
}

// The same, but of just the first `count` charges.
internal spec fn Subtotal.charge_among(self, count: Int, name: Str) -> Int {
  if @schedule.position(name) is some(at) and at < count { @charges[at] } else { 0 }
}

// The charge `name`, if it has one of these rates.
internal spec fn Subtotal.charge_at(self, name: Str, rates: Rates) -> Int {
  if @schedule.has_rate(name, rates) { @charge(name) } else { 0 }
}

// Where a subtotal keeps one of its components.
internal type Place = net | charge(at: Int)

internal fn Subtotal.units_at(self, place: Place) -> Int {
  match place {
    :net => @net
    :charge(at) => @charges[at]
  }
}

// Adds `units` to one component, and so to the gross.
internal fn Subtotal.add_at(edit self, place: Place, units: Int) fails Problem {
  claim @schedule == old @schedule
  claim if succeeds {
    @gross == old @gross + units and @net == old @net + (if place is :net { units } else { 0 })
  }

  claim if succeeds {
    every name: Text {
      @charge(name)
        == (old self).charge(name)
          + (if place is :charge(at) and @schedule.position(name) == at { units } else { 0 })
    }
  }

  sum = narrow(i128(@units_at(place)) + units)
  @gross = narrow(i128(@gross) + units)
  match place {
    :net => @net = sum
    :charge(at) => @charges[at] = sum
  }
}

// The sum of the net and the charges, taken without their signs.
internal fn Subtotal.magnitude(self) -> i128 {
  i128(@net).abs() + @charges.sum(charge => i128(charge).abs())
}

// Adds up the subtotals that share a schedule. The result is sorted by schedule, so it doesn't
// depend on the order in which amounts were added.
internal fn merged(take subtotals: List<Subtotal>) -> List<Subtotal> fails Problem {
  claim if succeeds { have_same_totals(result, old subtotals) }
  claim if succeeds { have_schedules_of(result, old subtotals) }

  subtotals.sort_with((a, b) => a.schedule.sort_key.value < b.schedule.sort_key.value)
  var totals = List<Subtotal>()
  for done, subtotal in subtotals {
    invariant have_same_totals(totals, subtotals[..done])
    invariant have_schedules_of(totals, subtotals)

    if totals.last() is some(last) and last.schedule == subtotal.schedule {
      totals[totals.size - 1] = last.plus(subtotal)
    } else {
      totals.push(subtotal)
    }
  }

  totals
}

internal spec fn have_same_totals(a: [Subtotal], b: [Subtotal]) -> Bool {
  a.sum(each => each.net) == b.sum(each => each.net)
    and a.sum(each => each.gross) == b.sum(each => each.gross)
    and every name: Text {
      a.sum(each => each.charge(name)) == b.sum(each => each.charge(name))
    }
}

internal spec fn have_schedules_of(totals: [Subtotal], parts: [Subtotal]) -> Bool {
  totals.all(total => parts.any(part => part.schedule == total.schedule))
}

internal fn Subtotal.plus(self, other: Subtotal) -> Subtotal fails Problem {
  proved require @schedule == other.schedule
  claim if succeeds {
    result.net == @net + other.net and result.gross == @gross + other.gross
  }

  claim if succeeds {
    every name: Text { result.charge(name) == @charge(name) + other.charge(name) }
  }

  charges = List.filled_by(@charges.size, at => narrow(i128(@charges[at]) + other.charges[at]))

  // Without this, the gross is only proved by the longer search.
  proof sums_add_up(@charges, other.charges, charges)
  Subtotal.new(@schedule, :net, narrow(i128(@net) + other.net), charges)
}

proof fn sums_add_up(a: [Int], b: [Int], totals: [Int]) {
  require a.size == totals.size, b.size == totals.size
  require every at in 0..totals.size { totals[at] == a[at] + b[at] }
  claim totals.sum() == a.sum() + b.sum()

  last = totals.size - 1
  if last >= 0 { sums_add_up(a[..last], b[..last], totals[..last]) }
}

// Multiplies by a whole number, which needs no rounding.
internal fn multiplied(subtotals: [Subtotal], count: Int) -> List<Subtotal> fails Problem {
  claim if succeeds { are_multiples(result, subtotals, count) }

  var products = List<Subtotal>()
  for done, subtotal in subtotals {
    invariant are_multiples(products, subtotals[..done], count)

    products.push(subtotal.times(count))
  }

  products
}

internal spec fn are_multiples(products: [Subtotal], subtotals: [Subtotal], factor: Int) -> Bool {
  products.sum(each => each.net) == factor * subtotals.sum(each => each.net)
    and products.sum(each => each.gross) == factor * subtotals.sum(each => each.gross)
    and every name: Text {
      products.sum(each => each.charge(name)) == factor * subtotals.sum(each => each.charge(name))
    }
}

fn Subtotal.times(self, count: Int) -> Subtotal fails Problem {
  claim if succeeds {
    result.net == @net * count
      and result.gross == @gross * count
      and every name: Text { result.charge(name) == @charge(name) * count }
  }

  var charges = List<Int>()
  for done, units in @charges {
    invariant charges.size == done and every at in 0..done { charges[at] == @charges[at] * count }

    charges.push(narrow(i128(units) * count))
  }

  Subtotal.new(@schedule, :net, narrow(i128(@net) * count), charges)
}

internal data SavedSubtotal is Json { schedule: Schedule, net: Int, charges: List<Int>, gross: Int }

pub Subtotal is StandIn {
  fn stand_in(self) -> SavedSubtotal {
    SavedSubtotal { schedule: @schedule, net: @net, charges: @charges, gross: @gross }
  }

  rejection = "must have a figure for each charge, and add up to its gross"

  fn from_stand_in(take saved: SavedSubtotal) -> Subtotal? {
    if saved.charges.size != saved.schedule.charges.size { return none }
    subtotal = Subtotal.new(saved.schedule, :net, saved.net, saved.charges) catch _ { return none }
    if subtotal.gross == saved.gross { subtotal } else { none }
  }
}

internal fn narrow(units: i128) -> Int fails Problem { Int.of(units) else fail :too_large }
