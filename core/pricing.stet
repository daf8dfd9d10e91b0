// Works out the charges on a fixed figure.

import ./charge { Percentage }
import ./fraction { Fraction }
import ./problem { Problem }
import ./rounding { RunningTotals, to_units }
import ./schedule { Schedule }
import ./subtotal { Figure, Subtotal }

// Prices one thing. A negative figure is a credit, so its flat charges are negative too.
internal fn price(schedule: Schedule, fixed: Figure, units: Int) -> Subtotal fails Problem {
  claim if succeeds { result.figure(fixed) == units }

  sign = if units < 0 { -1 } else { 1 }
  flats = schedule.charges.map(charge => if charge.rule is :flat(flat) { sign * flat } else { 0 })
  if fixed == :gross and sign * (units - least_gross(schedule, flats)) < 0 { fail :gross_too_small }

  charges = charges_at(schedule, flats, fixed, units)
  subtotal = Subtotal.new(schedule, fixed, units, charges)

  // Several charges that are all rounded up can overrun a tiny gross.
  if subtotal.net.sign() == -sign { fail :gross_too_small }
  subtotal
}

// Works out the percentage charges afresh from the fixed figures, and rounds each one's total once.
internal fn rounded_once(subtotals: [Subtotal], fixed: Figure) -> List<Subtotal> fails Problem {
  claim if succeeds {
    result.sum(each => each.figure(fixed)) == subtotals.sum(each => each.figure(fixed))
  }

  var totals = RunningTotals.new(), repriced = List<Subtotal>()
  for subtotal in subtotals {
    schedule = subtotal.schedule
    units = subtotal.figure(fixed)
    net = exact_net(schedule, subtotal.charges, fixed, units)
    charges = charges_rounded_by(net, schedule, subtotal.charges, (name, percentage, exact) => {
      totals.add(name, percentage, exact)
    })

    repriced.push(Subtotal.new(schedule, fixed, units, charges))
  }

  repriced
}

// Returns the charges that go with a fixed figure of `units`.
//
// Here and below, `flats` has each flat charge at its position. Its other items are ignored.
internal fn charges_at(schedule: Schedule, flats: [Int], fixed: Figure, units: Int) -> List<Int>
    fails Problem {
  charges_on(exact_net(schedule, flats, fixed, units), schedule, flats)
}

// Returns each charge, rounded by itself.
fn charges_on(net: Fraction, schedule: Schedule, flats: [Int]) -> List<Int> fails Problem {
  charges_rounded_by(
    net,
    schedule,
    flats,
    (_, percentage, exact) => to_units(exact, percentage.rounding),
  )
}

// A charge that's levied on others takes their rounded figures, so that it can be checked from an
// invoice.
fn charges_rounded_by(
  net: Fraction,
  schedule: Schedule,
  flats: [Int],
  round: fn(Str, Percentage, Fraction) -> Int fails Problem,
) -> List<Int> fails Problem {
  var charges = List<Int>()
  for at, charge in schedule.charges.value {
    charges.push(match charge.rule {
      :flat(_) => flats[at]
      :percent(percentage) => {
        exact = levy(percentage, schedule, net, earlier => Fraction.whole(charges[earlier]))
        round(charge.name, percentage, exact)
      }
    })
  }

  charges
}

// Returns the gross at a net of zero, which is the flat charges and what's levied on them.
internal fn least_gross(schedule: Schedule, flats: [Int]) -> i128 fails Problem {
  charges_on(Fraction.whole(0), schedule, flats).sum(charge => i128(charge))
}

// Returns the net that the fixed figure would have if nothing were rounded.
fn exact_net(schedule: Schedule, flats: [Int], fixed: Figure, units: Int) -> Fraction
    fails Problem {
  if fixed == :net { return Fraction.whole(units) }

  // Without rounding, the gross is a straight line in the net, so two points give its inverse.
  at_zero = exact_gross(Fraction.whole(0), schedule, flats)
  slope = exact_gross(Fraction.whole(1), schedule, flats).minus(at_zero)
  net = Fraction.whole(units).minus(at_zero).over(slope)

  // A gross between a free thing's exact gross and its rounded one is that of a free thing.
  if net.sign() == (units - least_gross(schedule, flats)).sign() { net } else { Fraction.whole(0) }
}

fn exact_gross(net: Fraction, schedule: Schedule, flats: [Int]) -> Fraction {
  var charges = List<Fraction>(), gross = copy net
  for at, charge in schedule.charges.value {
    exact = match charge.rule {
      :flat(_) => Fraction.whole(flats[at])
      :percent(percentage) => levy(percentage, schedule, net, earlier => charges[earlier])
    }

    gross = gross.plus(exact)
    charges.push(exact)
  }

  gross
}

// Returns a percentage charge before it's rounded. `earlier` gives a charge by its position.
fn levy(
  percentage: Percentage,
  schedule: Schedule,
  net: Fraction,
  earlier: fn(Int) -> Fraction,
) -> Fraction {
  var base = if percentage.on is :charges(_) { Fraction.whole(0) } else { net }
  for name in percentage.on.names() {
    at = schedule.position(name) else panic("a schedule has each charge that its bases name")
    base = base.plus(earlier(at))
  }

  base.percent(percentage.rate)
}
