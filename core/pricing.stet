// Works out the charges on a fixed figure.

part proofs/pricing

import ./charge { Percentage }
import ./fraction { Fraction }
import ./problem { Problem }
import ./rounding { RunningTotals, is_percent_of, to_units }
import ./schedule { Schedule }
import ./subtotal { Figure, Subtotal }

// Prices one thing. A negative figure is a credit, so its flat charges are negative too.
internal fn price(schedule: Schedule, fixed: Figure, units: Int) -> Subtotal fails Problem {
  claim if succeeds { result.figure(fixed) == units }
  claim if succeeds { result.schedule == schedule }
  claim if succeeds {
    every at, charge in schedule.charges.value {
      if charge.rule is :flat(flat) {
        result.charges[at] == if units < 0 { -flat } else { flat }
      }
    }
  }

  claim if succeeds and fixed == :net { is_levied_on_its_net(result) }

  sign = if units < 0 { -1 } else { 1 }
  flats = schedule.charges.map(charge => if charge.rule is :flat(flat) { sign * flat } else { 0 })
  if fixed == :gross and sign * (units - least_gross(schedule, flats)) < 0 { fail :gross_too_small }

  charges = charges_at(schedule, flats, fixed, units)
  subtotal = Subtotal.new(schedule, fixed, units, charges)

  // Several charges that are all rounded up can overrun a tiny gross.
  if subtotal.net.sign() == -sign { fail :gross_too_small }
  prove if fixed == :net { is_levied_on_its_net(subtotal) } by {
    bases_are_on_the_invoice(subtotal)
  }

  subtotal
}

// Works out the percentage charges afresh from the fixed figures, and rounds each one's total once.
internal fn rounded_once(subtotals: [Subtotal], fixed: Figure) -> List<Subtotal> fails Problem {
  claim if succeeds {
    result.sum(each => each.figure(fixed)) == subtotals.sum(each => each.figure(fixed))
  }

  var totals = RunningTotals.new(), repriced = List<Subtotal>()
  for subtotal in subtotals {
    schedule = subtotal.schedule
    units = subtotal.figure(fixed)
    net = exact_net(schedule, subtotal.charges, fixed, units)
    charges = charges_added_to(edit totals, net, schedule, subtotal.charges)
    repriced.push(Subtotal.new(schedule, fixed, units, charges))
  }

  repriced
}

// Returns the charges that go with a fixed figure of `units`.
//
// Here and below, `flats` has each flat charge at its position. Its other items are ignored.
internal fn charges_at(schedule: Schedule, flats: [Int], fixed: Figure, units: Int) -> List<Int>
    fails Problem {
  charges_on(exact_net(schedule, flats, fixed, units), schedule, flats)
}

// Returns each charge, rounded by itself.
fn charges_on(net: Fraction, schedule: Schedule, flats: [Int]) -> List<Int> fails Problem {
  claim if succeeds {
    result.size == schedule.charges.size and keep_flats(schedule, result, flats)
  }

  claim if succeeds and net.bottom() == 1 { are_levied_on(net.top(), schedule, result) }

  var charges = List<Int>()
  for at, charge in schedule.charges.value {
    // A base only has earlier charges, so adding one leaves those before it right.
    invariant if net.bottom() == 1 { are_levied_on(net.top(), schedule, charges) }

    charges.push(match charge.rule {
      :flat(_) => flats[at]
      :percent(percentage) =>
        to_units(levy_on_rounded(percentage, schedule, net, charges), percentage.rounding)
    })
  }

  charges
}

// Returns how far each charge moves its rounded total.
fn charges_added_to(
  edit totals: RunningTotals,
  net: Fraction,
  schedule: Schedule,
  flats: [Int],
) -> List<Int> fails Problem {
  var charges = List<Int>()
  for at, charge in schedule.charges.value {
    charges.push(match charge.rule {
      :flat(_) => flats[at]
      :percent(percentage) =>
        totals.add(charge.name, percentage, levy_on_rounded(percentage, schedule, net, charges))
    })
  }

  charges
}

// A charge that's levied on others takes their rounded figures, so that it can be checked from an
// invoice.
fn levy_on_rounded(
  percentage: Percentage,
  schedule: Schedule,
  net: Fraction,
  earlier: [Int],
) -> Fraction {
  claim if net.bottom() == 1 {
    result.has_terms(
      base_of(percentage, schedule, net.top(), earlier) * percentage.rate.units,
      100_000_000,
    )
  }

  spec names = percentage.on.names()
  var base = net_in_base(percentage, net)
  spec start = base.top()
  for done, name in percentage.on.names() {
    invariant if net.bottom() == 1 {
      base.has_terms(start + names[..done].sum(each => units_of(each, schedule, earlier)), 1)
    }

    base = base.plus(Fraction.whole(earlier[position_of(name, schedule)]))
  }

  base.percent(percentage.rate)
}

// Returns the gross at a net of zero, which is the flat charges and what's levied on them.
fn least_gross(schedule: Schedule, flats: [Int]) -> i128 fails Problem {
  charges_on(Fraction.whole(0), schedule, flats).sum(charge => i128(charge))
}

// Returns the net that the fixed figure would have if nothing were rounded.
fn exact_net(schedule: Schedule, flats: [Int], fixed: Figure, units: Int) -> Fraction
    fails Problem {
  if fixed == :net { return Fraction.whole(units) }

  // Without rounding, the gross is a straight line in the net, so two points give its inverse.
  at_zero = exact_gross(Fraction.whole(0), schedule, flats)
  slope = exact_gross(Fraction.whole(1), schedule, flats).minus(at_zero)
  net = Fraction.whole(units).minus(at_zero).over(slope)
  if net.sign() == (units - least_gross(schedule, flats)).sign() { return net }

  // A gross between a free thing's exact gross and its rounded one has a free thing's charges. Its
  // sliver of net still counts toward a total, so that's only dropped where it would change them.
  zero = Fraction.whole(0)
  if charges_on(net, schedule, flats) == charges_on(zero, schedule, flats) { net } else { zero }
}

fn exact_gross(net: Fraction, schedule: Schedule, flats: [Int]) -> Fraction {
  var charges = List<Fraction>(), gross = copy net
  for at, charge in schedule.charges.value {
    exact = match charge.rule {
      :flat(_) => Fraction.whole(flats[at])
      :percent(percentage) => levy_on_exact(percentage, schedule, net, charges)
    }

    gross = gross.plus(exact)
    charges.push(exact)
  }

  gross
}

fn levy_on_exact(
  percentage: Percentage,
  schedule: Schedule,
  net: Fraction,
  earlier: [Fraction],
) -> Fraction {
  var base = net_in_base(percentage, net)
  for name in percentage.on.names() { base = base.plus(earlier[position_of(name, schedule)]) }

  base.percent(percentage.rate)
}

fn net_in_base(percentage: Percentage, net: Fraction) -> Fraction {
  if percentage.on is :charges(_) { Fraction.whole(0) } else { net }
}

fn position_of(name: Str, schedule: Schedule) -> Int {
  schedule.position(name) else panic("a schedule has each charge that its bases name")
}
