// What it means for a list of charges to have the right sizes. The list may be unfinished.

part of pricing

internal spec fn keep_flats(schedule: Schedule, charges: [Int], flats: [Int]) -> Bool {
  charges.size <= schedule.charges.size and every at in 0..charges.size {
    if schedule.charges[at].rule is :flat(_) { flats.get(at) == charges[at] }
  }
}

internal spec fn are_levied_on(net: Int, schedule: Schedule, charges: [Int]) -> Bool {
  charges.size <= schedule.charges.size and every at in 0..charges.size {
    if schedule.charges[at].rule is :percent(percentage) {
      is_percent_of(
        charges[at],
        base_of(percentage, schedule, net, charges[..at]),
        percentage.rate,
        percentage.rounding,
      )
    }
  }
}

spec fn base_of(percentage: Percentage, schedule: Schedule, net: Int, earlier: [Int]) -> Int {
  on_charges = percentage.on.names().sum(name => units_of(name, schedule, earlier))
  if percentage.on is :charges(_) { on_charges } else { net + on_charges }
}

spec fn units_of(name: Str, schedule: Schedule, earlier: [Int]) -> Int {
  at = schedule.position(name) else return 0
  earlier.get(at) else 0
}

internal spec fn is_levied_on_its_net(subtotal: Subtotal) -> Bool {
  every charge in subtotal.schedule.charges.value {
    if charge.rule is :percent(percentage) {
      is_percent_of(
        subtotal.charge(charge.name),
        base_in(subtotal, percentage),
        percentage.rate,
        percentage.rounding,
      )
    }
  }
}

internal spec fn base_in(subtotal: Subtotal, percentage: Percentage) -> Int {
  on_charges = percentage.on.names().sum(name => subtotal.charge(name))
  if percentage.on is :charges(_) { on_charges } else { subtotal.net + on_charges }
}

proof fn bases_are_on_the_invoice(subtotal: Subtotal) {
  require are_levied_on(subtotal.net, subtotal.schedule, subtotal.charges)
  claim is_levied_on_its_net(subtotal)

  prove every at, charge in subtotal.schedule.charges.value {
    if charge.rule is :percent(percentage) {
      subtotal.charge(charge.name) == subtotal.charges[at]
        and base_in(subtotal, percentage)
          == base_of(percentage, subtotal.schedule, subtotal.net, subtotal.charges[..at])
    }
  }
}
