// Rounding on the total, and the report that compares that with rounding each line.

import netgross { Amount, Charge, Figure, Percent, Schedule }
import ./samples {
  Drafts, Line, Price, Rate, SignedPrice, basket, schedule_of, vat, whole_rate, with_duty,
}

test "with a fixed net, the rounding difference shows in the gross" {
  report = Amount.from_net(333, vat(20)).times(3).rounding_report()
  expect "{report.by_line}" == "999 net + 201 VAT = 1200 gross"
  expect "{report.on_total}" == "999 net + 200 VAT = 1199 gross"
  expect "{report.difference}" == "0 net + 1 VAT = 1 gross"
}

test "with a fixed gross, the rounding difference shows in the net" {
  report = Amount.from_gross(99, vat(20)).times(10).rounding_report()
  expect "{report.on_total}" == "825 net + 165 VAT = 990 gross"
  expect "{report.difference}" == "-5 net + 5 VAT = 0 gross"
}

expect Amount.sum(:net, []).rounding_report().difference.is_zero()

test "a single line has no rounding difference" (fixed: Figure, line: Line) {
  expect line.amount(fixed).rounding_report().difference.is_zero()
}

test "a total that was rounded once has no rounding difference" (fixed: Figure, lines: [Line]) {
  expect basket(fixed, lines).rounded_once().rounding_report().difference.is_zero()
}

test "under one schedule, the total is priced as one large line" (
  fixed: Figure,
  drafts: Drafts,
  extras: [Price],
) {
  lines = extras.map(extra => Line { kind: :other(drafts), extra, is_credit: false })
  total = basket(fixed, lines)
  schedule = Schedule.new(schedule_of(drafts).charges.map(charge => {
    if charge.rule is :flat(units) { Charge.flat(charge.name, units * lines.size) } else { charge }
  }))

  rounded = total.rounded_once()
  expected = match fixed {
    :net => Amount.from_net(total.net, schedule)
    :gross => Amount.from_gross(total.gross, schedule) catch :gross_too_small { return }
  }

  expect rounded.minus(expected).is_zero()
}

test "a tax that several schedules share is rounded once" (lines: [(SignedPrice, u8)]) {
  total = Amount.sum(:net, lines.map(((net, duty)) => Amount.from_net(net, with_duty(duty))))
  rounded = total.rounded_once()
  expect rounded.charge("Duty") == total.charge("Duty")
  expect rounded.charge("VAT") == (total.net + total.charge("Duty")).mul_div(1, 5, :half_up)
}

test "a tax that several schedules take out of fixed grosses is rounded once" (
  lines: [(Price, u8)],
) {
  total = Amount.sum(
    :gross,
    lines.map(((extra, duty)) => Amount.from_gross(400 + extra, with_duty(duty))),
  )
  expect total.rounded_once().charge("VAT") == total.gross.mul_div(1, 6, :half_up)
}

test "one tax on everything comes out of the total gross, however that's made up" (
  lines: [(SignedPrice?, u8)],
  rate: Rate,
  rounding: Round,
) {
  tax = Charge.percent("VAT", rate.percent(), :net_and(["Duty"]), rounding)
  total = Amount.sum(:net, lines.map(((net, duty)) => {
    Amount.from_net(net else 0, Schedule.new([Charge.flat("Duty", duty), tax]))
  }))

  units = rate.percent().units
  expect total.with_fixed(:gross).rounded_once().charge("VAT")
    == total.gross.mul_div(units, whole_rate + units, rounds_as(rounding))
}

test "a fee with no net counts toward the total like any other gross" {
  total = Amount.from_gross(995, vat(20)).plus(Amount.from_gross(364, with_duty(303)))
  expect "{total}" == "829 net + 303 Duty + 227 VAT = 1359 gross"
  expect "{total.rounded_once()}" == "829 net + 303 Duty + 227 VAT = 1359 gross"
}

test "two rates of one tax are rounded apart" {
  total = Amount.from_net(2, vat(20)).plus(Amount.from_net(8, vat(5)))
  expect total.rounded_once().charge("VAT") == 0
}

test "two rates that differ in their last place are rounded apart" {
  total = Amount.from_net(2, vat(20)).plus(Amount.from_net(2, vat(20.000001)))
  expect total.rounded_once().charge("VAT") == 0
}

test "two ways of rounding one tax are rounded apart" {
  total = Amount.from_net(11, vat(10, :up)).plus(Amount.from_net(15, vat(10, :half_up)))
  expect total.rounded_once().charge("VAT") == 4
}

test "two taxes at one rate are rounded apart" {
  schedule = Schedule.new([Charge.percent("State", 10), Charge.percent("City", 10)])
  expect "{Amount.from_net(7, schedule).times(2).rounded_once()}"
    == "14 net + 1 State + 1 City = 16 gross"
}

test "two names for one way of rounding are rounded together" {
  (one, other) = each((Round.down, Round.floor), (Round.up, Round.ceiling))
  total = Amount.from_net(15, vat(10, one)).plus(Amount.from_net(15, vat(10, other)))
  expect total.rounded_once().charge("VAT") == 3
}

// With so few taxes, generated lines often share one. Their duties keep their schedules apart.
table Tax  | label: Str | rate: Percent {
  standard | "VAT"      | 9.975
  reduced  | "VAT"      | 9.9
  levy     | "Levy"     | 9.975
}

data TaxedLine { net: SignedPrice, duty: u8, tax: Tax, rounding: Round }

table rounds_as(rounding: Round) -> Round {
  :floor   => :down
  :ceiling => :up
  else     => rounding
}

test "a total is rounded once for each name, rate and way of rounding" (lines: [TaxedLine]) {
  total = Amount.sum(:net, lines.map(line => {
    tax = Charge.percent(line.tax.label, line.tax.rate, rounding: line.rounding)
    Amount.from_net(line.net, Schedule.new([Charge.flat("Duty", line.duty), tax]))
  }))

  var expected = Map<Text, Int>()
  for (tax, rounding), group in lines.group_by(line => (line.tax, rounds_as(line.rounding))) {
    units = group.sum(line => line.net).mul_div(tax.rate.units, whole_rate, rounding)
    expected.get_or_insert(tax.label, 0) += units else panic("a sample's charges are small")
  }

  on_total = total.rounding_report().on_total
  for name, units in expected { expect on_total.charge(name) == units }
}

test "a tax that every line rounded away comes out of the net, even if there's none" {
  report = Amount.from_gross(2, with_duty(2)).times(300).rounding_report()
  expect "{report.by_line}" == "0 net + 600 Duty + 0 VAT = 600 gross"
  expect "{report.on_total}" == "-100 net + 600 Duty + 100 VAT = 600 gross"
}
