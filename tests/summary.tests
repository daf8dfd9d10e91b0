import netgross { Amount, Charge, Figure, Percent, Schedule, SummaryRow }
import ./samples { Line, base_on, basket, summary_text, vat, wine }

test "a summary has a row for each name and rate, whatever the schedule or rounding" {
  with_cess =
    Schedule.new([Charge.percent("Tax", 10), Charge.percent("Cess", 4, on: :charges(["Tax"]))])
  rounded_down = Schedule.new([Charge.percent("Tax", 10, rounding: :down)])
  total = Amount.from_net(10_000, with_cess).plus(Amount.from_net(2555, rounded_down))
  expect summary_text(total) == "Cess 4%: 40 on 1000; Tax 10%: 1255 on 12555"
}

test "a flat charge's row has no rate or base" {
  expect Amount.from_net(500, wine()).summary() == [
    SummaryRow { name: "Duty", rate: none, base: none, charge: 267 },
    SummaryRow { name: "VAT", rate: 20, base: 767, charge: 153 },
  ]
}

test "a summary's rows go by name, then flat first, then rising rate" {
  flats = Schedule.new([Charge.flat("duty", 1), Charge.flat("VAT", 7), Charge.flat("Duty", 3)])
  schedules = [vat(100), vat(7.25), wine(), vat(0), flats]
  total = Amount.sum(:net, schedules.map(schedule => Amount.from_net(400, schedule)))
  expect summary_text(total)
    == "Duty: 270; VAT: 7; VAT 0%: 0 on 400; VAT 7.25%: 29 on 400; VAT 20%: 133 on 667; "
      + "VAT 100%: 400 on 400; duty: 1"
}

test "a summary rounds nothing afresh" {
  expect summary_text(Amount.from_net(2, vat(20)).times(1000)) == "VAT 20%: 0 on 2000"
}

test "a summary leaves out a row only if all its figures are 0" {
  exchange = Amount.from_net(3, vat(20)).times(10).minus(Amount.from_net(30, vat(20)))
  expect summary_text(exchange) == "VAT 20%: 4 on 0"
  expect summary_text(Amount.from_net(500, wine()).times(0)) == ""
  expect summary_text(Amount.from_net(50, vat(20)).minus(Amount.from_net(50, vat(20, :up)))) == ""
}

test "the largest amount has a summary" {
  largest = Amount.from_net(Int.max_value() - 1, vat(0)).plus(Amount.from_net(1, vat(0, :up)))
  expect summary_text(largest) == "VAT 0%: 0 on {Int.max_value()}"
}

test "a sum's summary is what a reader would add up from its lines" (fixed: Figure, lines: [Line]) {
  // A flat charge has a rate of -1 here, which also puts it first.
  var figures = Map<(Text, Int), (Int, Int)>()
  for line in lines {
    amount = line.amount(fixed)
    for charge in line.schedule().charges.value {
      (rate, base) = match charge.rule {
        :flat(_) => (-1, 0)
        :percent(percentage) => (percentage.rate.units, base_on(amount, percentage))
      }

      edit row = figures.get_or_insert((charge.name, rate), (0, 0))
      row = (row.0 + base, row.1 + amount.charge(charge.name))
    }
  }

  figures.retain((_, row) => row != (0, 0))
  expect basket(fixed, lines).summary() == figures.keys().sorted().map(((name, rate)) => {
    (base, charge) = figures[(name, rate)]
    if rate < 0 { return SummaryRow { name, rate: none, base: none, charge } }
    SummaryRow { name, rate: Percent.units(rate), base, charge }
  })
}
