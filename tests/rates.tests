// Shares and reversals of a sum of many schedules, where tax could move from one rate to another.

import netgross { Amount, Balance, Base, Charge, Schedule, SummaryRow }
import ./samples { summary_text }

// Each line has its own shipping, and so its own schedule.
fn shipped(count: Int, on: Base = :net) -> Amount {
  Amount.sum(:net, List.filled_by(count, at => Amount.from_net(100, Schedule.new([
    Charge.flat("Shipping", 100 + at),
    Charge.percent("VAT", if at % 2 == 0 { 5 } else { 20 }, on),
  ]))))
}

// Returns the rows at 5% and at 20%.
fn vat_rows(amount: Amount) -> (SummaryRow, SummaryRow) {
  rows = amount.summary()
  (rows[1], rows[2])
}

fn has_base(row: SummaryRow, low: Int, high: Int) -> Bool {
  row.base is some(base) and low <= base <= high
}

test "a refund gives back the tax at each rate" {
  total = shipped(200)
  expect summary_text(total) == "Shipping: 39900; VAT 5%: 500 on 10000; VAT 20%: 2000 on 10000"

  var balance = Balance.new(total)
  given = balance.reverse(:net, 600).negated()
  (reduced, standard) = vat_rows(given)
  expect given.charge("Shipping") == 1197 and reduced.charge == 15 and standard.charge == 60
  expect has_base(reduced, 298, 302) and has_base(standard, 298, 302)
}

test "so do three smaller refunds" {
  var balance = Balance.new(shipped(200))
  for _ in 0..3 { _ = balance.reverse(:net, 200) }

  (reduced, standard) = vat_rows(shipped(200).minus(balance.remaining))
  expect 13 <= reduced.charge <= 17 and 58 <= standard.charge <= 62
}

test "so does a share of 1,000 lines" {
  (reduced, standard) = vat_rows(shipped(1000).times_ratio(3, 100))
  expect reduced.charge == 75 and standard.charge == 300
}

test "a share keeps the base at each rate" {
  (reduced, standard) = vat_rows(shipped(200).times_ratio(1, 8))
  expect reduced.charge == 62 and has_base(reduced, 1248, 1252)
  expect standard.charge == 250 and has_base(standard, 1248, 1252)
}

test "even if the shipping is taxed" {
  (reduced, standard) = vat_rows(shipped(200, :net_and(["Shipping"])).times_ratio(1, 8))
  expect reduced.charge == 187 and has_base(reduced, 3735, 3740)
  expect standard.charge == 750 and has_base(standard, 3747, 3753)
}

test "a credit's share mirrors its sale's in every row" {
  total = shipped(200, each<Base>(:net, :net_and(["Shipping"])))
  expect total.negated().times_ratio(1, 8).summary() == total.times_ratio(1, 8).negated().summary()
}
