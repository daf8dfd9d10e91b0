// Shares and reversals of a sum of many schedules, where tax could move from one rate to another.

import netgross { Amount, Balance, Base, Charge, Percent, Schedule, SummaryRow }
import ./samples { Line, Reversal, basket, summary_text }

// Each line has its own shipping, and so its own schedule.
fn shipped(count: Int, on: Base = :net) -> Amount {
  Amount.sum(:net, List.filled_by(count, at => Amount.from_net(100, Schedule.new([
    Charge.flat("Shipping", 100 + at),
    Charge.percent("VAT", if at % 2 == 0 { 5 } else { 20 }, on),
  ]))))
}

// Returns the rows at 5% and at 20%.
fn vat_rows(amount: Amount) -> (SummaryRow, SummaryRow) {
  rows = amount.summary()
  (rows[1], rows[2])
}

fn has_base(row: SummaryRow, low: Int, high: Int) -> Bool {
  row.base is some(base) and low <= base <= high
}

test "a refund gives back the tax at each rate" {
  total = shipped(200)
  expect summary_text(total) == "Shipping: 39900; VAT 5%: 500 on 10000; VAT 20%: 2000 on 10000"

  var balance = Balance.new(total)
  given = balance.reverse(:net, 600).negated()
  (reduced, standard) = vat_rows(given)
  expect given.charge("Shipping") == 1197 and reduced.charge == 15 and standard.charge == 60
  expect has_base(reduced, 298, 302) and has_base(standard, 298, 302)
}

test "three small refunds give back the tax at each rate" {
  var balance = Balance.new(shipped(200))
  for _ in 0..3 { _ = balance.reverse(:net, 200) }

  (reduced, standard) = vat_rows(shipped(200).minus(balance.remaining))
  expect 13 <= reduced.charge <= 17 and 58 <= standard.charge <= 62
}

test "a share of 1,000 lines has the tax at each rate" {
  (reduced, standard) = vat_rows(shipped(1000).times_ratio(3, 100))
  expect reduced.charge == 75 and standard.charge == 300
}

test "a share keeps the base at each rate" {
  (reduced, standard) = vat_rows(shipped(200).times_ratio(1, 8))
  expect reduced.charge == 62 and has_base(reduced, 1248, 1252)
  expect standard.charge == 250 and has_base(standard, 1248, 1252)
}

test "a share keeps the base at each rate, even if the shipping is taxed" {
  (reduced, standard) = vat_rows(shipped(200, :net_and(["Shipping"])).times_ratio(1, 8))
  expect reduced.charge == 187 and has_base(reduced, 3735, 3740)
  expect standard.charge == 750 and has_base(standard, 3747, 3753)
}

test "a credit's share mirrors its sale's in every row" {
  total = shipped(200, each<Base>(:net, :net_and(["Shipping"])))
  expect total.negated().times_ratio(1, 8).summary() == total.times_ratio(1, 8).negated().summary()
}

test "a share treats a user's lone flat charge of 0 as it does a cash difference" {
  (shipping, half, summary) = each(
    (0, "101 net + 5 GST + 0 Shipping = 106 gross", "GST 10%: 5 on 50"),
    (2, "101 net + 5 GST + 1 Shipping = 107 gross", "GST 10%: 5 on 51; Shipping: 1"),
  )

  taxed = Amount.from_net(101, Schedule.new([Charge.percent("GST", 10)]))
  total = taxed.plus(Amount.from_net(101, Schedule.new([Charge.flat("Shipping", shipping)])))
  expect "{total.times_ratio(1, 2)}" == half and summary_text(total.times_ratio(1, 2)) == summary
}

// Lines that differ only in their nets and their shipping. A surcharge is levied on their VAT.
data Range { rate: Tier, is_shipping_taxed: Bool, has_surcharge: Bool, net: u8, step: u8 }

table Tier | percent: Percent {
  zero     | 0
  reduced  | 5
  standard | 20
  luxury   | 33.3
}

type Ranges = List<Range> where 1 <= it.size <= 3
type Count = Int where 10 <= it <= 60

fn Range.schedule(self, shipping: Int) -> Schedule {
  on: Base = if @is_shipping_taxed { :net_and(["Shipping"]) } else { :net }
  var charges: List<Charge> = [
    Charge.flat("Shipping", shipping),
    Charge.percent("VAT", @rate.percent, on),
  ]
  if @has_surcharge {
    charges.push(Charge.percent("Surcharge", 10, :charges(["VAT"])))
  }

  Schedule.new(charges)
}

// The ranges take turns, so that their schedules are sorted in among each other.
fn sum_of(ranges: [Range], count: Int) -> Amount {
  Amount.sum(:net, List.filled_by(count * ranges.size, at => {
    range = ranges[at % ranges.size]
    Amount.from_net(range.net + at * range.step % 7, range.schedule(100 + at))
  }))
}

// How many figures make up a row's base, if schedules with the same percentages count as one.
fn figures_in(row: SummaryRow, ranges: [Range]) -> Int {
  kinds = Set.of(ranges.map(range => (range.rate, range.is_shipping_taxed, range.has_surcharge)))
  kinds.keys().sum(((rate, is_shipping_taxed, has_surcharge)) => {
    if row.name == "Surcharge" {
      return if has_surcharge { 1 } else { 0 }
    }

    if row.rate != rate.percent { 0 } else if is_shipping_taxed { 2 } else { 1 }
  })
}

fn row_in(amount: Amount, like: SummaryRow) -> SummaryRow {
  rows = amount.summary()
  rows.first_where(row => row.name == like.name and row.rate == like.rate)
    else SummaryRow { ..like, base: like.base.map(_ => 0), charge: 0 }
}

// Expects each row of `given` to be near `part / whole` of the total's.
fn expect_rows_near(
  given: Amount,
  total: Amount,
  part: Int,
  whole: Int,
  ranges: [Range],
  charge_limit: Int,
  figure_limit: Int,
) {
  for row in total.summary() {
    share = row_in(given, row)
    expect (share.charge * whole - row.charge * part).abs() < charge_limit * whole
    if (share.base, row.base) is (some(units), some(base)) {
      expect (units * whole - base * part).abs() < figure_limit * figures_in(row, ranges) * whole
    }
  }
}

test "any share is within a unit of each row's charge, and of each figure in its base" (
  ranges: Ranges,
  count: Count,
  numerator: i8,
  below: u8,
) {
  total = sum_of(ranges, count)
  share = total.times_ratio(numerator, Int(below) + 1)
  expect_rows_near(share, total, numerator, Int(below) + 1, ranges, 1, 1)
  expect total.negated().times_ratio(numerator, Int(below) + 1) == share.negated()
}

test "a share of any basket, even one with credits, is within a unit of each row's charge" (
  lines: [Line],
  numerator: i16,
  below: u16,
) {
  total = basket(:net, lines)
  share = total.times_ratio(numerator, Int(below) + 1)
  for row in total.summary() + share.summary() {
    error = row_in(share, row).charge * (Int(below) + 1) - row_in(total, row).charge * numerator
    expect error.abs() <= below
  }
}

type Reversals = List<Reversal> where 1 <= it.size <= 3

// These are README.md's limits.
test "no run of reversals takes a row far from its share" (
  ranges: Ranges,
  count: Count,
  reversals: Reversals,
) {
  unrounded = sum_of(ranges, count)
  for (sale, charge_limit, figure_limit) in [
    (unrounded, 4, 6),
    (unrounded.rounded_for_cash(500, "Rounding", :down), 9, 9),
    (unrounded.rounded_for_cash(500, "Shipping", :down), 9, 9),
  ] {
    var balance = Balance.new(sale, items: 2000)
    for done in 0..7 {
      _ = reversals[done % reversals.size].make(edit balance, :small)
      given = sale.minus(balance.remaining)
      expect_rows_near(given, sale, given.gross, sale.gross, ranges, charge_limit, figure_limit)
    }
  }
}

test "a long run of single returns on many lines takes no row far from its share" {
  ranges = [Tier.reduced, :standard].map(rate => {
    Range { rate, is_shipping_taxed: true, has_surcharge: true, net: 100, step: 0 }
  })

  sale = sum_of(ranges, 100)
  var balance = Balance.new(sale, items: 200)
  for _ in 0..200 {
    _ = balance.reverse_items(1)
    given = sale.minus(balance.remaining)
    expect_rows_near(given, sale, given.gross, sale.gross, ranges, 4, 6)
  }
}
