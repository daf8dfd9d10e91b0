// Long runs of small reversals, where rounding could lean one way.

import json
import netgross { Amount, Balance, Charge, Figure, Schedule }
import ./samples { Line, Reversal, vat, wine }

// Returns what's given back in all, with the sign of the sale.
fn return_singly(edit balance: Balance, count: Int) -> Amount {
  var reversals = List<Amount>()
  for _ in 0..count { reversals.push(balance.reverse_items(1)) }

  Amount.sum(balance.remaining.fixed, reversals).negated()
}

test "200 single returns of cheap items get their VAT back" {
  sale = Amount.from_net(2000, vat(20))
  var balance = Balance.new(sale, items: 1000)
  given = return_singly(edit balance, 200)
  expect given.gross == 480 and 79 <= given.charge("VAT") <= 81
  expect sale.minus(given).plus(balance.reverse_items(800)).is_zero()
}

test "200 small refunds get their VAT back" {
  sale = Amount.from_net(2000, vat(20))
  var balance = Balance.new(sale, items: 1000)
  for _ in 0..200 { expect balance.reverse(:gross, 2).gross == -2 }

  given = sale.minus(balance.remaining)
  expect given.gross == 400 and 65 <= given.charge("VAT") <= 68
}

test "200 returns whose gross needs no rounding get their VAT back" {
  var balance = Balance.new(Amount.from_gross(2000, vat(20)), items: 1000)
  given = return_singly(edit balance, 200)
  expect given.gross == 400 and 65 <= given.charge("VAT") <= 68
}

test "each schedule of an order gives back its own share" {
  order = Amount.from_net(2000, vat(20)).plus(Amount.from_net(400, vat(5)))
  var balance = Balance.new(order, items: 1000)
  expect return_singly(edit balance, 250) == order.times_ratio(1, 4)
}

test "what's left of a balance that an earlier version saved counts as its original" {
  var balance = json.decode<Balance>(
    `{"remaining":{"fixed":"net","subtotals":[{"schedule":[{"name":"VAT","rule":{"percent":`
      + `{"rate":20.000000,"on":"net","rounding":"half_up"}}}],"net":1998,"charges":[400],`
      + `"gross":2398}]},"items":999}`
  )

  expect "{balance.remaining}" == "1998 net + 400 VAT = 2398 gross" and balance.items == 999

  given = return_singly(edit balance, 333)
  expect given.gross == 799 and 132 <= given.charge("VAT") <= 135
}

test "275 days of a year come to the same gross singly as together" {
  year = Amount.from_gross(9900, vat(20))
  var together = Balance.new(year, items: 365), singly = Balance.new(year, items: 365)
  expect "{together.reverse_items(275)}" == "-6216 net + -1243 VAT = -7459 gross"
  expect return_singly(edit singly, 275).gross == 7459
}

type Interruption = nothing | saving | refund_of_zero

test "after a refund, the remaining items share the gross that it left" {
  sign = each(1, -1)
  interruption = each(Interruption.all)
  var balance = Balance.new(Amount.from_gross(sign * 1000, Schedule.new([])), items: 7)
  expect balance.reverse_items(1).gross == -sign * 143

  _ = balance.reverse(:gross, sign * 100)
  for gross in [126, 126, 127, 126, 126, 126] {
    match interruption {
      :nothing => {}
      :saving => balance = json.decode<Balance>(json.encode(balance))
      :refund_of_zero => _ = balance.reverse(:gross, 0)
    }

    expect balance.reverse_items(1).gross == -sign * gross
  }
}

test "an exchange with next to no gross still comes back evenly" {
  exchange = Amount.from_net(5000, vat(20)).minus(Amount.from_net(5997, vat(0)))
  var balance = Balance.new(exchange, items: 10)
  for gross in [0, 1, 0, 0, 1, 0, 0, 0, 1, 0] {
    given = balance.reverse_items(1).negated()
    expect given.gross == gross and given.charge("VAT") == 100
  }
}

test "200 small refunds of a bill that's rounded down for cash get their VAT back" {
  sign = each(1, -1)
  is_saved = each(false, true)
  bill = Amount.from_net(sign * 2001, vat(20)).rounded_for_cash(5, "Rounding")
  expect bill.gross == sign * 2400

  var balance = Balance.new(bill), kept = Balance.new(bill.times(sign))
  for _ in 0..200 {
    expect balance.reverse(:net, sign * 2) == kept.reverse(:net, 2).times(sign)
    if is_saved { balance = json.decode<Balance>(json.encode(balance)) }
  }

  given = bill.minus(balance.remaining).times(sign)
  expect given.net == 400 and 77 <= given.charge("VAT") <= 83
  expect balance.reverse(:net, sign * 1601).plus(bill).minus(given.times(sign)).is_zero()
}

test "single returns of a bill that's rounded down for cash give back each tax's share" {
  taxes = Schedule.new([Charge.percent("GST", 5), Charge.percent("QST", 9.975)])
  bill = Amount.from_net(80_532, taxes).rounded_for_cash(5, "Rounding")
  expect "{bill}" == "80532 net + 4027 GST + 8033 QST + -2 Rounding = 92590 gross"

  var balance = Balance.new(bill, items: 100)
  given = return_singly(edit balance, 35)
  expect given.gross == 32_407
  expect 1407 <= given.charge("GST") <= 1412 and 2809 <= given.charge("QST") <= 2814
}

test "the last of a cash bill's gross waits for the last of its net" {
  bill = Amount.from_net(120, vat(8.1)).rounded_for_cash(100, "Rounding")
  expect "{bill}" == "120 net + -30 Rounding + 10 VAT = 100 gross"

  var balance = Balance.new(bill)
  expect balance.reverse(:net, 117).gross == -98
  for _ in 0..2 { _ = balance.reverse(:net, 1) }
  expect balance.remaining.gross == 1
  expect balance.reverse(:net, 1).gross == -1 and balance.remaining.is_zero()
}

test "items of a multiple of a cash bill come back as they were priced" {
  bill = Amount.from_net(500, wine()).rounded_for_cash(100, each("Rounding", "Duty"))
  var balance = Balance.new(bill.times(7), items: 7)
  for count in [1, 3, 2, 1] { expect balance.reverse_items(count) == bill.times(-count) }
}

test "a bill whose cash difference is as large as its gross is reversed by what's left" {
  bill = Amount.from_net(130, vat(20)).rounded_for_cash(100, "Rounding", :down).discounted(37)
  expect "{bill}" == "93 net + -56 Rounding + 19 VAT = 56 gross"

  var balance = Balance.new(bill)
  for _ in 0..30 {
    left = balance.remaining
    expect balance.reverse(:net, 2) == left.times_ratio(-2, left.net)
  }
}

test "a first return that takes all of a cash bill's gross cancels it" {
  bill = Amount.from_net(each(130, -130), Schedule.new([])).rounded_for_cash(100, "Rounding")
  var balance = Balance.new(bill, items: 1000)
  expect balance.reverse_items(996) == bill.negated() and bill.gross.abs() == 100
  expect "{balance.remaining}" == "0 net + 0 Rounding = 0 gross"
}

test "a refund of a cash bill's net goes past the net's deadline if its charges need that" {
  fees = [("A", 1), ("B", 2), ("C", 2), ("D", 1)].map(((name, units)) => Charge.flat(name, units))
  bill = Amount.from_net(384, Schedule.new(fees))
    .rounded_for_cash(389, "Rounding", :down)
    .rounded_for_cash(196, "B", :down)
  expect "{bill}" == "384 net + 1 A + -191 B + 2 C + 1 D + -1 Rounding = 196 gross"

  var balance = Balance.new(bill, items: 10)
  for gross in [20, 19] { expect balance.reverse_items(1).gross == -gross }
  expect balance.reverse(:net, 4).gross == -2
  expect balance.reverse(:net, 3).gross == -1
}

// One reversal that's made again and again, of a few units or else of a share.
data Run { reversal: Reversal, is_few: Bool, repeats: Int } where 1 <= repeats <= 30

type Runs = List<Run> where it.size <= 6
type Items = Int where 1 <= it <= 2000

fn Run.step(self, edit balance: Balance) -> Amount {
  @reversal.make(edit balance, if @is_few { :few } else { :share })
}

// The net and each charge of `part`, beside those of `whole`.
fn paired(part: Amount, whole: Amount) -> List<(Int, Int)> {
  charges = part.charges()
  whole.charges().map((name, units) => (charges[name], units)) + [(part.net, whole.net)]
}

// Whether the net and each charge are less than `limit` units from their share, going by the gross.
fn is_in_proportion(given: Amount, sale: Amount, limit: Int) -> Bool {
  given.is_zero() or paired(given, sale).all(((units, whole)) => {
    (i128(units) * sale.gross - i128(whole) * given.gross).abs() < limit * i128(sale.gross)
  })
}

fn is_part_of(part: Amount, whole: Amount) -> Bool {
  pairs = paired(part, whole) + [(part.gross, whole.gross)]
  pairs.all(((units, limit)) => min(limit, 0) <= units <= max(limit, 0))
}

// The credit is saved and read back after each run, and has to mirror the sale all the same.
fn expect_no_drift(sale: Amount, items: Int, runs: [Run], limit: Int = 2) {
  var balance = Balance.new(sale, items), credit = Balance.new(sale.negated(), items)
  for run in runs {
    for _ in 0..run.repeats {
      left = balance.remaining
      given = run.step(edit balance).negated()
      expect is_part_of(given, left)
      expect is_in_proportion(sale.minus(balance.remaining), sale, limit)
      expect balance.remaining.gross != 0 or balance.remaining.summary() == []
      expect balance.remaining.gross != 0 or balance.remaining.net == 0
      expect run.step(edit credit) == given
    }

    credit = json.decode<Balance>(json.encode(credit))
  }
}

test "no mix of reversals takes an order two units from its share" (
  fixed: Figure,
  lines: [Line; 3],
  items: Items,
  runs: Runs,
) {
  expect_no_drift(Amount.sum(fixed, lines.map(line => line.sale(fixed))), items, runs)
}

fn with_fees(net: Int, fees: [Int]) -> Amount {
  schedule = Schedule.new(List.filled_by(fees.size, at => Charge.flat(at.zero_pad(3), fees[at])))
  Amount.from_net(net, schedule)
}

// Tiny components that were rounded up stay ahead for a long time, at the cost of the others.
type Fee = tiny(u8) | small(u8) | large(u16)
type Fees = List<Fee> where it.size <= 24

fn Fee.units(self) -> Int {
  match self {
    :tiny(units) => units % 4
    :small(units) => units
    :large(units) => units
  }
}

test "no mix of reversals takes many charges of very different sizes two units from their share" (
  net: Fee,
  fees: Fees,
  items: Items,
  runs: Runs,
) {
  expect_no_drift(with_fees(net.units(), fees.map(fee => fee.units())), items, runs)
}

test "a sale doesn't drift after a first return that rounds tiny charges up and large ones down" {
  large = each(49, 99, 4999)
  sale =
    with_fees(each(24, 74, 5024), List.filled_by(12, at => if at % 2 == 0 { 1 } else { large }))
  expect sale.times_ratio(1, 50).charge("010") == 1

  first = Run { reversal: Reversal { figure: none, size: 0 }, is_few: true, repeats: 1 }
  rest = Run {
    reversal: Reversal { figure: each(none, :net, :gross), size: 0 },
    is_few: true,
    repeats: 30,
  }

  expect_no_drift(sale, 50, [first, rest, rest, rest, rest])
}

test "no mix of reversals takes the largest amount two units from its share" (runs: Runs) {
  net = each(3, Int.max_value() / 2)
  expect_no_drift(with_fees(net, [1, Int.max_value() - net - 3, 2]), Int.max_value(), runs)
}

type CashStep = Int where 2 <= it <= 500

test "no mix takes a bill that's rounded down for cash three units from its share" (
  lines: [Line; 2],
  step: CashStep,
  items: Items,
  runs: Runs,
) {
  sale = Amount.sum(:net, lines.map(line => line.sale(:net)))
  if sale.gross < step { return }

  // The second name is often that of a taxed charge, which the difference is kept apart from.
  for name in ["Rounding", "Duty"] {
    expect_no_drift(sale.rounded_for_cash(step, name, :down), items, runs, limit: 3)
  }
}

// Rounds the gross down by just `units`, which has to be less than half of it.
fn less_for_cash(sale: Amount, units: Int, name: Str) -> Amount {
  paid = sale.rounded_for_cash(sale.gross - units, name, :down)
  expect paid.gross == sale.gross - units
  paid
}

// The differences' names fall between those of the fees.
fn with_differences(sale: Amount, differences: [Int]) -> Amount {
  var paid = sale
  for at, units in differences { paid = less_for_cash(paid, units, "{at.zero_pad(3)} cash") }
  paid
}

type Pairs = List<(Fee, Fee)> where it.size <= 8

// With no `extra`, the differences are as large as they may be.
test "a cash bill doesn't drift, even with many differences that are almost as large as its gross" (
  pairs: Pairs,
  extra: Fee,
  items: Items,
  runs: Runs,
) {
  fees = pairs.map(pair => pair.0.units())
  differences = pairs.map(pair => pair.1.units())
  net = max(2 * differences.sum() + 1 - fees.sum(), 0) + extra.units()
  expect_no_drift(with_differences(with_fees(net, fees), differences), items, runs, limit: 3)
}

test "a cash bill doesn't drift after a first return that rounds up all its fees and differences" {
  (fee, difference) = each((51, 1), (1, 51), (1, 1))
  sale = with_differences(with_fees(1374, List.filled(8, fee)), List.filled(8, difference))
  share = sale.times_ratio(1, 50)
  expect share.charge("007") * 50 > fee and share.charge("007 cash") * 50 < -difference

  first = Run { reversal: Reversal { figure: none, size: 0 }, is_few: true, repeats: 1 }
  rest = Run {
    reversal: Reversal { figure: each(none, :net, :gross), size: 3 },
    is_few: true,
    repeats: 30,
  }

  expect_no_drift(sale, 50, [first, rest, rest], limit: 3)
}

test "no mix of reversals takes the largest cash bill three units from its share" (runs: Runs) {
  difference = each(1, Int.max_value() / 3 - 1)
  sale = with_fees(Int.max_value() - difference - 3, [1, 2])
  expect_no_drift(with_differences(sale, [difference]), Int.max_value(), runs, limit: 3)
}
