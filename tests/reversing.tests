import json
import netgross { Amount, Balance, Figure }
import ./samples { Line, Reversal, basket, has_nothing_negative, vat, wine }

test "three returns cancel an amount that doesn't divide by three" {
  var balance = Balance.new(Amount.from_gross(1000, vat(20)), items: 3)
  expect "{balance.reverse_items(1)}" == "-278 net + -55 VAT = -333 gross"
  expect "{balance.reverse_items(1)}" == "-278 net + -56 VAT = -334 gross"
  expect "{balance.reverse_items(1)}" == "-277 net + -56 VAT = -333 gross"
  expect balance.remaining.is_zero() and balance.reverse_items(0).is_zero()
  expect balance.reverse_items(1) fails :out_of_range(0)
}

test "an item comes back at the price that it was sold for" (fixed: Figure, lines: [Line]) {
  item = basket(fixed, lines)
  var balance = Balance.new(item.times(7), items: 7)
  for count in [1, 4, 2] { expect balance.reverse_items(count) == item.times(-count) }
}

test "each of three bottles comes back as it was priced" {
  var balance = Balance.new(Amount.from_gross(999, wine()).times(3), items: 3)
  for _ in 0..3 {
    expect "{balance.reverse_items(1)}" == "-565 net + -267 Duty + -167 VAT = -999 gross"
  }
}

test "a refund is exact in the figure that it names" {
  var balance = Balance.new(Amount.from_net(500, wine()))
  expect "{balance.reverse(:gross, 100)}" == "-54 net + -29 Duty + -17 VAT = -100 gross"
  expect "{balance.reverse(:net, 223)}" == "-223 net + -119 Duty + -68 VAT = -410 gross"
}

test "a refund lowers what a later return is worth" {
  var balance = Balance.new(Amount.from_gross(600, vat(20)).times(2), items: 2)
  _ = balance.reverse(:gross, 240)
  expect balance.reverse_items(1).gross == -480
}

test "a reversal of more than is left, or less than nothing, changes nothing" {
  var balance = Balance.new(Amount.from_gross(120, vat(20)), items: 2)
  before = balance
  expect balance.reverse(:gross, each(121, -1, Int.min_value())) fails :out_of_range(120)
  expect balance.reverse(:net, 101) fails :out_of_range(100)
  expect balance.reverse_items(each(3, -1)) fails :out_of_range(2)
  expect balance == before
}

test "a credit can be reversed too" {
  var balance = Balance.new(Amount.from_gross(-120, vat(20)))
  expect balance.reverse(:gross, 60) fails :out_of_range(-120)
  expect "{balance.reverse(:gross, -60)}" == "50 net + 10 VAT = 60 gross"
}

test "a refund of 0 doesn't pay out a free thing's charges" {
  bottles = Amount.from_net(0, wine()).times(6)
  var balance = Balance.new(bottles, items: 6)
  expect "{balance.reverse(:net, 0)}" == "0 net + 0 Duty + 0 VAT = 0 gross"
  expect balance.remaining.gross == 1920 and balance.items == 6
  expect balance.reverse_items(6) == bottles.negated() and balance.remaining.is_zero()
}

test "the largest amount can be reversed" {
  var balance = Balance.new(Amount.from_gross(Int.max_value(), wine()), items: Int.max_value())
  expect balance.reverse_items(Int.max_value() - 1).gross == 1 - Int.max_value()
}

test "any mix of reversals cancels once all the items are back" (
  fixed: Figure,
  lines: [Line],
  reversals: [Reversal],
) {
  var total = basket(fixed, lines)
  var balance = Balance.new(total, items: 100)
  for reversal in reversals { total = total.plus(reversal.make(edit balance, :share)) }

  expect total.plus(balance.reverse_items(balance.items)).is_zero()
}

test "a first reversal is the amount's plain share" (
  fixed: Figure,
  lines: [Line],
  first: Reversal,
) {
  amount = basket(fixed, lines)
  var balance = Balance.new(amount, items: 255)
  given = first.make(edit balance, :share)
  (part, whole) = match first.figure {
    none => (Int(first.size), 255)
    some(figure) => (given.figure(figure).abs(), amount.figure(figure).abs())
  }

  expect given == if part == 0 { amount.times(0) } else { amount.times_ratio(-part, whole) }
}

test "saving a balance between reversals changes none of them" (
  fixed: Figure,
  lines: [Line; 3],
  reversals: [Reversal],
) {
  var kept = Balance.new(basket(fixed, lines), items: 100), saved = json.encode(kept)
  for reversal in reversals {
    var opened = json.decode<Balance>(saved)
    expect reversal.make(edit opened, :share) == reversal.make(edit kept, :share)

    saved = json.encode(opened)
  }
}

test "a return between two refunds leaves nothing for the last item" {
  var balance = Balance.new(Amount.from_gross(999, wine()).times(2), items: 2)
  expect "{balance.reverse(:net, 100)}" == "-100 net + -47 Duty + -30 VAT = -177 gross"
  expect "{balance.reverse_items(1)}" == "-515 net + -244 Duty + -152 VAT = -911 gross"
  expect "{balance.reverse(:gross, 910)}" == "-515 net + -243 Duty + -152 VAT = -910 gross"
  expect balance.remaining.is_zero() and balance.reverse_items(1).is_zero()
}

test "a refund never charges, or gives back more of a component than was paid" (
  fixed: Figure,
  lines: [Line],
  reversals: [Reversal],
) {
  var balance = Balance.new(Amount.sum(fixed, lines.map(line => line.sale(fixed))), items: 100)
  for reversal in reversals {
    refund = reversal.make(edit balance, :share).negated()
    expect has_nothing_negative(refund) and has_nothing_negative(balance.remaining)
  }
}
