import netgross { Amount, Charge, Figure, Schedule }
import ./samples { Line, basket, vat, wine }

test "charges that share a name add up across schedules" {
  total = Amount.from_net(500, wine()).plus(Amount.from_net(1000, vat(5)))
  expect "{total}" == "1500 net + 267 Duty + 203 VAT = 1970 gross"
  expect total.charge("VAT") == 203 and total.charge("Deposit") == 0
}

expect "{Amount.sum(:gross, [])}" == "0 net = 0 gross"

test "a sum has the total of each component" (fixed: Figure, lines: [Line]) {
  amounts = lines.map(line => line.amount(fixed))
  var charges = Map<Text, Int>()
  for amount in amounts {
    for name, units in amount.charges() { charges.get_or_insert(name, 0) += units }
  }

  total = Amount.sum(fixed, amounts)
  expect total.net == amounts.sum(amount => amount.net) and total.charges() == charges
  expect charges.all((name, units) => total.charge(name) == units)
}

test "the order of adding doesn't matter" (fixed: Figure, lines: [Line]) {
  var total = Amount.sum(fixed, [])
  for line in reverse lines { total = total.plus(line.amount(fixed)) }

  expect total == basket(fixed, lines)
}

test "long schedules that differ only at their ends still add up in any order" {
  fees = List.filled_by(50, at => Charge.flat("Fee {at}", 1))
  one = Amount.from_net(10, Schedule.new(fees + [Charge.percent("A", 5)]))
  last = each(
    Charge.percent("B", 5),
    Charge.percent("A", 5.000001),
    Charge.percent("A", 5, rounding: :up),
  )
  other = Amount.from_net(10, Schedule.new(fees + [last]))
  expect Amount.sum(:net, [one, other, one]) == other.plus(one.times(2))
}

test "a fixed net and a fixed gross add up only once one is chosen" {
  goods = Amount.from_gross(999, vat(20))
  postage = Amount.from_net(300, vat(20))
  expect goods.plus(postage) fails :mixed_fixed
  expect goods.minus(postage) fails :mixed_fixed
  expect Amount.sum(:gross, [goods, postage]) fails :mixed_fixed

  total = goods.plus(postage.with_fixed(:gross))
  expect total.fixed == :gross and "{total}" == "1132 net + 227 VAT = 1359 gross"
}

test "a sum that doesn't fit is refused" {
  largest = Amount.from_net(Int.max_value(), vat(0))
  expect largest.plus(Amount.from_net(1, vat(each(0, 5)))) fails :too_large
}
