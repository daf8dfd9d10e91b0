import netgross { Amount, Charge, Figure, Schedule }
import ./samples { Line, basket, summary_text, vat, wine }

test "a multiple has a flat charge for each item" {
  expect "{Amount.from_net(500, wine()).times(6)}" == "3000 net + 1602 Duty + 918 VAT = 5520 gross"
}

test "multiplying is repeated adding" (fixed: Figure, lines: [Line]) {
  amount = basket(fixed, lines)
  expect amount.times(3) == amount.plus(amount).plus(amount)
  expect amount.times(0).is_zero()
}

test "an amount's negation cancels it" (fixed: Figure, lines: [Line]) {
  amount = basket(fixed, lines)
  expect amount.minus(amount).is_zero() and amount.negated().negated() == amount
}

test "an amount with only charges isn't zero" {
  expect not Amount.from_net(0, wine()).is_zero() and not Amount.from_net(1, vat(0)).is_zero()
}

test "a fractional quantity rounds the net and the gross once each" {
  hour = Amount.from_net(4501, vat(20))
  expect "{hour.times_ratio(5, 2)}" == "11253 net + 2250 VAT = 13503 gross"
  expect hour.times_ratio(-5, 2) == hour.times_ratio(5, 2).negated()
}

test "a scaled charge is less than a unit from its exact share" (
  fixed: Figure,
  lines: [Line],
  numerator: i16,
  below: u16,
) {
  amount = basket(fixed, lines)
  denominator = Int(below) + 1
  share = amount.times_ratio(numerator, denominator)
  for name, units in amount.charges() {
    expect (share.charge(name) * denominator - units * numerator).abs() < denominator
  }
}

test "rounding doesn't build up in a charge that many schedules share" {
  lines = List.filled_by(100, at => {
    Amount.from_net(100, Schedule.new([Charge.flat("Duty", 2 * at + 1), Charge.percent("VAT", 21)]))
  })

  half = Amount.sum(:net, lines).times_ratio(1, 2)
  expect "{half}" == "5000 net + 5000 Duty + 1050 VAT = 11050 gross"
}

test "a charge is halved exactly, though the net and the gross have opposite signs" {
  amount = Amount.from_net(0, wine()).times(2).plus(Amount.from_net(-1, vat(0)))
  expect "{amount.times_ratio(1, 2)}" == "0 net + 267 Duty + 53 VAT = 320 gross"
}

test "half of an even exchange cancels half of its credit" {
  exchange = Amount.from_gross(126, vat(20)).minus(Amount.from_gross(126, vat(0)))
  expect "{exchange.times_ratio(1, 2)}" == "-11 net + 11 VAT = 0 gross"
  expect "{exchange.negated().times_ratio(1, 2)}" == "11 net + -11 VAT = 0 gross"
}

test "in half of an exchange whose totals are all 0, a summary row can miss its mirror" {
  exchange = Amount.from_net(101, vat(0)).minus(Amount.from_net(101, Schedule.new([])))
  expect summary_text(exchange.times_ratio(1, 2)) == "VAT 0%: 0 on 50"
  expect summary_text(exchange.negated().times_ratio(1, 2)) == "VAT 0%: 0 on -51"
}

test "a credit's share mirrors its sale's, even where the net or the gross is 0" (
  lines: [Line],
  zeroed: [Figure],
  numerator: i16,
) {
  var amount = basket(:net, lines)
  if zeroed.has(:net) { amount = amount.minus(Amount.from_net(amount.net, vat(0))) }
  if zeroed.has(:gross) {
    fee = Amount.from_net(0, Schedule.new([Charge.flat("Fee", 1)]))
    unit = if zeroed.has(:net) { fee } else { Amount.from_net(1, vat(0)) }
    amount = amount.minus(unit.times(amount.gross))
  }

  for denominator in 1..=4 {
    mirror = amount.times_ratio(numerator, denominator).negated()
    expect amount.negated().times_ratio(numerator, denominator).minus(mirror).is_zero()
    expect amount.times_ratio(-Int(numerator), denominator).minus(mirror).is_zero()
  }
}

test "a product is refused only if it doesn't fit" {
  largest = Amount.from_gross(Int.max_value(), vat(20))
  expect largest.negated().gross == -Int.max_value()
  expect largest.times_ratio(Int.max_value(), Int.max_value()) == largest
  expect largest.times(each(2, Int.max_value(), Int.min_value())) fails :too_large
}
