import json
import netgross {
  Amount, Balance, Charge, Figure, Order, OrderError, Problem, Schedule, ScheduleError,
}
import ./samples { Line, basket, order_of, summary_text, vat, wine }

fn bill() -> Amount { Amount.from_net(1999, vat(8.1)) }

fn paid() -> Amount { bill().rounded_for_cash(5, "Rounding") }

fn bare(net: Int) -> Amount { Amount.from_net(net, Schedule.new([])) }

test "rounding for cash takes the gross to a multiple, and shows the difference as a flat charge" {
  expect "{bill()}" == "1999 net + 162 VAT = 2161 gross"
  expect "{paid()}" == "1999 net + -1 Rounding + 162 VAT = 2160 gross"
  expect summary_text(paid()) == "Rounding: -1; VAT 8.1%: 162 on 1999"
  expect "{bill().rounded_for_cash(5, "Rounding", :up)}"
    == "1999 net + 4 Rounding + 162 VAT = 2165 gross"
  expect "{bill().rounded_for_cash(100, "Rounding")}"
    == "1999 net + 39 Rounding + 162 VAT = 2200 gross"
}

test "in rounding for cash, a tie goes away from zero, unless the caller says otherwise" {
  sale = Amount.from_net(1021, vat(20))
  expect "{sale.rounded_for_cash(10, "Rounding")}" == "1021 net + 5 Rounding + 204 VAT = 1230 gross"
  expect "{sale.rounded_for_cash(10, "Rounding", :half_even)}"
    == "1021 net + -5 Rounding + 204 VAT = 1220 gross"
  expect "{Amount.from_net(-1021, vat(20)).rounded_for_cash(10, "Rounding")}"
    == "-1021 net + -5 Rounding + -204 VAT = -1230 gross"
}

test "a gross that's already a multiple of the cash step comes back just as it was" {
  amount = each(Amount.from_net(1000, vat(20)), Amount.from_gross(1200, vat(20)), paid(), bare(0))
  expect amount.rounded_for_cash(5, "Rounding") == amount
  expect bill().rounded_for_cash(1, "Rounding") == bill()
}

test "a fixed gross that needs rounding for cash is refused until the net is fixed instead" {
  shelf = Amount.from_gross(2161, vat(8.1))
  expect shelf.times(each(1, -1)).rounded_for_cash(5, "Rounding") fails :gross_is_fixed
  expect shelf.with_fixed(:net).rounded_for_cash(5, "Rounding") == paid()
}

test "a second cash difference is added to the first" {
  total = paid().plus(Amount.from_net(1021, vat(20)).rounded_for_cash(10, "Rounding"))
  expect "{total}" == "3020 net + 4 Rounding + 366 VAT = 3390 gross"
  expect "{total.rounded_for_cash(100, "Rounding")}"
    == "3020 net + 14 Rounding + 366 VAT = 3400 gross"
}

test "nothing is levied on a cash difference, even one that's added to a taxed charge" {
  bottle = Amount.from_net(500, wine()).rounded_for_cash(100, "Duty")
  expect "{bottle}" == "500 net + 247 Duty + 153 VAT = 900 gross"
  expect summary_text(bottle) == "Duty: 247; VAT 20%: 153 on 767"
  expect bottle.rounded_once() == bottle
  expect "{bottle.discounted(50)}" == "450 net + 247 Duty + 143 VAT = 840 gross"
}

fn with_deposit(units: Int) -> Amount {
  Amount.from_net(1005, Schedule.new([Charge.percent("VAT", 20), Charge.flat("Deposit", units)]))
}

test "a cash difference that only lowers an untaxed charge leaves a line that an order takes" {
  crates = with_deposit(25).plus(with_deposit(15)).rounded_for_cash(110, "Deposit")
  expect "{crates}" == "2010 net + 402 VAT + 8 Deposit = 2420 gross"
  expect order_of([crates]).as_sold() == crates
}

test "a bill that's rounded up for cash takes a voucher as a line, and its items cancel it" {
  line = bill().rounded_for_cash(5, "Rounding", :up)
  expect "{line}" == "1999 net + 4 Rounding + 162 VAT = 2165 gross"

  var order = Order.new(:net)
  order.add_line("a", line, items: 2)
  order.apply_voucher(500)
  expect "{order.as_sold()}" == "1499 net + 4 Rounding + 121 VAT = 1624 gross"
  expect "{order.return_items([("a", 1)]).total}" == "-750 net + -2 Rounding + -60 VAT = -812 gross"
  expect "{order.return_items([("a", 1)]).total}" == "-749 net + -2 Rounding + -61 VAT = -812 gross"
  expect order.remaining().is_zero()
}

test "an order refuses a cash difference that goes below zero, or is apart from a taxed charge" {
  crate = with_deposit(25).rounded_for_cash(100, "Deposit")
  expect crate.charge("Deposit") == -6

  amount = each(paid(), crate, Amount.from_net(500, wine()).rounded_for_cash(100, "Duty"))
  expect order_of([amount]) fails OrderError { line: "a", reason: :negative_component }
}

test "a cash step below 1 or a percentage's name is refused, even with nothing to round" {
  amount = each(bill(), paid()).with_fixed(each(Figure.all))
  expect amount.rounded_for_cash(each(0, -5, Int.min_value()), "Rounding") fails :step_too_small
  expect amount.rounded_for_cash(5, "VAT") fails :names_percentage
}

test "a cash difference can't be named for a percentage that's 0, or that's flat elsewhere" {
  flat = Amount.from_net(1, Schedule.new([Charge.flat("VAT", 7)]))
  amount = each(Amount.from_net(1, vat(0)), bill().times(0), bill().plus(flat))
  expect amount.rounded_for_cash(5, "VAT") fails :names_percentage
}

test "rounding for cash is refused if the result is too large" {
  largest = bare(each(1, -1) * Int.max_value())
  expect largest.rounded_for_cash(10, "Rounding") fails :too_large

  // The gross would fit, but the limit takes the components without their signs.
  expect largest.rounded_for_cash(10, "Rounding", :down) fails :too_large
  expect bare(1).rounded_for_cash(Int.max_value(), "Rounding", :up).gross == Int.max_value()
}

test "each refusal to round for cash says why" {
  expect "{Problem.step_too_small}" == "a step for cash has to be at least 1"
  expect "{Problem.names_percentage}"
    == "a cash difference can't have the name of a percentage charge"
  expect "{Problem.gross_is_fixed}"
    == "a fixed gross can't be rounded for cash until with_fixed chooses the net"
}

type CashStep = Int where 1 <= it <= 500

// What a cashier would ask for.
fn in_coins(gross: Int, step: Int, rounding: Round) -> Int {
  coins = gross.abs() / step
  over = gross.abs() % step
  needs_another = match rounding {
    :up | :ceiling => over > 0
    :down | :floor => false
    :half_up => 2 * over >= step
    :half_down => 2 * over > step
    :half_even => 2 * over > step or (2 * over == step and coins % 2 == 1)
  }

  gross.sign() * step * (if needs_another { coins + 1 } else { coins })
}

test "any basket is rounded as a cashier would, and only the named charge moves" (
  lines: [Line],
  step: CashStep,
  rounding: Round,
) {
  amount = basket(:net, lines)
  gross = in_coins(amount.gross, step, rounding)
  for name in ["Rounding", "Duty", "flat 0"] {
    rounded = amount.rounded_for_cash(step, name, rounding)
    expect rounded.gross == gross and rounded.net == amount.net
    expect summary_text(rounded.minus(amount))
      == if gross == amount.gross { "" } else { "{name}: {gross - amount.gross}" }
    expect rounded.rounded_for_cash(step, name, rounding) == rounded
    expect amount.negated().rounded_for_cash(step, name, rounding) == rounded.negated()
  }
}

test "a discount keeps a cash difference, and doesn't round for cash again" {
  sale = paid().discounted(500)
  expect "{sale}" == "1499 net + -1 Rounding + 121 VAT = 1619 gross"

  rounded = sale.rounded_for_cash(5, "Rounding")
  expect "{rounded}" == "1499 net + 0 Rounding + 121 VAT = 1620 gross"
  expect summary_text(rounded) == "VAT 8.1%: 121 on 1499"
}

test "a discount off the gross, or off all of the net, keeps a cash difference" {
  expect paid().with_fixed(:gross).discounted(541) == paid().discounted(500).with_fixed(:gross)
  expect "{paid().discounted_percent(100)}" == "0 net + -1 Rounding + 0 VAT = -1 gross"
}

test "multiples and the rounding report treat a cash difference as any flat charge" {
  expect "{paid().times(3)}" == "5997 net + -3 Rounding + 486 VAT = 6480 gross"
  expect paid().times(3).times_ratio(1, 3) == paid()
  expect paid().with_fixed(each(Figure.all)).rounding_report().difference.is_zero()
}

test "a schedule refuses a negative charge, even one that's named as a cash difference is" {
  expect Schedule.new([Charge.flat("Rounding", -1)]) fails ScheduleError { reason: :negative, .. }
}

test "an amount that's rounded for cash reads back, and its items cancel it" {
  var balance = Balance.new(json.decode<Amount>(json.encode(paid())), items: 3)
  expect balance.remaining == paid()
  for _ in 0..3 { expect balance.reverse_items(1).gross == -720 }
  expect "{balance.remaining}" == "0 net + 0 Rounding + 0 VAT = 0 gross"
}

test "a balance on any basket that's rounded for cash reads back after each return" (
  lines: [Line],
  step: CashStep,
  rounding: Round,
) {
  for name in ["Rounding", "Duty", "flat 0"] {
    var balance = Balance.new(basket(:net, lines).rounded_for_cash(step, name, rounding), items: 3)
    while balance.items > 0 {
      _ = balance.reverse_items(1)
      expect json.decode<Balance>(json.encode(balance)) == balance
    }

    expect balance.remaining.summary() == []
  }
}
