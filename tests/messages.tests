// What a refused call prints, which users may show as it is.

import netgross { Amount, Charge, Order, Schedule }
import ./samples { vat }

fn message<T, E: Shown>(call: fn() -> T fails E) -> Text {
  _ = call() catch error { return "{error}" }
  "it wasn't refused"
}

test "a refused schedule prints the charge that's wrong" {
  expect message(() => Schedule.new([Charge.flat("Fee", 1), Charge.flat("Fee", 2)]))
    == `the charge "Fee" is defined twice`
  expect message(() => Schedule.new([Charge.flat("Fee", -1)])) == `the charge "Fee" is negative`
}

test "a refused call on an amount prints why" {
  net = Amount.from_net(100, vat(20))
  gross = Amount.from_gross(100, vat(20))
  expect message(() => net.plus(gross))
    == "a fixed net and a fixed gross can't be added until with_fixed chooses one"
  expect message(() => net.discounted_percent(101)) == "a discount has to be from 0% to 100%"
  expect message(() => gross.times(Int.max_value())) == "the amount is too large to hold in 64 bits"
}

test "a refused call on an order prints why, and any line that's at fault" {
  lamp = Amount.from_gross(500, vat(20))
  var order = Order.new(:gross)
  expect message(() => order.add_line("a", lamp, items: 0))
    == `line "a": there has to be at least one item`

  order.add_line("a", lamp, items: 2)
  expect message(() => order.return_items([("b", 1)])) == `line "b": the order has no such line`
  expect message(() => order.return_items([("a", 1), ("a", 1)])) == `line "a": it's named twice`

  _ = order.return_items([("a", 1)])
  expect message(() => order.apply_voucher(1))
    == "an order takes no more lines or vouchers once anything has come back"
}
