// Takes an order of 10,000 lines from its first line to its last return, within a few seconds.

import json
import netgross { Amount, Charge, Order, Schedule }

const line_count = 10_000

fn main() {
  start = Clock.monotonic()
  rates = [Charge.percent("VAT", 0), Charge.percent("VAT", 5), Charge.percent("VAT", 20)]
  schedules = rates.map(charge => Schedule.new([charge]))

  var order = Order.new(:gross)
  for at in 0..line_count {
    order.add_line("line {at}", Amount.from_gross(100 + at, schedules[at % 3]))
  }

  order.apply_voucher(1_234_567)
  var opened = json.decode<Order>(json.encode(order))
  if opened != order { panic("the order didn't read back") }

  var left = order.as_added().gross - 1_234_567
  for line in order.lines {
    left += opened.return_items([(line.label, 1)]).total.gross
    if opened.remaining().gross != left { panic("the credit notes don't add up") }
  }

  if not opened.remaining().is_zero() { panic("something is left") }

  elapsed = Clock.monotonic() - start
  Console.print("{line_count} lines took {elapsed}")
  if elapsed > 5s { panic("that's more than a few seconds") }
}
