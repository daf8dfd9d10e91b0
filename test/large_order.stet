// Takes an order of 10,000 lines from its first line to its last return, within a few seconds.

import json
import netgross { Amount, Charge, Order, Schedule }

const line_count = 10_000

fn main() {
  rates = [Charge.percent("VAT", 0), Charge.percent("VAT", 5), Charge.percent("VAT", 20)]
  sell_and_return(rates.map(charge => Schedule.new([charge])))

  // With a duty of its own, every line has a different schedule.
  sell_and_return(List.filled_by(line_count, at => Schedule.new([
    Charge.flat("Duty", at),
    rates[at % 3],
  ])))
}

fn sell_and_return(schedules: [Schedule]) {
  start = Clock.monotonic()
  var order = Order.new(:gross)
  for at in 0..line_count {
    order.add_line("line {at}", Amount.from_gross(1000 + at, schedules[at % schedules.size]))
  }

  order.apply_voucher(1_234_567)
  var opened = json.decode<Order>(json.encode(order))
  if opened != order { panic("the order didn't read back") }

  var left = order.as_added().gross - 1_234_567
  for line in order.lines {
    left += opened.return_items([(line.label, 1)]).total.gross

    // Reading a total takes time for each schedule, but none for each line.
    if schedules.size <= 3 and opened.remaining().gross != left {
      panic("the credit notes don't add up")
    }
  }

  if left != 0 or not opened.remaining().is_zero() { panic("something is left") }

  elapsed = Clock.monotonic() - start
  Console.print("{line_count} lines with {schedules.size} schedules took {elapsed}")
  if elapsed > 5s { panic("that's more than a few seconds") }
}
