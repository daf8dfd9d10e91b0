// A wine shop quotes an order, checks its rounding and refunds the bottles in parts. The rates are
// made up.

import decimal
import netgross { Amount, Balance, Charge, Schedule }

fn show(label: Str, amount: Amount) {
  figures = [amount.net, amount.charge("Duty"), amount.charge("VAT"), amount.gross]
  print_row(label, figures.map(units => decimal.text(units, 2)))
}

fn print_row(label: Str, cells: [Text]) {
  Console.print(label.pad_end(20) + cells.map(cell => cell.pad_start(8)).join(""))
}

fn main() {
  goods = Schedule.new([Charge.percent("VAT", 20)])
  wine = Schedule.new([Charge.flat("Duty", 267), Charge.percent("VAT", 20, on: :net_and(["Duty"]))])

  // Shelf prices include the charges, so it's the gross that's fixed.
  bottles = Amount.from_gross(999, wine).times(3).discounted_percent(10)
  glasses = Amount.from_gross(249, goods).times(6)
  order = bottles.plus(glasses)
  print_row("", ["Net", "Duty", "VAT", "Gross"])
  show("3 bottles, 10% off", bottles)
  show("6 glasses", glasses)
  show("Order", order)

  report = order.rounding_report()
  show("Rounded on total", report.on_total)
  show("Difference", report.difference)

  var balance = Balance.new(bottles, items: 3)
  show("1 bottle returned", balance.reverse_items(1))
  show("Goodwill refund", balance.reverse(:gross, 500))
  show("2 bottles returned", balance.reverse_items(2))
  show("Left of the bottles", balance.remaining)
}
