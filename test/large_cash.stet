// Rounds a sum of 100,000 schedules for cash, within a few seconds.

import netgross { Amount, Charge, Schedule }

const schedule_count = 100_000

fn main() {
  total = Amount.sum(:net, List.filled_by(schedule_count, at => {
    Amount.from_net(1000, Schedule.new([Charge.flat("Deposit", at), Charge.percent("VAT", 20)]))
  }))

  // Rounding down to this step cancels about half of the deposits.
  step = total.gross / 2 + 1
  start = Clock.monotonic()
  paid = total.rounded_for_cash(step, "Deposit", :down)
  elapsed = Clock.monotonic() - start
  if paid.gross != step or paid.net != total.net or paid.charge("VAT") != total.charge("VAT") {
    panic("the wrong figures moved")
  }

  Console.print("{schedule_count} schedules took {elapsed}")
  if elapsed > 5s { panic("that's more than a few seconds") }
}
