// Takes vouchers that leave next to nothing off an order of 20,000 lines, as fast as any other.

import netgross { Amount, Charge, Order, OrderError, Schedule }

const line_count = 20_000

fn main() {
  taxes =
    Schedule.new([Charge.percent("GST", 5, rounding: :up), Charge.percent("PST", 7, rounding: :up)])
  var order = Order.new(:gross)
  for at in 0..line_count {
    order.add_line("line {at}", Amount.from_gross(1000 + 7919 * at % 9000, taxes))
  }

  if order.as_sold().gross != 109_990_000 { panic("the lines don't add up") }

  usual = leave(order, 55_000_000).elapsed
  refused = leave(order, 1)
  check_time("a voucher that leaves 1", refused.elapsed, usual)
  if refused.answer != "{OrderError { line: "line 0", reason: :voucher_too_small }}" {
    panic("it should be refused for the first line")
  }

  taken = leave(order, 2)
  check_time("a voucher that leaves 2", taken.elapsed, usual)
  if taken.answer != "0 net + 1 GST + 1 PST = 2 gross" { panic("it should leave the two taxes") }
}

data Outcome { answer: Text, elapsed: Duration }

// Tries a voucher that leaves `units`.
fn leave(order: Order, units: Int) -> Outcome {
  var trial = copy order
  start = Clock.monotonic()
  trial.apply_voucher(order.as_sold().gross - units) catch error {
    return Outcome { answer: "{error}", elapsed: Clock.monotonic() - start }
  }

  Outcome { answer: "{trial.as_sold()}", elapsed: Clock.monotonic() - start }
}

// The limit is a second, unless the machine is so slow that a `usual` call takes a quarter of one.
fn check_time(call: Str, elapsed: Duration, usual: Duration) {
  Console.print("{call} took {elapsed}, and a usual one {usual}")
  if elapsed > max(1s, usual * 4) { panic("that's far too long") }
}
