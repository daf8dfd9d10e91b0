// Takes vouchers and discounts off 20,000 lines that refuse their shares a few at a time. Each has
// to be about as fast as any other.

import netgross { Amount, Charge, Order, OrderError, Schedule }

const line_count = 20_000

fn main() {
  leave_next_to_nothing()
  leave_little_for_cheap_lines()
  discount_a_sum()
}

// They overrun a gross of 1.
fn taxes() -> List<Charge> {
  [Charge.percent("GST", 5, rounding: :up), Charge.percent("PST", 7, rounding: :up)]
}

fn price(at: Int) -> Int { 1000 + 7919 * at % 9000 }

fn cheap_order(count: Int) -> Order {
  schedule = Schedule.new(taxes())
  var order = Order.new(:gross)
  for at in 0..count {
    order.add_line("line {at}", Amount.from_gross(price(at), schedule))
  }

  order
}

fn leave_next_to_nothing() {
  order = cheap_order(line_count)
  if order.as_sold().gross != 109_990_000 { panic("the lines don't add up") }

  usual = leave(order, 55_000_000).elapsed
  refused = leave(order, 1)
  check_time("a voucher that leaves 1", refused.elapsed, usual)
  if refused.answer != "{OrderError { line: "line 0", reason: :voucher_too_small }}" {
    panic("it should be refused for the first line")
  }

  taken = leave(order, 2)
  check_time("a voucher that leaves 2", taken.elapsed, usual)
  if taken.answer != "0 net + 1 GST + 1 PST = 2 gross" { panic("it should leave the two taxes") }
}

// Half the lines are dear, and take any share. They're left with `kept` each, and a few odd units
// go from one cheap line to the next.
fn leave_little_for_cheap_lines() {
  vat = Schedule.new([Charge.percent("VAT", 20)])
  var order = cheap_order(line_count / 2)
  for at in 0..line_count / 2 {
    order.add_line("dear {at}", Amount.from_gross(100_000 + at % 100, vat))
  }

  usual = leave(order, order.as_sold().gross / 2).elapsed
  for (kept, odd) in [(1, 1), (1, 30), (3, 1)] {
    units = kept * line_count / 2 + odd
    check_time("a voucher that leaves {units}", leave(order, units).elapsed, usual)
  }
}

// With a deposit of its own, every line has a different schedule.
fn discount_a_sum() {
  total = Amount.sum(:gross, List.filled_by(line_count, at => {
    Amount.from_gross(price(at) + at, Schedule.new(taxes() + [Charge.flat("Deposit", at)]))
  }))

  room = total.gross - total.charge("Deposit")
  start = Clock.monotonic()
  _ = total.discounted(room / 2)
  middle = Clock.monotonic()
  left = total.discounted(room - 2)
  check_time("a discount that leaves 2", Clock.monotonic() - middle, middle - start)
  if left.net != 0 or left.charge("GST") != 1 { panic("it should leave the two taxes") }
}

data Outcome { answer: Text, elapsed: Duration }

// Tries a voucher that leaves `units`.
fn leave(order: Order, units: Int) -> Outcome {
  var trial = copy order
  start = Clock.monotonic()
  trial.apply_voucher(order.as_sold().gross - units) catch error {
    return Outcome { answer: "{error}", elapsed: Clock.monotonic() - start }
  }

  Outcome { answer: "{trial.as_sold()}", elapsed: Clock.monotonic() - start }
}

// The limit is a second, unless the machine is so slow that a `usual` call takes a quarter of one.
fn check_time(call: Str, elapsed: Duration, usual: Duration) {
  Console.print("{call} took {elapsed}, and a usual one {usual}")
  if elapsed > max(1s, usual * 4) { panic("that's far too long") }
}
