// An order that keeps its lines, so that each gives back only what it was sold for.

import ./amount { Amount }
import ./charge { Percent }
import ./discount
import ./line { OrderLine }
import ./refusal { OrderError }
import ./subtotal { Figure }
import ./voucher { after_voucher }

pub type Order {
  pub readonly fixed: Figure,
  // They're in the sequence in which they were added.
  pub readonly lines: List<OrderLine>,
  // The rest follows from the lines. It's kept so that a call on one line needn't visit the others.
  positions: Map<Text, Int>,
  added: Amount,
  sold: Amount,
  left: Amount,
}

pub Order is Equal

// Starts an empty order, whose lines must all have the figure `fixed` fixed.
pub fn Order.new(fixed: Figure) -> Order {
  zero = Amount.sum(fixed, []) catch _ { panic("an empty sum is never refused") }
  Order { fixed, lines: [], positions: Map(), added: zero, sold: zero, left: zero }
}

// Returns the total before any vouchers.
pub fn Order.as_added(self) -> read Amount { @added }

// Returns the total after vouchers.
pub fn Order.as_sold(self) -> read Amount { @sold }

// Returns the total that's left after returns and refunds.
pub fn Order.remaining(self) -> read Amount { @left }

// Returns none if no line has this label.
pub fn Order.line(self, label: Str) -> read OrderLine? {
  from self

  @lines[try @positions.get(label)]
}

// Adds a line at the end. `amount` is for all of its items together.
pub fn Order.add_line(edit self, label: Str, amount: Amount, items: Int = 1) fails OrderError {
  @push(OrderLine.new(label, amount, items))
}

fn Order.push(edit self, take line: OrderLine) fails OrderError {
  if @positions.has(line.label) {
    fail OrderError { line: line.label, reason: :repeated_label }
  }

  (added, sold, left) = {
    (@added.plus(line.as_added()), @sold.plus(line.as_sold()), @left.plus(line.remaining()))
  } catch problem {
    fail OrderError { line: line.label, reason: :problem(problem) }
  }

  @added = added
  @sold = sold
  @left = left
  @positions[line.label] = @lines.size
  @lines.push(line)
}

// Takes exactly `units` off the fixed figures of the lines that are named in `on`, or else of every
// line so far.
pub fn Order.apply_voucher(edit self, units: Int, on: List<Text>? = none) fails OrderError {
  @discount(@covered_by(on), units)
}

// Takes `rate` percent off those lines' fixed figures together, and returns what that came to.
pub fn Order.apply_voucher_percent(
  edit self,
  rate: Percent,
  on: List<Text>? = none,
  rounding: Round = :half_up,
) -> ignorable Int fails OrderError {
  positions = @covered_by(on)
  base = positions.sum(at => @lines[at].as_sold().figure(@fixed))
  units = discount.percent_of(base, rate, rounding) catch problem {
    fail OrderError { line: none, reason: :problem(problem) }
  }

  @discount(positions, units)
  units
}

fn Order.covered_by(self, on: List<Text>?) -> List<Int> fails OrderError {
  labels = on else return List.filled_by(@lines.size, at => at)
  @positions_of(labels)
}

fn Order.discount(edit self, positions: [Int], units: Int) fails OrderError {
  @replace(positions, after_voucher(@lines_at(positions), units))
}

// They're in the order's sequence, however the labels were listed.
fn Order.positions_of(self, labels: [Text]) -> List<Int> fails OrderError {
  var named = Set<Int>()
  for label in labels {
    at = @positions.get(label) else fail OrderError { line: label, reason: :unknown_label }
    if named.has(at) { fail OrderError { line: label, reason: :named_twice } }
    named.add(at)
  }

  named.keys().sorted()
}

// A call works on these copies, so that it can still be refused without changing anything.
fn Order.lines_at(self, positions: [Int]) -> List<OrderLine> { positions.map(at => @lines[at]) }

// Puts the `changed` lines back at their positions, and moves the totals by as much.
fn Order.replace(edit self, positions: [Int], changed: [OrderLine]) {
  before = @lines_at(positions)
  @sold = moved(@sold, before.map(line => line.as_sold()), changed.map(line => line.as_sold()))
  @left = moved(@left, before.map(line => line.remaining()), changed.map(line => line.remaining()))
  for done, at in positions { @lines[at] = changed[done] }
}

fn moved(total: Amount, before: [Amount], after: [Amount]) -> Amount {
  total.plus(Amount.sum(total.fixed, after).minus(Amount.sum(total.fixed, before))) catch _ {
    panic("no total is larger than the order as added")
  }
}
