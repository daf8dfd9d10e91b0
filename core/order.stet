// An order that keeps its lines, so that each gives back only what it was sold for.

import ./amount { Amount }
import ./line { OrderLine }
import ./refusal { OrderError }
import ./subtotal { Figure }

pub type Order {
  pub readonly fixed: Figure,
  // They're in the sequence in which they were added.
  pub readonly lines: List<OrderLine>,
  // The rest follows from the lines. It's kept so that a call on one line needn't visit the others.
  positions: Map<Text, Int>,
  added: Amount,
  sold: Amount,
  left: Amount,
}

pub Order is Equal

// Starts an empty order, whose lines must all have the figure `fixed` fixed.
pub fn Order.new(fixed: Figure) -> Order {
  zero = Amount.sum(fixed, []) catch _ { panic("an empty sum is never refused") }
  Order { fixed, lines: [], positions: Map(), added: zero, sold: zero, left: zero }
}

// Returns the total before any vouchers.
pub fn Order.as_added(self) -> read Amount { @added }

// Returns the total after vouchers.
pub fn Order.as_sold(self) -> read Amount { @sold }

// Returns the total that's left after returns and refunds.
pub fn Order.remaining(self) -> read Amount { @left }

// Returns none if no line has this label.
pub fn Order.line(self, label: Str) -> read OrderLine? {
  from self

  @lines[try @positions.get(label)]
}

// Adds a line at the end. `amount` is for all of its items together.
pub fn Order.add_line(edit self, label: Str, amount: Amount, items: Int = 1) fails OrderError {
  @push(OrderLine.new(label, amount, items))
}

fn Order.push(edit self, take line: OrderLine) fails OrderError {
  if @positions.has(line.label) {
    fail OrderError { line: line.label, reason: :repeated_label }
  }

  (added, sold, left) = {
    (@added.plus(line.as_added()), @sold.plus(line.as_sold()), @left.plus(line.remaining()))
  } catch problem {
    fail OrderError { line: line.label, reason: :problem(problem) }
  }

  @added = added
  @sold = sold
  @left = left
  @positions[line.label] = @lines.size
  @lines.push(line)
}
