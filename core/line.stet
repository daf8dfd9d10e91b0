// One line of an order.

import ./amount { Amount }
import ./balance { Balance }
import ./refusal { OrderError }

pub type OrderLine {
  pub readonly label: Text,
  added: Amount,
  // It was opened on the line as sold.
  balance: Balance,
}

pub OrderLine is Equal

internal fn OrderLine.new(label: Str, amount: Amount, items: Int) -> OrderLine fails OrderError {
  if items < 1 { fail OrderError { line: label, reason: :too_few_items } }
  if not amount.has_nothing_negative() {
    fail OrderError { line: label, reason: :negative_component }
  }

  OrderLine { label, added: amount, balance: Balance.new(amount, items) }
}

// Returns the whole line's amount before any vouchers.
pub fn OrderLine.as_added(self) -> read Amount { @added }

// Returns its amount after vouchers.
pub fn OrderLine.as_sold(self) -> read Amount { @balance.original }

// Returns what's left after returns and refunds.
pub fn OrderLine.remaining(self) -> read Amount { @balance.remaining }

pub fn OrderLine.items_left(self) -> Int { @balance.items }
