// One line of an order.

import json { Json }
import ./amount { Amount, Measure, costs_no_more, is_canceled, is_part_of }
import ./balance { Balance }
import ./credit_note { CreditLine }
import ./problem { Problem }
import ./refusal { OrderError, OrderFault }
import ./saved { could_be_discounted_from }
import ./signs { has_nothing_negative }
import ./subtotal { Figure }

pub type OrderLine {
  pub readonly label: Text,
  added: Amount,
  // It was opened on the line as sold.
  balance: Balance,
}
  claim @balance.original.fixed == @added.fixed
  claim has_nothing_negative(@balance.original)
  claim @balance.original.net >= 0 and @balance.original.gross >= 0
  claim every measure: Measure {
    0 <= @balance.original.measured(measure) <= @added.measured(measure)
  }

pub OrderLine is Equal

internal fn OrderLine.new(label: Str, amount: Amount, items: Int) -> OrderLine fails OrderError {
  if items < 1 { fail OrderError { line: label, reason: :too_few_items } }
  if not has_nothing_negative(amount) {
    fail OrderError { line: label, reason: :negative_component }
  }

  OrderLine { label, added: amount, balance: Balance.new(amount, items) }
}

// Returns the whole line's amount before any vouchers.
pub fn OrderLine.as_added(self) -> read Amount { @added }

// Returns its amount after vouchers.
pub fn OrderLine.as_sold(self) -> read Amount { @balance.original }

// Returns what's left after returns and refunds.
pub fn OrderLine.remaining(self) -> read Amount {
  claim every measure: Measure {
    0 <= result.measured(measure) <= @as_sold().measured(measure)
  }

  claim if @items_left() == 0 { is_canceled(result) }

  @balance.remaining
}

pub fn OrderLine.items_left(self) -> Int { @balance.items }

pub spec fn added_in(lines: [OrderLine], measure: Measure) -> Int {
  lines.sum(line => line.as_added().measured(measure))
}

pub spec fn sold_in(lines: [OrderLine], measure: Measure) -> Int {
  lines.sum(line => line.as_sold().measured(measure))
}

pub spec fn left_in(lines: [OrderLine], measure: Measure) -> Int {
  lines.sum(line => line.remaining().measured(measure))
}

pub spec fn OrderLine.is_same_line(self, earlier: OrderLine) -> Bool {
  @label == earlier.label and @added == earlier.added
}

// It has the same items, none of its components is higher, and nothing has come back.
pub spec fn OrderLine.is_discounted_from(self, earlier: OrderLine) -> Bool {
  @is_same_line(earlier)
    and @items_left() == earlier.items_left()
    and costs_no_more(@as_sold(), earlier.as_sold())
    and not @is_credited()
}

// It was sold for the same, and has between none and all of each component that was left.
pub spec fn OrderLine.is_left_of(self, earlier: OrderLine) -> Bool {
  @is_same_line(earlier)
    and @as_sold() == earlier.as_sold()
    and is_part_of(@remaining(), earlier.remaining())
}

pub spec fn OrderLine.fixed_figure(self) -> Int { @as_sold().figure(@added.fixed) }

internal fn OrderLine.is_credited(self) -> Bool { not @balance.is_untouched() }

internal fn OrderLine.refusal(self, reason: OrderFault) -> OrderError {
  OrderError { line: @label, reason }
}

// This opens a new balance, so it's only for a line that has had nothing back.
internal fn OrderLine.discounted(self, units: Int) -> OrderLine fails Problem {
  claim if succeeds { result.is_discounted_from(self) }
  claim if succeeds { result.fixed_figure() == @fixed_figure() - units }

  sold = @as_sold().discounted(units)
  OrderLine { ..self, balance: Balance.new(sold, @items_left()) }
}

internal type Request = returned(items: Int) | refunded(Figure, units: Int)

internal spec fn OrderLine.allows(self, request: Request) -> Bool {
  match request {
    :returned(items) => 0 <= items <= @items_left()
    :refunded(figure, units) => 0 <= units <= @remaining().figure(figure)
  }
}

internal fn OrderLine.reverse(edit self, request: Request) -> CreditLine fails OrderError {
  claim @is_left_of(old self)
  claim succeeds == (old self).allows(request)
  claim if succeeds {
    every measure: Measure {
      @remaining().measured(measure)
        == (old self).remaining().measured(measure) + result.reversal.measured(measure)
    }
  }

  claim if succeeds and request is :refunded(figure, units) {
    result.reversal.figure(figure) == -units
  }

  claim if succeeds and result.is_empty() { self == old self }

  (items, reversal) = {
    match request {
      :returned(count) => (count, @balance.reverse_items(count))
      :refunded(figure, units) => (0, @balance.reverse(figure, units))
    }
  } catch problem {
    fail @refusal(:problem(problem))
  }

  CreditLine { label: @label, items, reversal }
}

internal data SavedLine is Json { label: Text, as_added: Amount, balance: Balance }

pub OrderLine is StandIn {
  fn stand_in(self) -> SavedLine {
    SavedLine { label: @label, as_added: @added, balance: @balance }
  }

  rejection = "must be what some vouchers and reversals could have left of a line"

  fn from_stand_in(take saved: SavedLine) -> OrderLine? {
    SavedLine { label, as_added, balance } = take saved
    if not has_nothing_negative(as_added) or not balance.has_possible_lot() { return none }

    sold = balance.original
    if sold != as_added and not could_be_discounted_from(sold, as_added) { return none }
    OrderLine { label, added: as_added, balance }
  }
}
