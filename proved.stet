// Laws about several calls. This file is only here for its proofs, and users can't import it.

import big
import ./core/amount { Amount, Measure, is_canceled, is_part_of, is_within }
import ./core/balance { Balance, tracks }
import ./core/charge { Percent }
import ./core/credit_note { CreditNote }
import ./core/line { left_in, sold_in }
import ./core/order { Order }
import ./core/reversing { is_in_proportion }
import ./core/signs { is_rounded_down_for_cash, subtotals_have_one_sign }
import ./core/subtotal { Figure }

// Rounding for cash again to the same step isn't refused, and changes nothing, however it rounds.
pub fn round_twice(
  amount: Amount,
  step: Int,
  name: Str,
  first: Round,
  second: Round,
) -> (Amount, Amount?) {
  claim if succeeds { result.1 == result.0 }

  once = amount.rounded_for_cash(step, name, first)
  (once, once.rounded_for_cash(step, name, second) catch _ { none })
}

// Refunds that add up to the net, or to the gross, cancel every component, unless that figure is 0.
pub fn refund_in_parts(amount: Amount, figure: Figure, parts: [Int]) -> List<Amount> {
  claim if succeeds and parts.sum() == amount.figure(figure) and parts.sum() != 0 {
    cancel(result, amount)
  }

  var balance = Balance.new(amount), reversals = List<Amount>()
  for done, units in parts {
    invariant leave(reversals, amount, balance.remaining)
    invariant balance.remaining.figure(figure) == amount.figure(figure) - parts[..done].sum()
    invariant if amount.figure(figure) != 0 and balance.remaining.figure(figure) == 0 {
      is_canceled(balance.remaining)
    }

    reversals.push(balance.reverse(figure, units))
  }

  reversals
}

// So do returns that add up to all the items.
pub fn return_in_parts(amount: Amount, items: Int, counts: [Int]) -> List<Amount> {
  require items >= 1
  claim if succeeds and counts.sum() == items { cancel(result, amount) }

  // However the items are grouped, the gross that's given back is their share of the original's.
  claim if succeeds {
    big.is_rounded_quotient(
      -result.sum(each => each.gross),
      amount.gross * counts.sum(),
      items,
      :half_up,
    )
  }

  var balance = Balance.new(amount, items), reversals = List<Amount>()
  for done, count in counts {
    invariant leave(reversals, amount, balance.remaining)
    invariant balance.items == items - counts[..done].sum()

    reversals.push(balance.reverse_items(count))
  }

  reversals
}

// After a refund, the remaining items share the gross that it left.
pub fn refund_and_return(
  balance: Balance,
  figure: Figure,
  units: Int,
  count: Int,
) -> (Amount, Amount) {
  require units != 0, balance.items >= 1
  claim if succeeds {
    big.is_rounded_quotient(
      -result.1.gross,
      (balance.remaining.gross + result.0.gross) * count,
      balance.items,
      :half_up,
    )
  }

  var later = copy balance
  refund = later.reverse(figure, units)
  (refund, later.reverse_items(count))
}

// Whatever came before, items give back the same gross one by one as they would together.
pub fn return_both_ways(balance: Balance, count: Int) -> (Amount, List<Amount>) {
  claim if succeeds { result.0.gross == result.1.sum(each => each.gross) }

  var together = copy balance, singly = copy balance, reversals = List<Amount>()
  reversal = together.reverse_items(count)
  for done in 0..count {
    invariant singly.items == balance.items - done
    invariant singly.remaining.gross == balance.remaining.gross + reversals.sum(each => each.gross)

    reversals.push(singly.reverse_items(1))
  }

  (reversal, reversals)
}

pub type Request = returned(Int) | refunded(Figure, Int)

// Returns and refunds can be mixed in any order.
pub fn reverse_in_parts(amount: Amount, items: Int, requests: [Request]) -> List<Amount> {
  require items >= 1
  claim if succeeds { stay_within(result, amount) }
  claim if succeeds and subtotals_have_one_sign(amount) and amount.gross != 0 {
    stay_in_proportion(result, amount)
  }

  // They cancel every component once all the items are back, or a refund takes the last of its
  // figure. They also do so whenever they cover the gross, if the components have one sign or the
  // amount is rounded down for cash.
  claim if succeeds and requests.sum(request => items_in(request)) == items {
    cancel(result, amount)
  }

  claim if succeeds
      and requests.last() is some(:refunded(figure, units))
      and units != 0
      and cover(result, amount, figure) {
    cancel(result, amount)
  }

  claim if succeeds and totals_have_one_sign(amount) and cover(result, amount, :gross) {
    cancel(result, amount)
  }

  claim if succeeds and is_rounded_down_for_cash(amount) and cover(result, amount, :gross) {
    cancel(result, amount)
  }

  var balance = Balance.new(amount, items), reversals = List<Amount>()
  for done, request in requests {
    invariant leave(reversals, amount, balance.remaining) and is_part_of(balance.remaining, amount)
    invariant balance.items == items - requests[..done].sum(each => items_in(each))
    invariant tracks(balance, amount)
    invariant if balance.items == 0 { is_canceled(balance.remaining) }
    invariant if done > 0
        and requests[done - 1] is :refunded(figure, units)
        and units != 0
        and balance.remaining.figure(figure) == 0 {
      is_canceled(balance.remaining)
    }

    reversals.push(match request {
      :returned(count) => balance.reverse_items(count)
      :refunded(figure, units) => balance.reverse(figure, units)
    })
  }

  prove if subtotals_have_one_sign(amount) and amount.gross != 0 {
    stay_in_proportion(reversals, amount)
  } by {
    proportion_carries_over(reversals, amount, balance.remaining)
  }

  // These add up to the gross less the net, and numbers of one sign only come to 0 if each is 0.
  left = balance.remaining.charges()
  prove if totals_have_one_sign(amount) {
    left.values().all(units => units >= 0) or left.values().all(units => units <= 0)
  }

  prove if totals_have_one_sign(amount) and balance.remaining.gross == 0 {
    left.values().all(units => units == 0)
  }

  prove if totals_have_one_sign(amount) and balance.remaining.gross == 0 {
    is_canceled(balance.remaining)
  }

  reversals
}

spec fn items_in(request: Request) -> Int {
  if request is :returned(count) { count } else { 0 }
}

spec fn totals_have_one_sign(amount: Amount) -> Bool {
  (amount.net >= 0 and every name: Text { amount.charged(name) >= 0 })
    or (amount.net <= 0 and every name: Text { amount.charged(name) <= 0 })
}

spec fn cover(reversals: [Amount], amount: Amount, figure: Figure) -> Bool {
  match figure {
    :net => amount.net + reversals.sum(each => each.net) == 0
    :gross => amount.gross + reversals.sum(each => each.gross) == 0
  }
}

// Together they give back between none and all of each component.
spec fn stay_within(reversals: [Amount], amount: Amount) -> Bool {
  is_within(-reversals.sum(each => each.net), amount.net)
    and is_within(-reversals.sum(each => each.gross), amount.gross)
    and every name: Text {
      is_within(-reversals.sum(each => each.charged(name)), amount.charged(name))
    }
}

// Together they give back less than two minor units from each component's share, which is the gross
// that they give back over the amount's.
spec fn stay_in_proportion(reversals: [Amount], amount: Amount) -> Bool {
  gross = reversals.sum(each => each.gross)
  limit = 2 * amount.gross.abs()
  (reversals.sum(each => each.net) * amount.gross - amount.net * gross).abs() < limit
    and every name: Text {
      (
        reversals.sum(each => each.charged(name)) * amount.gross - amount.charged(name) * gross
      ).abs() < limit
    }
}

spec fn cancel(reversals: [Amount], amount: Amount) -> Bool {
  amount.net + reversals.sum(each => each.net) == 0
    and amount.gross + reversals.sum(each => each.gross) == 0
    and every name: Text {
      amount.charged(name) + reversals.sum(each => each.charged(name)) == 0
    }
}

spec fn leave(reversals: [Amount], amount: Amount, left: Amount) -> Bool {
  amount.net + reversals.sum(each => each.net) == left.net
    and amount.gross + reversals.sum(each => each.gross) == left.gross
    and every name: Text {
      amount.charged(name) + reversals.sum(each => each.charged(name)) == left.charged(name)
    }
}

proof fn proportion_carries_over(reversals: [Amount], amount: Amount, left: Amount) {
  require leave(reversals, amount, left), is_in_proportion(left, amount)
  claim stay_in_proportion(reversals, amount)

  gross = reversals.sum(each => each.gross)
  prove every name: Text {
    reversals.sum(each => each.charged(name)) * amount.gross - amount.charged(name) * gross
      == amount.charged(name) * (amount.gross - left.gross)
        - (amount.charged(name) - left.charged(name)) * amount.gross
  }
}

pub type Call =
  | add_line(Text, Amount, Int)
  | voucher(Int, List<Text>?)
  | voucher_percent(Percent, List<Text>?, Round)
  | return_items(List<(Text, Int)>)
  | refund_line(Text, Figure, Int)
  | refund(Int)

// After any calls, refused or not, the order as sold plus its credit notes is what's left.
pub fn run_order(fixed: Figure, calls: [Call]) -> (Order, List<CreditNote>) {
  claim every measure: Measure {
    given_back(result.0, measure) == result.1.sum(note => note.total.measured(measure))
  }

  var order = Order.new(fixed), notes = List<CreditNote>()
  for call in calls {
    answer = make_call(edit order, call) catch _ { continue }
    if answer is some(note) { notes.push(note) }
  }

  (order, notes)
}

fn make_call(edit order: Order, call: Call) -> CreditNote? {
  claim if fails { identical(order, old order) }
  claim if succeeds {
    every measure: Measure {
      given_back(order, measure)
        == given_back(old order, measure)
          + (if result is some(note) { note.total.measured(measure) } else { 0 })
    }
  }

  match call {
    :add_line(label, amount, items) => order.add_line(label, amount, items)
    :voucher(units, on) => order.apply_voucher(units, on)
    :voucher_percent(rate, on, rounding) => { order.apply_voucher_percent(rate, on, rounding) }
    :return_items(returns) => return order.return_items(returns)
    :refund_line(label, figure, units) => return order.refund_line(label, figure, units)
    :refund(gross) => return order.refund(gross)
  }

  none
}

// It's negative, as credit notes are.
spec fn given_back(order: Order, measure: Measure) -> Int {
  left_in(order.lines, measure) - sold_in(order.lines, measure)
}
