// Laws about several calls. This file is only here for its proofs, and users can't import it.

import ./core/amount { Amount, is_canceled }
import ./core/balance { Balance }
import ./core/subtotal { Figure }

// Refunds that add up to the net, or to the gross, cancel every component.
pub fn refund_in_parts(amount: Amount, figure: Figure, parts: [Int]) -> List<Amount> {
  require not parts.is_empty()
  claim if succeeds and parts.sum() == amount.figure(figure) { cancel(result, amount) }

  var balance = Balance.new(amount), reversals = List<Amount>()
  for done, units in parts {
    invariant leave(reversals, amount, balance.remaining)
    invariant balance.remaining.figure(figure) == amount.figure(figure) - parts[..done].sum()
    invariant if done > 0 and balance.remaining.figure(figure) == 0 {
      is_canceled(balance.remaining)
    }

    reversals.push(balance.reverse(figure, units))
  }

  reversals
}

// So do returns that add up to all the items.
pub fn return_in_parts(amount: Amount, items: Int, counts: [Int]) -> List<Amount> {
  require items >= 1
  claim if succeeds and counts.sum() == items { cancel(result, amount) }

  var balance = Balance.new(amount, items), reversals = List<Amount>()
  for done, count in counts {
    invariant leave(reversals, amount, balance.remaining)
    invariant balance.items == items - counts[..done].sum()
    invariant if balance.items == 0 { is_canceled(balance.remaining) }

    reversals.push(balance.reverse_items(count))
  }

  reversals
}

spec fn cancel(reversals: [Amount], amount: Amount) -> Bool {
  amount.net + reversals.sum(each => each.net) == 0
    and amount.gross + reversals.sum(each => each.gross) == 0
    and every name: Text {
      amount.charged(name) + reversals.sum(each => each.charged(name)) == 0
    }
}

spec fn leave(reversals: [Amount], amount: Amount, left: Amount) -> Bool {
  amount.net + reversals.sum(each => each.net) == left.net
    and amount.gross + reversals.sum(each => each.gross) == left.gross
    and every name: Text {
      amount.charged(name) + reversals.sum(each => each.charged(name)) == left.charged(name)
    }
}
