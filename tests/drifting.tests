// Long runs of small reversals, where rounding could lean one way.

import json
import netgross { Amount, Balance, Schedule }
import ./samples { vat }

// Returns what's given back in all, with the sign of the sale.
fn return_singly(edit balance: Balance, count: Int) -> Amount {
  var reversals = List<Amount>()
  for _ in 0..count { reversals.push(balance.reverse_items(1)) }

  Amount.sum(balance.remaining.fixed, reversals).negated()
}

test "275 days of a year come to the same gross singly as together" {
  year = Amount.from_gross(9900, vat(20))
  var together = Balance.new(year, items: 365), singly = Balance.new(year, items: 365)
  expect "{together.reverse_items(275)}" == "-6216 net + -1243 VAT = -7459 gross"
  expect return_singly(edit singly, 275).gross == 7459
}

type Interruption = nothing | saving | refund_of_zero

test "after a refund, the remaining items share the gross that it left" {
  sign = each(1, -1)
  interruption = each(Interruption.all)
  var balance = Balance.new(Amount.from_gross(sign * 1000, Schedule.new([])), items: 7)
  expect balance.reverse_items(1).gross == -sign * 143

  _ = balance.reverse(:gross, sign * 100)
  for gross in [126, 126, 127, 126, 126, 126] {
    match interruption {
      :nothing => {}
      :saving => balance = json.decode<Balance>(json.encode(balance))
      :refund_of_zero => _ = balance.reverse(:gross, 0)
    }

    expect balance.reverse_items(1).gross == -sign * gross
  }
}

test "an exchange with next to no gross still comes back evenly" {
  exchange = Amount.from_net(5000, vat(20)).minus(Amount.from_net(5997, vat(0)))
  var balance = Balance.new(exchange, items: 10)
  for gross in [0, 1, 0, 0, 1, 0, 0, 0, 1, 0] {
    given = balance.reverse_items(1).negated()
    expect given.gross == gross and given.charge("VAT") == 100
  }
}
