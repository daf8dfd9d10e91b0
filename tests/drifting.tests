// Long runs of small reversals, where rounding could lean one way.

import json
import netgross { Amount, Balance, Schedule }
import ./samples { vat }

// Returns what's given back in all, with the sign of the sale.
fn return_singly(edit balance: Balance, count: Int) -> Amount {
  var reversals = List<Amount>()
  for _ in 0..count { reversals.push(balance.reverse_items(1)) }

  Amount.sum(balance.remaining.fixed, reversals).negated()
}

test "200 single returns of cheap items get their VAT back" {
  sale = Amount.from_net(2000, vat(20))
  var balance = Balance.new(sale, items: 1000)
  given = return_singly(edit balance, 200)
  expect given.gross == 480 and 79 <= given.charge("VAT") <= 81
  expect sale.minus(given).plus(balance.reverse_items(800)).is_zero()
}

test "so do 200 small refunds" {
  sale = Amount.from_net(2000, vat(20))
  var balance = Balance.new(sale, items: 1000)
  for _ in 0..200 { expect balance.reverse(:gross, 2).gross == -2 }

  given = sale.minus(balance.remaining)
  expect given.gross == 400 and 65 <= given.charge("VAT") <= 68
}

test "and 200 returns whose gross needs no rounding" {
  var balance = Balance.new(Amount.from_gross(2000, vat(20)), items: 1000)
  given = return_singly(edit balance, 200)
  expect given.gross == 400 and 65 <= given.charge("VAT") <= 68
}

test "what's left of a balance that an earlier version saved counts as its original" {
  var balance = json.decode<Balance>(
    `{"remaining":{"fixed":"net","subtotals":[{"schedule":[{"name":"VAT","rule":{"percent":`
      + `{"rate":20.000000,"on":"net","rounding":"half_up"}}}],"net":1998,"charges":[400],`
      + `"gross":2398}]},"items":999}`
  )

  expect "{balance.remaining}" == "1998 net + 400 VAT = 2398 gross" and balance.items == 999

  given = return_singly(edit balance, 333)
  expect given.gross == 799 and 132 <= given.charge("VAT") <= 135
}

test "275 days of a year come to the same gross singly as together" {
  year = Amount.from_gross(9900, vat(20))
  var together = Balance.new(year, items: 365), singly = Balance.new(year, items: 365)
  expect "{together.reverse_items(275)}" == "-6216 net + -1243 VAT = -7459 gross"
  expect return_singly(edit singly, 275).gross == 7459
}

type Interruption = nothing | saving | refund_of_zero

test "after a refund, the remaining items share the gross that it left" {
  sign = each(1, -1)
  interruption = each(Interruption.all)
  var balance = Balance.new(Amount.from_gross(sign * 1000, Schedule.new([])), items: 7)
  expect balance.reverse_items(1).gross == -sign * 143

  _ = balance.reverse(:gross, sign * 100)
  for gross in [126, 126, 127, 126, 126, 126] {
    match interruption {
      :nothing => {}
      :saving => balance = json.decode<Balance>(json.encode(balance))
      :refund_of_zero => _ = balance.reverse(:gross, 0)
    }

    expect balance.reverse_items(1).gross == -sign * gross
  }
}

test "an exchange with next to no gross still comes back evenly" {
  exchange = Amount.from_net(5000, vat(20)).minus(Amount.from_net(5997, vat(0)))
  var balance = Balance.new(exchange, items: 10)
  for gross in [0, 1, 0, 0, 1, 0, 0, 0, 1, 0] {
    given = balance.reverse_items(1).negated()
    expect given.gross == gross and given.charge("VAT") == 100
  }
}
