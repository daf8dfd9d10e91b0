import json
import netgross { Amount, Balance, Figure, Schedule }
import ./samples { Line, basket, stacked, vat, wine }

// Users keep this text, so it has to stay readable.
fn saved_bottle() -> Text {
  `{"fixed":"net","subtotals":[{"schedule":[{"name":"Duty","rule":{"flat":267}},`
    + `{"name":"VAT","rule":{"percent":{"rate":20.000000,"on":{"net_and":["Duty"]},`
    + `"rounding":"half_up"}}}],"net":500,"charges":[267,153],"gross":920}]}`
}

test "an amount is written with its schedule" {
  expect json.encode(Amount.from_net(500, wine())) == saved_bottle()
  expect json.decode<Amount>(saved_bottle()) == Amount.from_net(500, wine())
}

test "a balance is written with its count of items" {
  balance = Balance.new(Amount.from_net(500, wine()), items: 3)
  saved = `{"remaining":` + saved_bottle() + `,"items":3}`
  expect json.encode(balance) == saved and json.decode<Balance>(saved) == balance
}

test "a partly reversed balance is written with its original and the gross that its items share" {
  var balance = Balance.new(Amount.from_net(500, wine()), items: 3)
  _ = balance.reverse_items(1)
  saved = `{"remaining":`
    + json.encode(balance.remaining)
    + `,"items":2,"original":`
    + saved_bottle()
    + `,"lot":{"gross":920,"items":3}}`
  expect json.encode(balance) == saved and json.decode<Balance>(saved) == balance
}

test "a balance reads back as it was" (fixed: Figure, lines: [Line]) {
  var balance = Balance.new(basket(fixed, lines), items: 3)
  _ = balance.reverse_items(1)
  expect json.decode<Balance>(json.encode(balance)) == balance
}

// Returns what's between the brackets of a saved amount's list of subtotals.
fn saved_subtotals(amount: Amount) -> Text {
  json.encode(amount).trim_prefix(`{"fixed":"net","subtotals":[`).trim_suffix("]}")
}

fn read_together(amounts: [Amount]) -> Amount {
  subtotals = amounts.map(amount => saved_subtotals(amount)).join(",")
  json.decode<Amount>(`{"fixed":"net","subtotals":[` + subtotals + "]}")
}

test "saved subtotals are put in order as they're read" {
  bottle = Amount.from_net(500, wine())
  hour = Amount.from_net(4501, stacked())
  expect read_together([bottle, hour]) == bottle.plus(hour)
  expect read_together([hour, bottle]) == bottle.plus(hour)
}

test "saved subtotals of one schedule are merged, so a discount rounds them once" {
  line = Amount.from_net(13, vat(20))
  expect read_together([line, line]) == line.times(2)
  expect "{read_together([line, line]).discounted(2)}" == "24 net + 5 VAT = 29 gross"
}

test "any saved lines read as their sum" (lines: [Line]) {
  expect read_together(lines.map(line => line.amount(:net))) == basket(:net, lines)
}

test "saved subtotals that are too large together are refused" {
  largest = Amount.from_net(Int.max_value(), vat(0))
  expect read_together([largest, Amount.from_net(1, vat(each(0, 5)))]) fails json.Error { .. }
}

test "a saved balance can't have a negative count of items" {
  saved = json.encode(Balance.new(Amount.from_net(500, wine()), items: 3))
  expect json.decode<Balance>(saved.replace(`"items":3`, `"items":-1`)) fails json.Error { .. }
}

test "a saved balance can't have money left once all its items are back" {
  var balance = Balance.new(Amount.from_net(500, wine()), items: 3)
  damaged = json.encode(balance).replace(`"items":3`, `"items":0`)
  expect json.decode<Balance>(damaged) fails json.Error { .. }

  _ = balance.reverse_items(3)
  expect json.decode<Balance>(json.encode(balance)) == balance
}

test "a saved balance can't have a gross that its returns wouldn't have left" {
  var balance = Balance.new(Amount.from_net(500, wine()), items: 3)
  _ = balance.reverse_items(1)
  lot = each(
    `{"gross":925,"items":3}`,
    `{"gross":920,"items":4}`,
    `{"gross":920,"items":2}`,
    `{"gross":920,"items":0}`,
    `{"gross":-9223372036854775808,"items":9223372036854775807}`,
  )

  damaged = json.encode(balance).replace(`{"gross":920,"items":3}`, lot)
  expect json.decode<Balance>(damaged) fails json.Error { .. }
}

fn read_balance(remaining: Amount, original: Amount) -> Balance {
  json.decode<Balance>(
    `{"remaining":`
      + json.encode(remaining)
      + `,"items":2,"original":`
      + json.encode(original)
      + "}"
  )
}

test "a saved balance can't have anything that its original didn't have" {
  bottle = Amount.from_net(500, wine())
  glass = Amount.from_net(200, vat(20))
  original = each(
    bottle.times(2),
    bottle.plus(glass).negated(),
    bottle.plus(glass).with_fixed(:gross),
    bottle.times(2).plus(Amount.from_net(199, vat(20))),
    bottle.plus(Amount.from_net(900, vat(21))),
  )

  expect read_balance(bottle.plus(glass), original) fails json.Error { .. }
}

test "a saved balance that was edited to be out of proportion catches up" {
  var balance =
    read_balance(Amount.from_net(100, wine()).times(2), Amount.from_net(500, wine()).times(2))
  expect "{balance.reverse(:gross, 100)}" == "0 net + -100 Duty + 0 VAT = -100 gross"
  expect "{balance.reverse_items(2)}" == "-200 net + -434 Duty + -146 VAT = -780 gross"
}

test "a saved cash bill that drifted under an earlier version catches up" {
  bill = Amount.from_net(2001, vat(20)).rounded_for_cash(5, "Rounding")
  var balance = read_balance(bill.minus(Amount.from_net(2, vat(20)).times(200)), bill)
  expect "{balance.reverse(:net, 2)}" == "-2 net + 0 Rounding + -80 VAT = -82 gross"
  expect "{balance.reverse(:gross, 1918)}" == "-1599 net + 1 Rounding + -320 VAT = -1918 gross"
}

test "a saved cash bill that was left with some net but no gross can still be canceled" {
  bill = Amount.from_net(130, Schedule.new([])).rounded_for_cash(100, "Rounding")
  left = Amount.from_net(2, Schedule.new([])).rounded_for_cash(100, "Rounding")
  var refunded = read_balance(left, bill), returned = read_balance(left, bill)
  for _ in 0..2 {
    expect "{refunded.reverse(:net, 1)}" == "-1 net + 1 Rounding = 0 gross"
  }

  expect returned.reverse_items(1) == left.negated()
}

test "a damaged amount is refused" {
  (good, bad) = each(
    ("920", "921"),
    ("[267,153]", "[420]"),
    (`["Duty"]`, `["Levy"]`),
    ("500", "9223372036854775807"),
    ("[267,153]", "[9223372036854775807,-9223372036854775387]"),
  )

  expect json.decode<Amount>(saved_bottle().replace(good, bad)) fails json.Error { .. }
}
