import json
import netgross { Amount, Balance, Figure }
import ./samples { Line, basket, wine }

// Users keep this text, so it has to stay readable.
fn saved_bottle() -> Text {
  `{"fixed":"net","subtotals":[{"schedule":[{"name":"Duty","rule":{"flat":267}},`
    + `{"name":"VAT","rule":{"percent":{"rate":20.000000,"on":{"net_and":["Duty"]},`
    + `"rounding":"half_up"}}}],"net":500,"charges":[267,153],"gross":920}]}`
}

test "an amount is written with its schedule" {
  expect json.encode(Amount.from_net(500, wine())) == saved_bottle()
  expect json.decode<Amount>(saved_bottle()) == Amount.from_net(500, wine())
}

test "a balance reads back as it was" (fixed: Figure, lines: [Line]) {
  var balance = Balance.new(basket(fixed, lines), items: 3)
  _ = balance.reverse_items(1)
  expect json.decode<Balance>(json.encode(balance)) == balance
}

test "a damaged amount is refused" {
  (good, bad) = each(
    ("920", "921"),
    ("[267,153]", "[420]"),
    (`["Duty"]`, `["Levy"]`),
    ("500", "9223372036854775807"),
    ("[267,153]", "[9223372036854775807,-9223372036854775387]"),
  )

  expect json.decode<Amount>(saved_bottle().replace(good, bad)) fails json.Error { .. }
}
