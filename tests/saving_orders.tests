import json { Json }
import netgross { Amount, Balance, CreditLine, CreditNote, Figure, Order }
import ./samples { mixed_order, vat, wine, wine_order }

// These spell out the saved text, which users keep, so that a test can write any figures in it.
data LineText { label: Text, as_added: Amount, balance: Balance }

data OrderText is Json {
  fixed: Figure,
  lines: List<LineText>,
  as_added: Amount,
  as_sold: Amount,
  remaining: Amount,
}

data NoteText is Json { lines: List<CreditLine>, total: Amount }

// Its totals agree with its one line.
fn saved_order(as_added: Amount, as_sold: Amount) -> Text {
  line = LineText { label: "a", as_added, balance: Balance.new(as_sold, items: 2) }
  json.encode(OrderText { fixed: :gross, lines: [line], as_added, as_sold, remaining: as_sold })
}

fn saved_note(lines: [CreditLine]) -> Text {
  total = Amount.sum(:gross, lines.map(line => line.reversal.with_fixed(:gross)))
  json.encode(NoteText { lines, total })
}

fn bottles() -> Amount { Amount.from_gross(999, wine()).times(2) }

test "an order is written with its lines and its totals" {
  var order = Order.new(:gross)
  order.add_line("a", bottles(), items: 2)
  order.apply_voucher(100)
  saved = saved_order(bottles(), bottles().discounted(100))
  expect json.encode(order) == saved and json.decode<Order>(saved) == order
}

test "a credit note is written with its lines and its total" {
  var order = wine_order()
  note = order.return_items([("wine", 2)])
  reversal = json.encode(bottles().negated())
  saved =
    `{"lines":[{"label":"wine","items":2,"reversal":` + reversal + `}],"total":` + reversal + "}"
  expect json.encode(note) == saved and json.decode<CreditNote>(saved) == note
  expect saved_note(note.lines) == saved
}

test "an empty order or credit note keeps its fixed figure" {
  var order = Order.new(each(Figure.all))
  note = order.refund(0)
  expect json.decode<Order>(json.encode(order)) == order
  expect json.decode<CreditNote>(json.encode(note)) == note
}

test "a saved line is refused if no vouchers could have left it" {
  lamp = Amount.from_gross(1200, vat(20))
  (as_added, as_sold) = each(
    (lamp.negated(), lamp.negated()),
    (lamp, Amount.from_gross(1201, vat(20))),
    (lamp, Amount.from_gross(2, vat(20)).times(550)),
    (lamp, Amount.from_gross(3, vat(20)).times(300)),
    (lamp, Amount.from_gross(600, vat(5))),
    (lamp, lamp.discounted(1).with_fixed(:net)),
    (lamp.with_fixed(:net), lamp.with_fixed(:net)),
    (bottles(), Amount.from_gross(999, wine())),
  )

  expect json.decode<Order>(saved_order(as_added, as_sold)) fails json.Error { .. }
}

test "a saved line is refused if a charge fell though its fixed figure didn't" {
  saved = saved_order(Amount.from_net(3, vat(20)).times(10), Amount.from_net(30, vat(20)))
  expect json.decode<Order>(saved.replace(`"fixed":"gross"`, `"fixed":"net"`)) fails json.Error {
    ..,
  }
}

test "a saved line is refused if it never had an item, or its items share more than it sold for" {
  (amount, items) =
    each((bottles().times(0), `"items":0`), (bottles(), `"items":2,"lot":{"gross":3996,"items":4}`))

  saved = saved_order(amount, amount)
  expect json.decode<Order>(saved) succeeds
  expect json.decode<Order>(saved.replace(`"items":2`, items)) fails json.Error {
    path: "lines[0]",
    ..,
  }
}

test "a saved order is refused if it doesn't agree with its lines" {
  var order = mixed_order()
  order.apply_voucher(1000)
  _ = order.refund(1000)
  var saved = json.decode<OrderText>(json.encode(order))
  match each(0..7) {
    0 => saved.as_added = order.as_sold()
    1 => saved.as_sold = order.remaining()
    2 => saved.remaining = order.as_sold()
    3 => saved.fixed = :net
    4 => saved.lines[2].label = "kettle"
    5 => saved.lines[0].as_added = Amount.from_gross(Int.max_value(), vat(20))
    else => saved.lines.truncate(2)
  }

  expect json.decode<Order>(json.encode(saved)) fails json.Error { .. }
}

test "a saved credit note is refused if no return or refund could have given it" {
  line = CreditLine { label: "a", items: 1, reversal: bottles().negated() }
  other = CreditLine { ..line, label: "b" }
  expect json.decode<CreditNote>(saved_note([line, other])) succeeds

  lines = each<List<CreditLine>>(
    [line, line],
    [line, CreditLine { ..other, items: 0 }],
    [line, CreditLine { ..other, reversal: line.reversal.with_fixed(:net) }],
    [CreditLine { ..line, items: -1 }],
    [CreditLine { ..line, reversal: bottles() }],
    [CreditLine { ..line, reversal: line.reversal.plus(Amount.from_gross(1, vat(0))) }],
    [CreditLine { ..line, items: 0, reversal: bottles().times(0) }],
  )

  expect json.decode<CreditNote>(saved_note(lines)) fails json.Error { .. }
}

test "a saved credit note is refused if its total isn't the sum of its lines" {
  var order = mixed_order()
  note = order.refund(1000)
  saved = each(
    NoteText { lines: note.lines[1..], total: note.total },
    NoteText { lines: note.lines, total: Amount.from_gross(-1000, vat(20)) },
  )

  expect json.decode<CreditNote>(json.encode(saved)) fails json.Error { .. }
}

test "with any one digit changed, an order is refused or can still be returned in full" {
  var order = wine_order()
  order.add_line("hamper", bottles().plus(Amount.from_gross(400, vat(5))), items: 2)
  order.apply_voucher(500)
  _ = order.refund_line("hamper", :net, 100)
  _ = order.return_items([("wine", 1), ("hamper", 1)])
  saved = json.encode(order)
  for at, byte in saved.bytes {
    if not byte.is_digit() { continue }

    var damaged = copy saved.bytes
    damaged[at] = if byte == '9' { '8' } else { byte + 1 }
    var opened = json.decode<Order>(damaged) catch _ { continue }

    // Nothing contradicts the count of a line that has had no items back. And one of two hampers
    // leaves 1034, whether the refund left 2068 or 2069.
    expect [`"items":6`, `"lot":{"gross":2069`].any(end => saved[..at + 1].ends_with(end))
    note = opened.return_items(opened.lines.map(line => (line.label, line.items_left())))
    expect note.total == order.remaining().negated() and opened.remaining().is_zero()
  }
}
