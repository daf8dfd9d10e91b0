import json
import netgross { Amount, CreditNote, Order, OrderError }
import ./samples { mixed_order, order_of, refusal, summary_text, vat, wine_order }

fn listed(note: CreditNote) -> List<Text> {
  note.lines.map(line => "{line.items} {line.label}: {line.reversal}")
}

fn with_voucher(take order: Order, units: Int) -> Order {
  order.apply_voucher(units)
  order
}

fn maybe_saved(order: Order) -> Order { each(order, json.decode<Order>(json.encode(order))) }

test "each line gives back only what it bore, whenever the order is saved" {
  var order = maybe_saved(with_voucher(maybe_saved(mixed_order()), 1000))
  book = order.return_items([("book", 1)])
  expect listed(book) == ["1 book: -1836 net + 0 VAT = -1836 gross"]
  expect summary_text(book.total) == "VAT 0%: 0 on -1836"

  order = maybe_saved(order)
  goodwill = order.refund(1000)
  expect listed(goodwill)
    == ["0 kettle: -490 net + -98 VAT = -588 gross", "0 seat: -392 net + -20 VAT = -412 gross"]

  order = maybe_saved(order)
  rest = order.return_items([("seat", 1), ("kettle", 1)])
  expect listed(rest) == [
    "1 kettle: -4100 net + -820 VAT = -4920 gross",
    "1 seat: -3280 net + -164 VAT = -3444 gross",
  ]

  order = maybe_saved(order)
  expect order.remaining().is_zero() and order.remaining().summary().is_empty()
  expect order.as_sold().gross == 11_200 and order.as_added().gross == 12_200
}

test "several lines come back on one credit note" {
  var order = with_voucher(wine_order(), 500)
  note = order.return_items([("glasses", 2), ("wine", 1)])
  expect listed(note) == [
    "1 wine: -485 net + -267 Duty + -151 VAT = -903 gross",
    "2 glasses: -356 net + -71 VAT = -427 gross",
  ]

  expect note.total.gross == -1330 and order.lines.map(line => line.items_left()) == [2, 4]
  expect summary_text(note.total) == "Duty: -267; VAT 20%: -222 on -1108"
}

test "a free item is listed with no money, and then no line or voucher is taken" {
  var order = with_voucher(wine_order(), 3530)
  expect listed(order.return_items([("glasses", 1)])) == ["1 glasses: 0 net + 0 VAT = 0 gross"]
  expect_credited(order)
}

fn expect_credited(before: Order) {
  var order = maybe_saved(before)
  error = OrderError { line: none, reason: :already_credited }
  expect refusal(() => order.add_line("lamp", before.as_added())) == error
  expect refusal(() => order.apply_voucher(0)) == error
  expect refusal(() => order.apply_voucher_percent(1, on: [before.lines[0].label])) == error
  expect order == before
}

test "no line or voucher is taken after a refund, even one on another line" {
  var order = mixed_order()
  expect listed(order.refund_line("seat", :net, 100)) == ["0 seat: -100 net + -5 VAT = -105 gross"]
  expect_credited(order)
  expect listed(order.refund_line("seat", :gross, 100)) == ["0 seat: -95 net + -5 VAT = -100 gross"]
}

test "a refund's odd units go to the largest remainders, and then to the earlier line" {
  var order = order_of([100, 100, 101, 100].map(gross => Amount.from_gross(gross, vat(20))))
  expect order.refund(2).lines.map(line => line.label) == ["a", "c"]
}

test "refusals and empty credit notes change nothing" {
  var order = with_voucher(mixed_order(), 1000)
  lamp = Amount.from_gross(500, vat(20))
  expect order.add_line("book", lamp) fails OrderError { reason: :repeated_label, .. }
  expect order.add_line("lamp", lamp.negated()) fails OrderError { reason: :negative_component, .. }
  expect order.add_line("lamp", lamp, items: 0) fails OrderError { reason: :too_few_items, .. }
  expect refusal(() => order.add_line("lamp", lamp.with_fixed(:net)))
    == OrderError { line: "lamp", reason: :problem(:mixed_fixed) }
  expect refusal(() => order.apply_voucher(10, on: ["lamp"]))
    == OrderError { line: "lamp", reason: :unknown_label }
  expect refusal(() => order.return_items([("kettle", 1), ("book", 2)]))
    == OrderError { line: "book", reason: :problem(:out_of_range(1)) }
  expect refusal(() => order.return_items([("kettle", 1), ("kettle", 0)]))
    == OrderError { line: "kettle", reason: :named_twice }
  expect refusal(() => order.return_items([("kettle", 1), ("lamp", 0)]))
    == OrderError { line: "lamp", reason: :unknown_label }
  expect refusal(() => order.refund_line("lamp", :net, 0))
    == OrderError { line: "lamp", reason: :unknown_label }

  for units in [11_201, -1] {
    expect refusal(() => order.refund(units))
      == OrderError { line: none, reason: :problem(:out_of_range(11_200)) }
    expect refusal(() => order.refund_line("kettle", :net, units))
      == OrderError { line: "kettle", reason: :problem(:out_of_range(4590)) }
  }

  notes = [
    order.refund(0),
    order.refund_line("book", :gross, 0),
    order.return_items([("book", 0)]),
    order.return_items([]),
  ]

  expect notes.all(note => note.lines.is_empty() and note.total == Amount.sum(:gross, []))
  expect order == with_voucher(mixed_order(), 1000)

  order.apply_voucher(36, on: ["book"])
  expect order.lines[1].as_sold().gross == 1800
}

test "an order with nothing left takes only a refund of 0" {
  var order = each(Order.new(:net), with_voucher(mixed_order(), 12_200))
  expect order.refund(0).lines.is_empty()
  expect order.refund(1) fails OrderError { reason: :problem(:out_of_range(0)), .. }
}
