import netgross { Amount, Figure, Order, OrderError, OrderFault }
import ./samples { mixed_order, refusal, vat }

test "an order starts empty" {
  fixed = each(Figure.all)
  order = Order.new(fixed)
  expect order.fixed == fixed and order.lines.is_empty() and order.line("") is none
  expect each(order.as_added(), order.as_sold(), order.remaining()) == Amount.sum(fixed, [])
}

test "lines keep their sequence, and can be found by label" {
  var order = mixed_order()
  cups = Amount.from_gross(249, vat(20)).times(6)
  order.add_line("cups", cups, items: 6)
  expect order.lines.map(line => line.label) == ["kettle", "book", "seat", "cups"]

  line = try order.line("cups")
  expect line.as_added() == cups and line.as_sold() == cups and line.remaining() == cups
  expect line.items_left() == 6 and order.line("Cups") is none
  expect "{order.as_added()}" == "12242 net + 1452 VAT = 13694 gross"
  expect order.as_sold() == order.as_added() and order.remaining() == order.as_added()
}

test "a line that's refused is named, and changes nothing" {
  lamp = Amount.from_gross(500, vat(20))
  negative_vat = Amount.from_gross(30, vat(20)).minus(Amount.from_gross(3, vat(20)).times(9))
  (label, amount, items, expected) = each<(Text, Amount, Int, OrderFault)>(
    ("book", lamp, 1, :repeated_label),
    ("lamp", lamp, 0, :too_few_items),
    ("lamp", lamp, Int.min_value(), :too_few_items),
    ("lamp", Amount.from_net(500, vat(20)), 1, :problem(:mixed_fixed)),
    ("lamp", Amount.from_gross(-500, vat(20)), 1, :negative_component),
    ("lamp", lamp.minus(Amount.from_gross(100, vat(5))), 1, :negative_component),
    ("lamp", negative_vat, 1, :negative_component),
    ("lamp", Amount.from_gross(Int.max_value() - 12_199, vat(20)), 1, :problem(:too_large)),
  )

  var order = mixed_order()
  expect refusal(() => order.add_line(label, amount, items))
    == OrderError { line: label, reason: expected }
  expect order == mixed_order()
}

test "an order's total may be the largest amount" {
  var order = mixed_order()
  order.add_line("lamp", Amount.from_gross(Int.max_value() - 12_200, vat(20)))
  expect order.as_added().gross == Int.max_value()
}

test "a refusal prints its line, if it has one" {
  expect "{OrderError { line: "book", reason: :repeated_label }}"
    == `line "book": the order already has this label`
  expect "{OrderError { line: none, reason: :problem(:out_of_range(9)) }}"
    == "only between 0 and 9 can be taken off"
}
