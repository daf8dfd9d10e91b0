import netgross { Amount, Order, OrderError }
import ./samples {
  mixed_order, order_of, refusal, rounded_up, sliver, summary_text, two_bags, vat, wine, wine_order,
}

fn sold(order: Order) -> List<Text> { order.lines.map(line => "{line.as_sold()}") }

fn cuts(order: Order) -> List<Int> {
  order.lines.map(line => line.as_added().figure(order.fixed) - line.as_sold().figure(order.fixed))
}

test "a voucher is shared by the lines, each at its own rate" {
  var order = mixed_order()
  order.apply_voucher(1000)
  expect cuts(order) == [492, 164, 344]
  expect sold(order) == [
    "4590 net + 918 VAT = 5508 gross",
    "1836 net + 0 VAT = 1836 gross",
    "3672 net + 184 VAT = 3856 gross",
  ]

  expect "{order.as_sold()}" == "10098 net + 1102 VAT = 11200 gross"
  expect order.as_added().gross == 12_200 and order.remaining() == order.as_sold()
  expect summary_text(order.as_sold())
    == "VAT 0%: 0 on 1836; VAT 5%: 184 on 3672; VAT 20%: 918 on 4590"
}

test "a percentage voucher is of the named lines together, and the earlier line wins a tie" {
  var order = Order.new(:net)
  for label in ["a", "b", "c"] { order.add_line(label, Amount.from_net(333, vat(20))) }
  order.add_line("delivery", Amount.from_net(499, vat(20)))
  expect order.apply_voucher_percent(10, on: ["c", "b", "a"]) == 100
  expect sold(order) == [
    "299 net + 60 VAT = 359 gross",
    "300 net + 60 VAT = 360 gross",
    "300 net + 60 VAT = 360 gross",
    "499 net + 100 VAT = 599 gross",
  ]

  expect "{order.as_sold()}" == "1398 net + 280 VAT = 1678 gross"
}

test "a voucher goes by how far each line is above a free thing" {
  var order = wine_order()
  order.apply_voucher(500)
  expect cuts(order) == [288, 212]
  expect sold(order)
    == ["1456 net + 801 Duty + 452 VAT = 2709 gross", "1068 net + 214 VAT = 1282 gross"]
  expect summary_text(order.as_sold()) == "Duty: 801; VAT 20%: 666 on 3325"
}

test "a voucher can make every line free, but can't be more than that, or negative" {
  var order = wine_order()
  units = each(3531, -1, Int.max_value(), Int.min_value())
  expect refusal(() => order.apply_voucher(units))
    == OrderError { line: none, reason: :problem(:out_of_range(3530)) }
  expect order == wine_order()

  order.apply_voucher(3530)
  expect sold(order) == ["0 net + 801 Duty + 160 VAT = 961 gross", "0 net + 0 VAT = 0 gross"]
}

test "a percentage outside 0 to 100 is refused, even if it would round to one inside" {
  var order = mixed_order()
  expect order.apply_voucher_percent(each(-0.000001, 100.000001)) fails OrderError {
    line: none,
    reason: :problem(:percent_out_of_range),
  }

  expect order == mixed_order()
}

test "a voucher goes by what earlier ones left, and doesn't reach later lines" {
  var order = order_of([Amount.from_gross(1000, vat(20))])
  expect order.apply_voucher_percent(10) == 100
  order.add_line("late", Amount.from_gross(99, vat(5)))
  expect order.apply_voucher_percent(10, rounding: :down) == 99
  expect cuts(order) == [189, 10]
}

test "an empty list of labels names no lines" {
  var order = each(mixed_order(), Order.new(:net))
  before = order
  order.apply_voucher(0)
  expect order.apply_voucher_percent(50, on: []) == 0
  expect refusal(() => order.apply_voucher(1, on: []))
    == OrderError { line: none, reason: :problem(:out_of_range(0)) }
  expect order == before
}

test "a voucher can't name an unknown line, or one line twice" {
  var order = mixed_order()
  units = each(0, 10)
  expect refusal(() => order.apply_voucher(units, on: ["book", "lamp"]))
    == OrderError { line: "lamp", reason: :unknown_label }
  expect refusal(() => order.apply_voucher(units, on: ["book", "seat", "book"]))
    == OrderError { line: "book", reason: :named_twice }
  expect order == mixed_order()
}

test "a line that gets no share of a voucher keeps its own rounding" {
  cheap = Amount.from_net(3, vat(20)).times(1000)
  var order = order_of([Amount.from_net(9000, vat(5)), cheap])
  order.apply_voucher(1)
  expect cuts(order) == [1, 0] and order.lines[1].as_sold() == cheap
}

test "a voucher off a line's net rounds all its schedules afresh, even one that gets no share" {
  line = Amount.from_net(9000, vat(5)).plus(Amount.from_net(3, vat(20)).times(1000))
  expect "{line}" == "12000 net + 1450 VAT = 13450 gross"

  var order = order_of([line])
  order.apply_voucher(1)
  expect sold(order) == ["11999 net + 1050 VAT = 13049 gross"]
  expect summary_text(order.as_sold()) == "VAT 5%: 450 on 8999; VAT 20%: 600 on 3000"
}

test "a line with several schedules takes one share of a voucher" {
  hamper = Amount.from_gross(920, wine()).plus(Amount.from_gross(400, vat(5)))
  var order = order_of([hamper, Amount.from_gross(3000, vat(20))])
  order.apply_voucher(400)
  expect cuts(order) == [100, 300] and order.lines[0].as_sold() == hamper.discounted(100)
}

test "a line that would refuse its share is made free, and the others share the rest" {
  goods = Amount.from_gross(5000, vat(20))
  var order = order_of([goods, Amount.from_gross(5, rounded_up(2)), goods])
  expect order.apply_voucher_percent(80) == 8004
  expect cuts(order) == [4000, 5, 3999]
}

test "two small bags don't block a voucher" {
  var order = order_of([Amount.from_gross(100_000, vat(20)), two_bags()])
  var afresh = copy order
  order.apply_voucher(95_000)
  expect sold(order)
    == ["4175 net + 835 VAT = 5010 gross", "0 net + 20 Duty + 0 Cess + 0 GST + 0 PST = 20 gross"]

  expect refusal(() => afresh.apply_voucher(100_011))
    == OrderError { line: none, reason: :problem(:out_of_range(100_010)) }
  afresh.apply_voucher(100_010)
  expect afresh.as_sold().gross == 20
}

test "a voucher is refused if it's too small to make free a line that refuses its share" {
  var order = order_of([Amount.from_gross(6, vat(20)), Amount.from_gross(6, rounded_up(6))])
  before = order
  units = each(2..=5)
  expect refusal(() => order.apply_voucher(units))
    == OrderError { line: "b", reason: :voucher_too_small }
  expect order == before

  order.apply_voucher(6)
  expect cuts(order) == [0, 6]
}

test "of two lines that refuse their shares, the earlier is made free first" {
  bag = Amount.from_gross(2, rounded_up(2))
  var order = order_of([bag, bag])
  order.apply_voucher(2, on: ["b", "a"])
  expect cuts(order) == [2, 0]
}

test "a line refuses a share of a voucher that would make a charge negative" {
  var order = order_of([sliver(), Amount.from_gross(95, vat(20))])
  order.apply_voucher(80)
  expect cuts(order) == [5, 75] and order.lines[0].as_sold().is_zero()
}

test "within one line, a voucher makes free only the schedule that refuses its share" {
  var order = order_of([sliver().plus(Amount.from_gross(95, vat(20)))])
  order.apply_voucher(80)
  expect sold(order) == ["17 net + 0 A + 0 B + 0 C + 3 VAT = 20 gross"]
}
