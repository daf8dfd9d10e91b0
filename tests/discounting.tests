import netgross { Amount, Balance, Charge, Figure, Percent, Schedule }
import ./samples {
  Draft, Drafts, Kind, Line, Price, Rate, basket, charges_when_free, due_on, has_nothing_negative,
  order_of, rounded_up, schedule_of, sliver, stacked, summary_text, two_bags, vat, whole_rate, wine,
  with_duty,
}

test "a discount comes off the fixed figure, and leaves a flat charge alone" {
  expect "{Amount.from_net(500, wine()).discounted_percent(10)}"
    == "450 net + 267 Duty + 143 VAT = 860 gross"
  expect "{Amount.from_gross(920, wine()).discounted_percent(10)}"
    == "423 net + 267 Duty + 138 VAT = 828 gross"
  expect Amount.from_net(500, wine()).discounted_percent(100) == Amount.from_net(0, wine())
}

test "a percentage off is rounded as the caller says" {
  amount = Amount.from_gross(995, vat(20))
  expect amount.discounted_percent(10).gross == 895
  expect amount.discounted_percent(10, :down).gross == 896
}

test "every decimal place of a percentage off counts" {
  expect Amount.from_net(1000, vat(20)).discounted_percent(12.5).net == 875
  expect Amount.from_gross(100_000_000, vat(20)).discounted_percent(12.345678).gross == 87_654_322
}

type RateOff = Int where 0 <= it <= whole_rate

test "a percentage off is that share of the fixed figure, of a sale or a credit" (
  fixed: Figure,
  extra: Price,
  rate: RateOff,
  rounding: Round,
) {
  sale = Line { kind: :standard, extra, is_credit: false }.amount(fixed)
  units = extra.mul_div(rate, whole_rate, rounding) else panic("a share of a price fits")
  discounted = sale.discounted_percent(Percent.units(rate), rounding)
  expect discounted == sale.discounted(units)
  expect sale.negated().discounted_percent(Percent.units(rate), rounding) == discounted.negated()
}

test "a voucher is spread over the rates in proportion" {
  total = Amount.from_gross(2400, vat(20)).plus(Amount.from_gross(1200, vat(5)))
  expect total.discounted(300)
    == Amount.from_gross(2200, vat(20)).plus(Amount.from_gross(1100, vat(5)))
}

test "however many schedules share a voucher, each is within a unit of its share" (
  nets: [Price],
  share: u8,
) {
  // A charge of 100% shows what each schedule's net is.
  total = Amount.sum(:net, List.filled_by(nets.size, at => {
    Amount.from_net(nets[at], Schedule.new([Charge.percent("{at}", 100)]))
  }))

  voucher = total.net * share / 255
  saved = total.minus(total.discounted(voucher))
  for at, net in nets {
    expect (saved.charge("{at}") * total.net - voucher * net).abs() < max(total.net, 1)
  }
}

// Things under `count` schedules, whose fixed figures are 1, 2, 3… `step`s above a free thing's.
fn ladder(fixed: Figure, count: Int, step: Int) -> Amount {
  Amount.sum(fixed, List.filled_by(count, at => {
    schedule = with_duty(1000 - 7 * at)
    extra = step * (at + 1)
    match fixed {
      :net => Amount.from_net(extra, schedule)
      :gross => Amount.from_gross(Amount.from_net(0, schedule).gross + extra, schedule)
    }
  }))
}

test "a voucher is spread by how far each figure is above a free thing's" {
  fixed = each(Figure.all)
  count = each(2, 3, 4, 5, 100)
  voucher = 30 * count * (count + 1) / 2
  expect ladder(fixed, count, 1_000_000).discounted(voucher) == ladder(fixed, count, 999_970)
}

test "none of a discount falls on a flat fee or a credit" {
  other = each(Amount.from_gross(320, wine()), Amount.from_gross(-105, vat(5)))
  total = Amount.from_gross(1200, vat(20)).plus(other)
  expect total.discounted(600) == Amount.from_gross(600, vat(20)).plus(other)
}

test "none of a discount falls on fees with no net, which keep their own rounding" {
  fees = Amount.from_net(0, with_duty(each(267, 268))).times(each(10, -10))
  total = Amount.from_net(1000, vat(20)).plus(fees)
  expect total.discounted_percent(100).minus(fees).is_zero()
}

test "none of a discount falls on an exchange that leaves either figure negative" {
  negative_net = Amount.from_gross(3, vat(20)).times(10).minus(Amount.from_gross(27, vat(20)))
  negative_gross = Amount.from_gross(500, wine()).minus(Amount.from_gross(320, wine()).times(2))
  expect negative_net.net < 0 < negative_net.gross and negative_gross.gross < 0 < negative_gross.net

  exchange = each(negative_net, negative_gross)
  total = Amount.from_gross(1200, vat(5)).plus(exchange)
  expect total.discounted(600) == Amount.from_gross(600, vat(5)).plus(exchange)
}

test "what's left after a return can be discounted" {
  bottle = Amount.from_net(500, wine())
  var balance = Balance.new(bottle.times(2), items: 2)
  _ = balance.reverse_items(1)
  expect balance.remaining.discounted(100) == Amount.from_net(400, wine())
}

test "all of the net off what a refund left leaves no tax to pay" {
  bag = Amount.from_net(3, Schedule.new([Charge.percent("Levy", 20)]))
  var balance = Balance.new(Amount.from_net(1000, vat(20)).plus(bag))
  _ = balance.reverse(:gross, 1015)
  expect "{balance.remaining}" == "157 net + 1 Levy + 31 VAT = 189 gross"
  expect "{balance.remaining.discounted_percent(100)}" == "0 net + 0 Levy + 0 VAT = 0 gross"
}

type Pennies = Int where 0 <= it <= 9

test "all of the net off any share of an order leaves only the charges that a free thing has" (
  drafts: Drafts,
  net: Pennies,
) {
  free = Amount.from_net(0, schedule_of(drafts))
  order = Amount.from_net(1000, vat(20)).plus(Amount.from_net(net, schedule_of(drafts)))
  for share in 1..=17 {
    for name, units in order.times_ratio(share, 17).discounted_percent(100).charges() {
      if free.charge(name) == 0 { expect units == 0 }
    }
  }
}

test "a small discount doesn't bring back a charge that the lines rounded away" {
  screws = Amount.from_net(2, vat(20)).times(1000)
  expect "{screws.discounted(1)}" == "1999 net + 0 VAT = 1999 gross"
}

test "a discount doesn't levy another charge on one that the lines rounded away" {
  screws = Amount.from_net(9, stacked()).times(1000)
  expect "{screws}" == "9000 net + 0 Federal + 1000 Local + 0 Surcharge = 10000 gross"
  expect "{screws.discounted(1000)}"
    == "8000 net + 0 Federal + 760 Local + 0 Surcharge = 8760 gross"
}

test "a discount leaves no room in a fixed gross for a charge that the lines rounded away" {
  schedule = Schedule.new([Charge.percent("A", 5), Charge.percent("B", 10)])
  screws = Amount.from_gross(10, schedule).times(1000)
  expect "{screws}" == "9000 net + 0 A + 1000 B = 10000 gross"
  expect "{screws.discounted(1200)}" == "8000 net + 0 A + 800 B = 8800 gross"
}

test "a discount off the net rounds every schedule afresh, even one that gets no share" {
  cheap = Amount.from_net(3, vat(20)).times(1000)
  total = Amount.sum(:net, [Amount.from_net(9000, vat(0)), Amount.from_net(9000, vat(5)), cheap])
  expect "{total.discounted(0)}" == "21000 net + 1450 VAT = 22450 gross"

  sign = each(1, -1)
  for (units, gross) in [(1, 22_049), (3, 22_047), (4, 22_046), (5, 22_045)] {
    discounted = total.times(sign).discounted(sign * units).times(sign)
    expect discounted.gross == gross and discounted.charge("VAT") == 1050
  }
}

test "a schedule that gets no share of a discount off the gross stays as it was" {
  total = Amount.from_gross(9000, vat(5)).plus(Amount.from_gross(3, vat(20)).times(1000))
  expect "{total}" == "10571 net + 1429 VAT = 12000 gross"
  expect "{total.discounted(1)}" == "10570 net + 1429 VAT = 11999 gross"
  expect summary_text(total.discounted(1)) == "VAT 5%: 429 on 8570; VAT 20%: 1000 on 2000"
}

test "a small discount doesn't hand the net what the lines rounded up" {
  things = Amount.from_gross(99, vat(20)).times(10)
  expect "{things}" == "820 net + 170 VAT = 990 gross"
  expect "{things.discounted(1)}" == "820 net + 169 VAT = 989 gross"
  expect "{things.discounted(7)}" == "819 net + 164 VAT = 983 gross"
  expect things.negated().discounted(-1) == things.discounted(1).negated()
}

test "two charges don't both fall for one minor unit off" {
  thing = Amount.from_gross(1003, Schedule.new(["A", "B"].map(name => Charge.percent(name, 9))))
  expect "{thing}" == "849 net + 77 A + 77 B = 1003 gross"
  expect "{thing.discounted(1)}" == "849 net + 76 A + 77 B = 1002 gross"
}

test "charges that would fall by more than the discount share it in proportion" {
  schedule = Schedule.new([
    Charge.flat("Deposit", 5),
    Charge.percent("A", 7, rounding: :up),
    Charge.percent("B", 18, rounding: :up),
  ])

  // Worked out afresh, A would fall by 445 and B by 574.
  things = Amount.from_gross(15, schedule).times(1000)
  expect "{things}" == "7000 net + 5000 Deposit + 1000 A + 2000 B = 15000 gross"
  expect "{things.discounted(100)}" == "7000 net + 5000 Deposit + 956 A + 1944 B = 14900 gross"
}

// Many things build up more rounding than a small discount covers.
test "a small discount on many things raises no component" (
  fixed: Figure,
  lines: [(Line, u8)],
  units: u8,
) {
  total = Amount.sum(fixed, lines.map(((line, count)) => line.sale(fixed).times(count)))
  discounted = total.discounted(min(units, total.figure(fixed))) catch :gross_too_small {
    expect fixed == :gross
    return
  }

  expect has_nothing_negative(total.minus(discounted)) and has_nothing_negative(discounted)
}

// A million cheap things build up so much rounding that a discount often has to hold a charge down.
test "each charge that a discount lowers is its rate of the figures on the invoice" (
  fixed: Figure,
  drafts: Drafts,
  extra: u8,
  share: u8,
) {
  line = Line { kind: :other(drafts), extra, is_credit: false }
  things = line.sale(:net).with_fixed(fixed).times(1_000_000)
  free = Amount.from_net(0, line.schedule()).times(1_000_000).rounded_once()
  discounted = things.discounted(max(things.figure(fixed) - free.figure(fixed), 0) * share / 256)
  if discounted.net == things.net { return }  // The charges shared the discount instead.

  // Out of a gross, the net absorbs under 65 units from five stacked charges of up to 150%.
  slack = if fixed == :net { 0 } else { 100 }
  for charge in line.schedule().charges.value {
    :percent(percentage) = charge.rule else continue
    expected = min(due_on(discounted, percentage), things.charge(charge.name))
    expect (discounted.charge(charge.name) - expected).abs() <= slack
  }
}

// A schedule's charges have names of its own, so that they show apart on the invoice. The first is
// 100% of its net.
fn labeled(label: Int, rate: Percent, rounding: Round) -> Schedule {
  Schedule.new([
    Charge.percent("net {label}", 100),
    Charge.percent("tax {label}", rate, rounding: rounding),
  ])
}

test "any discount off a sum's net leaves each schedule's tax at its rate, unless that's higher" (
  lines: [(Pennies, u8, Rate, Round)],
  units: u8,
) {
  schedules = List.filled_by(lines.size, at => labeled(at, lines[at].2.percent(), lines[at].3))
  total = Amount.sum(:net, List.filled_by(lines.size, at => {
    Amount.from_net(lines[at].0, schedules[at]).times(lines[at].1)
  }))

  if total.net == 0 { return }
  discounted = total.discounted(1 + units % total.net)
  for at, schedule in schedules {
    due = Amount.from_net(discounted.charge("net {at}"), schedule).charge("tax {at}")
    expect discounted.charge("tax {at}") == min(due, total.charge("tax {at}"))
  }
}

test "a discount outside the figure is refused" {
  amount = Amount.from_net(1, vat(20))
  expect amount.discounted(each(2, -1, Int.min_value())) fails :out_of_range(1)
  expect amount.discounted_percent(
    each(100.1, 100.000001, -0.000001, -0.1)
  ) fails :percent_out_of_range
}

test "a gross can't be discounted below its charges" {
  bottle = Amount.from_gross(920, wine())
  expect bottle.discounted(600).net == 0
  expect bottle.discounted(601) fails :gross_too_small
  expect Amount.from_gross(100, rounded_up(2)).discounted(99) fails :gross_too_small
}

test "a cheap line doesn't stop a discount on a large order" {
  bag = Amount.from_gross(5, rounded_up(2))
  order = Amount.from_gross(10_000, vat(20)).plus(bag)
  expect order.discounted_percent(80) == Amount.from_gross(2001, vat(20)).plus(bag.times(0))
}

test "what's made free keeps its flat charges, and no charge is higher than it was" {
  expect "{two_bags()}" == "6 net + 20 Duty + 0 Cess + 2 GST + 2 PST = 30 gross"
  expect "{two_bags().discounted(10)}" == "0 net + 20 Duty + 0 Cess + 0 GST + 0 PST = 20 gross"
  expect two_bags().discounted(11) fails :gross_too_small
  expect two_bags().negated().discounted(-10) == two_bags().discounted(10).negated()
}

test "things whose charge was rounded away don't stop a discount on a sum" {
  total = Amount.from_gross(100_000, vat(20)).plus(two_bags())
  expect "{total.discounted(95_000)}"
    == "4175 net + 20 Duty + 0 Cess + 0 GST + 0 PST + 835 VAT = 5030 gross"
  expect total.discounted(100_010).gross == 20
  expect total.discounted(100_011) fails :gross_too_small
}

test "a discount that would take a charge below zero is refused" {
  expect "{sliver()}" == "1 net + 1 A + 1 B + 2 C = 5 gross"

  sign = each(1, -1)
  expect sliver().times(sign).discounted(4 * sign) fails :gross_too_small
  expect sliver().times(sign).discounted_percent(80) fails :gross_too_small
  expect sliver().times(sign).discounted(5 * sign).is_zero()
}

test "in a sum, a schedule is made free if its share would take a charge below zero" {
  total = sliver().plus(Amount.from_gross(95, vat(20)))
  expect "{total.discounted(80)}" == "17 net + 0 A + 0 B + 0 C + 3 VAT = 20 gross"
  expect total.negated().discounted(-80) == total.discounted(80).negated()
}

// One dear bottle for two cheap ones.
fn upgrade() -> Amount {
  Amount.from_net(1200, wine()).minus(Amount.from_net(100, wine()).times(2))
}

test "a charge that was negative doesn't stop a discount, until it takes another below zero" {
  expect "{upgrade()}" == "1000 net + -267 Duty + 147 VAT = 880 gross"
  expect "{upgrade().discounted(735)}" == "265 net + -267 Duty + 0 VAT = -2 gross"
  expect upgrade().discounted(each(736, 1000)) fails :gross_too_small
}

test "a sum's discount is refused if making the schedule free would take its charge below zero" {
  total = upgrade().plus(Amount.from_net(1000, vat(5)))
  expect total.discounted(1800) fails :gross_too_small
}

test "a sum's discount is too large if making a schedule free would take its charge past 64 bits" {
  levied = Schedule.new([Charge.flat("Duty", 1), Charge.percent("Tax", 1000, :net_and(["Duty"]))])
  exchange = Amount.from_net(1, levied).minus(Amount.from_net(0, levied).times(2))
  expect "{exchange}" == "1 net + -1 Duty + 0 Tax = 0 gross"

  // Its share is an eighth of its net, which would take the Tax below zero, but not that far.
  total = exchange.plus(Amount.from_net(7, vat(0)))
  expect total.times(10.pow(17)).discounted(10.pow(17)) fails :gross_too_small
  expect total.times(10.pow(18)).discounted(10.pow(18)) fails :too_large
}

test "a schedule that would refuse a share of 0 stays as it was" {
  // Rounded afresh, its VAT would be -1.
  exchange = Amount.from_net(263, wine()).minus(Amount.from_net(0, wine()).times(2))
  expect "{exchange}" == "263 net + -267 Duty + 0 VAT = -4 gross"

  total = exchange.plus(Amount.from_net(10_000, vat(5)))
  expect total.discounted(10) == exchange.plus(Amount.from_net(9990, vat(5)))
}

test "a credit under another schedule can still outweigh what's left of a charge" {
  total = Amount.from_net(1000, vat(5)).plus(Amount.from_net(-200, vat(20)))
  expect total.charge("VAT") == 10 and total.discounted(500).charge("VAT") == -15
}

test "no discount on a share of a cheap thing makes anything negative" (
  drafts: Drafts,
  net: Pennies,
  share: u8,
) {
  amount = Amount.from_net(net, schedule_of(drafts)).with_fixed(:gross).times_ratio(share, 255)
  for units in 0..=min(amount.gross, 20) {
    discounted = amount.discounted(units) catch :gross_too_small { continue }
    expect has_nothing_negative(discounted)
  }
}

type ChargeCount = Int where 2 <= it <= 6

test "a large order takes any discount, whatever cheap lines it has" (
  lines: [(Drafts, u8)],
  bags: [ChargeCount],
  share: u8,
) {
  goods = Amount.from_gross(1_000_000_000, vat(20))
  var order = goods
  for count in bags {
    order = order.plus(Amount.from_gross(count, rounded_up(count)))
  }

  for (drafts, extra) in lines {
    order = order.plus(Line { kind: :other(drafts), extra, is_credit: false }.sale(:gross))
  }

  discounted = order.discounted(goods.gross * share / 255)
  expect has_nothing_negative(discounted) and has_nothing_negative(order.minus(discounted))
}

test "any number of cheap things can be made free, and never stop a large discount" (
  flat: u8,
  drafts: Drafts,
  net: Pennies,
  count: u8,
) {
  schedule = schedule_of([Draft.flat(flat)] + drafts.first_items(4))
  things = Amount.from_net(net, schedule).times(count).with_fixed(:gross)
  kept = charges_when_free(schedule, things.charges().values())
  room = things.gross - kept.values().sum()
  expect things.discounted(room).net == 0 and things.discounted(room).charges() == kept
  expect things.discounted(room + 1) fails _

  // Whatever they're left with, a large order takes the discount.
  goods = Amount.from_gross(1_000_000 * max(room, 1), vat(20))
  for left in 0..=min(room, 8) {
    units = (goods.gross + room) / max(room, 1) * (room - left)
    var order = order_of([goods, things])
    expect order.apply_voucher(units) succeeds
    expect goods.plus(things).discounted(units) == order.as_sold()
  }
}

test "a gross that's just above a free thing's can be discounted, though its net is 0" {
  bottle = Amount.from_gross(321, wine())
  expect bottle.net == 0 and bottle.discounted(1) == Amount.from_gross(320, wine())
}

fn expect_discount_leads_to(lower: Amount, amount: Amount) {
  discounted = amount.discounted(amount.figure(amount.fixed) - lower.figure(amount.fixed))
  if lower.net.abs() <= amount.net.abs() {
    expect discounted == lower
    return
  }

  expect discounted.net == amount.net and discounted.gross == lower.gross
  for name, units in discounted.charges() {
    expect lower.charge(name).abs() <= units.abs() <= amount.charge(name).abs()
  }
}

test "a discounted line is as if it were priced lower, unless its net would rise" (
  fixed: Figure,
  line: Line,
  share: u8,
) {
  lower = Line { ..line, extra: line.extra * share / 255 }.amount(fixed)
  amount = line.amount(fixed)
  if lower.figure(fixed).abs() > amount.figure(fixed).abs() { return }  // `line` had a stand-in.
  expect_discount_leads_to(lower, amount)
}

test "a discounted gross with stacked charges is as if priced lower, unless its net would rise" {
  for gross in 3..1000 {
    amount = Amount.from_gross(gross, stacked())
    for units in 1..=3 {
      expect_discount_leads_to(Amount.from_gross(gross - units, stacked()), amount)
    }
  }
}

test "a discount of 0 changes nothing" (fixed: Figure, lines: [Line]) {
  total = basket(fixed, lines)
  expect total.discounted(0) == total and total.discounted_percent(0) == total
}

test "a discount on sales keeps their flat charges, and makes nothing negative" (
  fixed: Figure,
  lines: [Line],
  share: u8,
) {
  total = Amount.sum(fixed, lines.map(line => line.sale(fixed)))
  discounted = total.discounted(total.figure(fixed) * share / 255) catch :gross_too_small {
    expect fixed == :gross
    return
  }

  expect has_nothing_negative(discounted)
  for name, units in total.charges() {
    if name == "Duty" or name.starts_with("flat") { expect discounted.charge(name) == units }
  }
}
