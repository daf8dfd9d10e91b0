import big { Integer }
import netgross { Amount, Base, Charge, Schedule }
import ./samples {
  Draft, Drafts, Price, Rate, SignedPrice, due_on, has_nothing_negative, schedule_of, stacked, vat,
  whole_rate, wine,
}

test "charges are added to a net" {
  expect "{Amount.from_net(1999, vat(20))}" == "1999 net + 400 VAT = 2399 gross"
  expect "{Amount.from_net(500, wine())}" == "500 net + 267 Duty + 153 VAT = 920 gross"
  expect "{Amount.from_net(0, wine())}" == "0 net + 267 Duty + 53 VAT = 320 gross"
  expect "{Amount.from_net(7, Schedule.new([]))}" == "7 net = 7 gross"
  expect "{Amount.from_net(10_000, stacked())}"
    == "10000 net + 500 Federal + 998 Local + 40 Surcharge = 11538 gross"
}

test "every decimal place of a rate counts" {
  expect Amount.from_net(10_000, vat(7.25)).charge("VAT") == 725
  expect Amount.from_net(100_000, vat(9.975)).charge("VAT") == 9975
  expect Amount.from_net(100_000_000, vat(12.345678)).charge("VAT") == 12_345_678
  expect Amount.from_gross(112_345_678, vat(12.345678)).charge("VAT") == 12_345_678
}

test "a charge is levied on the rounded figure of an earlier one" {
  schedule = Schedule.new([Charge.percent("A", 5), Charge.percent("B", 1000, on: :charges(["A"]))])
  expect "{Amount.from_net(10, schedule)}" == "10 net + 1 A + 10 B = 21 gross"
}

fn tenths(rounding: Round) -> List<Int> {
  [24, 25, 26, 35].map(net => Amount.from_net(net, vat(10, rounding)).charge("VAT"))
}

expect tenths(:half_up) == [2, 3, 3, 4]
expect tenths(:half_down) == [2, 2, 3, 3]
expect tenths(:half_even) == [2, 2, 3, 4]
expect tenths(:down) == [2, 2, 2, 3]
expect tenths(:up) == [3, 3, 3, 4]

// Checks an invoice as its reader would, from the figures on it.
test "each charge on a net is its rate of its base" (net: Price, drafts: Drafts) {
  schedule = schedule_of(drafts)
  amount = Amount.from_net(net, schedule)
  shown = amount.charges()
  expect amount.net == net and amount.gross == net + shown.values().sum()
  expect shown.keys() == schedule.charges.map(charge => charge.name)

  for charge in schedule.charges.value {
    match charge.rule {
      :flat(units) => expect shown[charge.name] == units
      :percent(percentage) => expect shown[charge.name] == due_on(amount, percentage)
    }
  }
}

test "a negative net mirrors the sale" (price: Price, drafts: Drafts) {
  sale = Amount.from_net(price + 1, schedule_of(drafts))
  credit = Amount.from_net(-sale.net, schedule_of(drafts))
  expect sale.charges().all((name, units) => credit.charge(name) == -units)
}

test "a net is refused only if its amount doesn't fit" {
  expect Amount.from_net(Int.max_value(), vat(0)).gross == Int.max_value()
  expect Amount.from_net(Int.max_value() / 2, vat(100)).gross == Int.max_value() - 1
  expect Amount.from_net(Int.max_value() / 2 + 1, vat(100)) fails :too_large
  expect Amount.from_net(Int.max_value(), vat(200)) fails :too_large
  expect Amount.from_net(Int.min_value(), vat(0)) fails :too_large
}

test "charges are taken out of a gross" {
  expect "{Amount.from_gross(920, wine())}" == "500 net + 267 Duty + 153 VAT = 920 gross"
  expect "{Amount.from_gross(-920, wine())}" == "-500 net + -267 Duty + -153 VAT = -920 gross"
  expect "{Amount.from_gross(11_538, stacked())}"
    == "10000 net + 500 Federal + 998 Local + 40 Surcharge = 11538 gross"
}

test "a gross that no net leads to stays as it is" {
  expect Amount.from_net(832, vat(20)).gross == 998 and Amount.from_net(833, vat(20)).gross == 1000
  expect "{Amount.from_gross(999, vat(20))}" == "832 net + 167 VAT = 999 gross"
}

test "charges side by side are each rate / (1 + rates) of a gross" (
  gross: SignedPrice,
  a: Rate,
  b: Rate,
) {
  schedule = Schedule.new([Charge.percent("A", a.percent()), Charge.percent("B", b.percent())])

  amount = Amount.from_gross(gross, schedule)
  rates = whole_rate + a.percent().units + b.percent().units
  expect amount.charge("A") == gross.mul_div(a.percent().units, rates, :half_up)
  expect amount.charge("B") == gross.mul_div(b.percent().units, rates, :half_up)
}

fn total_of(base: Base, net: Integer, charges: Map<Text, Integer>) -> Integer {
  var total = if base is :charges(_) { Integer.from_int(0) } else { net }
  if base is :net_and(names) | :charges(names) {
    for name in names { total = total.add(charges[name]) }
  }

  total
}

// The unrounded gross, times a `scale` that's large enough to make every charge whole.
fn scaled_gross(net: Int, schedule: Schedule, scale: Integer) -> Integer {
  var gross = scale.mul_int(net), charges = Map<Text, Integer>()
  for charge in schedule.charges.value {
    charges[charge.name] = match charge.rule {
      :flat(units) => scale.mul_int(units)
      :percent(percentage) => {
        levied = total_of(percentage.on, scale.mul_int(net), charges).mul_int(percentage.rate.units)
        levied.div_rounded(Integer.from_int(whole_rate), :down) else panic("100% isn't 0")
      }
    }

    gross = gross.add(charges[charge.name])
  }

  gross
}

test "each charge out of a gross is its rate of a base that has the unrounded net" (
  extra: Price,
  drafts: Drafts,
) {
  schedule = schedule_of(drafts)
  gross = Amount.from_net(0, schedule).gross + 1 + extra

  // The unrounded net is `above / slope`, so the charges are kept in units of 1 / slope too.
  scale = Integer.from_int(whole_rate).pow(drafts.size)
  free = scaled_gross(0, schedule, scale)
  slope = scaled_gross(1, schedule, scale).sub(free)
  var above = scale.mul_int(gross).sub(free)
  if above.sign() < 0 { above = Integer.from_int(0) }

  var expected = Map<Text, Int>(), scaled = Map<Text, Integer>()
  for charge in schedule.charges.value {
    expected[charge.name] = match charge.rule {
      :flat(units) => units
      :percent(percentage) => {
        levied = total_of(percentage.on, above, scaled).mul_int(percentage.rate.units)
        rounded = levied.div_rounded(slope.mul_int(whole_rate), percentage.rounding)
        rounded?.to_int() else panic("a sample's charges are small")
      }
    }

    scaled[charge.name] = slope.mul_int(expected[charge.name])
  }

  if expected.values().sum() > gross {
    expect Amount.from_gross(gross, schedule) fails :gross_too_small
    expect Amount.from_gross(-gross, schedule) fails :gross_too_small
  } else {
    expect Amount.from_gross(gross, schedule).charges() == expected
    expect Amount.from_gross(-gross, schedule).negated().charges() == expected
  }
}

test "with one percentage, a net's gross leads back to it" (
  net: SignedPrice,
  duty: u8,
  rate: Rate,
  rounding: Round,
) {
  schedule = Schedule.new([
    Charge.flat("Duty", duty),
    Charge.percent("VAT", rate.percent(), :net_and(["Duty"]), rounding),
  ])

  expect Amount.from_gross(Amount.from_net(net, schedule).gross, schedule).net == net
}

fn coarsened(draft: Draft) -> Draft {
  :percent(:fine(per_mille, _), on_net, on, rounding) = draft else return draft
  :percent(:coarse(per_mille), on_net, on, rounding)
}

test "where nothing needs rounding, any net's gross leads back to it" (drafts: Drafts) {
  // Four rates in thousandths make whole charges of any multiple of this.
  unit = 1000.pow(4)
  charges = schedule_of(drafts.map(coarsened)).charges.first_items(4).map(charge => {
    if charge.rule is :flat(units) { Charge.flat(charge.name, units * unit) } else { charge }
  })

  there = Amount.from_net(7 * unit, Schedule.new(charges))
  back = Amount.from_gross(there.gross, Schedule.new(charges))
  expect back.net == there.net and back.charges() == there.charges()
}

test "a free thing's gross is the least that's accepted" (drafts: Drafts) {
  schedule = schedule_of(drafts)
  free = Amount.from_net(0, schedule)
  expect Amount.from_gross(free.gross, schedule).charges() == free.charges()
  if free.gross > 0 {
    expect Amount.from_gross(free.gross - 1, schedule) fails :gross_too_small
  }
}

test "a credit is refused below a free thing's gross too, though its charges would fit" {
  schedule = Schedule.new([Charge.flat("Duty", 1), Charge.percent("VAT", 50, :net_and(["Duty"]))])

  expect Amount.from_gross(-2, schedule).net == 0
  expect Amount.from_gross(each(1, -1), schedule) fails :gross_too_small
}

test "a gross below a free thing's unrounded one levies nothing on a negative net" {
  schedule = Schedule.new([
    Charge.flat("Duty", 1),
    Charge.percent("A", 90, :net_and(["Duty"]), :down),
    Charge.percent("B", 90, :net_and(["Duty"]), :down),
    Charge.percent("C", 1, rounding: :up),
  ])

  expect "{Amount.from_gross(2, schedule)}" == "1 net + 1 Duty + 0 A + 0 B + 0 C = 2 gross"
}

test "a tiny gross is refused before any component goes negative" (extra: u8, drafts: Drafts) {
  schedule = schedule_of(drafts)
  gross = Amount.from_net(0, schedule).gross + extra
  amount = Amount.from_gross(gross, schedule) catch :gross_too_small { return }
  expect has_nothing_negative(amount)
}

test "two charges that are rounded up don't fit in one minor unit" {
  schedule = Schedule.new(["A", "B"].map(name => Charge.percent(name, 1, rounding: :up)))
  expect Amount.from_gross(1, schedule) fails :gross_too_small
  expect "{Amount.from_gross(2, schedule)}" == "0 net + 1 A + 1 B = 2 gross"
}

test "the largest gross is split exactly" {
  amount = Amount.from_gross(Int.max_value(), vat(20))
  expect amount.charge("VAT") == 1_537_228_672_809_129_301
}
