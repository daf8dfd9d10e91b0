import netgross { Amount, Charge, Schedule }
import ./samples { Drafts, Price, schedule_of, stacked, vat, wine }

test "charges are added to a net" {
  expect "{Amount.from_net(1999, vat(20))}" == "1999 net + 400 VAT = 2399 gross"
  expect "{Amount.from_net(500, wine())}" == "500 net + 267 Duty + 153 VAT = 920 gross"
  expect "{Amount.from_net(0, wine())}" == "0 net + 267 Duty + 53 VAT = 320 gross"
  expect "{Amount.from_net(7, Schedule.new([]))}" == "7 net = 7 gross"
  expect "{Amount.from_net(10_000, stacked())}"
    == "10000 net + 500 Federal + 998 Local + 40 Surcharge = 11538 gross"
}

test "a charge is levied on the rounded figure of an earlier one" {
  schedule = Schedule.new([Charge.percent("A", 5), Charge.percent("B", 1000, on: :charges(["A"]))])
  expect "{Amount.from_net(10, schedule)}" == "10 net + 1 A + 10 B = 21 gross"
}

fn tenths(rounding: Round) -> List<Int> {
  [24, 25, 26, 35].map(net => Amount.from_net(net, vat(10, rounding)).charge("VAT"))
}

expect tenths(:half_up) == [2, 3, 3, 4]
expect tenths(:half_down) == [2, 2, 3, 3]
expect tenths(:half_even) == [2, 2, 3, 4]
expect tenths(:down) == [2, 2, 2, 3]
expect tenths(:up) == [3, 3, 3, 4]

// Checks an invoice as its reader would, from the figures on it.
test "each charge on a net is its rate of its base" (net: Price, drafts: Drafts) {
  schedule = schedule_of(drafts)
  amount = Amount.from_net(net, schedule)
  shown = amount.charges()
  expect amount.net == net and amount.gross == net + shown.values().sum()
  expect shown.keys() == schedule.charges.map(charge => charge.name)

  for charge in schedule.charges.value {
    match charge.rule {
      :flat(units) => expect shown[charge.name] == units
      :percent(percentage) => {
        base = match percentage.on {
          :net => net
          :net_and(names) => net + names.sum(name => shown[name])
          :charges(names) => names.sum(name => shown[name])
        }

        expect shown[charge.name]
          == base.mul_div(percentage.rate.units, 100_000_000, percentage.rounding)
      }
    }
  }
}

test "a negative net mirrors the sale" (price: Price, drafts: Drafts) {
  sale = Amount.from_net(price + 1, schedule_of(drafts))
  credit = Amount.from_net(-sale.net, schedule_of(drafts))
  expect sale.charges().all((name, units) => credit.charge(name) == -units)
}

test "a net is refused only if its amount doesn't fit" {
  expect Amount.from_net(Int.max_value(), vat(0)).gross == Int.max_value()
  expect Amount.from_net(Int.max_value() / 2, vat(100)).gross == Int.max_value() - 1
  expect Amount.from_net(Int.max_value() / 2 + 1, vat(100)) fails :too_large
  expect Amount.from_net(Int.max_value(), vat(200)) fails :too_large
  expect Amount.from_net(Int.min_value(), vat(0)) fails :too_large
}
