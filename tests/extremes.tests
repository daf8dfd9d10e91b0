import json
import netgross { Amount, Balance, Charge, Figure, Percent, Schedule }

type Natural = Int where it >= 0
type Positive = Int where it >= 1

type Operation =
  | add(units: Int, flat: Natural, rate: Natural, rounding: Round)
  | times(Int)
  | times_ratio(Int, Positive)
  | discount(Int)
  | discount_percent(u8)
  | reverse(Figure, Int)
  | fix(Figure)
  | round_once
  | round_for_cash(Int, Round)

fn after(amount: Amount, operation: Operation) -> Amount {
  match operation {
    :add(units, flat, rate, rounding) => {
      schedule = Schedule.new([
        Charge.flat("Duty", flat),
        Charge.percent("VAT", Percent.units(rate), :net_and(["Duty"]), rounding),
      ])

      amount.plus(match amount.fixed {
        :net => Amount.from_net(units, schedule)
        :gross => Amount.from_gross(units, schedule)
      })
    }
    :times(count) => amount.times(count)
    :times_ratio(numerator, denominator) => amount.times_ratio(numerator, denominator)
    :discount(units) => amount.discounted(units)
    :discount_percent(rate) => amount.discounted_percent(Percent(rate))
    :reverse(figure, units) => {
      var balance = Balance.new(amount)
      balance.reverse(figure, units)
    }
    :fix(figure) => amount.with_fixed(figure)
    :round_once => amount.rounding_report().on_total
    :round_for_cash(coin, rounding) => amount.rounded_for_cash(coin, "Duty", rounding)
  }
}

test "any numbers are either refused or add up, and never panic" (operations: [Operation]) {
  var amount = Amount.sum(:gross, [])
  for operation in operations {
    amount = after(amount, operation) catch _ { continue }
    expect amount.net + amount.charge("Duty") + amount.charge("VAT") == amount.gross
    expect amount.minus(amount).is_zero()
    expect json.decode<Amount>(json.encode(amount)) == amount
  }
}

test "a long chain of charges on charges comes out of a gross" {
  schedule = Schedule.new(List.filled_by(60, at => {
    Charge.percent("{at}", 100, on: :net_and(List.filled_by(at, earlier => "{earlier}")))
  }))

  amount = Amount.from_gross(7 << 60, schedule)
  expect amount.net == 7 and amount.charge("59") == 7 << 59
}
