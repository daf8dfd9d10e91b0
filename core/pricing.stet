// Works out the charges on a fixed figure.

import ./charge { Percentage }
import ./fraction { Fraction }
import ./problem { Problem }
import ./schedule { Schedule }
import ./subtotal { Subtotal }

// Prices one thing. A negative figure is a credit, so its flat charges are negative too.
internal fn price(schedule: Schedule, net: Int) -> Subtotal fails Problem {
  claim if succeeds { result.net == net }

  sign = if net < 0 { -1 } else { 1 }
  var charges = List<Int>()
  for charge in schedule.charges.value {
    charges.push(match charge.rule {
      :flat(units) => sign * units
      :percent(percentage) => {
        exact = levy(percentage, schedule, Fraction.whole(net), at => Fraction.whole(charges[at]))
        exact.rounded(mirrored(percentage.rounding)) else fail :too_large
      }
    })
  }

  Subtotal.new(schedule, :net, net, charges)
}

// Returns a percentage charge before it's rounded. `earlier` gives a charge by its position.
fn levy(
  percentage: Percentage,
  schedule: Schedule,
  net: Fraction,
  earlier: fn(Int) -> Fraction,
) -> Fraction {
  var base = if percentage.on is :charges(_) { Fraction.whole(0) } else { net }
  for name in percentage.on.names() {
    at = schedule.position(name) else panic("a schedule has each charge that its bases name")
    base = base.plus(earlier(at))
  }

  base.percent(percentage.rate)
}

// A credit has to cancel the sale of the same size, so it's rounded as that sale's mirror image.
fn mirrored(rounding: Round) -> Round {
  match rounding {
    :floor => :down
    :ceiling => :up
    :up | :down | :half_up | :half_down | :half_even => rounding
  }
}
