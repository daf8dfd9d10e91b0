// Multiplies an amount's components by a ratio, so that they still add up.

import ./problem { Problem }
import ./subtotal { Subtotal, narrow }

internal data Ratio { numerator: Int, denominator: Int } where denominator > 0

// `units` times the ratio, to the nearest whole number. A tie goes away from zero.
internal spec fn Ratio.nearest(self, units: Int) -> Int {
  product = units * @numerator
  size = (2 * product.abs() + @denominator) / (2 * @denominator)
  if product < 0 { -size } else { size }
}

// Rounds running totals and not the components themselves, so rounding errors don't build up. The
// total runs through all the nets and then all the charges. It therefore stops at both the net and
// the gross, and each of those is rounded just once.
internal fn scaled(subtotals: [Subtotal], ratio: Ratio) -> List<Subtotal> fails Problem {
  claim if succeeds {
    result.sum(each => each.net) == ratio.nearest(subtotals.sum(each => each.net))
  }

  claim if succeeds {
    result.sum(each => each.gross) == ratio.nearest(subtotals.sum(each => each.gross))
  }

  claim if succeeds and ratio.denominator == 1 { are_multiples(result, subtotals, ratio.numerator) }

  whole_net = subtotals.sum(each => each.net)
  var shares = List<Subtotal>(), nets = 0, charged = 0
  for done, subtotal in subtotals {
    invariant nets == subtotals[..done].sum(each => each.net)
    invariant nets + charged == subtotals[..done].sum(each => each.gross)
    invariant shares.sum(each => each.net) == ratio.nearest(nets)
    invariant shares.sum(each => each.gross)
      == ratio.nearest(nets) + ratio.nearest(whole_net + charged) - ratio.nearest(whole_net)
    invariant if ratio.denominator == 1 {
      are_multiples(shares, subtotals[..done], ratio.numerator)
    }

    net = ratio.share(subtotal.net, nets)
    charges = ratio.shares(subtotal.charges, whole_net + charged)
    shares.push(Subtotal.new(subtotal.schedule, :net, net, charges))
    nets += subtotal.net
    charged += subtotal.gross - subtotal.net
  }

  shares
}

internal spec fn are_multiples(products: [Subtotal], subtotals: [Subtotal], factor: Int) -> Bool {
  every name: Text {
    products.sum(each => each.charge(name)) == factor * subtotals.sum(each => each.charge(name))
  }
}

// Scales components that follow a running total of `start`.
fn Ratio.shares(self, components: [Int], start: Int) -> List<Int> fails Problem {
  claim if succeeds { result.size == components.size }
  claim if succeeds {
    result.sum() == @nearest(start + components.sum()) - @nearest(start)
  }

  claim if succeeds and @denominator == 1 {
    every at, units in components { result[at] == units * @numerator }
  }

  var shares = List<Int>(), total = start
  for done, units in components {
    invariant total == start + components[..done].sum()
    invariant shares.sum() == @nearest(total) - @nearest(start)

    shares.push(@share(units, total))
    total += units
  }

  shares
}

fn Ratio.share(self, units: Int, start: Int) -> Int fails Problem {
  claim if succeeds { result == @nearest(start + units) - @nearest(start) }
  claim if succeeds and @denominator == 1 { result == units * @numerator }

  // Part of a component is never more than all of it, nor of the opposite sign.
  claim if succeeds and 0 <= @numerator <= @denominator { min(units, 0) <= result <= max(units, 0) }

  narrow(@apply(start + units) - @apply(start))
}

fn Ratio.apply(self, units: Int) -> i128 {
  claim result == @nearest(units)

  (i128(units) * @numerator).div_round(@denominator, :half_up)
    else panic("the denominator is positive")
}
