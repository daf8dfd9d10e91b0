// A fraction to multiply figures by, and the way that its products are rounded.

import ./problem { Problem }
import ./subtotal { narrow }

// Every product is rounded the same way, by adding `offset` and rounding down. If ties went away
// from zero, a component whose running total crosses zero could end up a whole unit from its share.
internal data Ratio { numerator: Int, denominator: Int, offset: Int }
  where 0 <= offset < denominator

// Rounds to the nearest whole number.
internal fn Ratio.nearest(numerator: Int, denominator: Int, ties_go_up: Bool) -> Ratio {
  offset = if ties_go_up { denominator / 2 } else { (denominator - 1) / 2 }
  Ratio { numerator, denominator, offset }
}

// Shifts the rounding just far enough for `units` to give `share`.
internal fn Ratio.leaning(self, units: Int, share: Int) -> Ratio {
  proved require @is_near(share, units)
  claim result.numerator == @numerator and result.denominator == @denominator
  claim result.rounded(units) == share

  least = i128(share) * @denominator - i128(units) * @numerator
  Ratio { ..self, offset: Int(i128(@offset).clamp(least, least + @denominator - 1)) }
}

// `units` times the ratio, as a whole number.
internal spec fn Ratio.rounded(self, units: Int) -> Int {
  (units * @numerator + @offset).floor_div(@denominator)
}

// Whether `share` is less than a minor unit from `units` times the ratio.
internal spec fn Ratio.is_near(self, share: Int, units: Int) -> Bool {
  (share * @denominator - units * @numerator).abs() < @denominator
}

// Scales components that follow a running total of `start`.
internal fn Ratio.shares(self, components: [Int], start: Int) -> List<Int> fails Problem {
  claim if succeeds { result.size == components.size }
  claim if succeeds {
    result.sum() == @rounded(start + components.sum()) - @rounded(start)
  }

  claim if succeeds {
    every at in 0..result.size {
      result[at]
        == @rounded(start + components[..at + 1].sum()) - @rounded(start + components[..at].sum())
    }
  }

  var shares = List<Int>(), total = start
  for done, units in components {
    invariant total == start + components[..done].sum()
    invariant shares.sum() == @rounded(total) - @rounded(start)

    shares.push(@share(units, total))
    total += units
  }

  shares
}

fn Ratio.share(self, units: Int, start: Int) -> Int fails Problem {
  claim if succeeds { result == @rounded(start + units) - @rounded(start) }

  // Part of a component is never more than all of it, nor of the opposite sign.
  claim if succeeds and 0 <= @numerator <= @denominator { min(units, 0) <= result <= max(units, 0) }

  narrow(@apply(start + units) - @apply(start))
}

fn Ratio.apply(self, units: Int) -> i128 {
  claim result == @rounded(units)

  (i128(units) * @numerator + @offset).floor_div(@denominator)
}
