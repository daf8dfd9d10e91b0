// Exact fractions, for a figure that hasn't been rounded yet. They're of any size, because each
// percentage in a chain adds eight digits.

import big { Integer }
import ./charge { Percent }

// It isn't kept in its lowest terms.
internal type Fraction { numerator: Integer, denominator: Integer } where denominator.sign() > 0

const hundred_percent: Percent = 100

// Whether it's written with just these terms.
internal spec fn Fraction.has_terms(self, numerator: Int, denominator: Int) -> Bool {
  @top() == numerator and @bottom() == denominator
}

internal spec fn Fraction.top(self) -> Int { @numerator.value() }

internal spec fn Fraction.bottom(self) -> Int { @denominator.value() }

internal fn Fraction.whole(number: Int) -> Fraction {
  claim result.has_terms(number, 1)

  Fraction { numerator: Integer.from_int(number), denominator: Integer.from_int(1) }
}

internal fn Fraction.sign(self) -> Int { @numerator.sign() }

internal fn Fraction.plus(self, other: Fraction) -> Fraction {
  claim if @bottom() == other.bottom() { result.has_terms(@top() + other.top(), @bottom()) }

  proof @denominator.equals_by_value(other.denominator)
  if @denominator == other.denominator {
    return Fraction { numerator: @numerator.add(other.numerator), denominator: other.denominator }
  }

  // The least common denominator keeps a long sum from growing with every term.
  common = @denominator.magnitude.gcd(other.denominator.magnitude).to_integer()
  own_factor = quotient(other.denominator, common, :down)
  other_factor = quotient(@denominator, common, :down)
  Fraction {
    numerator: @numerator.mul(own_factor).add(other.numerator.mul(other_factor)),
    denominator: @denominator.mul(own_factor),
  }
}

internal fn Fraction.minus(self, other: Fraction) -> Fraction {
  @plus(Fraction { numerator: other.numerator.neg(), denominator: other.denominator })
}

internal fn Fraction.over(self, divisor: Fraction) -> Fraction {
  require divisor.sign() > 0

  Fraction {
    numerator: @numerator.mul(divisor.denominator),
    denominator: @denominator.mul(divisor.numerator),
  }
}

internal fn Fraction.percent(self, rate: Percent) -> Fraction {
  claim result.has_terms(@top() * rate.units, @bottom() * 100_000_000)

  Fraction {
    numerator: @numerator.mul_int(rate.units),
    denominator: @denominator.mul_int(hundred_percent.units),
  }
}

// Returns none if the result doesn't fit in an Int.
internal fn Fraction.rounded(self, rounding: Round) -> Int? {
  claim if result is some(units) { big.is_rounded_quotient(units, @top(), @bottom(), rounding) }

  quotient(@numerator, @denominator, rounding).to_int()
}

fn quotient(dividend: Integer, divisor: Integer, rounding: Round) -> Integer {
  dividend.div_rounded(divisor, rounding) else panic("a denominator is never zero")
}
