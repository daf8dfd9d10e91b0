// Reverses an amount a part at a time.

import json { Json }
import ./amount { Amount, add_up, is_canceled }
import ./problem { Problem, check_part }
import ./subtotal { Figure }

// What's left of an amount after its reversals so far. Each reversal is a share of what's left, and
// not of the original, so the last one takes up whatever rounding left behind.
pub type Balance { pub readonly remaining: Amount, pub readonly items: Int } where items >= 0
  claim if @items == 0 { is_canceled(@remaining) }

pub Balance is Equal

// `items` is how many equal things the amount paid for. Only `reverse_items` uses it.
pub fn Balance.new(take amount: Amount, items: Int = 1) -> Balance {
  require items >= 1

  Balance { remaining: amount, items }
}

// Takes back `count` of the items that are left. Returns the reversal, which for a sale is
// negative.
pub fn Balance.reverse_items(edit self, count: Int) -> Amount fails Problem {
  claim succeeds == (0 <= count <= old @items)
  claim if fails { self == old self }
  claim if succeeds {
    @items == old @items - count and add_up(old @remaining, result, @remaining)
  }

  claim if succeeds { is_part_of(@remaining, old @remaining) }
  claim if succeeds and old @items > 0 { reverses_share(result, old @remaining, count, old @items) }
  claim if count == 0 { succeeds and is_canceled(result) }
  claim if succeeds and @items == 0 { is_canceled(@remaining) }

  check_part(count, @items)
  reversal = @reverse_share(count, @items)
  @items -= count
  reversal
}

// Reverses exactly `units` of the net or of the gross, and the other components in proportion.
// `units` has the sign of what's left, and the reversal that's returned has the opposite sign. The
// count of items stays, so each is then worth less. A refund of 0 does nothing.
pub fn Balance.reverse(edit self, figure: Figure, units: Int) -> Amount fails Problem {
  spec before = (old @remaining).figure(figure)

  claim succeeds == (min(before, 0) <= units <= max(before, 0))
  claim if fails { self == old self }
  claim if succeeds {
    result.figure(figure) == -units and add_up(old @remaining, result, @remaining)
  }

  claim @items == old @items
  claim if succeeds { is_part_of(@remaining, old @remaining) }
  claim if succeeds and before != 0 {
    reverses_share(result, old @remaining, units.abs(), before.abs())
  }

  claim if succeeds and units == before and units != 0 { is_canceled(@remaining) }
  claim if units == 0 { succeeds and is_canceled(result) }
  claim if units == 0 { self == old self }

  if units == 0 { return @remaining.zeroed() }

  left = @remaining.figure(figure)
  check_part(units, left)
  @reverse_share(units.abs(), left.abs())
}

fn Balance.reverse_share(edit self, part: Int, whole: Int) -> Amount {
  proved require 0 <= part <= whole
  claim @items == old @items and add_up(old @remaining, result, @remaining)
  claim is_part_of(@remaining, old @remaining)
  claim if whole > 0 { reverses_share(result, old @remaining, part, whole) }
  claim if part == whole { is_canceled(@remaining) }

  {
    // The whole includes 0 of 0, as when no items are returned and none are left.
    reversal = if part == whole {
      @remaining.negated()
    } else {
      @remaining.times_ratio(-part, whole)
    }

    @remaining = @remaining.plus(reversal)
    reversal
  } catch _ {
    panic("no part of an amount is larger than the whole")
  }
}

// Each component of `part` is between zero and that of `whole`.
pub spec fn is_part_of(part: Amount, whole: Amount) -> Bool {
  is_within(part.net, whole.net)
    and is_within(part.gross, whole.gross)
    and every name: Text { is_within(part.charged(name), whole.charged(name)) }
}

pub spec fn is_within(units: Int, limit: Int) -> Bool { min(limit, 0) <= units <= max(limit, 0) }

// Each component of `reversal` is less than a minor unit from undoing `part / whole` of `amount`'s.
pub spec fn reverses_share(reversal: Amount, amount: Amount, part: Int, whole: Int) -> Bool {
  (reversal.net * whole + amount.net * part).abs() < whole
    and (reversal.gross * whole + amount.gross * part).abs() < whole
    and every name: Text {
      (reversal.charged(name) * whole + amount.charged(name) * part).abs() < whole
    }
}

internal data SavedBalance is Json { remaining: Amount, items: Int }

pub Balance is StandIn {
  fn stand_in(self) -> SavedBalance { SavedBalance { remaining: @remaining, items: @items } }

  rejection = "must have an item left, or else be fully reversed"

  fn from_stand_in(take saved: SavedBalance) -> Balance? {
    if saved.items < 0 or (saved.items == 0 and not saved.remaining.is_zero()) { return none }
    Balance { remaining: saved.remaining, items: saved.items }
  }
}
