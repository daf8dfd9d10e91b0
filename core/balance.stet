// Reverses an amount a part at a time.

part proofs/balance

import big
import json { Json }
import ./amount { Amount, add_up, is_canceled, is_part_of, is_share }
import ./problem { Problem, check_in_range, is_in_range }
import ./reversing { Portion, ends_with_its_gross, goes_by_what_is_left, is_on_track, take_off }
import ./rounding { fraction_of }
import ./saved { could_be_left_of }
import ./subtotal { Figure }

// What's left of an amount after its reversals so far.
pub type Balance {
  pub readonly remaining: Amount,
  pub readonly items: Int,
  internal readonly original: Amount,
  lot: Lot,
} where items >= 0
  claim if @items == 0 { is_canceled(@remaining) }
  claim is_part_of(@remaining, @original)
  claim @items <= @lot.items and @lot.leaves(@remaining.gross, @items)

// A gross that some items share equally. It's what the last refund left, or else the original.
internal data Lot { gross: Int, items: Int }

// Whether `gross` is what's left once all but `items` have come back.
spec fn Lot.leaves(self, gross: Int, items: Int) -> Bool {
  if items == @items { return gross == @gross }
  big.is_rounded_quotient(@gross - gross, @gross * (@items - items), @items, :half_up)
}

fn Lot.gross_left(self, items: Int) -> Int {
  proved require 0 <= items <= @items
  claim @leaves(result, items)

  if items == @items { return @gross }
  @gross - fraction_of(@gross, @items - items, @items)
}

pub Balance is Equal

// Whether it's what's left of `original`, and can stay in proportion to that. This isn't a claim on
// the type, since there's no quick way to test it as a saved balance is read.
pub spec fn tracks(balance: Balance, original: Amount) -> Bool {
  balance.original == original
    and is_on_track(balance.remaining, original)
    and ends_with_its_gross(balance.remaining, original)
}

// `items` is how many equal things the amount paid for. Only `reverse_items` uses it.
pub fn Balance.new(take amount: Amount, items: Int = 1) -> Balance {
  require items >= 1
  claim tracks(result, old amount)

  Balance { lot: Lot { gross: amount.gross, items }, original: amount, remaining: amount, items }
}

// Whether no item and no money has come back.
internal fn Balance.is_untouched(self) -> Bool { @items == @lot.items and @remaining == @original }

// That's always so, unless it was read from text that was edited, or that an earlier version saved.
internal fn Balance.has_possible_lot(self) -> Bool {
  @lot.items >= 1 and is_in_range(@lot.gross, @original.gross)
}

// Takes back `count` of the items that are left. Returns the reversal, which for a sale is
// negative.
pub fn Balance.reverse_items(edit self, count: Int) -> Amount fails Problem {
  claim succeeds == (0 <= count <= old @items)
  claim if fails { self == old self }
  claim if succeeds {
    @items == old @items - count and add_up(old @remaining, result, @remaining)
  }

  claim if succeeds { is_part_of(@remaining, old @remaining) }
  claim if succeeds and old @items > 0 and goes_by_what_is_left(old @remaining, @original) {
    is_share(result, old @remaining, -count, old @items)
  }

  claim if tracks(old self, old @original) { tracks(self, old @original) }
  claim if count == 0 { succeeds and is_canceled(result) }
  claim if succeeds and @items == 0 { is_canceled(@remaining) }

  check_in_range(count, @items)
  if count == 0 { return @remaining.zeroed() }

  gross_left = @lot.gross_left(@items - count)
  proof return_is_near(@lot, @remaining.gross, @items, gross_left, @items - count)
  portion = Portion {
    figure: :gross,
    units: @remaining.gross - gross_left,
    numerator: count,
    denominator: @items,
  }

  reversal = take_off(edit @remaining, @original, portion)
  @items -= count
  reversal
}

// Reverses exactly `units` of the net or of the gross, and the other components in proportion.
// `units` has the sign of what's left, and the reversal that's returned has the opposite sign. The
// count of items stays, so each is then worth less. A refund of 0 does nothing.
pub fn Balance.reverse(edit self, figure: Figure, units: Int) -> Amount fails Problem {
  spec before = (old @remaining).figure(figure)

  claim succeeds == (min(before, 0) <= units <= max(before, 0))
  claim if fails { self == old self }
  claim if succeeds {
    result.figure(figure) == -units and add_up(old @remaining, result, @remaining)
  }

  claim @items == old @items
  claim if succeeds { is_part_of(@remaining, old @remaining) }
  claim if succeeds and before != 0 and goes_by_what_is_left(old @remaining, @original) {
    is_share(result, old @remaining, -units.abs(), before.abs())
  }

  claim if succeeds and units == before and units != 0 { is_canceled(@remaining) }
  claim if tracks(old self, old @original) { tracks(self, old @original) }
  claim if units == 0 { succeeds and is_canceled(result) }
  claim if units == 0 { self == old self }

  if units == 0 { return @remaining.zeroed() }

  left = @remaining.figure(figure)
  check_in_range(units, left)
  portion = Portion { figure, units, numerator: units.abs(), denominator: left.abs() }
  reversal = take_off(edit @remaining, @original, portion)
  @lot = Lot { gross: @remaining.gross, items: @items }
  reversal
}

// `original` and `lot` are left out if they're just what's left. Earlier versions never wrote them.
internal data SavedBalance is Json {
  remaining: Amount,
  items: Int,
  original: Amount? = none,
  lot: Lot? = none,
}

pub Balance is StandIn {
  fn stand_in(self) -> SavedBalance {
    SavedBalance {
      remaining: @remaining,
      items: @items,
      original: if @original == @remaining { none } else { @original },
      lot: if @lot.items == @items { none } else { @lot },
    }
  }

  rejection = "must be what some reversals could have left"

  fn from_stand_in(take saved: SavedBalance) -> Balance? {
    SavedBalance { remaining, items, .. } = saved
    original = saved.original else remaining
    lot = saved.lot else Lot { gross: remaining.gross, items }
    if items < 0 or (items == 0 and not remaining.is_zero()) { return none }
    if items > lot.items or remaining.gross != lot.gross_left(items) { return none }
    if not could_be_left_of(remaining, original) { return none }
    Balance { remaining, items, original, lot }
  }
}
