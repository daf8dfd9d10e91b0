// Tells a sale or a credit from a bill that's rounded down for cash, and both from an exchange.

part proofs/signs

import ./amount { Amount, Measure }
import ./cash { is_cash_schedule }
import ./subtotal { Subtotal }

// The signs of an amount's components, counting each schedule's separately.
internal type Signs =
  // It's a sale with nothing negative, or a credit with nothing positive.
  | one_sign
  // It's a sale whose only negative figures are cash differences, which together are smaller than
  // its gross. The credit that mirrors such a sale counts too.
  | rounded_down_for_cash
  // Its signs are mixed in any other way.
  | exchange

internal fn signs_of(amount: Amount) -> Signs {
  claim (result == :one_sign) == subtotals_have_one_sign(amount)
  claim if result == :rounded_down_for_cash { is_under_twice_its_gross(amount) }

  if has_nothing_negative(amount) or has_nothing_positive(amount) { return :one_sign }

  sign = amount.gross.sign()
  if not amount.subtotals.all(each => has_sign_but_for_cash(each, sign)) { return :exchange }

  taken_off = amount.subtotals.sum(each => taken_off_for_cash(each, sign))
  if taken_off >= i128(amount.gross).abs() { return :exchange }

  proof components_are_bounded(amount.subtotals, sign)
  :rounded_down_for_cash
}

// Counts each schedule's components separately.
internal fn has_nothing_negative(amount: Amount) -> Bool {
  claim if result { amount.net >= 0 and amount.gross >= 0 }
  claim if result {
    every measure: Measure { amount.measured(measure) >= 0 }
  }

  amount.subtotals.all(each => each.net >= 0 and each.charges.all(units => units >= 0))
}

fn has_nothing_positive(amount: Amount) -> Bool {
  amount.subtotals.all(each => each.net <= 0 and each.charges.all(units => units <= 0))
}

type Sign = Int where -1 <= it <= 1

// Whether no component is against this `sign`, unless it's a cash difference.
fn has_sign_but_for_cash(subtotal: Subtotal, sign: Sign) -> Bool {
  i128(sign) * subtotal.net >= 0
    and (is_cash_schedule(subtotal.schedule)
      or subtotal.charges.all(units => i128(sign) * units >= 0))
}

// The size of its cash difference, if that's against a gross of this `sign`.
fn taken_off_for_cash(subtotal: Subtotal, sign: Sign) -> i128 {
  if is_cash_schedule(subtotal.schedule) { max(-i128(sign) * subtotal.charges[0], 0) } else { 0 }
}
