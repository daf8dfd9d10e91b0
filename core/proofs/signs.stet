// What an amount's signs say about the size of its components.

part of signs

// No two components differ in sign, counting each schedule's separately.
pub spec fn subtotals_have_one_sign(amount: Amount) -> Bool {
  claim if result { totals_are_within_gross(amount) }

  amount.subtotals.all(each => each.net >= 0 and each.charges.all(units => units >= 0))
    or amount.subtotals.all(each => each.net <= 0 and each.charges.all(units => units <= 0))
}

internal spec fn totals_are_within_gross(amount: Amount) -> Bool {
  (0 <= amount.net <= amount.gross
      and every name: Text { 0 <= amount.charged(name) <= amount.gross })
    or (amount.gross <= amount.net <= 0
      and every name: Text { amount.gross <= amount.charged(name) <= 0 })
}

pub spec fn is_rounded_down_for_cash(amount: Amount) -> Bool {
  signs_of(amount) == :rounded_down_for_cash
}

internal spec fn is_under_twice_its_gross(amount: Amount) -> Bool {
  amount.net.abs() < 2 * amount.gross.abs()
    and every name: Text { amount.charged(name).abs() < 2 * amount.gross.abs() }
}

// No component is larger than the gross would be without the cash differences.
proof fn components_are_bounded(subtotals: [Subtotal], sign: Int) {
  require sign == 1 or sign == -1, subtotals.all(each => has_sign_but_for_cash(each, sign))

  spec taken_off = subtotals.sum(each => taken_off_for_cash(each, sign))
  spec unrounded = sign * subtotals.sum(each => each.gross) + taken_off
  claim 0 <= sign * subtotals.sum(each => each.net) <= unrounded
  claim every name: Text {
    -taken_off <= sign * subtotals.sum(each => each.charge(name)) <= unrounded
  }

  if subtotals.last() is some(last) {
    components_are_bounded(subtotals[..subtotals.size - 1], sign)
    subtotal_is_bounded(last, sign)
  }
}

proof fn subtotal_is_bounded(subtotal: Subtotal, sign: Int) {
  require sign == 1 or sign == -1, has_sign_but_for_cash(subtotal, sign)

  spec taken_off = taken_off_for_cash(subtotal, sign)
  claim 0 <= sign * subtotal.net <= sign * subtotal.gross + taken_off
  claim every name: Text {
    -taken_off <= sign * subtotal.charge(name) <= sign * subtotal.gross + taken_off
  }
}
