// Terms for the claims about discounts.

part of discount

// Neither the net, the gross nor any charge is higher than it was.
internal spec fn is_lower(after: [Subtotal], before: [Subtotal]) -> Bool {
  after.sum(each => each.net) <= before.sum(each => each.net)
    and after.sum(each => each.gross) <= before.sum(each => each.gross)
    and every name: Text {
      after.sum(each => each.charge(name)) <= before.sum(each => each.charge(name))
    }
}

// Under each schedule, a net or a charge that was zero or more still is.
internal spec fn none_turn_negative(after: [Subtotal], before: [Subtotal]) -> Bool {
  after.size == before.size and every at, each in before { has_no_new_negative(after[at], each) }
}

spec fn has_no_new_negative(after: Subtotal, before: Subtotal) -> Bool {
  (before.net < 0 or after.net >= 0)
    and after.charges.size == before.charges.size
    and every at, units in before.charges { units < 0 or after.charges[at] >= 0 }
}
