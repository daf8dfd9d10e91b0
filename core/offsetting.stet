// Decides which components give back each unit, in a sale that's rounded down for cash.
//
// The positive components are apportioned among themselves, and so are the cash differences. Both
// sides go by one figure, `reached`, which is how much of the positive total is due. Each component
// stays less than two units from its share of that. The gross is rounded from it too, and since no
// component is twice the gross, that adds less than a third unit.
//
// A first reversal may round up several components on each side, and a tiny one then stays ahead
// for a long time. So while one side is ahead, the other is kept ahead by as much.

part of apportion

// Gives back `units` more of the gross, which aren't the last of it.
internal fn offset_gross(sides: Sides, units: Int) -> Sides {
  require 0 <= units < sides.gross_left()
  claim result.follow(sides) and result.given_sum() == sides.given_sum() + units

  total = sides.total()
  gross = sides.gross_given() + units
  reached = fraction_of(total, gross, sides.gross())
  offset = sides.offset_at(reached)
  Sides {
    positive: allot_with_lead(sides.positive, gross + offset, reached, total),
    negative: allot_with_lead(sides.negative, offset, reached, total),
  }
}

// The same for `units` of the net, which is the first component. It leaves some of the gross, if
// there's any left.
internal fn offset_net(sides: Sides, units: Int) -> Sides {
  require not sides.positive.is_empty(), sides.gross_left() >= 0
  require 0 < units < sides.positive[0].whole - sides.positive[0].given
  claim result.follow(sides) and result.positive[0].given == sides.positive[0].given + units
  claim 0 <= result.given_sum() - sides.given_sum() < max(sides.left_sum(), 1)

  total = sides.total()
  net = Component { ..sides.positive[0], given: sides.positive[0].given + units }
  charges = sides.positive[1..]
  reached = sides.reached_for(net)
  charged = sides.charged_at(reached, net)
    .clamp(charges.sum(each => each.given), maximums(charges, reached, total).sum())

  // However far out a saved balance is, the refund neither charges nor pays more than is left.
  most = net.given + charged - sides.gross_given()
  offset = sides.offset_at(reached).clamp(most - max(sides.gross_left() - 1, 0), most)
  Sides {
    positive: [net] + allot_with_lead(charges, charged, reached, total),
    negative: allot_with_lead(sides.negative, offset, reached, total),
  }
}

// The gross that goes with `reached`.
fn Sides.gross_at(self, reached: Int) -> Int {
  reached - fraction_of(@negative.sum(each => each.whole), reached, @total())
}

// How much of the cash differences is back at `reached`. It's their share, plus any lead that
// either side can't give up.
fn Sides.offset_at(self, reached: Int) -> Int {
  total = @total()
  gross = @gross_at(reached)
  own_least = minimum_sum(@negative, reached, total)
  others_least = minimum_sum(@positive, reached, total) - gross
  min(max(reached - gross, max(own_least, others_least)), maximums(@negative, reached, total).sum())
}

// What that leaves for the positive charges.
fn Sides.charged_at(self, reached: Int, net: Component) -> Int {
  @gross_at(reached) + @offset_at(reached) - net.given
}

// Returns `reached` for a refund of the net.
//
// At the net's deadline, the charges may still lack a unit of their minimums. `give_net` just gives
// it to them, but here the gross and the differences go by `reached`, so that has to move instead.
// One past the deadline, the net is a unit short, as it may be, and the charges get that unit.
fn Sides.reached_for(self, net: Component) -> Int {
  total = @total()
  charges = @positive[1..]
  reached = reached_by(net, charges, total, figure => @charged_at(figure, net))
  is_enough = @charged_at(reached, net) >= minimum_sum(charges, reached, total)
  if is_enough { reached } else { reached + 1 }
}

// Like `allot`, but `units` may be more than the components' shares.
fn allot_with_lead(
  components: [Component],
  units: Int,
  reached: Int,
  total: Int,
) -> List<Component> {
  require components.sum(each => each.given) <= units <= components.sum(each => each.whole)
  claim follows(result, components) and result.sum(each => each.given) == units

  rounded_up = ceilings(components, reached, total)
  if units <= rounded_up.sum() { return allot(components, units, reached, total) }

  most = maximums(components, reached, total)
  ranks = components.map(each => -each.remainder(reached, total))
  if units <= most.sum() { return top_up(components, rounded_up, most, ranks, units) }

  // Only a saved balance that had drifted can be this far ahead.
  top_up(components, most, components.map(each => each.whole), ranks, units)
}

// The most that each can have given, and be less than two units ahead.
fn maximums(components: [Component], reached: Int, total: Int) -> List<Int> {
  components.map(each => {
    ceiling = each.ceiling(reached, total)
    max(each.given, if ceiling < each.whole { ceiling + 1 } else { ceiling })
  })
}
