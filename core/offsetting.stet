// Decides which components give back each unit, in a sale that's rounded down for cash.
//
// The positive components are apportioned among themselves, and so are the cash differences. Both
// sides go by one figure, `reached`, which is how much of the positive total is due. Each component
// stays less than two units from its share of that. The gross is rounded from it too, and since no
// component is twice the gross, that adds less than a third unit.
//
// A first reversal may round up several components on each side, and a tiny one then stays ahead
// for a long time. So while one side is ahead, the other is kept ahead by as much.

part of apportion

// Gives back `units` more of the gross, which aren't the last of it.
internal fn offset_gross(sides: Sides, units: Int) -> Sides {
  require 0 <= units < sides.gross_left()
  claim result.follow(sides) and result.given_sum() == sides.given_sum() + units

  total = sides.total()
  gross = sides.gross_given() + units
  reached = part_of(total, gross, sides.gross())
  offset = sides.offset_at(reached)
  Sides {
    positive: allot_with_lead(sides.positive, gross + offset, reached, total),
    negative: allot_with_lead(sides.negative, offset, reached, total),
  }
}

// The same for `units` of the net, which is the first component. It leaves some of the gross, if
// there's any left.
internal fn offset_net(sides: Sides, units: Int) -> Sides {
  require not sides.positive.is_empty(), sides.gross_left() >= 0
  require 0 < units < sides.positive[0].whole - sides.positive[0].given
  claim result.follow(sides) and result.positive[0].given == sides.positive[0].given + units
  claim 0 <= result.given_sum() - sides.given_sum() < max(sides.left_sum(), 1)

  total = sides.total()
  net = Component { ..sides.positive[0], given: sides.positive[0].given + units }
  charges = sides.positive[1..]
  reached = sides.reached_by(net)
  charged = sides.charged_at(reached, net)
    .clamp(charges.sum(each => each.given), maximums(charges, reached, total).sum())

  // However far out a saved balance is, the refund neither charges nor pays more than is left.
  most = net.given + charged - sides.gross_given()
  offset = sides.offset_at(reached).clamp(most - max(sides.gross_left() - 1, 0), most)
  Sides {
    positive: [net] + allot_with_lead(charges, charged, reached, total),
    negative: allot_with_lead(sides.negative, offset, reached, total),
  }
}

// The gross that goes with `reached`.
fn Sides.gross_at(self, reached: Int) -> Int {
  reached - part_of(@negative.sum(each => each.whole), reached, @total())
}

// How much of the cash differences is back at `reached`. It's their share, plus any lead that
// either side can't give up.
fn Sides.offset_at(self, reached: Int) -> Int {
  total = @total()
  gross = @gross_at(reached)
  own_least = minimums(@negative, reached, total).sum()
  others_least = minimums(@positive, reached, total).sum() - gross
  min(max(reached - gross, max(own_least, others_least)), maximums(@negative, reached, total).sum())
}

// What that leaves for the positive charges.
fn Sides.charged_at(self, reached: Int, net: Component) -> Int {
  @gross_at(reached) + @offset_at(reached) - net.given
}

// As in `give_net`, it's the nearest figure, unless the net would keep several charges short.
fn Sides.reached_by(self, net: Component) -> Int {
  total = @total()
  charges = @positive[1..]
  nearest = part_of(total, net.given, net.whole)
  enough = max(minimums(charges, nearest, total).sum(), shares(charges, nearest, total).sum() - 1)
  if @charged_at(nearest, net) >= enough { return nearest }

  deadline = net.deadline(net.given, total)
  is_enough = @charged_at(deadline, net) >= minimums(charges, deadline, total).sum()
  if is_enough { deadline } else { deadline + 1 }
}

// Like `allot`, but `units` may be more than the components' shares.
fn allot_with_lead(
  components: [Component],
  units: Int,
  reached: Int,
  total: Int,
) -> List<Component> {
  require components.sum(each => each.given) <= units <= components.sum(each => each.whole)
  claim follows(result, components) and result.sum(each => each.given) == units

  rounded_up = ceilings(components, reached, total)
  if units <= rounded_up.sum() { return allot(components, units, reached, total) }

  most = maximums(components, reached, total)
  ranks = components.map(each => -each.remainder(reached, total))
  if units <= most.sum() { return top_up(components, rounded_up, most, ranks, units) }

  // Only a saved balance that had drifted can be this far ahead.
  top_up(components, most, components.map(each => each.whole), ranks, units)
}

// The most that each can have given, and be less than two units ahead.
fn maximums(components: [Component], reached: Int, total: Int) -> List<Int> {
  components.map(each => {
    ceiling = each.ceiling(reached, total)
    max(each.given, if ceiling < each.whole { ceiling + 1 } else { ceiling })
  })
}
