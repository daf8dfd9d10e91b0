fn components_of(wholes: [Int], givens: [Int]) -> List<Component> {
  List.filled_by(wholes.size, at => Component { whole: wholes[at], given: givens[at] })
}

fn givens_of(components: [Component]) -> List<Int> { components.map(each => each.given) }

test "the largest remainders are rounded up, and the earlier wins a tie" {
  expect givens_of(give_gross(components_of([565, 267, 167], [0, 0, 0]), 100)) == [56, 27, 17]
  expect givens_of(give_gross(components_of([0, 5, 5], [0, 1, 1]), 1)) == [0, 2, 1]
}

test "where some components are ahead, the one that can wait longest goes short" {
  // The shares are 0.1, 0.1, 10.1 and 100.7, so the last is about to be due another unit.
  components = components_of([1, 1, 100, 1000], [1, 1, 0, 0])
  expect givens_of(give_gross(components, 109)) == [1, 1, 9, 100]
}

test "a refund of the net takes the nearest gross" {
  components = components_of([1695, 801, 501], [56, 27, 17])
  expect givens_of(give_net(components, 509)) == [565, 267, 167]
}

test "a refund of the net takes the nearest gross, even if one charge then goes short" {
  components = components_of([10, 1, 1, 10_000], [1, 1, 1, 1900])
  expect givens_of(give_net(components, 2)) == [3, 1, 1, 2999]
}

test "a refund of the net goes on to its deadline if several charges would go short" {
  components = components_of([10, 1, 1, 1, 50, 50], [1, 1, 1, 1, 7, 7])
  expect givens_of(give_net(components, 1)) == [2, 1, 1, 1, 14, 14]
}

test "from any state at all, a refund is exact and takes nothing back" (
  pairs: [(u8, u8)],
  share: u8,
) {
  components = pairs.map(((a, b)) => Component { whole: max(a, b), given: min(a, b) })
  net = components.first() else return
  units = (net.whole - net.given) * share / 255
  if units == 0 { return }

  by_net = give_net(components, units)
  by_gross = give_gross(components, units)
  expect by_net[0].given == net.given + units
  expect givens_of(by_gross).sum() == givens_of(components).sum() + units
  for at, before in components {
    expect before.given <= min(by_net[at].given, by_gross[at].given)
  }
}

test "a refund with cash differences is exact, and one of the net leaves some gross" (
  net: (u8, u8),
  charges: [(Bool, u8, u8)],
  share: u8,
) {
  var wholes: List<Int> = [max(net.0, net.1)], lefts: List<Int> = [min(net.0, net.1)]
  for (is_difference, a, b) in charges {
    wholes.push(if is_difference { -Int(max(a, b)) / 4 } else { max(a, b) })
    lefts.push(if is_difference { -Int(min(a, b)) / 4 } else { min(a, b) })
  }

  gross = lefts.sum()
  if wholes.sum(units => units.abs()) >= 3 * wholes.sum() or gross < 0 { return }
  if gross > wholes.sum() { return }

  sides = Sides.new(wholes, lefts)
  var refunds = List<List<Int>>()
  if gross > 0 {
    refunds.push(sides.moves_to(offset_gross(sides, gross * share / 256)))
    expect refunds[0].sum() == gross * share / 256
  }

  units = lefts[0] * share / 256
  if units > 0 {
    refund = sides.moves_to(offset_net(sides, units))
    expect refund[0] == units and 0 <= refund.sum() < max(gross, 1)
    refunds.push(refund)
  }

  for refund in refunds {
    for at, left in lefts { expect min(left, 0) <= refund[at] <= max(left, 0) }
  }
}
