// Decides which components of a sale give back each unit, so that none of them ever gets two units
// from its share.
//
// Rounding the shares afresh each time wouldn't do, since a unit that's been given can't be taken
// away. A tiny component that was rounded up stays ahead for a long time, and the others have to
// fall behind to make up for it.

// The net or a charge, without its sign, and how much of it has been given back.
internal data Component { whole: Int, given: Int } where 0 <= given <= whole

// Its share, rounded down, once `reached` of a gross of `total` has been given back.
fn Component.share(self, reached: Int, total: Int) -> Int { Int(i128(@whole) * reached / total) }

// What that rounding drops, in parts of `total`.
fn Component.remainder(self, reached: Int, total: Int) -> Int {
  Int(i128(@whole) * reached % total)
}

// The most of the gross that can be given back before its share is more than `units`.
fn Component.deadline(self, units: Int, total: Int) -> Int {
  if units == @whole { total } else { Int((i128(units + 1) * total - 1) / @whole) }
}

// Gives back `units` more of the components' total.
internal fn give_gross(components: [Component], units: Int) -> List<Component> {
  require 0 < units <= components.sum(each => each.whole) - components.sum(each => each.given)

  reached = components.sum(each => each.given) + units
  allot(components, reached, reached, components.sum(each => each.whole))
}

// Gives back `units` more of the net, which is the first component, and the charges that go with
// it.
internal fn give_net(components: [Component], units: Int) -> List<Component> {
  require not components.is_empty(), 0 < units <= components[0].whole - components[0].given

  net = Component { ..components[0], given: components[0].given + units }
  charges = components[1..]
  total = components.sum(each => each.whole)
  nearest =
    total.mul_div(net.given, net.whole, :half_up) else panic("a part fits if its whole does")

  charged = nearest - net.given
  is_enough = charged >= minimums(charges, nearest, total).sum()
    and charged >= shares(charges, nearest, total).sum() - 1
  if is_enough { return [net] + allot(charges, charged, nearest, total) }

  // One charge that goes short can always catch up, but several may not, as the net has jumped the
  // queue. So the gross goes on to the net's deadline, by which time it would have had its turn.
  deadline = net.deadline(net.given, total)
  needed = max(deadline - net.given, minimums(charges, deadline, total).sum())
  [net] + allot(charges, needed, deadline, total)
}

// Brings what's been given up to `units` in all, going by each component's share at `reached`.
fn allot(components: [Component], units: Int, reached: Int, total: Int) -> List<Component> {
  floors = shares(components, reached, total)
  if units >= floors.sum() {
    // The largest remainders are rounded up.
    ceilings = components.map(each => {
      max(each.given, each.share(reached, total) + each.remainder(reached, total).sign())
    })

    ranks = components.map(each => -each.remainder(reached, total))
    return top_up(components, floors, ceilings, ranks, units)
  }

  // Some are ahead, so others go a unit short. Those are the ones that can wait longest for it.
  least = minimums(components, reached, total)
  deadlines = components.map(each => each.deadline(each.share(reached, total), total))
  if units >= least.sum() { return top_up(components, least, floors, deadlines, units) }

  // Only a saved balance that's been edited can be this far behind.
  top_up(components, components.map(each => each.given), least, deadlines, units)
}

// What each has given once it has its share, rounded down.
fn shares(components: [Component], reached: Int, total: Int) -> List<Int> {
  components.map(each => max(each.given, each.share(reached, total)))
}

// What each must have given to be less than two units behind.
fn minimums(components: [Component], reached: Int, total: Int) -> List<Int> {
  components.map(each => max(each.given, each.share(reached, total) - 1))
}

// Starts each at its low, and raises them to their highs, lowest rank first, until they add up to
// `units`.
fn top_up(
  components: [Component],
  lows: [Int],
  highs: [Int],
  ranks: [Int],
  units: Int,
) -> List<Component> {
  var order = List.filled_by(components.size, at => at)
  order.sort_by(at => ranks[at])

  var givens = copy lows, spare = units - lows.sum()
  for at in order {
    extra = min(spare, highs[at] - givens[at])
    givens[at] += extra
    spare -= extra
  }

  List.filled_by(components.size, at => Component {
    whole: components[at].whole,
    given: givens[at],
  })
}
