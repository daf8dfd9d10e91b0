// Decides which components of a sale give back each unit, so that none of them ever gets two units
// from its share.
//
// Rounding the shares afresh each time wouldn't do, since a unit that's been given can't be taken
// away. A tiny component that was rounded up stays ahead for a long time, and the others have to
// fall behind to make up for it.

part sides, offsetting, proofs/apportion, proofs/sides

import ./rounding { fraction_of }

// The net or a charge, without its sign, and how much of it has been given back.
internal data Component { whole: Int, given: Int } where 0 <= given <= whole

internal fn Component.new(whole: Int, left: Int) -> Component {
  Component { whole: whole.abs(), given: whole.abs() - left.abs() }
}

// Its share, rounded down, once `reached` of a gross of `total` has been given back.
fn Component.share(self, reached: Int, total: Int) -> Int {
  require 0 <= reached <= total, total > 0
  claim result == share_of(@whole, reached, total) and 0 <= result <= @whole

  Int(i128(@whole) * reached / total)
}

internal spec fn share_of(whole: Int, reached: Int, total: Int) -> Int {
  claim if total > 0 { result * total <= whole * reached < result * total + total }

  if total > 0 { (whole * reached).floor_div(total) } else { 0 }
}

// What that rounding drops, in parts of `total`.
fn Component.remainder(self, reached: Int, total: Int) -> Int {
  require 0 <= reached <= total, total > 0
  claim result == @whole * reached - share_of(@whole, reached, total) * total

  Int(i128(@whole) * reached % total)
}

// Its share, rounded up.
fn Component.ceiling(self, reached: Int, total: Int) -> Int {
  @share(reached, total) + @remainder(reached, total).sign()
}

// The most of the gross that can be given back before its share is more than `units`.
fn Component.deadline(self, units: Int, total: Int) -> Int {
  require 0 <= units <= @whole, total > 0
  claim is_deadline(result, @whole, units, total)

  if units == @whole { total } else { Int((i128(units + 1) * total - 1) / @whole) }
}

// They're the same components, and nothing that was given has been taken away.
internal spec fn follows(after: [Component], before: [Component]) -> Bool {
  after.size == before.size and every at in 0..before.size {
    after[at].whole == before[at].whole and after[at].given >= before[at].given
  }
}

// What a component must have given to be less than two units behind.
internal spec fn minimum(whole: Int, given: Int, reached: Int, total: Int) -> Int {
  max(given, share_of(whole, reached, total) - 1)
}

// None is two units ahead, and every gross from here on is enough to give each its minimum.
internal spec fn can_keep_up(components: [Component], reached: Int, total: Int) -> Bool {
  opaque

  every each in components { (each.given - 2) * total < each.whole * reached }
    and every later in reached..=total {
      components.sum(each => minimum(each.whole, each.given, later, total)) <= later
    }
}

internal spec fn still_keep_up(after: [Component], before: [Component]) -> Bool {
  total = before.sum(each => each.whole)
  if can_keep_up(before, before.sum(each => each.given), total) {
    can_keep_up(after, after.sum(each => each.given), total)
  }
}

internal spec fn are_all_given(components: [Component]) -> Bool {
  every each in components { each.given == each.whole }
}

// Gives back `units` more of the components' total.
internal fn give_gross(components: [Component], units: Int) -> List<Component> {
  require 0 <= units <= components.sum(each => each.whole) - components.sum(each => each.given)
  claim follows(result, components) and still_keep_up(result, components)
  claim result.sum(each => each.given) == components.sum(each => each.given) + units
  claim if result.sum(each => each.given) == components.sum(each => each.whole) {
    are_all_given(result)
  }

  if units == 0 { return components }

  reached = components.sum(each => each.given) + units
  total = components.sum(each => each.whole)
  after = allot(components, reached, reached, total)
  proof fair_steps_keep_up(after, components, reached, total)
  after
}

// Gives back `units` more of the net, which is the first component, and the charges that go with
// it.
internal fn give_net(components: [Component], units: Int) -> List<Component> {
  require not components.is_empty(), 0 < units <= components[0].whole - components[0].given
  claim follows(result, components) and result[0].given == components[0].given + units
  claim still_keep_up(result, components)
  claim if result[0].given == result[0].whole { are_all_given(result) }

  net = Component { ..components[0], given: components[0].given + units }
  charges = components[1..]
  total = components.sum(each => each.whole)
  reached = reached_by(net, charges, total, figure => figure - net.given)
  charged = max(reached - net.given, minimum_sum(charges, reached, total))

  // Without this, what `allot` requires is only proved by the longer search.
  prove (reached - net.given - 1) * total < charges.sum(each => each.whole) * reached
  allotted = allot(charges, charged, reached, total)
  proof net_keeps_up(net, allotted, components, reached, total)
  [net] + allotted
}

// Returns how much of the `total` goes with what the `net` has given. `charged_at` says what such a
// figure would leave for the charges.
//
// It's the nearest figure, even if one charge then goes short, since that one can always catch up.
// Several may not, as the net has jumped the queue. So the figure then goes on to the net's
// deadline, by which time it would have had its turn.
fn reached_by(net: Component, charges: [Component], total: Int, charged_at: fn(Int) -> Int) -> Int {
  nearest = fraction_of(total, net.given, net.whole)
  charged = charged_at(nearest)
  is_enough = charged >= minimum_sum(charges, nearest, total)
    and charged >= charges.sum(each => max(each.given, each.share(nearest, total))) - 1
  if is_enough { nearest } else { net.deadline(net.given, total) }
}

// Brings what's been given up to `units` in all, going by each component's share at `reached`.
fn allot(components: [Component], units: Int, reached: Int, total: Int) -> List<Component> {
  require 0 <= reached <= total, total > 0
  proved require units >= components.sum(each => each.given)
  proved require (units - 1) * total < components.sum(each => each.whole) * reached
    or units <= components.sum(each => minimum(each.whole, each.given, reached, total))
    or units <= ceilings(components, reached, total).sum()
  claim follows(result, components) and result.sum(each => each.given) == units
  claim if units >= components.sum(each => minimum(each.whole, each.given, reached, total)) {
    is_fair(result, components, reached, total)
  }

  floors = shares(components, reached, total)
  if units >= floors.sum() {
    // The largest remainders are rounded up.
    rounded_up = ceilings(components, reached, total)
    proof ceilings_cover(components, rounded_up, reached, total)
    ranks = components.map(each => -each.remainder(reached, total))
    after = top_up(components, floors, rounded_up, ranks, units)
    proof none_short_is_fair(after, components, reached, total)
    return after
  }

  // Some are ahead, so others go a unit short. Those are the ones that can wait longest for it.
  least = minimums(components, reached, total)
  deadlines = components.map(each => each.deadline(each.share(reached, total), total))
  if units >= least.sum() {
    after = top_up(components, least, floors, deadlines, units)
    proof deadline_order_is_fair(after, components, deadlines, reached, total)
    return after
  }

  // Only a saved balance that's been edited can be this far behind.
  top_up(components, components.map(each => each.given), least, deadlines, units)
}

// What each has given once it has its share, rounded down.
fn shares(components: [Component], reached: Int, total: Int) -> List<Int> {
  claim result == components.map(each => max(each.given, share_of(each.whole, reached, total)))

  components.map(each => max(each.given, each.share(reached, total)))
}

fn ceilings(components: [Component], reached: Int, total: Int) -> List<Int> {
  components.map(each => max(each.given, each.ceiling(reached, total)))
}

fn minimums(components: [Component], reached: Int, total: Int) -> List<Int> {
  claim result == components.map(each => minimum(each.whole, each.given, reached, total))

  components.map(each => max(each.given, each.share(reached, total) - 1))
}

fn minimum_sum(components: [Component], reached: Int, total: Int) -> Int {
  claim result == components.sum(each => minimum(each.whole, each.given, reached, total))

  components.sum(each => max(each.given, each.share(reached, total) - 1))
}

// Starts each at its low, and raises them to their highs, lowest rank first, until they add up to
// `units`.
fn top_up(
  components: [Component],
  lows: [Int],
  highs: [Int],
  ranks: [Int],
  units: Int,
) -> List<Component> {
  require lows.size == components.size, highs.size == lows.size, ranks.size == lows.size
  proved require every at in 0..lows.size { 0 <= lows[at] <= highs[at] <= components[at].whole }
  proved require lows.sum() <= units <= highs.sum()
  claim result.size == components.size and result.sum(each => each.given) == units
  claim every at in 0..result.size {
    result[at].whole == components[at].whole and lows[at] <= result[at].given <= highs[at]
  }

  claim every raised in 0..result.size {
    every passed in 0..result.size {
      if result[raised].given > lows[raised] and result[passed].given < highs[passed] {
        ranks[raised] <= ranks[passed]
      }
    }
  }

  var order = List.filled_by(components.size, at => at)
  order.sort_by(at => ranks[at])

  var givens = copy lows, spare = units - lows.sum()
  for done, at in order {
    invariant givens.size == lows.size and spare >= 0 and givens.sum() + spare == units
    invariant every each in 0..lows.size { lows[each] <= givens[each] <= highs[each] }
    invariant spare == 0 or every each in order[..done] { givens[each] == highs[each] }
    invariant every raised in 0..lows.size {
      every passed in 0..lows.size {
        if givens[raised] > lows[raised] and givens[passed] < highs[passed] {
          ranks[raised] <= ranks[passed]
        }
      }
    }

    extra = min(spare, highs[at] - givens[at])
    givens[at] += extra
    spare -= extra
  }

  // Units are only left over if every component is at its highest.
  prove spare == 0 or every at in 0..lows.size { givens[at] == highs[at] }
  prove spare == 0  // The highest figures add up to at least `units`.
  List.filled_by(components.size, at => Component {
    whole: components[at].whole,
    given: givens[at],
  })
}
