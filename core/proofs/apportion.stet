// Why there's always room for a refund, and why components that can keep up still can after one.
// The second is the usual argument for serving the earliest deadline first.

part of apportion

proof fn ceilings_cover(components: [Component], highs: [Int], reached: Int, total: Int) {
  require highs.size == components.size
  require every at in 0..highs.size { highs[at] * total >= components[at].whole * reached }
  claim highs.sum() * total >= components.sum(each => each.whole) * reached

  last = highs.size - 1
  if last >= 0 {
    ceilings_cover(components[..last], highs[..last], reached, total)
  }
}

proof fn whole_net_takes_all(net: Component, charges: [Component], reached: Int, total: Int) {
  require (reached * net.whole - total * net.given).abs() < net.whole, total > 0
  claim if net.given == net.whole {
    reached == total
      and every each in charges { share_of(each.whole, reached, total) == each.whole }
  }
}

proof fn all_or_less_is_given(after: [Component], before: [Component]) {
  require follows(after, before)
  claim are_all_given(after) or after.sum(each => each.given) < before.sum(each => each.whole)

  last = after.size - 1
  if last >= 0 { all_or_less_is_given(after[..last], before[..last]) }
}

spec fn is_deadline(deadline: Int, whole: Int, units: Int, total: Int) -> Bool {
  0 <= deadline <= total
    and whole * deadline < (units + 1) * total
    and (deadline == total or (units + 1) * total <= whole * (deadline + 1))
}

proof fn share_passes_at_deadline(deadline: Int, whole: Int, units: Int, later: Int, total: Int) {
  require is_deadline(deadline, whole, units, total), whole >= 0, later <= total, total > 0
  claim (share_of(whole, later, total) > units) == (later > deadline)
}

// Each has its minimum, and none was raised beyond its share, rounded up.
spec fn are_near(after: [Component], before: [Component], reached: Int, total: Int) -> Bool {
  follows(after, before) and every at, each in after {
    each.given >= share_of(each.whole, reached, total) - 1
      and (each.given == before[at].given or (each.given - 1) * total < each.whole * reached)
  }
}

// All that was just given would have had to be by `later`.
spec fn are_due(after: [Component], before: [Component], later: Int, total: Int) -> Bool {
  after.size == before.size and every at, each in after {
    each.given <= minimum(each.whole, before[at].given, later, total)
  }
}

// Those that went short need no more by `later`.
spec fn can_wait(components: [Component], reached: Int, later: Int, total: Int) -> Bool {
  every each in components {
    each.given >= min(share_of(each.whole, reached, total), share_of(each.whole, later, total) - 1)
  }
}

// No unit was given in place of one that's due sooner.
spec fn is_fair(after: [Component], before: [Component], reached: Int, total: Int) -> Bool {
  opaque

  are_near(after, before, reached, total)
    and (every each in after { each.given >= share_of(each.whole, reached, total) }
      or every at, each in after {
        each.given <= max(before[at].given, share_of(each.whole, reached, total))
      })
    and every later in reached..=total {
      are_due(after, before, later, total) or can_wait(after, reached, later, total)
    }
}

proof fn none_short_is_fair(after: [Component], before: [Component], reached: Int, total: Int) {
  require are_near(after, before, reached, total)
  require every each in after { each.given >= share_of(each.whole, reached, total) }
  claim is_fair(after, before, reached, total)
}

proof fn deadline_order_is_fair(
  after: [Component],
  before: [Component],
  deadlines: [Int],
  reached: Int,
  total: Int,
) {
  require follows(after, before), deadlines.size == before.size, total > 0
  require every at, each in before {
    is_deadline(deadlines[at], each.whole, share_of(each.whole, reached, total), total)
  }

  require every at, each in before {
    minimum(each.whole, each.given, reached, total)
      <= after[at].given
      <= max(each.given, share_of(each.whole, reached, total))
  }

  require every raised in 0..before.size {
    every passed in 0..before.size {
      if after[raised].given > minimum(before[raised].whole, before[raised].given, reached, total)
          and after[passed].given < share_of(before[passed].whole, reached, total) {
        deadlines[raised] <= deadlines[passed]
      }
    }
  }

  claim is_fair(after, before, reached, total)

  prove are_near(after, before, reached, total)
  prove every later in reached..=total {
    are_due(after, before, later, total) or can_wait(after, reached, later, total)
  } by {
    prove every at, each in before {
      (share_of(each.whole, later, total) > share_of(each.whole, reached, total))
        == (later > deadlines[at])
    }
  }
}

internal proof fn sum_is_bounded<T: Exact>(
  items: [T],
  f: fn(T) -> Int,
  scale: Int,
  g: fn(T) -> Int,
  rate: Int,
) {
  require every item in items { f(item) * scale <= g(item) * rate }
  claim items.sum(f) * scale <= items.sum(g) * rate

  if items.size > 0 { sum_is_bounded(items[..items.size - 1], f, scale, g, rate) }
}

proof fn waiting_keeps_up(components: [Component], reached: Int, later: Int, total: Int) {
  require can_wait(components, reached, later, total), reached <= later
  require total == components.sum(each => each.whole), total > 0
  claim components.sum(each => minimum(each.whole, each.given, later, total))
    <= components.sum(each => each.given) + later - reached

  sum_is_bounded(
    components,
    each => minimum(each.whole, each.given, later, total) - each.given,
    total,
    each => each.whole,
    later - reached,
  )
}

proof fn none_gets_ahead(after: [Component], before: [Component], reached: Int, total: Int) {
  require are_near(after, before, reached, total),
    total > 0,
    reached <= after.sum(each => each.given)
  require can_keep_up(before, before.sum(each => each.given), total)

  spec gross = after.sum(each => each.given)
  claim every each in after { (each.given - 2) * total < each.whole * gross }
}

proof fn fair_steps_keep_up(after: [Component], before: [Component], reached: Int, total: Int) {
  require total == before.sum(each => each.whole), total > 0, follows(after, before)
  require reached == after.sum(each => each.given), reached <= total
  require if reached >= before.sum(each => minimum(each.whole, each.given, reached, total)) {
    is_fair(after, before, reached, total)
  }

  claim still_keep_up(after, before)

  if can_keep_up(before, before.sum(each => each.given), total) {
    prove before.sum(each => each.given) <= reached and after.sum(each => each.whole) == total
    prove is_fair(after, before, reached, total)
    prove every later in reached..=total {
      after.sum(each => minimum(each.whole, each.given, later, total)) <= later
    } by {
      later_is_enough(after, before, reached, later, total)
    }
  }
}

proof fn later_is_enough(
  after: [Component],
  before: [Component],
  reached: Int,
  later: Int,
  total: Int,
) {
  require total == before.sum(each => each.whole), total > 0, follows(after, before)
  require can_keep_up(before, before.sum(each => each.given), total)
  require after.sum(each => each.given) <= later <= total
  require are_due(after, before, later, total)
    or (can_wait(after, reached, later, total) and reached == after.sum(each => each.given))
  claim after.sum(each => minimum(each.whole, each.given, later, total)) <= later

  if are_due(after, before, later, total) {
    prove after.sum(each => minimum(each.whole, each.given, later, total))
      == before.sum(each => minimum(each.whole, each.given, later, total))
  } else {
    waiting_keeps_up(after, reached, later, total)
  }
}

spec fn shortfall(components: [Component], reached: Int, total: Int) -> Int {
  components.sum(each => max(share_of(each.whole, reached, total) - each.given, 0))
}

// Each one that's short adds less than a unit to what's needed later.
proof fn shortfall_is_bounded(components: [Component], reached: Int, later: Int, total: Int) {
  require reached <= later, total > 0
  require every each in components { each.given >= share_of(each.whole, reached, total) - 1 }
  claim (
    components.sum(each => minimum(each.whole, each.given, later, total))
      - components.sum(each => each.given)
  ) * total
    <= components.sum(each => each.whole) * (later - reached)
      + shortfall(components, reached, total) * (total - 1)

  if components.last() is some(last) {
    shortfall_is_bounded(components[..components.size - 1], reached, later, total)
  }
}

// Whether `reached` is the nearest figure to the net's, and leaves at most one charge short.
spec fn is_near_enough(net: Component, charges: [Component], reached: Int, total: Int) -> Bool {
  charged = reached - net.given
  2 * (reached * net.whole - total * net.given).abs() <= net.whole
    and charged >= charges.sum(each => minimum(each.whole, each.given, reached, total))
    and charged >= charges.sum(each => max(each.given, share_of(each.whole, reached, total))) - 1
}

proof fn net_keeps_up(
  net: Component,
  charges: [Component],
  before: [Component],
  reached: Int,
  total: Int,
) {
  require total == before.sum(each => each.whole), total > 0, follows([net] + charges, before)
  require net.given > 0,
    follows(charges, before[1..]),
    is_fair(charges, before[1..], reached, total)
  require is_near_enough(net, before[1..], reached, total)
    or is_deadline(reached, net.whole, net.given, total)
  require charges.sum(each => each.given) == max(
    reached - net.given,
    before[1..].sum(each => minimum(each.whole, each.given, reached, total)),
  )
  claim still_keep_up([net] + charges, before)
  claim if net.given == net.whole { are_all_given([net] + charges) }

  if is_near_enough(net, before[1..], reached, total) {
    whole_net_takes_all(net, before[1..], reached, total)
    nearest_keeps_up(net, charges, before, reached, total)
  } else {
    deadline_keeps_up(net, charges, before, reached, total)
  }

  all_or_less_is_given(charges, before[1..])
}

proof fn nearest_keeps_up(
  net: Component,
  charges: [Component],
  before: [Component],
  reached: Int,
  total: Int,
) {
  require total == before.sum(each => each.whole), total > 0, follows([net] + charges, before)
  require is_fair(charges, before[1..], reached, total)
  require (net.given * total - net.whole * reached).abs() < total
  require reached == net.given + charges.sum(each => each.given)
  require charges.sum(each => each.given)
    >= before[1..].sum(each => max(each.given, share_of(each.whole, reached, total))) - 1
  claim still_keep_up([net] + charges, before)

  after = [net] + charges
  if can_keep_up(before, before.sum(each => each.given), total) {
    prove net.given >= share_of(net.whole, reached, total)
    prove are_near(charges, before[1..], reached, total)
    prove are_near(after, before, reached, total)
    none_gets_ahead(after, before, reached, total)
    if every each in charges { each.given >= share_of(each.whole, reached, total) } {
      prove shortfall(charges, reached, total) == 0
    } else {
      prove shortfall(charges, reached, total) + charges.sum(each => each.given)
        == before[1..].sum(each => max(each.given, share_of(each.whole, reached, total)))
    }

    prove shortfall(after, reached, total) <= 1 and after.sum(each => each.whole) == total
    prove every later in reached..=total {
      after.sum(each => minimum(each.whole, each.given, later, total)) <= later
    } by {
      shortfall_is_bounded(after, reached, later, total)
    }
  }
}

proof fn deadline_keeps_up(
  net: Component,
  charges: [Component],
  before: [Component],
  deadline: Int,
  total: Int,
) {
  require total == before.sum(each => each.whole), total > 0, follows([net] + charges, before)
  require is_fair(charges, before[1..], deadline, total),
    is_deadline(deadline, net.whole, net.given, total)
  require charges.sum(each => each.given) == max(
    deadline - net.given,
    before[1..].sum(each => minimum(each.whole, each.given, deadline, total)),
  )
  claim still_keep_up([net] + charges, before)

  after = [net] + charges
  reached = net.given + charges.sum(each => each.given)
  if can_keep_up(before, before.sum(each => each.given), total) {
    prove net.whole <= total
    none_gets_ahead(after, before, deadline, total)
    prove every later in reached..=total {
      after.sum(each => minimum(each.whole, each.given, later, total)) <= later
    } by {
      share_passes_at_deadline(deadline, net.whole, net.given, later, total)
      if reached > deadline {
        minimums_are_due(charges, before[1..], deadline, later, total)
      }

      // The net's units are due from its deadline on, and it isn't short, so it fits either case.
      if later > deadline and are_due(charges, before[1..], later, total) {
        prove are_due(after, before, later, total)
      } else {
        prove can_wait(after, deadline, later, total)
      }

      later_is_enough(after, before, deadline, later, total)
    }
  }
}

proof fn minimums_are_due(
  after: [Component],
  before: [Component],
  reached: Int,
  later: Int,
  total: Int,
) {
  require are_near(after, before, reached, total), reached <= later, total > 0
  require after.sum(each => each.given)
    == before.sum(each => minimum(each.whole, each.given, reached, total))
  claim are_due(after, before, later, total)

  extras = range_list(0, after.size)
    .map(at => after[at].given - minimum(before[at].whole, before[at].given, reached, total))

  // No component is below its minimum, so none can be above it.
  prove extras.sum() == 0 and every extra in extras { extra >= 0 }
  prove every each in before {
    share_of(each.whole, reached, total) <= share_of(each.whole, later, total)
  }
}
