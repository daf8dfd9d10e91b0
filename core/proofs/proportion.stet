// Why a run of reversals stays in proportion. A first reversal leaves each component less than a
// unit behind, so all of them can keep up, and apportioning keeps that true.

part of reversing

// What's been given back of the net and each charge is less than two minor units from its share of
// the original, going by how much of the gross has been given back.
pub spec fn is_in_proportion(left: Amount, original: Amount) -> Bool {
  given = original.gross - left.gross
  is_near_share(original.net - left.net, original.net, given, original.gross) and every name: Text {
    is_near_share(
      original.charged(name) - left.charged(name),
      original.charged(name),
      given,
      original.gross,
    )
  }
}

spec fn is_near_share(units: Int, whole: Int, gross: Int, whole_gross: Int) -> Bool {
  (units * whole_gross - whole * gross).abs() < 2 * whole_gross.abs()
}

// If the original is one that has to stay in proportion, then it is, and it can go on being so.
pub spec fn is_on_track(left: Amount, original: Amount) -> Bool {
  if subtotals_have_one_sign(original) and original.gross != 0 and left != original {
    can_stay_in_proportion(left, original)
  }
}

// This is `can_keep_up`, in terms of amounts.
spec fn can_stay_in_proportion(left: Amount, original: Amount) -> Bool {
  opaque

  is_in_proportion(left, original) and every names: List<Text> {
    if lists_charges(names, original) { has_room(names, left, original) }
  }
}

spec fn has_room(names: [Text], left: Amount, original: Amount) -> Bool {
  total = original.gross.abs()
  every later in total - left.gross.abs()..=total {
    needed_in_all(names, left, original, later) <= later
  }
}

spec fn needed_in_all(names: [Text], left: Amount, original: Amount, later: Int) -> Int {
  total = original.gross.abs()
  needed(original.net, left.net, later, total)
    + names.sum(name => needed(original.charged(name), left.charged(name), later, total))
}

spec fn needed(whole: Int, left: Int, later: Int, total: Int) -> Int {
  minimum(whole.abs(), whole.abs() - left.abs(), later, total)
}

proof fn needs_agree(
  components: [Component],
  names: [Text],
  others: [Text],
  left: Amount,
  original: Amount,
  later: Int,
) {
  require describe(components, names, original, left), is_part_of(left, original)
  require lists_charges(names, original), lists_charges(others, original)

  spec total = original.gross.abs()
  claim components.sum(each => minimum(each.whole, each.given, later, total))
    == needed_in_all(others, left, original, later)

  prove components[1..].sum(each => minimum(each.whole, each.given, later, total))
    == names.sum(name => needed(original.charged(name), left.charged(name), later, total))
  lists_agree(
    names,
    others,
    original,
    name => needed(original.charged(name), left.charged(name), later, total),
  )
}

// This is `is_near_share`, without signs.
spec fn is_near_in_size(whole: Int, left: Int, gross: Int, gross_left: Int) -> Bool {
  given = whole.abs() - left.abs()
  reached = gross.abs() - gross_left.abs()
  (given - 2) * gross.abs() < whole.abs() * reached
    and given >= share_of(whole.abs(), reached, gross.abs()) - 1
}

proof fn signs_are_ignored(whole: Int, left: Int, gross: Int, gross_left: Int) {
  require gross != 0, is_within(whole, gross), is_within(left, whole), is_within(gross_left, gross)
  claim is_near_share(whole - left, whole, gross - gross_left, gross)
    == is_near_in_size(whole, left, gross, gross_left)
}

spec fn are_near_in_size(left: Amount, original: Amount) -> Bool {
  is_near_in_size(original.net, left.net, original.gross, left.gross) and every name: Text {
    is_near_in_size(original.charged(name), left.charged(name), original.gross, left.gross)
  }
}

proof fn proportion_ignores_signs(left: Amount, original: Amount) {
  require totals_are_within_gross(original), original.gross != 0, is_part_of(left, original)
  claim is_in_proportion(left, original) == are_near_in_size(left, original)

  signs_are_ignored(original.net, left.net, original.gross, left.gross)
}

proof fn none_is_behind(components: [Component], reached: Int, total: Int) {
  require components.sum(each => minimum(each.whole, each.given, reached, total))
    <= components.sum(each => each.given)
  claim every each in components { each.given >= share_of(each.whole, reached, total) - 1 }
}

proof fn keeping_up_is_the_same(
  components: [Component],
  names: List<Text>,
  left: Amount,
  original: Amount,
) {
  require totals_are_within_gross(original), original.gross != 0, is_part_of(left, original)
  require lists_charges(names, original), describe(components, names, original, left)
  require components.sum(each => each.given) == original.gross.abs() - left.gross.abs()

  spec total = original.gross.abs()
  spec reached = total - left.gross.abs()
  claim can_keep_up(components, reached, total) == can_stay_in_proportion(left, original)

  proportion_ignores_signs(left, original)
  if can_keep_up(components, reached, total) {
    none_is_behind(components, reached, total)
    prove every name in names {
      is_near_in_size(original.charged(name), left.charged(name), original.gross, left.gross)
    }

    prove are_near_in_size(left, original)
    prove every others: List<Text> {
      if lists_charges(others, original) { has_room(others, left, original) }
    } by {
      prove every later in reached..=total {
        needed_in_all(others, left, original, later) <= later
      } by {
        needs_agree(components, names, others, left, original, later)
      }
    }
  }

  if can_stay_in_proportion(left, original) {
    prove are_near_in_size(left, original) and has_room(names, left, original)
    prove every at in 1..components.size {
      describes(components[at], original.charged(names[at - 1]), left.charged(names[at - 1]))
    }

    prove every each in components { (each.given - 2) * total < each.whole * reached }
    prove every later in reached..=total {
      components.sum(each => minimum(each.whole, each.given, later, total)) <= later
    } by {
      needs_agree(components, names, names, left, original, later)
    }
  }
}

proof fn step_stays_on_track(
  reversal: Amount,
  original: Amount,
  left: Amount,
  names: List<Text>,
  before: [Component],
  after: [Component],
) {
  require totals_are_within_gross(original), original.gross != 0, is_part_of(left, original)
  require lists_charges(names, original), describe(before, names, original, left)
  require before.sum(each => each.whole) == original.gross.abs()
  require before.sum(each => each.given) == original.gross.abs() - left.gross.abs()
  require is_step(reversal, original, names, before, after), undoes_part_of(reversal, left)
  require still_keep_up(after, before), can_stay_in_proportion(left, original)
  claim every later: Amount {
    if add_up(left, reversal, later) { can_stay_in_proportion(later, original) }
  } by {
    keeping_up_is_the_same(before, names, left, original)

    // The new components have given just the gross that the amount has.
    prove after.sum(each => each.given) == original.gross.abs() - later.gross.abs()

    // They can keep up, and that carries back to the amount that they describe.
    keeping_up_is_the_same(after, names, later, original)
  }
}

// After a share of `part / whole`, a component needs at most its part of the gross beyond that.
spec fn has_good_start(
  units: Int,
  left: Int,
  later: Int,
  total: Int,
  part: Int,
  whole: Int,
) -> Bool {
  (needed(units, left, later, total) - (units.abs() - left.abs())) * (total * whole)
    <= units.abs() * max(later * whole - total * part, 0)
}

proof fn share_starts_well(units: Int, left: Int, later: Int, total: Int, part: Int, whole: Int) {
  require total > 0, is_within(left, units), ((units - left) * whole - units * part).abs() < whole
  claim has_good_start(units, left, later, total, part, whole)

  size = units.abs()
  given = size - left.abs()
  prove (given + 1) * whole * total >= size * part * total
  prove share_of(size, later, total) * total * whole <= size * later * whole
}

proof fn shares_are_near(
  units: Int,
  given: Int,
  gross: Int,
  gross_given: Int,
  part: Int,
  whole: Int,
) {
  require gross != 0, is_within(units, gross)
  require (given * whole - units * part).abs() < whole,
    (gross_given * whole - gross * part).abs() < whole
  claim is_near_share(given, units, gross_given, gross)

  error = given * whole - units * part
  gross_error = gross_given * whole - gross * part
  prove (error * gross).abs() < whole * gross.abs()
  prove (gross_error * units).abs() <= whole * gross.abs()
}

proof fn share_leaves_room(
  share: Amount,
  original: Amount,
  left: Amount,
  part: Int,
  whole: Int,
  names: [Text],
  later: Int,
) {
  require totals_are_within_gross(original), original.gross != 0, is_part_of(left, original)
  require is_share(share, original, -part, whole), add_up(original, share, left)
  require lists_charges(names, original), later >= original.gross.abs() - left.gross.abs()
  claim needed_in_all(names, left, original, later) <= later

  total = original.gross.abs()
  reached = total - left.gross.abs()
  beyond = max(later * whole - total * part, 0)
  share_starts_well(original.net, left.net, later, total, part, whole)
  prove every name in names {
    has_good_start(original.charged(name), left.charged(name), later, total, part, whole)
  } by {
    share_starts_well(original.charged(name), left.charged(name), later, total, part, whole)
  }

  sum_is_bounded(
    names,
    name => needed(original.charged(name), left.charged(name), later, total)
      - (original.charged(name).abs() - left.charged(name).abs()),
    total * whole,
    name => original.charged(name).abs(),
    beyond,
  )

  charges_add_up(names, original)
  charges_add_up(names, left)
  net_need = needed(original.net, left.net, later, total) - (original.net.abs() - left.net.abs())
  charges_need = names.sum(
    name => needed(original.charged(name), left.charged(name), later, total)
      - (original.charged(name).abs() - left.charged(name).abs())
  )
  needs_fit(net_need, charges_need, original.net.abs(), total, whole, beyond)
  prove (net_need + charges_need) * whole < (later - reached + 1) * whole
}

proof fn needs_fit(
  net_need: Int,
  charges_need: Int,
  net: Int,
  total: Int,
  whole: Int,
  beyond: Int,
) {
  require total > 0, net_need * (total * whole) <= net * beyond
  require charges_need * (total * whole) <= (total - net) * beyond
  claim (net_need + charges_need) * whole <= beyond
}

proof fn share_is_on_track(share: Amount, original: Amount, left: Amount, part: Int, whole: Int) {
  require totals_are_within_gross(original), original.gross != 0, is_part_of(left, original)
  require is_share(share, original, -part, whole), add_up(original, share, left)
  claim can_stay_in_proportion(left, original)

  given = original.gross - left.gross
  shares_are_near(original.net, original.net - left.net, original.gross, given, part, whole)
  prove every name: Text {
    is_near_share(
      original.charged(name) - left.charged(name),
      original.charged(name),
      given,
      original.gross,
    )
  } by {
    shares_are_near(
      original.charged(name),
      original.charged(name) - left.charged(name),
      original.gross,
      given,
      part,
      whole,
    )
  }

  total = original.gross.abs()
  prove every names: List<Text> {
    if lists_charges(names, original) { has_room(names, left, original) }
  } by {
    prove every later in total - left.gross.abs()..=total {
      needed_in_all(names, left, original, later) <= later
    } by {
      share_leaves_room(share, original, left, part, whole, names, later)
    }
  }
}

// If what's left can stay in proportion, it still can after this reversal.
spec fn stays_on_track(reversal: Amount, original: Amount, left: Amount) -> Bool {
  if original.gross != 0 and can_stay_in_proportion(left, original) {
    every later: Amount {
      if add_up(left, reversal, later) { can_stay_in_proportion(later, original) }
    }
  }
}

proof fn moves_stay_on_track(
  reversal: Amount,
  original: Amount,
  left: Amount,
  names: List<Text>,
  before: Sides,
  after: Sides,
) {
  require totals_are_within_gross(original),
    is_part_of(left, original),
    lists_charges(names, original)
  require stand_for(before, names, original, left),
    makes_moves(reversal, original, names, before, after)
  require after.negative == before.negative, still_keep_up(after.positive, before.positive)
  require undoes_part_of(reversal, left)
  claim stays_on_track(reversal, original, left)
  claim if are_all_given(after.positive) { undoes(reversal, left) }

  positive_side_is_all(before, names, original, left)
  step_undoes_all(reversal, original, left, names, before.positive, after.positive)
  if original.gross != 0 and can_stay_in_proportion(left, original) {
    step_stays_on_track(reversal, original, left, names, before.positive, after.positive)
  }
}
