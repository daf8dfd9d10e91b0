// Shares what a later reversal gives back of each component among the schedules that have it.

import ./apportion { Component, give_gross }
import ./cells {
  Cell, add_shares, all_rates_make_the_total, are_charges_of, cells_of, emptied,
  have_same_schedules, shares_named,
}
import ./problem { Problem }
import ./rounding { fraction_of }
import ./subtotal { Subtotal }

// Splits `net`, and each of the named `charges`, among the schedules that have some `left`. The
// figures have the signs of a sale, and each schedule stays near its share of the `original`.
internal fn distributed(
  original: [Subtotal],
  left: [Subtotal],
  net: Int,
  names: [Text],
  charges: [Int],
) -> List<Subtotal> fails Problem {
  require charges.size == names.size
  proved require names.all_distinct(name => name)
  claim if succeeds {
    result.sum(each => each.net) == net and result.sum(each => each.gross) == net + charges.sum()
  }

  claim if succeeds {
    every name: Text {
      result.sum(each => each.charge(name)) == listed(names, charges, name)
    }
  }

  gross = original.sum(each => each.gross)
  reached = (gross - left.sum(each => each.gross)).abs() + (net + charges.sum())
  (nets, charge_cells) = cells_of(original)
  groups = charge_cells.group_by(cell => cell.name)
  var given = emptied(original)
  add_shares(edit given, nets, split(nets, left, net))
  for done, name in names {
    invariant have_same_schedules(given, original) and given.sum(each => each.net) == net
    invariant given.sum(each => each.gross) == net + charges[..done].sum()
    invariant every other: Text {
      given.sum(each => each.charge_at(other, :all_rates)) == listed(names[..done], charges, other)
    }

    cells = groups[name]
    prove are_charges_of(cells, original) and every cell in cells { cell.name == name }
    shares = match cells.find_where(cell => cell.units * gross.sign() < 0) {
      none => split(cells, left, charges[done])
      some(at) => split_with_difference(cells, left, at, charges[done], reached, gross.abs())
    }

    proof shares_go_to_one_name(cells, shares, cells.size, name)
    add_shares(edit given, cells, shares)
  }

  proof all_rates_make_the_total(given)
  given
}

// The figure that's in the same place as `name`, or else 0.
internal spec fn listed(names: [Text], figures: [Int], name: Str) -> Int {
  at = names.find_where(each => each == name) else return 0
  figures.get(at) else 0
}

// Returns how many of `units` each cell gives back. They're split among the rates, then among each
// rate's kinds, and only then among schedules, so that many small errors can't add up in one row of
// a summary. The cells are in that order, and agree at every level before `level`.
fn split(cells: [Cell], left: [Subtotal], units: Int, level: Int = 0) -> List<Int> {
  require level <= 3
  claim result.size == cells.size and result.sum() == units
  claim terminates
  decreases 3 - level

  if cells.size == 1 { return [units] }

  groups = cells.chunks_by(cell => [cell.rate, cell.kind, cell.owner][level])

  // allow(deep-input): there are three levels
  if groups.size == 1 { return split(cells, left, units, level + 1) }

  before = groups.map(group => together(group, left))
  after = give_gross(before, units)
  var shares = List<Int>()
  for at, group in groups {
    invariant shares.size == groups[..at].sum(each => each.size)
    invariant shares.sum()
      == after[..at].sum(each => each.given) - before[..at].sum(each => each.given)

    share = after[at].given - before[at].given
    if group.size == 1 {
      shares.push(share)
    } else {
      // allow(deep-input): there are three levels
      shares.extend(split(group, left, share, level + 1))
    }
  }

  shares
}

// The same, where the cell `at` is a negative cash difference. It gives back its share at `reached`
// of the `gross`, so far as the other charges of its name can make up the rest.
fn split_with_difference(
  cells: [Cell],
  left: [Subtotal],
  at: Int,
  units: Int,
  reached: Int,
  gross: Int,
) -> List<Int> {
  claim result.size == cells.size and result.sum() == units

  difference = together(cells[at..at + 1], left)
  others = cells[..at] + cells[at + 1..]
  rest = together(others, left)
  due = max(fraction_of(difference.whole, reached, gross) - difference.given, 0)
  offset = due.clamp(-units, rest.whole - rest.given - units)
  var shares = split(others, left, units + offset)
  shares.insert(at, -offset)
  shares
}

// Returns cells of one sign as a single component.
fn together(cells: [Cell], left: [Subtotal]) -> Component {
  Component.new(
    cells.sum(cell => cell.units),
    cells.sum(cell => left[cell.owner].units_at(cell.place)),
  )
}

proof fn shares_go_to_one_name(cells: [Cell], shares: [Int], count: Int, name: Str) {
  require shares.size == cells.size, 0 <= count <= cells.size
  require every cell in cells { cell.name == name }
  claim every other: Text {
    shares_named(cells, shares, count, other, :all_rates)
      == if other == name { shares[..count].sum() } else { 0 }
  }

  if count > 0 { shares_go_to_one_name(cells, shares, count - 1, name) }
}
