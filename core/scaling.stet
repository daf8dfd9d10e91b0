// Multiplies or divides up an amount's components, so that they still add up.

part proofs/scaling

import ./apportion { Component, give_gross, part_of }
import ./cash { is_cash_schedule }
import ./charge { Charge, no_rate }
import ./problem { Problem }
import ./ratio { Ratio }
import ./subtotal { Subtotal }

// Rounds running totals and not the components themselves, so rounding errors don't build up. The
// total runs through all the nets and then all the charges. It therefore stops at both the net and
// the gross, and each of those is rounded just once. It takes the charges of one name together, so
// their sum is less than a minor unit from its exact share, however many schedules have it.
// The same goes for a charge at one rate, and for any component under the schedules of one kind.
internal fn scaled(subtotals: [Subtotal], ratio: Ratio) -> List<Subtotal> fails Problem {
  claim if succeeds {
    result.sum(each => each.net) == ratio.rounded(subtotals.sum(each => each.net))
      and result.sum(each => each.gross) == ratio.rounded(subtotals.sum(each => each.gross))
  }

  claim if succeeds {
    every name: Text {
      ratio.is_near(result.sum(each => each.charge(name)), subtotals.sum(each => each.charge(name)))
    }
  }

  claim if succeeds {
    every name: Text, rate: Int {
      ratio.is_near(
        result.sum(each => each.charge_at(name, rate)),
        subtotals.sum(each => each.charge_at(name, rate)),
      )
    }
  }

  kinds = kinds_of(subtotals)
  nets = nets_of(subtotals, kinds)
  net_shares = ratio.shares(nets.map(each => each.units), 0)
  cells = cells_of(subtotals, kinds)
  shares = ratio.shares(cells.map(cell => cell.units), subtotals.sum(each => each.net))
  prove every name: Text, rate: Int? {
    ratio.is_near(
      shares_named(cells, shares, cells.size, name, rate),
      units_named(cells, name, rate),
    )
  } by {
    name_is_rounded_once(ratio, cells, shares, subtotals.sum(each => each.net), name, rate)
  }

  parts = refilled(subtotals, by_row(nets, net_shares), rows_of(subtotals, cells, shares))
  prove every name: Text, rate: Int? {
    ratio.is_near(
      parts.sum(each => each.charge_at(name, rate)),
      subtotals.sum(each => each.charge_at(name, rate)),
    )
  }

  proof any_rate_is_all(parts)
  proof any_rate_is_all(subtotals)
  parts
}

// Splits `net`, and each of the named `charges`, among the schedules that have some `left`. The
// figures have the signs of a sale, and each schedule stays near its share of the `original`.
internal fn apportioned(
  original: [Subtotal],
  left: [Subtotal],
  net: Int,
  names: [Text],
  charges: [Int],
) -> List<Subtotal> fails Problem {
  require charges.size == names.size
  proved require names.all_distinct(name => name)
  claim if succeeds {
    result.sum(each => each.net) == net and result.sum(each => each.gross) == net + charges.sum()
  }

  claim if succeeds {
    every name: Text {
      result.sum(each => each.charge(name)) == listed(names, charges, name)
    }
  }

  gross = original.sum(each => each.gross)
  reached = (gross - left.sum(each => each.gross)).abs() + (net + charges.sum())
  kinds = kinds_of(original)
  groups = cells_of(original, kinds).group_by(cell => cell.name)
  var cells = List<Cell>(), shares = List<Int>()
  for done, name in names {
    invariant every other: Text {
      shares_named(cells, shares, cells.size, other, none) == listed(names[..done], charges, other)
    }

    group = groups[name]
    prove every cell in group { cell.name == name and cell.is_in(original) }
    parts = group.map(cell => Part {
      path: [cell.rate, cell.kind, cell.row],
      component: Component.new(cell.units, left[cell.row].charges[cell.column]),
    })

    added = match group.find_where(cell => cell.units * gross.sign() < 0) {
      none => split(parts, charges[done])
      some(at) => split_with_difference(parts, at, charges[done], reached, gross.abs())
    }

    prove every other: Text {
      shares_named(cells + group, shares + added, cells.size + group.size, other, none)
        == shares_named(cells, shares, cells.size, other, none)
          + (if other == name { charges[done] } else { 0 })
    } by {
      group_is_added(cells, shares, group, added, group.size, name, other)
    }

    cells.extend(group)
    shares.extend(added)
  }

  nets = nets_of(original, kinds)
  net_parts = nets.map(each => Part {
    path: [no_rate, each.kind, each.row],
    component: Component.new(each.units, left[each.row].net),
  })

  given = refilled(original, by_row(nets, split(net_parts, net)), rows_of(original, cells, shares))
  proof any_rate_is_all(given)
  given
}

// The figure that's in the same place as `name`, or else 0.
internal spec fn listed(names: [Text], figures: [Int], name: Str) -> Int {
  at = names.find_where(each => each == name) else return 0
  figures.get(at) else 0
}

// A net or a charge under one schedule. Its `path` is its rate, its kind and its row.
type Part { path: [Int; 3], component: Component }

// Returns how many of `units` each part gives back. They're split among the rates, then among each
// rate's kinds, and only then among schedules, so that many small errors can't add up in one row of
// a summary. The parts are in the order of their paths, and agree on those before `level`.
fn split(parts: [Part], units: Int, level: Int = 0) -> List<Int> {
  require level <= 3
  claim result.size == parts.size and result.sum() == units
  claim terminates
  decreases 3 - level

  if parts.size == 1 { return [units] }

  groups = parts.chunks_by(part => part.path[level])
  before = groups.map(group => Component {
    whole: group.sum(part => part.component.whole),
    given: group.sum(part => part.component.given),
  })

  after = give_gross(before, units)
  var shares = List<Int>()
  for at, group in groups {
    invariant shares.size == groups[..at].sum(each => each.size)
    invariant shares.sum()
      == after[..at].sum(each => each.given) - before[..at].sum(each => each.given)

    // allow(deep-input): a path has three levels
    shares.extend(split(group, after[at].given - before[at].given, level + 1))
  }

  shares
}

// The same, where the part `at` is a negative cash difference. It gives back its share at `reached`
// of the `gross`, so far as the other charges of its name can make up the rest.
fn split_with_difference(
  take parts: List<Part>,
  at: Int,
  units: Int,
  reached: Int,
  gross: Int,
) -> List<Int> {
  claim result.size == old parts.size and result.sum() == units

  difference = replace(edit parts[at].component, Component { whole: 0, given: 0 })
  due = max(part_of(difference.whole, reached, gross) - difference.given, 0)
  offset = due.clamp(-units, parts.sum(part => part.component.whole - part.component.given) - units)
  var shares = split(parts, units + offset)
  shares[at] -= offset
  shares
}

// Gives each subtotal's schedule a new net and a new row of charges.
fn refilled(subtotals: [Subtotal], nets: [Int], charges: [List<Int>]) -> List<Subtotal>
    fails Problem {
  require nets.size == subtotals.size, charges.size == subtotals.size
  claim if succeeds {
    result.sum(each => each.net) == nets.sum()
      and result.sum(each => each.gross) == nets.sum() + charges.sum(row => row.sum())
  }

  claim if succeeds {
    every name: Text, rate: Int? {
      result.sum(each => each.charge_at(name, rate))
        == charge_in_rows(subtotals, charges, subtotals.size, name, rate)
    }
  }

  var shares = List<Subtotal>()
  for at, subtotal in subtotals {
    invariant shares.sum(each => each.net) == nets[..at].sum()
    invariant shares.sum(each => each.gross)
      == nets[..at].sum() + charges[..at].sum(row => row.sum())
    invariant every name: Text, rate: Int? {
      shares.sum(each => each.charge_at(name, rate))
        == charge_in_rows(subtotals, charges, at, name, rate)
    }

    shares.push(Subtotal.new(subtotal.schedule, :net, nets[at], charges[at]))
  }

  shares
}

// Lays out a share for each cell as a row of charges for each subtotal.
fn rows_of(subtotals: [Subtotal], cells: [Cell], shares: [Int]) -> List<List<Int>> {
  proved require shares.size == cells.size and every cell in cells { cell.is_in(subtotals) }
  claim result.size == subtotals.size and result.sum(row => row.sum()) == shares.sum()
  claim every name: Text, rate: Int? {
    charge_in_rows(subtotals, result, subtotals.size, name, rate)
      == shares_named(cells, shares, cells.size, name, rate)
  }

  var rows = subtotals.map(subtotal => List.filled(subtotal.charges.size, 0))
  for at, cell in cells {
    invariant every name: Text, rate: Int? {
      charge_in_rows(subtotals, rows, subtotals.size, name, rate)
        == shares_named(cells, shares, at, name, rate)
    }

    spec before = rows
    rows[cell.row][cell.column] += shares[at]
    prove every name: Text, rate: Int? {
      charge_in_rows(subtotals, rows, subtotals.size, name, rate)
        == charge_in_rows(subtotals, before, subtotals.size, name, rate)
          + (if cell.is_of(name, rate) { shares[at] } else { 0 })
    } by {
      one_cell_changes(subtotals, before, rows, cell, shares[at], name, rate)
    }
  }

  rows
}

// Numbers the schedules, so that those with the same percentages are of one kind. Their components
// count toward the same bases. A cash difference's kind comes first, apart from other flat charges.
fn kinds_of(subtotals: [Subtotal]) -> List<Int> {
  claim result.size == subtotals.size

  if subtotals.size == 1 { return [0] }

  var seen = Map<List<Charge>, Int>(), kinds = List<Int>()
  for subtotal in subtotals {
    percentages = subtotal.schedule.charges.filter(charge => charge.rule is :percent(_))
    next = seen.size
    kinds.push(
      if is_cash_schedule(subtotal.schedule) { -1 } else { seen.get_or_insert(percentages, next) }
    )
  }

  kinds
}

// The net of one subtotal.
type Net { kind: Int, row: Int, units: Int }

// They're in order of kind.
fn nets_of(subtotals: [Subtotal], kinds: [Int]) -> List<Net> {
  claim result.size == subtotals.size
  claim result.sum(each => each.units) == subtotals.sum(each => each.net)

  var nets =
    List.filled_by(subtotals.size, row => Net { kind: kinds[row], row, units: subtotals[row].net })
  nets.sort_by(each => each.kind)
  nets
}

// Puts a share for each net back in the subtotals' order.
fn by_row(nets: [Net], shares: [Int]) -> List<Int> {
  proved require shares.size == nets.size
  claim result.size == nets.size and result.sum() == shares.sum()

  var rows = List.filled(nets.size, 0)
  for at, each in nets { rows[each.row] += shares[at] }
  rows
}

// One charge of one subtotal.
type Cell { name: Str, rate: Int, kind: Int, row: Int, column: Int, units: Int }

// They're in order of name, rate and kind.
fn cells_of(subtotals: [Subtotal], kinds: [Int]) -> List<Cell> {
  claim are_in_order(result)
  claim result.sum(cell => cell.units)
    == subtotals.sum(each => each.gross) - subtotals.sum(each => each.net)
  claim every name: Text, rate: Int? {
    units_named(result, name, rate) == subtotals.sum(each => each.charge_at(name, rate))
  }

  claim every cell in result { cell.is_in(subtotals) }

  var cells = List<Cell>()
  for row, subtotal in subtotals {
    spec before = cells.sum(cell => cell.units)
    for column, units in subtotal.charges {
      invariant cells.sum(cell => cell.units) == before + subtotal.charges[..column].sum()
      invariant every name: Text, rate: Int? {
        units_named(cells, name, rate)
          == subtotals[..row].sum(each => each.charge_at(name, rate))
            + (if subtotal.schedule.has_rate(name, rate) {
              subtotal.charge_among(column, name)
            } else {
              0
            })
      }

      charge = subtotal.schedule.charges[column]
      rate = charge.rate_units()
      cells.push(Cell { name: charge.name, rate, kind: kinds[row], row, column, units })
    }
  }

  cells.sort_by(cell => (cell.name, cell.rate, cell.kind))
  cells
}
