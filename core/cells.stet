// Lists the components of several subtotals in the order in which they're rounded, and adds a share
// of each back to its subtotal. That order keeps together what one row of a summary adds up.

part proofs/cells

import ./cash { is_cash_schedule }
import ./charge { Charge, no_rate }
import ./problem { Problem }
import ./schedule { Rates }
import ./subtotal { Place, Subtotal }

// The net or a charge under one schedule. `owner` is the position of its subtotal. A net has an
// empty name and `no_rate`.
internal data Cell { name: Str, rate: Int, kind: Kind, owner: Int, place: Place, units: Int }

// Schedules with the same percentages are of one kind, as their components count toward the same
// bases. Kinds are numbered as they're met, after the one that's kept for cash differences.
internal type Kind = Int

const cash_kind: Kind = 0

// Returns the nets in order of kind, and the charges in order of name, rate and kind.
internal fn cells_of(subtotals: [Subtotal]) -> (List<Cell>, List<Cell>) {
  kinds = kinds_of(subtotals)
  (nets_of(subtotals, kinds), charges_of(subtotals, kinds))
}

fn kinds_of(subtotals: [Subtotal]) -> List<Kind> {
  claim result.size == subtotals.size

  // There's nothing to tell a lone schedule from.
  if subtotals.size == 1 { return [cash_kind + 1] }

  var seen = Map<List<Charge>, Kind>(), kinds = List<Kind>()
  for subtotal in subtotals {
    if is_cash_schedule(subtotal.schedule) {
      kinds.push(cash_kind)
    } else {
      percentages = subtotal.schedule.charges.filter(charge => charge.rule is :percent(_))
      next = cash_kind + 1 + seen.size
      kinds.push(seen.get_or_insert(percentages, next))
    }
  }

  kinds
}

fn nets_of(subtotals: [Subtotal], kinds: [Kind]) -> List<Cell> {
  claim result.size == subtotals.size and are_nets_of(result, subtotals)
  claim result.sum(cell => cell.units) == subtotals.sum(each => each.net)

  var owners = List.filled_by(subtotals.size, at => at)
  owners.sort_by_int(owner => kinds[owner])
  owners.map(owner => {
    Cell {
      name: "",
      rate: no_rate,
      kind: kinds[owner],
      owner,
      place: :net,
      units: subtotals[owner].net,
    }
  })
}

fn charges_of(subtotals: [Subtotal], kinds: [Kind]) -> List<Cell> {
  claim are_in_order(result) and are_charges_of(result, subtotals)
  claim result.sum(cell => cell.units)
    == subtotals.sum(each => each.gross) - subtotals.sum(each => each.net)
  claim every name: Text, rates: Rates {
    units_named(result, name, rates) == subtotals.sum(each => each.charge_at(name, rates))
  }

  var cells = List<Cell>()
  cells.reserve(subtotals.sum(each => each.charges.size))
  for owner, subtotal in subtotals {
    spec before = cells.sum(cell => cell.units)
    for at, units in subtotal.charges {
      invariant cells.sum(cell => cell.units) == before + subtotal.charges[..at].sum()
      invariant every name: Text, rates: Rates {
        units_named(cells, name, rates)
          == subtotals[..owner].sum(each => each.charge_at(name, rates))
            + (if subtotal.schedule.has_rate(name, rates) {
              subtotal.charge_among(at, name)
            } else {
              0
            })
      }

      charge = subtotal.schedule.charges[at]
      rate = charge.rate_units()
      cells.push(Cell {
        name: charge.name,
        rate,
        kind: kinds[owner],
        owner,
        place: :charge(at),
        units,
      })
    }
  }

  cells.sort_by(cell => (cell.name, cell.rate, cell.kind))
  cells
}

// Returns subtotals with the same schedules and nothing in them, for `add_shares` to fill.
internal fn emptied(subtotals: [Subtotal]) -> List<Subtotal> fails Problem {
  claim if succeeds { have_same_schedules(result, subtotals) }
  claim if succeeds {
    result.sum(each => each.net) == 0
      and result.sum(each => each.gross) == 0
      and every name: Text, rates: Rates { result.sum(each => each.charge_at(name, rates)) == 0 }
  }

  subtotals.map(each => Subtotal.new(each.schedule, :net, 0, List.filled(each.charges.size, 0)))
}

// Adds each share to the component that its cell stands for.
internal fn add_shares(edit subtotals: List<Subtotal>, cells: [Cell], shares: [Int]) fails Problem {
  proved require shares.size == cells.size
  proved require are_nets_of(cells, subtotals) or are_charges_of(cells, subtotals)
  claim if succeeds {
    have_shares_added(subtotals, old subtotals, cells, shares, cells.size)
  }

  for done, cell in cells {
    invariant have_shares_added(subtotals, old subtotals, cells, shares, done)

    subtotals[cell.owner].add_at(cell.place, shares[done])
  }
}
