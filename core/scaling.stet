// Multiplies an amount's components, so that they still add up.

import ./problem { Problem }
import ./subtotal { Subtotal, narrow }

// Every tie goes the same way. If each went away from zero, a component whose running total crosses
// zero could end up a whole unit from its share.
internal data Ratio { numerator: Int, denominator: Int, ties_go_up: Bool } where denominator > 0

// `units` times the ratio, to the nearest whole number.
internal spec fn Ratio.nearest(self, units: Int) -> Int {
  doubled = 2 * units * @numerator
  if @ties_go_up {
    (doubled + @denominator).floor_div(2 * @denominator)
  } else {
    -(@denominator - doubled).floor_div(2 * @denominator)
  }
}

// Multiplies by a whole number, which needs no rounding.
internal fn multiplied(subtotals: [Subtotal], count: Int) -> List<Subtotal> fails Problem {
  claim if succeeds { are_multiples(result, subtotals, count) }

  var products = List<Subtotal>()
  for done, subtotal in subtotals {
    invariant are_multiples(products, subtotals[..done], count)

    products.push(subtotal.times(count))
  }

  products
}

internal spec fn are_multiples(products: [Subtotal], subtotals: [Subtotal], factor: Int) -> Bool {
  products.sum(each => each.net) == factor * subtotals.sum(each => each.net)
    and products.sum(each => each.gross) == factor * subtotals.sum(each => each.gross)
    and every name: Text {
      products.sum(each => each.charge(name)) == factor * subtotals.sum(each => each.charge(name))
    }
}

// Rounds running totals and not the components themselves, so rounding errors don't build up. The
// total runs through all the nets and then all the charges. It therefore stops at both the net and
// the gross, and each of those is rounded just once.
internal fn scaled(subtotals: [Subtotal], ratio: Ratio) -> List<Subtotal> fails Problem {
  claim if succeeds {
    result.sum(each => each.net) == ratio.nearest(subtotals.sum(each => each.net))
      and result.sum(each => each.gross) == ratio.nearest(subtotals.sum(each => each.gross))
  }

  nets = ratio.shares(subtotals.map(each => each.net), 0)
  charges = scaled_charges(subtotals, ratio)
  var shares = List<Subtotal>()
  for at, subtotal in subtotals {
    invariant shares.sum(each => each.net) == nets[..at].sum()
    invariant shares.sum(each => each.gross)
      == nets[..at].sum() + charges[..at].sum(row => row.sum())

    shares.push(Subtotal.new(subtotal.schedule, :net, nets[at], charges[at]))
  }

  shares
}

// Returns a row of charges for each subtotal. The running total takes those of one name together,
// so their sum is less than a minor unit from its exact share, however many schedules have it.
fn scaled_charges(subtotals: [Subtotal], ratio: Ratio) -> List<List<Int>> fails Problem {
  claim if succeeds {
    result.size == subtotals.size
      and result.sum(row => row.sum())
        == ratio.nearest(subtotals.sum(each => each.gross))
          - ratio.nearest(subtotals.sum(each => each.net))
  }

  var cells = cells_of(subtotals)
  cells.sort_by(cell => cell.name)
  shares = ratio.shares(cells.map(cell => cell.units), subtotals.sum(each => each.net))

  var rows = subtotals.map(subtotal => List.filled(subtotal.charges.size, 0))
  for at, cell in cells {
    invariant rows.size == subtotals.size and rows.sum(row => row.sum()) == shares[..at].sum()

    rows[cell.row][cell.column] += shares[at]
  }

  rows
}

// One charge of one subtotal.
type Cell { name: Str, row: Int, column: Int, units: Int }

fn cells_of(subtotals: [Subtotal]) -> List<Cell> {
  claim result.sum(cell => cell.units)
    == subtotals.sum(each => each.gross) - subtotals.sum(each => each.net)

  var cells = List<Cell>()
  for row, subtotal in subtotals {
    spec before = cells.sum(cell => cell.units)
    for column, units in subtotal.charges {
      invariant cells.sum(cell => cell.units) == before + subtotal.charges[..column].sum()

      cells.push(Cell { name: subtotal.schedule.charges[column].name, row, column, units })
    }
  }

  cells
}

// Scales components that follow a running total of `start`.
fn Ratio.shares(self, components: [Int], start: Int) -> List<Int> fails Problem {
  claim if succeeds { result.size == components.size }
  claim if succeeds {
    result.sum() == @nearest(start + components.sum()) - @nearest(start)
  }

  var shares = List<Int>(), total = start
  for done, units in components {
    invariant total == start + components[..done].sum()
    invariant shares.sum() == @nearest(total) - @nearest(start)

    shares.push(@share(units, total))
    total += units
  }

  shares
}

fn Ratio.share(self, units: Int, start: Int) -> Int fails Problem {
  claim if succeeds { result == @nearest(start + units) - @nearest(start) }

  // Part of a component is never more than all of it, nor of the opposite sign.
  claim if succeeds and 0 <= @numerator <= @denominator { min(units, 0) <= result <= max(units, 0) }

  narrow(@apply(start + units) - @apply(start))
}

fn Ratio.apply(self, units: Int) -> i128 {
  claim result == @nearest(units)

  half = if @ties_go_up { @denominator / 2 } else { (@denominator - 1) / 2 }
  (i128(units) * @numerator + half).floor_div(@denominator)
}
