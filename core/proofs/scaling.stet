// Why each charge's share is less than a minor unit from the exact one, however many schedules have
// that charge.

part of scaling

spec fn units_before(cells: [Cell], name: Str, rates: Rates) -> Int {
  cells.sum(cell => if cell.is_before(name, rates) { cell.units } else { 0 })
}

spec fn are_steps(shares: [Int], ratio: Ratio, cells: [Cell], start: Int) -> Bool {
  shares.size == cells.size and every at in 0..cells.size {
    shares[at]
      == ratio.rounded(start + cells[..at + 1].sum(cell => cell.units))
        - ratio.rounded(start + cells[..at].sum(cell => cell.units))
  }
}

proof fn name_is_rounded_once(
  ratio: Ratio,
  cells: [Cell],
  shares: [Int],
  start: Int,
  name: Str,
  rates: Rates,
) {
  require are_in_order(cells), are_steps(shares, ratio, cells, start)
  claim ratio.is_near(
    shares_named(cells, shares, cells.size, name, rates),
    units_named(cells, name, rates),
  )

  steps_join_up(ratio, cells, shares, start, cells.size, name, rates)
  step_is_near(ratio, start + units_before(cells, name, rates), units_named(cells, name, rates))
}

// The cells of one name and rate are next to each other, so their steps make one step of the
// running total.
proof fn steps_join_up(
  ratio: Ratio,
  cells: [Cell],
  shares: [Int],
  start: Int,
  count: Int,
  name: Str,
  rates: Rates,
) {
  require are_in_order(cells), are_steps(shares, ratio, cells, start), 0 <= count <= cells.size

  spec from = start + units_before(cells[..count], name, rates)
  claim shares_named(cells, shares, count, name, rates)
    == ratio.rounded(from + units_named(cells[..count], name, rates)) - ratio.rounded(from)

  if count > 0 {
    steps_join_up(ratio, cells, shares, start, count - 1, name, rates)
    earlier = cells[..count - 1]
    if cells[count - 1].is_before(name, rates) { none_is_named(earlier, name, rates) }
    if cells[count - 1].is_of(name, rates) { none_is_after(earlier, name, rates) }
  }
}

proof fn none_is_named(cells: [Cell], name: Str, rates: Rates) {
  require every cell in cells { cell.is_before(name, rates) }
  claim units_named(cells, name, rates) == 0
}

proof fn none_is_after(cells: [Cell], name: Str, rates: Rates) {
  require every cell in cells { cell.is_before(name, rates) or cell.is_of(name, rates) }
  claim units_before(cells, name, rates) + units_named(cells, name, rates)
    == cells.sum(cell => cell.units)
}

// Both ends of a step are rounded the same way, so their errors can't differ by a whole unit.
proof fn step_is_near(ratio: Ratio, from: Int, units: Int) {
  claim ratio.is_near(ratio.rounded(from + units) - ratio.rounded(from), units)
}
