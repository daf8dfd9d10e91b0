// Why each charge's share is less than a minor unit from the exact one, however many schedules have
// that charge.

part of scaling

// The total of one charge in the first `count` rows, which are laid out as the subtotals are.
spec fn charge_in_rows(subtotals: [Subtotal], rows: [List<Int>], count: Int, name: Str) -> Int {
  range_list(0, count).sum(row => charge_in_row(subtotals, rows, row, name))
}

spec fn charge_in_row(subtotals: [Subtotal], rows: [List<Int>], row: Int, name: Str) -> Int {
  subtotal = subtotals.get(row) else return 0
  charges = rows.get(row) else return 0
  column = subtotal.schedule.position(name) else return 0
  charges.get(column) else 0
}

spec fn Cell.is_in(self, subtotals: [Subtotal]) -> Bool {
  0 <= @row < subtotals.size
    and 0 <= @column < subtotals[@row].schedule.charges.size
    and subtotals[@row].schedule.charges[@column].name == @name
}

spec fn units_named(cells: [Cell], name: Str) -> Int {
  cells.sum(cell => if cell.name == name { cell.units } else { 0 })
}

spec fn units_before(cells: [Cell], name: Str) -> Int {
  cells.sum(cell => if cell.name < name { cell.units } else { 0 })
}

// The total of one charge's shares, among those of the first `count` cells.
spec fn shares_named(cells: [Cell], shares: [Int], count: Int, name: Str) -> Int {
  if count <= 0 or count > cells.size or count > shares.size { return 0 }

  last = if cells[count - 1].name == name { shares[count - 1] } else { 0 }
  shares_named(cells, shares, count - 1, name) + last
}

spec fn are_in_order(cells: [Cell]) -> Bool {
  every at in 0..cells.size {
    every earlier in 0..at { cells[earlier].name <= cells[at].name }
  }
}

spec fn are_steps(shares: [Int], ratio: Ratio, cells: [Cell], start: Int) -> Bool {
  shares.size == cells.size and every at in 0..cells.size {
    shares[at]
      == ratio.rounded(start + cells[..at + 1].sum(cell => cell.units))
        - ratio.rounded(start + cells[..at].sum(cell => cell.units))
  }
}

proof fn name_is_rounded_once(ratio: Ratio, cells: [Cell], shares: [Int], start: Int, name: Str) {
  require are_in_order(cells), are_steps(shares, ratio, cells, start)
  claim ratio.is_near(shares_named(cells, shares, cells.size, name), units_named(cells, name))

  steps_join_up(ratio, cells, shares, start, cells.size, name)
  step_is_near(ratio, start + units_before(cells, name), units_named(cells, name))
}

// The cells of one name are next to each other, so their steps make one step of the running total.
proof fn steps_join_up(
  ratio: Ratio,
  cells: [Cell],
  shares: [Int],
  start: Int,
  count: Int,
  name: Str,
) {
  require are_in_order(cells), are_steps(shares, ratio, cells, start), 0 <= count <= cells.size

  spec from = start + units_before(cells[..count], name)
  claim shares_named(cells, shares, count, name)
    == ratio.rounded(from + units_named(cells[..count], name)) - ratio.rounded(from)

  if count > 0 {
    steps_join_up(ratio, cells, shares, start, count - 1, name)
    earlier = cells[..count - 1]
    if cells[count - 1].name < name { none_is_named(earlier, name) }
    if cells[count - 1].name == name { none_is_after(earlier, name) }
  }
}

proof fn none_is_named(cells: [Cell], name: Str) {
  require every cell in cells { cell.name < name }
  claim units_named(cells, name) == 0
}

proof fn none_is_after(cells: [Cell], name: Str) {
  require every cell in cells { cell.name <= name }
  claim units_before(cells, name) + units_named(cells, name) == cells.sum(cell => cell.units)
}

// Both ends of a step are rounded the same way, so their errors can't differ by a whole unit.
proof fn step_is_near(ratio: Ratio, from: Int, units: Int) {
  claim ratio.is_near(ratio.rounded(from + units) - ratio.rounded(from), units)
}

proof fn one_cell_changes(
  subtotals: [Subtotal],
  before: [List<Int>],
  after: [List<Int>],
  cell: Cell,
  share: Int,
  name: Str,
) {
  require cell.is_in(subtotals), before.size == subtotals.size, after.size == before.size
  require cell.column < before[cell.row].size
  require every row in 0..before.size { row == cell.row or after[row] == before[row] }
  require after[cell.row]
    == before[cell.row].with_item_at(cell.column, before[cell.row][cell.column] + share)
  claim charge_in_rows(subtotals, after, subtotals.size, name)
    == charge_in_rows(subtotals, before, subtotals.size, name)
      + (if cell.name == name { share } else { 0 })

  sum_differs_at(
    range_list(0, subtotals.size),
    cell.row,
    row => charge_in_row(subtotals, after, row, name),
    row => charge_in_row(subtotals, before, row, name),
  )
}

// Cells of one name add their shares to that name alone.
proof fn group_is_added(
  cells: [Cell],
  shares: [Int],
  group: [Cell],
  added: [Int],
  count: Int,
  name: Str,
  other: Str,
) {
  require shares.size == cells.size, added.size == group.size, 0 <= count <= group.size
  require every cell in group { cell.name == name }
  claim shares_named(cells + group, shares + added, cells.size + count, other)
    == shares_named(cells, shares, cells.size, other)
      + (if other == name { added[..count].sum() } else { 0 })

  if count > 0 {
    group_is_added(cells, shares, group, added, count - 1, name, other)
  }
}
