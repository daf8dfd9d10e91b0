// Why each charge's share is less than a minor unit from the exact one, however many schedules have
// that charge. Each term here is about a charge's `name` and `rate`, where none is any rate.

part of scaling

// The total of one charge in the first `count` rows, which are laid out as the subtotals are.
spec fn charge_in_rows(
  subtotals: [Subtotal],
  rows: [List<Int>],
  count: Int,
  name: Str,
  rate: Int?,
) -> Int {
  range_list(0, count).sum(row => charge_in_row(subtotals, rows, row, name, rate))
}

spec fn charge_in_row(
  subtotals: [Subtotal],
  rows: [List<Int>],
  row: Int,
  name: Str,
  rate: Int?,
) -> Int {
  subtotal = subtotals.get(row) else return 0
  charges = rows.get(row) else return 0
  column = subtotal.schedule.position(name) else return 0
  if subtotal.schedule.has_rate(name, rate) { charges.get(column) else 0 } else { 0 }
}

spec fn Cell.is_in(self, subtotals: [Subtotal]) -> Bool {
  0 <= @row < subtotals.size
    and 0 <= @column < subtotals[@row].schedule.charges.size
    and subtotals[@row].schedule.charges[@column].name == @name
    and subtotals[@row].schedule.charges[@column].rate_units() == @rate
}

spec fn Cell.is_of(self, name: Str, rate: Int?) -> Bool {
  @name == name and (rate else @rate) == @rate
}

spec fn Cell.is_before(self, name: Str, rate: Int?) -> Bool {
  @name < name or (@name == name and @rate < (rate else @rate))
}

spec fn units_named(cells: [Cell], name: Str, rate: Int?) -> Int {
  cells.sum(cell => if cell.is_of(name, rate) { cell.units } else { 0 })
}

spec fn units_before(cells: [Cell], name: Str, rate: Int?) -> Int {
  cells.sum(cell => if cell.is_before(name, rate) { cell.units } else { 0 })
}

// The total of one charge's shares, among those of the first `count` cells.
spec fn shares_named(cells: [Cell], shares: [Int], count: Int, name: Str, rate: Int?) -> Int {
  if count <= 0 or count > cells.size or count > shares.size { return 0 }

  last = if cells[count - 1].is_of(name, rate) { shares[count - 1] } else { 0 }
  shares_named(cells, shares, count - 1, name, rate) + last
}

spec fn are_in_order(cells: [Cell]) -> Bool {
  every at in 0..cells.size {
    every earlier in 0..at {
      not cells[at].is_before(cells[earlier].name, cells[earlier].rate)
    }
  }
}

spec fn are_steps(shares: [Int], ratio: Ratio, cells: [Cell], start: Int) -> Bool {
  shares.size == cells.size and every at in 0..cells.size {
    shares[at]
      == ratio.rounded(start + cells[..at + 1].sum(cell => cell.units))
        - ratio.rounded(start + cells[..at].sum(cell => cell.units))
  }
}

proof fn any_rate_is_all(subtotals: [Subtotal]) {
  claim every name: Text {
    subtotals.sum(each => each.charge(name)) == subtotals.sum(each => each.charge_at(name, none))
  }
}

proof fn name_is_rounded_once(
  ratio: Ratio,
  cells: [Cell],
  shares: [Int],
  start: Int,
  name: Str,
  rate: Int?,
) {
  require are_in_order(cells), are_steps(shares, ratio, cells, start)
  claim ratio.is_near(
    shares_named(cells, shares, cells.size, name, rate),
    units_named(cells, name, rate),
  )

  steps_join_up(ratio, cells, shares, start, cells.size, name, rate)
  step_is_near(ratio, start + units_before(cells, name, rate), units_named(cells, name, rate))
}

// The cells of one name and rate are next to each other, so their steps make one step of the
// running total.
proof fn steps_join_up(
  ratio: Ratio,
  cells: [Cell],
  shares: [Int],
  start: Int,
  count: Int,
  name: Str,
  rate: Int?,
) {
  require are_in_order(cells), are_steps(shares, ratio, cells, start), 0 <= count <= cells.size

  spec from = start + units_before(cells[..count], name, rate)
  claim shares_named(cells, shares, count, name, rate)
    == ratio.rounded(from + units_named(cells[..count], name, rate)) - ratio.rounded(from)

  if count > 0 {
    steps_join_up(ratio, cells, shares, start, count - 1, name, rate)
    earlier = cells[..count - 1]
    if cells[count - 1].is_before(name, rate) { none_is_named(earlier, name, rate) }
    if cells[count - 1].is_of(name, rate) { none_is_after(earlier, name, rate) }
  }
}

proof fn none_is_named(cells: [Cell], name: Str, rate: Int?) {
  require every cell in cells { cell.is_before(name, rate) }
  claim units_named(cells, name, rate) == 0
}

proof fn none_is_after(cells: [Cell], name: Str, rate: Int?) {
  require every cell in cells { cell.is_before(name, rate) or cell.is_of(name, rate) }
  claim units_before(cells, name, rate) + units_named(cells, name, rate)
    == cells.sum(cell => cell.units)
}

// Both ends of a step are rounded the same way, so their errors can't differ by a whole unit.
proof fn step_is_near(ratio: Ratio, from: Int, units: Int) {
  claim ratio.is_near(ratio.rounded(from + units) - ratio.rounded(from), units)
}

proof fn one_cell_changes(
  subtotals: [Subtotal],
  before: [List<Int>],
  after: [List<Int>],
  cell: Cell,
  share: Int,
  name: Str,
  rate: Int?,
) {
  require cell.is_in(subtotals), before.size == subtotals.size, after.size == before.size
  require cell.column < before[cell.row].size
  require every row in 0..before.size { row == cell.row or after[row] == before[row] }
  require after[cell.row]
    == before[cell.row].with_item_at(cell.column, before[cell.row][cell.column] + share)
  claim charge_in_rows(subtotals, after, subtotals.size, name, rate)
    == charge_in_rows(subtotals, before, subtotals.size, name, rate)
      + (if cell.is_of(name, rate) { share } else { 0 })

  sum_differs_at(
    range_list(0, subtotals.size),
    cell.row,
    row => charge_in_row(subtotals, after, row, name, rate),
    row => charge_in_row(subtotals, before, row, name, rate),
  )
}

// Cells of one name add their shares to that name alone.
proof fn group_is_added(
  cells: [Cell],
  shares: [Int],
  group: [Cell],
  added: [Int],
  count: Int,
  name: Str,
  other: Str,
) {
  require shares.size == cells.size, added.size == group.size, 0 <= count <= group.size
  require every cell in group { cell.name == name }
  claim shares_named(cells + group, shares + added, cells.size + count, other, none)
    == shares_named(cells, shares, cells.size, other, none)
      + (if other == name { added[..count].sum() } else { 0 })

  if count > 0 {
    group_is_added(cells, shares, group, added, count - 1, name, other)
  }
}
