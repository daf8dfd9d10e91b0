// Terms for the claims about cells.

part of cells

internal spec fn are_nets_of(cells: [Cell], subtotals: [Subtotal]) -> Bool {
  every cell in cells { 0 <= cell.owner < subtotals.size and cell.place is :net }
}

internal spec fn are_charges_of(cells: [Cell], subtotals: [Subtotal]) -> Bool {
  every cell in cells { cell.is_charge_of(subtotals) }
}

internal spec fn Cell.is_charge_of(self, subtotals: [Subtotal]) -> Bool {
  0 <= @owner < subtotals.size
    and @place is :charge(at)
    and 0 <= at < subtotals[@owner].schedule.charges.size
    and subtotals[@owner].schedule.charges[at].name == @name
    and subtotals[@owner].schedule.charges[at].rate_units() == @rate
}

internal spec fn Cell.is_of(self, name: Str, rates: Rates) -> Bool {
  @name == name and (if rates is :only(rate) { @rate == rate })
}

internal spec fn Cell.is_before(self, name: Str, rates: Rates) -> Bool {
  @name < name or (@name == name and rates is :only(rate) and @rate < rate)
}

internal spec fn are_in_order(cells: [Cell]) -> Bool {
  every at in 0..cells.size {
    every earlier in 0..at {
      not cells[at].is_before(cells[earlier].name, :only(cells[earlier].rate))
    }
  }
}

internal spec fn units_named(cells: [Cell], name: Str, rates: Rates) -> Int {
  cells.sum(cell => if cell.is_of(name, rates) { cell.units } else { 0 })
}

// The total of one charge's shares, among those of the first `count` cells.
internal spec fn shares_named(
  cells: [Cell],
  shares: [Int],
  count: Int,
  name: Str,
  rates: Rates,
) -> Int {
  if count <= 0 or count > cells.size or count > shares.size { return 0 }

  last = if cells[count - 1].is_of(name, rates) { shares[count - 1] } else { 0 }
  shares_named(cells, shares, count - 1, name, rates) + last
}

internal spec fn have_same_schedules(after: [Subtotal], before: [Subtotal]) -> Bool {
  after.size == before.size and every at, each in before { after[at].schedule == each.schedule }
}

// The totals have moved by the shares of the first `count` cells, which are all nets or all
// charges.
internal spec fn have_shares_added(
  after: [Subtotal],
  before: [Subtotal],
  cells: [Cell],
  shares: [Int],
  count: Int,
) -> Bool {
  if not 0 <= count <= shares.size { return false }

  added = shares[..count].sum()
  are_nets = cells.first() is some(first) and first.place is :net
  have_same_schedules(after, before)
    and after.sum(each => each.gross) == before.sum(each => each.gross) + added
    and after.sum(each => each.net)
      == before.sum(each => each.net) + (if are_nets { added } else { 0 })
    and every name: Text, rates: Rates {
      after.sum(each => each.charge_at(name, rates))
        == before.sum(each => each.charge_at(name, rates))
          + (if are_nets { 0 } else { shares_named(cells, shares, count, name, rates) })
    }
}

internal proof fn all_rates_make_the_total(subtotals: [Subtotal]) {
  claim every name: Text {
    subtotals.sum(each => each.charge(name))
      == subtotals.sum(each => each.charge_at(name, :all_rates))
  }
}
