// A running total of amounts. Adding to an Amount visits all of its schedules, which would make an
// order slow if many of its lines had their own.

import ./amount { Amount, Measure }
import ./schedule { Schedule }
import ./subtotal { Figure, Subtotal, merged }

// Its owner has to keep it within the limit on an amount.
internal type Tally { internal readonly gross: Int, subtotals: Map<Schedule, Subtotal> }
  claim every schedule, subtotal in @subtotals { subtotal.schedule == schedule }
  claim @gross == @subtotals.values().sum(each => each.gross)

pub Tally is Equal

internal spec fn Tally.measured(self, measure: Measure) -> Int {
  match measure {
    :net => @subtotals.values().sum(each => each.net)
    :gross => @gross
    :charge(name) => @charged(name)
  }
}

spec fn Tally.charged(self, name: Str) -> Int { @subtotals.values().sum(each => each.charge(name)) }

internal fn Tally.new() -> Tally {
  claim every measure: Measure { result.measured(measure) == 0 }

  Tally { gross: 0, subtotals: Map() }
}

internal fn Tally.add(edit self, amount: Amount) {
  claim every measure: Measure {
    @measured(measure) == (old self).measured(measure) + amount.measured(measure)
  }

  for done, subtotal in amount.subtotals {
    invariant @measured(:net)
      == (old self).measured(:net) + amount.subtotals[..done].sum(each => each.net)
    invariant @gross == old @gross + amount.subtotals[..done].sum(each => each.gross)
    invariant every name: Text {
      @charged(name)
        == (old self).charged(name) + amount.subtotals[..done].sum(each => each.charge(name))
    }

    @add_subtotal(subtotal)
  }
}

fn Tally.add_subtotal(edit self, subtotal: Subtotal) {
  claim @measured(:net) == (old self).measured(:net) + subtotal.net
  claim every name: Text {
    @charged(name) == (old self).charged(name) + subtotal.charge(name)
  }

  sum = match @subtotals.get(subtotal.schedule) {
    none => subtotal
    some(earlier) => earlier.plus(subtotal) catch _ { panic("a tally is kept within the limit") }
  }

  @subtotals[subtotal.schedule] = sum
  @gross += subtotal.gross
}

internal fn Tally.replace(edit self, before: Amount, after: Amount) {
  claim every measure: Measure {
    @measured(measure)
      == (old self).measured(measure) - before.measured(measure) + after.measured(measure)
  }

  if after == before { return }

  @add(before.negated())
  @add(after)
}

internal fn Tally.total(self, fixed: Figure) -> Amount {
  claim result.fixed == fixed
  claim every measure: Measure { result.measured(measure) == @measured(measure) }

  Amount.of(fixed, merged(@subtotals.values())) catch _ {
    panic("a tally is kept within the limit")
  }
}
