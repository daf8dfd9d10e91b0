// A running total of amounts. Adding to an Amount visits all of its schedules, which would make an
// order slow if many of its lines had their own.

import ./amount { Amount }
import ./schedule { Schedule }
import ./subtotal { Figure, Subtotal, merged }

// Its owner has to keep it within the limit on an amount.
internal type Tally { internal readonly gross: Int, subtotals: Map<Schedule, Subtotal> }

pub Tally is Equal

internal fn Tally.new() -> Tally { Tally { gross: 0, subtotals: Map() } }

internal fn Tally.add(edit self, amount: Amount) {
  for subtotal in amount.subtotals { @add_subtotal(subtotal) }
}

fn Tally.add_subtotal(edit self, subtotal: Subtotal) {
  sum = match @subtotals.get(subtotal.schedule) {
    none => subtotal
    some(earlier) => earlier.plus(subtotal) catch _ { panic("a tally is kept within the limit") }
  }

  @subtotals[subtotal.schedule] = sum
  @gross += subtotal.gross
}

internal fn Tally.replace(edit self, before: Amount, after: Amount) {
  if after == before { return }

  @add(before.negated())
  @add(after)
}

internal fn Tally.total(self, fixed: Figure) -> Amount {
  Amount.of(fixed, merged(@subtotals.values())) catch _ {
    panic("a tally is kept within the limit")
  }
}
