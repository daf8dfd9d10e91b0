// What one return or refund gave back.

import ./amount { Amount }
import ./problem { Problem }
import ./subtotal { Figure }

// `items` counts those that came back, so it's 0 for a refund. `reversal` is negative.
pub data CreditLine { label: Text, items: Int, reversal: Amount }

internal fn CreditLine.is_empty(self) -> Bool { @items == 0 and @reversal.is_zero() }

pub type CreditNote {
  // The lines that had items or money come back, in the order's sequence.
  pub readonly lines: List<CreditLine>,
  pub readonly total: Amount,
}

pub CreditNote is Equal

internal fn CreditNote.new(fixed: Figure, take lines: List<CreditLine>) -> CreditNote
    fails Problem {
  CreditNote { total: Amount.sum(fixed, lines.map(line => line.reversal)), lines }
}
