// What one return or refund gave back.

import json { Json }
import ./amount { Amount, Measure }
import ./problem { Problem }
import ./signs { has_nothing_negative }
import ./subtotal { Figure }

// `items` counts those that came back, so it's 0 for a refund. `reversal` is negative.
pub data CreditLine { label: Text, items: Int, reversal: Amount }

internal fn CreditLine.is_empty(self) -> Bool { @items == 0 and @reversal.is_zero() }

pub spec fn reversed_in(credits: [CreditLine], measure: Measure) -> Int {
  credits.sum(credit => credit.reversal.measured(measure))
}

pub type CreditNote {
  // The lines that had items or money come back, in the order's sequence.
  pub readonly lines: List<CreditLine>,
  pub readonly total: Amount,
}
  claim every measure: Measure { @total.measured(measure) == reversed_in(@lines, measure) }

pub CreditNote is Equal

internal fn CreditNote.new(fixed: Figure, take lines: List<CreditLine>) -> CreditNote
    fails Problem {
  CreditNote { total: Amount.sum(fixed, lines.map(line => line.reversal)), lines }
}

internal data SavedCreditNote is Json { lines: List<CreditLine>, total: Amount }

pub CreditNote is StandIn {
  fn stand_in(self) -> SavedCreditNote { SavedCreditNote { lines: @lines, total: @total } }

  rejection = "must have lines that one return or refund could give, and their total"

  fn from_stand_in(take saved: SavedCreditNote) -> CreditNote? {
    SavedCreditNote { lines, total } = take saved
    if not could_be_one_note(lines) { return none }
    note = CreditNote.new(total.fixed, lines) catch _ { return none }
    if note.total == total { note } else { none }
  }
}

fn could_be_one_note(lines: [CreditLine]) -> Bool {
  Set.of(lines.map(line => line.label)).size == lines.size
    and lines.all(line => not line.is_empty() and has_nothing_negative(line.reversal.negated()))
    and (lines.all(line => line.items > 0) or lines.all(line => line.items == 0))
}
