// Lists an amount's charges by name and rate, as an invoice does.

import ./charge { Base, Charge, Percent }
import ./subtotal { Subtotal }

// `base` is what the charge is levied on. A flat charge has neither a rate nor a base.
pub data SummaryRow { name: Text, rate: Percent?, base: Int?, charge: Int }

// A row prints as "VAT 5%: 184 on 3672", or as "Duty: 801".
pub SummaryRow is Shown {
  fn text(self) -> Text {
    (some(rate), some(base)) = (@rate, @base) else return "{@name}: {@charge}"
    "{@name} {rate.text().without_trailing_zeros()}%: {@charge} on {base}"
  }
}

// A row counts each component at most once, so its figures fit within the limit on an amount.
internal fn summarize(subtotals: [Subtotal]) -> List<SummaryRow> {
  var parts = subtotals.flat_map(each => List.filled_by(each.charges.size, at => row_for(each, at)))
  parts.sort_by(row => row.sort_key())
  rows = parts.chunks_by(row => row.sort_key()).map(alike => added_up(alike))
  rows.filter(row => row.charge != 0 or (row.base is some(base) and base != 0))
}

fn SummaryRow.sort_key(self) -> (Str, Bool, Percent) { (@name, @rate is not none, @rate else 0) }

fn row_for(subtotal: Subtotal, at: Int) -> SummaryRow {
  Charge { name, rule } = subtotal.schedule.charges[at]
  charge = subtotal.charges[at]
  match rule {
    :flat(_) => SummaryRow { name, rate: none, base: none, charge }
    :percent(percentage) => SummaryRow {
      name,
      rate: percentage.rate,
      base: base_in(subtotal, percentage.on),
      charge,
    }
  }
}

fn base_in(subtotal: Subtotal, base: Base) -> Int {
  net = if base is :charges(_) { 0 } else { subtotal.net }
  net + base.names().sum(name => subtotal.charge(name))
}

fn added_up(rows: [SummaryRow]) -> SummaryRow {
  bases = rows.filter_map(row => row.base)
  SummaryRow {
    ..rows[0],
    base: if bases.is_empty() { none } else { bases.sum() },
    charge: rows.sum(row => row.charge),
  }
}
