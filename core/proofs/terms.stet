// The terms that claims about amounts are written in.

part of amount

// What `charge` returns, for use in claims.
pub spec fn Amount.charged(self, name: Str) -> Int { @subtotals.sum(each => each.charge(name)) }

// The part of that total which is at one rate, as in a row of the summary. The rate is in the units
// of a Percent, and is -1 for a flat charge.
pub spec fn Amount.charged_at(self, name: Str, rate: Int) -> Int {
  @subtotals.sum(each => each.charge_at(name, :only(rate)))
}

// Lets one claim cover the net, the gross and each charge.
pub type Measure = net | gross | charge(Text)

pub spec fn Amount.measured(self, measure: Measure) -> Int {
  match measure {
    :net => @net
    :gross => @gross
    :charge(name) => @charged(name)
  }
}

// Checks a charge as an invoice's reader would, from the figures on it.
pub spec fn has_as_defined(amount: Amount, charge: Charge) -> Bool {
  units = amount.charged(charge.name)
  match charge.rule {
    :flat(flat) => units == if amount.net < 0 { -flat } else { flat }
    :percent(percentage) => {
      base = match percentage.on {
        :net => amount.net
        :net_and(names) => amount.net + names.sum(name => amount.charged(name))
        :charges(names) => names.sum(name => amount.charged(name))
      }

      is_percent_of(units, base, percentage.rate, percentage.rounding)
    }
  }
}

pub spec fn add_up(a: Amount, b: Amount, total: Amount) -> Bool {
  a.net + b.net == total.net
    and a.gross + b.gross == total.gross
    and every name: Text { a.charged(name) + b.charged(name) == total.charged(name) }
}

// Each component of `share` is less than a minor unit from that fraction of `amount`'s.
pub spec fn is_share(share: Amount, amount: Amount, numerator: Int, denominator: Int) -> Bool {
  (share.net * denominator - amount.net * numerator).abs() < denominator
    and (share.gross * denominator - amount.gross * numerator).abs() < denominator
    and every name: Text {
      (share.charged(name) * denominator - amount.charged(name) * numerator).abs() < denominator
    }
}

// Each component of `part` is between zero and that of `whole`.
pub spec fn is_part_of(part: Amount, whole: Amount) -> Bool {
  is_within(part.net, whole.net)
    and is_within(part.gross, whole.gross)
    and every name: Text { is_within(part.charged(name), whole.charged(name)) }
}

pub spec fn is_within(units: Int, limit: Int) -> Bool { min(limit, 0) <= units <= max(limit, 0) }

pub spec fn is_canceled(amount: Amount) -> Bool {
  amount.net == 0 and amount.gross == 0 and every name: Text { amount.charged(name) == 0 }
}

pub spec fn costs_no_more(after: Amount, before: Amount) -> Bool {
  0 <= after.figure(before.fixed) <= before.figure(before.fixed)
    and after.net <= before.net
    and after.gross <= before.gross
    and every name: Text { after.charged(name) <= before.charged(name) }
}

// Under each schedule, a net or a charge that was zero or more still is.
pub spec fn makes_nothing_negative(after: Amount, before: Amount) -> Bool {
  discount.none_turn_negative(after.subtotals, before.subtotals)
}

pub spec fn credits_no_more(after: Amount, before: Amount) -> Bool {
  after.figure(before.fixed) <= 0
    and after.net >= before.net
    and after.gross >= before.gross
    and every name: Text { after.charged(name) >= before.charged(name) }
}
