// Schedules and amounts for the other tests. Their rates are made up.

import netgross {
  Amount, Balance, Base, Charge, Figure, Order, OrderError, Percent, Percentage, Schedule,
}

pub fn vat(rate: Percent, rounding: Round = :half_up) -> Schedule {
  Schedule.new([Charge.percent("VAT", rate, rounding: rounding)])
}

// A flat charge that's taxed.
pub fn with_duty(duty: Int) -> Schedule {
  Schedule.new([Charge.flat("Duty", duty), Charge.percent("VAT", 20, on: :net_and(["Duty"]))])
}

pub fn wine() -> Schedule { with_duty(267) }

// A tax on a taxed price, and a surcharge on that tax alone.
pub fn stacked() -> Schedule {
  Schedule.new([
    Charge.percent("Federal", 5),
    Charge.percent("Local", 9.5, on: :net_and(["Federal"])),
    Charge.percent("Surcharge", 4, on: :charges(["Local"])),
  ])
}

// Any gross from 1 to `count - 1` is too small for these charges.
pub fn rounded_up(count: Int) -> Schedule {
  Schedule.new(List.filled_by(count, at => Charge.percent("{at}", 1, rounding: :up)))
}

// 1 net + 1 A + 1 B + 2 C. Worked out on a gross of 1, A and B would be negative.
pub fn sliver() -> Amount {
  schedule = Schedule.new([
    Charge.percent("A", 1, rounding: :up),
    Charge.percent("B", 40, on: :charges(["A"]), rounding: :up),
    Charge.percent("C", 150, on: :charges(["A", "B"]), rounding: :up),
  ])

  Amount.from_net(2, schedule).with_fixed(:gross).times_ratio(2, 3)
}

// Each bag rounds its Cess down to 0, but on the Duty of both it would be 1.
pub fn two_bags() -> Amount {
  schedule = Schedule.new([
    Charge.flat("Duty", 10),
    Charge.percent("Cess", 4, on: :charges(["Duty"])),
    Charge.percent("GST", 5, rounding: :up),
    Charge.percent("PST", 7, rounding: :up),
  ])

  Amount.from_gross(15, schedule).times(2)
}

pub type Price = Int where 0 <= it <= 1_000_000
pub type SignedPrice = Int where -1_000_000 <= it <= 1_000_000
pub type PerMille = Int where 0 <= it <= 1500
pub type LastPlaces = Int where 0 <= it < 100_000

// A rate to generate. A coarse one often leads to a tie, and a fine one has all six decimal places.
pub type Rate = coarse(PerMille) | fine(PerMille, LastPlaces)

pub fn Rate.percent(self) -> Percent {
  match self {
    :coarse(per_mille) => Percent.units(per_mille * 100_000)
    :fine(per_mille, last_places) => Percent.units(per_mille * 100_000 + last_places)
  }
}

// 100%, in the units of a Percent.
pub const whole_rate = 100_000_000

// A charge to generate. `on` picks the earlier charges that are in its base.
pub type Draft = flat(u8) | percent(rate: Rate, on_net: Bool, on: [Bool; 4], rounding: Round)
pub type Drafts = List<Draft> where it.size <= 5

pub fn schedule_of(drafts: Drafts) -> Schedule {
  var charges = List<Charge>()
  for at, draft in drafts {
    charges.push(match draft {
      :flat(units) => Charge.flat("flat {at}", units)
      :percent(rate, on_net, on, rounding) =>
        Charge.percent("percent {at}", rate.percent(), base_of(charges, on_net, on), rounding)
    })
  }

  Schedule.new(charges)
}

fn base_of(earlier: [Charge], on_net: Bool, picks: [Bool]) -> Base {
  var names = List<Text>()
  for at, charge in earlier {
    if picks[at] { names.push(charge.name) }
  }

  if names.is_empty() { :net } else if on_net { :net_and(names) } else { :charges(names) }
}

// With only a few kinds, generated lines often share a schedule.
pub type Kind = standard | reduced | wine | stacked | other(Drafts)

// `extra` is how far the fixed figure is above a free thing's.
pub data Line { kind: Kind, extra: Price, is_credit: Bool }

pub fn Line.schedule(self) -> Schedule {
  match @kind {
    :standard => vat(20)
    :reduced => vat(5)
    :wine => wine()
    :stacked => stacked()
    :other(drafts) => schedule_of(drafts)
  }
}

// A gross that its charges overrun has no amount, so a free thing stands in for it.
pub fn Line.sale(self, fixed: Figure) -> Amount {
  if fixed == :net { return Amount.from_net(@extra, @schedule()) }

  free = Amount.from_net(0, @schedule())
  Amount.from_gross(free.gross + @extra, @schedule()) catch :gross_too_small {
    free.with_fixed(:gross)
  }
}

pub fn Line.amount(self, fixed: Figure) -> Amount {
  if @is_credit { @sale(fixed).negated() } else { @sale(fixed) }
}

pub fn basket(fixed: Figure, lines: [Line]) -> Amount {
  Amount.sum(fixed, lines.map(line => line.amount(fixed)))
}

// A reversal to generate. It's a return, if there's no figure.
pub data Reversal { figure: Figure?, size: u8 }

// How a reversal's size is read.
pub type Scale =
  // It takes 1 to 4, or all that's left if that's less.
  | few
  // It takes that many items, or 2,000ths of what's left of its figure.
  | small
  // It takes that many 255ths of what's left.
  | share

pub fn Reversal.make(self, edit balance: Balance, scale: Scale) -> Amount {
  left = if @figure is some(figure) { balance.remaining.figure(figure) } else { balance.items }
  wanted = match scale {
    :few => left.sign() * min(@size % 4 + 1, left.abs())
    :small => if @figure is none { Int(@size) } else { left * @size / 2000 }
    :share => Int(i128(left) * @size / 255)
  }

  figure = @figure else return balance.reverse_items(wanted)
  reversal = balance.reverse(figure, wanted)
  expect reversal.figure(figure) == -wanted
  reversal
}

// What an invoice's reader would make a percentage, from the figures on it.
pub fn due_on(invoice: Amount, percentage: Percentage) -> Int {
  due = base_on(invoice, percentage).mul_div(percentage.rate.units, whole_rate, percentage.rounding)
  due else panic("a sample's charges are small")
}

pub fn base_on(invoice: Amount, percentage: Percentage) -> Int {
  shown = invoice.charges()
  match percentage.on {
    :net => invoice.net
    :net_and(names) => invoice.net + names.sum(name => shown[name])
    :charges(names) => names.sum(name => shown[name])
  }
}

// The flat charges stay. The rest are levied on those alone, but none is higher than it was.
pub fn charges_when_free(schedule: Schedule, before: [Int]) -> Map<Text, Int> {
  var kept = Map<Text, Int>()
  for at, charge in schedule.charges.value {
    kept[charge.name] = match charge.rule {
      :flat(_) => before[at]
      :percent(percentage) => {
        base = match percentage.on {
          :net => 0
          :net_and(names) | :charges(names) => names.sum(name => kept[name])
        }

        due = base.mul_div(percentage.rate.units, whole_rate, percentage.rounding)
        min(before[at], due else panic("a sample's charges are small"))
      }
    }
  }

  kept
}

pub fn has_nothing_negative(amount: Amount) -> Bool {
  amount.net >= 0 and amount.charges().all((_, units) => units >= 0)
}

pub fn summary_text(amount: Amount) -> Text { amount.summary().map(row => "{row}").join("; ") }

pub fn mixed_order() -> Order {
  var order = Order.new(:gross)
  order.add_line("kettle", Amount.from_gross(6000, vat(20)))
  order.add_line("book", Amount.from_gross(2000, vat(0)))
  order.add_line("seat", Amount.from_gross(4200, vat(5)))
  order
}

pub fn wine_order() -> Order {
  var order = Order.new(:gross)
  order.add_line("wine", Amount.from_gross(999, wine()).times(3), items: 3)
  order.add_line("glasses", Amount.from_gross(249, vat(20)).times(6), items: 6)
  order
}

// Its lines are labeled "a", "b" and so on.
pub fn order_of(amounts: [Amount]) -> Order {
  var order = Order.new(amounts[0].fixed)
  for at, amount in amounts { order.add_line("{Char(u8(97 + at))}", amount) }
  order
}

// Returns none if the call succeeds.
pub fn refusal<T>(call: fn() -> T fails OrderError) -> OrderError? {
  _ = call() catch error { return error }
  none
}
