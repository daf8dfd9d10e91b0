// Compares an order with a plain list of balances, which is written from the rules alone.

import json
import netgross { Amount, Balance, CreditLine, CreditNote, Figure, Order, Percent, Schedule }
import ./samples { Kind, Line, Price, charges_when_free, rounded_up, two_bags }

// With only a few, calls often name the same line.
type Label = a | b | c | d
type Count = Int where -1 <= it <= 4
type Labels = List<Label> where it.size <= 3
type Returns = List<(Label, Count)> where it.size <= 3

// Bags often refuse their shares, and huge lines reach the limit on a total.
type Goods =
  | priced(Kind, Price)
  | cheap(Kind, u8)
  | bag(u8)
  | bags_with_duty
  | huge(u8)
  | credit
  | cash(Kind, Price, Round)

type Bundle = List<Goods> where 1 <= it.size <= 2

// A few units, or a number of 200ths of what there is.
type Units = few(Count) | share(u8)

type Call =
  | add(Label, Bundle, Count)
  | voucher(Units, Labels?)
  | percent(u8, Labels?, Round)
  | returned(Returns)
  | line_refund(Label, Figure, Units)
  | refund(Units)

fn Goods.amount(self, fixed: Figure) -> Amount {
  match self {
    :priced(kind, extra) => Line { kind, extra, is_credit: false }.sale(fixed)
    :cheap(kind, extra) => Line { kind, extra, is_credit: false }.sale(fixed).times(10)
    :bag(extra) => Amount.from_gross(4 + extra % 4, rounded_up(4)).with_fixed(fixed)
    :bags_with_duty => two_bags().with_fixed(fixed)
    :huge(less) => Amount.from_gross(Int.max_value() / 2 - less, rounded_up(1)).with_fixed(fixed)
    :credit => Amount.from_net(-1, rounded_up(0)).with_fixed(fixed)
    :cash(kind, extra, rounding) => {
      sale = Line { kind, extra, is_credit: false }.sale(:net)
      sale.rounded_for_cash(5, "flat 0", rounding).with_fixed(fixed)
    }
  }
}

fn Units.of(self, whole: Int) -> Int {
  match self {
    :few(units) => units
    :share(share) => whole.mul_div(share, 200, :down) else Int.max_value()
  }
}

// An amount's schedules only show in its saved text.
data Saved is json.Json { fixed: Figure, subtotals: List<SavedPart> }
data SavedPart { schedule: Schedule, net: Int, charges: List<Int>, gross: Int }

fn parts_of(amount: Amount) -> List<SavedPart> { json.decode<Saved>(json.encode(amount)).subtotals }

fn is_sale(amount: Amount) -> Bool {
  parts_of(amount).all(part => part.net >= 0 and part.charges.all(units => units >= 0))
}

fn above_free(amount: Amount) -> Int {
  if amount.fixed == :net { return amount.net }

  parts_of(amount)
    .sum(part => part.gross - charges_when_free(part.schedule, part.charges).values().sum())
}

data Refused {}

fn shares_of(units: Int, weights: [Int]) -> List<Int> {
  whole = weights.sum()
  if units < 0 or units > whole { fail Refused {} }
  if units == 0 { return weights.map(_ => 0) }

  var shares = weights.map(weight => Int(i128(weight) * units / whole))
  ranked = List.filled_by(weights.size, at => (-(i128(weights[at]) * units % whole), at)).sorted()
  odd = units - shares.sum()
  for (_, at) in ranked[..odd] { shares[at] += 1 }
  shares
}

fn takes(amount: Amount, units: Int) -> Bool {
  is_sale(amount.discounted(units)) catch _ { false }
}

data ModelLine { label: Text, added: Amount, sold: Amount, balance: Balance }
data Model { fixed: Figure, lines: List<ModelLine> = [], is_credited: Bool = false }

fn Model.check_named(self, labels: [Text]) {
  if @lines.count(line => labels.has(line.label)) != labels.size { fail Refused {} }
}

fn Model.take_off(edit self, units: Int, labels: [Text]) {
  @check_named(labels)
  if @is_credited { fail Refused {} }

  var rooms = @lines.map(line => if labels.has(line.label) { above_free(line.sold) } else { 0 })
  var rest = units
  loop {
    shares = shares_of(rest, rooms)
    for at, share in shares {
      if takes(@lines[at].sold, share) or rooms[at] > rest { continue }
      @discount(at, rooms[at])
      rest -= rooms[at]
      rooms[at] = 0
    }

    if rest == shares.sum() {
      for at, share in shares { @discount(at, share) }
      return
    }
  }
}

fn Model.discount(edit self, at: Int, units: Int) {
  edit line = @lines[at]
  if not takes(line.sold, units) { fail Refused {} }
  line.sold = line.sold.discounted(units)
  line.balance = Balance.new(line.sold, line.balance.items)
}

fn Model.credit(edit self, counts: [Int], figure: Figure, refunds: [Int]) -> List<CreditLine> {
  var credits = List<CreditLine>()
  for at, items in counts {
    edit line = @lines[at]
    if items == 0 and refunds[at] == 0 { continue }
    reversal = if items != 0 {
      line.balance.reverse_items(items)
    } else {
      line.balance.reverse(figure, refunds[at])
    }

    credits.push(CreditLine { label: line.label, items, reversal })
    @is_credited = true
  }

  credits
}

fn names(labels: Labels?) -> List<Text>? { (try labels).map(label => Text(label.name)) }

fn Model.covered(self, on: Labels?) -> List<Text> { names(on) else @lines.map(line => line.label) }

fn Model.left(self, on: Labels?, figure: Figure) -> Int {
  @lines
    .filter(line => @covered(on).has(line.label))
    .sum(line => line.balance.remaining.figure(figure))
}

// It may fail partway, so it's run on a copy.
fn Model.run(edit self, call: Call) -> List<CreditLine>? {
  zeros = @lines.map(_ => 0)
  match call {
    :add(label, bundle, items) => {
      amount = Amount.sum(@fixed, bundle.map(goods => goods.amount(@fixed)))
      if @is_credited or items < 1 or not is_sale(amount) or @covered(none).has(label.name) {
        fail Refused {}
      }

      @lines.push(ModelLine {
        label: label.name,
        added: amount,
        sold: amount,
        balance: Balance.new(amount, items),
      })

      _ = Amount.sum(@fixed, @lines.map(line => line.added))
    }
    :voucher(units, on) => @take_off(units.of(@left(on, @fixed)), @covered(on))
    :percent(rate, on, rounding) => {
      if rate > 100 { fail Refused {} }
      units = @left(on, @fixed).mul_div(rate, 100, rounding) else panic("a part fits")
      @take_off(units, @covered(on))
    }
    :returned(returns) => {
      @check_named(returns.map(each => Text(each.0.name)))
      counts =
        @lines.map(line => returns.filter(each => each.0.name == line.label).sum(each => each.1))
      return @credit(counts, :gross, zeros)
    }
    :line_refund(label, figure, units) => {
      @check_named([label.name])
      refund = units.of(@left([label], figure))
      return @credit(zeros, figure, @lines.map(line => if line.label == label.name {
        refund
      } else {
        0
      }))
    }
    :refund(units) => {
      weights = @lines.map(line => line.balance.remaining.gross)
      return @credit(zeros, :gross, shares_of(units.of(weights.sum()), weights))
    }
  }

  none
}

// The model only turns the call's shares into units.
fn run(edit order: Order, call: Call, model: Model) -> CreditNote? {
  match call {
    :add(label, bundle, items) => order.add_line(
      label.name,
      Amount.sum(model.fixed, bundle.map(goods => goods.amount(model.fixed))),
      items,
    )
    :voucher(units, on) => order.apply_voucher(units.of(model.left(on, model.fixed)), names(on))
    :percent(rate, on, rounding) => {
      order.apply_voucher_percent(Percent(rate), names(on), rounding)
    }
    :returned(returns) =>
      return order.return_items(returns.map(each => (Text(each.0.name), Int(each.1))))
    :line_refund(label, figure, units) =>
      return order.refund_line(label.name, figure, units.of(model.left([label], figure)))
    :refund(units) => return order.refund(units.of(model.left(none, :gross)))
  }

  none
}

// Adds up the rows of several summaries, and leaves out those that come to nothing.
fn rows_of(amounts: [Amount]) -> Map<(Text, Percent?), (Int, Int)> {
  var totals = Map<(Text, Percent?), (Int, Int)>()
  for row in amounts.flat_map(amount => amount.summary()) {
    edit total = totals.get_or_insert((row.name, row.rate), (0, 0))
    total = (total.0 + (row.base else 0), total.1 + row.charge)
  }

  totals.filter((_, total) => total != (0, 0))
}

fn expect_total(total: Amount, amounts: [Amount]) {
  expect total == Amount.sum(total.fixed, amounts) and rows_of([total]) == rows_of(amounts)
}

fn expect_rules_hold(order: Order, before: Order, notes: [CreditNote]) {
  expect_total(order.as_added(), order.lines.map(line => line.as_added()))
  expect_total(order.as_sold(), order.lines.map(line => line.as_sold()))
  expect_total(order.remaining(), order.lines.map(line => line.remaining()))
  expect_total(order.remaining(), [order.as_sold()] + notes.map(note => note.total))
  for at, line in before.lines {
    expect is_sale(line.as_sold().minus(order.lines[at].as_sold()))
    expect is_sale(line.remaining().minus(order.lines[at].remaining()))
  }

  for line in order.lines {
    credits = notes.flat_map(note => note.lines.filter(credit => credit.label == line.label))
    expect_total(line.remaining(), [line.as_sold()] + credits.map(credit => credit.reversal))
    expect is_sale(line.remaining()) and (line.items_left() > 0 or line.remaining().is_zero())
  }
}

test "an order agrees with a plain list of balances, and reads back after every call" (
  fixed: Figure,
  opening: [(Bundle, Count); 3],
  voucher: Units,
  calls: [Call],
) {
  // Most lists of calls would otherwise credit the order before several lines could share a
  // voucher.
  first = List.filled_by(3, at => Call.add(Label.all[at], opening[at].0, max(opening[at].1, 1)))
  var order = Order.new(fixed), model = Model { fixed }, notes = List<CreditNote>()
  for call in first + [Call.voucher(voucher, none)] + calls {
    before = order
    var next = copy model
    credits = next.run(call) catch _ {
      expect run(edit order, call, model) fails _
      expect order == before
      continue
    }

    if run(edit order, call, model) is some(note) {
      expect note.lines == credits and json.decode<CreditNote>(json.encode(note)) == note
      expect_total(note.total, note.lines.map(line => line.reversal))
      notes.push(note)
    }

    model = next
    expect order.lines.map(line => line.label) == model.covered(none)
    for expected in model.lines {
      line = try order.line(expected.label)
      expect line.as_added() == expected.added and line.as_sold() == expected.sold
      expect line.remaining() == expected.balance.remaining
      expect line.items_left() == expected.balance.items
    }

    expect_rules_hold(order, before, notes)
    expect json.decode<Order>(json.encode(order)) == order
  }
}
