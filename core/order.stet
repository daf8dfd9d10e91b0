// An order that keeps its lines, so that each gives back only what it was sold for.

part proofs/order

import decimal
import json { Json }
import ./amount { Amount, Measure }
import ./charge { Percent }
import ./credit_note { CreditLine, CreditNote, reversed_in }
import ./discount
import ./line { OrderLine, Request, added_in, left_in, sold_in }
import ./refusal { OrderError, check_within }
import ./subtotal { Figure }
import ./tally { Tally }
import ./voucher { after_voucher }

pub type Order {
  pub readonly fixed: Figure,
  // They're in the sequence in which they were added.
  pub readonly lines: List<OrderLine>,
  // The rest follows from the lines. It's kept so that a call on one line needn't visit the others.
  positions: Map<Text, Int>,
  added: Tally,
  sold: Tally,
  left: Tally,
  is_credited: Bool,
}
  claim every label, at in @positions { 0 <= at < @lines.size and @lines[at].label == label }
  claim every at, line in @lines { @positions.get(line.label) == at }
  claim every line in @lines { line.as_added().fixed == @fixed }
  claim @is_credited or @lines.all(line => not line.is_credited())
  claim every measure: Measure { @added.measured(measure) == added_in(@lines, measure) }
  claim every measure: Measure { @sold.measured(measure) == sold_in(@lines, measure) }
  claim every measure: Measure { @left.measured(measure) == left_in(@lines, measure) }

pub Order is Equal

// Starts an empty order, whose lines must all have the figure `fixed` fixed.
pub fn Order.new(fixed: Figure) -> Order {
  zero = Tally.new()
  Order {
    fixed,
    lines: [],
    positions: Map(),
    added: zero,
    sold: zero,
    left: zero,
    is_credited: false,
  }
}

// Returns the total before any vouchers.
pub fn Order.as_added(self) -> Amount {
  claim every measure: Measure { result.measured(measure) == added_in(@lines, measure) }

  @added.total(@fixed)
}

// Returns the total after vouchers.
pub fn Order.as_sold(self) -> Amount {
  claim every measure: Measure { result.measured(measure) == sold_in(@lines, measure) }

  @sold.total(@fixed)
}

// Returns the total that's left after returns and refunds.
pub fn Order.remaining(self) -> Amount {
  claim every measure: Measure { result.measured(measure) == left_in(@lines, measure) }

  @left.total(@fixed)
}

// Returns none if no line has this label.
pub fn Order.line(self, label: Str) -> read OrderLine? {
  from self

  @lines[try @positions.get(label)]
}

// Adds a line at the end. `amount` is for all of its items together.
pub fn Order.add_line(edit self, label: Str, amount: Amount, items: Int = 1) fails OrderError {
  claim if fails { identical(self, old self) }

  @check_not_credited()
  @push(OrderLine.new(label, amount, items))
}

fn Order.check_not_credited(self) fails OrderError {
  if @is_credited { fail OrderError { line: none, reason: :already_credited } }
}

fn Order.push(edit self, take line: OrderLine) fails OrderError {
  claim if fails { identical(self, old self) }

  if @positions.has(line.label) { fail line.refusal(:repeated_label) }
  if line.as_added().fixed != @fixed { fail line.refusal(:problem(:mixed_fixed)) }

  // No component is negative or ever rises, so this keeps all three totals within the limit.
  if @added.gross.checked_add(line.as_added().gross) is none {
    fail line.refusal(:problem(:too_large))
  }

  @added.add(line.as_added())
  @sold.add(line.as_sold())
  @left.add(line.remaining())
  @is_credited = @is_credited or line.is_credited()
  @positions[line.label] = @lines.size
  @lines.push(line)
}

// Takes exactly `units` off the fixed figures of the lines that are named in `on`, or else of every
// line so far.
pub fn Order.apply_voucher(edit self, units: Int, on: List<Text>? = none) fails OrderError {
  claim if succeeds { is_voucher(@lines, old @lines, units, on) }
  claim if fails { identical(self, old self) }

  @check_not_credited()
  @discount(@covered_by(on), units)
}

// Takes `rate` percent off those lines' fixed figures together, and returns what that came to.
pub fn Order.apply_voucher_percent(
  edit self,
  rate: Percent,
  on: List<Text>? = none,
  rounding: Round = :half_up,
) -> ignorable Int fails OrderError {
  claim if succeeds { is_voucher(@lines, old @lines, result, on) }
  claim if fails { identical(self, old self) }

  @check_not_credited()
  positions = @covered_by(on)
  base = positions.sum(at => @lines[at].as_sold().figure(@fixed))
  units = discount.percent_of(base, rate, rounding) catch problem {
    fail OrderError { line: none, reason: :problem(problem) }
  }

  @discount(positions, units)
  units
}

// Exactly `units` came off, no component of any line rose, and only lines in `on` changed.
pub spec fn is_voucher(
  after: [OrderLine],
  before: [OrderLine],
  units: Int,
  on: List<Text>?,
) -> Bool {
  are_discounted(after, before, units)
    and every at, line in before { is_named(line, on) or after[at] == line }
}

spec fn is_named(line: OrderLine, on: List<Text>?) -> Bool {
  if on is some(labels) { labels.has(line.label) }
}

spec fn are_discounted(after: [OrderLine], before: [OrderLine], units: Int) -> Bool {
  after.size == before.size
    and after.sum(line => line.fixed_figure()) == before.sum(line => line.fixed_figure()) - units
    and (every at, line in before { after[at].is_discounted_from(line) })
    and is_all_left(before)
    and is_all_left(after)
}

spec fn is_all_left(lines: [OrderLine]) -> Bool {
  every measure: Measure { left_in(lines, measure) == sold_in(lines, measure) }
}

fn Order.covered_by(self, on: List<Text>?) -> List<Int> fails OrderError {
  claim if succeeds {
    @are_positions(result) and every at in result { is_named(@lines[at], on) }
  }

  labels = on else return @all_positions()
  @positions_of(labels)
}

fn Order.discount(edit self, positions: [Int], units: Int) fails OrderError {
  proved require @are_positions(positions) and not @is_credited
  claim if fails { identical(self, old self) }
  claim if succeeds { are_discounted(@lines, old @lines, units) }
  claim every at, line in old @lines { positions.has(at) or @lines.get(at) == line }

  @replace(positions, after_voucher(@lines_at(positions), units))
}

// Takes back a count of items from each named line, as in
// `return_items([("wine", 1), ("cups", 2)])`.
pub fn Order.return_items(edit self, returns: [(Text, Int)]) -> CreditNote fails OrderError {
  claim if succeeds { is_credit(@lines, old @lines, result) }
  claim if fails { identical(self, old self) }

  positions = @positions_of(returns.map(((label, _)) => label))
  counts = Map.of_pairs(returns)
  @reverse(positions, positions.map(at => Request.returned(counts[@lines[at].label])))
}

// Gives back exactly `units` of one line's net or gross. Its count of items stays.
pub fn Order.refund_line(edit self, label: Str, figure: Figure, units: Int) -> CreditNote
    fails OrderError {
  claim if succeeds { result.total.figure(figure) == -units }
  claim if succeeds { is_credit(@lines, old @lines, result) }
  claim if fails { identical(self, old self) }

  @reverse([@position_of(label)], [:refunded(figure, units)])
}

// Gives back exactly `gross`, which the lines share by the gross that each has left.
pub fn Order.refund(edit self, gross: Int) -> CreditNote fails OrderError {
  claim succeeds == (0 <= gross <= left_in(old @lines, :gross))
  claim if succeeds { result.total.gross == -gross }
  claim if succeeds { is_credit(@lines, old @lines, result) }
  claim if fails { identical(self, old self) }

  check_within(gross, @left.gross)
  if gross == 0 { return @reverse([], []) }

  weights = @lines.map(line => line.remaining().gross)
  shares = decimal.split_by_weights(gross, weights) else panic("some line has some gross left")
  @reverse(@all_positions(), shares.map(share => Request.refunded(:gross, share)))
}

// What's left moved by just the note's total, and no line gained anything or gave more than it had.
pub spec fn is_credit(after: [OrderLine], before: [OrderLine], note: CreditNote) -> Bool {
  after.size == before.size
    and (every at, line in before { after[at].is_left_of(line) })
    and every measure: Measure {
      sold_in(after, measure) == sold_in(before, measure)
        and left_in(after, measure) == left_in(before, measure) + note.total.measured(measure)
    }
}

fn Order.reverse(edit self, positions: [Int], requests: [Request]) -> CreditNote fails OrderError {
  proved require @are_positions(positions) and requests.size == positions.size
  claim if fails { identical(self, old self) }
  claim if succeeds { is_credit(@lines, old @lines, result) }
  claim if (every done, at in positions { (old @lines)[at].allows(requests[done]) }) { succeeds }
  claim if succeeds {
    every figure: Figure {
      if requests.all(request => is_refund(request, figure)) {
        result.total.figure(figure) == -requests.sum(request => units_in(request))
      }
    }
  }

  spec before = positions.map(at => @lines[at])
  var changed = @lines_at(positions), credits = List<CreditLine>()
  for at, request in requests {
    invariant changed.size == positions.size
    invariant @is_credited or not credits.is_empty() or changed.all(line => not line.is_credited())
    invariant every done, each in positions { changed[done].is_left_of(@lines[each]) }
    invariant every later in at..changed.size { changed[later] == before[later] }
    invariant every measure: Measure {
      left_in(changed, measure) == left_in(before, measure) + reversed_in(credits, measure)
    }

    invariant every figure: Figure {
      if requests.all(each => is_refund(each, figure)) {
        credits.sum(each => each.reversal.figure(figure))
          == -requests[..at].sum(each => units_in(each))
      }
    }

    credit = changed[at].reverse(request)
    if not credit.is_empty() { credits.push(credit) }
  }

  @is_credited = @is_credited or not credits.is_empty()
  @replace(positions, changed)
  CreditNote.new(@fixed, credits) catch _ { panic("no more comes back than the order had left") }
}

fn Order.position_of(self, label: Str) -> Int fails OrderError {
  @positions.get(label) else fail OrderError { line: label, reason: :unknown_label }
}

fn Order.all_positions(self) -> List<Int> { List.filled_by(@lines.size, at => at) }

// They're in the order's sequence, however the labels were listed.
fn Order.positions_of(self, labels: [Text]) -> List<Int> fails OrderError {
  claim if succeeds {
    every at in result { 0 <= at < @lines.size and labels.has(@lines[at].label) }
  }

  claim if succeeds { @are_positions(result) }

  var named = Set<Int>()
  for label in labels {
    invariant every each in named { 0 <= each < @lines.size and labels.has(@lines[each].label) }

    at = @position_of(label)
    if named.has(at) { fail OrderError { line: label, reason: :named_twice } }
    named.add(at)
  }

  named.keys().sorted()
}

// A call works on these copies, so that it can still be refused without changing anything.
fn Order.lines_at(self, positions: [Int]) -> List<OrderLine> { positions.map(at => @lines[at]) }

// Puts the `changed` lines back at their positions, and moves the totals by as much.
fn Order.replace(edit self, positions: [Int], changed: [OrderLine]) {
  proved require changed.size == positions.size and @are_positions(positions)
  proved require every done, at in positions { changed[done].is_same_line(@lines[at]) }
  proved require @is_credited or changed.all(line => not line.is_credited())

  spec before = positions.map(at => old @lines[at])

  claim are_replaced(@lines, old @lines, positions, changed)
  claim every measure: Measure {
    left_in(@lines, measure) - left_in(changed, measure)
      == left_in(old @lines, measure) - left_in(before, measure)
  }

  claim @lines.sum(line => line.fixed_figure()) - changed.sum(line => line.fixed_figure())
    == (old @lines).sum(line => line.fixed_figure()) - before.sum(line => line.fixed_figure())

  for done, at in positions {
    invariant every measure: Measure {
      left_in(@lines, measure) - left_in(changed[..done], measure)
        == left_in(old @lines, measure) - left_in(before[..done], measure)
    }

    invariant are_replaced(@lines, old @lines, positions[..done], changed[..done])
    invariant @lines.sum(each => each.fixed_figure())
        - changed[..done].sum(each => each.fixed_figure())
      == (old @lines).sum(each => each.fixed_figure())
        - before[..done].sum(each => each.fixed_figure())
    invariant every measure: Measure { @added.measured(measure) == added_in(@lines, measure) }
    invariant every measure: Measure { @sold.measured(measure) == sold_in(@lines, measure) }
    invariant every measure: Measure { @left.measured(measure) == left_in(@lines, measure) }
    invariant @lines.size == old @lines.size
    invariant every each in 0..@lines.size { @lines[each].is_same_line(old @lines[each]) }

    prove @lines[at] == before[done]
    line = changed[done]
    @sold.replace(@lines[at].as_sold(), line.as_sold())
    @left.replace(@lines[at].remaining(), line.remaining())
    @lines[at] = line
  }
}

// The totals are saved so that a line that's lost or altered is noticed.
internal data SavedOrder is Json {
  fixed: Figure,
  lines: List<OrderLine>,
  as_added: Amount,
  as_sold: Amount,
  remaining: Amount,
}

pub Order is StandIn {
  fn stand_in(self) -> SavedOrder {
    SavedOrder {
      fixed: @fixed,
      lines: @lines,
      as_added: @as_added(),
      as_sold: @as_sold(),
      remaining: @remaining(),
    }
  }

  rejection = "must have lines that one order could have, and their totals"

  fn from_stand_in(take saved: SavedOrder) -> Order? {
    SavedOrder { fixed, lines, as_added, as_sold, remaining } = take saved
    var order = Order.new(fixed)
    for line in take lines {
      order.push(line) catch _ { return none }
    }

    totals = (order.as_added(), order.as_sold(), order.remaining())
    if totals == (as_added, as_sold, remaining) { order } else { none }
  }
}
