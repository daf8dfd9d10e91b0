// Terms that only the claims of an order's private helpers use.

part of order

// They're those of some of its lines, in sequence.
spec fn Order.are_positions(self, positions: [Int]) -> Bool {
  every done, at in positions {
    0 <= at < @lines.size and every earlier in 0..done { positions[earlier] < at }
  }
}

spec fn are_replaced(
  after: [OrderLine],
  before: [OrderLine],
  positions: [Int],
  changed: [OrderLine],
) -> Bool {
  after.size == before.size
    and changed.size == positions.size
    and (every done, at in positions { 0 <= at < after.size and after[at] == changed[done] })
    and every at, line in before { positions.has(at) or after[at] == line }
}

spec fn is_refund(request: Request, figure: Figure) -> Bool {
  request is :refunded(asked, _) and asked == figure
}

spec fn units_in(request: Request) -> Int {
  if request is :refunded(_, units) { units } else { 0 }
}
