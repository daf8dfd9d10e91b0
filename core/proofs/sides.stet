// Terms for the claims about both sides of a sale.

part of apportion

internal spec fn Sides.whole_sum(self) -> Int {
  @positive.sum(each => each.whole) - @negative.sum(each => each.whole)
}

internal spec fn Sides.given_sum(self) -> Int {
  @positive.sum(each => each.given) - @negative.sum(each => each.given)
}

internal spec fn Sides.left_sum(self) -> Int { @whole_sum() - @given_sum() }

internal spec fn Sides.moved(self, after: Sides, at: Int) -> Int {
  given_at(after.positive, at)
    - given_at(@positive, at)
    - (given_at(after.negative, at) - given_at(@negative, at))
}

spec fn given_at(components: [Component], at: Int) -> Int {
  if components.get(at) is some(component) { component.given } else { 0 }
}

internal spec fn Sides.follow(self, before: Sides) -> Bool {
  follows(@positive, before.positive) and follows(@negative, before.negative)
}

internal spec fn Sides.are_of(self, wholes: [Int], lefts: [Int]) -> Bool {
  @positive.size == wholes.size
    and @negative.size == wholes.size
    and lefts.size == wholes.size
    and every at, whole in wholes {
      @positive[at].whole == max(whole, 0)
        and @positive[at].given == max(whole - lefts[at], 0)
        and @negative[at].whole == max(-whole, 0)
        and @negative[at].given == max(lefts[at] - whole, 0)
    }
}

// Each is between zero and its limit.
internal spec fn are_within(figures: [Int], limits: [Int]) -> Bool {
  figures.size == limits.size
    and every at, limit in limits { min(limit, 0) <= figures[at] <= max(limit, 0) }
}
