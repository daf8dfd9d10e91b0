// A sale's net and charges, parted into those that are positive and those that a cash difference
// has made negative.

part of apportion

// Both lists have every component, with a whole of 0 on the side that it isn't on.
internal data Sides { positive: List<Component>, negative: List<Component> }

internal fn Sides.new(wholes: [Int], lefts: [Int]) -> Sides {
  require lefts.size == wholes.size
  proved require are_within(lefts, wholes)
  claim result.are_of(wholes, lefts)
  claim result.whole_sum() == wholes.sum() and result.left_sum() == lefts.sum()

  Sides {
    positive: List.filled_by(
      wholes.size,
      at => Component.new(max(wholes[at], 0), max(lefts[at], 0)),
    ),
    negative: List.filled_by(
      wholes.size,
      at => Component.new(min(wholes[at], 0), min(lefts[at], 0)),
    ),
  }
}

fn Sides.total(self) -> Int { @positive.sum(each => each.whole) }

fn Sides.gross(self) -> Int { @total() - @negative.sum(each => each.whole) }

fn Sides.gross_given(self) -> Int {
  @positive.sum(each => each.given) - @negative.sum(each => each.given)
}

fn Sides.gross_left(self) -> Int { @gross() - @gross_given() }

// Returns how much more of each component `after` has given back, with that component's sign.
internal fn Sides.moves_to(self, after: Sides) -> List<Int> {
  proved require after.follow(self) and @negative.size == @positive.size
  claim result.size == @positive.size and result.sum() == after.given_sum() - @given_sum()
  claim every at, units in result { units == @moved(after, at) }

  List.filled_by(@positive.size, at => {
    (after.positive[at].given - @positive[at].given)
      - (after.negative[at].given - @negative[at].given)
  })
}
