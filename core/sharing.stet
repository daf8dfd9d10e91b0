// Shares a discount among schedules, or a voucher among lines, where some may refuse their shares.

import decimal
import ./resplitting { Change, Resplitter }

// Shares out `units` in proportion to `rooms`. If the one at a position `refuses` its share, it
// gives up all its room instead, so long as there are units enough, and the others share the rest.
internal fn share_out<E>(
  units: Int,
  take rooms: List<Int>,
  refuses: fn(Int, Int) -> Bool fails E,
) -> List<Int> fails E {
  claim if succeeds { result.size == old rooms.size and result.sum() == units }

  if rooms.size == 1 { return [units] }

  var cuts = List.filled(rooms.size, 0), left = units, splitter = Resplitter.new(rooms)
  loop {
    invariant cuts.sum() + left == units

    // A share that stood in an earlier round still stands, so only those that changed are tried.
    var freed = List<Int>()
    for change in splitter.split(left) {
      invariant cuts.sum() + left == units

      Change { at, rank, share } = change
      if 0 < share < rooms[at] <= left and refuses(at, share) {
        cuts[at] += rooms[at]
        left -= rooms[at]
        rooms[at] = 0
        freed.push(rank)
      }
    }

    if freed.is_empty() { break }
    splitter.drop(freed)
  }

  // The rounds only find who is made free. The splitter's last shares are the same as these, but it
  // is only tested, while the library's are proved to add up to just what's left.
  shares = decimal.split_by_weights(left, rooms) else panic("a discount that fits has room")
  List.filled_by(cuts.size, at => cuts[at] + shares[at])
}
