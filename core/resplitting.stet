// Splits units by the largest remainders again and again, as takers drop out. If they drop out one
// by one, working out every share each time would take the square of their count.
//
// A taker keeps what its share leaves of its room. One with more room never keeps less, so in order
// of room they form runs that keep the same. A split finds the ends of those runs by bisection, and
// only visits the takers that have moved from one run to another.

// `at` is its position among the rooms that were given.
type Taker { at: Int, room: Int, kept: Int }

internal type Resplitter {
  // They're in order of room, and then of position.
  takers: List<Taker>,
  total: i128,
  // How many there were at first.
  count: Int,
}

// A taker's new share. `rank` is its place among the takers, until some are dropped.
internal data Change { at: Int, rank: Int, share: Int }

// The takers from `start` to `end`. Each keeps `kept`, or one less if it gets an odd unit.
type Run { start: Int, end: Int, kept: Int }

// At first, each share is all of its room.
internal fn Resplitter.new(rooms: [Int]) -> Resplitter {
  var takers = List.filled_by(rooms.size, at => Taker { at, room: rooms[at], kept: 0 })
  takers.sort_by_int(taker => taker.room)
  Resplitter { takers, total: rooms.sum(room => i128(room)), count: rooms.size }
}

// Splits `units` as `decimal.split_by_weights` does, and returns the shares that changed, in order
// of position.
internal fn Resplitter.split(edit self, units: Int) -> List<Change> {
  require 0 <= units <= @total, @total > 0

  runs = @runs(units)
  odd = units - @total + runs.sum(run => i128(run.kept) * (run.end - run.start))
  winners = @winners(runs, units, Int(odd))
  var changes = List<Change>()
  for at, run in runs {
    middle = run.start + winners[at]
    @keep(run.start, middle, run.kept - 1, edit changes)
    @keep(middle, run.end, run.kept, edit changes)
  }

  changes.sort_by_int(change => change.at)
  changes
}

// Drops takers that the last split returned.
internal fn Resplitter.drop(edit self, take ranks: List<Int>) {
  ranks.sort()
  var end = ranks.first() else return
  for done, rank in ranks {
    @total -= @takers[rank].room

    // Those up to the next one move down now, and those after the last move down together.
    for later in rank + 1..(ranks.get(done + 1) else 0) {
      @takers[end] = @takers[later]
      end += 1
    }
  }

  @takers.remove_range(end, end + ranks.size)
}

// Groups the takers by what they keep when their shares are rounded down.
fn Resplitter.runs(self, units: Int) -> List<Run> {
  var runs = List<Run>(), start = 0
  while start < @takers.size {
    kept = @most_kept(@takers[start], units)
    size = @takers[start..].partition_point(taker => @most_kept(taker, units) == kept)
    runs.push(Run { start, end: start + size, kept })
    start += size
  }

  runs
}

fn Resplitter.most_kept(self, taker: Taker, units: Int) -> Int {
  taker.room - Int(i128(taker.room) * units / @total)
}

// The larger remainder goes first, and then the earlier position. It falls along a run.
fn Resplitter.priority(self, taker: Taker, run: Run, units: Int) -> i128 {
  remainder = i128(taker.room) * units - (taker.room - run.kept) * @total
  remainder * @count - taker.at
}

// Returns how many at the start of each run get one of the `odd` units. No two takers have the same
// priority, so some cutoff lets just that many through.
fn Resplitter.winners(self, runs: [Run], units: Int, odd: Int) -> List<Int> {
  var low: i128 = 0, high = @total * @count
  loop {
    cutoff = (low + high) / 2
    winners = runs.map(run => @takers[run.start..run.end].partition_point(taker => {
      @priority(taker, run, units) >= cutoff
    }))

    if winners.sum() == odd { return winners }
    if low == high { panic("some cutoff lets that many through") }
    if winners.sum() > odd { low = cutoff + 1 } else { high = cutoff }
  }
}

// Has the takers from `start` to `end` keep `kept`. Any that already do are next to each other.
fn Resplitter.keep(edit self, start: Int, end: Int, kept: Int, edit changes: List<Change>) {
  low = start + @takers[start..end].partition_point(taker => taker.kept < kept)
  high = start + @takers[start..end].partition_point(taker => taker.kept <= kept)
  for (from, to) in [(start, low), (high, end)] {
    for rank in from..to {
      edit taker = @takers[rank]
      taker.kept = kept
      changes.push(Change { at: taker.at, rank, share: taker.room - kept })
    }
  }
}
