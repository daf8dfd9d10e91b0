// Compares `share_out` with a plain version, which splits everything again in each round.

fn plainly_shared(units: Int, rooms: [Int], refuses: fn(Int, Int) -> Bool) -> List<Int> {
  var open = copy rooms, left = units
  loop {
    shares = decimal.split_by_weights(left, open) else panic("the units fit")
    for at, share in shares {
      if 0 < share < open[at] <= left and refuses(at, share) {
        left -= open[at]
        open[at] = 0
      }
    }

    if left == shares.sum() {
      return List.filled_by(rooms.size, at => rooms[at] - open[at] + shares[at])
    }
  }
}

// Small rooms often tie, and several huge ones add up to more than an Int.
type Room = tiny(u8) | small(u8) | large(u16) | huge(u8)

fn Room.units(self) -> Int {
  match self {
    :tiny(units) => units % 8
    :small(units) => units
    :large(units) => units
    :huge(less) => Int.max_value() / 2 - less
  }
}

// It refuses to be left with some number of units, if `dislikes` has that bit, counting modulo 8.
data Taker { room: Room, dislikes: u8, copies: Int } where 1 <= copies <= 6

type Units = all_but(u8) | few(u8) | share(u8)

test "units are shared out just as if they were split again in each round" (
  takers: [Taker],
  size: Units,
) {
  each_taker = takers.flat_map(taker => List.filled(taker.copies, taker))
  rooms = each_taker.map(taker => taker.room.units())
  total = rooms.sum(room => i128(room))
  wanted = match size {
    :all_but(left) => total - left % 32
    :few(units) => i128(units)
    :share(share) => total * share / 255
  }

  if not 0 < wanted <= min(total, Int.max_value()) { return }

  units = Int(wanted)
  expect share_out(units, rooms, (at, cut) => is_disliked(each_taker[at], cut))
    == plainly_shared(units, rooms, (at, cut) => is_disliked(each_taker[at], cut))
}

fn is_disliked(taker: Taker, cut: Int) -> Bool {
  (taker.dislikes >> ((taker.room.units() - cut) % 8)) & 1 == 1
}

test "units are shared out even if the rooms add up to several Ints" {
  rooms = List.filled(9, Int.max_value() / 2) + [0]
  expect share_out(1, rooms, (_, _) => false) == [1, 0, 0, 0, 0, 0, 0, 0, 0, 0]
}
