// Shares a voucher among lines, as a discount is shared among schedules.

import ./line { OrderLine }
import ./refusal { OrderError, check_within }
import ./sharing { share_out }

// Returns the lines with `units` in all off their fixed figures.
internal fn after_voucher(lines: [OrderLine], units: Int) -> List<OrderLine> fails OrderError {
  proved require lines.all(line => not line.is_credited())
  claim if succeeds {
    result.sum(line => line.fixed_figure()) == lines.sum(line => line.fixed_figure()) - units
  }

  claim if succeeds {
    result.size == lines.size and every at, line in lines { result[at].is_discounted_from(line) }
  }

  if units == 0 { return lines }

  rooms = lines.map(line => {
    line.as_sold().room() catch problem { fail line.refusal(:problem(problem)) }
  })

  check_within(units, rooms.sum())
  cuts = share_out(units, rooms, (at, cut) => refuses(lines[at], cut))
  var discounted = List<OrderLine>()
  for at, line in lines {
    invariant discounted.sum(each => each.fixed_figure())
      == lines[..at].sum(each => each.fixed_figure()) - cuts[..at].sum()

    lower = line.discounted(cuts[at]) catch problem {
      fail line.refusal(if cuts[at] < rooms[at] { :voucher_too_small } else { :problem(problem) })
    }

    discounted.push(lower)
  }

  discounted
}

fn refuses(line: OrderLine, cut: Int) -> Bool {
  _ = line.discounted(cut) catch _ { return true }
  false
}
