// The part of an amount that was priced under one schedule.

import ./problem { Problem }
import ./schedule { Schedule }

// The figure before the charges, or the one after them.
pub type Figure = net | gross

// `charges` has the minor units of each of the schedule's charges, in the same order.
internal type Subtotal {
  internal readonly schedule: Schedule,
  internal readonly net: Int,
  internal readonly charges: List<Int>,
  internal readonly gross: Int,
} where charges.size == schedule.charges.size
  claim @net + @charges.sum() == @gross

pub Subtotal is Equal

// The `fixed` figure is `units`, and the other is whatever the charges make it.
internal fn Subtotal.new(
  schedule: Schedule,
  fixed: Figure,
  units: Int,
  take charges: List<Int>,
) -> Subtotal fails Problem {
  require charges.size == schedule.charges.size

  charged = charges.sum(charge => i128(charge))
  match fixed {
    :net => Subtotal { schedule, net: units, charges, gross: narrow(units + charged) }
    :gross => Subtotal { schedule, net: narrow(units - charged), charges, gross: units }
  }
}

internal fn Subtotal.figure(self, which: Figure) -> Int {
  match which {
    :net => @net
    :gross => @gross
  }
}

// A charge that isn't in the schedule comes to nothing.
internal fn Subtotal.charge(self, name: Str) -> Int {
  if @schedule.position(name) is some(at) { @charges[at] } else { 0 }
}

// The sum of the net and the charges, taken without their signs.
internal fn Subtotal.magnitude(self) -> i128 {
  i128(@net).abs() + @charges.sum(charge => i128(charge).abs())
}

internal fn narrow(units: i128) -> Int fails Problem { Int.of(units) else fail :too_large }
