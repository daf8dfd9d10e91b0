// Records the difference that rounding for cash makes, as a flat charge.

import ./charge { Charge }
import ./problem { Problem }
import ./schedule { Schedule }
import ./subtotal { Subtotal, merged }

// Adds `units` to the charge `name`. It has a schedule of its own, so nothing is levied on it.
internal fn with_difference(subtotals: [Subtotal], name: Str, units: Int) -> List<Subtotal>
    fails Problem {
  own = Schedule.new([Charge.flat(name, 0)]) catch _ { panic("a flat charge of 0 is valid") }
  merged(copy subtotals + [Subtotal.new(own, :net, 0, [units])])
}
