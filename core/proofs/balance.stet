// Why a return's gross is less than a minor unit from its share of what was left.

part of balance

// What's left is out by at most a half both before and after, and only part of the first error
// carries over.
proof fn return_is_near(lot: Lot, gross: Int, items: Int, later_gross: Int, later_items: Int) {
  require 0 <= later_items < items <= lot.items
  require lot.leaves(gross, items), lot.leaves(later_gross, later_items)
  claim ((gross - later_gross) * items - gross * (items - later_items)).abs() < items
  claim if later_gross == 0 { (2 * gross.abs() - 1) * later_items < items }

  error = gross * lot.items - lot.gross * items
  later_error = later_gross * lot.items - lot.gross * later_items
  prove -lot.items <= 2 * error <= lot.items and -lot.items <= 2 * later_error <= lot.items
  if later_gross == 0 and later_items > 0 {
    // The later items' exact share is at most a half.
    prove 2 * lot.gross.abs() * later_items <= lot.items

    // The earlier items' was less than a half below the gross.
    prove (2 * gross.abs() - 1) * lot.items < 2 * lot.gross.abs() * items
    prove (2 * gross.abs() - 1) * lot.items * later_items
      < 2 * lot.gross.abs() * items * later_items
  }
}
