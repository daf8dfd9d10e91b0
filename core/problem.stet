// Why a call on an amount was refused.

pub type Problem =
  // The components, taken without their signs, would add up to more than an Int holds.
  | too_large
  // A fixed gross wouldn't cover its charges, so the seller would pay to give the thing away. Or a
  // discount would leave so little that a charge fell below zero.
  | gross_too_small
  // One amount has a fixed net and another a fixed gross, so their sum would have to drop one.
  | mixed_fixed
  // A discount or a reversal has to be between 0 and `limit`, which is all that there is to take.
  | out_of_range(limit: Int)
  // A discount in percent has to be from 0 to 100.
  | percent_out_of_range
  // A step for cash has to be at least 1.
  | step_too_small
  // A cash difference is a flat charge, so it can't have the name of a percentage.
  | names_percentage
  // A fixed gross never moves to absorb rounding, even for cash.
  | gross_is_fixed

pub Problem is Shown {
  fn text(self) -> Text {
    match self {
      :too_large => "the amount is too large to hold in 64 bits"
      :gross_too_small => "the gross is too small to cover its charges"
      :mixed_fixed => "a fixed net and a fixed gross can't be added until with_fixed chooses one"
      :out_of_range(limit) => "only between 0 and {limit} can be taken off"
      :percent_out_of_range => "a discount has to be from 0% to 100%"
      :step_too_small => "a step for cash has to be at least 1"
      :names_percentage => "a cash difference can't have the name of a percentage charge"
      :gross_is_fixed => "a fixed gross can't be rounded for cash until with_fixed chooses the net"
    }
  }
}

// Whether `units` is between 0 and `limit`, which may be negative.
internal fn is_in_range(units: Int, limit: Int) -> Bool { min(limit, 0) <= units <= max(limit, 0) }

internal fn check_in_range(units: Int, limit: Int) fails Problem {
  if not is_in_range(units, limit) { fail :out_of_range(limit) }
}
