// Why a call on an amount was refused.

pub type Problem =
  // The components, taken without their signs, would add up to more than an Int holds.
  | too_large
  // A fixed gross wouldn't cover its charges, so the seller would pay to give the thing away.
  | gross_too_small

pub Problem is Shown {
  fn text(self) -> Text {
    match self {
      :too_large => "the amount is too large to hold in 64 bits"
      :gross_too_small => "the gross is too small to cover its charges"
    }
  }
}
