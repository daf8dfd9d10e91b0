// Why a call on an order was refused.

import ./problem { Problem }

// `line` is the label of the line that's at fault, if one is.
pub data OrderError { line: Text?, reason: OrderFault }

pub type OrderFault =
  // The order already has a line with this label.
  | repeated_label
  // A line needs at least one item.
  | too_few_items
  // The line's net or one of its charges is negative, under one of its schedules.
  | negative_component
  // The order has no line with this label.
  | unknown_label
  // One call has this label twice.
  | named_twice
  // The line would refuse its share of the voucher, and there isn't enough to make it free.
  | voucher_too_small
  // Items or money have come back, so the order takes no more lines or vouchers.
  | already_credited
  // An amount or a balance would refuse it for this reason.
  | problem(Problem)

pub OrderError is Shown {
  fn text(self) -> Text {
    fault = match @reason {
      :repeated_label => "the order already has this label"
      :too_few_items => "there has to be at least one item"
      :negative_component => "neither the net nor a charge can be negative"
      :unknown_label => "the order has no such line"
      :named_twice => "it's named twice"
      :voucher_too_small =>
        "it can't take its share of the voucher, which is too small to make it free"
      :already_credited => "an order takes no more lines or vouchers once anything has come back"
      :problem(problem) => "{problem}"
    }

    if @line is some(label) { "line \"{label}\": {fault}" } else { fault }
  }
}

// For a figure that several lines share, so that none of them is at fault.
internal fn check_within(units: Int, limit: Int) fails OrderError {
  if units < 0 or units > limit {
    fail OrderError { line: none, reason: :problem(:out_of_range(limit)) }
  }
}
