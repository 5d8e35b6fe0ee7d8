// Why a request can't be worked out.

pub table Reason      | explanation: Str {
  invalid_value       | "a value is missing or out of range"
  no_dishes           | "the order has no dishes"
  too_large           | "the order's total doesn't fit in 64 bits"
  repeated_diner      | "this diner is listed twice"
  repeated_dish       | "this dish is listed twice"
  repeated_concession | "this concession is listed twice"
  unknown_diner       | "the order has no such diner"
  unknown_dish        | "the order has no such dish"
  unshared_dish       | "nobody has a share of this dish"
  discount_too_large  | "this discount is more than its dishes cost"
  fee_on_free_dishes  | "this fee goes by price, but its dishes have none"
  unreported_dish     | "the delivery doesn't say how many of this dish came"
  too_many_delivered  | "more of this dish came than was ordered, counting substitutes"
  charges_differ      | "this diner's charges aren't the ones that checkout gives for this order"
  order_changed       | "this diner's seal isn't this order's, so the order has changed since checkout"
}

// The subject is the id or the name of what's at fault, or the path of an invalid value. It's empty
// if the fault is with the whole order.
pub data Refusal { reason: Reason, subject: Text = "" }

pub Refusal is Shown {
  fn text(self) -> Text {
    if @subject.is_empty() { @reason.explanation } else { "{@subject}: {@reason.explanation}" }
  }
}
