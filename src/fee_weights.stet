// What a flat fee is divided by.

import ./money { Weight }
import ./order { FlatFee }

// The three ways to divide one. Each has a weight for each of the order's diners.
pub data FeeWeights {
  // One for a diner who has a share of some dish, and zero for the rest.
  heads: List<Weight>,
  // What their shares of dishes cost at checkout, with their discounts and dish fees.
  spending: List<Weight>,
  // What those would cost without the discounts, but with the same dish fees.
  undiscounted: List<Weight>,
}

// A fee that's more than the dishes cost wasn't worked out on what their discounts left.
pub fn FeeWeights.for_fee(self, fee: FlatFee) -> [Weight] {
  if fee.by_price {
    spent = @spending.sum()
    if fee.amount > spent and @undiscounted.sum() > 0 { return @undiscounted }
    if fee.amount <= spent and spent > 0 { return @spending }
  }

  @heads
}
