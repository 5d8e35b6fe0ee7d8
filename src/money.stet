// Amounts of money, and the two ways that they're rounded.

// An amount in the currency's smallest unit.
pub type Cents = Int where it >= 0

// A relative size, which is often an amount, and sometimes a number of portions.
pub type Weight = Cents

type Units = Decimal(0)

// Whether `share` is less than a cent away from `part / whole` of `amount`.
pub spec fn is_fair(share: Int, amount: Int, part: Int, whole: Int) -> Bool {
  (share - 1) * whole < amount * part < (share + 1) * whole
}

// Divides an amount in proportion to the weights. Odd cents go to the shares that rounding down
// cost the most, and to the earlier of two that tie.
pub fn divide(amount: Cents, weights: [Weight]) -> List<Cents> {
  proved require amount == 0 or weights.sum() > 0

  spec whole = weights.sum()
  claim result.size == weights.size and result.sum() == amount
  claim if whole > 0 {
    every i, share in result { is_fair(share, amount, weights[i], whole) }
  }

  claim every i, share in result {
    if weights[i] == 0 { share == 0 }
  }

  // When the weights are themselves amounts, no share outgrows the amount that it's a part of.
  claim if amount <= whole {
    every i, share in result { share <= weights[i] }
  }

  claim if amount == whole {
    every i, share in result { share == weights[i] }
  }

  if amount == 0 { return List.filled(weights.size, 0) }
  shares = Units.units(amount).split_by_weights(weights) else panic("some weight is positive")
  shares.map(share => share.units)
}

// Returns `part / whole` of an amount, rounded down. All of nothing counts as all of it.
pub fn scale(amount: Cents, part: Weight, whole: Weight) -> Cents {
  proved require part <= whole

  claim result <= amount
  claim if part == whole { result == amount }
  claim if part < whole { result * whole <= amount * part < (result + 1) * whole }

  if part == whole { return amount }
  amount.mul_div(part, whole, :floor) else panic("a part of an amount fits where the amount does")
}
