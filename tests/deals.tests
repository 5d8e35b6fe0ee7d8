// Generated deals, checked against the model that deals one cent at a time.

import /src/dealing { deal_within }
import /src/money { Cents }

import ./model { cent_by_cent }

type Small = Int where 0 <= it <= 60

// A share's weight is its limit and its slack together.
data Hand { limit: Small, slack: Small }
type Hands = List<Hand> where it.size <= 6

test "every amount that fits the limits is dealt as it would be cent by cent" (hands: Hands) {
  limits: List<Cents> = hands.map(hand => hand.limit)
  weights: List<Cents> = hands.map(hand => hand.limit + hand.slack)
  for amount in 0..=limits.sum() {
    expect deal_within(amount, weights, limits) == cent_by_cent(amount, weights, limits)
  }
}
