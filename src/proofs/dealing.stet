part of dealing

// No share has had a cent out of turn.
spec fn is_in_turn(shares: [Int], weights: [Int]) -> Bool {
  shares.size == weights.size
    and (every i in 0..shares.size { 0 <= shares[i] <= weights[i] })
    and every i in 0..shares.size {
      every j in 0..shares.size {
        latest = Waiting { at: i, cents: shares[i] - 1, weight: weights[i] }
        shares[i] == 0 or is_sooner(latest, turn_of(j, shares, weights))
      }
    }
}

// The queue has each share once, with the cents that it has now.
spec fn is_queue_for(turns: [Turn], shares: [Int], weights: [Int]) -> Bool {
  shares.size == weights.size
    and is_heap(turns, goes_first)
    and (every turn in turns {
      turn.at < shares.size and turn.cents == shares[turn.at] and turn.weight == weights[turn.at]
    })
    and every i in 0..shares.size { turns.count(turn => turn.at == i) == 1 }
}

spec fn is_next(at: Int, shares: [Int], weights: [Int]) -> Bool {
  0 <= at < shares.size and shares.size == weights.size and every j in 0..shares.size {
    j == at or is_sooner(turn_of(at, shares, weights), turn_of(j, shares, weights))
  }
}

proof fn turns_are_ordered(turns: [Turn]) { claim is_strict_weak_order(turns, goes_first) }

proof fn first_is_queued_once(turns: [Turn], at: Int) {
  require turns.size > 0, turns[0].at == at, turns.count(turn => turn.at == at) == 1

  claim every i in 1..turns.size { turns[i].at != at }
}

proof fn next_is_soonest(count: Int, shares: [Int], weights: [Int], other: Int) {
  require 0 <= other < count <= shares.size, shares.size == weights.size
  require every i in 0..shares.size { 0 <= shares[i] <= weights[i] }

  spec next = next_among(count, shares, weights)
  claim other == next or is_sooner(turn_of(next, shares, weights), turn_of(other, shares, weights))

  if other < count - 1 { next_is_soonest(count - 1, shares, weights, other) }
}

proof fn one_more_is_in_turn(shares: [Int], weights: [Int], at: Int) {
  require is_in_turn(shares, weights), is_next(at, shares, weights), shares.sum() < weights.sum()

  claim is_in_turn(shares.with_item_at(at, shares[at] + 1), weights)

  prove any j in 0..shares.size { shares[j] < weights[j] }
}

proof fn dealt_is_in_turn(amount: Int, weights: [Int]) {
  require 0 <= amount <= weights.sum(), every weight in weights { weight >= 0 }

  claim dealt(amount, weights).sum() == amount and is_in_turn(dealt(amount, weights), weights)

  if amount > 0 {
    dealt_is_in_turn(amount - 1, weights)
    shares = dealt(amount - 1, weights)
    at = next_among(weights.size, shares, weights)
    prove every j in 0..shares.size {
      j == at or is_sooner(turn_of(at, shares, weights), turn_of(j, shares, weights))
    } by {
      next_is_soonest(weights.size, shares, weights, j)
    }

    one_more_is_in_turn(shares, weights, at)
  }
}

// There's only one way to share an amount with no cent out of turn.
proof fn in_turn_is_dealt(shares: [Int], weights: [Int]) {
  require is_in_turn(shares, weights)

  claim shares == dealt(shares.sum(), weights)

  dealt_is_in_turn(shares.sum(), weights)
  other = dealt(shares.sum(), weights)
  prove every i in 0..shares.size {
    every j in 0..shares.size { shares[i] <= other[i] or shares[j] >= other[j] }
  } by {
    cents_keep_their_order(shares, other, weights, i, j)
  }
}

proof fn cents_keep_their_order(a: [Int], b: [Int], weights: [Int], i: Int, j: Int) {
  require is_in_turn(a, weights), is_in_turn(b, weights), 0 <= i < a.size, 0 <= j < a.size

  claim a[i] <= b[i] or a[j] >= b[j]
}

spec fn is_nearest(share: Int, weight: Int, part: Int, whole: Int) -> Bool {
  (2 * share - 1) * whole <= 2 * weight * part < (2 * share + 1) * whole
}

// Rounding the same fraction of every weight gives a point in the deal.
proof fn rounding_is_in_turn(shares: [Int], weights: [Int], part: Int) {
  require shares.size == weights.size, 0 <= part < weights.sum()
  require every i in 0..shares.size {
    weights[i] >= 0 and is_nearest(shares[i], weights[i], part, weights.sum())
  }

  claim is_in_turn(shares, weights)
  claim shares.sum() <= if part == 0 { 0 } else { part + shares.size }

  whole = weights.sum()
  sums_compare(shares, weights, 2 * whole, -whole, 2 * part)
}

// Adds up an inequality that holds of each pair of items.
proof fn sums_compare(xs: [Int], ys: [Int], x_rate: Int, extra: Int, y_rate: Int) {
  require xs.size == ys.size, every i in 0..xs.size { xs[i] * x_rate + extra <= ys[i] * y_rate }

  claim xs.sum() * x_rate + xs.size * extra <= ys.sum() * y_rate

  if xs.size > 0 { sums_compare(xs[1..], ys[1..], x_rate, extra, y_rate) }
}
