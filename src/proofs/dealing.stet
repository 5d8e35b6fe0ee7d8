part of dealing

// No share has had a cent out of turn.
spec fn is_in_turn(shares: [Int], weights: [Int], limits: [Int]) -> Bool {
  are_limits_for(limits, weights) and are_limits_for(shares, limits) and every i in 0..shares.size {
    every j in 0..shares.size {
      latest = Waiting { at: i, cents: shares[i] - 1, weight: weights[i] }
      shares[i] == 0 or is_sooner(latest, turn_of(j, shares, weights, limits))
    }
  }
}

// The queue has each share once, with the cents that it has now.
spec fn is_queue_for(turns: [Turn], shares: [Int], weights: [Int], limits: [Int]) -> Bool {
  shares.size == weights.size
    and shares.size == limits.size
    and is_heap(turns, goes_first)
    and (every turn in turns {
      turn.at < shares.size
        and turn.cents == shares[turn.at]
        and turn.weight == turn_of(turn.at, shares, weights, limits).weight
    })
    and every i in 0..shares.size { turns.count(turn => turn.at == i) == 1 }
}

spec fn is_next(at: Int, shares: [Int], weights: [Int], limits: [Int]) -> Bool {
  0 <= at < shares.size
    and shares.size == weights.size == limits.size
    and every j in 0..shares.size {
      j == at
        or is_sooner(turn_of(at, shares, weights, limits), turn_of(j, shares, weights, limits))
    }
}

proof fn turns_are_ordered(turns: [Turn]) { claim is_strict_weak_order(turns, goes_first) }

proof fn first_is_queued_once(turns: [Turn], at: Int) {
  require turns.size > 0, turns[0].at == at, turns.count(turn => turn.at == at) == 1

  claim every i in 1..turns.size { turns[i].at != at }
}

proof fn next_is_soonest(count: Int, shares: [Int], weights: [Int], limits: [Int], other: Int) {
  require 0 <= other < count <= shares.size
  require are_limits_for(limits, weights), are_limits_for(shares, limits)

  spec next = next_among(count, shares, weights, limits)
  claim other == next
    or is_sooner(turn_of(next, shares, weights, limits), turn_of(other, shares, weights, limits))

  if other < count - 1 { next_is_soonest(count - 1, shares, weights, limits, other) }
}

proof fn one_more_is_in_turn(shares: [Int], weights: [Int], limits: [Int], at: Int) {
  require is_in_turn(shares, weights, limits),
    is_next(at, shares, weights, limits),
    shares.sum() < limits.sum()

  claim is_in_turn(shares.with_item_at(at, shares[at] + 1), weights, limits)

  prove any j in 0..shares.size { shares[j] < limits[j] }
}

proof fn dealt_is_in_turn(amount: Int, weights: [Int], limits: [Int]) {
  require 0 <= amount <= limits.sum(), are_limits_for(limits, weights)

  claim dealt_within(amount, weights, limits).sum() == amount
    and is_in_turn(dealt_within(amount, weights, limits), weights, limits)

  if amount > 0 {
    dealt_is_in_turn(amount - 1, weights, limits)
    shares = dealt_within(amount - 1, weights, limits)
    at = next_among(weights.size, shares, weights, limits)
    prove every j in 0..shares.size {
      j == at
        or is_sooner(turn_of(at, shares, weights, limits), turn_of(j, shares, weights, limits))
    } by {
      next_is_soonest(weights.size, shares, weights, limits, j)
    }

    one_more_is_in_turn(shares, weights, limits, at)
  }
}

// There's only one way to share an amount with no cent out of turn.
proof fn in_turn_is_dealt(shares: [Int], weights: [Int], limits: [Int]) {
  require is_in_turn(shares, weights, limits)

  claim shares == dealt_within(shares.sum(), weights, limits)

  dealt_is_in_turn(shares.sum(), weights, limits)
  other = dealt_within(shares.sum(), weights, limits)
  prove every i in 0..shares.size {
    every j in 0..shares.size { shares[i] <= other[i] or shares[j] >= other[j] }
  } by {
    cents_keep_their_order(shares, other, weights, limits, i, j)
  }
}

proof fn cents_keep_their_order(a: [Int], b: [Int], weights: [Int], limits: [Int], i: Int, j: Int) {
  require is_in_turn(a, weights, limits),
    is_in_turn(b, weights, limits),
    0 <= i < a.size,
    0 <= j < a.size

  claim a[i] <= b[i] or a[j] >= b[j]
}

// If one share fell while it still had room, another would have had one of its cents out of turn.
proof fn nobody_falls_behind(
  later: [Int],
  lower: [Int],
  earlier: [Int],
  limits: [Int],
  weights: [Int],
  at: Int,
) {
  require is_in_turn(later, weights, lower), is_in_turn(earlier, weights, limits)
  require are_limits_for(lower, limits), later.sum() >= earlier.sum(), 0 <= at < weights.size

  claim later[at] == lower[at] or later[at] >= earlier[at]

  if later[at] < lower[at] and later[at] < earlier[at] {
    prove every j in 0..weights.size { later[j] <= earlier[j] }
  }
}

// The share is the weight's proportion of `level`, to the nearest cent, or its limit if that's
// less.
spec fn is_nearest(share: Int, weight: Int, limit: Int, level: Int, whole: Int) -> Bool {
  0 <= share <= limit
    and (2 * share - 1) * whole <= 2 * weight * level
    and (share == limit or 2 * weight * level < (2 * share + 1) * whole)
}

spec fn are_at(level: Int, shares: [Int], weights: [Int], limits: [Int]) -> Bool {
  shares.size == weights.size and are_limits_for(limits, weights) and every i in 0..shares.size {
    is_nearest(shares[i], weights[i], limits[i], level, weights.sum())
  }
}

// Rounding the same fraction of every weight gives a point in the deal.
proof fn rounding_is_in_turn(shares: [Int], weights: [Int], limits: [Int], level: Int) {
  require 0 <= level < weights.sum(), are_at(level, shares, weights, limits)

  claim is_in_turn(shares, weights, limits)
  claim shares.sum() <= if level == 0 { 0 } else { level + shares.size }

  whole = weights.sum()
  inequalities_add_up(shares, weights, 2 * whole, -whole, 2 * level)
}

proof fn next_level_is_near(shares: [Int], next: [Int], weights: [Int], limits: [Int], level: Int) {
  require 0 <= level < weights.sum()
  require are_at(level, shares, weights, limits), are_at(level + 1, next, weights, limits)

  claim next.sum() <= shares.sum() + shares.size

  prove every i in 0..shares.size { next[i] <= shares[i] + 1 }
}

// Adds up an inequality that holds of each pair of items.
proof fn inequalities_add_up(xs: [Int], ys: [Int], x_rate: Int, extra: Int, y_rate: Int) {
  require xs.size == ys.size, every i in 0..xs.size { xs[i] * x_rate + extra <= ys[i] * y_rate }

  claim xs.sum() * x_rate + xs.size * extra <= ys.sum() * y_rate

  if xs.size > 0 { inequalities_add_up(xs[1..], ys[1..], x_rate, extra, y_rate) }
}
