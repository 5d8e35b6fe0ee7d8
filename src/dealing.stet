// Divides what's left of a dish's cost so that no share ever rises as that cost falls.
//
// `divide` can't promise that. By 6, 6 and 2, it makes 11 cents into 5, 5 and 1, but 10 cents into
// 4, 4 and 2, so a second report of a shortage would take back a cent of someone's refund.
//
// Here the cents are dealt one at a time, in an order that doesn't depend on how many there are.
// Each goes to the share for which `(cents + 1/2) / weight` is least, or to the earlier of two that
// tie. This is the Sainte-Laguë method. A share that has reached its limit is passed over.

part proofs/dealing

import ./money { Cents, Weight }

// The shares once this many cents have been dealt, if each can take as many as its weight.
pub spec fn dealt(amount: Int, weights: [Int]) -> [Int] {
  claim result.size == weights.size

  dealt_within(amount, weights, weights)
}

// The same, if each has a limit of its own.
pub spec fn dealt_within(amount: Int, weights: [Int], limits: [Int]) -> [Int] {
  claim result.size == weights.size

  if amount <= 0 or weights.is_empty() or limits.size != weights.size { return weights.map(_ => 0) }
  shares = dealt_within(amount - 1, weights, limits)
  at = next_among(weights.size, shares, weights, limits)
  shares.with_item_at(at, shares[at] + 1)
}

pub spec fn are_limits_for(limits: [Int], weights: [Int]) -> Bool {
  limits.size == weights.size and every i in 0..limits.size { 0 <= limits[i] <= weights[i] }
}

// Which of the first `count` shares gets the next cent.
spec fn next_among(count: Int, shares: [Int], weights: [Int], limits: [Int]) -> Int {
  require 1 <= count <= shares.size, shares.size == weights.size, shares.size == limits.size

  claim 0 <= result < count

  if count == 1 { return 0 }
  best = next_among(count - 1, shares, weights, limits)
  last = count - 1
  if is_sooner(turn_of(last, shares, weights, limits), turn_of(best, shares, weights, limits)) {
    last
  } else {
    best
  }
}

// A share that's waiting for its next cent, in a proof and in the code. One that has reached its
// limit has no weight, which puts it behind all those that haven't.
spec data Waiting { at: Int, cents: Int, weight: Int }
data Turn { at: Size, cents: Cents, weight: Weight }

spec fn turn_of(at: Int, shares: [Int], weights: [Int], limits: [Int]) -> Waiting {
  require 0 <= at < shares.size, shares.size == weights.size, shares.size == limits.size

  Waiting { at, cents: shares[at], weight: if shares[at] < limits[at] { weights[at] } else { 0 } }
}

fn turn_after(cents: Cents, at: Size, weights: [Weight], limits: [Cents]) -> Turn {
  Turn { at, cents, weight: if cents < limits[at] { weights[at] } else { 0 } }
}

spec fn is_sooner(a: Waiting, b: Waiting) -> Bool {
  mine = (2 * a.cents + 1) * b.weight
  theirs = (2 * b.cents + 1) * a.weight
  mine < theirs or (mine == theirs and a.at < b.at)
}

fn goes_first(a: Turn, b: Turn) -> Bool {
  mine = (2 * i128(a.cents) + 1) * b.weight
  theirs = (2 * i128(b.cents) + 1) * a.weight
  mine < theirs or (mine == theirs and a.at < b.at)
}

// Deals out an amount, which is at most the weights' total.
pub fn deal(amount: Cents, weights: [Weight]) -> List<Cents> {
  proved require amount <= weights.sum()

  claim result == dealt(amount, weights)

  deal_within(amount, weights, weights)
}

// Deals out an amount, and gives no share more than its limit.
pub fn deal_within(amount: Cents, weights: [Weight], limits: [Cents]) -> List<Cents> {
  proved require are_limits_for(limits, weights) and amount <= limits.sum()

  claim result == dealt_within(amount, weights, limits)

  var shares = head_start(amount, weights, limits)
  first = shares.sum()
  if first < amount {
    var queue = queue_for(shares, weights, limits)
    for count in first..amount {
      invariant shares.sum() == count and is_in_turn(shares, weights, limits)

      at = next_in_turn(edit queue, shares, weights, limits)
      proof one_more_is_in_turn(shares, weights, limits, at)
      shares[at] += 1
    }
  }

  proof in_turn_is_dealt(shares, weights, limits)
  shares
}

// Jumps to a point in the deal that's at most two cents for each share short of the amount.
fn head_start(amount: Cents, weights: [Weight], limits: [Cents]) -> List<Cents> {
  proved require are_limits_for(limits, weights) and amount <= limits.sum()

  claim 0 <= amount - result.sum() <= 2 * weights.size and is_in_turn(result, weights, limits)
  claim terminates

  if amount == limits.sum() { return limits }
  var low = max(amount - weights.size, 0), high = weights.sum()
  var shares = shares_at(low, weights, limits)
  proof rounding_is_in_turn(shares, weights, limits, low)

  // That's near enough unless limits held some shares back. Then the others have to go further.
  spec var too_many: [Int] = limits
  while amount - shares.sum() > 2 * weights.size {
    invariant low < high <= weights.sum()

    // The amount lies between the two levels.
    invariant are_at(low, shares, weights, limits) and shares.sum() <= amount
    invariant are_at(high, too_many, weights, limits) and too_many.sum() > amount
    decreases high - low

    prove if high == low + 1 { too_many.sum() <= shares.sum() + weights.size } by {
      next_level_is_near(shares, too_many, weights, limits, low)
    }

    middle = low + (high - low) / 2
    further = shares_at(middle, weights, limits)
    if further.sum() <= amount {
      low = middle
      shares = further
    } else {
      high = middle
      spec too_many = further
    }
  }

  proof rounding_is_in_turn(shares, weights, limits, low)
  shares
}

// The point in the deal where each share has its proportion of `level`, or else its limit.
fn shares_at(level: Cents, weights: [Weight], limits: [Cents]) -> List<Cents> {
  proved require are_limits_for(limits, weights) and level < weights.sum()

  claim are_at(level, result, weights, limits)

  whole = weights.sum()
  List.filled_by(weights.size, i => {
    part =
      weights[i].mul_div(level, whole, :half_up) else panic("a part of a weight fits where it does")
    min(part, limits[i])
  })
}

fn queue_for(shares: [Cents], weights: [Weight], limits: [Cents]) -> Heap<Turn> {
  require shares.size == weights.size, shares.size == limits.size

  claim is_queue_for(result.items(), shares, weights, limits)

  turns = List.filled_by(weights.size, at => turn_after(shares[at], at, weights, limits))
  Heap.of(turns, goes_first)
}

// Returns the share whose turn it is, and queues it for the cent after that one.
fn next_in_turn(
  edit queue: Heap<Turn>,
  shares: [Cents],
  weights: [Weight],
  limits: [Cents],
) -> Size {
  proved require is_queue_for(queue.items(), shares, weights, limits)

  claim is_next(result, shares, weights, limits)
  claim is_queue_for(
    queue.items(),
    shares.with_item_at(result, shares[result] + 1),
    weights,
    limits,
  )

  spec before = queue.items()
  first = queue.peek() else panic("every share is in the queue")
  next = turn_after(first.cents + 1, first.at, weights, limits)
  proof turns_are_ordered(before)
  proof turns_are_ordered(before.with_item_at(0, next))
  proof first_is_queued_once(before, next.at)
  queue.replace_first(next, goes_first)
  next.at
}

pub proof fn deal_adds_up(amount: Int, weights: [Int]) {
  require 0 <= amount <= weights.sum(), every weight in weights { weight >= 0 }

  spec shares = dealt(amount, weights)
  claim shares.sum() == amount and every i, share in shares { 0 <= share <= weights[i] }
  claim if amount == weights.sum() { shares == weights }

  dealt_is_in_turn(amount, weights, weights)
}

pub proof fn deal_keeps_its_limits(amount: Int, weights: [Int], limits: [Int]) {
  require 0 <= amount <= limits.sum(), are_limits_for(limits, weights)

  spec shares = dealt_within(amount, weights, limits)
  claim shares.sum() == amount and are_limits_for(shares, limits)

  dealt_is_in_turn(amount, weights, limits)
}

// With less to deal, nobody has more.
pub proof fn less_raises_no_share(less: Int, more: Int, weights: [Int]) {
  require less <= more

  claim every i in 0..weights.size { 0 <= dealt(less, weights)[i] <= dealt(more, weights)[i] }
}

// With more to deal, or with lower limits, nobody is left further from their limit. Each deal stops
// when everyone has reached theirs.
pub proof fn less_is_left(more: Int, lower: [Int], amount: Int, limits: [Int], weights: [Int]) {
  require 0 <= amount <= more, are_limits_for(lower, limits), are_limits_for(limits, weights)

  spec later = dealt_within(min(more, lower.sum()), weights, lower)
  spec earlier = dealt_within(min(amount, limits.sum()), weights, limits)
  claim every i in 0..weights.size { lower[i] - later[i] <= limits[i] - earlier[i] }

  dealt_is_in_turn(min(more, lower.sum()), weights, lower)
  dealt_is_in_turn(min(amount, limits.sum()), weights, limits)

  // Otherwise everyone reaches their limit.
  if more < lower.sum() {
    prove every i in 0..weights.size { later[i] == lower[i] or later[i] >= earlier[i] } by {
      nobody_falls_behind(later, lower, earlier, limits, weights, i)
    }
  }
}

// Whether `share` is as near to `weight / whole` of `amount` as a deal among `count` shares comes:
// within half a cent, plus that fraction of half a cent for each share. Among equals that's a cent.
pub spec fn is_near(share: Int, amount: Int, weight: Int, whole: Int, count: Int) -> Bool {
  (2 * share - 1) * whole <= (2 * amount + count) * weight
    and (2 * amount - count) * weight <= (2 * share + 1) * whole
}

pub proof fn shares_are_near(amount: Int, weights: [Int], at: Int) {
  require 0 <= amount <= weights.sum(), 0 <= at < weights.size
  require every weight in weights { weight >= 0 }

  claim is_near(dealt(amount, weights)[at], amount, weights[at], weights.sum(), weights.size)

  shares = dealt(amount, weights)
  dealt_is_in_turn(amount, weights, weights)

  // Its last cent came before everyone's next, and its next comes after everyone's last.
  inequalities_add_up(weights, shares, 2 * shares[at] - 1, -weights[at], 2 * weights[at])
  inequalities_add_up(shares, weights, 2 * weights[at], -weights[at], 2 * shares[at] + 1)
}
