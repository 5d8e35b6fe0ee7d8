// What has to be on each diner's tray, worked out from the order.
//
// It names what `divide` returns, to say that the odd cents at checkout depend on nothing but the
// order. `is_fair` says, apart from that, how large a share is.

import ../dealing { dealt, is_near, shares_are_near }
import ../delivery { Outcome }
import ../fee_weights { FeeWeights }
import ../money { Cents, Weight, divide, is_fair }
import ../order { Diner, Dish, FlatFee, Order }
import ../pricing { Cost, are_costs_of, total_falls_with_price }
import ../sharing { Item }

// The diner's share of each of their dishes, in the order's order, and then of each flat fee.
// Someone with no dishes has nothing. There's a cost and an outcome for each of the order's dishes.
pub spec fn is_tray_of(
  items: [Item],
  seat: Int,
  order: Order,
  costs: [Cost],
  outcomes: [Outcome],
) -> Bool {
  diner = order.diners.get(seat) else return false
  count = dishes_of(diner, order.dishes, order.dishes.size).size
  count <= items.size
    and are_dishes_of(items[..count], diner, order.dishes, order.dishes.size, costs, outcomes)
    and are_fees_of(items[count..], seat, order.flat_fees, fee_weights_of(order, costs))
}

// The places of those of the first `count` dishes that the diner has a share of.
pub spec fn dishes_of(diner: Diner, dishes: [Dish], count: Int) -> [Int] {
  claim every at in result {
    0 <= at < count and at < dishes.size and dishes[at].is_for(diner)
  }

  claim every at, dish in dishes {
    if at < count and dish.is_for(diner) { result.count_of(at) == 1 }
  }

  if count <= 0 { return [] }
  earlier = dishes_of(diner, dishes, count - 1)
  if dishes.get(count - 1) is some(dish) and dish.is_for(diner) {
    earlier + [count - 1]
  } else {
    earlier
  }
}

// Whether a cost at checkout is taken with its discounts or without. It has its dish fees either
// way.
pub spec type Basis = discounted | undiscounted

spec fn Basis.of_dish(self, cost: Cost) -> Cents {
  if self is :discounted { cost.total } else { as_weight(cost.price + cost.fees) }
}

pub spec fn Basis.of_item(self, item: Item) -> Cents {
  if self is :discounted { item.ordered.total } else { item.undiscounted }
}

pub spec fn fee_weights_of(order: Order, costs: [Cost]) -> FeeWeights {
  FeeWeights {
    heads: heads_of(order),
    spending: spending_of(order, costs, :discounted),
    undiscounted: spending_of(order, costs, :undiscounted),
  }
}

// One for each diner who has a share of some dish, and zero for the rest.
spec fn heads_of(order: Order) -> [Weight] {
  claim result.size == order.diners.size and every head in result { head <= 1 }

  order.diners.map(diner => min(dishes_of(diner, order.dishes, order.dishes.size).size, 1))
}

// What each diner's shares of dishes cost at checkout.
pub spec fn spending_of(order: Order, costs: [Cost], basis: Basis) -> [Weight] {
  claim result.size == order.diners.size and every spent in result { 0 <= spent <= Int.max_value() }

  order.diners.map(diner => as_weight(spent_by(diner, order.dishes, costs, basis)))
}

// A proof's sums have no limit, and `divide` takes only 64 bits. No accepted order comes to more.
pub spec fn as_weight(amount: Int) -> Weight { min(max(amount, 0), Int.max_value()) }

spec fn spent_by(diner: Diner, dishes: [Dish], costs: [Cost], basis: Basis) -> Int {
  if costs.size != dishes.size { return 0 }
  dishes_of(diner, dishes, dishes.size)
    .sum(at => share_of(diner, dishes[at], basis.of_dish(costs[at])))
}

// The diner's part of an amount that's divided by the dish's portions.
spec fn share_of(diner: Diner, dish: Dish, amount: Cents) -> Int {
  at = dish.shares.find_where(share => share.diner == diner.id) else return 0
  portions = dish.shares.map(share => share.portions)
  if portions.sum() > 0 and divide(amount, portions) returns _ {
    divide(amount, portions)[at]
  } else {
    0
  }
}

pub spec fn are_dishes_of(
  items: [Item],
  diner: Diner,
  dishes: [Dish],
  count: Int,
  costs: [Cost],
  outcomes: [Outcome],
) -> Bool {
  mine = dishes_of(diner, dishes, count)
  items.size == mine.size
    and costs.size == dishes.size
    and outcomes.size == dishes.size
    and every i, at in mine {
      is_diners_share(items[i], diner, dishes[at], costs[at], outcomes[at])
    }
}

pub spec fn is_diners_share(
  item: Item,
  diner: Diner,
  dish: Dish,
  cost: Cost,
  outcome: Outcome,
) -> Bool {
  opaque

  dish.shares.find_where(share => share.diner == diner.id) is some(at)
    and is_share(item, at, dish, cost, outcome, outcome.worth_within(diner.allowance.covers))
}

// The item is for the share that the dish lists at this place.
pub spec fn is_share(
  item: Item,
  at: Int,
  dish: Dish,
  cost: Cost,
  outcome: Outcome,
  coverable_price: Int,
) -> Bool {
  opaque

  portions = dish.shares.map(share => share.portions)
  item.name == dish.name
    and item.category == dish.category
    and item.dish is some(shown)
    and shown.value == outcome
    and is_part(item.ordered.total, at, cost.total, portions)
    and is_part(item.undiscounted, at, Basis.undiscounted.of_dish(cost), portions)
    and divide(cost.total, portions) returns _
    and item.delivered.total
      == dealt(cost.total_at(outcome.worth()), divide(cost.total, portions))[at]
    and item.coverable == dealt(cost.total_at(coverable_price), divide(cost.total, portions))[at]
}

pub spec fn are_fees_of(items: [Item], seat: Int, fees: [FlatFee], weights: FeeWeights) -> Bool {
  if weights.heads.get(seat) != 1 { return items.is_empty() }
  items.size == fees.size
    and every i, fee in fees { is_fee_share(items[i], seat, fee, weights_of(fee, weights)) }
}

// What a flat fee is divided by.
spec fn weights_of(fee: FlatFee, weights: FeeWeights) -> [Weight] {
  FeeWeights { heads, spending, undiscounted } = weights
  if not fee.by_price { return heads }
  if fee.amount <= spending.sum() and spending.sum() > 0 { return spending }
  if fee.amount > spending.sum() and undiscounted.sum() > 0 { return undiscounted }
  heads
}

pub spec fn is_fee_share(item: Item, seat: Int, fee: FlatFee, weights: [Weight]) -> Bool {
  opaque

  item.name == fee.name
    and item.category == fee.category
    and item.dish is none
    and is_part(item.ordered.total, seat, fee.amount, weights)
}

pub spec fn is_part(part: Int, at: Int, amount: Cents, weights: [Weight]) -> Bool {
  0 <= at < weights.size <= 1 << 48
    and weights.sum() > 0
    and is_fair(part, amount, weights[at], weights.sum())
    and divide(amount, weights) returns _
    and part == divide(amount, weights)[at]
}

// A share of a short dish keeps its proportion of the dish's cost, and so does its coverable part.
pub proof fn share_keeps_its_proportion(
  item: Item,
  at: Int,
  dish: Dish,
  cost: Cost,
  outcome: Outcome,
  coverable_price: Int,
) {
  require coverable_price >= 0, is_share(item, at, dish, cost, outcome, coverable_price)

  spec paid = item.ordered.total
  spec sharers = dish.shares.size
  claim is_near(item.delivered.total, cost.total_at(outcome.worth()), paid, cost.total, sharers)
  claim is_near(item.coverable, cost.total_at(coverable_price), paid, cost.total, sharers)

  totals = divide(cost.total, dish.shares.map(share => share.portions))
  total_falls_with_price(cost, 0, outcome.worth())
  total_falls_with_price(cost, 0, coverable_price)
  shares_are_near(cost.total_at(outcome.worth()), totals, at)
  shares_are_near(cost.total_at(coverable_price), totals, at)
}

// Whatever came, the dishes on a tray cost at checkout what the order says that they do.
pub proof fn tray_costs_its_shares(
  items: [Item],
  diner: Diner,
  dishes: [Dish],
  costs: [Cost],
  outcomes: [Outcome],
  basis: Basis,
) {
  require are_dishes_of(items, diner, dishes, dishes.size, costs, outcomes)

  claim items.sum(item => basis.of_item(item)) == spent_by(diner, dishes, costs, basis)

  prove every i, at in dishes_of(diner, dishes, dishes.size) {
    basis.of_item(items[i]) == share_of(diner, dishes[at], basis.of_dish(costs[at]))
  } by {
    share_is_its_cost(items[i], diner, dishes[at], costs[at], outcomes[at])
  }
}

pub proof fn share_is_its_cost(item: Item, diner: Diner, dish: Dish, cost: Cost, outcome: Outcome) {
  require is_diners_share(item, diner, dish, cost, outcome)

  claim item.dish is not none
  claim every basis: Basis {
    basis.of_item(item) == share_of(diner, dish, basis.of_dish(cost))
  }
}

// A tray's coverable amounts were worked out for its own diner's allowance.
pub proof fn tray_suits_allowance(
  items: [Item],
  seat: Int,
  order: Order,
  costs: [Cost],
  outcomes: [Outcome],
) {
  require 0 <= seat < order.diners.size, is_tray_of(items, seat, order, costs, outcomes)
  require are_costs_of(costs, order.dishes)

  spec diner = order.diners[seat]
  claim every item in items { item.suits(diner.allowance) }

  mine = dishes_of(diner, order.dishes, order.dishes.size)
  prove every i, at in mine { items[i].suits(diner.allowance) } by {
    share_suits_allowance(items[i], diner, order.dishes[at], costs[at], outcomes[at])
  }
}

proof fn share_suits_allowance(item: Item, diner: Diner, dish: Dish, cost: Cost, outcome: Outcome) {
  require is_diners_share(item, diner, dish, cost, outcome), cost.is_for(dish)

  claim item.suits(diner.allowance)
}
