// What each dish costs, once discounts and the fees that go by price are spread over the order.

part proofs/pricing

import ./money { Cents, Weight, divide, is_fair, scale }
import ./order { Adjustment, Dish, Order }
import ./refusal { Refusal }

// An amount to pay, and what it's made of.
pub data Cost { price: Cents, discount: Cents, fees: Cents, total: Cents }
  where discount <= price, total - fees == price - discount

pub fn Cost.new(price: Cents, discount: Cents, fees: Cents) -> Cost {
  require discount <= price

  Cost { price, discount, fees, total: price - discount + fees }
}

// The total when only `price` worth of a dish came.
pub spec fn Cost.total_at(self, price: Int) -> Int {
  if price >= @price or price < 0 { return @total }
  (@price - @discount) * price / @price + @fees * price / @price
}

pub proof fn total_falls_with_price(cost: Cost, less: Int, more: Int) {
  require 0 <= less <= more

  claim 0 <= cost.total_at(less) <= cost.total_at(more) <= cost.total
}

// The total is in proportion to the price, less under two cents of rounding.
pub proof fn total_follows_price(cost: Cost, price: Int) {
  require 0 <= price <= cost.price, cost.price > 0

  spec total = cost.total_at(price)
  claim total * cost.price <= cost.total * price < (total + 2) * cost.price
}

// The cost when only `price` worth of a dish came. The discount and the fees shrink in proportion,
// and aren't moved to other dishes, so no dish's cost depends on what became of another.
pub fn Cost.reduced_to(self, price: Cents) -> Cost {
  proved require price <= @price

  claim result.price == price and result.total <= @total
  claim result.total == @total_at(price)
  claim if price == @price { result == self }
  claim if price == 0 and @price > 0 { result.total == 0 }

  net = scale(@price - @discount, price, @price)
  Cost(price, price - net, scale(@fees, price, @price))
}

pub spec fn are_costs_of(costs: [Cost], dishes: [Dish]) -> Bool {
  costs.size == dishes.size and every i, dish in dishes { costs[i].is_for(dish) }
}

// A free dish carries no fees, which could never be refunded in proportion to its price.
pub spec fn Cost.is_for(self, dish: Dish) -> Bool {
  @price == dish.unit_price * dish.quantity and (@price > 0 or @total == 0)
}

// Returns a cost for each of the order's dishes.
pub fn dish_costs(order: Order) -> List<Cost> {
  spec full = full_prices(order.dishes)

  // Discounts that have room are never refused, and fees only if they have no price to go by.
  claim if have_room(order.discounts, order.dishes, full) {
    succeeds == can_carry(order.dish_fees, order.dishes, full)
  }

  claim if succeeds {
    are_costs_of(result, order.dishes)
      and result.sum(cost => cost.total) == order.total() - order.flat_fees.sum(fee => fee.amount)
  }

  // Each discount comes off its own dishes, and each fee is spread over its own by price.
  claim if succeeds {
    left = result.map(cost => cost.price - cost.discount)
    are_left_by(left, order.discounts, order.dishes, full) and every i, cost in result {
      is_fair_fee(cost.fees, i, order.dish_fees, order.dishes, full, left)
    }
  }

  // A dish carries no part of a discount or a fee that isn't on it.
  claim if succeeds {
    every i, dish in order.dishes {
      (result[i].discount == 0 or order.discounts.any(discount => discount.is_on(dish)))
        and (result[i].fees == 0 or order.dish_fees.any(fee => fee.is_on(dish)))
    }
  }

  claim if succeeds {
    result.sum(cost => cost.fees) == order.dish_fees.sum(fee => fee.amount)
  }

  prices: List<Cents> = order.dishes.map(dish => dish.unit_price * dish.quantity)
  net = discounted(order.dishes, prices, order.discounts)
  fees = spread_fees(order.dishes, prices, net, order.dish_fees)
  List.filled_by(prices.size, i => Cost(prices[i], prices[i] - net[i], fees[i]))
}

// Returns what's left of each price after the discounts.
fn discounted(dishes: [Dish], prices: [Cents], discounts: [Adjustment]) -> List<Cents> {
  require prices.size == dishes.size

  claim if succeeds { are_left_by(result, discounts, dishes, prices) }
  claim if have_room(discounts, dishes, prices) { succeeds }

  // A discount on many dishes can leave too little for a "free dessert" to take. So one on the
  // whole order always comes last, and if the rest don't fit as given, the narrowest come first.
  as_given = discounts.sorted_by(discount => discount.dishes.is_empty())
  take_in_turn(dishes, prices, as_given) catch _ {
    narrowest_first = discounts.sorted_by(discount => {
      (discount.dishes.is_empty(), Set.of(discount.dishes).size)
    })

    take_in_turn(dishes, prices, narrowest_first)
  }
}

// Each discount is divided by what's left of its dishes' prices, so none goes below zero.
fn take_in_turn(dishes: [Dish], prices: [Cents], discounts: [Adjustment]) -> List<Cents> {
  require prices.size == dishes.size

  claim if succeeds { are_left_by(result, discounts, dishes, prices) }
  claim if has_whole_order_last(discounts) and have_room(discounts, dishes, prices) { succeeds }

  var net = copy prices
  for at, discount in discounts {
    invariant net.size == prices.size and every i, price in prices { net[i] <= price }
    invariant are_left_by(net, discounts[..at], dishes, prices)
    invariant every other in discounts {
      price_under(other, dishes, net) <= price_under(other, dishes, prices)
    }

    invariant if has_whole_order_last(discounts) {
      every i in at..discounts.size {
        price_under(discounts[i], dishes, prices) - price_under(discounts[i], dishes, net)
          <= discounts[..at].sum(done => rival_amount(done, discounts[i]))
      }
    }

    // It and the rivals that came before it are only some of its rivals.
    prove discounts[..at].sum(done => rival_amount(done, discount)) + discount.amount
        <= discounts.sum(other => rival_amount(other, discount)) by {
      prove rival_amount(discount, discount) == discount.amount
    }

    weights = weights_for(discount, dishes, net)
    if discount.amount > weights.sum() {
      fail Refusal { reason: :discount_too_large, subject: discount.name }
    }

    cuts = divide(discount.amount, weights)
    spec before = net
    net = List.filled_by(net.size, i => net[i] - cuts[i])
    prove every other in discounts { takes_from(discount, other, dishes, before, net) } by {
      takes_only_from_rivals(discount, other, dishes, before, net)
    }
  }

  net
}

// Returns the total of each dish's fees.
fn spread_fees(dishes: [Dish], prices: [Cents], net: [Cents], fees: [Adjustment]) -> List<Cents> {
  require prices.size == dishes.size, net.size == dishes.size
  proved require every i, price in prices { net[i] <= price }

  claim succeeds == can_carry(fees, dishes, prices)
  claim if succeeds {
    every i, carried in result { is_fair_fee(carried, i, fees, dishes, prices, net) }
  }

  claim if succeeds {
    every i, price in prices { price > 0 or result[i] == 0 }
  }

  claim if succeeds {
    result.size == dishes.size and result.sum() == fees.sum(fee => fee.amount)
  }

  claim if succeeds {
    every i, dish in dishes { result[i] == 0 or fees.any(fee => fee.is_on(dish)) }
  }

  var totals: List<Cents> = List.filled(dishes.size, 0)
  for fee in fees {
    invariant totals.size == dishes.size

    parts = spread_fee(dishes, prices, net, fee)
    totals = List.filled_by(totals.size, i => totals[i] + parts[i])
  }

  totals
}

// A fee is divided by its dishes' discounted prices. One that's more than those wasn't worked out
// on them, so it goes by their full prices.
fn spread_fee(dishes: [Dish], prices: [Cents], net: [Cents], fee: Adjustment) -> List<Cents> {
  require prices.size == dishes.size, net.size == dishes.size
  proved require every i, price in prices { net[i] <= price }

  claim succeeds == (fee.amount == 0 or price_under(fee, dishes, prices) > 0)
  claim if succeeds { result.size == dishes.size and result.sum() == fee.amount }
  claim if succeeds {
    every i, part in result { part == 0 or (prices[i] > 0 and fee.is_on(dishes[i])) }
  }

  claim if succeeds {
    every i, part in result {
      least_part(fee, i, dishes, prices, net) <= part <= most_part(fee, i, dishes, prices, net)
    }
  }

  // A fee that's within the full prices never magnifies the odd cents that the discounts left.
  claim if succeeds and fee.amount <= price_under(fee, dishes, prices) {
    every i, one in dishes {
      every j, other in dishes {
        if fee.is_on(one) and fee.is_on(other) and prices[i] == prices[j] {
          result[i] - result[j] <= max(net[i] - net[j], 0) + 1
        }
      }
    }
  }

  var weights = weights_for(fee, dishes, net)
  if fee.amount > weights.sum() { weights = weights_for(fee, dishes, prices) }
  if fee.amount > 0 and weights.sum() == 0 {
    fail Refusal { reason: :fee_on_free_dishes, subject: fee.name }
  }

  parts = divide(fee.amount, weights)
  prove every i, part in parts {
    least_part(fee, i, dishes, prices, net) <= part <= most_part(fee, i, dishes, prices, net)
  } by {
    prove basis_of(fee, i, dishes, prices, net) == (weights[i], max(weights.sum(), 1))
    fair_is_rounded(part, fee.amount, weights[i], max(weights.sum(), 1))
  }

  parts
}

// Returns the prices, with zero for each dish that the adjustment isn't on.
fn weights_for(adjustment: Adjustment, dishes: [Dish], prices: [Cents]) -> List<Weight> {
  require prices.size == dishes.size

  claim result == prices_under(adjustment, dishes, prices)
  claim result.size == prices.size and every i, price in prices {
    result[i] == if adjustment.is_on(dishes[i]) { price } else { 0 }
  }

  if adjustment.dishes.is_empty() { return prices }
  listed = Set.of(adjustment.dishes)
  List.filled_by(prices.size, i => if listed.has(dishes[i].id) { prices[i] } else { 0 })
}
