part of pricing

// What the dishes that an adjustment is on come to, at these prices.
spec fn price_under(adjustment: Adjustment, dishes: [Dish], prices: [Int]) -> Int {
  prices_under(adjustment, dishes, prices).sum()
}

spec fn prices_under(adjustment: Adjustment, dishes: [Dish], prices: [Int]) -> [Int] {
  claim result.size == prices.size

  range_list(0, prices.size).map(i => {
    if dishes.get(i) is some(dish) and adjustment.is_on(dish) { prices[i] } else { 0 }
  })
}

spec fn full_prices(dishes: [Dish]) -> [Int] { dishes.map(dish => dish.unit_price * dish.quantity) }

// Each fee is zero, or is on a dish that has a price.
spec fn can_carry(fees: [Adjustment], dishes: [Dish], prices: [Int]) -> Bool {
  every fee in fees { fee.amount == 0 or price_under(fee, dishes, prices) > 0 }
}

// Each discount's dishes could bear both it and every other discount that lists one of them. For a
// discount on the whole order, that's all of the discounts.
spec fn have_room(discounts: [Adjustment], dishes: [Dish], prices: [Int]) -> Bool {
  every discount in discounts {
    discounts.sum(other => rival_amount(other, discount)) <= price_under(discount, dishes, prices)
  }
}

spec fn rival_amount(other: Adjustment, discount: Adjustment) -> Int {
  if discount.dishes.is_empty() or other.dishes.any(id => discount.dishes.has(id)) {
    other.amount
  } else {
    0
  }
}

spec fn has_whole_order_last(discounts: [Adjustment]) -> Bool {
  every i, discount in discounts {
    every j in 0..i {
      discount.dishes.is_empty() or not discounts[j].dishes.is_empty()
    }
  }
}

// A dish's part of a fee is `amount * part / whole`. This is that part, and that whole.
spec fn basis_of(
  fee: Adjustment,
  at: Int,
  dishes: [Dish],
  prices: [Int],
  net: [Int],
) -> (Int, Int) {
  is_on_net = fee.amount <= price_under(fee, dishes, net)
  weights = prices_under(fee, dishes, if is_on_net { net } else { prices })
  (weights.get(at) else 0, max(weights.sum(), 1))
}

// The dish carries its proportion of each fee, rounded either down or up.
spec fn is_fair_fee(
  carried: Int,
  at: Int,
  fees: [Adjustment],
  dishes: [Dish],
  prices: [Int],
  net: [Int],
) -> Bool {
  fees.sum(fee => least_part(fee, at, dishes, prices, net))
    <= carried
    <= fees.sum(fee => most_part(fee, at, dishes, prices, net))
}

spec fn least_part(fee: Adjustment, at: Int, dishes: [Dish], prices: [Int], net: [Int]) -> Int {
  opaque

  (part, whole) = basis_of(fee, at, dishes, prices, net)
  (fee.amount * part).floor_div(whole)
}

spec fn most_part(fee: Adjustment, at: Int, dishes: [Dish], prices: [Int], net: [Int]) -> Int {
  opaque

  (part, whole) = basis_of(fee, at, dishes, prices, net)
  (fee.amount * part).ceil_div(whole)
}

// The discounts have been taken in full, and only from dishes that some discount is on. If there's
// only one, each dish's part is within a cent of its proportion.
spec fn are_left_by(net: [Int], discounts: [Adjustment], dishes: [Dish], prices: [Int]) -> Bool {
  net.size == prices.size
    and dishes.size == prices.size
    and net.sum() == prices.sum() - discounts.sum(discount => discount.amount)
    and (every i, price in prices { net[i] <= price })
    and (every discount in discounts {
      price_under(discount, dishes, net) + discount.amount <= price_under(discount, dishes, prices)
    })
    and (if discounts is [only] and only.amount > 0 {
      every i, part in prices_under(only, dishes, prices) {
        is_fair(prices[i] - net[i], only.amount, part, price_under(only, dishes, prices))
      }
    })
    and every i, dish in dishes {
      net[i] == prices[i] or discounts.any(discount => discount.is_on(dish))
    }
}

// Taking a discount costs its own dishes its amount. It costs another's dishes no more than that,
// and nothing if they're apart.
spec fn takes_from(
  taken: Adjustment,
  other: Adjustment,
  dishes: [Dish],
  before: [Int],
  after: [Int],
) -> Bool {
  fall = price_under(other, dishes, before) - price_under(other, dishes, after)
  fall >= (if other == taken { taken.amount } else { 0 })
    and if other.dishes.is_empty() or not taken.dishes.is_empty() {
      fall <= rival_amount(taken, other)
    }
}

proof fn takes_only_from_rivals(
  taken: Adjustment,
  other: Adjustment,
  dishes: [Dish],
  before: [Int],
  after: [Int],
) {
  require before.size == dishes.size, after.size == dishes.size
  require after.sum() == before.sum() - taken.amount
  require every i, dish in dishes {
    after[i] <= before[i] and (taken.is_on(dish) or after[i] == before[i])
  }

  claim takes_from(taken, other, dishes, before, after)
}

proof fn fair_is_rounded(share: Int, amount: Int, part: Int, whole: Int) {
  require whole > 0, is_fair(share, amount, part, whole)

  claim (amount * part).floor_div(whole) <= share <= (amount * part).ceil_div(whole)
}
