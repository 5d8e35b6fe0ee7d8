// A slow, plain version of the rules in README.md and NOTES.md, down to the odd cents. It uses the
// library's types, and none of its functions.

import /src/order { Adjustment, Dish }

// Rounds each share down, and gives each odd cent to the first share that's furthest short.
pub fn divided(amount: Int, weights: [Int]) -> List<Int> {
  whole = weights.sum()
  if amount == 0 { return weights.map(_ => 0) }
  var shares = weights.map(weight => Int(i128(amount) * weight / whole))
  while shares.sum() < amount {
    shortfalls =
      List.filled_by(weights.size, i => { i128(amount) * weights[i] - i128(shares[i]) * whole })

    shares[shortfalls.find_where(short => short == shortfalls.max()) else panic("no shares")] += 1
  }

  shares
}

// The amounts, with zero for each dish that the adjustment isn't on.
pub fn only_on(adjustment: Adjustment, dishes: [Dish], amounts: [Int]) -> List<Int> {
  List.filled_by(dishes.size, i => {
    if adjustment.dishes.is_empty() or adjustment.dishes.has(dishes[i].id) { amounts[i] } else { 0 }
  })
}

pub fn full_prices(dishes: [Dish]) -> List<Int> {
  dishes.map(dish => dish.unit_price * dish.quantity)
}

pub fn net_prices(dishes: [Dish], discounts: [Adjustment]) -> List<Int> {
  var net = full_prices(dishes)
  on_some = discounts.filter(discount => not discount.dishes.is_empty())
  on_all = discounts.filter(discount => discount.dishes.is_empty())
  for discount in on_some + on_all {
    for i, cut in divided(discount.amount, only_on(discount, dishes, net)) { net[i] -= cut }
  }

  net
}
