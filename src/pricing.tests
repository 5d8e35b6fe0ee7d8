import ./samples { cards_charged, dish, lunch }

fn curry_and_cake() -> Order {
  lunch([dish("curry", 1200, ["ann"]), dish("cake", 600, ["bo"])])
}

test "a discount and a tax on the whole order are divided by price" {
  var order = curry_and_cake()
  order.discounts = [Adjustment { name: "welcome", amount: 300 }]
  order.dish_fees = [Adjustment { name: "tax", amount: 100 }]
  expect dish_costs(order) == [Cost(1200, 200, 67), Cost(600, 100, 33)]
}

test "a discount or a fee on some dishes leaves the others alone" {
  var order = curry_and_cake()
  order.discounts = [Adjustment { name: "curry day", amount: 300, dishes: ["curry"] }]
  order.dish_fees = [Adjustment { name: "sugar tax", amount: 40, dishes: ["cake"] }]
  expect dish_costs(order) == [Cost(1200, 300, 0), Cost(600, 0, 40)]
}

test "a free dish takes none of the order's discount or tax, wherever it's listed" {
  welcome = Adjustment { name: "welcome", amount: 300 }
  free_cake = Adjustment { name: "free cake", amount: 600, dishes: ["cake"] }
  var order = curry_and_cake()
  order.discounts = if each(true, false) { [welcome, free_cake] } else { [free_cake, welcome] }
  order.dish_fees = [Adjustment { name: "tax", amount: 90 }]
  expect dish_costs(order) == [Cost(1200, 300, 90), Cost(600, 600, 0)]
}

test "a fee on dishes that were discounted to nothing goes by their full prices" {
  var order = curry_and_cake()
  order.discounts = [Adjustment { name: "on the house", amount: 1800 }]
  order.dish_fees = [Adjustment { name: "tax", amount: 90 }]
  expect dish_costs(order) == [Cost(1200, 1200, 60), Cost(600, 600, 30)]
}

test "a discount can't be more than what's left of its dishes' prices" {
  var order = curry_and_cake()
  order.discounts = [
    Adjustment { name: "first", amount: 400, dishes: ["cake"] },
    Adjustment { name: "second", amount: 201, dishes: ["cake"] },
  ]
  expect dish_costs(order) fails Refusal { reason: :discount_too_large, subject: "second" }
}

test "a fee that goes by price needs a price, unless it's zero" {
  var order = lunch([dish("water", 0, ["ann"])])
  order.dish_fees = [Adjustment { name: "tax", amount: 0 }]
  expect dish_costs(order) == [Cost(0, 0, 0)]
  order.dish_fees[0].amount = 1
  expect dish_costs(order) fails Refusal { reason: :fee_on_free_dishes, subject: "tax" }
}

test "a free dish fits inside a discount that lists it with others, whichever comes first" {
  food_offer = Adjustment { name: "food offer", amount: 300, dishes: ["curry", "cake"] }
  free_cake = Adjustment { name: "free cake", amount: 600, dishes: ["cake"] }
  var order = curry_and_cake()
  order.dishes.push(dish("beer", 500, ["cy"], :alcohol))
  order.discounts = if each(true, false) {
    [food_offer, free_cake]
  } else {
    [free_cake, food_offer]
  }

  expect dish_costs(order) == [Cost(1200, 300, 0), Cost(600, 600, 0), Cost(500, 0, 0)]
}

test "discounts that fit in the order given are taken in that order" {
  var order = curry_and_cake()
  order.discounts = [
    Adjustment { name: "food offer", amount: 300, dishes: ["curry", "cake"] },
    Adjustment { name: "cake day", amount: 500, dishes: ["cake"] },
  ]
  expect dish_costs(order) == [Cost(1200, 200, 0), Cost(600, 600, 0)]
}

test "discounts that overlap only in part have to be given in an order that fits" {
  var order = curry_and_cake()
  order.dishes.push(dish("tea", 200, ["cy"], :drink))
  order.discounts = [
    Adjustment { name: "food offer", amount: 300, dishes: ["curry", "cake"] },
    Adjustment { name: "free teatime", amount: 800, dishes: ["cake", "tea"] },
  ]
  expect dish_costs(order) fails Refusal { reason: :discount_too_large, subject: "free teatime" }
  order.discounts.reverse()
  expect dish_costs(order) == [Cost(1200, 300, 0), Cost(600, 600, 0), Cost(200, 200, 0)]
}

test "a larger coupon can cost its owner more, unless it's listed before the wider discount" {
  (coupon, is_listed_first, charged) = each(
    (500, false, [0, 500, 0]),
    (501, false, [166, 333, 0]),
    (500, true, [167, 333, 0]),
    (501, true, [166, 333, 0]),
  )

  var order = lunch([dish("curry", 1000, ["ann"]), dish("soup", 1000, ["bo"])])
  order.discounts = [
    Adjustment { name: "voucher", amount: 1000, dishes: ["curry", "soup"] },
    Adjustment { name: "coupon", amount: coupon, dishes: ["curry"] },
  ]
  if is_listed_first { order.discounts.reverse() }
  expect cards_charged(order) == charged
}

type Price = Int where 0 <= it <= 3000
type Quarters = Int where 0 <= it <= 4

// Any two of these are apart, or one is inside the other. A dish that's listed again counts once.
table Menu    | dishes: [Size] {
  whole_order | []
  everything  | [0, 1, 2, 3]
  food        | [0, 1, 2]
  sweets      | [1, 2]
  cake        | [1]
  pie         | [2, 2, 2, 2, 2]
  beer        | [3]
}

// Takes some quarters of what's left of each dish that it's on, so there's always room for it.
data Offer { menu: Menu, quarters: [Quarters; 4] }

test "nested discounts that the prices have room for are accepted in any order" (
  prices: [Price; 4],
  offers: List<Offer>,
) {
  var order = lunch(List.filled_by(4, i => dish("dish {i}", prices[i], ["ann"])))
  var left = List.filled_by(4, i => Int(prices[i]))
  for Offer { menu, quarters } in offers {
    var discount = Adjustment { name: menu.name, amount: 0 }
    for i in menu.dishes { discount.dishes.push(order.dishes[i].id) }
    for i in 0..4 {
      if menu is :whole_order or menu.dishes.has(i) {
        cut = left[i] * quarters[i] / 4
        left[i] -= cut
        discount.amount += cut
      }
    }

    order.discounts.push(discount)
  }

  if each(true, false) { order.discounts.reverse() }
  expect dish_costs(order).sum(cost => cost.total) == left.sum()
}
