import ./samples { dish, lunch }

test "an order whose parts fit together is accepted" {
  expect lunch([dish("soup", 600, ["ann", "bo"]), dish("tea", 0, ["bo"])]).check() succeeds
}

test "an order needs a dish, and a dish needs a diner" {
  expect lunch([]).check() fails Refusal { reason: :no_dishes, .. }
  expect lunch([dish("soup", 600, [])]).check() fails Refusal {
    reason: :unshared_dish,
    subject: "soup",
  }
}

test "an id can't be used twice" {
  soup = dish("soup", 600, ["ann"])
  expect lunch([soup, soup]).check() fails Refusal { reason: :repeated_dish, subject: "soup" }
  expect lunch([dish("soup", 600, ["bo", "bo"])]).check() fails Refusal {
    reason: :repeated_diner,
    subject: "bo",
  }

  var order = lunch([soup])
  order.diners.push(Diner { id: "cy" })
  expect order.check() fails Refusal { reason: :repeated_diner, subject: "cy" }
}

test "shares, discounts and fees have to name what's in the order" {
  expect lunch([dish("soup", 600, ["Ann"])]).check() fails Refusal {
    reason: :unknown_diner,
    subject: "Ann",
  }

  order = lunch([dish("soup", 600, ["ann"])])
  on_stew = Adjustment { name: "stew day", amount: 100, dishes: ["stew"] }
  expect Order { ..order, discounts: [on_stew] }.check() fails Refusal {
    reason: :unknown_dish,
    subject: "stew",
  }

  expect Order { ..order, dish_fees: [on_stew] }.check() fails Refusal {
    reason: :unknown_dish,
    subject: "stew",
  }
}

test "a total that can't be counted is refused" {
  most = Int.max_value()
  order = lunch([dish("gold", most, ["ann"])])
  expect order.check() succeeds

  too_large = each(
    lunch([dish("gold", most, ["ann"], quantity: 2)]),
    lunch([dish("gold", most, ["ann"]), dish("mint", 1, ["bo"])]),
    Order { ..order, dish_fees: [Adjustment { name: "tax", amount: 1 }] },
    Order { ..order, flat_fees: [FlatFee { name: "tip", category: :tip, amount: 1 }] },
  )
  expect too_large.check() fails Refusal { reason: :too_large, .. }
}
