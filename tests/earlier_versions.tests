// Charges from the versions that divided a fee by what the discounts left, however little that was.

import /src/order { Adjustment, Diner, FlatFee, Order }
import /src/refusal { Refusal }
import /src/samples { came, dish, split, work_lunch }
import /src/settlement { Charge, settle }
import /src/statement { checkout }

test "charges that put the tax and the tip on the soda are refused, under the same seal" {
  order = Order {
    diners: [Diner { id: "ann" }, Diner { id: "bo" }],
    dishes: [dish("steak", 3000, ["ann"]), dish("soda", 200, ["bo"])],
    discounts: [Adjustment { name: "voucher", amount: 3000, dishes: ["steak"] }],
    dish_fees: [Adjustment { name: "tax", amount: 320 }],
    flat_fees: [FlatFee { name: "tip", category: :tip, amount: 640, by_price: true }],
  }

  seal = "3dde5515cae45c8be535dfa23976a5a689363ffbedc8e61842dc20fd2ef6c73a"
  expect checkout(order).receipts[0].seal == seal

  charges = [Charge { diner: "bo", charged: split(1160, 0), seal }]
  expect settle(order, [came("steak"), came("soda")], charges) fails Refusal {
    reason: :charges_differ,
    subject: "ann",
  }
}

// The example in README.md's limits.
test "charges whose totals are right are settled by today's lines" {
  dishes = [dish("bowl", 3000, ["ann"]), dish("wine", 1000, ["ann"], :alcohol)]
  var order = work_lunch(dishes, 300, [:food])
  order.discounts = [
    Adjustment { name: "bowl day", amount: 2900, dishes: ["bowl"] },
    Adjustment { name: "wine day", amount: 900, dishes: ["wine"] },
  ]
  order.dish_fees = [Adjustment { name: "tax", amount: 400 }]
  charges = [Charge { diner: "ann", charged: split(300, 300) }]
  expect settle(order, [came("bowl", 0), came("wine")], charges).refunds[0].amount
    == split(100, 300)
}
