import ./order { Adjustment }
import ./delivery { Delivered, outcomes_of }
import ./samples { came, dish, lunch, substitute }

fn share_in_full(order: Order) -> Shares {
  share_out(order, order.dishes.map(dish => Outcome.in_full(dish)))
}

fn delivered_totals(order: Order, delivered: [Delivered]) -> List<List<Int>> {
  trays = share_out(order, outcomes_of(order.dishes, delivered)).trays
  trays.map(tray => tray.map(item => Int(item.delivered.total)))
}

fn ordered_totals(shares: Shares) -> List<List<Int>> {
  shares.trays.map(tray => tray.map(item => Int(item.ordered.total)))
}

test "a dish is divided equally, and the first sharer listed gets the odd cent" {
  order = lunch([dish("pizza", 1000, ["cy", "ann", "bo"]), dish("tea", 250, ["bo"], quantity: 2)])
  expect ordered_totals(share_in_full(order)) == [[333], [333, 500], [334]]
}

test "someone who takes two portions pays for two" {
  var order = lunch([dish("pizza", 900, ["ann", "bo"])])
  order.dishes[0].shares[1].portions = 2
  expect ordered_totals(share_in_full(order)) == [[300], [600], []]
}

test "a share shows its part of the discount and the fees, and is still within a cent" {
  var order = lunch([dish("pizza", 1001, ["ann", "bo"])])
  order.discounts = [Adjustment { name: "welcome", amount: 100 }]
  order.dish_fees = [Adjustment { name: "tax", amount: 81 }]
  trays = share_in_full(order).trays
  expect trays[0][0].ordered == Cost { price: 500, discount: 50, fees: 41, total: 491 }
  expect trays[1][0].ordered == Cost { price: 501, discount: 50, fees: 40, total: 491 }
}

test "a flat fee is divided equally among those who ordered" {
  var order = lunch([dish("steak", 3000, ["bo"]), dish("water", 0, ["cy"])])
  order.flat_fees = [FlatFee { name: "delivery", category: :delivery, amount: 499 }]
  expect ordered_totals(share_in_full(order)) == [[], [3000, 250], [0, 249]]
}

test "a missing dish takes its discount and its tax with it" {
  var order = lunch([dish("curry", 1200, ["ann"]), dish("cake", 600, ["bo"])])
  order.discounts = [Adjustment { name: "welcome", amount: 300 }]
  order.dish_fees = [Adjustment { name: "tax", amount: 150 }]
  expect delivered_totals(order, [came("curry"), came("cake")]) == [[1100], [550], []]
  expect delivered_totals(order, [came("curry", 0), came("cake")]) == [[0], [550], []]
}

test "a cheaper substitute keeps the same rates of discount and tax" {
  var order = lunch([dish("curry", 1200, ["ann"])])
  order.discounts = [Adjustment { name: "welcome", amount: 200 }]
  order.dish_fees = [Adjustment { name: "tax", amount: 100 }]
  outcomes = outcomes_of(order.dishes, [came("curry", 0, [substitute(900)])])
  expect share_out(order, outcomes).trays[0][0].delivered
    == Cost { price: 900, discount: 150, fees: 75, total: 825 }
}

test "those who share a dish share its shortage" {
  var order = lunch([dish("rolls", 300, ["ann", "bo"], quantity: 3)])
  order.dishes[0].shares[1].portions = 2
  expect delivered_totals(order, [came("rolls", 2)]) == [[200], [400], []]
}

test "a smaller cost never rounds up to a larger share" {
  var order = lunch([dish("mints", 1, ["ann", "bo", "cy"], quantity: 11)])
  order.dishes[0].shares[0].portions = 3
  order.dishes[0].shares[1].portions = 3
  expect ordered_totals(share_in_full(order)) == [[5], [5], [1]]

  // By portions, 10 cents would be 4, 4 and 2.
  expect delivered_totals(order, [came("mints", 10)]) == [[5], [4], [1]]
}
