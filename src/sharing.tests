import ./order { Adjustment }
import ./samples { dish, lunch }

fn ordered_totals(shares: Shares) -> List<List<Int>> {
  shares.trays.map(tray => tray.map(item => Int(item.ordered.total)))
}

test "a dish is divided equally, and the first sharer listed gets the odd cent" {
  order = lunch([dish("pizza", 1000, ["cy", "ann", "bo"]), dish("tea", 250, ["bo"], quantity: 2)])
  expect ordered_totals(share_out(order)) == [[333], [333, 500], [334]]
}

test "someone who takes two portions pays for two" {
  var order = lunch([dish("pizza", 900, ["ann", "bo"])])
  order.dishes[0].shares[1].portions = 2
  expect ordered_totals(share_out(order)) == [[300], [600], []]
}

test "a share shows its part of the discount and the fees, and is still within a cent" {
  var order = lunch([dish("pizza", 1001, ["ann", "bo"])])
  order.discounts = [Adjustment { name: "welcome", amount: 100 }]
  order.dish_fees = [Adjustment { name: "tax", amount: 81 }]
  trays = share_out(order).trays
  expect trays[0][0].ordered == Cost { price: 500, discount: 50, fees: 41, total: 491 }
  expect trays[1][0].ordered == Cost { price: 501, discount: 50, fees: 40, total: 491 }
}

test "a flat fee is divided equally among those who ordered" {
  var order = lunch([dish("steak", 3000, ["bo"]), dish("water", 0, ["cy"])])
  order.flat_fees = [FlatFee { name: "delivery", category: :delivery, amount: 499 }]
  expect ordered_totals(share_out(order)) == [[], [3000, 250], [0, 249]]
}
