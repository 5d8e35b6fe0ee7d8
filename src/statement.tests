import ./order { Adjustment, FlatFee }
import ./delivery { Delivered, outcomes_of }
import ./samples { bowl_and_side, came, dish, lunch, split, substitute, work_lunch }

fn charges_by_line(receipt: Receipt) -> List<Split> { receipt.lines.map(line => line.charged) }

test "without an allowance, diners pay for themselves" {
  receipts = checkout(lunch([dish("pizza", 1000, ["ann", "bo"])])).receipts
  expect receipts.map(receipt => receipt.diner) == ["ann", "bo", "cy"]
  expect receipts.map(receipt => receipt.charged) == [split(500, 0), split(500, 0), split(0, 0)]
}

test "an allowance is spread over its items by cost" {
  expect charges_by_line(checkout(bowl_and_side()).receipts[0])
    == [split(300, 900), split(200, 600)]
}

test "allowance that one diner leaves doesn't pay for another's share" {
  order =
    work_lunch([dish("pizza", 1000, ["ann", "bo"]), dish("steak", 2000, ["bo"])], 1500, [:food])
  receipts = checkout(order).receipts
  expect receipts[0].charged == split(0, 500)
  expect receipts[1].charged == split(1000, 1500)
}

test "an allowance pays for neither an item that it doesn't cover nor the tax on it" {
  dishes = [dish("bowl", 1000, ["ann"]), dish("beer", 500, ["ann"], :alcohol)]
  var order = work_lunch(dishes, 5000, [:food, :delivery])
  order.dish_fees = [Adjustment { name: "tax", amount: 150 }]
  order.flat_fees = [
    FlatFee { name: "delivery", category: :delivery, amount: 300 },
    FlatFee { name: "tip", category: :tip, amount: 200 },
  ]
  expect charges_by_line(checkout(order).receipts[0])
    == [split(0, 1100), split(550, 0), split(0, 300), split(200, 0)]
}

fn after(order: Order, delivered: [Delivered]) -> Statement {
  statement_for(order, outcomes_of(order.dishes, delivered))
}

test "a missing dish is credited to those who paid for it, and frees no allowance for cash" {
  receipt = after(bowl_and_side(), [came("bowl", 0), came("side")]).receipts[0]
  expect receipt.credit == split(300, 900)
  expect receipt.owed == split(200, 600)
}

test "a diner gets nothing for a dish that their employer paid for, though they paid for beer" {
  order =
    work_lunch([dish("bowl", 1200, ["ann"]), dish("beer", 700, ["ann"], :alcohol)], 1500, [:food])
  expect after(order, [came("bowl", 0), came("beer")]).receipts[0].credit == split(0, 1200)
  expect after(order, [came("bowl"), came("beer", 0)]).receipts[0].credit == split(700, 0)
}

test "a cheaper substitute is credited in proportion, with the odd cent to the employer" {
  receipt = after(bowl_and_side(), [came("bowl", 0, [substitute(1001)]), came("side")]).receipts[0]
  expect receipt.credit == split(49, 150)
}

test "a dearer substitute costs nothing more" {
  statement = after(bowl_and_side(), [came("bowl", 0, [substitute(5000)]), came("side")])
  expect statement.receipts[0].owed == split(500, 1500)
  expect statement.bill.total == 2000
}

test "the employer's part of a substitute that it doesn't cover is waived" {
  statement = after(bowl_and_side(), [came("bowl"), came("side", 0, [substitute(800, :alcohol)])])
  expect statement.receipts[0].credit == split(0, 600)
  expect statement.bill == Bill { price: 2000, discount: 0, fees: 0, waived: 600, total: 1400 }
}

test "an employer still pays for delivery if only a substitute that it doesn't cover came" {
  var order = work_lunch([dish("bowl", 1200, ["ann"])], 2000, [:food, :delivery])
  order.flat_fees = [FlatFee { name: "delivery", category: :delivery, amount: 400 }]
  receipt = after(order, [came("bowl", 0, [substitute(1200, :dessert)])]).receipts[0]
  expect receipt.credit == split(0, 1200)
  expect receipt.owed == split(0, 400)
}

test "those who share a substitute are each covered by their own allowance" {
  var order = work_lunch([dish("rolls", 300, ["ann", "bo", "cy"], quantity: 3)], 1500, [:food])
  order.diners[1].allowance.covers.push(:drink)
  order.diners[2].allowance.covers.push(:dessert)
  statement = after(order, [came("rolls", 1, [substitute(240, :drink), substitute(90, :dessert)])])
  expect statement.receipts.map(receipt => receipt.owed)
    == [split(0, 100), split(0, 180), split(0, 130)]
  expect statement.receipts.map(receipt => receipt.waived) == [110, 30, 80]
}

test "a covered substitute for an uncovered dish doesn't draw on the allowance" {
  order = work_lunch([dish("beer", 700, ["ann"], :alcohol)], 1500, [:food])
  expect after(order, [came("beer", 0, [substitute(700)])]).receipts[0].owed == split(700, 0)
}

test "another unit missing from a shared dish raises nobody's share" {
  var order = lunch([dish("rolls", 1, ["ann", "bo", "cy"], quantity: 14)])
  order.dishes[0].shares[0].portions = 3
  order.dishes[0].shares[1].portions = 3

  // By largest remainders, these would be 5, 5 and 1, and then 4, 4 and 2.
  expect after(order, [came("rolls", 11)]).receipts.map(receipt => receipt.owed.personal)
    == [5, 5, 1]
  expect after(order, [came("rolls", 10)]).receipts.map(receipt => receipt.owed.personal)
    == [5, 4, 1]
}

test "someone who got nothing pays no flat fee, and the others pay no more of it" {
  var order =
    lunch([dish("soup", 600, ["ann", "bo"]), dish("tea", 200, ["bo"]), dish("water", 0, ["cy"])])
  order.flat_fees = [FlatFee { name: "delivery", category: :delivery, amount: 300 }]
  statement = after(order, [came("soup", 0), came("tea"), came("water")])
  expect statement.receipts.map(receipt => receipt.owed)
    == [split(0, 0), split(300, 0), split(100, 0)]
  expect statement.bill == Bill { price: 200, discount: 0, fees: 300, waived: 100, total: 400 }
}

test "the largest quantity, portions and substitute price don't overflow" {
  most = Int.max_value()
  var order = work_lunch([dish("rice", 1, ["ann", "bo"], quantity: most)], most, [:food])
  for edit share in order.dishes[0].shares { share.portions = most }
  statement = after(order, [came("rice", 1, [substitute(most, quantity: most - 2)])])
  expect statement.bill.total == most - 1
  expect statement.receipts[1].owed == split(0, most / 2)
}
