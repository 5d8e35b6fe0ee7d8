import ./money { Cents }
import ./order { Adjustment, FlatFee }
import ./samples { dish, lunch, work_lunch }

fn split(personal: Cents, employer: Cents) -> Split { Split { personal, employer } }

fn charges_by_line(receipt: Receipt) -> List<Split> { receipt.lines.map(line => line.charged) }

test "without an allowance, diners pay for themselves" {
  receipts = checkout(lunch([dish("pizza", 1000, ["ann", "bo"])])).receipts
  expect receipts.map(receipt => receipt.diner) == ["ann", "bo", "cy"]
  expect receipts.map(receipt => receipt.charged) == [split(500, 0), split(500, 0), split(0, 0)]
}

test "an allowance is spread over its items by cost" {
  order = work_lunch([dish("bowl", 1200, ["ann"]), dish("side", 800, ["ann"])], 1500, [:food])
  expect charges_by_line(checkout(order).receipts[0]) == [split(300, 900), split(200, 600)]
}

test "allowance that one diner leaves doesn't pay for another's share" {
  order =
    work_lunch([dish("pizza", 1000, ["ann", "bo"]), dish("steak", 2000, ["bo"])], 1500, [:food])
  receipts = checkout(order).receipts
  expect receipts[0].charged == split(0, 500)
  expect receipts[1].charged == split(1000, 1500)
}

test "an allowance pays for neither an item that it doesn't cover nor the tax on it" {
  dishes = [dish("bowl", 1000, ["ann"]), dish("beer", 500, ["ann"], :alcohol)]
  var order = work_lunch(dishes, 5000, [:food, :delivery])
  order.dish_fees = [Adjustment { name: "tax", amount: 150 }]
  order.flat_fees = [
    FlatFee { name: "delivery", category: :delivery, amount: 300 },
    FlatFee { name: "tip", category: :tip, amount: 200 },
  ]
  expect charges_by_line(checkout(order).receipts[0])
    == [split(0, 1100), split(550, 0), split(0, 300), split(200, 0)]
}
