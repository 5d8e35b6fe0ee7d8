import ./order { FlatFee, Order }
import ./samples { bowl_and_pizza, dish, lunch, split, work_lunch }
import ./statement { checkout }

// What each line of each receipt has had conceded, if everything came.
fn conceded(order: Order, concession: Concession) -> List<List<Split>> {
  var statement = checkout(order)
  _ = concede(edit statement, concession)
  statement.receipts.map(receipt => receipt.lines.map(line => line.conceded))
}

// The same, with only each line's total.
fn totals(order: Order, concession: Concession) -> List<List<Int>> {
  conceded(order, concession).map(lines => lines.map(line => line.personal + line.employer))
}

test "a concession lowers what's owed on the line, the receipt and the bill, and is a credit" {
  var statement = checkout(bowl_and_pizza())
  before = copy statement.receipts[0]
  expect concede(edit statement, Concession { id: "cold", amount: 800, dishes: ["pizza"] })
    == Grant { id: "cold", given: 800, unused: 0 }

  amount = split(100, 300)
  pizza = Line { ..before.lines[1], owed: split(100, 300), credit: amount, conceded: amount }
  expect statement.receipts[0] == Receipt {
    ..before,
    lines: [before.lines[0], pizza, before.lines[2], before.lines[3]],
    owed: split(900, 1200),
    credit: amount,
    conceded: amount,
  }

  expect statement.bill.conceded == 800 and statement.bill.total == 3000
}

test "a concession is on what it lists, or else on all the dishes and no flat fee" {
  all = Concession { id: "sorry", amount: 9999 }
  order = bowl_and_pizza()
  expect totals(order, all) == [[1200, 800, 0, 0], [800, 0, 0]]
  expect totals(order, Concession { ..all, diners: ["bo"] }) == [[0, 0, 0, 0], [800, 0, 0]]
  expect totals(order, Concession { ..all, fees: [:tip] }) == [[0, 0, 0, 300], [0, 0, 300]]
  expect totals(order, Concession { ..all, fees: [:service] }) == [[0, 0, 0, 0], [0, 0, 0]]
  expect totals(order, Concession { ..all, dishes: ["bowl"], fees: [:delivery] })
    == [[1200, 0, 200, 0], [0, 200, 0]]
  expect totals(order, Concession { ..all, dishes: ["bowl"], fees: [:delivery], diners: ["bo"] })
    == [[0, 0, 0, 0], [0, 200, 0]]
}

test "a category stands for every flat fee that's in it" {
  var order = lunch([dish("soup", 500, ["ann"])])
  order.flat_fees = [
    FlatFee { name: "Courier", category: :tip, amount: 300 },
    FlatFee { name: "Kitchen", category: :tip, amount: 100, by_price: true },
  ]

  expect totals(order, Concession { id: "rude", amount: 200, fees: [:tip] })[0] == [0, 150, 50]
}

test "neither repeats nor sequence in its lists change a concession" {
  plain = Concession {
    id: "late",
    amount: 1003,
    dishes: ["bowl", "pizza"],
    fees: [:delivery, :tip],
  }

  jumbled = Concession {
    ..plain,
    dishes: ["pizza", "bowl", "pizza"],
    fees: [:tip, :tip, :delivery],
    diners: ["bo", "ann", "bo"],
  }

  expect conceded(bowl_and_pizza(), jumbled) == conceded(bowl_and_pizza(), plain)
}

test "a tie goes to the first diner, then to their earlier line, then to the employer" {
  order = work_lunch([dish("a", 400, ["bo", "ann"]), dish("b", 400, ["bo", "ann"])], 200, [:food])
  expect conceded(order, Concession { id: "late", amount: 3 })
    == [[split(1, 1), split(0, 1)], [split(0, 0), split(0, 0)], []]
}
