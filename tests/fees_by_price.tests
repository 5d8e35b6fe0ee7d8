// Who pays a tax, or a flat fee that goes by price, however little the discounts leave.

import /src/money { Cents }
import /src/order { Adjustment, Allowance, Category, Diner, Dish, FlatFee, Id, Order }
import /src/samples { came, cards_charged, charges_for, dish, ids, lunch, settled, split }
import /src/settlement { Settlement }
import /src/statement { Bill, Statement, checkout }

fn ordered_by_line(order: Order) -> List<List<Int>> {
  checkout(order).receipts.map(receipt => receipt.lines.map(line => Int(line.item.ordered.total)))
}

fn owed_by_line(statement: Statement) -> List<List<Int>> {
  statement.receipts.map(receipt => receipt.lines.map(line => Int(line.owed.personal)))
}

// Ann's allowance is $50, Bo has none, and the tip is 20%.
fn steak_and_soup(covers: [Category]) -> Order {
  var order = lunch([dish("steak", 3000, ["ann"]), dish("soup", 1000, ["bo"])])
  order.diners[0].allowance = Allowance { limit: 5000, covers }
  order.flat_fees = [FlatFee { name: "tip", category: :tip, amount: 800, by_price: true }]
  order
}

test "a percentage tip goes by price, and an employer pays it only if it covers tips" {
  expect checkout(steak_and_soup([:food])).receipts.map(receipt => receipt.charged)
    == [split(600, 3000), split(1200, 0), split(0, 0)]
  expect checkout(steak_and_soup([:food, :tip])).receipts.map(receipt => receipt.charged)
    == [split(0, 3600), split(1200, 0), split(0, 0)]
}

test "a fee by price is waived for someone who got nothing, and moves to nobody else" {
  statement = settled(steak_and_soup([:food]), [came("steak", 0), came("soup")]).statement
  expect statement.receipts.map(receipt => receipt.credit)
    == [split(600, 3000), split(0, 0), split(0, 0)]
  expect statement.receipts[1].owed == split(1200, 0)
  expect statement.bill == Bill { price: 1000, discount: 0, fees: 800, waived: 600, total: 1200 }
}

test "a fee by price counts discounts and dish fees, and doesn't shrink with a missing dish" {
  var order =
    lunch([dish("steak", 3000, ["ann"]), dish("salad", 1000, ["ann"]), dish("soup", 1000, ["bo"])])
  order.discounts = [Adjustment { name: "steak day", amount: 1000, dishes: ["steak"] }]
  order.dish_fees = [Adjustment { name: "tax", amount: 400 }]
  order.flat_fees = [FlatFee { name: "tip", category: :tip, amount: 1001, by_price: true }]
  placed = checkout(order)
  expect owed_by_line(placed) == [[2200, 1100, 751], [1100, 250], []]
  expect placed.bill.total == 5401

  no_salad = settled(order, [came("steak"), came("salad", 0), came("soup")]).statement
  expect owed_by_line(no_salad) == [[2200, 0, 751], [1100, 250], []]
  expect no_salad.receipts[0].credit == split(1100, 0)
  expect no_salad.bill.total == 4301
}

test "a free dish bears none of a fee by price, unless the fee is more than the others cost" {
  var order = lunch([dish("bowl", 1000, ["ann"]), dish("soup", 500, ["bo"])])
  order.discounts = [Adjustment { name: "free bowl", amount: 1000, dishes: ["bowl"] }]
  order.flat_fees = [FlatFee { name: "service", category: :service, amount: 301, by_price: true }]
  expect ordered_by_line(order) == [[0, 0], [500, 301], []]

  order.discounts.push(Adjustment { name: "free soup", amount: 500, dishes: ["soup"] })
  expect ordered_by_line(order) == [[0, 201], [0, 100], []]
}

test "a fee by price is divided equally only if no dish has a price" {
  var order = lunch([dish("water", 0, ["ann"]), dish("mint", 0, ["bo"])])
  order.flat_fees = [FlatFee { name: "service", category: :service, amount: 301, by_price: true }]
  expect ordered_by_line(order) == [[0, 151], [0, 150], []]

  order.dishes[1].unit_price = 1
  order.discounts = [Adjustment { name: "free mint", amount: 1 }]
  expect ordered_by_line(order) == [[0, 0], [0, 301], []]
}

test "other flat fees don't count toward a fee by price" {
  var order = lunch([dish("steak", 3000, ["ann"]), dish("soup", 1000, ["bo"])])
  order.flat_fees = [
    FlatFee { name: "delivery", category: :delivery, amount: 2000 },
    FlatFee { name: "tip", category: :tip, amount: 800, by_price: true },
  ]
  expect ordered_by_line(order) == [[3000, 1000, 600], [1000, 1000, 200], []]
}

// The discount and the tax are on the whole order, and the tip goes by price.
fn order_of(diners: [Id], dishes: [Dish], off: Cents, tax: Cents, tip: Cents) -> Order {
  Order {
    diners: diners.map(id => Diner { id }),
    dishes,
    discounts: [Adjustment { name: "voucher", amount: off }],
    dish_fees: [Adjustment { name: "tax", amount: tax }],
    flat_fees: [FlatFee { name: "tip", category: :tip, amount: tip, by_price: true }],
  }
}

// Each dish has its diner's id.
fn twelve_dishes(price: Cents) -> List<Dish> { ids(12).map(id => dish(id, price, [id])) }

test "a voucher that leaves four cents doesn't put the tax and the tip on four diners" {
  order = order_of(ids(12), twelve_dishes(1667), off: 20000, tax: 1600, tip: 4000)
  expect cards_charged(order) == [468, 468, 468, 468, 466, 466, 466, 466, 467, 467, 467, 467]
  expect checkout(order).bill.total == 5604
}

test "the tax and the tip don't vanish with the dish that has the voucher's last cent" {
  order = order_of(ids(12), twelve_dishes(1500), off: 17999, tax: 1440, tip: 3600)
  expect cards_charged(order) == List.filled(11, 420) + [421]

  delivered = ids(12).map(id => came(id, if id == "diner 11" { 0 } else { 1 }))
  settlement = settled(order, delivered)
  expect settlement.refunds.map(refund => refund.amount)
    == List.filled(11, split(0, 0)) + [split(421, 0)]
  expect settlement.statement.bill.total == 4620
}

test "those who share a dish share the tip, though one of them has its last cent" {
  order = order_of(ids(12), [dish("tray", 18000, ids(12))], off: 17999, tax: 0, tip: 3600)
  expect cards_charged(order) == [301] + List.filled(11, 300)
}

test "a tip goes by what the shares would cost, and not by the prices on their lines" {
  order = order_of(ids(3), [dish("tray", 3000, ids(3))], off: 2999, tax: 0, tip: 3000)
  expect checkout(order).receipts.map(receipt => receipt.lines[0].item.ordered.price)
    == [1001, 1000, 999]
  expect cards_charged(order) == [1001, 1000, 1000]
}

test "a tip that's more than a shared dish costs goes by its portions" {
  var order = order_of(ids(2), [dish("tray", 3000, ids(2))], off: 2999, tax: 0, tip: 900)
  order.dishes[0].shares[0].portions = 2
  expect cards_charged(order) == [601, 300]
}

fn steak_and_soda(off: Cents, tax: Cents, tip: Cents) -> Order {
  order_of(["ann", "bo"], [dish("steak", 3000, ["ann"]), dish("soda", 200, ["bo"])], off, tax, tip)
}

fn with_steak_coupon(off: Cents, tax: Cents, tip: Cents) -> Order {
  var order = steak_and_soda(off, tax, tip)
  order.discounts[0].dishes = ["steak"]
  order
}

test "a free steak keeps a tax and a tip that are more than the soda costs" {
  expect cards_charged(with_steak_coupon(3000, tax: 320, tip: 640)) == [900, 260]
}

test "an employer pays the tax on a free steak, and gets it back if the steak is missing" {
  var order = with_steak_coupon(3000, tax: 320, tip: 640)
  order.diners[0].allowance = Allowance { limit: 1000, covers: [:food] }
  expect charges_for(order).map(charge => charge.charged) == [split(600, 300), split(260, 0)]

  Settlement { refunds, statement, .. } = settled(order, [came("steak", 0), came("soda")])
  expect refunds.map(refund => refund.amount) == [split(600, 300), split(0, 0)]
  expect statement.bill.total == 260 and statement.bill.waived == 600
}

test "a tip on an order that's free goes by its full prices" {
  expect cards_charged(steak_and_soda(3200, tax: 0, tip: 640)) == [600, 40]
}

test "a fee that's exactly what's left goes by that, and each fee is judged by itself" {
  expect cards_charged(with_steak_coupon(3000, tax: 200, tip: 400)) == [0, 800]
  expect cards_charged(with_steak_coupon(3000, tax: 200, tip: 401)) == [354, 447]
  expect cards_charged(with_steak_coupon(3000, tax: 200, tip: 408)) == [360, 448]
  expect cards_charged(with_steak_coupon(3000, tax: 201, tip: 0)) == [188, 213]

  var twice = with_steak_coupon(3000, tax: 200, tip: 400)
  twice.dish_fees.push(twice.dish_fees[0])
  twice.flat_fees.push(twice.flat_fees[0])
  expect cards_charged(twice) == [0, 1400]
}

test "a dish fee is set against what's left of its own dishes, and not of the order" {
  var order = with_steak_coupon(3000, tax: 320, tip: 0)
  order.dishes.push(dish("wine", 5000, ["bo"], :alcohol))
  order.dish_fees[0].dishes = ["steak", "soda"]
  expect cards_charged(order) == [300, 5220]
}

test "a larger coupon can cost its owner more by leaving less than the fees" {
  expect cards_charged(with_steak_coupon(2800, tax: 320, tip: 640)) == [680, 680]
  expect cards_charged(with_steak_coupon(3000, tax: 320, tip: 640)) == [900, 260]
}
