// Who pays the tax and the tip when the discounts leave little or nothing.

import /src/money { Cents }
import /src/order { Adjustment, Diner, Dish, FlatFee, Id, Order }
import /src/samples { came, charges_for, dish, split }
import /src/settlement { settle }
import /src/statement { checkout }

fn ids(count: Int) -> List<Id> { List.filled_by(count, i => "diner {i}") }

// The discount and the tax are on the whole order, and the tip goes by price.
fn order_of(diners: [Id], dishes: [Dish], off: Cents, tax: Cents, tip: Cents) -> Order {
  Order {
    diners: diners.map(id => Diner { id }),
    dishes,
    discounts: [Adjustment { name: "voucher", amount: off }],
    dish_fees: [Adjustment { name: "tax", amount: tax }],
    flat_fees: [FlatFee { name: "tip", category: :tip, amount: tip, by_price: true }],
  }
}

// Each dish has its diner's id.
fn twelve_dishes(price: Cents) -> List<Dish> { ids(12).map(id => dish(id, price, [id])) }

fn cards_charged(order: Order) -> List<Int> {
  checkout(order).receipts.map(receipt => Int(receipt.charged.personal))
}

test "a voucher that leaves four cents doesn't put the tax and the tip on four diners" {
  order = order_of(ids(12), twelve_dishes(1667), off: 20000, tax: 1600, tip: 4000)
  expect cards_charged(order) == [468, 468, 468, 468, 466, 466, 466, 466, 467, 467, 467, 467]
  expect checkout(order).bill.total == 5604
}

test "the tax and the tip don't vanish with the dish that has the voucher's last cent" {
  order = order_of(ids(12), twelve_dishes(1500), off: 17999, tax: 1440, tip: 3600)
  expect cards_charged(order) == List.filled(11, 420) + [421]

  delivered = ids(12).map(id => came(id, if id == "diner 11" { 0 } else { 1 }))
  settlement = settle(order, delivered, charges_for(order))
  expect settlement.refunds.map(refund => refund.amount)
    == List.filled(11, split(0, 0)) + [split(421, 0)]
  expect settlement.statement.bill.total == 4620
}

test "those who share a dish share the tip, though one of them has its last cent" {
  order = order_of(ids(12), [dish("tray", 18000, ids(12))], off: 17999, tax: 0, tip: 3600)
  expect cards_charged(order) == [301] + List.filled(11, 300)
}

test "a tip goes by what the shares would cost, and not by the prices on their lines" {
  order = order_of(ids(3), [dish("tray", 3000, ids(3))], off: 2999, tax: 0, tip: 3000)
  expect checkout(order).receipts.map(receipt => receipt.lines[0].item.ordered.price)
    == [1001, 1000, 999]
  expect cards_charged(order) == [1001, 1000, 1000]
}

fn steak_and_soda(off: Cents, tax: Cents, tip: Cents) -> Order {
  order_of(["ann", "bo"], [dish("steak", 3000, ["ann"]), dish("soda", 200, ["bo"])], off, tax, tip)
}

fn with_steak_coupon(off: Cents, tax: Cents, tip: Cents) -> Order {
  var order = steak_and_soda(off, tax, tip)
  order.discounts[0].dishes = ["steak"]
  order
}

test "a free steak keeps a tax and a tip that are more than the soda costs" {
  expect cards_charged(with_steak_coupon(3000, tax: 320, tip: 640)) == [900, 260]
}

test "a tip on an order that's free goes by its full prices" {
  expect cards_charged(steak_and_soda(3200, tax: 0, tip: 640)) == [600, 40]
}

test "a fee that's exactly what's left goes by that, and each fee is judged by itself" {
  expect cards_charged(with_steak_coupon(3000, tax: 200, tip: 400)) == [0, 800]
  expect cards_charged(with_steak_coupon(3000, tax: 200, tip: 401)) == [354, 447]
  expect cards_charged(with_steak_coupon(3000, tax: 200, tip: 408)) == [360, 448]
  expect cards_charged(with_steak_coupon(3000, tax: 201, tip: 0)) == [188, 213]

  var twice = with_steak_coupon(3000, tax: 200, tip: 400)
  twice.dish_fees.push(twice.dish_fees[0])
  twice.flat_fees.push(twice.flat_fees[0])
  expect cards_charged(twice) == [0, 1400]
}

test "a dish fee is set against what's left of its own dishes, and not of the order" {
  var order = with_steak_coupon(3000, tax: 320, tip: 0)
  order.dishes.push(dish("wine", 5000, ["bo"], :alcohol))
  order.dish_fees[0].dishes = ["steak", "soda"]
  expect cards_charged(order) == [300, 5220]
}
