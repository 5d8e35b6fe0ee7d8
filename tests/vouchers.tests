// Who pays the tax and the tip when the discounts leave little or nothing.

import /src/money { Cents }
import /src/order { Adjustment, Allowance, Diner, Dish, FlatFee, Id, Order }
import /src/refusal { Refusal }
import /src/samples { came, charges_for, dish, settled, split, work_lunch }
import /src/settlement { Charge, Settlement, settle }
import /src/statement { checkout }

import ./model { full_prices, net_prices, only_on }

fn ids(count: Int) -> List<Id> { List.filled_by(count, i => "diner {i}") }

// The discount and the tax are on the whole order, and the tip goes by price.
fn order_of(diners: [Id], dishes: [Dish], off: Cents, tax: Cents, tip: Cents) -> Order {
  Order {
    diners: diners.map(id => Diner { id }),
    dishes,
    discounts: [Adjustment { name: "voucher", amount: off }],
    dish_fees: [Adjustment { name: "tax", amount: tax }],
    flat_fees: [FlatFee { name: "tip", category: :tip, amount: tip, by_price: true }],
  }
}

// Each dish has its diner's id.
fn twelve_dishes(price: Cents) -> List<Dish> { ids(12).map(id => dish(id, price, [id])) }

fn cards_charged(order: Order) -> List<Int> {
  checkout(order).receipts.map(receipt => Int(receipt.charged.personal))
}

test "a voucher that leaves four cents doesn't put the tax and the tip on four diners" {
  order = order_of(ids(12), twelve_dishes(1667), off: 20000, tax: 1600, tip: 4000)
  expect cards_charged(order) == [468, 468, 468, 468, 466, 466, 466, 466, 467, 467, 467, 467]
  expect checkout(order).bill.total == 5604
}

test "the tax and the tip don't vanish with the dish that has the voucher's last cent" {
  order = order_of(ids(12), twelve_dishes(1500), off: 17999, tax: 1440, tip: 3600)
  expect cards_charged(order) == List.filled(11, 420) + [421]

  delivered = ids(12).map(id => came(id, if id == "diner 11" { 0 } else { 1 }))
  settlement = settled(order, delivered)
  expect settlement.refunds.map(refund => refund.amount)
    == List.filled(11, split(0, 0)) + [split(421, 0)]
  expect settlement.statement.bill.total == 4620
}

test "those who share a dish share the tip, though one of them has its last cent" {
  order = order_of(ids(12), [dish("tray", 18000, ids(12))], off: 17999, tax: 0, tip: 3600)
  expect cards_charged(order) == [301] + List.filled(11, 300)
}

test "a tip goes by what the shares would cost, and not by the prices on their lines" {
  order = order_of(ids(3), [dish("tray", 3000, ids(3))], off: 2999, tax: 0, tip: 3000)
  expect checkout(order).receipts.map(receipt => receipt.lines[0].item.ordered.price)
    == [1001, 1000, 999]
  expect cards_charged(order) == [1001, 1000, 1000]
}

test "a tip that's more than a shared dish costs goes by its portions" {
  var order = order_of(ids(2), [dish("tray", 3000, ids(2))], off: 2999, tax: 0, tip: 900)
  order.dishes[0].shares[0].portions = 2
  expect cards_charged(order) == [601, 300]
}

fn steak_and_soda(off: Cents, tax: Cents, tip: Cents) -> Order {
  order_of(["ann", "bo"], [dish("steak", 3000, ["ann"]), dish("soda", 200, ["bo"])], off, tax, tip)
}

fn with_steak_coupon(off: Cents, tax: Cents, tip: Cents) -> Order {
  var order = steak_and_soda(off, tax, tip)
  order.discounts[0].dishes = ["steak"]
  order
}

test "a free steak keeps a tax and a tip that are more than the soda costs" {
  expect cards_charged(with_steak_coupon(3000, tax: 320, tip: 640)) == [900, 260]
}

test "an employer pays the tax on a free steak, and gets it back if the steak is missing" {
  var order = with_steak_coupon(3000, tax: 320, tip: 640)
  order.diners[0].allowance = Allowance { limit: 1000, covers: [:food] }
  expect charges_for(order).map(charge => charge.charged) == [split(600, 300), split(260, 0)]

  Settlement { refunds, statement, .. } = settled(order, [came("steak", 0), came("soda")])
  expect refunds.map(refund => refund.amount) == [split(600, 300), split(0, 0)]
  expect statement.bill.total == 260 and statement.bill.waived == 600
}

test "a tip on an order that's free goes by its full prices" {
  expect cards_charged(steak_and_soda(3200, tax: 0, tip: 640)) == [600, 40]
}

test "a fee that's exactly what's left goes by that, and each fee is judged by itself" {
  expect cards_charged(with_steak_coupon(3000, tax: 200, tip: 400)) == [0, 800]
  expect cards_charged(with_steak_coupon(3000, tax: 200, tip: 401)) == [354, 447]
  expect cards_charged(with_steak_coupon(3000, tax: 200, tip: 408)) == [360, 448]
  expect cards_charged(with_steak_coupon(3000, tax: 201, tip: 0)) == [188, 213]

  var twice = with_steak_coupon(3000, tax: 200, tip: 400)
  twice.dish_fees.push(twice.dish_fees[0])
  twice.flat_fees.push(twice.flat_fees[0])
  expect cards_charged(twice) == [0, 1400]
}

test "a dish fee is set against what's left of its own dishes, and not of the order" {
  var order = with_steak_coupon(3000, tax: 320, tip: 0)
  order.dishes.push(dish("wine", 5000, ["bo"], :alcohol))
  order.dish_fees[0].dishes = ["steak", "soda"]
  expect cards_charged(order) == [300, 5220]
}

test "charges that put the tax and the tip on the soda are refused, under the same seal" {
  order = with_steak_coupon(3000, tax: 320, tip: 640)
  seal = "3dde5515cae45c8be535dfa23976a5a689363ffbedc8e61842dc20fd2ef6c73a"
  expect checkout(order).receipts[0].seal == seal

  charges = [Charge { diner: "bo", charged: split(1160, 0), seal }]
  expect settle(order, [came("steak"), came("soda")], charges) fails Refusal {
    reason: :charges_differ,
    subject: "ann",
  }
}

// The example in README.md's limits.
test "charges whose totals are right are settled by today's lines" {
  dishes = [dish("bowl", 3000, ["ann"]), dish("wine", 1000, ["ann"], :alcohol)]
  var order = work_lunch(dishes, 300, [:food])
  order.discounts = [
    Adjustment { name: "bowl day", amount: 2900, dishes: ["bowl"] },
    Adjustment { name: "wine day", amount: 900, dishes: ["wine"] },
  ]
  order.dish_fees = [Adjustment { name: "tax", amount: 400 }]
  charges = [Charge { diner: "ann", charged: split(300, 300) }]
  expect settle(order, [came("bowl", 0), came("wine")], charges).refunds[0].amount
    == split(100, 300)
}

test "a larger coupon can cost its owner more, unless it's listed before the wider discount" {
  (coupon, is_listed_first, charged) = each(
    (500, false, [0, 500]),
    (501, false, [166, 333]),
    (500, true, [167, 333]),
    (501, true, [166, 333]),
  )

  var order = order_of(ids(2), twelve_dishes(1000)[..2], off: 1000, tax: 0, tip: 0)
  order.discounts[0].dishes = ids(2)
  order.discounts.push(Adjustment { name: "coupon", amount: coupon, dishes: ids(1) })
  if is_listed_first { order.discounts.reverse() }
  expect cards_charged(order) == charged
}

test "a larger coupon can cost its owner more by leaving less than the fees" {
  expect cards_charged(with_steak_coupon(2800, tax: 320, tip: 640)) == [680, 680]
  expect cards_charged(with_steak_coupon(3000, tax: 320, tip: 640)) == [900, 260]
}

type Heads = Int where 2 <= it <= 12
type Price = Int where 1 <= it <= 3000
type Percent = Int where 0 <= it <= 100
type FewCents = Int where 0 <= it <= 40
type CourseNumber = Int where 0 <= it <= 2

// Everyone has one of their own, or an equal share of the same one.
data Course { price: Price, is_shared: Bool }

// A discount or a tax is on everyone's dishes of one course, or else on the whole order.
data Voucher { course: CourseNumber?, leaves: Leftover }
type Leftover = cents(FewCents) | percent(Percent)

// A tax or a tip is a percent of the full prices.
data Tax { course: CourseNumber?, percent: Percent }

// A party who all order alike, and perhaps a guest who has something else.
data Party {
  heads: Heads,
  courses: List<Course>,
  guests_dish: Price?,
  vouchers: List<Voucher>,
  taxes: List<Tax>,
  tips: List<Percent>,
} where 1 <= courses.size <= 3, 1 <= vouchers.size <= 3, taxes.size <= 2, tips.size <= 2

fn Party.dishes_of(self, course: Int) -> List<Dish> {
  Course { price, is_shared } = @courses[course % @courses.size]
  name = "course {course % @courses.size}"
  if is_shared { return [dish("shared {name}", price, ids(@heads))] }
  ids(@heads).map(id => dish("{id}'s {name}", price, [id]))
}

fn Party.adjustment(self, course: CourseNumber?) -> Adjustment {
  number = course else return Adjustment { name: "whole order", amount: 0 }
  Adjustment { name: "one course", amount: 0, dishes: @dishes_of(number).map(dish => dish.id) }
}

fn Party.order(self) -> Order {
  var order = Order { diners: ids(@heads + 1).map(id => Diner { id }) }
  for course in 0..@courses.size { order.dishes.append(@dishes_of(course)) }
  if @guests_dish is some(price) {
    order.dishes.push(dish("guest's", price, [order.diners[@heads].id]))
  }

  for voucher in @vouchers.sorted_by(each => each.course is none) {
    discount = @adjustment(voucher.course)
    left = only_on(discount, order.dishes, net_prices(order.dishes, order.discounts)).sum()
    kept = match voucher.leaves {
      :cents(cents) => min(cents, left)
      :percent(percent) => left * percent / 100
    }

    order.discounts.push(Adjustment { ..discount, amount: left - kept })
  }

  prices = full_prices(order.dishes)
  for tax in @taxes {
    fee = @adjustment(tax.course)
    amount = only_on(fee, order.dishes, prices).sum() * tax.percent / 100
    order.dish_fees.push(Adjustment { ..fee, amount })
  }

  order.flat_fees = @tips.map(percent => FlatFee {
    name: "tip",
    category: :tip,
    amount: prices.sum() * percent / 100,
    by_price: true,
  })

  order
}

test "those who order alike pay alike, however little the discounts leave" (party: Party) {
  // Like dishes differ by a cent for the discounts together, and by one for each tax. A tip passes
  // that difference on, without enlarging it, and adds its own odd cent.
  on_dishes = party.courses.size * (1 + party.taxes.size)
  allowed = on_dishes + party.tips.size * (on_dishes + 1)
  totals = cards_charged(party.order())[..party.heads].sorted()
  expect totals[party.heads - 1] - totals[0] <= allowed
}
