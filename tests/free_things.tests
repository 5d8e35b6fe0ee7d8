// Which things count as having got something, and so keep a diner's flat fees.

import /src/concession { Concession, Grant }
import /src/delivery { Delivered }
import /src/order { Adjustment, Allowance, FlatFee, Order }
import /src/samples { came, dish, lunch, settled, split, substitute }
import /src/settlement { Settlement }
import /src/splits { no_money }

import ./lunches { Fate, Gestures, Lunch }

fn with_napkins() -> Order {
  var order = lunch([
    dish("curry", 1000, ["ann"]),
    dish("soup", 1000, ["bo"]),
    dish("napkins", 0, ["ann", "bo"]),
  ])

  order.flat_fees = [FlatFee { name: "delivery", category: :delivery, amount: 400 }]
  order
}

fn no_soup() -> List<Delivered> { [came("curry"), came("soup", 0), came("napkins")] }

test "free napkins don't cost a diner his delivery refund" {
  Settlement { refunds, statement, .. } = settled(with_napkins(), no_soup())
  expect refunds.map(refund => refund.amount) == [no_money, split(1200, 0), no_money]
  expect statement.bill.total == 1200 and statement.bill.waived == 200
}

test "the delivery goes back to whoever paid it, even after the dish was refunded" {
  is_covered = each(false, true)
  var order = with_napkins()
  if is_covered {
    order.diners[1].allowance = Allowance { limit: 2000, covers: [:food, :delivery] }
  }

  expect settled(order, no_soup()).refunds[1].amount
    == if is_covered { split(0, 1200) } else { split(1200, 0) }

  for_the_soup = if is_covered { split(0, 1000) } else { split(1000, 0) }
  expect settled(order, no_soup(), refunded: [no_money, for_the_soup]).refunds[1].amount
    == if is_covered { split(0, 200) } else { split(200, 0) }
}

test "a concession on delivery passes over the diner who got only napkins" {
  late = Concession { id: "late", amount: 300, fees: [:delivery] }
  Settlement { refunds, statement, grants } = settled(with_napkins(), no_soup(), [late])
  expect refunds.map(refund => refund.amount) == [split(200, 0), split(1200, 0), no_money]
  expect grants == [Grant { id: "late", given: 200, unused: 100 }]
  expect statement.bill.total == 1000
  expect statement.bill.waived == 200 and statement.bill.conceded == 200
}

test "a substitute for something free doesn't count, whatever it's worth" {
  delivered = [came("curry"), came("soup", 0), came("napkins", 0, [substitute(500)])]
  expect settled(with_napkins(), delivered).statement.receipts[1].owed == no_money
}

test "a free substitute for a priced dish counts" {
  delivered = [came("curry"), came("soup", 0, [substitute(0)]), came("napkins")]
  expect settled(with_napkins(), delivered).statement.receipts[1].owed == split(200, 0)
}

test "a dish that a discount made free counts" {
  var order = with_napkins()
  order.discounts = [Adjustment { name: "free soup", amount: 1000, dishes: ["soup"] }]
  delivered = [came("curry"), came("soup"), came("napkins")]
  expect settled(order, delivered).statement.receipts[1].owed == split(200, 0)
  expect settled(order, no_soup()).statement.receipts[1].owed == no_money
}

test "a priced dish counts, even if the diner's share of it rounds to nothing" {
  var order = with_napkins()
  order.dishes[2].unit_price = 1
  receipt = settled(order, no_soup()).statement.receipts[1]
  expect receipt.lines[1].item.ordered.price == 0
  expect receipt.owed == split(200, 0)
}

test "free things count for someone who ordered nothing else" {
  var order = with_napkins()
  _ = order.dishes.remove(1)
  expect settled(order, [came("curry"), came("napkins")]).statement.receipts[1].owed
    == split(200, 0)
  expect settled(order, [came("curry"), came("napkins", 0)]).statement.receipts[1].owed == no_money
}

test "if none of my priced dishes came, I owe nothing, whatever free things did" (
  lunch: Lunch,
  are_free: [Bool; 5],
  gestures: Gestures,
) {
  seat = each(0..3)
  var hungry = copy lunch, has_priced_dish = false
  for i, edit plate in hungry.plates {
    if are_free[i] { plate.price = 0 }
    if plate.price == 0 or plate.portions_of(seat) == 0 { continue }
    plate.fates = plate.fates.map(_ => Fate.missing)
    has_priced_dish = true
  }

  if has_priced_dish {
    expect hungry.settled(1, gestures).statement.receipts[seat].owed == no_money
  }
}
