// Which changes to a generated lunch change its seal, and what's refunded if one gets through.

import /src/order { Adjustment, Category, Dish, Id, Order }
import /src/samples { charges_for }
import /src/seal { seal_of }
import /src/settlement { settle }
import /src/statement { checkout }

import ./changes { Change, changed }
import ./lunches { Lunch }

// Whether two orders differ only in what a seal leaves out.
fn are_the_same(one: Order, other: Order) -> Bool {
  dishes = one.dishes + other.dishes
  plainly(one, dishes) == plainly(other, dishes)
}

// The order with no names, and with what it covers or lists in a fixed sequence.
fn plainly(order: Order, dishes: [Dish]) -> Order {
  ids = dishes.map(dish => dish.id)
  var plain = copy order
  for edit diner in plain.diners {
    diner.allowance.covers = Category.all.filter(category => diner.allowance.covers.has(category))
  }

  for edit dish in plain.dishes { dish.name = "" }
  for edit fee in plain.flat_fees { fee.name = "" }
  plain.discounts = order.discounts.map(discount => plain_adjustment(discount, ids))
  plain.dish_fees = order.dish_fees.map(fee => plain_adjustment(fee, ids))
  plain
}

fn plain_adjustment(adjustment: Adjustment, ids: [Id]) -> Adjustment {
  Adjustment { ..adjustment, name: "", dishes: ids.filter(id => adjustment.dishes.has(id)) }
}

test "a seal changes just when the order does" (lunch: Lunch, changes: List<Change>) {
  var order = lunch.order(1)
  for change in changes {
    later = changed(order, change)
    expect (seal_of(later) == seal_of(order)) == are_the_same(later, order)
    order = later
  }
}

test "every receipt has the order's seal, in printable ASCII" (lunch: Lunch) {
  seal = seal_of(lunch.order(1))
  expect 1 <= seal.size <= 64 and seal.bytes.all(byte => byte is ' '..='~')
  receipts = checkout(lunch.order(1)).receipts + lunch.settled().statement.receipts
  expect receipts.all(receipt => receipt.seal == seal)
}

test "a changed order is refused, or refunds who really paid" (
  lunch: Lunch,
  changes: List<Change>,
) {
  var order = lunch.order(1)
  charges = charges_for(order)
  due = lunch.settled().refunds

  // The changes that get through pile up.
  for change in changes {
    later = changed(order, change)
    settlement = settle(later, lunch.delivered(1), charges) catch _ {
      expect not are_the_same(later, order)
      continue
    }

    expect due.all(refund => settlement.refunds.has(refund))
    order = later
  }
}
