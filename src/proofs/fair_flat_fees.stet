// Lemmas for `flat_fees_are_fair` in proved.stet: where a fee's line is on a receipt, and that the
// weights of a fee by price are what the receipts show.

import ../delivery { Outcome }
import ../money { is_fair }
import ../order { Diner, Order }
import ../pricing { Cost }
import ../sharing { Item }
import ../statement { Receipt, Statement }
import ./trays {
  as_weight, dishes_of, is_tray_of, share_is_its_cost, spending_of, tray_costs_its_shares,
}

// What the dishes on a receipt cost at checkout, with their discounts and dish fees.
pub spec fn spent_on_dishes(receipt: Receipt) -> Int {
  receipt.lines.sum(line => if line.item.dish is none { 0 } else { line.item.ordered.total })
}

pub proof fn spending_is_on_the_receipts(
  statement: Statement,
  order: Order,
  costs: [Cost],
  outcomes: [Outcome],
) {
  require statement.is_fair_to(order.diners), statement.lists(order, costs, outcomes)
  require statement.adds_up(order), order.total() <= Int.max_value()

  spec receipts = statement.receipts
  claim every seat, receipt in receipts {
    spent_on_dishes(receipt) == spending_of(order, costs, :discounted)[seat]
  }

  claim receipts.sum(receipt => spent_on_dishes(receipt))
    == spending_of(order, costs, :discounted).sum()

  prove every seat, receipt in receipts {
    spent_on_dishes(receipt) == spending_of(order, costs, :discounted)[seat]
  } by {
    dishes_are_part_of_the_charge(receipt, order.diners[seat])
    spending_is_on_the_tray(receipt.items(), seat, order, costs, outcomes)
  }
}

proof fn dishes_are_part_of_the_charge(receipt: Receipt, diner: Diner) {
  require receipt.is_fair_to(diner)

  claim 0 <= spent_on_dishes(receipt) <= receipt.charged.total()
}

// What a diner spends is the cost of the dishes on their tray, and of nothing else.
proof fn spending_is_on_the_tray(
  items: [Item],
  seat: Int,
  order: Order,
  costs: [Cost],
  outcomes: [Outcome],
) {
  require 0 <= seat < order.diners.size, is_tray_of(items, seat, order, costs, outcomes)

  claim spending_of(order, costs, :discounted)[seat]
    == as_weight(items.sum(item => if item.dish is none { 0 } else { item.ordered.total }))

  diner = order.diners[seat]
  mine = dishes_of(diner, order.dishes, order.dishes.size)
  tray_costs_its_shares(items[..mine.size], diner, order.dishes, costs, outcomes, :discounted)
  prove every i, at in mine { items[i].dish is not none } by {
    share_is_its_cost(items[i], diner, order.dishes[at], costs[at], outcomes[at])
  }

  prove items[mine.size..].sum(item => if item.dish is none { 0 } else { item.ordered.total }) == 0
}

// Someone with a dish has an item for each flat fee, at the end of their tray.
pub proof fn fees_end_the_tray(
  items: [Item],
  seat: Int,
  at: Int,
  order: Order,
  costs: [Cost],
  outcomes: [Outcome],
) {
  require 0 <= seat < order.diners.size, 0 <= at < order.flat_fees.size
  require is_tray_of(items, seat, order, costs, outcomes)
  require order.dishes.any(dish => dish.is_for(order.diners[seat]))

  spec fee = order.flat_fees[at]
  spec spending = spending_of(order, costs, :discounted)
  spec undiscounted = spending_of(order, costs, :undiscounted)
  claim items.size >= order.flat_fees.size and {
    item = items[items.size - order.flat_fees.size + at]
    item.category == fee.category
      and (if fee.by_price and fee.amount <= spending.sum() and spending.sum() > 0 {
        is_fair(item.ordered.total, fee.amount, spending[seat], spending.sum())
      })
      and if fee.by_price and fee.amount > spending.sum() and undiscounted.sum() > 0 {
        is_fair(item.ordered.total, fee.amount, undiscounted[seat], undiscounted.sum())
      }
  }
}
