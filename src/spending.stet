// Ties the weights of a fee by price to what the receipts show. Only a proof in proved.stet uses
// this.

import ./delivery { Outcome }
import ./order { Diner, Order }
import ./pricing { Cost }
import ./statement { Receipt, Statement }
import ./trays { spending_is_on_the_tray, spending_of }

// What the dishes on a receipt cost at checkout, with their discounts and dish fees.
pub spec fn spent_on_dishes(receipt: Receipt) -> Int {
  receipt.lines.sum(line => if line.item.dish is none { 0 } else { line.item.ordered.total })
}

pub proof fn spending_is_on_the_receipts(
  statement: Statement,
  order: Order,
  costs: [Cost],
  outcomes: [Outcome],
) {
  require statement.is_fair_to(order.diners), statement.lists(order, costs, outcomes)
  require statement.adds_up(order), order.total() <= Int.max_value()

  spec receipts = statement.receipts
  claim every seat, receipt in receipts {
    spent_on_dishes(receipt) == spending_of(order, costs, :discounted)[seat]
  }

  claim receipts.sum(receipt => spent_on_dishes(receipt))
    == spending_of(order, costs, :discounted).sum()

  prove every seat, receipt in receipts {
    spent_on_dishes(receipt) == spending_of(order, costs, :discounted)[seat]
  } by {
    dishes_are_part_of_the_charge(receipt, order.diners[seat])
    spending_is_on_the_tray(receipt.items(), seat, order, costs, outcomes)
  }
}

proof fn dishes_are_part_of_the_charge(receipt: Receipt, diner: Diner) {
  require receipt.is_fair_to(diner)

  claim 0 <= spent_on_dishes(receipt) <= receipt.charged.total()
}
