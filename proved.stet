// Rules about more than one call. Each is proved of the real `checkout` and `settle`.

import ./src/delivery { Delivered }
import ./src/order { Order }
import ./src/settlement { Charge, Refund, no_money, settle }

// The same charges, with each refund added to what its diner has had back.
spec fn are_recorded(recorded: [Charge], charges: [Charge], refunds: [Refund]) -> Bool {
  recorded.size == charges.size and every i, charge in charges {
    recorded[i].diner == charge.diner
      and recorded[i].charged == charge.charged
      and every refund in refunds {
        if refund.diner == charge.diner {
          recorded[i].refunded.personal == charge.refunded.personal + refund.amount.personal
            and recorded[i].refunded.employer == charge.refunded.employer + refund.amount.employer
        }
      }
  }
}

// Once the refunds are recorded, the same report gives nothing more, and no new excess.
pub proof fn nothing_is_refunded_twice(
  order: Order,
  delivered: [Delivered],
  charges: [Charge],
  recorded: [Charge],
) {
  claim if settle(order, delivered, charges) returns first
      and settle(order, delivered, recorded) returns again
      and are_recorded(recorded, charges, first.refunds) {
    again.statement == first.statement and every seat, refund in again.refunds {
      refund.amount == no_money and refund.excess == first.refunds[seat].excess
    }
  }
}
