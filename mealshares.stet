// Works out who owes what on a shared food order.

import ./src/delivery { Delivered }
import ./src/order { Order }
import ./src/refusal { Refusal }
import ./src/settlement { Charge, Settlement }
import ./src/statement { Statement }

export fn checkout(order: Order) -> Statement fails Refusal { statement.checkout(order) }

export fn settle(order: Order, delivered: [Delivered], charges: [Charge]) -> Settlement
    fails Refusal {
  settlement.settle(order, delivered, charges)
}
