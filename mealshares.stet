// Works out who owes what on a shared food order.

import ./src/order { Order }
import ./src/refusal { Refusal }
import ./src/statement { Statement }

export fn checkout(order: Order) -> Statement fails Refusal { statement.checkout(order) }
