// Works out who owes what on a shared food order.

import ./src/order { Order }
import ./src/refusal { Refusal }

export fn check(order: Order) fails Refusal { order.check() }
