// Works out who owes what on a shared food order.

import ./src/order { Order }
import ./src/sharing
import ./src/refusal { Refusal }

export fn share_out(order: Order) -> sharing.Shares fails Refusal {
  order.check()
  sharing.share_out(order)
}
