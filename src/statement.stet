// Everyone's receipts, and the bill that they add up to.

import ./delivery { Outcome }
import ./funding { Line, Split, fund }
import ./order { Diner, Id, Order }
import ./sharing { Item, share_out }

// There's a receipt for each of the order's diners, in the same order.
pub data Statement { receipts: List<Receipt> }

pub data Receipt { diner: Id, lines: List<Line>, charged: Split }

// The receipt's totals are those of its lines, and its employer pays only what the allowance
// allows.
pub spec fn Receipt.is_sound(self, diner: Diner) -> Bool {
  @diner == diner.id
    and (every line in @lines { line.is_funded(diner.allowance) })
    and @charged.personal == @lines.sum(line => line.charged.personal)
    and @charged.employer == @lines.sum(line => line.charged.employer)
    and @charged.employer <= diner.allowance.limit
}

// Works out what to charge each diner and their employer when the order is placed.
pub fn checkout(order: Order) -> Statement {
  claim if succeeds {
    result.receipts.size == order.diners.size
      and (every i, diner in order.diners { result.receipts[i].is_sound(diner) })
      and result.receipts.sum(receipt => receipt.charged.total()) == order.total()
  }

  order.check()
  trays = share_out(order, order.dishes.map(dish => Outcome.in_full(dish))).trays
  Statement { receipts: List.filled_by(trays.size, i => receipt_for(order.diners[i], trays[i])) }
}

fn receipt_for(diner: Diner, items: [Item]) -> Receipt {
  claim result.is_sound(diner)
  claim result.charged.total() == items.sum(item => item.ordered.total)

  lines = fund(items, diner.allowance)
  charged = Split {
    personal: lines.sum(line => line.charged.personal),
    employer: lines.sum(line => line.charged.employer),
  }

  Receipt { diner: diner.id, lines, charged }
}
