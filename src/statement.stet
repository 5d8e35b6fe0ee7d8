// Everyone's receipts, and the bill that they add up to.

import ./delivery { Outcome, are_outcomes_of }
import ./funding { Line, eligible_cost, fund, got_something, is_spread }
import ./money { Cents }
import ./order { Diner, Id, Order }
import ./pricing { Cost, dish_costs }
import ./proofs/trays { is_tray_of, tray_suits_allowance }
import ./seal { seal_of }
import ./sharing { Item, delivered_total, ordered_total, share_out }
import ./splits { Split, no_money, total_of }

// There's a receipt for each of the order's diners, in the same order.
pub data Statement { receipts: List<Receipt>, bill: Bill }

// The amounts are the totals of the lines.
pub data Receipt {
  diner: Id,
  lines: List<Line>,
  charged: Split,
  owed: Split,
  credit: Split,
  conceded: Split,
  waived: Cents,
  // The same for all of an order's receipts, whatever came.
  seal: Text,
}

// The whole order as it was delivered.
pub data Bill {
  price: Cents,
  discount: Cents,
  fees: Cents,
  waived: Cents,
  conceded: Cents = 0,
  total: Cents,
}

pub spec fn Statement.adds_up(self, order: Order) -> Bool {
  @receipts.sum(receipt => receipt.charged.total()) == order.total()
    and @receipts.sum(receipt => receipt.owed.total()) == @bill.total
    and @receipts.sum(receipt => receipt.waived) == @bill.waived
    and @receipts.sum(receipt => receipt.conceded.total()) == @bill.conceded
    and @bill.total == @bill.price - @bill.discount + @bill.fees - @bill.waived - @bill.conceded
}

// Each receipt has its own diner's shares, and nobody else's.
pub spec fn Statement.lists(self, order: Order, costs: [Cost], outcomes: [Outcome]) -> Bool {
  every seat, receipt in @receipts { is_tray_of(receipt.items(), seat, order, costs, outcomes) }
}

pub spec fn Receipt.items(self) -> [Item] { @lines.map(line => line.item) }

pub spec fn Statement.is_fair_to(self, diners: [Diner]) -> Bool {
  @receipts.size == diners.size and every i, diner in diners { @receipts[i].is_fair_to(diner) }
}

pub spec fn Receipt.is_fair_to(self, diner: Diner) -> Bool {
  allowance = diner.allowance
  is_served = got_something(@items())
  eligible = @lines.sum(line => eligible_cost(line.item, allowance))
  @diner == diner.id
    and @totals_its_lines()
    and @owed.personal + @credit.personal == @charged.personal
    and @owed.employer + @credit.employer == @charged.employer
    and @charged.employer == min(allowance.limit, eligible)
    and is_spread(@lines, allowance)
    and (every line in @lines { line.is_balanced() and line.respects(allowance) })
    and (every line in @lines { line.is_fairly_credited(allowance, is_served) })
}

pub spec fn Receipt.totals_its_lines(self) -> Bool {
  @charged.personal == @lines.sum(line => line.charged.personal)
    and @charged.employer == @lines.sum(line => line.charged.employer)
    and @owed.personal == @lines.sum(line => line.owed.personal)
    and @owed.employer == @lines.sum(line => line.owed.employer)
    and @conceded.personal == @lines.sum(line => line.conceded.personal)
    and @conceded.employer == @lines.sum(line => line.conceded.employer)
    and @waived == @lines.sum(line => line.waived)
}

pub spec fn Statement.is_sealed_with(self, seal: Text) -> Bool {
  every receipt in @receipts { receipt.seal == seal }
}

// Works out what to charge each diner and their employer when the order is placed.
pub fn checkout(order: Order) -> Statement {
  claim succeeds == (order.fits_together() and dish_costs(order) returns _)
  claim if succeeds { result.adds_up(order) and result.is_fair_to(order.diners) }
  claim if succeeds {
    result.lists(order, dish_costs(order), order.dishes.map(dish => Outcome.in_full(dish)))
  }

  claim if succeeds { result.is_sealed_with(seal_of(order)) }

  order.check()
  statement_for(order, order.dishes.map(dish => Outcome.in_full(dish)))
}

pub fn statement_for(order: Order, outcomes: [Outcome]) -> Statement {
  proved require order.fits_together() and are_outcomes_of(outcomes, order.dishes)

  claim succeeds == (dish_costs(order) returns _)
  claim if succeeds { result.adds_up(order) and result.is_fair_to(order.diners) }
  claim if succeeds { result.lists(order, dish_costs(order), outcomes) }
  claim if succeeds { result.is_sealed_with(seal_of(order)) }
  claim if succeeds {
    result.bill.price == outcomes.sum(outcome => outcome.worth()) and result.bill.conceded == 0
  }

  shares = share_out(order, outcomes)
  prove every seat, tray in shares.trays {
    every item in tray { item.suits(order.diners[seat].allowance) }
  } by {
    tray_suits_allowance(tray, seat, order, dish_costs(order), outcomes)
  }

  seal = seal_of(order)
  receipts =
    List.filled_by(order.diners.size, i => receipt_for(order.diners[i], shares.trays[i], seal))

  prove every seat, receipt in receipts { receipt.items() == shares.trays[seat] }

  // Between them, the receipts account for every tray.
  prove receipts.sum(receipt => receipt.charged.total()) == ordered_total(shares.trays)
  prove receipts.sum(receipt => receipt.owed.total() + receipt.waived)
    == delivered_total(shares.trays)

  // The bill comes from the whole dishes, and not from the shares that have to add up to it.
  price = shares.dishes.sum(cost => cost.price)
  discount = shares.dishes.sum(cost => cost.discount)
  fees = shares.dishes.sum(cost => cost.fees) + order.flat_fees.sum(fee => fee.amount)
  waived = receipts.sum(receipt => receipt.waived)

  // Each dish's total is made of the same three parts as the bill's.
  prove shares.dishes.sum(cost => cost.total)
    == price - discount + shares.dishes.sum(cost => cost.fees)

  bill = Bill { price, discount, fees, waived, total: price - discount + fees - waived }
  Statement { receipts, bill }
}

fn receipt_for(diner: Diner, items: [Item], seal: Str) -> Receipt {
  proved require every item in items { item.suits(diner.allowance) }

  claim result.is_fair_to(diner)
  claim result.items() == items and result.seal == seal and result.conceded == no_money
  claim result.charged.total() == items.sum(item => item.ordered.total)
  claim result.owed.total() + result.waived == items.sum(item => item.delivered.total)

  lines = fund(items, diner.allowance)

  // Each line accounts for its item, so the two payers' columns do between them.
  prove lines.sum(line => line.charged.total()) == items.sum(item => item.ordered.total)
  prove lines.sum(line => line.owed.total() + line.waived)
    == items.sum(item => item.delivered.total)

  // Each payer's columns balance, since they do on every line.
  prove lines.sum(line => line.owed.personal) + lines.sum(line => line.credit.personal)
    == lines.sum(line => line.charged.personal)
  prove lines.sum(line => line.owed.employer) + lines.sum(line => line.credit.employer)
    == lines.sum(line => line.charged.employer)

  Receipt {
    diner: diner.id,
    charged: total_of(lines, line => line.charged),
    owed: total_of(lines, line => line.owed),
    credit: total_of(lines, line => line.credit),
    conceded: no_money,
    waived: lines.sum(line => line.waived),
    lines,
    seal,
  }
}
