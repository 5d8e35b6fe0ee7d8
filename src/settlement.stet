// Compares what's owed with the money that has really moved, and says what to send back.

import ./conceding { concede_all }
import ./concession { Concession, Grant, are_concessions_for, check_concessions }
import ./delivery { Delivered, are_outcomes_of, are_reports_on, outcomes_of }
import ./order { Diner, Id, Order, are_distinct, check_known, positions }
import ./pricing { dish_costs }
import ./proofs/debts { are_granted, is_reduced, is_tallied }
import ./refusal { Refusal }
import ./seal { seal_of }
import ./splits { Split, no_money }
import ./statement { Receipt, Statement, statement_for }

// What a diner and their employer were charged at checkout, and have had back since. The seal is
// the one on their receipt from checkout, or is empty if that wasn't stored.
pub data Charge { diner: Id, charged: Split, refunded: Split = no_money, seal: Text = "" }

pub data Refund {
  diner: Id,
  // What to send back now.
  amount: Split,
  // How far earlier refunds went beyond the receipt's credit, as when a missing dish turns up.
  excess: Split,
}

// There's a refund for each of the order's diners, in the same order, though most may be zero.
// There's a grant for each concession, in the order given.
pub data Settlement { statement: Statement, refunds: List<Refund>, grants: List<Grant> }

// Each payer ends up with exactly their own credit, unless they've had more than that already. Then
// the excess is exactly how much more.
pub spec fn Refund.settles(self, receipt: Receipt, charge: Charge) -> Bool {
  receipt.charged == charge.charged
    and @amount.personal == max(receipt.credit.personal - charge.refunded.personal, 0)
    and @amount.employer == max(receipt.credit.employer - charge.refunded.employer, 0)
    and charge.refunded.personal + @amount.personal == receipt.credit.personal + @excess.personal
    and charge.refunded.employer + @amount.employer == receipt.credit.employer + @excess.employer
}

// No refund takes a payer past getting back all that they put in.
spec fn Refund.is_within(self, charge: Charge) -> Bool {
  @amount.personal <= max(charge.charged.personal - charge.refunded.personal, 0)
    and @amount.employer <= max(charge.charged.employer - charge.refunded.employer, 0)
}

// No diner has two charges, and nobody else has any.
spec fn are_charges_of(charges: [Charge], diners: [Diner]) -> Bool {
  are_distinct(charges.map(charge => charge.diner))
    and every charge in charges { diners.any(diner => diner.id == charge.diner) }
}

// The charges are the ones on the receipts, whatever has been refunded since.
pub spec fn match_receipts(charges: [Charge], diners: [Diner], receipts: [Receipt]) -> Bool {
  are_charges_of(charges, diners) and receipts.size == diners.size and every i, diner in diners {
    (receipts[i].charged == no_money or charges.any(charge => charge.diner == diner.id))
      and every charge in charges {
        if charge.diner == diner.id { charge.charged == receipts[i].charged }
      }
  }
}

pub spec fn have_no_seal_but(charges: [Charge], seal: Text) -> Bool {
  every charge in charges { charge.seal.is_empty() or charge.seal == seal }
}

// A diner who was charged nothing can be left out of the charges.
pub fn settle(
  order: Order,
  delivered: [Delivered],
  charges: [Charge],
  concessions: [Concession] = [],
) -> Settlement {
  claim if succeeds {
    order.fits_together()
      and are_reports_on(delivered, order.dishes)
      and are_concessions_for(concessions, order)
  }

  claim if succeeds {
    match_receipts(charges, order.diners, result.statement.receipts)
  }

  claim if succeeds {
    have_no_seal_but(charges, seal_of(order)) and result.statement.is_sealed_with(seal_of(order))
  }

  // If the order, the delivery and the concessions are valid, and no seal is wrong, only the
  // amounts or the diners in the charges can be refused.
  claim if fails
      and have_no_seal_but(charges, seal_of(order))
      and order.fits_together()
      and are_reports_on(delivered, order.dishes)
      and are_concessions_for(concessions, order)
      and dish_costs(order) returns _ {
    outcomes_of(order.dishes, delivered) returns _
      and statement_for(order, outcomes_of(order.dishes, delivered)) returns _
      and not match_receipts(
        charges,
        order.diners,
        statement_for(order, outcomes_of(order.dishes, delivered)).receipts,
      )
  }

  claim if succeeds {
    result.statement.adds_up(order)
      and is_tallied(result.statement)
      and result.statement.bill.conceded == result.grants.sum(grant => grant.given)
      and result.refunds.size == order.diners.size
  }

  // Each line is its diner's share of a dish, with what the delivery says of that dish.
  claim if succeeds {
    outcomes = outcomes_of(order.dishes, delivered)
    are_outcomes_of(outcomes, order.dishes)
      and (every outcome in outcomes { outcome.is_as_reported(delivered) })
      and result.statement.lists(order, dish_costs(order), outcomes)
  }

  // The concessions come off a fair statement for the delivery, and nothing else changes it.
  claim if succeeds {
    before = statement_for(order, outcomes_of(order.dishes, delivered))
    before.is_fair_to(order.diners)
      and before.lists(order, dish_costs(order), outcomes_of(order.dishes, delivered))
      and are_granted(result.statement, result.grants, before, concessions)
      and is_reduced(result.statement, before)
      and if concessions.is_empty() { result.statement == before }
  }

  claim if succeeds {
    every i, diner in order.diners {
      refund = result.refunds[i]
      refund.diner == diner.id
        and (if not charges.any(charge => charge.diner == diner.id) {
          result.statement.receipts[i].charged == no_money
            and refund.amount == no_money
            and refund.excess == no_money
        })
        and every charge in charges {
          if charge.diner == diner.id {
            refund.settles(result.statement.receipts[i], charge) and refund.is_within(charge)
          }
        }
    }
  }

  order.check()
  var statement = statement_for(order, outcomes_of(order.dishes, delivered))
  check_concessions(concessions, order)
  in_order = charges_of(order.diners, charges)
  for i, receipt in statement.receipts {
    // Otherwise the order or an allowance has changed since checkout, and we'd be guessing at who
    // paid for each item.
    if receipt.charged != in_order[i].charged {
      fail Refusal { reason: :charges_differ, subject: receipt.diner }
    }
  }

  // Only a seal shows a change that leaves those totals as they were. This is a loop of its own,
  // since a wrong total is reported before anyone's seal.
  for i, receipt in statement.receipts {
    if not in_order[i].seal.is_empty() and in_order[i].seal != receipt.seal {
      fail Refusal { reason: :order_changed, subject: receipt.diner }
    }
  }

  spec checked = statement.receipts
  prove match_receipts(charges, order.diners, checked)
  grants = concede_all(edit statement, concessions)
  prove every i, receipt in statement.receipts { receipt.charged == checked[i].charged }
  refunds = List.filled_by(in_order.size, i => refund_for(statement.receipts[i], in_order[i]))
  Settlement { statement, refunds, grants }
}

// Returns a charge for each diner.
fn charges_of(diners: [Diner], charges: [Charge]) -> List<Charge> {
  claim succeeds
    == (are_distinct(diners.map(diner => diner.id)) and are_charges_of(charges, diners))
  claim if succeeds {
    result.size == diners.size and every i, diner in diners {
      (result[i] == Charge { diner: diner.id, charged: no_money }
          or charges.any(charge => charge.diner == diner.id))
        and every charge in charges {
          if charge.diner == diner.id { result[i] == charge }
        }
    }
  }

  payers = charges.map(charge => charge.diner)
  check_known(payers, positions(diners.map(diner => diner.id), :repeated_diner), :unknown_diner)
  found = positions(payers, :repeated_diner)
  diners.map(diner => match found.get(diner.id) {
    some(at) => charges[at]
    none => Charge { diner: diner.id, charged: no_money }
  })
}

fn refund_for(receipt: Receipt, charge: Charge) -> Refund {
  Refund {
    diner: receipt.diner,
    amount: receipt.credit.beyond(charge.refunded),
    excess: charge.refunded.beyond(receipt.credit),
  }
}
