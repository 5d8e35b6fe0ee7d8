// Rules about more than one call. Each is proved of the real `checkout` and `settle`.

import ./src/conceding { Debt }
import ./src/concession { Concession, are_concessions_for }
import ./src/delivery { Delivered, Outcome, are_outcomes_of, are_reports_on, outcomes_of }
import ./src/money { is_fair }
import ./src/order { Diner, Dish, Order }
import ./src/pricing { dish_costs }
import ./src/proofs/comparing { is_no_better_for, receipts_compare }
import ./src/proofs/comparing_concessions {
  concessions_compare, costs_no_more, credits_compare, credits_no_less, deliveries_compare,
  give_no_less, is_no_better_for_all,
}
import ./src/proofs/debts { is_in, is_under }
import ./src/proofs/fair_flat_fees {
  fees_end_the_tray, spending_is_on_the_receipts, spent_on_dishes,
}
import ./src/proofs/granting { all_off_clears, grants_are_determined, last_spares }
import ./src/proofs/no_meal_no_charge { nothing_stays_nothing, unserved_owes_nothing }
import ./src/proofs/trays { spending_of }
import ./src/seal { seal_of }
import ./src/settlement { Charge, Refund, have_no_seal_but, match_receipts, settle }
import ./src/splits { no_money }
import ./src/statement { checkout, statement_for }

// The same charges, with each refund added to what its diner has had back.
spec fn are_recorded(recorded: [Charge], charges: [Charge], refunds: [Refund]) -> Bool {
  recorded.size == charges.size and every i, charge in charges {
    recorded[i].diner == charge.diner
      and recorded[i].charged == charge.charged
      and every refund in refunds {
        if refund.diner == charge.diner {
          recorded[i].refunded.personal == charge.refunded.personal + refund.amount.personal
            and recorded[i].refunded.employer == charge.refunded.employer + refund.amount.employer
        }
      }
  }
}

// Once the refunds are recorded, the same report gives nothing more, and no new excess.
pub proof fn nothing_is_refunded_twice(
  order: Order,
  delivered: [Delivered],
  charges: [Charge],
  recorded: [Charge],
  concessions: [Concession],
) {
  claim if settle(order, delivered, charges, concessions) returns first
      and settle(order, delivered, recorded, concessions) returns again
      and are_recorded(recorded, charges, first.refunds) {
    again.statement == first.statement
      and again.grants == first.grants
      and every seat, refund in again.refunds {
        refund.amount == no_money and refund.excess == first.refunds[seat].excess
      }
  }

  if settle(order, delivered, charges, concessions) returns first
      and settle(order, delivered, recorded, concessions) returns again {
    before = statement_for(order, outcomes_of(order.dishes, delivered))
    grants_are_determined(
      again.statement, again.grants, first.statement, first.grants, before, concessions,
    )
  }
}

// Whatever came, a receipt says that its payers were charged what checkout said to charge them.
pub proof fn charges_are_those_of_checkout(
  order: Order,
  delivered: [Delivered],
  charges: [Charge],
  concessions: [Concession],
  seat: Int,
) {
  require 0 <= seat < order.diners.size

  claim if checkout(order) returns placed
      and settle(order, delivered, charges, concessions) returns settled {
    settled.statement.receipts[seat].charged == placed.receipts[seat].charged
  }

  if checkout(order) returns placed and settle(order, delivered, charges, concessions) returns _ {
    receipts_compare(
      statement_for(order, outcomes_of(order.dishes, delivered)),
      outcomes_of(order.dishes, delivered),
      placed,
      order.dishes.map(dish => Outcome.in_full(dish)),
      order,
      dish_costs(order),
      seat,
    )
  }
}

// An order that checkout accepted is settled, given those charges, with their seals or without,
// a report on each dish, and any concessions that are valid.
pub proof fn valid_reports_are_settled(
  order: Order,
  delivered: [Delivered],
  charges: [Charge],
  concessions: [Concession],
) {
  require are_reports_on(delivered, order.dishes), are_concessions_for(concessions, order)

  claim if checkout(order) returns placed
      and match_receipts(charges, order.diners, placed.receipts)
      and placed.receipts.any(receipt => have_no_seal_but(charges, receipt.seal)) {
    not (settle(order, delivered, charges, concessions) fails _)
  }

  if checkout(order) returns placed
      and outcomes_of(order.dishes, delivered) returns outcomes
      and statement_for(order, outcomes) returns final {
    prove if placed.receipts.any(receipt => have_no_seal_but(charges, receipt.seal)) {
      have_no_seal_but(charges, seal_of(order))
    }

    in_full = order.dishes.map(dish => Outcome.in_full(dish))
    prove every seat, receipt in final.receipts {
      receipt.charged == placed.receipts[seat].charged
    } by {
      receipts_compare(final, outcomes, placed, in_full, order, dish_costs(order), seat)
    }
  }
}

// One seal from checkout, on anyone's charge, is enough to refuse an order whose seal differs.
pub proof fn one_seal_guards_the_order(
  order: Order,
  given: Order,
  delivered: [Delivered],
  charges: [Charge],
  concessions: [Concession],
) {
  claim if checkout(order) returns placed
      and charges.any(charge => placed.receipts.any(receipt => receipt.seal == charge.seal))
      and settle(given, delivered, charges, concessions) returns _ {
    seal_of(given) == seal_of(order)
  }
}

// Without concessions, if a later report says that no more came of my dishes, neither I nor my
// employer owe more, whatever it says of anyone else's. So no earlier credit becomes an excess.
pub proof fn less_takes_back_no_refund(
  order: Order,
  seat: Int,
  earlier: [Delivered],
  earlier_charges: [Charge],
  later: [Delivered],
  later_charges: [Charge],
) {
  require 0 <= seat < order.diners.size

  claim if settle(order, earlier, earlier_charges) returns first
      and settle(order, later, later_charges) returns second
      and is_no_better_for(
        order.diners[seat],
        order.dishes,
        outcomes_of(order.dishes, later),
        outcomes_of(order.dishes, earlier),
      ) {
    before = first.statement.receipts[seat]
    after = second.statement.receipts[seat]
    after.owed.personal <= before.owed.personal
      and after.owed.employer <= before.owed.employer
      and after.credit.personal >= before.credit.personal
      and after.credit.employer >= before.credit.employer
  }

  if settle(order, earlier, earlier_charges) returns first
      and settle(order, later, later_charges) returns second {
    receipts_compare(
      second.statement,
      outcomes_of(order.dishes, later),
      first.statement,
      outcomes_of(order.dishes, earlier),
      order,
      dish_costs(order),
      seat,
    )
  }
}

// Adding concessions, raising them, or reporting that less came of anyone's dishes never raises
// what any payer owes on any line. So it takes back no refund either.
pub proof fn conceding_more_raises_no_line(
  order: Order,
  earlier: [Delivered],
  earlier_charges: [Charge],
  fewer: [Concession],
  later: [Delivered],
  later_charges: [Charge],
  more: [Concession],
) {
  require give_no_less(more, fewer)

  claim if settle(order, earlier, earlier_charges, fewer) returns first
      and settle(order, later, later_charges, more) returns second
      and is_no_better_for_all(
        order,
        outcomes_of(order.dishes, later),
        outcomes_of(order.dishes, earlier),
      ) {
    costs_no_more(second.statement, first.statement)
      and credits_no_less(second.statement, first.statement)
  }

  if settle(order, earlier, earlier_charges, fewer) returns first
      and settle(order, later, later_charges, more) returns second {
    less = outcomes_of(order.dishes, later)
    known = outcomes_of(order.dishes, earlier)
    if not is_no_better_for_all(order, less, known) { return }
    after = statement_for(order, less)
    before = statement_for(order, known)
    deliveries_compare(after, less, before, known, order, dish_costs(order))
    concessions_compare(
      second.statement, second.grants, after, more, first.statement, first.grants, before, fewer,
    )
    credits_compare(second.statement, first.statement)
  }
}

// A concession of 100 percent, anywhere in the list, leaves nothing owed on its lines.
pub proof fn all_off_leaves_nothing_owed(
  order: Order,
  delivered: [Delivered],
  charges: [Charge],
  concessions: [Concession],
  at: Size,
  seat: Size,
  line: Size,
) {
  require at < concessions.size, concessions[at].percent == 100

  claim if settle(order, delivered, charges, concessions) returns settled
      and settled.statement.receipts.get(seat) is some(receipt)
      and receipt.lines.get(line) is some(mine)
      and concessions[at].is_for(receipt.diner)
      and concessions[at].is_on(mine.item) {
    mine.owed == no_money
  }

  if settle(order, delivered, charges, concessions) returns settled
      and is_under(Debt { seat, line, payer: :card }, concessions[at], settled.statement) {
    before = statement_for(order, outcomes_of(order.dishes, delivered))
    card = Debt { seat, line, payer: :card }
    employer = Debt { seat, line, payer: :employer }
    all_off_clears(settled.statement, settled.grants, before, concessions, at, card)
    all_off_clears(settled.statement, settled.grants, before, concessions, at, employer)
  }
}

// One more concession, whether a percent or an amount, changes no line that it isn't on.
pub proof fn other_lines_are_untouched(
  order: Order,
  delivered: [Delivered],
  charges: [Charge],
  concessions: [Concession],
  seat: Size,
  line: Size,
) {
  require not concessions.is_empty()

  spec last = concessions.size - 1
  claim if settle(order, delivered, charges, concessions) returns settled
      and settle(order, delivered, charges, concessions[..last]) returns without
      and settled.statement.receipts.get(seat) is some(receipt)
      and receipt.lines.get(line) is some(mine)
      and not (concessions[last].is_for(receipt.diner) and concessions[last].is_on(mine.item)) {
    mine == without.statement.receipts[seat].lines[line]
  }

  card = Debt { seat, line, payer: :card }
  if settle(order, delivered, charges, concessions) returns settled
      and settle(order, delivered, charges, concessions[..last]) returns without
      and is_in(card, settled.statement)
      and not is_under(card, concessions[last], settled.statement) {
    before = statement_for(order, outcomes_of(order.dishes, delivered))
    last_spares(
      settled.statement, settled.grants, without.statement, without.grants, before, concessions,
      seat, line,
    )
  }
}

// Whether two deliveries say the same of each dish that this diner has a share of.
spec fn agree_for(diner: Diner, dishes: [Dish], one: [Delivered], other: [Delivered]) -> Bool {
  every dish in dishes {
    if dish.is_for(diner) {
      every report in one {
        if report.dish == dish.id { other.has(report) }
      }
    }
  }
}

// Without concessions, what becomes of other people's dishes doesn't change what I owe, or what my
// employer does.
pub proof fn others_dishes_cost_me_nothing(
  order: Order,
  seat: Int,
  one: [Delivered],
  one_charges: [Charge],
  other: [Delivered],
  other_charges: [Charge],
) {
  require 0 <= seat < order.diners.size, agree_for(order.diners[seat], order.dishes, one, other)

  claim if settle(order, one, one_charges) returns a
      and settle(order, other, other_charges) returns b {
    a.statement.receipts[seat].owed == b.statement.receipts[seat].owed
      and a.statement.receipts[seat].credit == b.statement.receipts[seat].credit
  }

  if settle(order, one, one_charges) returns a and settle(order, other, other_charges) returns b {
    ones = outcomes_of(order.dishes, one)
    others = outcomes_of(order.dishes, other)
    prove every at, dish in order.dishes {
      if dish.is_for(order.diners[seat]) { ones[at] == others[at] }
    }

    receipts_compare(a.statement, ones, b.statement, others, order, dish_costs(order), seat)
    receipts_compare(b.statement, others, a.statement, ones, order, dish_costs(order), seat)
  }
}

// Whatever came, my employer pays none of a flat fee that it doesn't cover, and my part of one that
// goes by price is within a cent of my proportion. That's of what the receipts say the dishes cost
// or, if the fee is more than that, of what they would cost without the discounts.
pub proof fn flat_fees_are_fair(order: Order, outcomes: [Outcome], seat: Int, at: Int) {
  require order.fits_together(), are_outcomes_of(outcomes, order.dishes)
  require 0 <= seat < order.diners.size, 0 <= at < order.flat_fees.size
  require order.dishes.any(dish => dish.is_for(order.diners[seat]))

  claim if statement_for(order, outcomes) returns final {
    fee = order.flat_fees[at]
    mine = final.receipts[seat]
    line = mine.lines[mine.lines.size - order.flat_fees.size + at]
    spent = final.receipts.sum(receipt => spent_on_dishes(receipt))
    undiscounted = spending_of(order, dish_costs(order), :undiscounted)
    (order.diners[seat].allowance.covers.has(fee.category) or line.charged.employer == 0)
      and line.owed.personal <= line.charged.personal
      and line.owed.employer <= line.charged.employer
      and (if fee.by_price and fee.amount <= spent and spent > 0 {
        is_fair(line.charged.total(), fee.amount, spent_on_dishes(mine), spent)
      })
      and if fee.by_price and fee.amount > spent and undiscounted.sum() > 0 {
        is_fair(line.charged.total(), fee.amount, undiscounted[seat], undiscounted.sum())
      }
  }

  if statement_for(order, outcomes) returns final {
    spending_is_on_the_receipts(final, order, dish_costs(order), outcomes)
    fees_end_the_tray(final.receipts[seat].items(), seat, at, order, dish_costs(order), outcomes)
  }
}

// The diner ordered something that has a price, and nothing came for any such dish of theirs.
spec fn got_no_priced_dish(diner: Diner, dishes: [Dish], delivered: [Delivered]) -> Bool {
  dishes.any(dish => dish.is_for(diner) and dish.unit_price > 0) and every dish in dishes {
    every report in delivered {
      if dish.is_for(diner) and dish.unit_price > 0 and report.dish == dish.id {
        report.quantity == 0 and report.substitutes.is_empty()
      }
    }
  }
}

// If nothing came of the priced dishes that I ordered, my employer and I owe nothing, whatever free
// things arrived.
pub proof fn no_meal_costs_nothing(
  order: Order,
  delivered: [Delivered],
  charges: [Charge],
  concessions: [Concession],
  seat: Int,
) {
  require 0 <= seat < order.diners.size
  require got_no_priced_dish(order.diners[seat], order.dishes, delivered)

  claim if settle(order, delivered, charges, concessions) returns settled {
    settled.statement.receipts[seat].owed == no_money
  }

  if settle(order, delivered, charges, concessions) returns settled {
    outcomes = outcomes_of(order.dishes, delivered)
    before = statement_for(order, outcomes)
    unserved_owes_nothing(before.receipts[seat], seat, order, dish_costs(order), outcomes)
    nothing_stays_nothing(settled.statement.receipts[seat], before.receipts[seat])
  }
}
