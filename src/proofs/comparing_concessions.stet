// Compares two settlements of one order, with concessions.

import ../conceding { Debt }
import ../concession { Concession, Grant }
import ../dealing { are_limits_for, less_is_left }
import ../delivery { Outcome, are_outcomes_of }
import ../order { Order }
import ../percentage { percent_keeps_its_limits, percent_leaves_less }
import ../pricing { Cost }
import ../statement { Statement }
import ./comparing { is_no_better_for, is_no_dearer, receipts_compare }
import ./debts {
  are_granted, charged_for, debts_at, debts_of, is_granted, is_reduced, is_tallied, is_under,
  owed_on, shares_due,
}

// `more` has each of `fewer`, in the same sequence and for at least as much. It may have others,
// anywhere among them.
pub spec fn give_no_less(more: [Concession], fewer: [Concession]) -> Bool {
  last = more.last() else return fewer.is_empty()
  rest = more[..more.size - 1]
  give_no_less(rest, fewer)
    or (fewer.last() is some(was)
      and is_raised(last, was)
      and give_no_less(rest, fewer[..fewer.size - 1]))
}

spec fn is_raised(now: Concession, was: Concession) -> Bool {
  now.amount >= was.amount
    and now.percent >= was.percent
    and now.dishes == was.dishes
    and now.fees == was.fees
    and now.diners == was.diners
}

// The two have the same diners and lines, and nobody owes more on any line of the later one.
pub spec fn costs_no_more(later: Statement, earlier: Statement) -> Bool {
  later.receipts.size == earlier.receipts.size and every seat, receipt in later.receipts {
    receipt.diner == earlier.receipts[seat].diner
      and is_no_dearer(receipt.lines, earlier.receipts[seat].lines)
  }
}

pub spec fn credits_no_less(later: Statement, earlier: Statement) -> Bool {
  later.receipts.size == earlier.receipts.size and every seat, receipt in later.receipts {
    receipt.credit.personal >= earlier.receipts[seat].credit.personal
      and receipt.credit.employer >= earlier.receipts[seat].credit.employer
  }
}

pub spec fn is_no_better_for_all(order: Order, later: [Outcome], earlier: [Outcome]) -> Bool {
  every diner in order.diners { is_no_better_for(diner, order.dishes, later, earlier) }
}

// Before any concession.
pub proof fn deliveries_compare(
  later: Statement,
  less: [Outcome],
  earlier: Statement,
  known: [Outcome],
  order: Order,
  costs: [Cost],
) {
  require later.is_fair_to(order.diners), later.lists(order, costs, less)
  require earlier.is_fair_to(order.diners), earlier.lists(order, costs, known)
  require are_outcomes_of(less, order.dishes), are_outcomes_of(known, order.dishes)
  require is_no_better_for_all(order, less, known)

  claim costs_no_more(later, earlier)

  prove every seat, receipt in later.receipts {
    is_no_dearer(receipt.lines, earlier.receipts[seat].lines)
  } by {
    receipts_compare(later, less, earlier, known, order, costs, seat)
  }
}

pub proof fn credits_compare(later: Statement, earlier: Statement) {
  require is_tallied(later), is_tallied(earlier), costs_no_more(later, earlier)

  claim credits_no_less(later, earlier)
}

pub proof fn concessions_compare(
  later: Statement,
  later_grants: [Grant],
  later_before: Statement,
  more: [Concession],
  earlier: Statement,
  earlier_grants: [Grant],
  earlier_before: Statement,
  fewer: [Concession],
) {
  require are_granted(later, later_grants, later_before, more)
  require are_granted(earlier, earlier_grants, earlier_before, fewer)
  require costs_no_more(later_before, earlier_before), give_no_less(more, fewer)

  claim costs_no_more(later, earlier)

  if more.is_empty() { return }
  last = more.size - 1
  prove every a: Statement {
    if are_granted(a, later_grants[..last], later_before, more[..last])
        and is_granted(later, later_grants[last], a, more[last]) {
      costs_no_more(later, earlier)
    }
  } by {
    if give_no_less(more[..last], fewer) {
      concessions_compare(
        a,
        later_grants[..last],
        later_before,
        more[..last],
        earlier,
        earlier_grants,
        earlier_before,
        fewer,
      )
      one_more_raises_nothing(later, later_grants[last], a, more[last], earlier)
    } else {
      was = fewer.size - 1
      prove every b: Statement {
        if are_granted(b, earlier_grants[..was], earlier_before, fewer[..was])
            and is_granted(earlier, earlier_grants[was], b, fewer[was]) {
          costs_no_more(later, earlier)
        }
      } by {
        concessions_compare(
          a,
          later_grants[..last],
          later_before,
          more[..last],
          b,
          earlier_grants[..was],
          earlier_before,
          fewer[..was],
        )
        grants_compare(
          later,
          later_grants[last],
          a,
          more[last],
          earlier,
          earlier_grants[was],
          b,
          fewer[was],
        )
      }
    }
  }
}

proof fn one_more_raises_nothing(
  after: Statement,
  grant: Grant,
  before: Statement,
  concession: Concession,
  earlier: Statement,
) {
  require is_granted(after, grant, before, concession), costs_no_more(before, earlier)

  claim costs_no_more(after, earlier)

  prove is_reduced(after, before)
}

proof fn grants_compare(
  later: Statement,
  later_grant: Grant,
  later_before: Statement,
  now: Concession,
  earlier: Statement,
  earlier_grant: Grant,
  earlier_before: Statement,
  was: Concession,
) {
  require is_granted(later, later_grant, later_before, now)
  require is_granted(earlier, earlier_grant, earlier_before, was)
  require costs_no_more(later_before, earlier_before), is_raised(now, was)

  claim costs_no_more(later, earlier)

  debts = debts_of(was, earlier_before, earlier_before.receipts.size)
  debts_agree(now, later_before, was, earlier_before, earlier_before.receipts.size)
  weights = debts.map(debt => charged_for(debt, earlier_before))
  prove debts.map(debt => charged_for(debt, later_before)) == weights
  prove is_tallied(earlier_before) and is_tallied(later_before)
  raising_leaves_less(
    now,
    debts.map(debt => owed_on(debt, later_before)),
    was,
    debts.map(debt => owed_on(debt, earlier_before)),
    weights,
  )

  prove every debt in debts { owed_on(debt, later) <= owed_on(debt, earlier) }
  prove every debt: Debt { owed_on(debt, later) <= owed_on(debt, earlier) }

  debts_are_lines(later, later_before, earlier, earlier_before)
}

proof fn raising_leaves_less(
  now: Concession,
  lower: [Int],
  was: Concession,
  owed: [Int],
  charged: [Int],
) {
  require is_raised(now, was), are_limits_for(lower, owed), are_limits_for(owed, charged)

  spec later = shares_due(now, charged, lower)
  spec earlier = shares_due(was, charged, owed)
  claim every i in 0..charged.size { lower[i] - later[i] <= owed[i] - earlier[i] }

  if now.percent == 0 {
    less_is_left(now.amount, lower, was.amount, owed, charged)
  } else if was.percent > 0 {
    percent_leaves_less(now.percent, lower, was.percent, owed, charged)
  } else {
    // It was a concession of nothing.
    percent_keeps_its_limits(now.percent, charged, lower)
  }
}

proof fn debts_are_lines(
  later: Statement,
  later_before: Statement,
  earlier: Statement,
  earlier_before: Statement,
) {
  require is_reduced(later, later_before), is_reduced(earlier, earlier_before)
  require costs_no_more(later_before, earlier_before)
  require every debt: Debt { owed_on(debt, later) <= owed_on(debt, earlier) }

  claim costs_no_more(later, earlier)

  prove every seat, receipt in later.receipts {
    every at, line in receipt.lines {
      before = earlier.receipts[seat].lines[at]
      line.owed.personal <= before.owed.personal and line.owed.employer <= before.owed.employer
    }
  } by {
    card = Debt { seat, line: at, payer: :card }
    employer = Debt { seat, line: at, payer: :employer }
    prove owed_on(card, later) <= owed_on(card, earlier)
    prove owed_on(employer, later) <= owed_on(employer, earlier)
  }
}

// Which debts a concession is on doesn't depend on its amount, or on what came.
proof fn debts_agree(
  now: Concession,
  later: Statement,
  was: Concession,
  earlier: Statement,
  count: Int,
) {
  require costs_no_more(later, earlier), is_raised(now, was), count <= later.receipts.size

  claim debts_of(now, later, count) == debts_of(was, earlier, count)

  if count <= 0 { return }
  debts_agree(now, later, was, earlier, count - 1)
  debts_agree_at(now, later, was, earlier, count - 1, later.receipts[count - 1].lines.size)
}

proof fn debts_agree_at(
  now: Concession,
  later: Statement,
  was: Concession,
  earlier: Statement,
  seat: Int,
  count: Int,
) {
  require costs_no_more(later, earlier), is_raised(now, was)

  claim debts_at(now, later, seat, count) == debts_at(was, earlier, seat, count)

  if count > 0 { debts_agree_at(now, later, was, earlier, seat, count - 1) }
}
