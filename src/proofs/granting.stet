// What follows once a list of concessions has been granted.

import ../conceding { Debt }
import ../concession { Concession, Grant }
import ../percentage { percent_keeps_its_limits }
import ../statement { Statement }
import ./debts {
  are_granted, charged_for, debts_of, is_granted, is_in, is_reduced, is_tallied, is_under, owed_on,
}

// The same concessions always do the same to a statement.
pub proof fn grants_are_determined(
  one: Statement,
  ones: [Grant],
  other: Statement,
  others: [Grant],
  before: Statement,
  concessions: [Concession],
) {
  require are_granted(one, ones, before, concessions),
    are_granted(other, others, before, concessions)

  claim one == other and ones == others

  if concessions.is_empty() { return }
  last = concessions.size - 1
  prove every a: Statement {
    every b: Statement {
      if are_granted(a, ones[..last], before, concessions[..last])
          and is_granted(one, ones[last], a, concessions[last])
          and are_granted(b, others[..last], before, concessions[..last])
          and is_granted(other, others[last], b, concessions[last]) {
        one == other and ones == others
      }
    }
  } by {
    grants_are_determined(a, ones[..last], b, others[..last], before, concessions[..last])
    grant_is_determined(one, ones[last], other, others[last], a, concessions[last])
  }
}

proof fn grant_is_determined(
  one: Statement,
  ones: Grant,
  other: Statement,
  others: Grant,
  before: Statement,
  concession: Concession,
) {
  require is_granted(one, ones, before, concession), is_granted(other, others, before, concession)

  claim one == other and ones == others

  prove ones == others
  prove every debt: Debt { owed_on(debt, one) == owed_on(debt, other) }
  prove every seat, receipt in one.receipts { receipt == other.receipts[seat] } by {
    prove every at, line in receipt.lines { line == other.receipts[seat].lines[at] } by {
      prove owed_on(Debt { seat, line: at, payer: :card }, one)
        == owed_on(Debt { seat, line: at, payer: :card }, other)
      prove owed_on(Debt { seat, line: at, payer: :employer }, one)
        == owed_on(Debt { seat, line: at, payer: :employer }, other)
    }

    prove receipt.lines == other.receipts[seat].lines
  }
}

// Nothing is owed on the lines of a concession of 100 percent, whatever came before it or after.
pub proof fn all_off_clears(
  after: Statement,
  grants: [Grant],
  before: Statement,
  concessions: [Concession],
  at: Int,
  debt: Debt,
) {
  require are_granted(after, grants, before, concessions), 0 <= at < concessions.size
  require concessions[at].percent == 100, is_under(debt, concessions[at], after)

  claim owed_on(debt, after) == 0

  last = concessions.size - 1
  prove every midway: Statement {
    if are_granted(midway, grants[..last], before, concessions[..last])
        and is_granted(after, grants[last], midway, concessions[last]) {
      owed_on(debt, after) == 0
    }
  } by {
    prove is_reduced(after, midway)
    prove is_under(debt, concessions[at], midway)
    if at < last {
      all_off_clears(midway, grants[..last], before, concessions[..last], at, debt)
    } else {
      debts = debts_of(concessions[at], midway, midway.receipts.size)
      prove is_tallied(midway)
      percent_keeps_its_limits(
        100,
        debts.map(other => charged_for(other, midway)),
        debts.map(other => owed_on(other, midway)),
      )
    }
  }
}

// The last concession leaves a line that it isn't on just as the others left it.
pub proof fn last_spares(
  after: Statement,
  grants: [Grant],
  without: Statement,
  other_grants: [Grant],
  before: Statement,
  concessions: [Concession],
  seat: Size,
  line: Size,
) {
  spec last = concessions.size - 1
  spec card = Debt { seat, line, payer: :card }

  require last >= 0, are_granted(after, grants, before, concessions)
  require are_granted(without, other_grants, before, concessions[..last])
  require is_in(card, after), not is_under(card, concessions[last], after)

  claim is_in(card, without)
    and after.receipts[seat].lines[line] == without.receipts[seat].lines[line]

  prove every midway: Statement {
    if are_granted(midway, grants[..last], before, concessions[..last]) { midway == without }
  } by {
    grants_are_determined(
      midway,
      grants[..last],
      without,
      other_grants,
      before,
      concessions[..last],
    )
  }

  prove is_granted(after, grants[last], without, concessions[last])
  prove is_reduced(after, without) and is_tallied(after) and is_tallied(without)
  employer = Debt { seat, line, payer: :employer }
  prove owed_on(card, after) == owed_on(card, without)
  prove owed_on(employer, after) == owed_on(employer, without)
}
