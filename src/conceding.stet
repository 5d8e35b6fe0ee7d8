// Takes concessions off what's owed, and credits them to those who paid for their lines.

import ./concession { Concession, Grant }
import ./dealing { are_limits_for, deal_keeps_its_limits, deal_within }
import ./funding { Line }
import ./money { Cents }
import ./order { Category }
import ./percentage { percent_keeps_its_limits, percent_of, percent_off }
import ./proofs/debts {
  are_granted, charged_for, debts_at, debts_of, is_granted, is_in, is_reduced, is_tallied, owed_on,
  receipt_is_reduced, receipt_is_tallied, shares_due,
}
import ./splits { Payer, Split }
import ./statement { Receipt, Statement }

// Where to find one payer's part of one line in a statement.
pub data Debt { seat: Size, line: Size, payer: Payer }

// Takes each concession from what the earlier ones left.
pub fn concede_all(edit statement: Statement, concessions: [Concession]) -> List<Grant> {
  proved require is_tallied(statement)

  claim are_granted(statement, result, old statement, concessions)
  claim is_tallied(statement) and is_reduced(statement, old statement)
  claim statement.bill.conceded == old statement.bill.conceded + result.sum(grant => grant.given)

  var grants = List<Grant>()
  for concession in concessions { grants.push(concede(edit statement, concession)) }
  grants
}

fn concede(edit statement: Statement, concession: Concession) -> Grant {
  proved require is_tallied(statement)

  claim is_granted(statement, result, old statement, concession)
  claim is_tallied(statement) and is_reduced(statement, old statement)
  claim statement.bill.conceded == old statement.bill.conceded + result.given

  debts = debts_under(concession, statement)
  charged: List<Cents> = debts.map(debt => line_of(debt, statement).charged.part_of(debt.payer))
  owed: List<Cents> = debts.map(debt => line_of(debt, statement).owed.part_of(debt.payer))
  shares = shares_of(concession, charged, owed)
  given = shares.sum()

  prove charged == debts.map(debt => charged_for(debt, statement))
  prove owed == debts.map(debt => owed_on(debt, statement))
  for i, debt in debts {
    invariant is_tallied(statement) and is_reduced(statement, old statement)
    invariant statement.bill.total == old statement.bill.total - shares[..i].sum()
    invariant every j, other in debts {
      owed_on(other, statement) == owed[j] - if j < i { shares[j] } else { 0 }
    }

    invariant every other: Debt {
      debts.has(other) or owed_on(other, statement) == owed_on(other, old statement)
    }

    forgive(edit statement, debt, shares[i])
  }

  unused = if concession.percent > 0 { 0 } else { concession.amount - given }
  Grant { id: concession.id, given, unused }
}

// What comes off each of a concession's debts.
fn shares_of(concession: Concession, charged: [Cents], owed: [Cents]) -> List<Cents> {
  proved require are_limits_for(owed, charged)

  claim result == shares_due(concession, charged, owed) and are_limits_for(result, owed)
  claim if concession.percent == 0 { result.sum() == min(concession.amount, owed.sum()) }
  claim if concession.percent > 0 and owed == charged {
    result.sum() == percent_of(owed.sum(), concession.percent)
  }

  proof percent_keeps_its_limits(concession.percent, charged, owed)
  proof deal_keeps_its_limits(min(concession.amount, owed.sum()), charged, owed)
  if concession.percent > 0 { return percent_off(concession.percent, charged, owed) }
  deal_within(min(concession.amount, owed.sum()), charged, owed)
}

// The debts on a concession's lines, in the order that wins a tie.
fn debts_under(concession: Concession, statement: Statement) -> List<Debt> {
  claim result == debts_of(concession, statement, statement.receipts.size)

  diners = Set<Text>.of(concession.diners)
  dishes = Set<Text>.of(concession.dishes)
  fees = Set<Category>.of(concession.fees)
  is_on_all_dishes = concession.dishes.is_empty() and concession.fees.is_empty()

  var debts = List<Debt>()
  for seat, receipt in statement.receipts {
    invariant debts == debts_of(concession, statement, seat)

    if not (concession.diners.is_empty() or diners.has(receipt.diner)) { continue }
    for at, line in receipt.lines {
      invariant debts
        == debts_of(concession, statement, seat) + debts_at(concession, statement, seat, at)

      is_on = match line.item.dish {
        some(dish) => is_on_all_dishes or dishes.has(dish.id)
        none => fees.has(line.item.category)
      }

      if is_on {
        debts.push(Debt { seat, line: at, payer: :employer })
        debts.push(Debt { seat, line: at, payer: :card })
      }
    }
  }

  debts
}

fn forgive(edit statement: Statement, debt: Debt, amount: Cents) {
  proved require is_tallied(statement)
    and is_in(debt, statement)
    and amount <= owed_on(debt, statement)

  claim is_tallied(statement) and is_reduced(statement, old statement)
  claim statement.bill.total == old statement.bill.total - amount
  claim every other: Debt {
    owed_on(other, statement)
      == owed_on(other, old statement) - if other == debt { amount } else { 0 }
  }

  credit(edit statement.receipts[debt.seat], debt.line, Split.all_to(debt.payer, amount))
  statement.bill.conceded += amount
  statement.bill.total -= amount
}

// Moves an amount from what's owed to the credit, on a line and in its receipt's totals.
fn credit(edit receipt: Receipt, at: Size, amount: Split) {
  proved require receipt_is_tallied(receipt) and at < receipt.lines.size

  claim receipt_is_tallied(receipt) and receipt_is_reduced(receipt, old receipt)
  claim receipt.owed.total() == old receipt.owed.total() - amount.total()
  claim receipt.conceded.total() == old receipt.conceded.total() + amount.total()
  claim every i, line in receipt.lines {
    before = (old receipt).lines[i].owed
    if i == at {
      line.owed.personal == before.personal - amount.personal
        and line.owed.employer == before.employer - amount.employer
    } else {
      line.owed == before
    }
  }

  edit line = receipt.lines[at]
  line.owed = line.owed.minus(amount)
  line.credit = line.credit.plus(amount)
  line.conceded = line.conceded.plus(amount)

  receipt.owed = receipt.owed.minus(amount)
  receipt.credit = receipt.credit.plus(amount)
  receipt.conceded = receipt.conceded.plus(amount)
}

fn line_of(debt: Debt, statement: Statement) -> read Line {
  statement.receipts[debt.seat].lines[debt.line]
}
