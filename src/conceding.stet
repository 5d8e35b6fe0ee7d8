// Takes concessions off what's owed, and credits them to those who paid for their lines.

import ./concession { Concession, Grant }
import ./dealing { deal_within }
import ./funding { Line, Split }
import ./money { Cents }
import ./order { Category }
import ./statement { Receipt, Statement }

pub type Payer = employer | card

// Where to find one payer's part of one line in a statement.
pub data Debt { seat: Size, line: Size, payer: Payer }

// Takes each concession from what the earlier ones left.
pub fn concede_all(edit statement: Statement, concessions: [Concession]) -> List<Grant> {
  var grants = List<Grant>()
  for concession in concessions { grants.push(concede(edit statement, concession)) }
  grants
}

fn concede(edit statement: Statement, concession: Concession) -> Grant {
  debts = debts_under(concession, statement.receipts)
  charged: List<Cents> = debts.map(debt => part_of(line_of(debt, statement).charged, debt.payer))
  owed: List<Cents> = debts.map(debt => part_of(line_of(debt, statement).owed, debt.payer))
  given = min(concession.amount, owed.sum())

  shares = deal_within(given, charged, owed)
  for i, debt in debts {
    forgive(edit statement.receipts[debt.seat], debt.line, all_to(debt.payer, shares[i]))
  }

  statement.bill.conceded += given
  statement.bill.total -= given
  Grant { id: concession.id, given, unused: concession.amount - given }
}

// The debts on a concession's lines, in the order that wins a tie.
fn debts_under(concession: Concession, receipts: [Receipt]) -> List<Debt> {
  diners = Set<Text>.of(concession.diners)
  dishes = Set<Text>.of(concession.dishes)
  fees = Set<Category>.of(concession.fees)
  is_on_all_dishes = concession.dishes.is_empty() and concession.fees.is_empty()

  var debts = List<Debt>()
  for seat, receipt in receipts {
    if not (concession.diners.is_empty() or diners.has(receipt.diner)) { continue }
    for at, line in receipt.lines {
      is_on = match line.item.dish {
        some(dish) => is_on_all_dishes or dishes.has(dish.id)
        none => fees.has(line.item.category)
      }

      if is_on {
        debts.push(Debt { seat, line: at, payer: :employer })
        debts.push(Debt { seat, line: at, payer: :card })
      }
    }
  }

  debts
}

// Moves an amount from what's owed to the credit, on a line and in its receipt's totals.
fn forgive(edit receipt: Receipt, at: Size, amount: Split) {
  edit line = receipt.lines[at]
  line.owed = minus(line.owed, amount)
  line.credit = plus(line.credit, amount)
  line.conceded = plus(line.conceded, amount)

  receipt.owed = minus(receipt.owed, amount)
  receipt.credit = plus(receipt.credit, amount)
  receipt.conceded = plus(receipt.conceded, amount)
}

fn line_of(debt: Debt, statement: Statement) -> read Line {
  statement.receipts[debt.seat].lines[debt.line]
}

fn part_of(split: Split, payer: Payer) -> Cents {
  match payer {
    :employer => split.employer
    :card => split.personal
  }
}

fn all_to(payer: Payer, amount: Cents) -> Split {
  match payer {
    :employer => Split { personal: 0, employer: amount }
    :card => Split { personal: amount, employer: 0 }
  }
}

fn plus(a: Split, b: Split) -> Split {
  Split { personal: a.personal + b.personal, employer: a.employer + b.employer }
}

fn minus(a: Split, b: Split) -> Split {
  Split { personal: a.personal - b.personal, employer: a.employer - b.employer }
}
