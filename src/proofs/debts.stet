// What concessions have to do to a statement.

import ../conceding { Debt }
import ../concession { Concession, Grant }
import ../dealing { dealt_within }
import ../funding { Line }
import ../percentage { percent_of, percent_shares }
import ../splits { Split }
import ../statement { Receipt, Statement }

pub spec fn is_in(debt: Debt, statement: Statement) -> Bool {
  debt.seat < statement.receipts.size and debt.line < statement.receipts[debt.seat].lines.size
}

pub spec fn is_under(debt: Debt, concession: Concession, statement: Statement) -> Bool {
  is_in(debt, statement)
    and concession.is_for(statement.receipts[debt.seat].diner)
    and concession.is_on(statement.receipts[debt.seat].lines[debt.line].item)
}

pub spec fn owed_on(debt: Debt, statement: Statement) -> Int {
  if not is_in(debt, statement) { return 0 }
  owed = statement.receipts[debt.seat].lines[debt.line].owed
  if debt.payer is :card { owed.personal } else { owed.employer }
}

pub spec fn charged_for(debt: Debt, statement: Statement) -> Int {
  if not is_in(debt, statement) { return 0 }
  charged = statement.receipts[debt.seat].lines[debt.line].charged
  if debt.payer is :card { charged.personal } else { charged.employer }
}

// By diner, then by line, and then with the employer first.
pub spec fn wins_a_tie(a: Debt, b: Debt) -> Bool {
  a.seat < b.seat
    or (a.seat == b.seat and a.line < b.line)
    or (a.seat == b.seat and a.line == b.line and a.payer is :employer and b.payer is :card)
}

pub spec fn are_in_sequence(debts: [Debt]) -> Bool {
  every i in 0..debts.size {
    every j in 0..i { wins_a_tie(debts[j], debts[i]) }
  }
}

// The debts on the concession's lines, on the first `count` receipts.
pub spec fn debts_of(concession: Concession, statement: Statement, count: Int) -> [Debt] {
  claim every debt in result { debt.seat < count and is_under(debt, concession, statement) }
  claim every debt: Debt {
    if debt.seat < count and is_under(debt, concession, statement) { result.has(debt) }
  }

  claim are_in_sequence(result)

  if count <= 0 { return [] }
  earlier = debts_of(concession, statement, count - 1)
  receipt = statement.receipts.get(count - 1) else return earlier
  earlier + debts_at(concession, statement, count - 1, receipt.lines.size)
}

// The same, on the first `count` lines of one receipt.
pub spec fn debts_at(
  concession: Concession,
  statement: Statement,
  seat: Int,
  count: Int,
) -> [Debt] {
  claim every debt in result {
    debt.seat == seat and debt.line < count and is_under(debt, concession, statement)
  }

  claim every debt: Debt {
    if debt.seat == seat and debt.line < count and is_under(debt, concession, statement) {
      result.has(debt)
    }
  }

  claim are_in_sequence(result)

  if count <= 0 { return [] }
  receipt = statement.receipts.get(seat) else return []
  if not concession.is_for(receipt.diner) { return [] }
  earlier = debts_at(concession, statement, seat, count - 1)
  if receipt.lines.get(count - 1) is some(line) and concession.is_on(line.item) {
    earlier + [
      Debt { seat, line: count - 1, payer: :employer },
      Debt { seat, line: count - 1, payer: :card },
    ]
  } else {
    earlier
  }
}

// Each payer owes what they were charged less their credit, and the totals are those of the lines.
pub spec fn is_tallied(statement: Statement) -> Bool {
  (every receipt in statement.receipts { receipt_is_tallied(receipt) })
    and statement.receipts.sum(receipt => receipt.owed.total()) == statement.bill.total
    and statement.receipts.sum(receipt => receipt.conceded.total()) == statement.bill.conceded
}

pub spec fn receipt_is_tallied(receipt: Receipt) -> Bool {
  receipt.totals_its_lines()
    and add_up_to(receipt.owed, receipt.credit, receipt.charged)
    and every line in receipt.lines { add_up_to(line.owed, line.credit, line.charged) }
}

spec fn add_up_to(a: Split, b: Split, sum: Split) -> Bool {
  a.personal + b.personal == sum.personal and a.employer + b.employer == sum.employer
}

// Nothing has changed, except that some of what each payer owed has been conceded to that payer.
pub spec fn is_reduced(after: Statement, before: Statement) -> Bool {
  after.bill.price == before.bill.price
    and after.bill.discount == before.bill.discount
    and after.bill.fees == before.bill.fees
    and after.bill.waived == before.bill.waived
    and after.bill.total + after.bill.conceded == before.bill.total + before.bill.conceded
    and are_reduced(after.receipts, before.receipts)
}

pub spec fn are_reduced(after: [Receipt], before: [Receipt]) -> Bool {
  after.size == before.size
    and every seat, receipt in after { receipt_is_reduced(receipt, before[seat]) }
}

pub spec fn receipt_is_reduced(after: Receipt, before: Receipt) -> Bool {
  after.diner == before.diner
    and after.seal == before.seal
    and after.charged == before.charged
    and after.waived == before.waived
    and after.lines.size == before.lines.size
    and every at, line in after.lines { line_is_reduced(line, before.lines[at]) }
}

spec fn line_is_reduced(after: Line, before: Line) -> Bool {
  after.item == before.item
    and after.charged == before.charged
    and after.waived == before.waived
    and after.owed.personal <= before.owed.personal
    and after.owed.employer <= before.owed.employer
    and after.owed.personal + after.conceded.personal
      == before.owed.personal + before.conceded.personal
    and after.owed.employer + after.conceded.employer
      == before.owed.employer + before.conceded.employer
}

// What should come off each of a concession's debts.
pub spec fn shares_due(concession: Concession, charged: [Int], owed: [Int]) -> [Int] {
  claim result.size == charged.size

  if concession.percent == 0 {
    dealt_within(min(concession.amount, owed.sum()), charged, owed)
  } else {
    percent_shares(concession.percent, charged, owed)
  }
}

// The concession gave its percent, or its amount, or all that was owed on its lines if that's less.
// Each payer of those lines had what was due to them, and no other line had any.
pub spec fn is_granted(
  after: Statement,
  grant: Grant,
  before: Statement,
  concession: Concession,
) -> Bool {
  opaque

  debts = debts_of(concession, before, before.receipts.size)
  owed = debts.map(debt => owed_on(debt, before))
  charged = debts.map(debt => charged_for(debt, before))
  shares = shares_due(concession, charged, owed)
  grant.id == concession.id
    and grant.given == shares.sum()
    and (if concession.percent == 0 {
      grant.given == min(concession.amount, owed.sum())
        and grant.given + grant.unused == concession.amount
    } else {
      grant.unused == 0
        and if owed == charged { grant.given == percent_of(owed.sum(), concession.percent) }
    })
    and after.bill.total == before.bill.total - grant.given
    and is_tallied(before)
    and is_tallied(after)
    and is_reduced(after, before)
    and (every i, debt in debts { owed_on(debt, after) == owed[i] - shares[i] })
    and every debt: Debt {
      is_under(debt, concession, before) or owed_on(debt, after) == owed_on(debt, before)
    }
}

// Each concession was granted in its turn, from what the earlier ones left.
pub spec fn are_granted(
  after: Statement,
  grants: [Grant],
  before: Statement,
  concessions: [Concession],
) -> Bool {
  if grants.size != concessions.size { return false }
  if concessions.is_empty() { return after == before }
  last = concessions.size - 1
  any midway: Statement {
    are_granted(midway, grants[..last], before, concessions[..last])
      and is_granted(after, grants[last], midway, concessions[last])
  }
}
