part of debts

// The same concessions always do the same to a statement.
pub proof fn grants_are_determined(
  one: Statement,
  ones: [Grant],
  other: Statement,
  others: [Grant],
  before: Statement,
  concessions: [Concession],
) {
  require are_granted(one, ones, before, concessions),
    are_granted(other, others, before, concessions)

  claim one == other and ones == others

  if concessions.is_empty() { return }
  last = concessions.size - 1
  prove every a: Statement {
    every b: Statement {
      if are_granted(a, ones[..last], before, concessions[..last])
          and is_granted(one, ones[last], a, concessions[last])
          and are_granted(b, others[..last], before, concessions[..last])
          and is_granted(other, others[last], b, concessions[last]) {
        one == other and ones == others
      }
    }
  } by {
    grants_are_determined(a, ones[..last], b, others[..last], before, concessions[..last])
    grant_is_determined(one, ones[last], other, others[last], a, concessions[last])
  }
}

proof fn grant_is_determined(
  one: Statement,
  ones: Grant,
  other: Statement,
  others: Grant,
  before: Statement,
  concession: Concession,
) {
  require is_granted(one, ones, before, concession), is_granted(other, others, before, concession)

  claim one == other and ones == others

  prove ones == others
  prove every debt: Debt { owed_on(debt, one) == owed_on(debt, other) }
  prove every seat, receipt in one.receipts { receipt == other.receipts[seat] } by {
    prove every at, line in receipt.lines { line == other.receipts[seat].lines[at] } by {
      prove owed_on(Debt { seat, line: at, payer: :card }, one)
        == owed_on(Debt { seat, line: at, payer: :card }, other)
      prove owed_on(Debt { seat, line: at, payer: :employer }, one)
        == owed_on(Debt { seat, line: at, payer: :employer }, other)
    }

    prove receipt.lines == other.receipts[seat].lines
  }
}
