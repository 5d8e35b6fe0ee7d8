// The amounts of generated lunches, checked against both models and at the largest size.

import /src/settlement { Settlement }

import ./exact_model { exactly_owed }
import ./lunches { Gestures, Lunch }
import ./model { Entry, books_for }

test "each payer owes what the model says" (lunch: Lunch) {
  // In billionths of a cent, all of the library's rounding comes to under a thousandth of a cent,
  // even where a large tax is divided by tiny discounted prices.
  unit = 1_000_000_000
  for seat, receipt in lunch.settled(unit).statement.receipts {
    (personal, employer) = exactly_owed(lunch, seat)
    expect (F64(receipt.owed.personal) / F64(unit) - personal).abs() < 0.001
    expect (F64(receipt.owed.employer) / F64(unit) - employer).abs() < 0.001
  }
}

test "every cent on every line, and on the bill, is where the rules put it" (
  lunch: Lunch,
  drawn: Gestures,
) {
  gestures = drawn[..each(0, drawn.size)]
  books = books_for(lunch.order(1), lunch.delivered(1), lunch.concessions(gestures))
  Settlement { statement, grants, .. } = lunch.settled(1, gestures)
  expect grants == books.grants
  expect statement.bill == books.bill
  for seat, receipt in statement.receipts {
    entries = receipt.lines.map(line => Entry {
      name: line.item.name,
      ordered: line.item.ordered,
      delivered: line.item.delivered,
      charged: line.charged,
      owed: line.owed,
      conceded: line.conceded,
    })

    expect entries == books.receipts[seat]
  }
}

test "a lunch that costs nearly 2^63 cents doesn't overflow" (lunch: Lunch, drawn: Gestures) {
  gestures = drawn[..each(0, drawn.size)]
  gross = lunch.plates.sum(plate => plate.price * plate.fates.size)
    + lunch.taxes.sum(tax => tax.amount)
    + lunch.fees.sum(fee => fee.amount)
  statement = lunch.settled(Int.max_value() / max(gross, 3000), gestures).statement
  expect statement.receipts.sum(receipt => receipt.owed.personal + receipt.owed.employer)
    == statement.bill.total
}
