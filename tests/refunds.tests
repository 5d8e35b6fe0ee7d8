// How the refunds of generated lunches follow what's reported.

import /src/samples { charges_for }
import /src/settlement { settle }
import /src/splits { Split, no_money }
import /src/statement { checkout }

import ./lunches { Amount, Fate, Gestures, Lunch }

test "if everything comes nothing is refunded, and if nothing comes everything is" (lunch: Lunch) {
  all_came = each(true, false)
  var even = copy lunch
  for edit plate in even.plates {
    plate.fates = plate.fates.map(_ => if all_came { Fate.came } else { Fate.missing })
  }

  at_checkout = checkout(lunch.order(1))
  settlement = even.settled()
  if all_came { expect settlement.statement == at_checkout }
  for seat, refund in settlement.refunds {
    expect refund.amount
      == if all_came {
        Split { personal: 0, employer: 0 }
      } else {
        at_checkout.receipts[seat].charged
      }
  }
}

test "what becomes of other people's dishes changes nothing on my receipt" (lunch: Lunch) {
  seat = each(0..3)
  var luckier = copy lunch
  for edit plate in luckier.plates {
    if plate.portions_of(seat) == 0 { plate.fates = plate.fates.map(_ => Fate.came) }
  }

  expect luckier.settled().statement.receipts[seat] == lunch.settled().statement.receipts[seat]
}

test "finding another dish missing never takes back a refund" (lunch: Lunch) {
  var worse = copy lunch
  worse.plates[0].fates = lunch.plates[0].fates.map(_ => Fate.missing)
  before = lunch.settled().refunds
  for seat, refund in worse.settled().refunds {
    expect refund.amount.personal >= before[seat].amount.personal
    expect refund.amount.employer >= before[seat].amount.employer
  }
}

test "finding one more unit missing, or a substitute cheaper, lowers no credit" (lunch: Lunch) {
  before = lunch.settled().statement.receipts
  for i, plate in lunch.plates {
    for unit, fate in plate.fates {
      var worse_fates: List<Fate> = [:missing]
      if fate is :replaced(price, category) and Amount.of(price - 1) is some(cheaper) {
        worse_fates.push(:replaced(cheaper, category))
      }

      for worse_fate in worse_fates {
        var worse = copy lunch
        worse.plates[i].fates[unit] = worse_fate
        for seat, receipt in worse.settled().statement.receipts {
          expect receipt.credit.personal >= before[seat].credit.personal
          expect receipt.credit.employer >= before[seat].credit.employer
        }
      }
    }
  }
}

test "refunds over several reports leave exactly the final bill paid" (
  lunch: Lunch,
  drawn: Gestures,
) {
  order = lunch.order(1)
  concessions = lunch.concessions(drawn[..each(0, drawn.size)])
  var charges = charges_for(order)
  var known = copy lunch
  for edit plate in known.plates { plate.fates = plate.fates.map(_ => Fate.came) }

  // Each report has the truth about one more unit.
  for i, plate in lunch.plates {
    for unit, fate in plate.fates {
      known.plates[i].fates[unit] = fate
      settlement = settle(order, known.delivered(1), charges, concessions)
      for seat, refund in settlement.refunds {
        expect refund.excess == no_money
        charges[seat].refunded.personal += refund.amount.personal
        charges[seat].refunded.employer += refund.amount.employer
      }

      kept = charges.sum(
        charge => charge.charged.personal
          - charge.refunded.personal
          + charge.charged.employer
          - charge.refunded.employer
      )
      expect kept == settlement.statement.bill.total
      again = settle(order, known.delivered(1), charges, concessions)
      expect again.refunds.all(refund => refund.amount == no_money and refund.excess == no_money)
    }
  }
}
