// Who pays for each of one diner's items, and who gets money back: the diner or their employer.

import ./money { Cents, Weight, divide, scale }
import ./order { Allowance }
import ./proofs/trays { is_part }
import ./sharing { Item }
import ./splits { Split, no_money }

pub data Line {
  item: Item,
  // What was paid at checkout.
  charged: Split,
  // What's paid in the end.
  owed: Split,
  // The difference between those two.
  credit: Split,
  // The part of the credit that came from concessions.
  conceded: Split,
  // The part of the delivered cost that nobody pays.
  waived: Cents,
}

// A line as it's sent. Most of a call's time goes in reading the reply, so `conceded` is left out
// where it's zero.
pub data SentLine {
  item: Item,
  charged: Split,
  owed: Split,
  credit: Split,
  conceded: Split?,
  waived: Cents,
}

pub Line is StandIn {
  fn stand_in(self) -> SentLine {
    Line { item, charged, owed, credit, conceded, waived } = self
    SentLine {
      item,
      charged,
      owed,
      credit,
      conceded: if conceded == no_money { none } else { conceded },
      waived,
    }
  }

  fn from_stand_in(take sent: SentLine) -> Line? {
    SentLine { item, charged, owed, credit, conceded, waived } = take sent
    Line { item, charged, owed, credit, conceded: conceded else no_money, waived }
  }
}

// Before any concession, every cent is accounted for, and none passes from one payer to the other.
pub spec fn Line.is_balanced(self) -> Bool {
  @charged.total() == @item.ordered.total
    and @conceded == no_money
    and @owed.total() + @waived == @item.delivered.total
    and @owed.personal + @credit.personal == @charged.personal
    and @owed.employer + @credit.employer == @charged.employer
}

// The employer pays for nothing that it doesn't cover, whether that was ordered or substituted. It
// owes its proportion of what the share would cost without those substitutes, rounded down.
pub spec fn Line.respects(self, allowance: Allowance) -> Bool {
  cost = @item.ordered.total
  (allowance.covers.has(@item.category) or @charged.employer == 0)
    and if @item.dish is some(dish) {
      (if dish.worth_within(allowance.covers) == 0 { @owed.employer == 0 })
        and @owed.employer <= @item.coverable
        and (cost == 0
          or @owed.employer * cost
            <= @item.coverable * @charged.employer
            < (@owed.employer + 1) * cost)
    }
}

// Something came for one of the diner's priced dishes or, if they have none, for a free one.
pub spec fn got_something(items: [Item]) -> Bool {
  if items.any(item => item.unit_price() > 0) {
    items.any(item => item.unit_price() > 0 and item.units() > 0)
  } else {
    items.any(item => item.units() > 0)
  }
}

// The credit is for what didn't come, and goes to those who paid for that.
pub spec fn Line.is_fairly_credited(self, allowance: Allowance, is_served: Bool) -> Bool {
  dish = @item.dish else return if is_served { @owed == @charged } else { @credit == @charged }

  // The diner's credit is their proportion of the fall in cost, rounded down.
  cost = @item.ordered.total
  fall = cost - @item.delivered.total
  (cost == 0 or @credit.personal * cost <= fall * @charged.personal < (@credit.personal + 1) * cost)
    and (if dish.is_complete() { @owed == @charged })
    and (if dish.units() == 0 { @credit == @charged })
    and (if dish.worth_within(allowance.covers) == dish.worth() { @waived == 0 })
}

// What an allowance with no limit would pay.
pub spec fn eligible_cost(item: Item, allowance: Allowance) -> Int {
  if allowance.covers.has(item.category) { item.ordered.total } else { 0 }
}

// Each item's part of the allowance is within a cent of its proportion of the eligible cost.
pub spec fn is_spread(lines: [Line], allowance: Allowance) -> Bool {
  opaque

  weights = eligible_costs(lines, allowance)
  every i, line in lines {
    if weights.sum() == 0 {
      line.charged.employer == 0
    } else {
      is_part(line.charged.employer, i, min(allowance.limit, weights.sum()), weights)
    }
  }
}

pub spec fn eligible_costs(lines: [Line], allowance: Allowance) -> [Weight] {
  lines.map(line => eligible_cost(line.item, allowance))
}

// Spreads the allowance over the items that it covers, in proportion to their costs. Paying them
// off one at a time would make a refund depend on the order that they were listed in.
pub fn fund(items: [Item], allowance: Allowance) -> List<Line> {
  proved require every item in items { item.suits(allowance) }

  claim result.size == items.size and every i, item in items { result[i].item == item }
  claim every line in result { line.is_balanced() and line.respects(allowance) }
  claim every line in result { line.is_fairly_credited(allowance, got_something(items)) }

  claim is_spread(result, allowance)
  claim result.sum(line => line.charged.employer)
    == min(allowance.limit, items.sum(item => eligible_cost(item, allowance)))

  eligible: List<Weight> = items.map(item => {
    if allowance.covers.has(item.category) { item.ordered.total } else { 0 }
  })

  covered = divide(min(allowance.limit, eligible.sum()), eligible)

  // Free napkins are no meal, except to someone who ordered only free things.
  is_all_free = not items.any(item => item.is_priced_dish())
  is_served = items.any(item => item.is_dish_that_came() and (is_all_free or item.is_priced_dish()))
  lines = List.filled_by(items.size, i => line_for(items[i], covered[i], allowance, is_served))
  prove eligible_costs(lines, allowance) == eligible
  lines
}

// The allowance is only for the claims, since the item knows what's coverable.
fn line_for(item: Item, covered: Cents, allowance: Allowance, is_served: Bool) -> Line {
  proved require covered <= eligible_cost(item, allowance) and item.suits(allowance)

  claim result.item == item and result.charged.employer == covered
  claim result.is_balanced() and result.respects(allowance)
  claim result.is_fairly_credited(allowance, is_served)

  charged = Split { personal: item.ordered.total - covered, employer: covered }
  owed = match item.dish {
    some(_) => {
      // Rounding the employer's part down gives it the odd cent of the credit.
      employers_part = scale(covered, item.delivered.total, item.ordered.total)
      Split {
        personal: item.delivered.total - employers_part,
        employer: scale(covered, item.coverable, item.ordered.total),
      }
    }
    none => if is_served { charged } else { no_money }
  }

  Line {
    item,
    charged,
    owed,
    credit: charged.minus(owed),
    conceded: no_money,
    waived: item.delivered.total - owed.personal - owed.employer,
  }
}
