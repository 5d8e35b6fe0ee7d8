// Who pays for each of one diner's items: the diner or their employer.

import ./money { Cents, Weight, divide }
import ./order { Allowance }
import ./sharing { Item }

// An amount, by who pays it or gets it back.
pub data Split { personal: Cents, employer: Cents }

pub data Line {
  item: Item,
  // What was paid at checkout.
  charged: Split,
}

pub spec fn Split.total(self) -> Int { @personal + @employer }

// The line's payers pay its whole cost, and the employer pays nothing that it doesn't cover.
pub spec fn Line.is_funded(self, allowance: Allowance) -> Bool {
  @charged.total() == @item.ordered.total
    and (allowance.covers.has(@item.category) or @charged.employer == 0)
}

// What an allowance with no limit would pay.
pub spec fn eligible_cost(item: Item, allowance: Allowance) -> Int {
  if allowance.covers.has(item.category) { item.ordered.total } else { 0 }
}

// Spreads the allowance over the items that it covers, in proportion to their costs. Paying them
// off one at a time would make a refund depend on the order that they were listed in.
pub fn fund(items: [Item], allowance: Allowance) -> List<Line> {
  claim result.size == items.size and every i, item in items { result[i].item == item }
  claim every line in result { line.is_funded(allowance) }
  claim result.sum(line => line.charged.employer)
    == min(allowance.limit, items.sum(item => eligible_cost(item, allowance)))

  eligible: List<Weight> = items.map(item => {
    if allowance.covers.has(item.category) { item.ordered.total } else { 0 }
  })

  covered = divide(min(allowance.limit, eligible.sum()), eligible)
  List.filled_by(items.size, i => Line {
    item: items[i],
    charged: Split { personal: items[i].ordered.total - covered[i], employer: covered[i] },
  })
}
