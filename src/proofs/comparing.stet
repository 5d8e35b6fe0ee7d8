// Compares a diner's receipts for two deliveries of one order.

import ../dealing { dealt, less_raises_no_share }
import ../delivery { Outcome, are_outcomes_of }
import ../funding { Line, eligible_costs, got_something, is_spread }
import ../money { divide }
import ../order { Allowance, Diner, Dish, Order }
import ../pricing { Cost, total_falls_with_price }
import ../sharing { Item }
import ../statement { Receipt, Statement }
import ./trays { dishes_of, is_diners_share, is_tray_of }

// No more came of any dish that the diner has a share of.
pub spec fn is_no_better_for(
  diner: Diner,
  dishes: [Dish],
  later: [Outcome],
  earlier: [Outcome],
) -> Bool {
  later.size == dishes.size and earlier.size == dishes.size and every at, dish in dishes {
    if dish.is_for(diner) { is_no_better(later[at], earlier[at], diner.allowance) }
  }
}

// No more things came, and they're worth no more, with or without those that aren't covered.
pub spec fn is_no_better(later: Outcome, earlier: Outcome, allowance: Allowance) -> Bool {
  later.units() <= earlier.units()
    and later.worth() <= earlier.worth()
    and later.worth_within(allowance.covers) <= earlier.worth_within(allowance.covers)
}

// The lines are for the same things and were charged the same, and neither payer owes more on any.
pub spec fn is_no_dearer(later: [Line], earlier: [Line]) -> Bool {
  later.size == earlier.size and every i, line in later {
    are_for_the_same(line.item, earlier[i].item)
      and line.charged == earlier[i].charged
      and line.owed.personal <= earlier[i].owed.personal
      and line.owed.employer <= earlier[i].owed.employer
  }
}

spec fn are_for_the_same(one: Item, other: Item) -> Bool {
  dish = one.dish else return other.dish is none and one.category == other.category
  other.dish is some(others) and others.id == dish.id
}

pub proof fn receipts_compare(
  later: Statement,
  later_outcomes: [Outcome],
  earlier: Statement,
  earlier_outcomes: [Outcome],
  order: Order,
  costs: [Cost],
  seat: Int,
) {
  require 0 <= seat < order.diners.size
  require later.is_fair_to(order.diners), later.lists(order, costs, later_outcomes)
  require earlier.is_fair_to(order.diners), earlier.lists(order, costs, earlier_outcomes)
  require are_outcomes_of(later_outcomes, order.dishes),
    are_outcomes_of(earlier_outcomes, order.dishes)

  spec after = later.receipts[seat]
  spec before = earlier.receipts[seat]
  spec is_less =
    is_no_better_for(order.diners[seat], order.dishes, later_outcomes, earlier_outcomes)
  claim after.charged == before.charged
  claim if is_less {
    after.owed.personal <= before.owed.personal
      and after.owed.employer <= before.owed.employer
      and is_no_dearer(after.lines, before.lines)
  }

  trays_compare(after.items(), later_outcomes, before.items(), earlier_outcomes, order, costs, seat)
  totals_compare(after, before, order.diners[seat], is_less)
}

// The two were the same at checkout, and if `is_less`, the later one has no more of anything now.
spec fn are_alike(later: Item, earlier: Item, is_less: Bool) -> Bool {
  later.category == earlier.category
    and later.ordered.total == earlier.ordered.total
    and later.unit_price() == earlier.unit_price()
    and are_for_the_same(later, earlier)
    and if is_less {
      later.units() <= earlier.units()
        and later.delivered.total <= earlier.delivered.total
        and (later.dish is none or later.coverable <= earlier.coverable)
    }
}

proof fn trays_compare(
  later: [Item],
  later_outcomes: [Outcome],
  earlier: [Item],
  earlier_outcomes: [Outcome],
  order: Order,
  costs: [Cost],
  seat: Int,
) {
  require 0 <= seat < order.diners.size
  require is_tray_of(later, seat, order, costs, later_outcomes)
  require is_tray_of(earlier, seat, order, costs, earlier_outcomes)
  require are_outcomes_of(later_outcomes, order.dishes),
    are_outcomes_of(earlier_outcomes, order.dishes)

  spec diner = order.diners[seat]
  spec is_less = is_no_better_for(diner, order.dishes, later_outcomes, earlier_outcomes)
  claim later.size == earlier.size
    and every i, item in later { are_alike(item, earlier[i], is_less) }

  mine = dishes_of(diner, order.dishes, order.dishes.size)
  prove every i, at in mine { are_alike(later[i], earlier[i], is_less) } by {
    shares_are_alike(
      later[i],
      later_outcomes[at],
      earlier[i],
      earlier_outcomes[at],
      diner,
      order.dishes[at],
      costs[at],
    )
  }
}

proof fn shares_are_alike(
  later: Item,
  later_outcome: Outcome,
  earlier: Item,
  earlier_outcome: Outcome,
  diner: Diner,
  dish: Dish,
  cost: Cost,
) {
  require is_diners_share(later, diner, dish, cost, later_outcome)
  require is_diners_share(earlier, diner, dish, cost, earlier_outcome)
  require later_outcome.id == earlier_outcome.id
  require later_outcome.unit_price == earlier_outcome.unit_price

  spec is_less = is_no_better(later_outcome, earlier_outcome, diner.allowance)
  claim are_alike(later, earlier, is_less)

  if is_less {
    totals = divide(cost.total, dish.shares.map(share => share.portions))
    covers = diner.allowance.covers
    less_costs_no_more(cost, later_outcome.worth(), earlier_outcome.worth(), totals)
    less_costs_no_more(
      cost,
      later_outcome.worth_within(covers),
      earlier_outcome.worth_within(covers),
      totals,
    )
  }
}

proof fn less_costs_no_more(cost: Cost, less: Int, more: Int, totals: [Int]) {
  require 0 <= less <= more

  claim every i in 0..totals.size {
    dealt(cost.total_at(less), totals)[i] <= dealt(cost.total_at(more), totals)[i]
  }

  total_falls_with_price(cost, less, more)
  less_raises_no_share(cost.total_at(less), cost.total_at(more), totals)
}

proof fn totals_compare(later: Receipt, earlier: Receipt, diner: Diner, is_less: Bool) {
  require later.is_fair_to(diner), earlier.is_fair_to(diner), later.lines.size == earlier.lines.size
  require every i, line in later.lines { are_alike(line.item, earlier.lines[i].item, is_less) }

  claim later.charged == earlier.charged
  claim if is_less {
    later.owed.personal <= earlier.owed.personal
      and later.owed.employer <= earlier.owed.employer
      and is_no_dearer(later.lines, earlier.lines)
  }

  spreads_agree(later.lines, earlier.lines, diner.allowance)
  prove every i, line in later.lines { line.charged == earlier.lines[i].charged }
  if is_less {
    is_served = got_something(later.items())
    was_served = got_something(earlier.items())
    prove every i, line in later.lines {
      line.owed.personal <= earlier.lines[i].owed.personal
        and line.owed.employer <= earlier.lines[i].owed.employer
    } by {
      lines_compare(line, is_served, earlier.lines[i], was_served, diner.allowance)
    }

    // What holds on each line holds of the card's total,
    column_is_no_higher(later.lines, earlier.lines, line => line.owed.personal)

    // and of the employer's.
    column_is_no_higher(later.lines, earlier.lines, line => line.owed.employer)
  }
}

proof fn spreads_agree(later: [Line], earlier: [Line], allowance: Allowance) {
  require is_spread(later, allowance), is_spread(earlier, allowance), later.size == earlier.size
  require every i, line in later { are_alike(line.item, earlier[i].item, false) }

  claim every i, line in later { line.charged.employer == earlier[i].charged.employer }

  prove eligible_costs(later, allowance) == eligible_costs(earlier, allowance)
}

proof fn lines_compare(
  later: Line,
  is_served: Bool,
  earlier: Line,
  was_served: Bool,
  allowance: Allowance,
) {
  require are_alike(later.item, earlier.item, true), later.charged == earlier.charged
  require was_served or not is_served
  require later.is_balanced(),
    later.respects(allowance),
    later.is_fairly_credited(allowance, is_served)
  require earlier.is_balanced(),
    earlier.respects(allowance),
    earlier.is_fairly_credited(allowance, was_served)

  claim later.owed.personal <= earlier.owed.personal
    and later.owed.employer <= earlier.owed.employer
}

proof fn column_is_no_higher(later: [Line], earlier: [Line], column: fn(Line) -> Int) {
  require later.size == earlier.size, every i, line in later { column(line) <= column(earlier[i]) }

  claim later.sum(column) <= earlier.sum(column)
}
