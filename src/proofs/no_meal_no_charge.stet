// Lemmas for `no_meal_costs_nothing` in proved.stet: a diner who got none of their priced dishes
// owes nothing on any line.

import ../delivery { Outcome, are_outcomes_of }
import ../funding { Line, got_something }
import ../order { Allowance, Diner, Dish, Order }
import ../pricing { Cost }
import ../sharing { Item }
import ../splits { no_money }
import ../statement { Receipt }
import ./debts { receipt_is_reduced }
import ./trays { dishes_of, is_diners_share, is_tray_of }

// Before any concession.
pub proof fn unserved_owes_nothing(
  receipt: Receipt,
  seat: Int,
  order: Order,
  costs: [Cost],
  outcomes: [Outcome],
) {
  require 0 <= seat < order.diners.size, are_outcomes_of(outcomes, order.dishes)
  require receipt.is_fair_to(order.diners[seat])
  require is_tray_of(receipt.items(), seat, order, costs, outcomes)
  require order.dishes.any(dish => dish.is_for(order.diners[seat]) and dish.unit_price > 0)
  require every at, dish in order.dishes {
    if dish.is_for(order.diners[seat]) and dish.unit_price > 0 { outcomes[at].units() == 0 }
  }

  claim every line in receipt.lines { line.owed == no_money }

  diner = order.diners[seat]
  items = receipt.items()
  mine = dishes_of(diner, order.dishes, order.dishes.size)
  prove every i, at in mine { shows(items[i], outcomes[at]) } by {
    share_shows_its_dish(items[i], diner, order.dishes[at], costs[at], outcomes[at])
  }

  prove every item in items[mine.size..] { item.dish is none }
  prove items.any(item => item.unit_price() > 0)

  // The tray has a priced dish, and nothing came for any, so its flat fees are waived.
  prove not got_something(items)
  prove every i, line in receipt.lines { line.owed == no_money } by {
    prove line.item == items[i]
    line_owes_nothing(line, diner.allowance)
  }
}

// The line is a waived fee, a missing dish or a free one.
proof fn line_owes_nothing(line: Line, allowance: Allowance) {
  require line.is_balanced(), line.is_fairly_credited(allowance, false)
  require line.item.unit_price() == 0 or line.item.units() == 0

  claim line.owed == no_money

  if line.item.dish is some(dish) and dish.unit_price == 0 { prove dish.worth() == 0 }
}

pub proof fn nothing_stays_nothing(after: Receipt, before: Receipt) {
  require receipt_is_reduced(after, before), after.totals_its_lines()
  require every line in before.lines { line.owed == no_money }

  claim after.owed == no_money
}

spec fn shows(item: Item, outcome: Outcome) -> Bool {
  item.dish is some(shown) and shown.value == outcome
}

proof fn share_shows_its_dish(item: Item, diner: Diner, dish: Dish, cost: Cost, outcome: Outcome) {
  require is_diners_share(item, diner, dish, cost, outcome)

  claim shows(item, outcome)
}
