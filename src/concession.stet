// Money that support gives back, though nothing may be missing, and which lines it's on.

import ./money { Cents }
import ./order { FeeCategory, Id, Order, are_distinct, check_known, positions }
import ./percentage { Percent }
import ./sharing { Item }

// It's on the listed dishes, and on the flat fees in the listed categories. If it lists neither,
// it's on all the dishes. If it lists diners, it's only on their lines.
pub data Concession {
  id: Id,
  amount: Cents,
  // If this isn't zero, it gives this percent of what's still owed, in place of an amount.
  percent: Percent = 0,
  dishes: List<Id> = [],
  fees: List<FeeCategory> = [],
  diners: List<Id> = [],
} where amount == 0 or percent == 0, "can't have both an amount and a percent"

// What became of a concession's amount. None of a percent is unused.
pub data Grant { id: Id, given: Cents, unused: Cents }

pub spec fn Concession.is_for(self, diner: Text) -> Bool {
  @diners.is_empty() or @diners.has(diner)
}

pub spec fn Concession.is_on(self, item: Item) -> Bool {
  dish = item.dish else return @fees.any(category => category == item.category)
  @dishes.has(dish.id) or (@dishes.is_empty() and @fees.is_empty())
}

// No id is used twice, and they list only the order's dishes and diners.
pub spec fn are_concessions_for(concessions: [Concession], order: Order) -> Bool {
  are_distinct(concessions.map(concession => concession.id)) and every concession in concessions {
    (every id in concession.dishes { order.dishes.any(dish => dish.id == id) })
      and every id in concession.diners { order.diners.any(diner => diner.id == id) }
  }
}

pub fn check_concessions(concessions: [Concession], order: Order) {
  proved require order.fits_together()

  claim succeeds == are_concessions_for(concessions, order)

  _ = positions(concessions.map(concession => concession.id), :repeated_concession)
  dishes = positions(order.dishes.map(dish => dish.id), :repeated_dish)
  diners = positions(order.diners.map(diner => diner.id), :repeated_diner)
  for concession in concessions {
    check_known(concession.dishes, dishes, :unknown_dish)
    check_known(concession.diners, diners, :unknown_diner)
  }
}
