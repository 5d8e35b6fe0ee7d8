// Money that support gives back, though nothing may be missing, and which lines it's on.

import ./money { Cents }
import ./order { FeeCategory, Id }
import ./sharing { Item }

// It's on the listed dishes, and on the flat fees in the listed categories. If it lists neither,
// it's on all the dishes. If it lists diners, it's only on their lines.
pub data Concession {
  id: Id,
  amount: Cents,
  dishes: List<Id> = [],
  fees: List<FeeCategory> = [],
  diners: List<Id> = [],
}

// What became of a concession's amount.
pub data Grant { id: Id, given: Cents, unused: Cents }

pub spec fn Concession.is_for(self, diner: Text) -> Bool {
  @diners.is_empty() or @diners.has(diner)
}

pub spec fn Concession.is_on(self, item: Item) -> Bool {
  dish = item.dish else return @fees.has(item.category)
  @dishes.has(dish.id) or (@dishes.is_empty() and @fees.is_empty())
}
