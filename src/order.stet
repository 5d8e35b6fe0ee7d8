// What was ordered, and the checks that it makes sense.

import ./money { Cents }
import ./refusal { Refusal }

pub type Id = Text where not it.is_empty(), "can't be empty"
pub type Count = Int where it >= 1

// What a line of a receipt is for.
pub table Category | is_fee: Bool {
  food             | false
  drink            | false
  dessert          | false
  alcohol          | false
  other            | false
  delivery         | true
  service          | true
  tip              | true
}

pub type DishCategory = Category where not it.is_fee, "must be a category of dish"
pub type FeeCategory = Category where it.is_fee, "must be delivery, service or tip"

pub data Order {
  diners: List<Diner> = [],
  dishes: List<Dish> = [],
  discounts: List<Adjustment> = [],
  // Fees that follow the price of the food, such as sales tax.
  dish_fees: List<Adjustment> = [],
  flat_fees: List<FlatFee> = [],
}

pub data Diner { id: Id, allowance: Allowance = Allowance { limit: 0 } }

// The most that an employer pays toward this order, and the only things that it pays for.
pub data Allowance { limit: Cents, covers: List<Category> = [] }

pub data Dish {
  id: Id,
  name: Text,
  category: DishCategory,
  unit_price: Cents,
  quantity: Count,
  shares: List<Share> = [],
}

pub spec fn Dish.is_for(self, diner: Diner) -> Bool {
  @shares.any(share => share.diner == diner.id)
}

// A diner pays for their portions out of all the portions in the dish's shares.
pub data Share { diner: Id, portions: Count }

// A discount or a fee on the listed dishes, or on all of them if none is listed.
pub data Adjustment { name: Text, amount: Cents, dishes: List<Id> = [] }

pub spec fn Adjustment.is_on(self, dish: Dish) -> Bool {
  @dishes.is_empty() or @dishes.has(dish.id)
}

// A fee that stays as it is when a dish is missing. It's divided equally or, if it's `by_price`, by
// what each diner's dishes cost at checkout, without their discounts if it's more than they cost.
pub data FlatFee { name: Text, category: FeeCategory, amount: Cents, by_price: Bool = false }

// What the whole order costs if everything arrives.
pub spec fn Order.total(self) -> Int {
  @dishes.sum(dish => dish.unit_price * dish.quantity)
    - @discounts.sum(discount => discount.amount)
    + @dish_fees.sum(fee => fee.amount)
    + @flat_fees.sum(fee => fee.amount)
}

pub spec fn are_distinct(ids: [Id]) -> Bool {
  every i in 0..ids.size {
    every j in 0..i { ids[i] != ids[j] }
  }
}

// At least one diner shares it, and each is in the order and is listed once.
pub spec fn Dish.is_shared_among(self, diners: [Diner]) -> Bool {
  not @shares.is_empty()
    and are_distinct(@shares.map(share => share.diner))
    and every share in @shares { diners.any(diner => diner.id == share.diner) }
}

spec fn Adjustment.lists_only(self, dishes: [Dish]) -> Bool {
  every id in @dishes { dishes.any(dish => dish.id == id) }
}

pub spec fn Order.fits_together(self) -> Bool {
  not @dishes.is_empty()
    and @gross() <= Int.max_value()
    and are_distinct(@diners.map(diner => diner.id))
    and are_distinct(@dishes.map(dish => dish.id))
    and (every dish in @dishes { dish.is_shared_among(@diners) })
    and (every discount in @discounts { discount.lists_only(@dishes) })
    and (every fee in @dish_fees { fee.lists_only(@dishes) })
}

// The total without the discounts.
spec fn Order.gross(self) -> Int { @total() + @discounts.sum(discount => discount.amount) }

// Refuses an order whose parts don't fit together.
pub fn Order.check(self) {
  claim succeeds == @fits_together()

  if @dishes.is_empty() { fail Refusal { reason: :no_dishes } }
  @check_total()

  diners = positions(@diners.map(diner => diner.id), :repeated_diner)
  dishes = positions(@dishes.map(dish => dish.id), :repeated_dish)
  for dish in @dishes {
    if dish.shares.is_empty() { fail Refusal { reason: :unshared_dish, subject: dish.id } }
    sharers = dish.shares.map(share => share.diner)
    _ = positions(sharers, :repeated_diner)
    check_known(sharers, diners, :unknown_diner)
  }

  for discount in @discounts { check_known(discount.dishes, dishes, :unknown_dish) }
  for fee in @dish_fees { check_known(fee.dishes, dishes, :unknown_dish) }
}

// Every amount that's worked out later is a part of this total, so none of them can overflow.
fn Order.check_total(self) {
  claim succeeds == (@gross() <= Int.max_value())

  var total = 0
  for dish in @dishes {
    price = dish.unit_price.checked_mul(dish.quantity) else fail Refusal { reason: :too_large }
    total = checked_total(total, price)
  }

  for fee in @dish_fees { total = checked_total(total, fee.amount) }
  for fee in @flat_fees { total = checked_total(total, fee.amount) }
}

fn checked_total(total: Int, amount: Int) -> Int {
  total.checked_add(amount) else fail Refusal { reason: :too_large }
}

// Maps each id to its place in the list, and refuses one that's there twice.
pub fn positions(ids: [Id], if_repeated: refusal.Reason) -> Map<Text, Size> {
  claim succeeds == are_distinct(ids)
  claim if succeeds {
    every i, id in ids { result.get(id) == i }
  }

  claim if succeeds {
    every id, i in result { i < ids.size and ids[i] == id }
  }

  var found = Map<Text, Size>()
  for at, id in ids {
    prove if found.get(id) is some(earlier) { earlier < at and ids[earlier] == ids[at] }
    if found.has(id) { fail Refusal { reason: if_repeated, subject: id } }
    found[id] = at
  }

  found
}

pub fn check_known(ids: [Id], known: Map<Text, Size>, if_unknown: refusal.Reason) {
  claim succeeds == ids.all(id => known.has(id))

  for id in ids {
    if not known.has(id) { fail Refusal { reason: if_unknown, subject: id } }
  }
}
