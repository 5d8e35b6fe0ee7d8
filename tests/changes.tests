// The ways that an order can differ between checkout and settlement.

import /src/order { Adjustment, Category, Diner, Dish, DishCategory, FeeCategory, FlatFee, Order }

// A place in a list, which wraps around.
pub type Place = Int where 0 <= it <= 4
pub type Small = Int where 1 <= it <= 3

pub type Change =
  | of_diner(Place, DinerChange)
  | of_dish(Place, DishChange)
  | of_discount(Place, AdjustmentChange)
  | of_dish_fee(Place, AdjustmentChange)
  | of_flat_fee(Place, FeeChange)

pub type DinerChange = limit(Small) | covers(Category) | drops(Place) | reordered | first | guest

pub type DishChange =
  | renamed
  | category(DishCategory)
  | price(Small)
  | quantity(Small)
  | portions(Small)
  | reordered
  | first

pub type AdjustmentChange =
  | renamed
  | amount(Small)
  | lists(Place)
  | drops(Place)
  | reordered
  | first

pub type FeeChange = renamed | category(FeeCategory) | amount(Small) | marked(Bool) | first

pub fn changed(order: Order, change: Change) -> Order {
  var later = copy order
  match change {
    :of_diner(place, how) => change_diner(edit later.diners, place % later.diners.size, how)
    :of_dish(place, how) => change_dish(edit later.dishes, place % later.dishes.size, how)
    :of_discount(place, how) => change_adjustment(edit later.discounts, place, how, later.dishes)
    :of_dish_fee(place, how) => change_adjustment(edit later.dish_fees, place, how, later.dishes)
    :of_flat_fee(place, how) => change_fee(edit later.flat_fees, place, how)
  }

  later
}

fn change_diner(edit diners: List<Diner>, at: Int, how: DinerChange) {
  match how {
    :limit(more) => diners[at].allowance.limit += more
    :covers(category) => diners[at].allowance.covers.push(category)
    :drops(place) => drop(edit diners[at].allowance.covers, place)
    :reordered => diners[at].allowance.covers.reverse()
    :first => diners.swap(0, at)
    :guest => diners.push(Diner { id: "guest {diners.size}" })
  }
}

fn change_dish(edit dishes: [Dish], at: Int, how: DishChange) {
  match how {
    :renamed => dishes[at].name += " of the day"
    :category(category) => dishes[at].category = category
    :price(more) => dishes[at].unit_price += more
    :quantity(more) => dishes[at].quantity += more
    :portions(portions) => dishes[at].shares[0].portions = portions
    :reordered => dishes[at].shares.reverse()
    :first => dishes.swap(0, at)
  }
}

fn change_adjustment(edit all: [Adjustment], place: Place, how: AdjustmentChange, dishes: [Dish]) {
  if all.is_empty() { return }
  at = place % all.size
  match how {
    :renamed => all[at].name += " of the day"
    :amount(more) => all[at].amount += more
    :lists(dish) => all[at].dishes.push(dishes[dish % dishes.size].id)
    :drops(dish) => drop(edit all[at].dishes, dish)
    :reordered => all[at].dishes.reverse()
    :first => all.swap(0, at)
  }
}

fn change_fee(edit fees: [FlatFee], place: Place, how: FeeChange) {
  if fees.is_empty() { return }
  at = place % fees.size
  match how {
    :renamed => fees[at].name += " of the day"
    :category(category) => fees[at].category = category
    :amount(more) => fees[at].amount += more
    :marked(by_price) => fees[at].by_price = by_price
    :first => fees.swap(0, at)
  }
}

fn drop<T: Owned>(edit items: List<T>, place: Place) {
  if not items.is_empty() { _ = items.remove(place % items.size) }
}
