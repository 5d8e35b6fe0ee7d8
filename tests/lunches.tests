// Generates a lunch for three: its order, what came, and what support gave back. The tests that use
// it are filed by subject.

import /src/concession { Concession }
import /src/delivery { Delivered, Substitute }
import /src/order {
  Adjustment, Allowance, Category, Count, Diner, Dish, DishCategory, FeeCategory, FlatFee, Order,
  Share,
}
import /src/percentage { Percent }
import /src/samples { settled }
import /src/settlement { Settlement }

import ./model { full_prices, net_prices, only_on }

pub type Amount = Int where 0 <= it <= 3000
pub type Portions = Int where 0 <= it <= 3
pub type Quarters = Int where 0 <= it <= 4
pub type Seat = Int where 0 <= it <= 2
pub type PlateNumber = Int where 0 <= it <= 4
pub type Fate = came | missing | replaced(Amount, DishCategory)
pub type Fates = List<Fate> where 1 <= it.size <= 3

// One fate for each unit, and each of the three diners' portions. If all are 0, it's Ann's.
pub data Plate {
  price: Amount,
  category: DishCategory,
  fates: Fates,
  portions: [Portions; 3],
  listed_first: Seat,
}

pub data Budget { limit: Amount, covers: List<Category> }

// Which plates a discount or a fee lists. If it lists none, it's on all of them.
pub type Scope = whole_order | listed([Bool; 5])

// Takes off some quarters of what's left of its plates' prices.
pub data Offer { quarters: Quarters, scope: Scope }
pub data Tax { amount: Amount, scope: Scope }
pub data Fee { amount: Amount, category: FeeCategory, by_price: Bool }

pub data Lunch {
  plates: List<Plate>,
  budgets: [Budget; 3],
  offers: List<Offer>,
  taxes: List<Tax>,
  fees: List<Fee>,
} where 1 <= plates.size <= 5, offers.size <= 3, taxes.size <= 3, fees.size <= 3

// A concession, which goes by its percent if it has one. Its lists are short, so that they're often
// empty and seldom have everything.
pub data Gesture {
  amount: Amount,
  percent: Percent?,
  plates: List<PlateNumber>,
  fees: List<FeeCategory>,
  seats: List<Seat>,
} where plates.size <= 2, fees.size <= 2, seats.size <= 2

pub type Gestures = List<Gesture> where it.size <= 4

const names: List<Text> = ["ann", "bo", "cy"]

pub fn Plate.portions_of(self, seat: Int) -> Int {
  if seat == 0 and @portions.sum() == 0 { 1 } else { @portions[seat] }
}

pub fn Scope.lists(self, plate: Int) -> Bool { self is :listed(plates) and plates[plate] }

fn Scope.adjustment(self, name: Str, dishes: [Dish]) -> Adjustment {
  var adjustment = Adjustment { name, amount: 0 }
  for i, dish in dishes {
    if @lists(i) { adjustment.dishes.push(dish.id) }
  }

  adjustment
}

// The amounts are filled in as they're taken, so that none is more than what's left.
fn Lunch.discounts(self, dishes: [Dish]) -> List<Adjustment> {
  var discounts = @offers.map(offer => offer.scope.adjustment("promotion", dishes))
  for is_on_all in [false, true] {
    for i, offer in @offers {
      if discounts[i].dishes.is_empty() != is_on_all { continue }
      left = only_on(discounts[i], dishes, net_prices(dishes, discounts)).sum()
      discounts[i].amount = Int(i128(left) * offer.quarters / 4)
    }
  }

  discounts
}

fn Lunch.dish_fees(self, dishes: [Dish], unit: Int) -> List<Adjustment> {
  @taxes
    .map(tax => Adjustment { ..tax.scope.adjustment("tax", dishes), amount: tax.amount * unit })
    .filter(fee => only_on(fee, dishes, full_prices(dishes)).sum() > 0)
}

// Every amount is multiplied by `unit`.
pub fn Lunch.order(self, unit: Int) -> Order {
  dishes = List.filled_by(@plates.size, i => {
    plate = @plates[i]
    var shares = List<Share>()
    for turn in 0..3 {
      seat = (plate.listed_first + turn) % 3
      if Count.of(plate.portions_of(seat)) is some(portions) {
        shares.push(Share { diner: names[seat], portions })
      }
    }

    Dish {
      id: "dish {i}",
      name: "plate {i}",
      category: plate.category,
      unit_price: plate.price * unit,
      quantity: plate.fates.size,
      shares,
    }
  })

  Order {
    diners: List.filled_by(3, seat => Diner {
      id: names[seat],
      allowance: Allowance { limit: @budgets[seat].limit * unit, covers: @budgets[seat].covers },
    }),
    dishes,
    discounts: @discounts(dishes),
    dish_fees: @dish_fees(dishes, unit),
    flat_fees: @fees.map(fee => FlatFee {
      name: fee.category.name,
      category: fee.category,
      amount: fee.amount * unit,
      by_price: fee.by_price,
    }),
  }
}

// The reports aren't in the order of the dishes.
pub fn Lunch.delivered(self, unit: Int) -> List<Delivered> {
  reports = List.filled_by(@plates.size, i => {
    fates = @plates[i].fates
    var substitutes = List<Substitute>()
    for fate in fates {
      if fate is :replaced(price, category) {
        substitutes.push(Substitute {
          name: "other",
          category,
          unit_price: price * unit,
          quantity: 1,
        })
      }
    }

    Delivered { dish: "dish {i}", quantity: fates.count(fate => fate is :came), substitutes }
  })

  reports.reversed()
}

pub fn Lunch.concessions(self, gestures: [Gesture], unit: Int = 1) -> List<Concession> {
  List.filled_by(gestures.size, i => Concession {
    id: "gesture {i}",
    amount: if gestures[i].percent is none { gestures[i].amount * unit } else { 0 },
    percent: gestures[i].percent else 0,
    dishes: gestures[i].plates.map(plate => "dish {plate % @plates.size}"),
    fees: gestures[i].fees,
    diners: gestures[i].seats.map(seat => names[seat]),
  })
}

pub fn Lunch.settled(self, unit: Int = 1, gestures: [Gesture] = []) -> Settlement {
  settled(@order(unit), @delivered(unit), @concessions(gestures, unit))
}
