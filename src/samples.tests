// Short ways to write orders in tests. A dish's name is its id.

import ./concession { Concession }
import ./delivery { Arrived, Delivered, Substitute }
import ./money { Cents }
import ./order { Allowance, Category, Count, Diner, Dish, DishCategory, FlatFee, Id, Order, Share }
import ./settlement { Charge, Settlement, settle }
import ./splits { Split }
import ./statement { checkout }

// A dish that the named diners share equally.
pub fn dish(
  id: Id,
  unit_price: Cents,
  diners: [Id],
  category: DishCategory = :food,
  quantity: Count = 1,
) -> Dish {
  shares = diners.map(diner => Share { diner, portions: 1 })
  Dish { id, name: id, category, unit_price, quantity, shares }
}

// The ids of a larger party.
pub fn ids(count: Int) -> List<Id> { List.filled_by(count, i => "diner {i}") }

// An order by Ann, Bo and Cy.
pub fn lunch(dishes: [Dish]) -> Order {
  Order { diners: [Diner { id: "ann" }, Diner { id: "bo" }, Diner { id: "cy" }], dishes }
}

// The same, where each of them has this allowance.
pub fn work_lunch(dishes: [Dish], limit: Cents, covers: [Category]) -> Order {
  var order = lunch(dishes)
  for edit diner in order.diners { diner.allowance = Allowance { limit, covers } }
  order
}

pub fn cards_charged(order: Order) -> List<Int> {
  checkout(order).receipts.map(receipt => Int(receipt.charged.personal))
}

// What a caller stores at checkout.
pub fn charges_for(order: Order) -> List<Charge> {
  checkout(order).receipts
    .map(receipt => Charge { diner: receipt.diner, charged: receipt.charged, seal: receipt.seal })
}

// Charges what checkout says, and then settles. The diners have had these amounts back already.
pub fn settled(
  order: Order,
  delivered: [Delivered],
  concessions: [Concession] = [],
  refunded: [Split] = [],
) -> Settlement {
  var charges = charges_for(order)
  for seat, amount in refunded { charges[seat].refunded = amount }
  settle(order, delivered, charges, concessions)
}

pub fn came(dish: Id, quantity: Arrived = 1, substitutes: List<Substitute> = []) -> Delivered {
  Delivered { dish, quantity, substitutes }
}

pub fn substitute(
  unit_price: Cents,
  category: DishCategory = :food,
  quantity: Count = 1,
) -> Substitute {
  Substitute { name: "something else", category, unit_price, quantity }
}

pub fn split(personal: Cents, employer: Cents) -> Split { Split { personal, employer } }

// Ann has $15 for food. She has a bowl, and shares a pizza with Bo, who has no allowance.
pub fn bowl_and_pizza() -> Order {
  Order {
    diners: [
      Diner { id: "ann", allowance: Allowance { limit: 1500, covers: [:food] } },
      Diner { id: "bo" },
    ],
    dishes: [dish("bowl", 1200, ["ann"]), dish("pizza", 1600, ["ann", "bo"])],
    flat_fees: [
      FlatFee { name: "Delivery", category: :delivery, amount: 400 },
      FlatFee { name: "Tip", category: :tip, amount: 600 },
    ],
  }
}

// Ann's $15 for food pays three quarters of her bowl and of her side.
pub fn bowl_and_side() -> Order {
  work_lunch([dish("bowl", 1200, ["ann"]), dish("side", 800, ["ann"])], 1500, [:food])
}
