// A digest of an order, which callers store with its charges, so that a change can be noticed.
//
// A stored seal has to stay good, so what's written here for an order can never change. That's why
// it doesn't use the request's JSON, or a category's place in its table. A field that's added to an
// order has to write nothing while it has its default. The patterns name every field, so that a new
// one can't be overlooked.

import codec
import sha256 { sha256 }

import ./order { Adjustment, Allowance, Diner, Dish, FlatFee, Order, Share }

// The SHA-256 of the order's terms, in hex.
pub fn seal_of(order: Order) -> Text {
  claim result.size == 64

  codec.hex(sha256(terms_of(order)))
}

// Each list and each text begins with its size, so orders with different terms never read the same.
fn terms_of(order: Order) -> Text {
  Order { diners, dishes, discounts, dish_fees, flat_fees } = order
  list(diners.map(diner_terms))
    + list(dishes.map(dish_terms))
    + list(discounts.map(adjustment_terms))
    + list(dish_fees.map(adjustment_terms))
    + list(flat_fees.map(flat_fee_terms))
}

fn diner_terms(diner: Diner) -> Text {
  Diner { id, allowance: Allowance { limit, covers } } = diner
  text(id) + number(limit) + set(covers.map(category => category.name))
}

fn dish_terms(dish: Dish) -> Text {
  Dish { id, name: _, category, unit_price, quantity, shares } = dish
  text(id)
    + text(category.name)
    + number(unit_price)
    + number(quantity)
    + list(shares.map(share_terms))
}

fn share_terms(share: Share) -> Text {
  Share { diner, portions } = share
  text(diner) + number(portions)
}

fn adjustment_terms(adjustment: Adjustment) -> Text {
  Adjustment { name: _, amount, dishes } = adjustment
  number(amount) + set(dishes)
}

fn flat_fee_terms(fee: FlatFee) -> Text {
  FlatFee { name: _, category, amount, by_price } = fee
  text(category.name) + number(amount) + number(if by_price { 1 } else { 0 })
}

fn number(value: Int) -> Text { "{value};" }

fn text(value: Str) -> Text { number(value.size) + value }

fn list(items: [Text]) -> Text { number(items.size) + items.join("") }

// Neither the sequence nor the repeats count.
fn set(members: [Text]) -> Text {
  var distinct = members.sorted()
  distinct.dedup()
  list(distinct.map(member => text(member)))
}
