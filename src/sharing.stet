// Each diner's part of the dishes and of the flat fees, before anything says who pays for it.

import ./money { Cents, Weight, divide }
import ./order { Category, Count, Dish, FlatFee, Id, Order, positions }
import ./pricing { Cost, dish_costs }

// One diner's part of a dish or of a flat fee.
pub data Item {
  name: Text,
  category: Category,
  // This is none for a flat fee.
  serving: Serving?,
  ordered: Cost,
}

// The dish that an item is a part of.
pub data Serving { dish: Id, unit_price: Cents, quantity: Count, portions: Count }

// The items of each of the order's diners.
pub data Shares { trays: List<List<Item>> }

pub spec fn ordered_total(trays: [List<Item>]) -> Int {
  trays.sum(tray => tray.sum(item => item.ordered.total))
}

// The order has to have passed its check.
pub fn share_out(order: Order) -> Shares {
  claim if succeeds {
    result.trays.size == order.diners.size and ordered_total(result.trays) == order.total()
  }

  var trays = share_dishes(order, dish_costs(order))
  share_flat_fees(edit trays, order.flat_fees)
  Shares { trays }
}

fn share_dishes(order: Order, costs: [Cost]) -> List<List<Item>> {
  require costs.size == order.dishes.size

  claim if succeeds {
    result.size == order.diners.size and ordered_total(result) == costs.sum(cost => cost.total)
  }

  seats = positions(order.diners.map(diner => diner.id), :repeated_diner)
  var trays = List.filled(order.diners.size, List<Item>())
  for at, dish in order.dishes {
    invariant trays.size == order.diners.size
    invariant ordered_total(trays) == costs[..at].sum(cost => cost.total)

    hand_out(edit trays, seats, dish, dish_items(dish, costs[at]))
  }

  trays
}

// Puts each of a dish's items on the tray of the diner whose share it is.
fn hand_out(edit trays: List<List<Item>>, seats: Map<Text, Size>, dish: Dish, items: [Item]) {
  require items.size == dish.shares.size

  claim trays.size == old trays.size
  claim ordered_total(trays) == ordered_total(old trays) + items.sum(item => item.ordered.total)

  for at, item in items {
    invariant trays.size == old trays.size
    invariant ordered_total(trays)
      == ordered_total(old trays) + items[..at].sum(done => done.ordered.total)

    seat = seats.get(dish.shares[at].diner) else panic("the order's check found every diner")
    trays[seat].push(item)
  }
}

// Returns an item for each of the dish's shares.
fn dish_items(dish: Dish, cost: Cost) -> List<Item> {
  require not dish.shares.is_empty()

  claim result.size == dish.shares.size and result.sum(item => item.ordered.total) == cost.total

  portions: List<Weight> = dish.shares.map(share => share.portions)
  ordered = itemize(cost, divide(cost.total, portions), portions)
  List.filled_by(portions.size, i => Item {
    name: dish.name,
    category: dish.category,
    serving: Serving {
      dish: dish.id,
      unit_price: dish.unit_price,
      quantity: dish.quantity,
      portions: dish.shares[i].portions,
    },
    ordered: ordered[i],
  })
}

// Explains each share of a cost's total as a price, a discount and fees. The totals are divided
// first, so that nobody collects an odd cent from each of the three.
fn itemize(cost: Cost, totals: [Cents], portions: [Weight]) -> List<Cost> {
  require totals.size == portions.size
  proved require totals.sum() == cost.total and portions.sum() > 0

  claim result.size == totals.size and every i, total in totals { result[i].total == total }

  fees = divide(cost.fees, totals)
  discounts = divide(cost.discount, portions)
  List.filled_by(totals.size, i => Cost(totals[i] - fees[i] + discounts[i], discounts[i], fees[i]))
}

// Divides each fee equally among the diners who have a share of some dish.
fn share_flat_fees(edit trays: List<List<Item>>, fees: [FlatFee]) {
  claim trays.size == old trays.size
  claim ordered_total(trays) == ordered_total(old trays) + fees.sum(fee => fee.amount)

  heads: List<Weight> = trays.map(tray => if tray.is_empty() { 0 } else { 1 })
  if heads.sum() == 0 { panic("the order's check found a dish with a diner") }
  for at, fee in fees {
    invariant trays.size == old trays.size
    invariant ordered_total(trays) == ordered_total(old trays) + fees[..at].sum(done => done.amount)

    share_flat_fee(edit trays, fee, heads)
  }
}

fn share_flat_fee(edit trays: List<List<Item>>, fee: FlatFee, heads: [Weight]) {
  require heads.size == trays.size
  proved require heads.sum() > 0

  claim trays.size == old trays.size
  claim ordered_total(trays) == ordered_total(old trays) + fee.amount

  parts = divide(fee.amount, heads)
  for seat, part in parts {
    invariant trays.size == old trays.size
    invariant ordered_total(trays) == ordered_total(old trays) + parts[..seat].sum()

    if heads[seat] == 0 { continue }
    trays[seat].push(Item {
      name: fee.name,
      category: fee.category,
      serving: none,
      ordered: Cost(0, 0, part),
    })
  }
}
