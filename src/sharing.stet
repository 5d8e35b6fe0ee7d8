// Each diner's part of the dishes and of the flat fees, before it's split with their employer.

part proofs/sharing

import json { Json }

import ./dealing { deal, deal_adds_up, dealt, less_raises_no_share }
import ./delivery { Outcome, are_outcomes_of }
import ./fee_weights { FeeWeights }
import ./money { Cents, Weight, divide }
import ./order { Allowance, Category, Diner, Dish, FlatFee, Order, Share, are_distinct, positions }
import ./pricing { Cost, are_costs_of, dish_costs, total_falls_with_price }
import ./proofs/trays {
  Basis, are_dishes_of, are_fees_of, as_weight, dishes_of, fee_weights_of, is_fee_share, is_share,
  is_tray_of, spending_of, tray_costs_its_shares,
}

// One diner's part of a dish or of a flat fee.
pub type Item {
  pub readonly name: Text,
  pub readonly category: Category,
  // This is none for a flat fee. Those who share a dish share one copy of it.
  pub readonly dish: Frozen<Outcome>?,
  pub readonly ordered: Cost,
  pub readonly delivered: Cost,
  // What the delivered total would be without the substitutes that the allowance doesn't cover.
  pub readonly coverable: Cents = 0,
  // What the ordered total would be without the discounts. A flat fee has none to leave out.
  pub readonly undiscounted: Cents = 0,
}
  claim @coverable <= @delivered.total <= @ordered.total
  claim if @dish is some(dish) {
    (if dish.is_complete() { @delivered.total == @ordered.total })
      and (if dish.worth() == 0 { @delivered.total == 0 })
  } else {
    @delivered.total == @ordered.total and @undiscounted == @ordered.total
  }

pub Item is Json { skip coverable, undiscounted }

// How many things came for the whole dish. Nothing comes for a flat fee.
pub spec fn Item.units(self) -> Int {
  if @dish is some(dish) { dish.units() } else { 0 }
}

// What one unit of the dish costs on the menu. A flat fee has no such price.
pub spec fn Item.unit_price(self) -> Int {
  if @dish is some(dish) { dish.unit_price } else { 0 }
}

// All that came is coverable if the allowance covers every substitute, and nothing is if only
// substitutes that it doesn't cover came.
pub spec fn Item.suits(self, allowance: Allowance) -> Bool {
  dish = @dish else return true
  (if dish.worth_within(allowance.covers) == dish.worth() { @coverable == @delivered.total })
    and (if dish.worth_within(allowance.covers) == 0 { @coverable == 0 })
}

// This goes by the dish's price on the menu, whatever the discounts or the share leave of it.
pub fn Item.is_priced_dish(self) -> Bool {
  claim result == (@unit_price() > 0)

  @dish is some(dish) and dish.unit_price > 0
}

pub fn Item.is_dish_that_came(self) -> Bool {
  claim result == (@units() > 0)

  @dish is some(dish) and not dish.is_missing()
}

pub data Shares {
  // The items of each of the order's diners.
  trays: List<List<Item>>,
  // What each whole dish costs, as it was delivered.
  dishes: List<Cost>,
}

pub spec fn ordered_total(trays: [List<Item>]) -> Int {
  trays.sum(tray => tray.sum(item => item.ordered.total))
}

pub spec fn delivered_total(trays: [List<Item>]) -> Int {
  trays.sum(tray => tray.sum(item => item.delivered.total))
}

pub fn share_out(order: Order, outcomes: [Outcome]) -> Shares {
  proved require order.fits_together() and are_outcomes_of(outcomes, order.dishes)

  claim succeeds == (dish_costs(order) returns _)
  claim if succeeds {
    dish_costs(order) returns costs
      and every seat, tray in result.trays { is_tray_of(tray, seat, order, costs, outcomes) }
  }

  claim if succeeds {
    result.trays.size == order.diners.size
      and ordered_total(result.trays) == order.total()
      and delivered_total(result.trays)
        == result.dishes.sum(cost => cost.total) + order.flat_fees.sum(fee => fee.amount)
      and result.dishes.sum(cost => cost.price) == outcomes.sum(outcome => outcome.worth())
  }

  costs = dish_costs(order)
  seats = positions(order.diners.map(diner => diner.id), :repeated_diner)
  var trays = List.filled(order.diners.size, List<Item>()), dishes = List<Cost>()
  for at, dish in order.dishes {
    invariant trays.size == order.diners.size
    invariant ordered_total(trays) == costs[..at].sum(cost => cost.total)
    invariant delivered_total(trays) == dishes.sum(cost => cost.total)
    invariant dishes.sum(cost => cost.price) == outcomes[..at].sum(outcome => outcome.worth())
    invariant every seat, diner in order.diners {
      are_dishes_of(trays[seat], diner, order.dishes, at, costs, outcomes)
    }

    coverable_prices: List<Cents> = dish.shares.map(share => {
      outcomes[at].price_within(order.diners[seat_of(share, seats)].allowance.covers)
    })

    (delivered, items) = share_dish(dish, costs[at], outcomes[at], coverable_prices)
    spec before = trays
    hand_out(edit trays, seats, dish, items)
    prove every seat, diner in order.diners {
      are_dishes_of(trays[seat], diner, order.dishes, at + 1, costs, outcomes)
    } by {
      prove seats.get(diner.id) == seat
      one_more_dish(
        before[seat],
        trays[seat],
        items,
        coverable_prices,
        diner,
        order.dishes,
        at,
        costs,
        outcomes,
      )
    }

    dishes.push(delivered)
  }

  spec served = trays
  proof trays_weigh_as_ordered(trays, order, costs, outcomes)
  share_flat_fees(edit trays, order.flat_fees)
  prove every seat, tray in trays { is_tray_of(tray, seat, order, costs, outcomes) } by {
    prove served[seat].size == dishes_of(order.diners[seat], order.dishes, order.dishes.size).size
    prove tray[..served[seat].size] == served[seat]
  }

  Shares { trays, dishes }
}

fn seat_of(share: Share, seats: Map<Text, Size>) -> Size {
  seats.get(share.diner) else panic("the order's check found every diner")
}

// Returns the dish's cost as delivered, and an item for each of its shares. For each share there's
// the price of what came, without the substitutes that its diner's allowance doesn't cover.
fn share_dish(
  dish: Dish,
  cost: Cost,
  outcome: Outcome,
  coverable_prices: [Cents],
) -> (Cost, List<Item>) {
  require not dish.shares.is_empty(), coverable_prices.size == dish.shares.size
  proved require every price in coverable_prices { price <= outcome.worth() }
  proved require cost.is_for(dish)
  proved require outcome.unit_price == dish.unit_price and outcome.quantity == dish.quantity

  claim result.0.price == outcome.worth() and result.1.size == dish.shares.size
  claim result.1.sum(item => item.ordered.total) == cost.total
  claim result.1.sum(item => item.delivered.total) == result.0.total
  claim every at, item in result.1 {
    is_share(item, at, dish, cost, outcome, coverable_prices[at])
  }

  reduced = cost.reduced_to(outcome.price())
  portions: List<Weight> = dish.shares.map(share => share.portions)
  ordered_totals = divide(cost.total, portions)
  undiscounted = divide(cost.price + cost.fees, portions)

  // Dividing the smaller cost by portions again could round someone's share up past what they paid.
  totals = totals_at(coverable_prices + [reduced.price], cost, ordered_totals)
  delivered_totals = totals[reduced.price]
  coverable = List.filled_by(portions.size, i => totals[coverable_prices[i]][i])

  prove delivered_totals == dealt(reduced.total, ordered_totals)
  prove every i, price in coverable_prices {
    coverable[i] == dealt(cost.total_at(price), ordered_totals)[i]
  }

  prove every i, price in coverable_prices { coverable[i] <= delivered_totals[i] } by {
    total_falls_with_price(cost, price, reduced.price)
    less_raises_no_share(cost.total_at(price), reduced.total, ordered_totals)
  }

  proof deal_adds_up(reduced.total, ordered_totals)

  ordered = itemize(cost, ordered_totals, portions)
  delivered = itemize(reduced, delivered_totals, portions)
  shared_outcome = Frozen.of(outcome)
  items = List.filled_by(portions.size, i => Item {
    name: dish.name,
    category: dish.category,
    dish: shared_outcome,
    ordered: ordered[i],
    delivered: delivered[i],
    coverable: coverable[i],
    undiscounted: undiscounted[i],
  })

  (reduced, items)
}

// For each price, what the shares would cost if that much of the dish had come. However many share
// a dish, they have only a few different prices, and each is dealt once.
fn totals_at(prices: [Cents], cost: Cost, ordered: [Cents]) -> Map<Cents, List<Cents>> {
  proved require ordered.sum() == cost.total and every price in prices { price <= cost.price }

  claim every price in prices { result.has(price) }
  claim every price, shares in result { shares == dealt(cost.total_at(price), ordered) }

  var totals = Map<Cents, List<Cents>>()
  for price in prices {
    if not totals.has(price) { totals[price] = deal(cost.reduced_to(price).total, ordered) }
  }

  totals
}

// Explains each share of a cost's total as a price, a discount and fees. The totals are divided
// first, so that nobody collects an odd cent from each of the three.
fn itemize(cost: Cost, totals: [Cents], portions: [Weight]) -> List<Cost> {
  require totals.size == portions.size
  proved require totals.sum() == cost.total and portions.sum() > 0

  claim result.size == totals.size and every i, total in totals { result[i].total == total }

  fees = divide(cost.fees, totals)
  discounts = divide(cost.discount, portions)
  List.filled_by(totals.size, i => Cost(totals[i] - fees[i] + discounts[i], discounts[i], fees[i]))
}

// Puts each of a dish's items on the tray of the diner whose share it is.
fn hand_out(edit trays: List<List<Item>>, seats: Map<Text, Size>, dish: Dish, items: [Item]) {
  require items.size == dish.shares.size
  proved require are_distinct(dish.shares.map(share => share.diner))
  proved require every id, seat in seats {
    seat < trays.size and every other, taken in seats { other == id or taken != seat }
  }

  claim every id, seat in seats {
    trays[seat] == (old trays)[seat] + items_for(id, dish, items, items.size)
  }

  claim trays.size == old trays.size
  claim ordered_total(trays) == ordered_total(old trays) + items.sum(item => item.ordered.total)
  claim delivered_total(trays)
    == delivered_total(old trays) + items.sum(item => item.delivered.total)

  for at, item in items {
    invariant trays.size == old trays.size
    invariant every id, seat in seats {
      trays[seat] == (old trays)[seat] + items_for(id, dish, items, at)
    }

    invariant ordered_total(trays)
      == ordered_total(old trays) + items[..at].sum(done => done.ordered.total)
    invariant delivered_total(trays)
      == delivered_total(old trays) + items[..at].sum(done => done.delivered.total)

    trays[seat_of(dish.shares[at], seats)].push(item)
  }
}

// Divides each fee among the diners who have a share of some dish. So far, the trays hold no fees.
fn share_flat_fees(edit trays: List<List<Item>>, fees: [FlatFee]) {
  claim trays.size == old trays.size
  claim ordered_total(trays) == ordered_total(old trays) + fees.sum(fee => fee.amount)
  claim delivered_total(trays) == delivered_total(old trays) + fees.sum(fee => fee.amount)
  claim every seat, tray in trays {
    has_fees_added(tray, (old trays)[seat], seat, fees, fee_weights_at(old trays))
  }

  weights = FeeWeights {
    heads: trays.map(tray => if tray.is_empty() { 0 } else { 1 }),
    spending: trays.map(tray => tray.sum(item => item.ordered.total)),
    undiscounted: trays.map(tray => tray.sum(item => item.undiscounted)),
  }

  if weights.heads.sum() == 0 { panic("the order's check found a dish with a diner") }
  prove weights == fee_weights_at(trays)
  for at, fee in fees {
    invariant every seat, tray in trays {
      has_fees_added(tray, (old trays)[seat], seat, fees[..at], weights)
    }

    share_flat_fee(edit trays, fee, weights.heads, weights.for_fee(fee))
  }
}

fn share_flat_fee(edit trays: List<List<Item>>, fee: FlatFee, heads: [Weight], weights: [Weight]) {
  require heads.size == trays.size, weights.size == trays.size
  proved require weights.sum() > 0 and every seat, head in heads { head > 0 or weights[seat] == 0 }

  claim trays.size == old trays.size
  claim ordered_total(trays) == ordered_total(old trays) + fee.amount
  claim delivered_total(trays) == delivered_total(old trays) + fee.amount
  claim every seat, tray in trays {
    has_fee_added(tray, (old trays)[seat], seat, fee, heads, weights)
  }

  parts = divide(fee.amount, weights)
  for seat, part in parts {
    invariant trays.size == old trays.size
    invariant ordered_total(trays) == ordered_total(old trays) + parts[..seat].sum()
    invariant delivered_total(trays) == delivered_total(old trays) + parts[..seat].sum()
    invariant every i in 0..seat {
      has_fee_added(trays[i], (old trays)[i], i, fee, heads, weights)
    }

    invariant every i in seat..trays.size { trays[i] == (old trays)[i] }

    if heads[seat] == 0 { continue }
    trays[seat].push(Item {
      name: fee.name,
      category: fee.category,
      dish: none,
      ordered: Cost(0, 0, part),
      delivered: Cost(0, 0, part),
      coverable: part,
      undiscounted: part,
    })
  }
}
