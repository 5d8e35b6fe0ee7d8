part of sharing

// The item, if there's one among the first `count`, that's for this diner's share of the dish.
spec fn items_for(id: Text, dish: Dish, items: [Item], count: Int) -> [Item] {
  at = dish.shares.find_where(share => share.diner == id) else return []
  if at < count and at < items.size { [items[at]] } else { [] }
}

proof fn one_more_dish(
  before: [Item],
  after: [Item],
  items: [Item],
  prices: [Cents],
  diner: Diner,
  dishes: [Dish],
  at: Int,
  costs: [Cost],
  outcomes: [Outcome],
) {
  require 0 <= at < dishes.size, are_dishes_of(before, diner, dishes, at, costs, outcomes)
  require items.size == dishes[at].shares.size, prices.size == items.size
  require every i, item in items {
    is_share(item, i, dishes[at], costs[at], outcomes[at], prices[i])
  }

  require every i, share in dishes[at].shares {
    if share.diner == diner.id {
      prices[i] == outcomes[at].worth_within(diner.allowance.covers)
    }
  }

  require after == before + items_for(diner.id, dishes[at], items, items.size)

  claim are_dishes_of(after, diner, dishes, at + 1, costs, outcomes)
}

spec fn heads_at(trays: [List<Item>]) -> [Weight] {
  claim result.size == trays.size and every head in result { head <= 1 }

  trays.map(tray => min(tray.size, 1))
}

spec fn spending_at(trays: [List<Item>], basis: Basis) -> [Weight] {
  claim result.size == trays.size and every spent in result { 0 <= spent <= Int.max_value() }

  trays.map(tray => as_weight(tray.sum(item => basis.of_item(item))))
}

// The weights of trays that hold no fees yet.
spec fn fee_weights_at(trays: [List<Item>]) -> FeeWeights {
  FeeWeights {
    heads: heads_at(trays),
    spending: spending_at(trays, :discounted),
    undiscounted: spending_at(trays, :undiscounted),
  }
}

// Whatever came, the trays give the weights that the order does.
proof fn trays_weigh_as_ordered(
  trays: [List<Item>],
  order: Order,
  costs: [Cost],
  outcomes: [Outcome],
) {
  require trays.size == order.diners.size,
    every seat, diner in order.diners {
      are_dishes_of(trays[seat], diner, order.dishes, order.dishes.size, costs, outcomes)
    }

  claim fee_weights_at(trays) == fee_weights_of(order, costs)

  prove every basis: Basis {
    spending_at(trays, basis) == spending_of(order, costs, basis)
  } by {
    prove every seat, spent in spending_at(trays, basis) {
      spent == spending_of(order, costs, basis)[seat]
    } by {
      tray_costs_its_shares(trays[seat], order.diners[seat], order.dishes, costs, outcomes, basis)
    }
  }
}

spec fn has_fees_added(
  after: [Item],
  before: [Item],
  seat: Int,
  fees: [FlatFee],
  weights: FeeWeights,
) -> Bool {
  before.is_prefix_of(after) and are_fees_of(after[before.size..], seat, fees, weights)
}

spec fn has_fee_added(
  after: [Item],
  before: [Item],
  seat: Int,
  fee: FlatFee,
  heads: [Weight],
  weights: [Weight],
) -> Bool {
  if heads.get(seat) == 0 { return after == before }
  after.last() is some(item) and after == before + [item] and is_fee_share(item, seat, fee, weights)
}
