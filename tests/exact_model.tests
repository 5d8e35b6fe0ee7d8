// A model of a generated lunch that never rounds, and knows nothing of concessions. It works from
// the lunch itself, and not from its order, and uses none of the library's functions.

import /src/order { Category }

import ./lunches { Fee, Lunch, Scope }

fn is_on(lunch: Lunch, scope: Scope, plate: Int) -> Bool {
  scope.lists(plate)
    or List.filled_by(lunch.plates.size, i => scope.lists(i)).all(listed => not listed)
}

// What the discounts leave of each cent of a plate's price.
fn kept(lunch: Lunch, plate: Int) -> F64 {
  var left = 1.0
  for offer in lunch.offers {
    if is_on(lunch, offer.scope, plate) { left *= 1.0 - F64(offer.quarters) / 4.0 }
  }

  left
}

// The taxes on each cent of a plate's price.
fn tax_rate(lunch: Lunch, plate: Int) -> F64 {
  var rate = 0.0
  for tax in lunch.taxes {
    if not is_on(lunch, tax.scope, plate) { continue }
    var full = 0.0, net = 0.0
    for i, taxed in lunch.plates {
      price = if is_on(lunch, tax.scope, i) { F64(taxed.price * taxed.fates.size) } else { 0.0 }
      full += price
      net += price * kept(lunch, i)
    }

    if net > 0.0 and F64(tax.amount) <= net {
      rate += F64(tax.amount) * kept(lunch, plate) / net
    } else if full > 0.0 {
      rate += F64(tax.amount) / full
    }
  }

  rate
}

// What a diner's shares of dishes cost at checkout, with their taxes.
fn spent_by(lunch: Lunch, seat: Int, is_discounted: Bool) -> F64 {
  var spent = 0.0
  for i, plate in lunch.plates {
    portions = [0, 1, 2].sum(other => plate.portions_of(other))
    price = plate.price * plate.fates.size
    rate = tax_rate(lunch, i) + if is_discounted { kept(lunch, i) } else { 1.0 }
    spent += rate * F64(price * plate.portions_of(seat)) / F64(portions)
  }

  spent
}

// A diner's fraction of a flat fee.
fn fraction_of(lunch: Lunch, fee: Fee, seat: Int) -> F64 {
  if not fee.by_price or lunch.plates.all(plate => plate.price == 0) {
    return 1.0
      / F64([0, 1, 2].count(other => lunch.plates.any(plate => plate.portions_of(other) > 0)))
  }

  // The margin is for the floats, where the fee is exactly what the dishes cost.
  cost = spent_by(lunch, 0, true) + spent_by(lunch, 1, true) + spent_by(lunch, 2, true)
  is_discounted = cost > 0.0 and F64(fee.amount) < cost + 0.000001
  spent = [0, 1, 2].map(other => spent_by(lunch, other, is_discounted))
  spent[seat] / (spent[0] + spent[1] + spent[2])
}

// What a diner and their employer pay in the end, in exact proportions.
pub fn exactly_owed(lunch: Lunch, seat: Int) -> (F64, F64) {
  budget = lunch.budgets[seat]
  mine = lunch.plates.filter(plate => plate.portions_of(seat) > 0)
  priced = mine.filter(plate => plate.price > 0)
  counted = if priced.is_empty() { mine } else { priced }
  if counted.all(plate => plate.fates.all(fate => fate is :missing)) { return (0.0, 0.0) }

  // Each part is its category, its cost at checkout, its cost now, and whether what came is
  // covered.
  var parts: List<(Category, F64, F64, Bool)> = []
  for fee in lunch.fees {
    fraction = fraction_of(lunch, fee, seat)
    parts.push((fee.category, F64(fee.amount) * fraction, F64(fee.amount) * fraction, true))
  }

  for i, plate in lunch.plates {
    portions = [0, 1, 2].sum(other => plate.portions_of(other))
    share = (kept(lunch, i) + tax_rate(lunch, i)) * F64(plate.portions_of(seat)) / F64(portions)
    for fate in plate.fates {
      (now, is_covered) = match fate {
        :came => (Int(plate.price), true)
        :missing => (0, true)
        :replaced(other, category) =>
          (min(Int(other), Int(plate.price)), budget.covers.has(category))
      }

      parts.push((plate.category, share * F64(plate.price), share * F64(now), is_covered))
    }
  }

  var eligible = 0.0, personal = 0.0, employer = 0.0
  for (category, cost, _, _) in parts {
    if budget.covers.has(category) { eligible += cost }
  }

  for (category, _, now, is_covered) in parts {
    is_eligible = budget.covers.has(category) and eligible > 0.0
    fraction = if is_eligible { min(F64(budget.limit) / eligible, 1.0) } else { 0.0 }
    personal += now * (1.0 - fraction)
    if is_covered { employer += now * fraction }
  }

  (personal, employer)
}
