// A slow, plain version of the rules in README.md and NOTES.md, down to the odd cents. It uses the
// library's types, and none of its functions.

import /src/concession { Concession, Grant }
import /src/delivery { Delivered }
import /src/order { Adjustment, Allowance, Category, Diner, Dish, FlatFee, Id, Order }
import /src/pricing { Cost }
import /src/splits { Split }
import /src/statement { Bill }

// What a line of a receipt should say.
pub data Entry {
  name: Text,
  ordered: Cost,
  delivered: Cost,
  charged: Split,
  owed: Split,
  conceded: Split,
}

// The lines of each diner's receipt, the bill, and what became of each concession.
pub data Books { receipts: List<List<Entry>>, bill: Bill, grants: List<Grant> }

// A whole dish, and what it and each of its shares cost, at checkout and for what came.
data Serving {
  dish: Dish,
  delivered: Delivered,
  cost: Cost,
  final: Cost,
  portions: List<Int>,
  before: List<Int>,
  after: List<Int>,
}

// A diner's part of a dish, or of a flat fee if there's no report.
data Part { name: Text, category: Category, ordered: Cost, delivered: Cost, report: Report? }

// A dish's price and what came of it, and what the diner's share of it would cost without the
// substitutes that their allowance doesn't cover.
data Report { unit_price: Int, delivered: Delivered, coverable: Int }

// Rounds each share down, and gives each odd cent to the first share that's furthest short.
pub fn divided(amount: Int, weights: [Int]) -> List<Int> {
  whole = weights.sum()
  if amount == 0 { return weights.map(_ => 0) }
  var shares = weights.map(weight => Int(i128(amount) * weight / whole))
  while shares.sum() < amount {
    shortfalls =
      List.filled_by(weights.size, i => { i128(amount) * weights[i] - i128(shares[i]) * whole })

    shares[shortfalls.find_where(short => short == shortfalls.max()) else panic("no shares")] += 1
  }

  shares
}

// Gives each cent in turn to the first share that would have the least for its weight, counting
// half of that cent, among those that are under their limits. It stops when none is.
pub fn cent_by_cent(amount: Int, weights: [Int], limits: [Int]) -> List<Int> {
  var shares = weights.map(_ => 0)
  for _ in 0..amount {
    var best = 0
    for i, weight in weights {
      is_better = (2 * shares[i] + 1) * weights[best] < (2 * shares[best] + 1) * weight
      if shares[i] < limits[i] and (is_better or shares[best] == limits[best]) { best = i }
    }

    if shares == limits { break }
    shares[best] += 1
  }

  shares
}

// The amounts, with zero for each dish that the adjustment isn't on.
pub fn only_on(adjustment: Adjustment, dishes: [Dish], amounts: [Int]) -> List<Int> {
  List.filled_by(dishes.size, i => {
    if adjustment.dishes.is_empty() or adjustment.dishes.has(dishes[i].id) { amounts[i] } else { 0 }
  })
}

pub fn full_prices(dishes: [Dish]) -> List<Int> {
  dishes.map(dish => dish.unit_price * dish.quantity)
}

pub fn net_prices(dishes: [Dish], discounts: [Adjustment]) -> List<Int> {
  var net = full_prices(dishes)
  on_some = discounts.filter(discount => not discount.dishes.is_empty())
  on_all = discounts.filter(discount => discount.dishes.is_empty())
  for discount in on_some + on_all {
    for i, cut in divided(discount.amount, only_on(discount, dishes, net)) { net[i] -= cut }
  }

  net
}

fn fees_of(order: Order) -> List<Int> {
  var fees = order.dishes.map(_ => 0)
  for fee in order.dish_fees {
    net = only_on(fee, order.dishes, net_prices(order.dishes, order.discounts))
    weights = if fee.amount > net.sum() {
      only_on(fee, order.dishes, full_prices(order.dishes))
    } else {
      net
    }

    for i, part in divided(fee.amount, weights) { fees[i] += part }
  }

  fees
}

fn fraction(amount: Int, part: Int, whole: Int) -> Int {
  if whole == 0 { amount } else { amount * part / whole }
}

fn cost_of(net: Int, discount: Int, fees: Int) -> Cost {
  Cost { price: net + discount, discount, fees, total: net + fees }
}

fn shrunk(cost: Cost, price: Int) -> Cost {
  net = fraction(cost.price - cost.discount, price, cost.price)
  cost_of(net, price - net, fraction(cost.fees, price, cost.price))
}

fn itemized(cost: Cost, totals: [Int], portions: [Int], at: Int) -> Cost {
  fees = divided(cost.fees, totals)[at]
  cost_of(totals[at] - fees, divided(cost.discount, portions)[at], fees)
}

// The price of what came as ordered, and of the substitutes in these categories.
fn price_of(dish: Dish, delivered: Delivered, categories: [Category]) -> Int {
  var price = dish.unit_price * delivered.quantity
  for other in delivered.substitutes {
    if categories.has(other.category) {
      price += min(other.unit_price, dish.unit_price) * other.quantity
    }
  }

  price
}

fn servings_of(order: Order, delivery: [Delivered]) -> List<Serving> {
  prices = full_prices(order.dishes)
  net = net_prices(order.dishes, order.discounts)
  fees = fees_of(order)
  List.filled_by(order.dishes.size, i => {
    dish = order.dishes[i]
    delivered = delivery.first_where(line => line.dish == dish.id) else panic("no report")
    cost = cost_of(net[i], prices[i] - net[i], fees[i])
    final = shrunk(cost, price_of(dish, delivered, Category.all))
    portions = dish.shares.map(share => Int(share.portions))
    before = divided(cost.total, portions)
    after = cent_by_cent(final.total, before, before)
    Serving { dish, delivered, cost, final, portions, before, after }
  })
}

fn Serving.place_of(self, diner: Diner) -> Size? {
  @dish.shares.find_where(share => share.diner == diner.id)
}

fn Serving.part_for(self, diner: Diner) -> Part? {
  at = try @place_of(diner)
  covered = shrunk(@cost, price_of(@dish, @delivered, diner.allowance.covers))
  Part {
    name: @dish.name,
    category: @dish.category,
    ordered: itemized(@cost, @before, @portions, at),
    delivered: itemized(@final, @after, @portions, at),
    report: Report {
      unit_price: @dish.unit_price,
      delivered: @delivered,
      coverable: cent_by_cent(covered.total, @before, @before)[at],
    },
  }
}

fn Serving.without_discounts(self, diner: Diner) -> Int {
  at = @place_of(diner) else return 0
  divided(@cost.price + @cost.fees, @portions)[at]
}

// So far, the trays hold only dishes.
fn add_flat_fees(edit trays: List<List<Part>>, order: Order, servings: [Serving]) {
  heads = trays.map(tray => min(tray.size, 1))
  spent = trays.map(tray => tray.sum(part => Int(part.ordered.total)))
  for FlatFee { name, category, amount, by_price } in order.flat_fees {
    weights = if not by_price or full_prices(order.dishes).sum() == 0 {
      heads
    } else if amount > spent.sum() {
      order.diners.map(diner => servings.sum(serving => serving.without_discounts(diner)))
    } else {
      spent
    }

    for seat, part in divided(amount, weights) {
      if heads[seat] == 0 { continue }
      cost = cost_of(0, 0, part)
      trays[seat].push(Part { name, category, ordered: cost, delivered: cost, report: none })
    }
  }
}

fn Report.units(self) -> Int {
  @delivered.quantity + @delivered.substitutes.sum(other => other.quantity)
}

fn entries(parts: [Part], allowance: Allowance) -> List<Entry> {
  eligible = parts.map(part => {
    if allowance.covers.has(part.category) { Int(part.ordered.total) } else { 0 }
  })

  paid = divided(min(allowance.limit, eligible.sum()), eligible)
  reports = parts.filter_map(part => part.report)
  priced = reports.filter(report => report.unit_price > 0)
  counted = if priced.is_empty() { reports } else { priced }
  got_something = counted.any(report => report.units() > 0)
  List.filled_by(parts.size, i => {
    Part { name, ordered, delivered, report, .. } = parts[i]
    charged = Split { personal: ordered.total - paid[i], employer: paid[i] }
    owed = match report {
      some(came) => Split {
        personal: delivered.total - fraction(paid[i], delivered.total, ordered.total),
        employer: fraction(paid[i], came.coverable, ordered.total),
      }
      none => if got_something { charged } else { Split { personal: 0, employer: 0 } }
    }

    Entry { name, ordered, delivered, charged, owed, conceded: Split { personal: 0, employer: 0 } }
  })
}

// Before any concession. Whatever came, and isn't owed by anyone, was waived.
fn bill_for(order: Order, servings: [Serving], receipts: [List<Entry>]) -> Bill {
  price = servings.sum(serving => serving.final.price)
  discount = servings.sum(serving => serving.final.discount)
  fees = servings.sum(serving => serving.final.fees) + order.flat_fees.sum(fee => fee.amount)
  total = receipts.sum(lines => lines.sum(line => line.owed.personal + line.owed.employer))
  Bill { price, discount, fees, waived: price - discount + fees - total, total }
}

fn is_under(concession: Concession, diner: Id, part: Part) -> Bool {
  if not concession.diners.is_empty() and not concession.diners.has(diner) { return false }
  if concession.dishes.is_empty() and concession.fees.is_empty() { return part.report is not none }
  match part.report {
    some(report) => concession.dishes.has(report.delivered.dish)
    none => concession.fees.any(category => category == part.category)
  }
}

// Rule 10 in NOTES.md.
fn cents_of_percent(percent: Int, charged: [Int], owed: [Int]) -> List<Int> {
  if owed.sum() == charged.sum() {
    return cent_by_cent(owed.sum() * percent / 100, charged, owed)
  }

  if_all_were_owed = cents_of_percent(percent, charged, charged)
  var cents = owed.map(debt => debt * percent / 100)
  for i, debt in owed {
    while debt - cents[i] > charged[i] - if_all_were_owed[i] { cents[i] += 1 }
  }

  cents
}

// Every employer and card of every line is in the deal, with a weight and a limit of zero if the
// concession isn't on that line.
fn give_back(
  edit receipts: List<List<Entry>>,
  trays: [List<Part>],
  order: Order,
  concession: Concession,
) -> Grant {
  var weights = List<Int>(), limits = List<Int>()
  for seat, lines in receipts {
    for i, line in lines {
      is_on = is_under(concession, order.diners[seat].id, trays[seat][i])
      weights.extend(if is_on { [line.charged.employer, line.charged.personal] } else { [0, 0] })
      limits.extend(if is_on { [line.owed.employer, line.owed.personal] } else { [0, 0] })
    }
  }

  cents = if concession.percent == 0 {
    cent_by_cent(concession.amount, weights, limits)
  } else {
    cents_of_percent(concession.percent, weights, limits)
  }

  var next = 0
  for edit lines in receipts {
    for edit line in lines {
      line.owed.employer -= cents[next]
      line.conceded.employer += cents[next]
      line.owed.personal -= cents[next + 1]
      line.conceded.personal += cents[next + 1]
      next += 2
    }
  }

  Grant { id: concession.id, given: cents.sum(), unused: max(concession.amount - cents.sum(), 0) }
}

// The order and the delivery have to be valid, with amounts that are small enough to multiply.
pub fn books_for(order: Order, delivery: [Delivered], concessions: [Concession]) -> Books {
  servings = servings_of(order, delivery)
  var trays = order.diners.map(diner => servings.filter_map(serving => serving.part_for(diner)))
  add_flat_fees(edit trays, order, servings)

  var receipts =
    List.filled_by(trays.size, seat => entries(trays[seat], order.diners[seat].allowance))
  var bill = bill_for(order, servings, receipts)

  var grants = List<Grant>()
  for concession in concessions {
    grants.push(give_back(edit receipts, trays, order, concession))
  }

  bill.conceded = grants.sum(grant => grant.given)
  bill.total -= bill.conceded
  Books { receipts, bill, grants }
}
