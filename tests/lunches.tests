// Whole generated lunches, checked against the rules against a model that never rounds, and
// against one that follows every cent.

import /src/concession { Concession }
import /src/delivery { Delivered, Substitute }
import /src/money { Cents }
import /src/order {
  Adjustment, Allowance, Category, Count, Diner, Dish, DishCategory, FeeCategory, FlatFee, Order,
  Share,
}
import /src/percentage { Percent }
import /src/samples { charges_for }
import /src/seal { seal_of }
import /src/settlement { Settlement, settle }
import /src/splits { Split, no_money }
import /src/statement { checkout }

import ./changes { Change, changed }
import ./model { Entry, are_the_same, books_for, full_prices, net_prices, only_on }

type Amount = Int where 0 <= it <= 3000
type Portions = Int where 0 <= it <= 3
type Quarters = Int where 0 <= it <= 4
type Seat = Int where 0 <= it <= 2
type PlateNumber = Int where 0 <= it <= 4
type Fate = came | missing | replaced(Amount, DishCategory)
type Fates = List<Fate> where 1 <= it.size <= 3

// One fate for each unit, and each of the three diners' portions. If all are 0, it's Ann's.
data Plate {
  price: Amount,
  category: DishCategory,
  fates: Fates,
  portions: [Portions; 3],
  listed_first: Seat,
}

data Budget { limit: Amount, covers: List<Category> }

// Which plates a discount or a fee lists. If it lists none, it's on all of them.
type Scope = whole_order | listed([Bool; 5])

// Takes off some quarters of what's left of its plates' prices.
data Offer { quarters: Quarters, scope: Scope }
data Tax { amount: Amount, scope: Scope }
data Fee { amount: Amount, category: FeeCategory, by_price: Bool }

data Lunch {
  plates: List<Plate>,
  budgets: [Budget; 3],
  offers: List<Offer>,
  taxes: List<Tax>,
  fees: List<Fee>,
} where 1 <= plates.size <= 5, offers.size <= 3, taxes.size <= 3, fees.size <= 3

// A concession, which goes by its percent if it has one. Its lists are short, so that they're often
// empty and seldom have everything.
data Gesture {
  amount: Amount,
  percent: Percent?,
  plates: List<PlateNumber>,
  fees: List<FeeCategory>,
  seats: List<Seat>,
} where plates.size <= 2, fees.size <= 2, seats.size <= 2

type Gestures = List<Gesture> where it.size <= 4

const names: List<Text> = ["ann", "bo", "cy"]

fn Plate.portions_of(self, seat: Int) -> Int {
  if seat == 0 and @portions.sum() == 0 { 1 } else { @portions[seat] }
}

fn Scope.lists(self, plate: Int) -> Bool { self is :listed(plates) and plates[plate] }

fn Scope.adjustment(self, name: Str, dishes: [Dish]) -> Adjustment {
  var adjustment = Adjustment { name, amount: 0 }
  for i, dish in dishes {
    if @lists(i) { adjustment.dishes.push(dish.id) }
  }

  adjustment
}

// The amounts are filled in as they're taken, so that none is more than what's left.
fn Lunch.discounts(self, dishes: [Dish]) -> List<Adjustment> {
  var discounts = @offers.map(offer => offer.scope.adjustment("promotion", dishes))
  for is_on_all in [false, true] {
    for i, offer in @offers {
      if discounts[i].dishes.is_empty() != is_on_all { continue }
      left = only_on(discounts[i], dishes, net_prices(dishes, discounts)).sum()
      discounts[i].amount = Int(i128(left) * offer.quarters / 4)
    }
  }

  discounts
}

fn Lunch.dish_fees(self, dishes: [Dish], unit: Int) -> List<Adjustment> {
  @taxes
    .map(tax => Adjustment { ..tax.scope.adjustment("tax", dishes), amount: tax.amount * unit })
    .filter(fee => only_on(fee, dishes, full_prices(dishes)).sum() > 0)
}

// Every amount is multiplied by `unit`.
fn Lunch.order(self, unit: Int) -> Order {
  dishes = List.filled_by(@plates.size, i => {
    plate = @plates[i]
    var shares = List<Share>()
    for turn in 0..3 {
      seat = (plate.listed_first + turn) % 3
      if Count.of(plate.portions_of(seat)) is some(portions) {
        shares.push(Share { diner: names[seat], portions })
      }
    }

    Dish {
      id: "dish {i}",
      name: "plate {i}",
      category: plate.category,
      unit_price: plate.price * unit,
      quantity: plate.fates.size,
      shares,
    }
  })

  Order {
    diners: List.filled_by(3, seat => Diner {
      id: names[seat],
      allowance: Allowance { limit: @budgets[seat].limit * unit, covers: @budgets[seat].covers },
    }),
    dishes,
    discounts: @discounts(dishes),
    dish_fees: @dish_fees(dishes, unit),
    flat_fees: @fees.map(fee => FlatFee {
      name: fee.category.name,
      category: fee.category,
      amount: fee.amount * unit,
      by_price: fee.by_price,
    }),
  }
}

// The reports aren't in the order of the dishes.
fn Lunch.delivered(self, unit: Int) -> List<Delivered> {
  reports = List.filled_by(@plates.size, i => {
    fates = @plates[i].fates
    var substitutes = List<Substitute>()
    for fate in fates {
      if fate is :replaced(price, category) {
        substitutes.push(Substitute {
          name: "other",
          category,
          unit_price: price * unit,
          quantity: 1,
        })
      }
    }

    Delivered { dish: "dish {i}", quantity: fates.count(fate => fate is :came), substitutes }
  })

  reports.reversed()
}

fn Lunch.concessions(self, gestures: [Gesture], unit: Int = 1) -> List<Concession> {
  List.filled_by(gestures.size, i => Concession {
    id: "gesture {i}",
    amount: if gestures[i].percent is none { gestures[i].amount * unit } else { 0 },
    percent: gestures[i].percent else 0,
    dishes: gestures[i].plates.map(plate => "dish {plate % @plates.size}"),
    fees: gestures[i].fees,
    diners: gestures[i].seats.map(seat => names[seat]),
  })
}

// Charges what checkout says, and then settles.
fn Lunch.settled(self, unit: Int = 1, gestures: [Gesture] = []) -> Settlement {
  order = @order(unit)
  settle(order, @delivered(unit), charges_for(order), @concessions(gestures, unit))
}

fn Lunch.is_on(self, scope: Scope, plate: Int) -> Bool {
  scope.lists(plate) or List.filled_by(@plates.size, i => scope.lists(i)).all(listed => not listed)
}

// What the discounts leave of each cent of a plate's price.
fn Lunch.kept(self, plate: Int) -> F64 {
  var left = 1.0
  for offer in @offers {
    if @is_on(offer.scope, plate) { left *= 1.0 - F64(offer.quarters) / 4.0 }
  }

  left
}

// The taxes on each cent of a plate's price.
fn Lunch.tax_rate(self, plate: Int) -> F64 {
  var rate = 0.0
  for tax in @taxes {
    if not @is_on(tax.scope, plate) { continue }
    var full = 0.0, net = 0.0
    for i, taxed in @plates {
      price = if @is_on(tax.scope, i) { F64(taxed.price * taxed.fates.size) } else { 0.0 }
      full += price
      net += price * @kept(i)
    }

    if net > 0.0 and F64(tax.amount) <= net {
      rate += F64(tax.amount) * @kept(plate) / net
    } else if full > 0.0 {
      rate += F64(tax.amount) / full
    }
  }

  rate
}

// What a diner's shares of dishes cost at checkout, with their taxes.
fn Lunch.spent_by(self, seat: Int, is_discounted: Bool) -> F64 {
  var spent = 0.0
  for i, plate in @plates {
    portions = [0, 1, 2].sum(other => plate.portions_of(other))
    price = plate.price * plate.fates.size
    rate = @tax_rate(i) + if is_discounted { @kept(i) } else { 1.0 }
    spent += rate * F64(price * plate.portions_of(seat)) / F64(portions)
  }

  spent
}

// A diner's fraction of a flat fee.
fn Lunch.fraction_of(self, fee: Fee, seat: Int) -> F64 {
  if not fee.by_price or @plates.all(plate => plate.price == 0) {
    return 1.0 / F64([0, 1, 2].count(other => @plates.any(plate => plate.portions_of(other) > 0)))
  }

  // The margin is for the floats, where the fee is exactly what the dishes cost.
  cost = @spent_by(0, true) + @spent_by(1, true) + @spent_by(2, true)
  is_discounted = cost > 0.0 and F64(fee.amount) < cost + 0.000001
  spent = [0, 1, 2].map(other => @spent_by(other, is_discounted))
  spent[seat] / (spent[0] + spent[1] + spent[2])
}

// What a diner and their employer pay in the end, in exact proportions.
fn Lunch.model(self, seat: Int) -> (F64, F64) {
  budget = @budgets[seat]
  mine = @plates.filter(plate => plate.portions_of(seat) > 0)
  priced = mine.filter(plate => plate.price > 0)
  counted = if priced.is_empty() { mine } else { priced }
  if counted.all(plate => plate.fates.all(fate => fate is :missing)) { return (0.0, 0.0) }

  // Each part is its category, its cost at checkout, its cost now, and whether what came is
  // covered.
  var parts: List<(Category, F64, F64, Bool)> = []
  for fee in @fees {
    fraction = @fraction_of(fee, seat)
    parts.push((fee.category, F64(fee.amount) * fraction, F64(fee.amount) * fraction, true))
  }

  for i, plate in @plates {
    portions = [0, 1, 2].sum(other => plate.portions_of(other))
    share = (@kept(i) + @tax_rate(i)) * F64(plate.portions_of(seat)) / F64(portions)
    for fate in plate.fates {
      (now, is_covered) = match fate {
        :came => (Int(plate.price), true)
        :missing => (0, true)
        :replaced(other, category) =>
          (min(Int(other), Int(plate.price)), budget.covers.has(category))
      }

      parts.push((plate.category, share * F64(plate.price), share * F64(now), is_covered))
    }
  }

  var eligible = 0.0, personal = 0.0, employer = 0.0
  for (category, cost, _, _) in parts {
    if budget.covers.has(category) { eligible += cost }
  }

  for (category, _, now, is_covered) in parts {
    is_eligible = budget.covers.has(category) and eligible > 0.0
    fraction = if is_eligible { min(F64(budget.limit) / eligible, 1.0) } else { 0.0 }
    personal += now * (1.0 - fraction)
    if is_covered { employer += now * fraction }
  }

  (personal, employer)
}

test "each payer owes what the model says" (lunch: Lunch) {
  // In billionths of a cent, all of the library's rounding comes to under a thousandth of a cent,
  // even where a large tax is divided by tiny discounted prices.
  unit = 1_000_000_000
  for seat, receipt in lunch.settled(unit).statement.receipts {
    (personal, employer) = lunch.model(seat)
    expect (F64(receipt.owed.personal) / F64(unit) - personal).abs() < 0.001
    expect (F64(receipt.owed.employer) / F64(unit) - employer).abs() < 0.001
  }
}

test "every cent on every line, and on the bill, is where the rules put it" (
  lunch: Lunch,
  drawn: Gestures,
) {
  gestures = drawn[..each(0, drawn.size)]
  books = books_for(lunch.order(1), lunch.delivered(1), lunch.concessions(gestures))
  Settlement { statement, grants, .. } = lunch.settled(1, gestures)
  expect grants == books.grants
  expect statement.bill == books.bill
  for seat, receipt in statement.receipts {
    entries = receipt.lines.map(line => Entry {
      name: line.item.name,
      ordered: line.item.ordered,
      delivered: line.item.delivered,
      charged: line.charged,
      owed: line.owed,
      conceded: line.conceded,
    })

    expect entries == books.receipts[seat]
  }
}

test "what becomes of other people's dishes changes nothing on my receipt" (lunch: Lunch) {
  seat = each(0..3)
  var luckier = copy lunch
  for edit plate in luckier.plates {
    if plate.portions_of(seat) == 0 { plate.fates = plate.fates.map(_ => Fate.came) }
  }

  expect luckier.settled().statement.receipts[seat] == lunch.settled().statement.receipts[seat]
}

test "finding another dish missing never takes back a refund" (lunch: Lunch) {
  var worse = copy lunch
  worse.plates[0].fates = lunch.plates[0].fates.map(_ => Fate.missing)
  before = lunch.settled().refunds
  for seat, refund in worse.settled().refunds {
    expect refund.amount.personal >= before[seat].amount.personal
    expect refund.amount.employer >= before[seat].amount.employer
  }
}

test "finding one more unit missing, or a substitute cheaper, lowers no credit" (lunch: Lunch) {
  before = lunch.settled().statement.receipts
  for i, plate in lunch.plates {
    for unit, fate in plate.fates {
      var worse_fates: List<Fate> = [:missing]
      if fate is :replaced(price, category) and Amount.of(price - 1) is some(cheaper) {
        worse_fates.push(:replaced(cheaper, category))
      }

      for worse_fate in worse_fates {
        var worse = copy lunch
        worse.plates[i].fates[unit] = worse_fate
        for seat, receipt in worse.settled().statement.receipts {
          expect receipt.credit.personal >= before[seat].credit.personal
          expect receipt.credit.employer >= before[seat].credit.employer
        }
      }
    }
  }
}

fn expect_no_line_to_cost_more(later: Settlement, earlier: Settlement) {
  for seat, receipt in later.statement.receipts {
    for at, line in receipt.lines {
      before = earlier.statement.receipts[seat].lines[at].owed
      expect line.owed.personal <= before.personal and line.owed.employer <= before.employer
    }
  }
}

test "adding a concession anywhere in the list, or raising one, raises no line" (
  lunch: Lunch,
  gestures: Gestures,
) {
  settlement = lunch.settled(1, gestures)
  for i, gesture in gestures {
    expect_no_line_to_cost_more(settlement, lunch.settled(1, gestures[..i] + gestures[i + 1..]))

    var lower = copy gestures
    lower[i].amount = max(gesture.amount - 1, 0)
    if edit lower[i].percent is some(percent) { percent = max(percent - 1, 0) }
    expect_no_line_to_cost_more(settlement, lunch.settled(1, lower))
  }
}

test "with concessions, finding one more unit missing raises no line" (
  lunch: Lunch,
  gestures: Gestures,
) {
  before = lunch.settled(1, gestures)
  for i, plate in lunch.plates {
    for unit in 0..plate.fates.size {
      var worse = copy lunch
      worse.plates[i].fates[unit] = :missing
      expect_no_line_to_cost_more(worse.settled(1, gestures), before)
    }
  }
}

test "a percent gives its part of what's owed on its lines, to within a cent for each payer" (
  lunch: Lunch,
  gestures: Gestures,
) {
  for i, gesture in gestures {
    percent = gesture.percent else continue
    everything = Gesture { ..gesture, percent: 100 }
    cleared = lunch.settled(1, gestures[..i] + [everything])
    payers = 2 * cleared.statement.receipts.sum(receipt => receipt.lines.size)
    given = lunch.settled(1, gestures).grants[i].given
    expect (given - cleared.grants[i].given * percent / 100).abs() <= payers
  }
}

test "refunds over several reports leave exactly the final bill paid" (
  lunch: Lunch,
  drawn: Gestures,
) {
  order = lunch.order(1)
  concessions = lunch.concessions(drawn[..each(0, drawn.size)])
  var charges = charges_for(order)
  var known = copy lunch
  for edit plate in known.plates { plate.fates = plate.fates.map(_ => Fate.came) }

  // Each report has the truth about one more unit.
  for i, plate in lunch.plates {
    for unit, fate in plate.fates {
      known.plates[i].fates[unit] = fate
      settlement = settle(order, known.delivered(1), charges, concessions)
      for seat, refund in settlement.refunds {
        expect refund.excess == no_money
        charges[seat].refunded.personal += refund.amount.personal
        charges[seat].refunded.employer += refund.amount.employer
      }

      kept = charges.sum(
        charge => charge.charged.personal
          - charge.refunded.personal
          + charge.charged.employer
          - charge.refunded.employer
      )
      expect kept == settlement.statement.bill.total
      again = settle(order, known.delivered(1), charges, concessions)
      expect again.refunds.all(refund => refund.amount == no_money and refund.excess == no_money)
    }
  }
}

test "a seal changes just when the order does" (lunch: Lunch, changes: List<Change>) {
  var order = lunch.order(1)
  for change in changes {
    later = changed(order, change)
    expect (seal_of(later) == seal_of(order)) == are_the_same(later, order)
    order = later
  }
}

test "every receipt has the order's seal, in printable ASCII" (lunch: Lunch) {
  seal = seal_of(lunch.order(1))
  expect 1 <= seal.size <= 64 and seal.bytes.all(byte => byte is ' '..='~')
  receipts = checkout(lunch.order(1)).receipts + lunch.settled().statement.receipts
  expect receipts.all(receipt => receipt.seal == seal)
}

test "a changed order is refused, or refunds who really paid" (
  lunch: Lunch,
  changes: List<Change>,
) {
  var order = lunch.order(1)
  charges = charges_for(order)
  due = lunch.settled().refunds

  // The changes that get through pile up.
  for change in changes {
    later = changed(order, change)
    settlement = settle(later, lunch.delivered(1), charges) catch _ {
      expect not are_the_same(later, order)
      continue
    }

    expect due.all(refund => settlement.refunds.has(refund))
    order = later
  }
}

test "if everything comes nothing is refunded, and if nothing comes everything is" (lunch: Lunch) {
  all_came = each(true, false)
  var even = copy lunch
  for edit plate in even.plates {
    plate.fates = plate.fates.map(_ => if all_came { Fate.came } else { Fate.missing })
  }

  at_checkout = checkout(lunch.order(1))
  settlement = even.settled()
  if all_came { expect settlement.statement == at_checkout }
  for seat, refund in settlement.refunds {
    expect refund.amount
      == if all_came {
        Split { personal: 0, employer: 0 }
      } else {
        at_checkout.receipts[seat].charged
      }
  }
}

test "if none of my priced dishes came, I owe nothing, whatever free things did" (
  lunch: Lunch,
  are_free: [Bool; 5],
  gestures: Gestures,
) {
  seat = each(0..3)
  var hungry = copy lunch, has_priced_dish = false
  for i, edit plate in hungry.plates {
    if are_free[i] { plate.price = 0 }
    if plate.price == 0 or plate.portions_of(seat) == 0 { continue }
    plate.fates = plate.fates.map(_ => Fate.missing)
    has_priced_dish = true
  }

  if has_priced_dish {
    expect hungry.settled(1, gestures).statement.receipts[seat].owed == no_money
  }
}

test "a lunch that costs nearly 2^63 cents doesn't overflow" (lunch: Lunch, drawn: Gestures) {
  gestures = drawn[..each(0, drawn.size)]
  gross = lunch.plates.sum(plate => plate.price * plate.fates.size)
    + lunch.taxes.sum(tax => tax.amount)
    + lunch.fees.sum(fee => fee.amount)
  statement = lunch.settled(Int.max_value() / max(gross, 3000), gestures).statement
  expect statement.receipts.sum(receipt => receipt.owed.personal + receipt.owed.employer)
    == statement.bill.total
}
