// What support does, and what each payer gets back.

import /src/concession { Concession, Grant }
import /src/delivery { Arrived, Delivered }
import /src/money { Cents }
import /src/order { Adjustment, Diner, FlatFee, Id, Order }
import /src/percentage { Percent }
import /src/refusal { Refusal }
import /src/samples {
  bowl_and_pizza, came, charges_for, dish, lunch, settled, split, substitute, work_lunch,
}
import /src/settlement { Settlement, settle }
import /src/splits { Split, no_money }
import /src/statement { Bill }

import ./lunches { Gesture, Gestures, Lunch }

// Settles the bowl and the pizza. Ann and Bo have had these amounts back already.
fn settled_pizza(
  concessions: [Concession],
  delivered: [Delivered] = [came("bowl"), came("pizza")],
  refunded: [Split] = [],
) -> Settlement {
  settled(bowl_and_pizza(), delivered, concessions, refunded)
}

fn amounts(settlement: Settlement) -> List<Split> {
  settlement.refunds.map(refund => refund.amount)
}

fn excesses(settlement: Settlement) -> List<Split> {
  settlement.refunds.map(refund => refund.excess)
}

fn on(dish_id: Id, amount: Cents) -> Concession {
  Concession { id: "cold", amount, dishes: [dish_id] }
}

fn apology(amount: Cents) -> Concession { Concession { id: "late", amount } }

test "half off a pizza goes back to those who paid for it, and only once" {
  first = settled_pizza([on("pizza", 800)])
  expect amounts(first) == [split(100, 300), split(400, 0)]
  expect first.grants == [Grant { id: "cold", given: 800, unused: 0 }]
  expect first.statement.bill.conceded == 800 and first.statement.bill.total == 3000

  again = settled_pizza([on("pizza", 800)], refunded: amounts(first))
  expect amounts(again) == [no_money, no_money] and excesses(again) == [no_money, no_money]
  expect excesses(settled_pizza([], refunded: amounts(first))) == amounts(first)
}

test "a concession for one diner gives the others nothing" {
  expect amounts(settled_pizza([Concession { ..on("pizza", 400), diners: ["ann"] }]))
    == [split(100, 300), no_money]
}

test "a conceded dish that's then reported missing isn't refunded twice" {
  later = settled_pizza(
    [on("pizza", 800)],
    [came("bowl"), came("pizza", 0)],
    [split(100, 300), split(400, 0)],
  )
  expect later.grants == [Grant { id: "cold", given: 0, unused: 800 }]
  expect amounts(later) == [split(100, 300), split(900, 0)]
  expect excesses(later) == [no_money, no_money]
  expect later.statement.bill.total == 1700 and later.statement.bill.waived == 500
}

test "a concession on a fee gives no more than the fee" {
  settlement = settled_pizza([
    Concession { id: "late", amount: 1000, fees: [:delivery] },
    Concession { id: "rude", amount: 201, fees: [:tip] },
    Concession { id: "slow", amount: 100, fees: [:service] },
  ])

  expect settlement.grants == [
    Grant { id: "late", given: 400, unused: 600 },
    Grant { id: "rude", given: 201, unused: 0 },
    Grant { id: "slow", given: 0, unused: 100 },
  ]

  expect amounts(settlement) == [split(301, 0), split(300, 0)]
  expect settlement.statement.bill.total == 3199
}

test "an apology moves to the dishes that came" {
  first = settled_pizza([apology(700)])
  expect amounts(first) == [split(125, 375), split(200, 0)]

  later = settled_pizza([apology(700)], [came("bowl", 0), came("pizza")], amounts(first))
  expect later.grants == [Grant { id: "late", given: 700, unused: 0 }]
  expect later.statement.receipts[0].lines[1].conceded == split(87, 263)
  expect later.statement.receipts[1].conceded == split(350, 0)
  expect amounts(later) == [split(262, 788), split(150, 0)]
  expect later.statement.bill.total == 1900
}

test "those whose meals are conceded in full still pay their flat fees" {
  amount: Cents = each(5000, Int.max_value())
  settlement = settled_pizza([apology(amount)])
  expect settlement.grants == [Grant { id: "late", given: 2800, unused: amount - 2800 }]
  expect settlement.statement.receipts.all(receipt => receipt.owed == split(500, 0))
}

test "concessions are taken in the order given" {
  bowl_first = settled_pizza([on("bowl", 1200), apology(700)])
  expect bowl_first.grants.map(grant => grant.given) == [1200, 700]
  expect amounts(bowl_first) == [split(387, 1163), split(350, 0)]

  bowl_last = settled_pizza([apology(700), on("bowl", 1200)])
  expect bowl_last.grants.map(grant => grant.given) == [700, 900]
  expect amounts(bowl_last) == [split(350, 1050), split(200, 0)]
}

test "what was waived isn't conceded too" {
  cake = [came("bowl", 0, [substitute(1200, :dessert)]), came("pizza")]
  settlement = settled_pizza([on("bowl", 500)], cake)
  expect settlement.grants == [Grant { id: "cold", given: 300, unused: 200 }]
  expect settlement.statement.receipts[0].conceded == split(300, 0)
  expect amounts(settlement) == [split(300, 900), no_money]
  expect settlement.statement.bill.waived == 900 and settlement.statement.bill.total == 2600
}

test "odd cents go to the first diner's employer, their card, and the next one's employer" {
  order = work_lunch([dish("bo's", 1000, ["bo"]), dish("ann's", 1000, ["ann"])], 500, [:food])
  expect amounts(settled(order, [came("ann's"), came("bo's")], [apology(3)]))
    == [split(1, 1), split(0, 1), no_money]
}

test "what one payer can't take of a huge amount goes to the other" {
  trillion = 1_000_000_000_000
  order = lunch([dish("a", trillion, ["ann"], quantity: 4), dish("b", 4 * trillion, ["bo"])])
  settlement = settled(order, [came("a"), came("b")], [apology(3 * trillion)])
  expect settlement.statement.receipts.map(receipt => receipt.owed)
    == [no_money, split(2 * trillion, 0), no_money]
}

test "a concession is refused if its id is repeated, or it lists what isn't in the order" {
  expect settled_pizza([apology(1), apology(2)]) fails Refusal {
    reason: :repeated_concession,
    subject: "late",
  }

  expect settled_pizza([on("soup", each(0, 100))]) fails Refusal {
    reason: :unknown_dish,
    subject: "soup",
  }

  expect settled_pizza([Concession { ..apology(1), diners: ["ann", "cy"] }]) fails Refusal {
    reason: :unknown_diner,
    subject: "cy",
  }
}

test "a concession of nothing, or on no line, isn't refused" {
  expect settled_pizza([apology(0)]).grants == [Grant { id: "late", given: 0, unused: 0 }]

  on_no_line = settled_pizza([Concession { ..on("bowl", 100), diners: ["bo"] }])
  expect on_no_line.grants == [Grant { id: "cold", given: 0, unused: 100 }]
  expect on_no_line.statement == settled_pizza([]).statement
}

test "a concession for a diner with no dishes is accepted, and is all unused" {
  var order = Order { diners: [Diner { id: "ann" }, Diner { id: "bo" }] }
  order.dishes = [dish("soup", 1000, ["ann"])]
  order.flat_fees = [FlatFee { name: "delivery", category: :delivery, amount: 400 }]
  for_bo = Concession { ..on("soup", 500), fees: [:delivery], diners: ["bo"] }
  settlement = settled(order, [came("soup")], [for_bo])
  expect settlement.grants == [Grant { id: "cold", given: 0, unused: 500 }]
  expect amounts(settlement) == [no_money, no_money] and settlement.statement.bill.total == 1400

  receipts = settlement.statement.receipts
  expect receipts[1].lines.is_empty() and receipts[1].seal == receipts[0].seal
}

test "a bad concession is reported before a wrong seal" {
  var charges = charges_for(bowl_and_pizza())
  charges[0].seal = "x"
  expect settle(bowl_and_pizza(), [came("bowl"), came("pizza")], charges, [
    on("soup", 1),
  ]) fails Refusal { reason: :unknown_dish, .. }
}

fn percent_on(dishes: [Id], percent: Percent) -> Concession {
  Concession { id: "off", amount: 0, percent, dishes }
}

fn gave(given: Cents) -> List<Grant> { [Grant { id: "off", given, unused: 0 }] }

test "50 percent off a pizza is what half of its cost would be, and is given only once" {
  first = settled_pizza([percent_on(["pizza"], 50)])
  expect amounts(first) == [split(100, 300), split(400, 0)]
  expect first.grants == gave(800) and first.statement.bill.total == 3000
  expect first.statement == settled_pizza([on("pizza", 800)]).statement

  again = settled_pizza([percent_on(["pizza"], 50)], refunded: amounts(first))
  expect amounts(again) == [no_money, no_money] and excesses(again) == [no_money, no_money]
}

test "a percent that lists no dish is on all of them, or on all of its diners'" {
  everyone = settled_pizza([percent_on([], 20)])
  expect amounts(everyone) == [split(100, 300), split(160, 0)]
  expect everyone.grants == gave(560) and everyone.statement.bill.total == 3240

  expect amounts(settled_pizza([Concession { ..percent_on([], 25), diners: ["bo"] }]))
    == [no_money, split(200, 0)]
}

test "a percent can be on a fee, and has nothing unused if there's no such fee" {
  settlement = settled_pizza([
    Concession { id: "late", amount: 0, percent: 100, fees: [:delivery] },
    Concession { id: "rude", amount: 0, percent: 50, fees: [:tip] },
    Concession { id: "slow", amount: 0, percent: 50, fees: [:service] },
  ])

  expect settlement.grants == [
    Grant { id: "late", given: 400, unused: 0 },
    Grant { id: "rude", given: 300, unused: 0 },
    Grant { id: "slow", given: 0, unused: 0 },
  ]

  expect amounts(settlement) == [split(350, 0), split(350, 0)]
  expect settlement.statement.bill.total == 3100
}

test "a percent is of what's still owed when its turn comes" {
  percent_last = settled_pizza([on("pizza", 400), percent_on(["pizza"], 50)])
  expect percent_last.grants.map(grant => grant.given) == [400, 600]
  expect amounts(percent_last) == [split(125, 375), split(500, 0)]

  percent_first = settled_pizza([percent_on(["pizza"], 50), on("pizza", 400)])
  expect percent_first.grants.map(grant => grant.given) == [800, 400]
  expect amounts(percent_first) == [split(150, 450), split(600, 0)]
}

test "a percent off a short dish is of what came, with its discount and its tax" {
  order = Order {
    diners: [Diner { id: "ann" }, Diner { id: "bo" }],
    dishes: [dish("rolls", 500, ["ann", "bo"], quantity: 4)],
    discounts: [Adjustment { name: "welcome", amount: 400 }],
    dish_fees: [Adjustment { name: "tax", amount: 160 }],
  }

  expect charges_for(order).map(charge => charge.charged) == [split(880, 0), split(880, 0)]

  settlement = settled(order, [came("rolls", 3)], [percent_on([], 10)])
  expect amounts(settlement) == [split(286, 0), split(286, 0)] and settlement.grants == gave(132)
  expect settlement.statement.bill
    == Bill { price: 1500, discount: 300, fees: 120, waived: 0, conceded: 132, total: 1188 }
}

test "a percent off a substituted dish is of what the substitute costs" {
  flatbread = [came("bowl"), came("pizza", 0, [substitute(800)])]
  settlement = settled_pizza([percent_on(["pizza"], 50)], flatbread)
  expect settlement.grants == gave(400) and settlement.statement.bill.total == 2600
  expect amounts(settlement) == [split(150, 450), split(600, 0)]
}

test "a percent off a substitute that isn't covered goes to the card alone" {
  cake = [came("bowl", 0, [substitute(1200, :dessert)]), came("pizza")]
  expect settled_pizza([percent_on(["bowl"], 50)], cake).statement.receipts[0].conceded
    == split(150, 0)
}

test "a percent off a missing dish gives nothing" {
  no_pizza = [came("bowl"), came("pizza", 0)]
  settlement = settled_pizza([percent_on(["pizza"], 50)], no_pizza)
  expect settlement.grants == gave(0)
  expect amounts(settlement) == [split(200, 600), split(1300, 0)]
  expect settlement.statement == settled_pizza([], no_pizza).statement
}

test "a percent is rounded down, and doesn't overflow" {
  (price, percent, refund): (Cents, Percent, Cents) =
    each((999, 15, 149), (9_000_000_000_000_000_000, 99, 8_910_000_000_000_000_000))
  order = Order { diners: [Diner { id: "cy" }], dishes: [dish("soup", price, ["cy"])] }
  expect amounts(settled(order, [came("soup")], [percent_on([], percent)])) == [split(refund, 0)]
}

// If the percent of 1500 were divided by what was charged, Ann would owe 850.
test "Ann keeps her percent when Bo's dish is short, or he's given something first" {
  order = lunch([dish("soup", 1000, ["ann"]), dish("bowls", 500, ["bo"], quantity: 2)])
  (bowls, earlier): (Arrived, Cents) = each((1, 0), (2, 500))
  settlement =
    settled(order, [came("soup"), came("bowls", bowls)], [on("bowls", earlier), percent_on([], 20)])

  expect settlement.grants[1..] == gave(300)
  expect settlement.statement.receipts.map(receipt => receipt.owed)
    == [split(800, 0), split(400, 0), no_money]
}

// Half of her 999, rounded down, would be 499.
test "Ann keeps her odd cent of a percent when Bo's dish is missing" {
  order = lunch([dish("soup", 999, ["ann"]), dish("bowl", 999, ["bo"])])
  bowls: Arrived = each(1, 0)
  settlement = settled(order, [came("soup"), came("bowl", bowls)], [percent_on([], 50)])
  expect amounts(settlement)[0] == split(500, 0)
}

fn expect_no_line_to_cost_more(later: Settlement, earlier: Settlement) {
  for seat, receipt in later.statement.receipts {
    for at, line in receipt.lines {
      before = earlier.statement.receipts[seat].lines[at].owed
      expect line.owed.personal <= before.personal and line.owed.employer <= before.employer
    }
  }
}

test "adding a concession anywhere in the list, or raising one, raises no line" (
  lunch: Lunch,
  gestures: Gestures,
) {
  settlement = lunch.settled(1, gestures)
  for i, gesture in gestures {
    expect_no_line_to_cost_more(settlement, lunch.settled(1, gestures[..i] + gestures[i + 1..]))

    var lower = copy gestures
    lower[i].amount = max(gesture.amount - 1, 0)
    if edit lower[i].percent is some(percent) { percent = max(percent - 1, 0) }
    expect_no_line_to_cost_more(settlement, lunch.settled(1, lower))
  }
}

test "with concessions, finding one more unit missing raises no line" (
  lunch: Lunch,
  gestures: Gestures,
) {
  before = lunch.settled(1, gestures)
  for i, plate in lunch.plates {
    for unit in 0..plate.fates.size {
      var worse = copy lunch
      worse.plates[i].fates[unit] = :missing
      expect_no_line_to_cost_more(worse.settled(1, gestures), before)
    }
  }
}

test "a percent gives its part of what's owed on its lines, to within a cent for each payer" (
  lunch: Lunch,
  gestures: Gestures,
) {
  for i, gesture in gestures {
    percent = gesture.percent else continue
    everything = Gesture { ..gesture, percent: 100 }
    cleared = lunch.settled(1, gestures[..i] + [everything])
    payers = 2 * cleared.statement.receipts.sum(receipt => receipt.lines.size)
    given = lunch.settled(1, gestures).grants[i].given
    expect (given - cleared.grants[i].given * percent / 100).abs() <= payers
  }
}
