import ./order { Adjustment, Allowance, FlatFee }
import ./samples { bowl_and_side, came, charges_for, dish, split, substitute, work_lunch }

// Bo joins Ann, with soup that his allowance pays for.
fn team_lunch() -> Order {
  var order = bowl_and_side()
  order.dishes.push(dish("soup", 600, ["bo"]))
  order
}

fn team_charges(ann_refunded: Split = no_money) -> List<Charge> {
  [
    Charge { diner: "bo", charged: split(0, 600) },
    Charge { diner: "ann", charged: split(500, 1500), refunded: ann_refunded },
  ]
}

fn no_bowl() -> List<Delivered> { [came("bowl", 0), came("side"), came("soup")] }

test "only those who paid for a missing dish get a refund" {
  expect settle(team_lunch(), no_bowl(), team_charges()).refunds == [
    Refund { diner: "ann", amount: split(300, 900), excess: no_money },
    Refund { diner: "bo", amount: no_money, excess: no_money },
    Refund { diner: "cy", amount: no_money, excess: no_money },
  ]
}

test "a second report refunds only what's new" {
  charges = team_charges(split(300, 900))
  expect settle(team_lunch(), no_bowl(), charges).refunds[0].amount == no_money

  no_side_either = [came("bowl", 0), came("side", 0), came("soup")]
  expect settle(team_lunch(), no_side_either, charges).refunds[0].amount == split(200, 600)
}

test "the employer owes no more once an uncovered substitute turns out not to have come" {
  var order = work_lunch([dish("wrap", 415, ["ann"], quantity: 2)], 675, [:food])
  order.dish_fees = [Adjustment { name: "tax", amount: 73 }]
  var charge = Charge { diner: "ann", charged: split(228, 675) }
  first = settle(order, [came("wrap", 1, [substitute(221, :drink)])], [charge]).refunds[0]
  expect first == Refund { diner: "ann", amount: split(53, 338), excess: no_money }

  charge.refunded = first.amount
  expect settle(order, [came("wrap", 1)], [charge]).refunds[0]
    == Refund { diner: "ann", amount: split(61, 0), excess: no_money }
}

test "too much refunded to one payer is reported, and isn't taken from the other" {
  expect settle(team_lunch(), no_bowl(), team_charges(split(500, 0))).refunds[0]
    == Refund { diner: "ann", amount: split(0, 900), excess: split(200, 0) }
}

test "if a refunded meal turns up, all that was refunded is excess, and nothing is waived" {
  order = Order {
    diners: [Diner { id: "ann", allowance: Allowance { limit: 1500, covers: [:food] } }],
    dishes: [dish("bowl", 2000, ["ann"])],
    flat_fees: [FlatFee { name: "delivery", category: :delivery, amount: 400 }],
  }

  var charges = charges_for(order)
  charges[0].refunded = settle(order, [came("bowl", 0)], charges).refunds[0].amount
  expect charges[0].refunded == split(900, 1500)

  Settlement { refunds, statement, .. } = settle(order, [came("bowl")], charges)
  expect refunds == [Refund { diner: "ann", amount: no_money, excess: split(900, 1500) }]
  expect statement.bill.total == 2400 and statement.bill.waived == 0
}

test "an allowance that would have paid a different amount at checkout is refused" {
  var order = team_lunch()
  order.diners[0].allowance.limit = each(0, 1499, 1501)
  expect settle(order, no_bowl(), team_charges()) fails Refusal {
    reason: :charges_differ,
    subject: "ann",
  }
}

test "each diner who paid has exactly one charge" {
  charges = team_charges()
  expect settle(team_lunch(), no_bowl(), charges[1..]) fails Refusal {
    reason: :charges_differ,
    subject: "bo",
  }

  expect settle(team_lunch(), no_bowl(), charges + [charges[0]]) fails Refusal {
    reason: :repeated_diner,
    subject: "bo",
  }

  expect settle(
    team_lunch(),
    no_bowl(),
    charges + [Charge { diner: "di", charged: no_money }],
  ) fails Refusal { reason: :unknown_diner, subject: "di" }
}

// Ann's $10 for food pays for the bowl, and she pays for the wine.
fn bowl_and_wine() -> Order {
  work_lunch([dish("bowl", 1000, ["ann"]), dish("wine", 1000, ["ann"], :alcohol)], 1000, [:food])
}

fn only_wine() -> List<Delivered> { [came("bowl", 0), came("wine")] }

test "an allowance that has come to cover more can't put the employer's money on a card" {
  var order = bowl_and_wine()
  charges = charges_for(order)
  expect charges[0].charged == split(1000, 1000)
  expect settle(order, only_wine(), charges).refunds[0].amount == split(0, 1000)

  order.diners[0].allowance.covers.push(:alcohol)
  expect settle(order, only_wine(), charges) fails Refusal {
    reason: :order_changed,
    subject: "ann",
  }
}

test "a charge with no seal settles by its totals alone" {
  var order = bowl_and_wine()
  order.diners[0].allowance.covers.push(:alcohol)
  charges = [Charge { diner: "ann", charged: split(1000, 1000) }]
  expect settle(order, only_wine(), charges).refunds[0].amount == split(500, 500)
}

test "a change is refused even if it moves no line's charge" {
  var order = bowl_and_wine()
  charges = charges_for(order)
  cake = [came("bowl", 0, [substitute(1000, :dessert)]), came("wine")]
  settlement = settle(order, cake, charges)
  expect settlement.refunds[0].amount == split(0, 1000)
  expect settlement.statement.bill.waived == 1000

  order.diners[0].allowance.covers.push(:dessert)
  expect settle(order, cake, charges) fails Refusal { reason: :order_changed, subject: "ann" }
}

test "a new name or a repeated category isn't a change" {
  var order = bowl_and_wine()
  order.dishes[0].name = "Poke bowl"
  order.diners[0].allowance.covers = [:food, :food]
  expect settle(order, only_wine(), charges_for(bowl_and_wine())).refunds[0].amount
    == split(0, 1000)
}

test "two units at half the price are a change" {
  var order = bowl_and_wine()
  order.dishes[0] = dish("bowl", 500, ["ann"], quantity: 2)
  expect settle(order, only_wine(), charges_for(bowl_and_wine())) fails Refusal {
    reason: :order_changed,
    subject: "ann",
  }
}

test "a change that moves a total is refused for the total" {
  var order = bowl_and_wine()
  order.diners[0].allowance.limit = 900
  expect settle(order, only_wine(), charges_for(bowl_and_wine())) fails Refusal {
    reason: :charges_differ,
    subject: "ann",
  }
}

test "anyone's wrong seal is refused, whatever it looks like, and though they paid nothing" {
  seat = each(0..3)
  var charges = charges_for(bowl_and_wine())
  seal = copy charges[seat].seal
  charges[seat].seal = each("x", " ", "é", seal + "0", copy seal[..63], seal.upper_ascii())
  expect settle(bowl_and_wine(), only_wine(), charges) fails refusal
    and refusal == Refusal { reason: :order_changed, subject: charges[seat].diner }
}

test "the subject is the order's first diner with a wrong seal" {
  var charges = charges_for(team_lunch())
  charges[0].seal = ""
  charges[1].seal = "x"
  charges[2].seal = "x"
  expect settle(team_lunch(), no_bowl(), charges.reversed()) fails Refusal {
    reason: :order_changed,
    subject: "bo",
  }
}

test "every other refusal comes before a wrong seal" {
  var charges = charges_for(team_lunch())
  charges[0].seal = "x"
  expect settle(team_lunch(), no_bowl()[1..], charges) fails Refusal {
    reason: :unreported_dish,
    ..,
  }

  expect settle(team_lunch(), no_bowl(), charges + [charges[1]]) fails Refusal {
    reason: :repeated_diner,
    ..,
  }

  charges[2].charged.personal = 1
  expect settle(team_lunch(), no_bowl(), charges) fails Refusal {
    reason: :charges_differ,
    subject: "cy",
  }
}
