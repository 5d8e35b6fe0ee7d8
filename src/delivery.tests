import ./samples { came, dish, substitute }

fn rolls_and_soup() -> List<Dish> {
  [dish("rolls", 300, ["ann"], quantity: 4), dish("soup", 600, ["bo"])]
}

fn rolls_outcome(rolls: Delivered) -> Outcome {
  outcomes_of(rolls_and_soup(), [came("soup"), rolls])[0]
}

test "only what came has a price" {
  expect rolls_outcome(came("rolls", 4)).price() == 1200
  expect rolls_outcome(came("rolls", 3)).price() == 900
  expect rolls_outcome(came("rolls", 0)).price() == 0
}

test "a substitute costs its own price or the ordered one, whichever is less" {
  outcome =
    rolls_outcome(came("rolls", 1, [substitute(250, quantity: 2), substitute(900, :dessert)]))
  expect outcome.price() == 300 + 2 * 250 + 300
  expect outcome.price_within([:food]) == 300 + 2 * 250
}

test "a dish is missing only if nothing came for it, even something free" {
  expect rolls_outcome(came("rolls", 0)).is_missing()
  expect not rolls_outcome(came("rolls", 1)).is_missing()
  expect not rolls_outcome(came("rolls", 0, [substitute(0)])).is_missing()
}

test "each dish is reported exactly once" {
  dishes = rolls_and_soup()
  expect outcomes_of(dishes, [came("rolls")]) fails Refusal {
    reason: :unreported_dish,
    subject: "soup",
  }

  expect outcomes_of(dishes, [came("rolls"), came("soup"), came("soup", 0)]) fails Refusal {
    reason: :repeated_dish,
    subject: "soup",
  }

  expect outcomes_of(dishes, [came("rolls"), came("soup"), came("stew")]) fails Refusal {
    reason: :unknown_dish,
    subject: "stew",
  }
}

test "no more can come than was ordered" {
  huge = substitute(1, quantity: Int.max_value())
  rolls = each(came("rolls", 5), came("rolls", 4, [substitute(1)]), came("rolls", 0, [huge, huge]))
  expect rolls_outcome(rolls) fails Refusal { reason: :too_many_delivered, subject: "rolls" }
}
