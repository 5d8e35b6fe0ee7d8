import ./order { Category }
import ./samples { dish }

// An order that uses every field.
fn full_order() -> Order {
  var pizza = dish("pizza", 1000, ["ann", "bø"], quantity: 3)
  pizza.shares[1].portions = 2
  Order {
    diners: [
      Diner { id: "ann", allowance: Allowance { limit: 900, covers: [:food, :delivery] } },
      Diner { id: "bø" },
    ],
    dishes: [pizza, dish("beer", 600, ["ann"], :alcohol)],
    discounts: [Adjustment { name: "pizza day", amount: 600, dishes: ["pizza", "beer"] }],
    dish_fees: [Adjustment { name: "tax", amount: 300 }],
    flat_fees: [
      FlatFee { name: "delivery", category: :delivery, amount: 640 },
      FlatFee { name: "tip", category: :tip, amount: 500, by_price: true },
    ],
  }
}

// Callers have seals stored. If one of these two fails, mend the code and leave the test alone.
test "an order's seal is what it has always been" {
  expect terms_of(full_order())
    == "2;3;ann900;2;8;delivery4;food3;bø0;0;"
      + "2;5;pizza4;food1000;3;2;3;ann1;3;bø2;4;beer7;alcohol600;1;1;3;ann1;"
      + "1;600;2;4;beer5;pizza"
      + "1;300;0;"
      + "2;8;delivery640;0;3;tip500;1;"

  // This is from sha256sum.
  expect seal_of(full_order()) == "c82833982c41f995797cdea01ee646bbe5ed397e529a9d8fefe3bcd0cbb6edae"
}

test "each category is written as it has always been" {
  covers: List<Category> = [:food, :drink, :dessert, :alcohol, :other, :delivery, :service, :tip]
  expect diner_terms(Diner { id: "a", allowance: Allowance { limit: 0, covers } })
    == "1;a0;8;7;alcohol8;delivery7;dessert5;drink4;food5;other7;service3;tip"
}

test "neighboring values don't run together" {
  (one, other) = each(
    (dish("a", 11, ["b"], quantity: 1), dish("a", 1, ["b"], quantity: 11)),
    (dish("a", 1, ["ab", "c"]), dish("a", 1, ["a", "bc"])),
    (dish("a", 1, ["a1;1;b"]), dish("a", 1, ["a", "b"])),
  )
  expect seal_of(Order { dishes: [one] }) != seal_of(Order { dishes: [other] })
}

test "a discount isn't taken for a dish fee" {
  both = [Adjustment { name: "", amount: 100 }]
  expect seal_of(Order { discounts: both }) != seal_of(Order { dish_fees: both })
}

test "listing every dish differs from listing none" {
  var order = full_order()
  order.discounts[0].dishes = []
  expect seal_of(order) != seal_of(full_order())
}
