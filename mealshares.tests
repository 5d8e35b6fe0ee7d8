const soup_order = `
  {"diners":[{"id":"ann","allowance":{"limit":400,"covers":["food"]}}],
   "dishes":[{"id":"soup","name":"Soup","category":"food","unit_price":600,"quantity":2,
     "shares":[{"diner":"ann","portions":1}]}],
   "discounts":[{"name":"Soup day","amount":300,"dishes":["soup"]}],
   "dish_fees":[{"name":"Tax","amount":100}],
   "flat_fees":[{"name":"Tip","category":"tip","amount":50}]}
  `

const what_happened = `
  "delivered":[{"dish":"soup","quantity":0,
    "substitutes":[{"name":"Stew","category":"food","unit_price":700,"quantity":1}]}],
  "charges":[{"diner":"ann","charged":{"personal":650,"employer":400}}]
  `

fn checkout_of(order: Str) -> Text { checkout("\{\"order\":{order}}") }

test "checkout replies with a statement" {
  expect checkout_of(soup_order).ends_with(
    `"bill":{"price":1200,"discount":300,"fees":150,"waived":0,"conceded":0,"total":1050}}}`
  )
}

test "a line with nothing conceded takes no room to say so" {
  expect checkout_of(soup_order).contains(`"credit":{"personal":0,"employer":0},"waived":0}]`)
}

test "settle replies with a settlement" {
  reply = settle("\{\"order\":{soup_order},{what_happened}}")
  expect reply.contains(`"refunds":[{"diner":"ann","amount":{"personal":300,"employer":200}`)
}

test "a refusal says what's at fault" {
  expect checkout_of(soup_order.replace(`"diner":"ann"`, `"diner":"bo"`))
    == `{"refusal":{"reason":"unknown_diner","subject":"bo","message":"bo: the order has no such diner"}}`
}

test "a value that's out of range is refused by its path" {
  (good, bad, path) = each(
    (`"unit_price":600`, `"unit_price":-1`, "order.dishes[0].unit_price"),
    (`"quantity":2`, `"quantity":0`, "order.dishes[0].quantity"),
    (`"portions":1`, `"portions":0`, "order.dishes[0].shares[0].portions"),
    (`"category":"food"`, `"category":"tip"`, "order.dishes[0].category"),
    (`"category":"tip"`, `"category":"food"`, "order.flat_fees[0].category"),
    (`["food"]`, `["Food"]`, "order.diners[0].allowance.covers[0]"),
    (`"id":"ann"`, `"id":""`, "order.diners[0].id"),
  )
  expect checkout_of(soup_order.replace(good, bad))
    .contains(`"reason":"invalid_value","subject":"` + path + `"`)
}

// If a misspelled `refunded` were skipped, it would count as zero, and be refunded again.
test "a field that the library doesn't know is refused" {
  misspelled = what_happened.replace(`"charged"`, `"refund":{"personal":1,"employer":0},"charged"`)
  expect settle("\{\"order\":{soup_order},{misspelled}}").contains(`"reason":"invalid_value"`)
  expect checkout_of(soup_order.replace("discounts", "discount"))
    .contains(`"reason":"invalid_value"`)
}

fn settled_with(concession: Str) -> Text {
  settle("\{\"order\":{soup_order},{what_happened},\"concessions\":[{concession}]}")
}

const no_tip = `{"id":"rude","amount":80,"fees":["tip"]}`

test "settle replies with what was conceded" {
  reply = settled_with(no_tip)
  expect reply.contains(`"conceded":{"personal":50,"employer":0},"waived":0}]`)
  expect reply.ends_with(`"grants":[{"id":"rude","given":50,"unused":30}]}}`)
}

test "settle takes a percent, and one of zero goes by its amount" {
  expect settled_with(no_tip.replace("80", `0,"percent":30`))
    .ends_with(`"grants":[{"id":"rude","given":15,"unused":0}]}}`)
  expect settled_with(no_tip.replace("80", `80,"percent":0`)) == settled_with(no_tip)
  expect settled_with(no_tip.replace("80", `0,"percent":0`))
    .ends_with(`"grants":[{"id":"rude","given":0,"unused":0}]}}`)
}

test "a concession's value that's out of range is refused by its path" {
  (good, bad, path) = each(
    ("80", "-1", "concessions[0].amount"),
    ("80", `0,"percent":101`, "concessions[0].percent"),
    ("80", `0,"percent":-1`, "concessions[0].percent"),
    ("80", `100,"percent":10`, "concessions[0]"),
    ("rude", "", "concessions[0].id"),
    ("tip", "food", "concessions[0].fees[0]"),
    ("tip", "tax", "concessions[0].fees[0]"),
  )
  expect settled_with(no_tip.replace(good, bad))
    .contains(`"reason":"invalid_value","subject":"` + path + `"`)
}
