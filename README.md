# mealshares

This library works out who owes what on a shared food order. You tell it who ordered what, the
discounts and fees, each diner's allowance from their employer, and what was delivered. It gives you
each person's receipt, and the refunds for their card and their employer. It's written in Stet, and
you call it from Go. It keeps no state, and leaves the cards to you.

## Build it
You need Stet, Go 1.24 or later, and a C compiler for cgo. The sample settles a lunch for twelve.

    stet release mealshares.stet --lib c -o go/lib
    cd go
    go run ./cmd/lunch
    go test ./...

To use it from your own module, run this there, with the path of that go folder:

    go mod edit -require mealshares@v0.0.0 -replace mealshares=PATH/TO/go

## Check out, and then settle
Call `Checkout` when the order is placed. Store the order, what you charged, and each receipt's
`Seal`, which lets the library notice if the order changes. After delivery, call `Settle` with that
same order, including the allowances as they were then. Amounts are in cents.

In this program, Ann has $15 for food, and her bowl never comes. Her employer paid three quarters of
it, and gets that much back. Save it as main.go in your module, and run `go run .`.

```go
package main

import (
	"fmt"
	"log"

	meal "mealshares"
)

func main() {
	order := meal.Order{
		Diners: []meal.Diner{
			{ID: "ann", Allowance: meal.Allowance{Limit: 1500, Covers: []meal.Category{meal.Food}}},
			{ID: "bo"},
		},
		Dishes: []meal.Dish{
			{ID: "bowl", Category: meal.Food, UnitPrice: 1200, Quantity: 1, Shares: meal.For("ann")},
			{ID: "pizza", Category: meal.Food, UnitPrice: 1600, Quantity: 1, Shares: meal.For("ann", "bo")},
		},
		FlatFees: []meal.FlatFee{{Name: "Delivery", Category: meal.Delivery, Amount: 400}},
	}
	checkout, err := meal.Checkout(order)
	if err != nil {
		log.Fatal(err)
	}
	var charges []meal.Charge
	for _, receipt := range checkout.Receipts {
		charges = append(charges, meal.Charge{Diner: receipt.Diner, Charged: receipt.Charged, Seal: receipt.Seal})
	}

	delivered := []meal.Delivered{{Dish: "bowl", Quantity: 0}, {Dish: "pizza", Quantity: 1}}
	settlement, err := meal.Settle(order, delivered, charges)
	if err != nil {
		log.Fatal(err)
	}
	for _, refund := range settlement.Refunds {
		fmt.Printf("%s %+v\n", refund.Diner, refund.Amount)
	}
	// ann {Personal:300 Employer:900}
	// bo {Personal:0 Employer:0}
}
```

Add each refund that you send to that diner's `Charge.Refunded`. If another dish is reported missing
later, call `Settle` again with the whole delivery, and it returns only what's still due. Settle one
report of an order at a time, since the library knows only of the refunds that you pass it.

Give each person's own food a `Dish` of its own, even if others ordered the same. If Ann and Bo
share one `Dish` of two bowls, and Ann's doesn't come, Bo gets half of her refund.

A receipt has a line for each of its diner's dishes, and for each flat fee, such as delivery.
[go/types.go](go/types.go) describes every field. The rest of this page uses these words:
- A **payer** is a diner's card or their employer.
- A payer's **credit** is what they were charged at checkout, less what they owe in the end. Their
  refund is the part of it that they haven't had back yet.
- An **excess** is what a payer has had back beyond their credit, as when a missing dish turns up.
  It's reported, and isn't charged again or taken from anyone else's refund.
- A cost is **waived** if nobody pays it, so that it comes off the bill. That happens to the flat
  fees of someone who got nothing, and to an employer's part of a substitute that it doesn't cover.
- A **concession** is money that support gives back, such as half off a cold pizza.

## What's proved
Stet proves these for every checkout and settlement that the library answers.
- **The money adds up.** What the payers are charged adds up to the order's total, and what they owe
  adds up to the final bill, to the cent. Nobody owes more on a line than they were charged.
- **Shares are fair at checkout.** You have lines only for your own dishes and the flat fees. Each
  share of a dish, a flat fee or an allowance is within a cent of its proportion, and so is a dish's
  part of each dish fee. A discount comes off only its own dishes, and if it's the only one, each
  part is within a cent too.
- **An employer pays only for what it covers.** It's charged the cost of those items or the
  allowance's limit, whichever is less.
- **You pay for what came.** Before concessions, a dish that came in full costs what it did at
  checkout, and a missing one is credited in full to those who paid for it. A short or substituted
  dish costs its proportion, rounded down by under two cents. Its sharers and their employers divide
  that by what they were charged, apart from what's waived, and within the rounding under
  [Limits](#limits).
- **Flat fees stay if you got something, and are credited in full if you didn't.** If you ordered
  priced dishes and nothing came for any of them, you and your employer owe nothing.
- **Nobody pays more because a dish was missing.** If a later report has no more units and no more
  worth for any dish, with or without the substitutes that a sharer's allowance doesn't cover, no
  payer owes more on any line. Without concessions, other people's dishes don't change what you owe
  at all.
- **Allowance money never turns into cash.** A payer's refund is their own credit less what they've
  had back, and never takes them past what they paid. Their excess is exact too. Once the refunds
  are recorded, the same report and concessions refund nothing more.
- **A concession gives back what [Concessions](#concessions) says,** and only to the payers of its
  lines. Their parts are rounded as under [Limits](#limits). It changes only what's owed, credited
  and conceded. Adding one, or raising its amount or its percent, never raises what anyone owes on a
  line, if the rest stay as they were. One of 100 percent leaves nothing owed on its lines.
- **One seal from checkout is enough** to refuse every order whose seal differs.
- **Good requests are accepted.** That covers any well-formed order that isn't too large, if its
  dish fees are on something that has a price, and its discounts have room. They have room if they
  all fit in the order's prices, and each one's dishes cost enough for it and for every other that
  lists one of them. Such an order is then settled, given its charges, a valid report on each dish,
  and valid concessions. An order that's ill-formed or too large is always refused.

The proofs run from the decoded request to the reply before it's encoded. They assume that you pass
the order that was charged, and every refund that was sent. They don't say that a call finishes
without a panic. The ranges of the inputs, the charges, the seals and overflow are checked on every
call, and if a check inside the library ever fails, the call returns an error.

## What's only tested
These are tested by examples and by generated orders. Generated lunches for three are compared with
a model that follows every cent and, without concessions, with one that never rounds.
- Two or more discounts keep their proportions. They're accepted whenever the prices have room, if
  any two are apart or one is inside the other.
- Those who order alike are charged alike in all, to within rounding, however little the discounts
  leave. This is tried on parties of up to twelve.
- The odd cents at checkout go where [NOTES.md](NOTES.md) says, and equal shares of a short dish
  stay within a cent.
- A line and the bill are broken down correctly into price, discount and fees. Without concessions,
  someone else's missing dish changes no detail of your receipt.
- A percent's total stays near the percent of what's owed, once something has come off its lines.
- A seal is printable, matches those that were stored, and changes just when [Seals](#seals) says,
  which rests on SHA-256. The changes that it ignores change no refund.
- Each refusal gives the right reason.

The Go package, which also fills in each line's substitutes, and the JSON that it sends are only
tested too. Those tests have random lunches for twelve, concurrent callers and 5,000 diners, and
they run this page's Go examples.

## How it divides
- **Discounts and dish fees** are spread over their dishes by price. They're refunded or lost along
  with a missing dish, and never move to another. A dish fee goes by discounted prices, or by full
  prices if it's more than its dishes' discounted prices together.
- **A dish** is divided by portions, and those who share it share any shortage. A substitute costs
  its own price or the ordered one, whichever is less.
- **Flat fees** are divided equally among those who ordered, and stay when a dish is missing. One
  that's marked `ByPrice` goes by what each diner's shares of dishes cost at checkout, with their
  discounts and dish fees. If it's more than all the dishes cost, it goes by what those shares would
  cost without the discounts. It's divided equally only if no dish has a price.
- **An allowance** is spread by cost over the diner's items that it covers, with their dish fees.
  That fixes who paid for each item, and its refund follows the same proportion.

Enter a tax in `DishFees`, and a delivery fee or a fixed tip in `FlatFees`. A percentage tip or
service fee is a flat fee that's marked `ByPrice`. An allowance pays for a flat fee only if it covers
the fee's category. So don't enter a tip as a dish fee, or an employer that covers only food will
pay it.

You got nothing, and your flat fees are waived, if nothing came for any of your dishes that's priced
above 0. So free napkins don't count, unless you ordered only free things. A dish that a discount
made free does count, and so does any substitute for a priced dish, whatever it costs.

[NOTES.md](NOTES.md) has the finer rules.

## Concessions
Don't divide a concession by hand. Call `SettleWithConcessions` in place of `Settle`, and send and
record its refunds as usual. Add this to the end of `main` above, to see what happens if everything
came, but the pizza was cold and late:

```go
delivered = []meal.Delivered{{Dish: "bowl", Quantity: 1}, {Dish: "pizza", Quantity: 1}}
settlement, err = meal.SettleWithConcessions(order, delivered, charges, []meal.Concession{
	{ID: "cold", Amount: 800, Dishes: []meal.ID{"pizza"}},
	{ID: "late", Amount: 1000, Fees: []meal.Category{meal.Delivery}},
})
if err != nil {
	log.Fatal(err)
}
fmt.Printf("ann %+v, bo %+v\n", settlement.Refunds[0].Amount, settlement.Refunds[1].Amount)
fmt.Printf("%+v\n", settlement.Grants)
// ann {Personal:300 Employer:300}, bo {Personal:600 Employer:0}
// [{ID:cold Given:800 Unused:0} {ID:late Given:400 Unused:600}]
```

**Store an order's concessions, and pass them all each time, in the same sequence.** One that's left
out later shows as excess, and so may a change of sequence. They don't change the order's seal.

A concession is on the lines for its `Dishes`, and for every flat fee whose category is in its
`Fees`. If it lists neither, it's on all the dishes and no flat fee. If it lists `Diners`, it's only
on their lines among those. Repeats and sequence in these lists don't matter.

It's taken after shortages, substitutes and waivers, from what the earlier concessions left. It goes
to the payers of its lines, in proportion to what each was charged at checkout. Nobody gets more
than they still owe on a line, and what they can't take goes to the rest, in the same proportion.
What nobody can take is `Unused`, which isn't a refusal. The lines, the receipts and the bill show
what was `Conceded`, which is part of the credit and comes off the bill's total.

Bill restaurants and couriers from the latest `Grants`, and don't add up those of several
settlements. If a cold pizza is then reported missing, it's refunded as a missing dish, and its
concession is unused. An apology on all the dishes moves to those that came, so someone else's
missing dish can lower what you owe, and you may have an excess if it then turns up.

### Percentages
Give a `Percent` from 1 to 100 in place of an `Amount`. It's a percent of what's still owed on its
lines when its turn comes, with their discounts and tax, and none of it is ever `Unused`. This can
go at the end of `main` too. Its second concession is 20 percent of the bowl's 1200 and of the 800
that's left of the pizza.

```go
delivered = []meal.Delivered{{Dish: "bowl", Quantity: 1}, {Dish: "pizza", Quantity: 1}}
settlement, err = meal.SettleWithConcessions(order, delivered, charges, []meal.Concession{
	{ID: "cold", Percent: 50, Dishes: []meal.ID{"pizza"}},
	{ID: "late", Percent: 20},
})
if err != nil {
	log.Fatal(err)
}
fmt.Printf("ann %+v, bo %+v\n", settlement.Refunds[0].Amount, settlement.Refunds[1].Amount)
fmt.Printf("%+v\n", settlement.Grants)
// ann {Personal:180 Employer:540}, bo {Personal:480 Employer:0}
// [{ID:cold Given:800 Unused:0} {ID:late Given:400 Unused:0}]
```

If its lines are still owed in full, the percent of their total is rounded down, and divided like
any other amount. Otherwise each payer gets the percent of what they still owe on each line, rounded
down, or more if they'd be left owing more there than in the first case. That way your missing dish
never leaves me owing more, even by a cent.

## Seals
A seal stands for the order at checkout. It's 1 to 64 printable ASCII characters, is the same on all
of an order's receipts, and stays good in other processes and later versions. If any `Charge` has a
seal that isn't the order's, the settlement is refused, and you have to settle again with the order
as it was placed. A seal guards against mistakes, and not against forgery.

Any change to the order counts, even to the sequence of its diners or dishes. The exceptions are the
names of dishes, discounts and fees, and the sequence or repeats in an allowance's categories or in
the dishes that a discount or a fee lists. An empty list and an absent one are the same.

**Charges with no seal can put an employer's money on a card.** They're still settled, but `Settle`
can then compare only each payer's total. Say that Ann's $10 for food paid for a $10 bowl, and she
paid for $10 of wine. If `Settle` is told that her allowance covers alcohol too, the totals match,
and a missing bowl sends $5 of her employer's money to her card. Don't fill in a missing seal from a
later call, unless you know that the order is unchanged, since it's the seal of whatever you pass.

## Limits
- **One diner's coupon can move their tax and tip to the others.** A fee that's no more than what
  the discounts leave goes by what they leave, even if you worked it out on the full prices. If a
  coupon makes Ann's $30 steak free, Bo pays all of a $2 tax and a $4 tip, with his $2 soda. With a
  tip of $4.08, Ann pays $3.60 of it. So a larger coupon can cost its owner more, if it leaves less
  than a fee.
- **An order that an earlier version checked out can be refused.** Those versions divided a fee by
  what the discounts left, however little that was, and a `ByPrice` fee equally if it was nothing.
  If today's rule changes anyone's charge, the settlement is refused as `charges_differ`. No seal
  has changed. So if every payer's total is the same, the order is settled by today's lines, which
  may not be the ones on its receipts from checkout. Say that Ann has $3 for food, a $30 bowl with
  $29 off, $10 of wine with $9 off, and a dish fee of $4. Her card and her employer are each charged
  $3, in either version. Her old receipt has her employer paying all of the bowl's $3. Today the
  bowl costs $4, so if it's missing, her employer gets its $3 back, and her card gets $1 too. The
  shares still add up to the bill, and no card gets back more than it paid.
- **A large share of a short dish can be off by more than a cent.** The cents are dealt so that a
  later report never raises anyone's share, and equal shares stay within a cent of each other. But
  someone with far more portions than the rest can be off their exact share, either way. For half
  of a dish, that's about a quarter of a cent for each sharer: 3 cents among twelve, 25 cents among
  a hundred, and $12.50 among 5,000. It's proved to be at most half a cent, plus half a cent for
  each sharer times your fraction of the dish. A concession's cents are dealt the same way, among
  all the payers of all its lines.
- **A percent's total can be off, once something has come off its lines.** It's then rounded for
  each payer of each line, so it can be up to a cent from the percent of the total for each of them,
  and is usually under. If everyone has three dishes at $9.99, a second 10 percent off is 28 cents
  short in all among twelve diners, and $121.50 short among 5,000.
- **Discounts that overlap only in part can be refused for the order that they're listed in.** $3
  off curry and cake, followed by free cake and tea, is `discount_too_large`, though it's accepted
  the other way around. So list a discount that makes its dishes free first.
- **A larger coupon can make its owner pay more, if it's listed after a wider discount.** Ann and Bo
  each have a dish at $10, with $10 off a list of both, and then $5 off Ann's. She pays nothing.
  $5.01 off hers doesn't fit in that sequence, so it's taken first, and she pays $1.66. To avoid
  this, list the discounts on the fewest dishes first, and they're always taken as listed. She then
  pays $1.67 and $1.66. A discount on the whole order can just list no dishes, which puts it last.

## Refusals
A bad request gives a `*Refusal`, which `errors.As` finds. Its `Reason` is one of these.

| Reason | When |
|-|-|
| `invalid_value` | An amount is negative, a count is too low, an id or a category isn't valid, a percent isn't from 0 to 100, or a concession has both an amount and a percent |
| `no_dishes`, `unshared_dish` | The order has no dish, or a dish has no diner |
| `repeated_diner`, `repeated_dish` | An id is listed twice among the diners, the dishes, a dish's shares, the reports or the charges |
| `repeated_concession` | Two concessions have the same id |
| `unknown_diner`, `unknown_dish` | An id isn't in the order |
| `too_large` | The prices and fees together don't fit in 64 bits |
| `discount_too_large` | A discount is more than what's left of its dishes' prices |
| `fee_on_free_dishes` | A dish fee's dishes are all priced at zero, so it should be a flat fee |
| `unreported_dish`, `too_many_delivered` | The delivery leaves a dish out, or has more than was ordered |
| `charges_differ` | The charges aren't what `Checkout` gives for this order |
| `order_changed` | Nothing else is wrong, but a charge's seal isn't this order's. The subject is the first such diner in the order |

## Vendoring
Build the library, and then run `go mod vendor` and `go build` in your module. The vendored copy has
the built library, in vendor/mealshares/lib, so your module then needs only Go and a C compiler.
Keep the `replace` line in your go.mod, and see that no ignore rule drops lib/ or its `.a` file from
your repository. That file is for the system and processor that it was built for. Vendor again
whenever you rebuild it.

## Speed
Settling takes about 3 ms for twelve diners, and 1 s for 5,000. There, a concession on all the
dishes adds about 50 ms, whatever its amount or percent, and one on a single dish adds under 1 ms.

A call has no limit on its time or memory, which grow with the size of the receipts. Time also grows
with a dish's sharers times its substitutes, and with the number of dishes times the number of
discounts and dish fees. With a tax of its own on each dish, 1,500 dishes take 0.1 s, and 15,000
take 5 s.
