# mealshares

Works out who owes what on a shared food order, after split dishes, discounts, fees, employer
allowances, substitutions, missing items and money that support gives back. It's a Stet library with
a Go package. It returns personal receipts and refunds, keeps no state, and leaves the cards to you.

## Build and try it
You need Stet, Go 1.24 or later, and a C compiler for cgo.

    stet release mealshares.stet --lib c -o go/lib
    cd go
    go run ./cmd/lunch   # twelve coworkers, two missing items, a substitute and a concession
    go test ./...

To use it from your own module:

    go mod edit -require mealshares@v0.0.0 -replace mealshares=PATH/TO/go

To vendor it, build the library first, as above, and then run this in your module:

    go mod vendor
    go build

The vendored copy has the built library, in vendor/mealshares/lib, so your module then needs only Go
and a C compiler, and neither Stet nor this folder. Keep the `replace` line in your go.mod, and see
that no ignore rule drops lib/ or its `.a` file from your repository. That file is for the system
and processor that it was built for. Vendor again whenever you rebuild it.

## Use it
Call `Checkout` when the order is placed, and store the order, what you charged, and each receipt's
`Seal`. Call `Settle` after delivery, with that same order, including the allowances as they were
then. Amounts are in cents, and [go/types.go](go/types.go) describes each field.

```go
package main

import (
	"fmt"
	"log"

	meal "mealshares"
)

func main() {
	order := meal.Order{
		Diners: []meal.Diner{
			{ID: "ann", Allowance: meal.Allowance{Limit: 1500, Covers: []meal.Category{meal.Food}}},
			{ID: "bo"},
		},
		Dishes: []meal.Dish{
			{ID: "bowl", Category: meal.Food, UnitPrice: 1200, Quantity: 1, Shares: meal.For("ann")},
			{ID: "pizza", Category: meal.Food, UnitPrice: 1600, Quantity: 1, Shares: meal.For("ann", "bo")},
		},
		FlatFees: []meal.FlatFee{{Name: "Delivery", Category: meal.Delivery, Amount: 400}},
	}
	checkout, err := meal.Checkout(order)
	if err != nil {
		log.Fatal(err)
	}
	var charges []meal.Charge
	for _, receipt := range checkout.Receipts {
		charges = append(charges, meal.Charge{Diner: receipt.Diner, Charged: receipt.Charged, Seal: receipt.Seal})
	}

	delivered := []meal.Delivered{{Dish: "bowl", Quantity: 0}, {Dish: "pizza", Quantity: 1}}
	settlement, err := meal.Settle(order, delivered, charges)
	if err != nil {
		log.Fatal(err)
	}
	for _, refund := range settlement.Refunds {
		fmt.Printf("%s %+v\n", refund.Diner, refund.Amount)
	}
	// ann {Personal:300 Employer:900}
	// bo {Personal:0 Employer:0}
}
```

Give each person's own food a `Dish` of its own, even if others ordered the same. If Ann and Bo
share one `Dish` of two bowls, and Ann's doesn't come, Bo gets half of her refund.

Add each refund that you send to that diner's `Charge.Refunded`. If another dish is reported missing
later, call `Settle` again with the whole delivery, and it returns only what's still due. Settle one
report of an order at a time, since the library knows only of the refunds that you pass it.

## Concessions
A concession is money that support gives back: half off a cold pizza, the delivery fee, part of a
tip, or $20 as an apology. Don't divide it by hand. Call `SettleWithConcessions` in place of
`Settle`, and send and record its refunds as usual. With the order above, if everything came:

```go
settlement, err := meal.SettleWithConcessions(order, delivered, charges, []meal.Concession{
	{ID: "cold", Amount: 800, Dishes: []meal.ID{"pizza"}},
	{ID: "late", Amount: 1000, Fees: []meal.Category{meal.Delivery}},
})
// Refunds: ann {Personal:300 Employer:300}, bo {Personal:600 Employer:0}
// Grants:  {ID:cold Given:800 Unused:0}, {ID:late Given:400 Unused:600}
```

**Store an order's concessions, and pass them all each time, in the same sequence.** One that's left
out later shows as excess, and so may a change of sequence. They aren't part of the order, so they
don't change its seal.

- **What it's on:** the lines for its `Dishes`, and for every flat fee whose category is in its
  `Fees`. If it lists neither, it's on all the dishes and no flat fee. If it lists `Diners`, it's
  only on their lines among those. Repeats and sequence in these lists don't matter.
- **When it's taken:** after shortages, substitutes and waivers, from what the earlier concessions
  left.
- **Who gets it:** the cards and the employers that paid for its lines, in proportion to what each
  was charged at checkout. Nobody gets more than they still owe on a line, and what they can't take
  goes to the rest, in the same proportion. What nobody can take is unused, which isn't a refusal.
- **What comes back:** each line and receipt shows what was `Conceded`, which is part of its credit.
  The bill shows the sum, and its total is less by that much. `Grants` says how much of each
  concession was `Given` and how much was `Unused`.

Bill restaurants and couriers from the latest `Grants`, and don't add up those of several
settlements. If a cold pizza is then reported missing, it's refunded as a missing dish, and its
concession is unused. An apology on all the dishes moves to those that came, so someone else's
missing dish can lower what you owe. It never raises it, but you may have an excess if their dish
then turns up.

### Percentages
Give a `Percent` from 1 to 100 in place of an `Amount`. It has the same three lists, and takes its
turn among the rest. It's a percent of what's still owed on its lines by then, with their discounts
and tax, so it follows the reports, and gives nothing for food that has been refunded. None of it is
ever `Unused`. With the same order, if everything came:

```go
settlement, err := meal.SettleWithConcessions(order, delivered, charges, []meal.Concession{
	{ID: "cold", Percent: 50, Dishes: []meal.ID{"pizza"}},
	{ID: "late", Percent: 20},
})
// Refunds: ann {Personal:180 Employer:540}, bo {Personal:480 Employer:0}
// Grants:  {ID:cold Given:800 Unused:0}, {ID:late Given:400 Unused:0}
```

The second is 20 percent of the bowl's 1200 and of the 800 that's left of the pizza.

- **If its lines are still owed in full,** the percent of their total is rounded down to the cent,
  and divided like any other amount.
- **If anything has come off them,** for a shortage, a substitute, a waiver or an earlier
  concession, each payer gets the percent of what they still owe on each line, rounded down. They
  get more if they'd otherwise owe more there than in the first case.

That way your missing dish never shrinks my part, even by a cent. Say that Ann has soup at 1000, and
Bo two bowls at 500. With 20 percent off, each owes 800. If one of Bo's is missing, Ann keeps her
200 and Bo gets 100. Dividing the 300 like an amount would give each 150, and she'd owe 850.

## Seals
A seal stands for the order at checkout. It's 1 to 64 printable ASCII characters, and is the same on
all of an order's receipts. If any `Charge` has a seal that isn't that of the order that `Settle` is
given, the settlement is refused. Settle again with the order as it was placed.

Any change to the order counts, even to the sequence of its diners or dishes, except to:
- the names of dishes, discounts and fees
- the sequence of, or repeats in, an allowance's categories or the dishes that a discount or a fee
  lists

An empty list and an absent one are the same. A stored seal stays good in another process, and in
later versions of the library. It guards against mistakes, and not against forgery.

**Charges with no seal can put an employer's money on a card.** They're still settled, but `Settle`
can then compare only each payer's total. Say that Ann's $10 for food paid for a $10 bowl, and she
paid for $10 of wine. If `Settle` is told that her allowance covers alcohol too, the totals match,
and a missing bowl sends $5 of her employer's money to her card. Don't fill in a missing seal from a
later call, unless you know that the order is unchanged, since it's the seal of whatever you pass.

## Which kind of fee
| For | Use | An allowance pays for it | If a dish is missing |
|-|-|-|-|
| A tax | `DishFees` | if it covers the dish | that dish's part is refunded |
| A delivery fee, or a fixed tip | `FlatFees` | if it covers the fee's category | it stays |
| A percentage tip or service fee | `FlatFees`, marked `ByPrice` | if it covers the fee's category | it stays |

Don't enter a tip as a dish fee, or an employer that covers only food will pay it. Any flat fee is
waived for someone who got nothing. If they have a share of any dish that's priced above 0, only
such dishes count, so free napkins don't. One that a discount made free counts, and so does any
substitute for one, whatever it costs. If all of their dishes are priced at 0, any of those counts.

## How it divides
- **Discounts and dish fees,** such as tax, are spread over their dishes by price. They're refunded
  or lost along with a missing dish, and never move to another. A dish fee goes by discounted
  prices, or by full prices if it's more than its dishes' discounted prices together.
- **A dish** is divided by portions, and those who share it share any shortage.
- **Flat fees** are divided equally among those who ordered. One that's marked `ByPrice` goes by
  what each diner's shares of dishes cost at checkout, with their discounts and dish fees, before
  any allowance or flat fee. If it's more than all the dishes cost, it goes by what those shares
  would cost without the discounts, dish fees included. It's divided equally only if no dish has a
  price.
- **An allowance** is spread by cost over the diner's items that it covers, with their dish fees.
  That fixes who paid for each item, and its refund follows the same proportion.
- **A substitute** costs its own price or the ordered one, whichever is less.
- **Two things are waived,** and come off the bill: the flat fees of someone who got nothing, and
  an employer's part of a substitute that it doesn't cover.

[NOTES.md](NOTES.md) has the finer rules.

## Limits
- **One diner's coupon can move their tax and tip to the others.** A fee that's no more than what
  the discounts leave goes by what they leave, even if you worked it out on the full prices. If a
  coupon makes Ann's $30 steak free, Bo pays all of a $2 tax and a $4 tip, with his $2 soda. With a
  tip of $4.08, Ann pays $3.60 of it. So a larger coupon can cost its owner more, if it leaves less
  than a fee.
- **An order that an earlier version checked out can be refused.** Those versions divided a fee by
  what the discounts left, however little that was, and a `ByPrice` fee equally if it was nothing.
  If today's rule changes anyone's charge, the settlement is refused as `charges_differ`. No seal
  has changed. So if every payer's total is the same, the order is settled by today's lines, which
  may not be the ones on its receipts from checkout. Say that Ann has $3 for food, a $30 bowl with
  $29 off, $10 of wine with $9 off, and a dish fee of $4. Her card and her employer are each charged
  $3, in either version. Her old receipt has her employer paying all of the bowl's $3. Today the
  bowl costs $4, so if it's missing, her employer gets its $3 back, and her card gets $1 too. The
  shares still add up to the bill, and no card gets back more than it paid.
- **A large share of a short dish can be off by more than a cent.** The cents are dealt so that a
  later report never raises anyone's share, and equal shares stay within a cent of each other. But
  someone with far more portions than the rest can be off their exact share, either way. For half
  of a dish, that's about a quarter of a cent for each sharer: 3 cents among twelve, 25 cents among
  a hundred, and $12.50 among 5,000. A concession's cents are dealt the same way, among all the
  payers of all its lines.
- **A percent's total can be off, once something has come off its lines.** It's then rounded for
  each payer of each line, so it can be up to a cent from the percent of the total for each of them,
  and is usually under. If everyone has three dishes at $9.99, a second 10 percent off is 28 cents
  short in all among twelve diners, and $121.50 short among 5,000.
- **Discounts that overlap only in part can be refused for the order that they're listed in.** $3
  off curry and cake, followed by free cake and tea, is `discount_too_large`, though it's accepted
  the other way around. So list a discount that makes its dishes free first.
- **A larger coupon can make its owner pay more, if it's listed after a wider discount.** Ann and Bo
  each have a dish at $10, with $10 off a list of both, and then $5 off Ann's. She pays nothing.
  $5.01 off hers doesn't fit in that sequence, so it's taken first, and she pays $1.66. To avoid
  this, list the discounts on the fewest dishes first, and they're always taken as listed. She then
  pays $1.67 and $1.66. A discount on the whole order can just list no dishes, which puts it last.

## Refusals
A bad request gives a `*Refusal`, which `errors.As` finds. Its `Reason` is one of these.

| Reason | When |
|-|-|
| `invalid_value` | An amount is negative, a count is too low, an id or a category isn't valid, a percent isn't from 0 to 100, or a concession has both an amount and a percent |
| `no_dishes`, `unshared_dish` | The order has no dish, or a dish has no diner |
| `repeated_diner`, `repeated_dish` | An id is listed twice among the diners, the dishes, a dish's shares, the reports or the charges |
| `repeated_concession` | Two concessions have the same id |
| `unknown_diner`, `unknown_dish` | An id isn't in the order |
| `too_large` | The prices and fees together don't fit in 64 bits |
| `discount_too_large` | A discount is more than what's left of its dishes' prices |
| `fee_on_free_dishes` | A dish fee's dishes are all priced at zero, so it should be a flat fee |
| `unreported_dish`, `too_many_delivered` | The delivery leaves a dish out, or has more than was ordered |
| `charges_differ` | The charges aren't what `Checkout` gives for this order |
| `order_changed` | Nothing else is wrong, but a charge's seal isn't this order's. The subject is the first such diner in the order |

## What's proved
These hold for every call of `checkout` or `settle` in src/ that's answered.

**Totals and receipts**
- Personal and employer charges add up to the order's total. What they owe in the end adds up to the
  final bill. Both are exact, with any concessions.
- No diner or employer owes more than they were charged, on any line.
- Your receipt has a line for each dish that you share, which shows the report on that dish. If you
  share any, it also has one for each flat fee. It has no others.

**What's charged at checkout**
- Each share of a dish, a flat fee or an allowance is within a cent of its proportion. For a fee
  marked `ByPrice`, that goes by what the receipts say the dishes cost or, if the fee is more than
  that, by what the shares would cost without the discounts, unless that's nothing too.
- A dish carries its proportion of each dish fee that's on it, rounded up or down. That's by
  discounted prices, or by full ones if the fee is more than the discounted ones together.
- If a dish fee is within its dishes' full prices, two of them with the same price carry parts of it
  that differ by at most a cent more than their discounts do.
- A dish is discounted only if a discount is on it, and each discount's dishes together have at
  least that much off. If there's only one, each dish's part is within a cent of its proportion.
- An employer is charged the allowance's limit or the cost of the items that it covers, whichever
  is less. It pays nothing for a dish or a flat fee whose category it doesn't cover.

**What's owed after delivery, before any concession**
- A dish that came in full costs each payer exactly what it did at checkout. One for which nothing
  came is credited in full to those who paid for it.
- Your flat fees stay as they were if anything came for a dish of yours that's priced above 0 or, if
  you have no such dish, for any of yours. Otherwise they're credited in full.
- If you ordered priced dishes and nothing came for any of them, you and your employer owe nothing,
  whatever free things arrived. That also holds with concessions.
- A short or substituted dish costs its proportion for what came, rounded down by under two cents.
- Your share of that follows what you were charged for the dish, but not always to the cent (see
  [Limits](#limits)). It's off by at most half a cent, plus half a cent for each sharer times your
  fraction of the dish.
- When your share falls, your card is credited its proportion of the fall, rounded down. Your
  employer owes its proportion of what the share would cost without the substitutes that it doesn't
  cover, also rounded down.

**Concessions**
- Each, in its turn, gives only to the payers of its lines, and to none more than they still owe
  there.
- One by amount gives exactly that, or all that's still owed on its lines if that's less, and
  reports the rest as unused. Each payer gets what dealing the cents one at a time by their charges
  would give, ties included.
- A percent gives each payer what the two cases under [Percentages](#percentages) say, and has
  nothing unused. Its total is proved to be that percent, rounded down, if its lines are still owed
  in full. One of 100 always leaves nothing owed on its lines.
- They change nothing on a receipt but what's owed, credited and conceded. What the lines, the
  receipts and the bill show as conceded adds up to what the concessions gave.

**Refunds and seals**
- A card's refund is its own credit less what it has already had back, and never takes it past what
  it paid. The same goes for the employer, so allowance money can't become cash, as long as the
  order is the one that was charged.
- `excess` is exactly how far a payer's earlier refunds went beyond their credit.
- Every receipt has the order's seal. One seal from checkout, on anyone's charge, is enough for
  `settle` to refuse every order whose seal differs. That a changed order has a different seal is
  only tested, and rests on SHA-256.

**From one settlement of an order to the next** (in [proved.stet](proved.stet))

Here "less came" means that no dish has more units or is worth more than before, whether or not you
count the substitutes that a sharer's allowance doesn't cover.
- If less came of anyone's dishes, no payer owes more on any line, or loses any credit. So nobody
  pays more because someone else's dish was missing, with concessions or without.
- The same holds if concessions are added anywhere in the list, or their amounts or percents are
  raised. Those already there have to keep their sequence and their lists, and none may change from
  an amount to a percent, or back.
- Without concessions, only your own dishes matter. What becomes of the others doesn't change what
  you or your employer owe, and if less came of yours, neither of you loses any credit.
- A concession that's added at the end of the list changes no line that it isn't on. One that's
  added earlier can change what the later ones give elsewhere.
- Once the refunds are recorded, settling the same report and concessions again refunds nothing, and
  adds no excess.

**What's accepted**
- `checkout` refuses an order that has no dishes, has ids or shares that don't fit together, or is
  too large.
- It accepts any other order if all three of these are true. Discounts that fit more tightly are
  only tested.
  - Each dish fee is zero, or is on some dish that has a price.
  - Each discount's dishes cost enough for it and for every other discount that lists one of them.
  - All the dishes together cost enough for all the discounts.
- `settle` doesn't refuse an order that `checkout` accepted, given all of these:
  - the charges from checkout, with their seals or without
  - one report on each dish, of no more than was ordered
  - concessions, if any, that have different ids and list only the order's dishes and diners

**Where the proofs stop.** They start from the decoded request, and end before the reply is encoded.
They don't say that a call finishes without a panic. They assume that `settle` is given the order
that was charged, and every refund that was sent. The substitutes that a line shows in Go are filled
in by the Go package.

**Checked on every call:** the ranges of the inputs, that each payer's total charge and each
seal match the order, and that no sum overflows. If a check inside the library ever fails, the call
returns an error.

**Only tested,** by examples and by generated lunches for three, with up to three discounts,
three dish fees, three flat fees and four concessions. The lunches are compared with a model that
follows every cent and, without concessions, with one that never rounds.
- the proportions of two or more discounts, and that they're accepted whenever the prices have room,
  if any two are apart or one is inside the other
- that those who order alike are charged alike in all, to within rounding, however little the
  discounts leave. This is tried on parties of up to twelve.
- that each refusal gives the right reason
- how near a percent's total is to the percent of what's owed, once something has come off its lines
- which changes to an order change its seal, and that the others change no refund
- that a seal is printable, and is the same as those that were stored
- who gets the odd cents at checkout, and that equal shares of a short dish stay within a cent
- how a line's total, and the final bill's, are broken down into price, discount and fees
- that, without concessions, someone else's missing dish leaves every other detail of your receipt
  as it was

The JSON between Go and the library, and the Go package itself, are tested by examples, by random
lunches for twelve, with concurrent callers and with 5,000 diners. The first example above is built
and run from a vendored copy.

## Speed
Settling for twelve takes about 3 ms. Time and memory grow with the size of the receipts. Time
also grows with a dish's sharers times its substitutes, and with the number of dishes times the
number of discounts and dish fees. With a tax of its own on each dish, 1,500 dishes take 0.1 s, and
15,000 take 5 s. A call has no limit on its time or memory.

Each concession takes time by the number of lines, and hardly by its amount. Settling for 5,000
diners takes 1 s. A concession on all of their dishes adds about 50 ms, and one on a single dish
under 1 ms. A percent takes about as long as an amount.
