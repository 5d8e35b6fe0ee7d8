# Reviews

## 2027-01-07, second review, at 4d557f6
**One bug found.** Amounts below are in cents.

### Bug: when a discount leaves only a few cents, a few diners pay everyone's tax and tip
**Input.** Call `Checkout` for twelve diners with no allowance. Each has a dish of their own, which
is one unit of food at 1667. There's a discount of 20000 on the whole order (a $200 voucher on
$200.04 of food), a dish fee of 1600 on the whole order, and a tip of 4000 marked `ByPrice`.

**Right answer.** About 467 each, which is a twelfth of the bill of 5604. They ordered the same, and
the discount and both fees are on all of them alike. NOTES.md says that with each discount and fee,
"like dishes can differ by about a cent".

**What it did.** The first eight are charged 0, and the last four 1401 each, with no warning.
Without the tip, it's 0 and 401. Only their places in the list tell them apart.

More of the same, with twelve dishes at 1500, a dish fee of 1440 and a `ByPrice` tip of 3600:

| Discount | Right, for each | Charged |
|-|-|-|
| 18000 | 420 | 420 each |
| 17999 | about 420 | eleven pay 0, and one pays 5041 |
| 17950 | about 424 | from 406 to 509 |
| 17900 | about 428 | from 410 to 464 |

- It reaches the settlement. At 17999, if the last diner's dish is missing, all of the tax is
  refunded and all of the tip is waived. The bill is 0, though eleven meals came.
- It needs no dish fee. At 17999 with only the tip, one diner pays 3601. It's the same if the twelve
  share one dish at 18000 equally.
- The totals add up, and no claim is broken. The rules that a dish fee goes by discounted prices,
  and a `ByPrice` fee by what the receipts say the dishes cost, are met to the letter. So mending it
  may mean rewording them.

### What I tried
I looked at what the first review doesn't list. All of it went through the Go package and a release
build, from a caller that isn't committed.
- Discounts that leave little or nothing, together with fees that go by price.
- 20,000 random lunches for up to twelve, with substitutes of every category and with concessions,
  half of them priced under 8 cents. Each line's price, discount, fees and waiver added up to the
  bill's. With the diners, dishes and shares reversed, no diner's total moved by more than 18 cents.
- The same orders stored and loaded as JSON and as gob, with the reports and the charges in another
  sequence. The seals held, and the settlements were identical.
- 25 bad or odd requests, mostly in their substitutes, reports, charges and concessions. Each
  refusal had the right reason and subject.
- Time, along one dimension after another: 4,000 flat fees, 40,000 dishes for one diner, 2,000
  coupons that have to be reordered, and 4,000 substitutes under 32 kinds of allowance. Each took
  under a second. A checkout of 3.5 million lines took 31 s and 5 GB, and had the right total.
- The host built with `-race`, `-asan`, `cgocheck2`, `jsonv2`, as a PIE, statically, and under the
  profiler. Calls from 40,000 short-lived threads leaked nothing.

### For the owner to decide
These are new since the list below. README.md or NOTES.md allows each of them, and I saw each one.
1. **One diner's coupon moves their tax and tip to the others.** Ann's steak at 3000 is free with
   her coupon, and Bo has a soda at 200. The tax of 320 and a `ByPrice` tip of 640 were worked out
   on the full prices. Ann pays 0, and Bo pays 1160. A fee can't be marked to go by full prices.
2. **A percentage tip stays on food that never came.** Ann's platter at 5000 is missing, and her
   soda at 300 comes. She still pays 1060 of a 20 percent tip. Without the soda she'd pay nothing.
3. **A voucher is partly lost with a missing dish.** Ann and Bo each have a dish at 1000, with 1000
   off the order. Bo's is missing, and Ann still pays 500, though the voucher would cover what came.
4. **An empty list means every dish.** A concession of 100 percent on "the cold dishes" refunds all
   the food if the caller's list of those comes out empty.
5. **An apology to someone whose meal was covered goes to their employer.** Ann's allowance paid for
   her dish at 1000. With 500 conceded to her by name, her employer gets 500, and she gets nothing.
6. **The pages disagree on flat fees when only an uncovered substitute comes.** Ann has 2000 for
   food and delivery, and cake comes for her bowl at 1200. Her employer pays the delivery of 400, as
   README.md says. But NOTES.md says that it pays what it would have if the cake hadn't come, which
   is 0. That sentence held for every dish's line.

## 2027-01-07, at eb05c91
**No bug found.** Amounts below are in cents.

### What I tried
All of it went through the Go package and a release build, from a caller that isn't committed.
- 34,000 random lunches for up to twelve, from eight goroutines, each settled five times as dishes
  went missing and concessions were added, with the refunds recorded. Every concession matched a
  model written for this review, the money added up, no line rose, and no excess appeared.
- 20,000 sets of nested discounts, built to fit and then shuffled. All were accepted.
- 3,800 orders changed after checkout, with one seal among the charges. All were refused.
- Ids and names with NUL, quotes, emoji, invalid UTF-8 or 6 MB of text. Amounts, portions and
  quantities near 2^63. Percents at and past each edge, and misspelled categories.
- 300,000 calls from 500 goroutines, two thirds of them refused. Memory stayed under 20 MB.
- Many ties at size: 5,000 diners took 0.4 s, or 2.3 s with 5,000 concessions or coupons, and 50,000
  took 5 s.
- README.md's first program, and the sample.

### For the owner to decide
README.md or NOTES.md allows each of these, but they could hurt a user. I saw each one.
1. **A percent can give less than its ticket says,** once anything has come off its lines. This is
   the open question in NOTES.md, and it needs no missing dish. Twelve diners each have three dishes
   at 999, and get 10 percent off twice. The second gives 3208, where the ticket says 3236. Among
   5,000 it's $121.50 short, of $13,486.50. It's divided differently too, as NOTES.md shows.
2. **Without a seal, allowance money can reach a card.** Ann's employer paid 1000 for her bowl, and
   she paid 1000 for wine. `Settle` is told that her allowance covers alcohol too, and that the bowl
   is missing. Her card gets 500, with no warning. Should a seal be required?
3. **One `Dish` for two people's bowls misdirects the refund.** With two bowls at 1000, and Ann's
   missing, she and Bo get 500 each. A report can't say whose was missing.
4. **A free item keeps the flat fees of someone whose meal never came.** Bo's soup is missing, but
   the napkins that he shares, at 0, arrive. He pays 500 of delivery and tip. Without the napkins
   he pays nothing. Should something free count as having got something?
5. **An apology passes over the person who had the worst of it.** Ann and Bo each have a dish at
   1000, and 1000 is conceded on the order. If Bo's is missing, he gets only its price back, and Ann
   gets the whole apology, so she eats free.
6. **A larger coupon can make its owner pay more.** Ann and Bo each have a dish at 1000, with 1000
   off a list of both, and then 500 off Ann's. She pays 0, and he pays 500. With 501 off hers, the
   discounts are taken the other way around, and she pays 166 and he pays 333.
7. **Discounts that fit can be refused.** Curry is 1000, cake 500 and tea 300. 300 off curry and
   cake, followed by 800 off cake and tea, is `discount_too_large`.
8. **A large share of a short dish is off by more than rounding.** One of 5,000 diners has half of a
   dish of 4 at 2,501,999, and one of the four comes. That diner pays $12.50 more than a quarter of
   their charge. Among twelve it's under 3 cents.
9. **A missing dish leaves allowance unused while the diner still pays.** Ann has 1500 for food, and
   two dishes at 1500. If one is missing, she pays 750 for a meal that her allowance would cover.

Also, a service that uses `go mod vendor` doesn't compile, since `lib/mealshares.h` isn't copied.
README.md promises only `-replace`, which works.
