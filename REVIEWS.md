# Reviews

## 2027-01-07, at eb05c91
**No bug found.** Amounts below are in cents.

### What I tried
All of it went through the Go package and a release build, from a caller that isn't committed.
- 34,000 random lunches for up to twelve, from eight goroutines, each settled five times as dishes
  went missing and concessions were added, with the refunds recorded. Every concession matched a
  model written for this review, the money added up, no line rose, and no excess appeared.
- 20,000 sets of nested discounts, built to fit and then shuffled. All were accepted.
- 3,800 orders changed after checkout, with one seal among the charges. All were refused.
- Ids and names with NUL, quotes, emoji, invalid UTF-8 or 6 MB of text. Amounts, portions and
  quantities near 2^63. Percents at and past each edge, and misspelled categories.
- 300,000 calls from 500 goroutines, two thirds of them refused. Memory stayed under 20 MB.
- Many ties at size: 5,000 diners took 0.4 s, or 2.3 s with 5,000 concessions or coupons, and 50,000
  took 5 s.
- README.md's first program, and the sample.

### For the owner to decide
README.md or NOTES.md allows each of these, but they could hurt a user. I saw each one.
1. **A percent can give less than its ticket says,** once anything has come off its lines. This is
   the open question in NOTES.md, and it needs no missing dish. Twelve diners each have three dishes
   at 999, and get 10 percent off twice. The second gives 3208, where the ticket says 3236. Among
   5,000 it's $121.50 short, of $13,486.50. It's divided differently too, as NOTES.md shows.
2. **Without a seal, allowance money can reach a card.** Ann's employer paid 1000 for her bowl, and
   she paid 1000 for wine. `Settle` is told that her allowance covers alcohol too, and that the bowl
   is missing. Her card gets 500, with no warning. Should a seal be required?
3. **One `Dish` for two people's bowls misdirects the refund.** With two bowls at 1000, and Ann's
   missing, she and Bo get 500 each. A report can't say whose was missing.
4. **A free item keeps the flat fees of someone whose meal never came.** Bo's soup is missing, but
   the napkins that he shares, at 0, arrive. He pays 500 of delivery and tip. Without the napkins
   he pays nothing. Should something free count as having got something?
5. **An apology passes over the person who had the worst of it.** Ann and Bo each have a dish at
   1000, and 1000 is conceded on the order. If Bo's is missing, he gets only its price back, and Ann
   gets the whole apology, so she eats free.
6. **A larger coupon can make its owner pay more.** Ann and Bo each have a dish at 1000, with 1000
   off a list of both, and then 500 off Ann's. She pays 0, and he pays 500. With 501 off hers, the
   discounts are taken the other way around, and she pays 166 and he pays 333.
7. **Discounts that fit can be refused.** Curry is 1000, cake 500 and tea 300. 300 off curry and
   cake, followed by 800 off cake and tea, is `discount_too_large`.
8. **A large share of a short dish is off by more than rounding.** One of 5,000 diners has half of a
   dish of 4 at 2,501,999, and one of the four comes. That diner pays $12.50 more than a quarter of
   their charge. Among twelve it's under 3 cents.
9. **A missing dish leaves allowance unused while the diner still pays.** Ann has 1500 for food, and
   two dishes at 1500. If one is missing, she pays 750 for a meal that her allowance would cover.

Also, a service that uses `go mod vendor` doesn't compile, since `lib/mealshares.h` isn't copied.
README.md promises only `-replace`, which works.
