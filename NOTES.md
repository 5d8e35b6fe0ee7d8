# Notes

## Rules that must always hold
1. What we and our employers pay adds up to the bill, to the cent, at checkout and after delivery,
   with any concessions.
2. I never pay more because someone else's dish was missing. Nor does my employer. That holds with
   any concessions, including percents.
3. A refund goes back to whoever paid for that item, in the proportion that they paid. A concession
   passes over a payer who has nothing left to pay on it.
4. Allowance money never turns into personal cash: my card gets back at most what it paid.
5. My employer pays no more than my allowance, and only for what it covers.
6. Nothing is refunded twice, and a later report that less came takes no refund back, even one that
   came from a percent.
7. My employer pays no part of a flat fee, marked `ByPrice` or not, unless it covers that category.
8. My part of a fee marked `ByPrice` is within a cent of my proportion, and never rises because a
   dish was missing.
9. With the seals from checkout, my refund goes to whoever really paid for the item, or the
   settlement is refused. This and rule 3 go by today's lines, which can differ from the receipts of
   an earlier version (see README.md's limits).
10. A stored seal stays good, in another process and in later versions of the library.
11. A concession gives back exactly its amount, or all that's still owed on its lines if that's
    less, and only to those who paid for those lines. Rules 14 and 15 give a percent's amount.
12. Adding a concession, raising one, or reporting that less came never raises what I or my employer
    owe on any line. That includes percents.
13. A concession of 100 percent leaves nothing owed on its lines, and no percent changes a line that
    it isn't on. None of a percent is ever unused.
14. If its lines are still owed in full when its turn comes, a percent's amount is that percent of
    them, rounded down, and is divided like any other.
15. Otherwise each payer gets that percent of what they still owe on each of its lines, rounded
    down. They get more only if they'd be left owing more there than under rule 14.
16. If we ordered alike, under the same discounts and fees, and no fee exceeds its dishes' full
    prices, our totals differ by at most a few cents for each dish, discount and fee, however little
    the discounts leave.
17. If nothing came of the priced dishes that I ordered, my employer and I owe nothing, whatever
    free things arrived. If I ordered only free things, I pay my flat fees if any of them came.

## Other rules
- The caller works out the amount of each tax, fee and discount. A discount's minimum spend isn't
  looked at again when a dish is missing.
- The caller also decides whether an allowance applies at this time and place, and passes what's
  left of it. One diner's unused allowance never pays for another.
- Allowance that a missing dish frees goes back to the employer. It isn't spent again on the dishes
  that came.
- No diner pays more for a substitute. A dearer one costs what was ordered, and the employer's part
  of one that it doesn't cover is refunded and waived.
- Someone who got nothing pays no flat fee, and their part doesn't move to the others. Whether the
  courier still gets the whole tip is up to the caller.
- A dish is priced if its unit price is above 0, even if my share of it rounds to nothing. A
  substitute for a dish that's priced at 0 counts only as that dish would.
- The charges have to be the ones from `Checkout`. If one diner's are a cent off, the whole
  settlement is refused.
- One wrong seal refuses the whole settlement, even on a charge of zero. A malformed seal is just a
  wrong one.
- Discounts on listed dishes are taken before those on the whole order, and otherwise in the order
  given. Each is divided by what's left of the prices. If that leaves too little for one, they're
  all taken again, with those on the fewest dishes first. A dish that a discount or a fee lists
  twice counts once.
- Discounts that overlap only in part aren't made to fit by moving one out of proportion, so they
  can be refused for the order that they're listed in.
- Each fee is compared with what the discounts leave by itself, and not together with the others.
  One that's exactly what they leave goes by discounted prices.
- What a share would cost without the discounts is its portions' part of the dish's full price and
  of the dish fees that it really carries. That can be a cent or two from the price and fees on its
  line.
- Odd cents go to the shares that rounding down cost the most, and in a tie to the one listed first.
- What's left of a short or substituted dish is the exception. Its cents are dealt one at a time, in
  proportion to what each sharer was charged (the Sainte-Laguë method), so that a later report never
  raises anyone's share. README.md says how far off that can leave a large share.
- Each discount and fee is rounded by itself, so like dishes can differ by about a cent for each.
  Those cents add up over a diner's dishes, and a `ByPrice` fee follows them.
- A share's total is divided first, so equal shares can show prices that are a cent or two apart.
- When a dish is short, its cost is rounded down, and the employer gets the odd cent of the credit.
- On a dish's line, an employer pays what it would have if the substitutes that it doesn't cover
  hadn't come at all. That isn't so of flat fees. Such a substitute counts as having got something,
  so the employer still pays its part of those.
- A covered substitute for an uncovered dish doesn't draw on the allowance.
- A diner with no dishes gets an empty receipt, and can be left out of the charges. Everyone else
  has a line for each flat fee, even if their part is zero.
- If a payer has already had more back than their credit, that's reported as `excess`. It isn't
  charged again, or taken from anyone else's refund.
- A concession's cents are dealt as a short dish's are, by what each payer was charged for the line.
  A tie goes to the diner listed first in the order, then to their earlier line, then to the
  employer.
- A concession changes no item's price, discount or fees, and nothing that's waived. Someone whose
  meal is conceded in full still got it, and pays their flat fees. The allowance that it frees isn't
  spent again.
- A concession's id has to differ only from the other concessions' ids. It may be a dish's or a
  diner's.
- A concession's dishes and diners are checked even if its amount is zero, or it's on no line.
- A percent that's out of range, or that comes with an amount, is refused as early as a negative
  amount is.
- A percent off a substitute that the employer doesn't cover goes to the card alone, which is the
  only one that still pays for it.
