# Notes

## Rules that must always hold
1. What we and our employers pay adds up to the bill, to the cent, at checkout and after delivery,
   with any concessions.
2. Reporting that less came, of my dishes or of anyone else's, never raises what I or my employer
   owe on any line. Nor does adding a concession or raising one, even a percent. So none of those
   takes a refund back, and nothing is refunded twice.
3. A refund goes back to whoever paid for that item, in the proportion that they paid. A concession
   passes over a payer who has nothing left to pay on it. With the seals from checkout, that's who
   really paid, or the settlement is refused. The one exception is an earlier version's order whose
   totals match, which is settled by today's lines (see README.md's limits).
4. Allowance money never turns into personal cash: my card gets back at most what it paid.
5. My employer pays no more than my allowance, and only for the categories that it covers. That
   includes flat fees, marked `ByPrice` or not.
6. My part of a fee marked `ByPrice` is within a cent of my proportion.
7. If we ordered alike, under the same discounts and fees, and no fee exceeds its dishes' full
   prices, our totals differ by at most a few cents for each dish, discount and fee, however little
   the discounts leave.
8. If nothing came of the priced dishes that I ordered, my employer and I owe nothing, whatever free
   things arrived. If I ordered only free things, I pay my flat fees if any of them came.
9. A concession gives back exactly its amount, or all that's still owed on its lines if that's less.
   It goes only to those who paid for those lines. It changes no other line, except by what it
   leaves for later concessions.
10. If a percent's lines are still owed in full when its turn comes, its amount is that percent of
    them, rounded down, and is divided like any other. Otherwise each payer gets that percent of
    what they still owe on each line, rounded down, and more only if they'd be left owing more there
    than in the first case. None of a percent is unused, and 100 percent leaves nothing owed.
11. A stored seal stays good, in another process and in later versions of the library.

## Other rules
These are the ones that neither SPEC.md nor README.md gives.

### What the caller decides
- The caller works out the amount of each tax, fee and discount. A discount's minimum spend isn't
  looked at again when a dish is missing.
- The caller decides whether an allowance applies at this time and place, and passes what's left of
  it.
- Whether the courier still gets the whole tip, when someone's part is waived, is up to the caller.

### Discounts and fees
- Discounts on listed dishes are taken before those on the whole order, and otherwise in the order
  given. Each is divided by what's left of the prices. If that leaves too little for one, they're
  all taken again, with those on the fewest dishes first. A dish that a discount or a fee lists
  twice counts once.
- Each fee is compared with what the discounts leave by itself, and not together with the others.
- What a share would cost without the discounts is its portions' part of the dish's full price and
  of the dish fees that it really carries. That can be a cent or two from the price and fees on its
  line.
- A dish is priced if its unit price is above 0, even if my share of it rounds to nothing. A
  substitute for a dish that's priced at 0 counts only as that dish would.
- Someone whose meal is conceded in full still got it, and pays their flat fees.
- A diner with no dishes gets an empty receipt, and can be left out of the charges. Everyone else
  has a line for each flat fee, even if their part is zero.

### Allowances
- One diner's unused allowance never pays for another.
- Allowance that a missing dish or a concession frees goes back to the employer. It isn't spent
  again on the dishes that came.
- On a dish's line, an employer pays what it would have if the substitutes that it doesn't cover
  hadn't come at all, so a percent off such a substitute goes to the card alone. That isn't so of
  flat fees. The substitute counts as having got something, and the employer still pays its part of
  those.
- A covered substitute for an uncovered dish doesn't draw on the allowance.

### Odd cents
- Odd cents go to the shares that rounding down cost the most, and in a tie to the one listed first.
- What's left of a short or substituted dish is the exception. Its cents are dealt one at a time, in
  proportion to what each sharer was charged (the Sainte-Laguë method).
- A concession's cents are dealt that way too, by what each payer was charged for the line. A tie
  goes to the diner listed first in the order, then to their earlier line, then to the employer.
- Each discount and fee is rounded by itself, so like dishes can differ by about a cent for each.
  Those cents add up over a diner's dishes, and a `ByPrice` fee follows them.
- A share's total is divided first, so equal shares can show prices that are a cent or two apart.
- When a dish is short, its cost is rounded down, and the employer gets the odd cent of the credit.

### Refusals
- One diner's charge that's a cent off refuses the whole settlement. So does one wrong seal, even on
  a charge of zero. A malformed seal is just a wrong one.
- A concession's id has to differ only from the other concessions' ids. It may be a dish's or a
  diner's.
- A concession's dishes and diners are checked even if its amount is zero, or it's on no line.
- An `invalid_value`, such as a negative amount or a percent that's out of range, is reported before
  any other refusal.
