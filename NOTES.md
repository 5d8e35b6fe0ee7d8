# Notes

## Open questions about the spec
1. **Is allowance that a missing dish frees spent again on the dishes that came?** We say no. Ann's
   $15 allowance pays $9 of a $12 bowl and $6 of an $8 side. The bowl is missing, so her employer
   gets $9 back and she gets $3. Applying the allowance afresh would give her $5, of which $2 is
   money that her employer paid for the bowl. The price is that she still pays $2 for the side.
2. **Who pays when a substitute is dearer, or is something that the allowance doesn't cover?** The
   spec speaks of refunds and never of second charges, so we say no diner does. A dearer substitute
   costs what was ordered. The employer's part of an uncovered one is refunded and taken off the
   bill, where it shows as `waived`.
3. **Does someone who got nothing still pay for delivery and the tip?** We say no. Their share comes
   off the bill, since it can't move to the others. Whether the courier still gets the whole tip is
   up to the caller.
4. **Who gets the odd cents when a shared dish is short?** We deal them so that a later report never
   raises anyone's share, since otherwise a cent could be refunded twice. Equal shares stay within a
   cent of each other. The price is that someone with far more portions than the rest can be off
   their exact share, either way. For half of a dish, that's about a quarter of a cent for each
   sharer: 3 cents among twelve, 25 cents among a hundred, and $12.50 among 5,000.
5. **Can the original charges come from anywhere but `Checkout`?** We say no. If one diner's are a
   cent off, the whole settlement is refused, and nobody is refunded. To accept them, we'd need to
   be told who paid for each item, or to guess.
6. **Should `Settle` notice an order that has changed since checkout?** It compares only each
   payer's total, so the caller has to pass the stored order. Ann's $10 for food pays for a $10
   bowl, and she pays for $10 of wine. If `Settle` is told that it covers alcohol too, the totals
   still match, and a missing bowl puts $5 of her employer's money on her card. To catch that, each
   `Charge` would have to carry its lines or a digest of them, which the caller would store.
7. **Should an allowance's restrictions apply to a fee that goes by price?** We say that it's
   covered whenever its dish is, as tax is. So a percentage tip that's passed as a dish fee is paid
   by an employer that doesn't cover tips. As a flat fee it isn't, but it's then divided equally.
   The alternative is to give dish fees a category.
8. **Should discounts that overlap only in part be made to fit?** We say no. $3 off curry and cake,
   followed by free cake and tea, is refused, though it's accepted the other way around. The
   alternative is to move some of the first discount to its other dishes, out of proportion.

## Rules that must always hold
1. What we and our employers pay adds up to the bill, to the cent, at checkout and after delivery.
2. I never pay more because someone else's dish was missing. Nor does my employer.
3. A refund goes back to whoever paid for that item, in the proportion that they paid.
4. Allowance money never turns into personal cash: my card gets back at most what it paid.
5. My employer pays no more than my allowance, and only for what it covers.
6. Nothing is refunded twice, and a later report that less came takes no refund back.

## Other rules
- The caller works out the amount of each tax, fee and discount. A discount's minimum spend isn't
  looked at again when a dish is missing.
- The caller also decides whether an allowance applies at this time and place, and passes what's
  left of it. One diner's unused allowance never pays for another.
- Discounts on listed dishes are taken before those on the whole order, and otherwise in the order
  given. Each is divided by what's left of the prices. If that leaves too little for one, they're
  all taken again, with those on the fewest dishes first. A dish that a discount or a fee lists
  twice counts once.
- A dish fee is divided by discounted prices, or by full prices if the discounts left nothing.
- Odd cents go to the shares that rounding down cost the most, and in a tie to the one listed first.
- What's left of a short or substituted dish is the exception. Its cents are dealt one at a time, in
  proportion to what each sharer was charged (the Sainte-Laguë method).
- Each discount and fee is rounded by itself, so like dishes can differ by about a cent for each.
- A share's total is divided first, so equal shares can show prices that are a cent or two apart.
- When a dish is short, its cost is rounded down, and the employer gets the odd cent of the credit.
- An employer pays what it would have if the substitutes that it doesn't cover hadn't come at all.
- A covered substitute for an uncovered dish doesn't draw on the allowance.
- A diner with no dishes gets an empty receipt, and can be left out of the charges.
- If a payer has already had more back than their credit, that's reported as `excess`. It isn't
  charged again, or taken from anyone else's refund.
