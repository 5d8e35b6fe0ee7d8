// Works out each payer's part of a concession that's a percent.
//
// Taking the percent of all that's still owed, and dealing that by what was charged, would make my
// part shrink when your dish is short. Even rounding that total could take back a cent of mine. So
// it's only done while everything is owed in full. After that, each part is worked out by itself.

import ./dealing { are_limits_for, deal }
import ./money { Cents, scale }

pub type Percent = Int where 0 <= it <= 100

// What comes off each debt, given what was charged for it and what's still owed.
pub fn percent_off(percent: Percent, charged: [Cents], owed: [Cents]) -> List<Cents> {
  proved require are_limits_for(owed, charged)

  in_full = deal(scale(charged.sum(), percent, 100), charged)
  if owed == charged { return in_full }
  List.filled_by(owed.size, i => {
    most_left = charged[i] - in_full[i]
    max(scale(owed[i], percent, 100), owed[i] - most_left)
  })
}
