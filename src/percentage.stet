// Works out each payer's part of a concession that's a percent.
//
// Taking the percent of all that's still owed, and dealing that by what was charged, would make my
// part shrink when your dish is short. Even rounding that total could take back a cent of mine. So
// it's only done while everything is owed in full. After that, each part is worked out by itself.

import ./dealing { are_limits_for, deal, deal_adds_up, dealt, less_raises_no_share }
import ./money { Cents, scale }

pub type Percent = Int where 0 <= it <= 100

pub spec fn percent_of(amount: Int, percent: Int) -> Int { amount * percent / 100 }

// Rule 10 in NOTES.md.
pub spec fn percent_shares(percent: Int, charged: [Int], owed: [Int]) -> [Int] {
  claim result.size == charged.size

  in_full = dealt(percent_of(charged.sum(), percent), charged)
  if owed == charged or owed.size != charged.size { return in_full }
  range_list(0, owed.size)
    .map(i => owed[i] - min(owed[i] - percent_of(owed[i], percent), charged[i] - in_full[i]))
}

// What comes off each debt, given what was charged for it and what's still owed.
pub fn percent_off(percent: Percent, charged: [Cents], owed: [Cents]) -> List<Cents> {
  proved require are_limits_for(owed, charged)

  claim result == percent_shares(percent, charged, owed)

  in_full = deal(scale(charged.sum(), percent, 100), charged)
  if owed == charged { return in_full }
  List.filled_by(owed.size, i => {
    most_left = charged[i] - in_full[i]
    max(scale(owed[i], percent, 100), owed[i] - most_left)
  })
}

// Nobody gets more than they owe. Of what's owed in full, the shares make exactly the percent.
pub proof fn percent_keeps_its_limits(percent: Int, charged: [Int], owed: [Int]) {
  require 0 <= percent <= 100, are_limits_for(owed, charged)

  spec shares = percent_shares(percent, charged, owed)
  claim are_limits_for(shares, owed)
  claim if owed == charged { shares.sum() == percent_of(owed.sum(), percent) }
  claim if percent == 100 { shares == owed }

  deal_adds_up(percent_of(charged.sum(), percent), charged)
}

// With a higher percent, or with less owed by anyone, nobody is left owing more.
pub proof fn percent_leaves_less(
  more: Int,
  lower: [Int],
  percent: Int,
  owed: [Int],
  charged: [Int],
) {
  require 0 <= percent <= more <= 100, are_limits_for(lower, owed), are_limits_for(owed, charged)

  spec later = percent_shares(more, charged, lower)
  spec earlier = percent_shares(percent, charged, owed)
  claim every i in 0..charged.size { lower[i] - later[i] <= owed[i] - earlier[i] }

  less_raises_no_share(percent_of(charged.sum(), percent), percent_of(charged.sum(), more), charged)

  // Owing a cent less lowers the percent of it by no more than that cent.
  prove every i in 0..charged.size {
    lower[i] - percent_of(lower[i], more) <= owed[i] - percent_of(owed[i], percent)
  }
}
