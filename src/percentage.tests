test "a percent of what's owed in full is rounded down once, and dealt" {
  expect percent_off(33, [600, 200, 800], [600, 200, 800]) == [198, 66, 264]
  expect percent_off(50, [999, 999], [999, 999]) == [500, 499]
  expect percent_off(1, [49, 50], [49, 50]) == [0, 0]
}

test "once something has come off, each gets the percent of what they still owe" {
  expect percent_off(20, [1000, 1000], [1000, 500]) == [200, 100]
  expect percent_off(50, [1000, 1000], [401, 401]) == [200, 200]
  expect percent_off(15, [999], [900]) == [135]
}

test "an odd cent isn't taken back when someone else owes less" {
  expect percent_off(50, [999, 999], [999, 0]) == [500, 0]
}

test "a percent of nothing is nothing" {
  expect percent_off(50, [], []).is_empty()
  expect percent_off(each(1, 100), [0, 700], [0, 0]) == [0, 0]
}

test "a percent of the most that can be owed doesn't overflow" {
  most = Int.max_value()
  expect percent_off(100, [most], [most]) == [most]
  expect percent_off(50, [most], [most - 1]) == [most / 2]
}

type Small = Int where 0 <= it <= 300

// What's still owed of a debt, and what has come off it.
data Balance { owed: Small, off: Small }
type Balances = List<Balance> where it.size <= 5

fn left_after(percent: Percent, charged: [Cents], owed: [Cents]) -> List<Int> {
  shares = percent_off(percent, charged, owed)
  List.filled_by(owed.size, i => owed[i] - shares[i])
}

test "a higher percent, or less owed by anyone, leaves nobody owing more" (
  balances: Balances,
  percent: Percent,
) {
  charged: List<Cents> = balances.map(balance => balance.owed + balance.off)
  var owed = copy charged
  for i, balance in balances {
    before = left_after(percent, charged, owed)
    owed[i] = balance.owed
    for at, left in left_after(min(percent + each(0, 1), 100), charged, owed) {
      expect 0 <= left <= before[at]
    }
  }
}
