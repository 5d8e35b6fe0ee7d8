import ./money { divide }

test deal {
  11, [6, 6, 2] => [5, 5, 1]
  10, [6, 6, 2] => [5, 4, 1]
  1, [0, 5, 5]  => [0, 1, 0]
  7, [3, 0, 4]  => [3, 0, 4]
  0, [0, 0]     => [0, 0]
}

test "equal shares, and any two shares, get the cents that `divide` gives them" {
  portions: List<Weight> = each([1, 1, 1], [1, 1, 1, 1, 1, 1, 1], [1, 1], [2, 5], [3, 1])
  for cost in 0..40 {
    totals = divide(cost, portions)
    for left in 0..=cost { expect deal(left, totals) == divide(left, totals) }
  }
}

test "a share that's far larger than the rest takes up their rounding" {
  // The exact shares are 48.5, and about 5.4 for each of the rest.
  expect deal(97, [900, 100, 100, 100, 100, 100, 100, 100, 100, 100])
    == [50, 6, 6, 5, 5, 5, 5, 5, 5, 5]
}

test "the largest amounts and weights don't overflow" {
  most = Int.max_value()
  expect deal(most - 1, [most - 1, 1]) == [most - 2, 1]
  expect deal(most - 2, [most / 2 + 1, most / 2]) == [most / 2, most / 2 - 1]
}

test deal_within {
  6, [6, 6, 6], [6, 6, 6]        => [2, 2, 2]
  6, [6, 6, 6], [1, 6, 6]        => [1, 3, 2]
  6, [8, 4, 2], [0, 4, 2]        => [0, 4, 2]
  1, [9, 5, 5], [0, 1, 1]        => [0, 1, 0]
  40, [90, 60, 30], [10, 60, 30] => [10, 20, 10]
  0, [], []                      => []
}

test "a huge amount is dealt at once, even if the largest share can take almost none" {
  most = Int.max_value()
  expect deal_within(most / 8, [most / 2, most / 4, most / 4], [2, most / 4, most / 4])
    == [2, most / 16, most / 16 - 1]
}
