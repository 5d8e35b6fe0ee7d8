import ./money { divide }

test deal {
  11, [6, 6, 2] => [5, 5, 1]
  10, [6, 6, 2] => [5, 4, 1]
  1, [0, 5, 5]  => [0, 1, 0]
  7, [3, 0, 4]  => [3, 0, 4]
  0, [0, 0]     => [0, 0]
}

test "equal shares, and any two shares, get the cents that `divide` gives them" {
  portions: List<Weight> = each([1, 1, 1], [1, 1, 1, 1, 1, 1, 1], [1, 1], [2, 5], [3, 1])
  for cost in 0..40 {
    totals = divide(cost, portions)
    for left in 0..=cost { expect deal(left, totals) == divide(left, totals) }
  }
}

test "a share that's far larger than the rest takes up their rounding" {
  // The exact shares are 48.5, and about 5.4 for each of the rest.
  expect deal(97, [900, 100, 100, 100, 100, 100, 100, 100, 100, 100])
    == [50, 6, 6, 5, 5, 5, 5, 5, 5, 5]
}

test "the largest amounts and weights don't overflow" {
  most = Int.max_value()
  expect deal(most - 1, [most - 1, 1]) == [most - 2, 1]
  expect deal(most - 2, [most / 2 + 1, most / 2]) == [most / 2, most / 2 - 1]
}
