test divide {
  100, [1, 1, 1] => [34, 33, 33]
  100, [1, 2]    => [33, 67]
  1, [0, 5, 5]   => [0, 1, 0]
  0, [0, 0]      => [0, 0]
  7, [3, 0, 4]   => [3, 0, 4]
}

test scale {
  999, 1, 2 => 499
  999, 0, 2 => 0
  999, 2, 2 => 999
  999, 0, 0 => 999
}

test "the largest amounts and weights don't overflow" {
  most = Int.max_value()
  expect divide(most, [most, most]) == [most / 2 + 1, most / 2]
  expect scale(most, most - 1, most) == most - 1
}
