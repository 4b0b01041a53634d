import ./amounts { max_credit }

expect fade([7], 2) == [7]
expect fade([0, 25, 80], 10) == [3, 26, 76]

test "a balance that's smaller than the memory gives up nothing" {
  expect fade([0, 9, 9], 10) == [0, 9, 9]
}

test "the odd credits go one each to the richest, and then to the earliest" {
  expect fade([0, 5, 5], 1) == [3, 4, 3]
  expect fade([0, 1, 1, 20], 1) == [5, 6, 5, 6]
}

test "the odd credit goes by the balances before fading, even if giving makes them level" {
  expect fade([9, 10], 10) == [9, 10]
}

test "the largest credits and the longest memory are exact" {
  expect fade([max_credit - 1, max_credit, max_credit], 1)
    == [max_credit - 1, max_credit, max_credit]
  expect fade([0, 0, max_credit], 1) == [max_credit / 3, max_credit / 3, max_credit / 3 + 1]
  expect fade([max_credit, 0], Int.max_value()) == [max_credit - 542_101_086, 542_101_086]
}
