// The ranges of the number types, as a caller who checks a number from outside sees them.

import fairshares { Credit, Memory, TotalUnits, Units }

test "Units.of and Credit.of turn away just the numbers that are out of range" {
  expect Units.of(-1) is none and Units.of(0) == 0
  expect Units.of(Int.max_value()) == Int.max_value()

  limit: i128 = 10_000_000_000_000_000_000_000_000_000
  expect Credit.of(-1) is none and Credit.of(0) == 0
  expect Credit.of(limit) == limit and Credit.of(limit + 1) is none
}

test "TotalUnits.of turns away only a negative count" {
  expect TotalUnits.of(-1) is none and TotalUnits.of(0) == 0
  expect TotalUnits.of(i128.max_value()) == i128.max_value()
}

test "Memory.of turns away zero or less" {
  expect Memory.of(-1) is none and Memory.of(0) is none
  expect Memory.of(1) == 1 and Memory.of(Int.max_value()) == Int.max_value()
}
