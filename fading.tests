// Worked examples of fading: first of `fade` alone, then in a round, and then over many rounds.

import ./amounts { max_credit }
import ./fairshares { Pool, Settings, Share, Totals }
import ./tests/helpers { divide_both_ways, nothing, pool_of, round }

expect fade([7], 2) == [7]
expect fade([0, 25, 80], 10) == [3, 26, 76]

test "a balance that's smaller than the memory gives up nothing" {
  expect fade([0, 9, 9], 10) == [0, 9, 9]
}

test "the odd credits go one each to the richest, and then to the earliest" {
  expect fade([0, 5, 5], 1) == [3, 4, 3]
  expect fade([0, 1, 1, 20], 1) == [5, 6, 5, 6]
}

test "the odd credit goes by the balances before fading, even if giving makes them level" {
  expect fade([9, 10], 10) == [9, 10]
}

test "the largest credits and the longest memory are exact" {
  expect fade([max_credit - 1, max_credit, max_credit], 1)
    == [max_credit - 1, max_credit, max_credit]
  expect fade([0, 0, max_credit], 1) == [max_credit / 3, max_credit / 3, max_credit / 3 + 1]
  expect fade([max_credit, 0], Int.max_value()) == [max_credit - 542_101_086, 542_101_086]
}

test "credit fades even if nobody asks for anything, until the memory is turned off" {
  var pool = pool_of(9, [(3, 0), (3, 25), (3, 80)])
  pool.set_memory(10)
  expect round(edit pool, []) == [
    Share { ..nothing, fading: 3, credit: 3 },
    Share { ..nothing, fading: 1, credit: 26 },
    Share { ..nothing, fading: -4, credit: 76 },
  ]

  pool.set_memory(none)
  expect round(edit pool, []) == [3, 26, 76].map(credit => Share { ..nothing, credit })
  expect pool.accounts.map((_, account) => account.totals)
    == [3, 1, -4].map(fading => Totals { fading })
}

test "a memory of one levels the balances, and whoever wins the odd credit borrows first" {
  expect divide_both_ways(3, Settings { memory: 1 }, [(1, 0, 2), (1, 5, 2), (1, 5, 0)]) == [
    Share { ..nothing, units: 1, afresh: 2, fading: 3, credit: 3 },
    Share { ..nothing, units: 2, afresh: 1, fading: -1, spent: 1, credit: 3 },
    Share { ..nothing, fading: -2, earned: 1, credit: 4 },
  ]
}

test "lenders are paid in the order of their faded balances" {
  shares = divide_both_ways(4, Settings { memory: 1 }, [(2, 9, 0), (2, 0, 0), (0, 0, 1)])
  expect shares.map(share => Int(share.earned)) == [1, 0, 0]
}

test "fading is exact at the limit on credit, and the allowance can still be forfeited" {
  quarter: i128 = 2_500_000_000_000_000_000_000_000_000
  ann = Share { ..nothing, allowance: 3 }
  bob = Share { ..ann, units: 2, afresh: 2 }
  expect divide_both_ways(10, Settings { memory: 2 }, [(2, max_credit, 0), (2, 0, 2)]) == [
    Share { ..ann, fading: -quarter, credit: 3 * quarter + 3 },
    Share { ..bob, fading: quarter, credit: quarter + 3 },
  ]

  expect divide_both_ways(10, Settings { memory: 2 }, [(2, max_credit, 0), (2, max_credit, 2)]) == [
    Share { ..ann, forfeited: 3, credit: max_credit },
    Share { ..bob, forfeited: 3, credit: max_credit },
  ]
}

test "with small balances, all that's given up can go straight back to the richest" {
  var pool = Pool.new(0)
  pool.set_memory(10)
  pool.add_user("poor", guarantee: 0, credit: 0)
  for user in 0..9 { pool.add_user("user {user}", guarantee: 0, credit: 19) }
  expect round(edit pool, []).all(share => share.fading == 0)
}

test "a large lead halves in about 0.7 times the memory" {
  var pool = pool_of(0, [(0, 1_000_000), (0, 0)])
  pool.set_memory(100)
  var rounds = 0
  while pool.accounts["ann"].credit - pool.accounts["bob"].credit > 500_000 {
    _ = round(edit pool, [])
    rounds += 1
  }

  expect rounds == 69
}

test "an absent user's lead over the average levels off at the memory times their gain in a round" {
  var pool = pool_of(10, [(2, 0), (2, 0)])
  pool.set_memory(30)
  for _ in 0..each(1000, 3000) { _ = round(edit pool, [10]) }

  bob = round(edit pool, [10])[1]
  expect pool.average_credit() == bob.credit - 30 * (bob.allowance + bob.earned)
}

test "a gap of less than twice the memory may never close, however large the balances" {
  (memory, gap) = each((100, 199), (10, 19))
  var pool = pool_of(0, [(0, 1_000_000), (0, 1_000_199)])
  pool.set_memory(memory)
  for _ in 0..1000 { _ = round(edit pool, []) }
  expect pool.accounts["bob"].credit - pool.accounts["ann"].credit == gap
}

test "a short memory makes a busy pool idle, by fading credit to those who want nothing" {
  (memory, units) = each((Memory.of(1), 60), (none, 100))
  var pool = pool_of(100, [(50, 50), (50, 50)])
  pool.set_memory(memory)
  for user in 0..8 { pool.add_user("user {user}", guarantee: 0, credit: 0) }
  for _ in 0..10 {
    for name in ["ann", "bob"] {
      expect pool.run_round(Map.of_pairs([(name, 100)]))[name].units == units
    }
  }
}
