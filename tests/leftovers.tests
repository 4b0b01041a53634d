// Worked examples of giving leftovers away, and of who gets the units that can't be split equally.

import fairshares { Credit, Pool, Settings, Share, Totals, Units }
import ./helpers { divide_both_ways, nothing, pool_of, round, units }

fn all_free(units: Units, afresh: Units) -> Share {
  Share { ..nothing, units, free: units, afresh }
}

test "leftovers are split equally, up to each demand, and earn the lender nothing" {
  settings = Settings { gives_leftovers: true }
  expect divide_both_ways(12, settings, [(2, 0, 3), (2, 0, 9), (2, 2, 9), (6, 7, 0)]) == [
    Share { units: 3, afresh: 3, free: 1, allowance: 0, earned: 0, spent: 0, credit: 0 },
    Share { units: 4, afresh: 5, free: 2, allowance: 0, earned: 0, spent: 0, credit: 0 },
    Share { units: 5, afresh: 4, free: 1, allowance: 0, earned: 0, spent: 2, credit: 0 },
    Share { units: 0, afresh: 0, free: 0, allowance: 0, earned: 2, spent: 0, credit: 9 },
  ]
}

test "one busy user among nine dormant ones gets everything, while leftovers are given away" {
  var pool = Pool.new(100)
  for user in 0..10 { pool.add_user("user {user}", guarantee: 2, credit: 0) }
  demands = Map<Text, Units>.of_pairs([("user 9", 100)])
  expect pool.run_round(demands)["user 9"].units == 10

  pool.set_gives_leftovers(true)
  for _ in 0..3 { expect pool.run_round(demands)["user 9"].units == 100 }

  pool.set_gives_leftovers(false)
  expect pool.run_round(demands)["user 9"].units == 10
  expect pool.accounts["user 9"].totals
    == Totals { units: 320, afresh: 500, free: 270, allowance: 40, spent: 40 }
}

test "the largest capacity can all be given away" {
  most = Int.max_value()
  settings = Settings { gives_leftovers: true }
  shares = divide_both_ways(most, settings, [(most, 0, 0), (0, 0, most), (0, 0, most)])
  expect shares.map(share => Int(share.free)) == [0, most / 2 + 1, most / 2]
}

test "two users take turns at one free unit, though afresh it's always the first's" {
  var pool = pool_of(1, [(0, 0), (0, 0), (1, 0)])
  pool.set_gives_leftovers(true)
  pool.set_memory(each(none, 100))
  for _ in 0..500 {
    expect round(edit pool, [1, 1]) == [all_free(1, afresh: 1), nothing, nothing]
    expect round(edit pool, [1, 1]) == [all_free(0, afresh: 1), all_free(1, afresh: 0), nothing]
  }

  expect pool.accounts.map((_, account) => account.totals.units) == [500, 500, 0]
  expect pool.accounts.map((_, account) => account.totals.free) == [500, 500, 0]
}

test "six users who have run out of credit share two free units evenly" {
  var pool = pool_of(8, List<(Units, Credit)>.filled(8, (1, 5)))
  pool.set_gives_leftovers(true)
  for _ in 0..1000 { _ = round(edit pool, [2, 2, 2, 2, 2, 2]) }
  expect pool.accounts.map((_, account) => account.totals.units)
    == [1334, 1334, 1333, 1333, 1333, 1333, 0, 0]
}

test "earlier free units decide only the odd ones, and never lift a ceiling" {
  var pool = pool_of(5, [(0, 0), (0, 0), (0, 0), (5, 0)])
  pool.set_gives_leftovers(true)
  expect round(edit pool, [9]) == [all_free(5, afresh: 5), nothing, nothing, nothing]
  expect round(edit pool, [0, 2]) == [nothing, all_free(2, afresh: 2), nothing, nothing]
  expect round(edit pool, [9, 9, 9, 0])
    == [all_free(1, afresh: 2), all_free(2, afresh: 2), all_free(2, afresh: 1), nothing]

  pool.set_ceiling("cat", 1)
  pool.set_guarantee("dan", 4)
  pool.set_capacity(4)
  expect round(edit pool, [9, 9, 9, 0])
    == [all_free(1, afresh: 2), all_free(2, afresh: 1), all_free(1, afresh: 1), nothing]
}

test "paid units don't count as free, and the counts are kept while leftovers are off" {
  var pool = pool_of(3, [(0, 3), (0, 0), (3, 0)])
  pool.set_gives_leftovers(true)
  expect round(edit pool, [3, 0, 0])[0] == Share { ..nothing, units: 3, afresh: 3, spent: 3 }

  shares = round(edit pool, [9, 9, 0])
  expect units(shares) == [2, 1, 0] and shares.all(share => share.free == share.units)

  pool.set_gives_leftovers(false)
  expect units(round(edit pool, [9, 9, 0])) == [0, 0, 0]

  pool.set_gives_leftovers(true)
  expect units(round(edit pool, [9, 9, 0])) == [1, 2, 0]
}

test "a user who comes back counts from zero, and wins the odd unit until they've caught up" {
  var pool = pool_of(1, [(1, 0), (0, 0), (0, 0)])
  pool.set_gives_leftovers(true)
  for _ in 0..20 { _ = round(edit pool, [0, 1, 1]) }
  expect pool.remove_user("cat").totals.free == 10

  pool.add_user("cat", 0, 0)
  for _ in 0..10 { expect round(edit pool, [0, 1, 1])[2].free == 1 }
  expect round(edit pool, [0, 1, 1])[1].free == 1
}

test "users still take turns once their free units are past the largest Int" {
  most = Int.max_value()
  var pool = pool_of(most, [(0, 0), (0, 0), (most, 0)])
  pool.set_gives_leftovers(true)
  for turn in 0..8 {
    expect round(edit pool, [most, most])[turn % 2].free == most / 2 + 1
  }
}
