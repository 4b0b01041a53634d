// Worked examples of the settings, through a pool and through `divide`.

import fairshares { Pool, Settings, Share, Totals, Units, max_credit }
import ./helpers { divide_both_ways, nothing, pool_of, round }

test "leftovers are split equally, up to each demand, and earn the lender nothing" {
  settings = Settings { gives_leftovers: true }
  expect divide_both_ways(12, settings, [(2, 0, 3), (2, 0, 9), (2, 2, 9), (6, 7, 0)]) == [
    Share { units: 3, afresh: 3, free: 1, allowance: 0, earned: 0, spent: 0, credit: 0 },
    Share { units: 4, afresh: 5, free: 2, allowance: 0, earned: 0, spent: 0, credit: 0 },
    Share { units: 5, afresh: 4, free: 1, allowance: 0, earned: 0, spent: 2, credit: 0 },
    Share { units: 0, afresh: 0, free: 0, allowance: 0, earned: 2, spent: 0, credit: 9 },
  ]
}

test "one busy user among nine dormant ones gets everything, while leftovers are given away" {
  var pool = Pool.new(100)
  for user in 0..10 { pool.add_user("user {user}", guarantee: 2, credit: 0) }
  demands = Map<Text, Units>.of_pairs([("user 9", 100)])
  expect pool.run_round(demands)["user 9"].units == 10

  pool.set_gives_leftovers(true)
  for _ in 0..3 { expect pool.run_round(demands)["user 9"].units == 100 }

  pool.set_gives_leftovers(false)
  expect pool.run_round(demands)["user 9"].units == 10
  expect pool.accounts["user 9"].totals
    == Totals { units: 320, afresh: 500, free: 270, allowance: 40, spent: 40 }
}

test "the largest capacity can all be given away" {
  most = Int.max_value()
  settings = Settings { gives_leftovers: true }
  shares = divide_both_ways(most, settings, [(most, 0, 0), (0, 0, most), (0, 0, most)])
  expect shares.map(share => Int(share.free)) == [0, most / 2 + 1, most / 2]
}

test "credit fades even if nobody asks for anything, until the memory is turned off" {
  var pool = pool_of(9, [(3, 0), (3, 25), (3, 80)])
  pool.set_memory(10)
  expect round(edit pool, []) == [
    Share { ..nothing, fading: 3, credit: 3 },
    Share { ..nothing, fading: 1, credit: 26 },
    Share { ..nothing, fading: -4, credit: 76 },
  ]

  pool.set_memory(none)
  expect round(edit pool, []) == [3, 26, 76].map(credit => Share { ..nothing, credit })
  expect pool.accounts.map((_, account) => account.totals)
    == [3, 1, -4].map(fading => Totals { fading })
}

test "a memory of one levels the balances, and whoever wins the odd credit borrows first" {
  expect divide_both_ways(3, Settings { memory: 1 }, [(1, 0, 2), (1, 5, 2), (1, 5, 0)]) == [
    Share { ..nothing, units: 1, afresh: 2, fading: 3, credit: 3 },
    Share { ..nothing, units: 2, afresh: 1, fading: -1, spent: 1, credit: 3 },
    Share { ..nothing, fading: -2, earned: 1, credit: 4 },
  ]
}

test "lenders are paid in the order of their faded balances" {
  shares = divide_both_ways(4, Settings { memory: 1 }, [(2, 9, 0), (2, 0, 0), (0, 0, 1)])
  expect shares.map(share => Int(share.earned)) == [1, 0, 0]
}

test "credit fades before the allowance, and nothing is free while it can be paid for" {
  settings = Settings { memory: 3, gives_leftovers: true }
  expect divide_both_ways(10, settings, [(2, 0, 8), (2, 6, 8), (2, 30, 0)]) == [
    Share { units: 3, afresh: 5, fading: 4, allowance: 2, earned: 0, spent: 1, credit: 5 },
    Share { units: 7, afresh: 5, fading: 2, allowance: 2, earned: 0, spent: 5, credit: 5 },
    Share { units: 0, afresh: 0, fading: -6, allowance: 2, earned: 2, spent: 0, credit: 28 },
  ]
}

test "the totals carry on while the settings change between rounds" {
  var pool = pool_of(10, [(5, 0), (5, 40)])
  ann = Share { ..nothing, units: 7, afresh: 10, fading: 2, spent: 2 }
  bob = Share { ..nothing, fading: -2, earned: 2, credit: 40 }

  pool.set_memory(10)
  expect round(edit pool, [10, 0]) == [ann, bob]

  pool.set_gives_leftovers(true)
  expect round(edit pool, [10, 0]) == [Share { ..ann, units: 10, free: 3 }, bob]

  pool.set_memory(none)
  pool.set_gives_leftovers(false)
  expect round(edit pool, [10, 0])
    == [Share { ..nothing, units: 5, afresh: 10 }, Share { ..nothing, credit: 40 }]
  expect pool.accounts["ann"].totals
    == Totals { units: 22, afresh: 30, free: 3, fading: 4, spent: 4 }
  expect pool.accounts["bob"].totals == Totals { fading: -4, earned: 4 }
}

test "fading is exact at the limit on credit, and the allowance can still be forfeited" {
  quarter: i128 = 2_500_000_000_000_000_000_000_000_000
  ann = Share { ..nothing, allowance: 3 }
  bob = Share { ..ann, units: 2, afresh: 2 }
  expect divide_both_ways(10, Settings { memory: 2 }, [(2, max_credit, 0), (2, 0, 2)]) == [
    Share { ..ann, fading: -quarter, credit: 3 * quarter + 3 },
    Share { ..bob, fading: quarter, credit: quarter + 3 },
  ]

  expect divide_both_ways(10, Settings { memory: 2 }, [(2, max_credit, 0), (2, max_credit, 2)]) == [
    Share { ..ann, forfeited: 3, credit: max_credit },
    Share { ..bob, forfeited: 3, credit: max_credit },
  ]
}

test "with both settings on, a round with no users gives no shares" {
  expect divide_both_ways(10, Settings { memory: 3, gives_leftovers: true }, []) == []
}

test "both settings start off, and changing one leaves the other and the accounts alone" {
  var pool = pool_of(10, [(2, 0), (2, 40)])
  before = copy pool.accounts
  expect pool.settings == Settings { memory: none, gives_leftovers: false }

  pool.set_memory(1)
  pool.set_gives_leftovers(true)
  expect pool.settings == Settings { memory: 1, gives_leftovers: true }

  pool.set_memory(Int.max_value())
  expect pool.settings == Settings { memory: Int.max_value(), gives_leftovers: true }
  expect pool.accounts == before
}
