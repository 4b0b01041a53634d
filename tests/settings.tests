// How the two settings work together. Each by itself is in leftovers.tests or ../fading.tests.

import fairshares { Settings, Share, Totals }
import ./helpers { divide_both_ways, nothing, pool_of, round }

test "credit fades before the allowance, and nothing is free while it can be paid for" {
  settings = Settings { memory: 3, gives_leftovers: true }
  expect divide_both_ways(10, settings, [(2, 0, 8), (2, 6, 8), (2, 30, 0)]) == [
    Share { units: 3, afresh: 5, fading: 4, allowance: 2, earned: 0, spent: 1, credit: 5 },
    Share { units: 7, afresh: 5, fading: 2, allowance: 2, earned: 0, spent: 5, credit: 5 },
    Share { units: 0, afresh: 0, fading: -6, allowance: 2, earned: 2, spent: 0, credit: 28 },
  ]
}

test "the totals carry on while the settings change between rounds" {
  var pool = pool_of(10, [(5, 0), (5, 40)])
  ann = Share { ..nothing, units: 7, afresh: 10, fading: 2, spent: 2 }
  bob = Share { ..nothing, fading: -2, earned: 2, credit: 40 }

  pool.set_memory(10)
  expect round(edit pool, [10, 0]) == [ann, bob]

  pool.set_gives_leftovers(true)
  expect round(edit pool, [10, 0]) == [Share { ..ann, units: 10, free: 3 }, bob]

  pool.set_memory(none)
  pool.set_gives_leftovers(false)
  expect round(edit pool, [10, 0])
    == [Share { ..nothing, units: 5, afresh: 10 }, Share { ..nothing, credit: 40 }]
  expect pool.accounts["ann"].totals
    == Totals { units: 22, afresh: 30, free: 3, fading: 4, spent: 4 }
  expect pool.accounts["bob"].totals == Totals { fading: -4, earned: 4 }
}

test "with both settings on, a round with no users gives no shares" {
  expect divide_both_ways(10, Settings { memory: 3, gives_leftovers: true }, []) == []
}

test "both settings start off, and changing one leaves the other and the accounts alone" {
  var pool = pool_of(10, [(2, 0), (2, 40)])
  before = copy pool.accounts
  expect pool.settings == Settings { memory: none, gives_leftovers: false }

  pool.set_memory(1)
  pool.set_gives_leftovers(true)
  expect pool.settings == Settings { memory: 1, gives_leftovers: true }

  pool.set_memory(Int.max_value())
  expect pool.settings == Settings { memory: Int.max_value(), gives_leftovers: true }
  expect pool.accounts == before
}

test "a memory alone leaves capacity idle for good, and giving leftovers away doesn't" {
  var pool = pool_of(10, [(5, 90), (5, 0)])
  pool.set_memory(100)
  for _ in 0..18 { expect round(edit pool, [10])[0].units == 10 }
  for _ in 0..1000 { expect round(edit pool, [10])[0].units == 5 }

  pool.set_gives_leftovers(true)
  expect round(edit pool, [10])[0].units == 10
}
