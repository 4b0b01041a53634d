// Worked examples of ceilings.

import fairshares { Account, Memory, Share, Units }
import ./helpers { nothing, pool_of, round, units }

test "a ceiling leaves the rest to a poorer user, until it's raised or taken away" {
  var pool = pool_of(12, [(4, 20), (4, 5), (4, 0)])
  pool.set_ceiling("ann", 5)
  expect pool.accounts.map((_, account) => account.ceiling) == [5, none, none]
  expect round(edit pool, [12, 12, 0]) == [
    Share { ..nothing, units: 5, afresh: 5, spent: 1, credit: 19 },
    Share { ..nothing, units: 7, afresh: 7, spent: 3, credit: 2 },
    Share { ..nothing, earned: 4, credit: 4 },
  ]

  pool.set_ceiling("ann", 7)
  expect round(edit pool, [12, 12, 0]) == [
    Share { ..nothing, units: 7, afresh: 6, spent: 3, credit: 16 },
    Share { ..nothing, units: 5, afresh: 6, spent: 1, credit: 1 },
    Share { ..nothing, earned: 4, credit: 8 },
  ]

  pool.set_ceiling("ann", none)
  expect round(edit pool, [12, 12, 0]) == [
    Share { ..nothing, units: 8, afresh: 6, spent: 4, credit: 12 },
    Share { ..nothing, units: 4, afresh: 6, credit: 1 },
    Share { ..nothing, earned: 4, credit: 12 },
  ]
}

test "leftovers stay idle if the only user who asked for them is at their ceiling" {
  var pool = pool_of(10, [(2, 10), (2, 0)])
  pool.set_gives_leftovers(true)
  pool.set_ceiling("ann", 6)
  expect round(edit pool, [10, 1]) == [
    Share { ..nothing, units: 6, afresh: 6, allowance: 3, spent: 4, credit: 9 },
    Share { ..nothing, units: 1, afresh: 1, allowance: 3, earned: 1, credit: 4 },
  ]
}

test "free units count toward a ceiling" {
  var pool = pool_of(12, [(2, 0), (2, 0), (8, 0)])
  pool.set_gives_leftovers(true)
  pool.set_ceiling("ann", 3)
  expect round(edit pool, [9, 9, 0]) == [
    Share { ..nothing, units: 3, afresh: 3, free: 1 },
    Share { ..nothing, units: 9, afresh: 9, free: 7 },
    nothing,
  ]
}

fn round_with_both_settings(bobs_ceiling: Units?) -> List<Share> {
  var pool = pool_of(10, [(2, 0), (2, 6), (2, 30)])
  pool.set_memory(3)
  pool.set_gives_leftovers(true)
  pool.set_ceiling("bob", bobs_ceiling)
  round(edit pool, [8, 8, 0])
}

test "a ceiling holds with both settings on" {
  expect round_with_both_settings(4) == [
    Share { ..nothing, units: 6, afresh: 6, fading: 4, allowance: 2, spent: 4, credit: 2 },
    Share { ..nothing, units: 4, afresh: 4, fading: 2, allowance: 2, spent: 2, credit: 8 },
    Share { ..nothing, fading: -6, allowance: 2, earned: 2, credit: 28 },
  ]
}

test "a ceiling that the demand doesn't exceed is as good as none" {
  expect round_with_both_settings(each(none, 8, Int.max_value())) == [
    Share { ..nothing, units: 3, afresh: 5, fading: 4, allowance: 2, spent: 1, credit: 5 },
    Share { ..nothing, units: 7, afresh: 5, fading: 2, allowance: 2, spent: 5, credit: 5 },
    Share { ..nothing, fading: -6, allowance: 2, earned: 2, credit: 28 },
  ]
}

test "a user with a ceiling of zero gets nothing, but still fades and gets the allowance" {
  var pool = pool_of(6, [(0, 10), (0, 0)])
  pool.set_memory(2)
  pool.set_ceiling("ann", 0)
  expect round(edit pool, [6, 6]) == [
    Share { ..nothing, fading: -2, allowance: 3, credit: 11 },
    Share { ..nothing, units: 5, afresh: 6, fading: 2, allowance: 3, spent: 5 },
  ]
}

test "an unknown user's ceiling can't be set or taken away" {
  var pool = pool_of(10, [(2, 10)])
  pool.set_ceiling("ann", 6)
  before = copy pool.accounts
  expect pool.set_ceiling("zed", each(none, 3)) fails :unknown_user("zed")
  expect pool.accounts == before
}

test "a ceiling leaves with its user, who comes back with none" {
  var pool = pool_of(10, [(2, 10)])
  pool.set_ceiling("ann", 6)
  expect pool.remove_user("ann").ceiling == 6
  pool.add_user("ann", 2, 10)
  expect pool.accounts["ann"].ceiling is none
}

test "changing a ceiling changes nobody's credit or totals" {
  var pool = pool_of(10, [(2, 10), (2, 0)])
  pool.set_ceiling("ann", 6)
  _ = round(edit pool, [10, 1])
  before = copy pool.accounts
  ceiling: Units? = each(none, 0, 7)
  pool.set_ceiling("ann", ceiling)
  expect pool.accounts.values() == [Account { ..before["ann"], ceiling }, before["bob"]]
}

test "a ceiling below the guarantee holds a user to their guarantee" {
  var pool = pool_of(8, [(4, 20), (4, 0)])
  pool.set_gives_leftovers(each(false, true))
  pool.set_ceiling("ann", each(0, 1))
  expect round(edit pool, [9, 0])[0] == Share { ..nothing, units: 4, afresh: 4, credit: 20 }
  expect round(edit pool, [3, 0])[0] == Share { ..nothing, units: 3, afresh: 3, credit: 20 }
}

test "a ceiling outlasts a guarantee that's raised above it for a while" {
  var pool = pool_of(8, [(0, 20)])
  ceiling = each(0, 3)
  pool.set_ceiling("ann", ceiling)
  pool.set_guarantee("ann", 5)
  expect round(edit pool, [9])[0].units == 5 and pool.accounts["ann"].ceiling == ceiling

  pool.set_guarantee("ann", 0)
  expect round(edit pool, [9])[0].units == ceiling
}

test "a ceiling leaves the other user more from the start, but the lead lasts longer" {
  (ceiling, anns_units, rounds) = each((Units.of(6), 4, 182), (none, 2, 93))
  var pool = pool_of(10, [(2, 0), (2, 0)])
  pool.set_memory(100)
  pool.set_gives_leftovers(true)
  for _ in 0..365 { _ = round(edit pool, [10]) }

  pool.set_ceiling("bob", ceiling)
  for _ in 0..rounds {
    expect units(round(edit pool, [10, 10])) == [anns_units, 10 - anns_units]
  }

  expect round(edit pool, [10, 10])[0].units > anns_units
}

test "a ceiling builds a lead, which a memory limits" {
  (memory, lead) = each((Memory.of(30), 120), (none, 730))
  var pool = pool_of(10, [(2, 0), (2, 0)])
  pool.set_memory(memory)
  pool.set_gives_leftovers(each(false, true))
  pool.set_ceiling("bob", 3)
  for _ in 0..365 { _ = round(edit pool, [10, 10]) }
  expect pool.accounts["bob"].credit - pool.accounts["ann"].credit == lead
}

test "what a ceiling frees stays idle though another user wants it, unless it's given away" {
  (gives_leftovers, anns_units) = each((false, 5), (true, 8))
  var pool = pool_of(10, [(2, 0), (2, 0)])
  pool.set_gives_leftovers(gives_leftovers)
  pool.set_ceiling("bob", 2)
  for _ in 0..10 { expect units(round(edit pool, [10, 10])) == [anns_units, 2] }
}
