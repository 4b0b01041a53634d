// Checks the README's advice on opening credit, for a pool's first users and for latecomers.

import fairshares { Pool, Units, max_credit }
import ../demo/latecomers { add_latecomers }
import ./helpers { pool_of, round, units }

test "if the lender keeps all the credit or leaves with it, it takes an allowance to borrow" {
  var pool = pool_of(9, [(3, 5), (3, 5), (3, 5)])
  for _ in 0..10 { _ = round(edit pool, [9, 9]) }
  expect round(edit pool, [9])[0].units == 3
  expect pool.remove_user("cat").credit == 15

  pool.set_capacity(6)
  for _ in 0..10 { expect round(edit pool, [9])[0].units == 3 }

  pool.set_capacity(7)
  expect round(edit pool, [9])[0].units == 4
}

test "if users open at the limit on credit, the first wins every round" {
  (credit, anns_units) = each((max_credit, 1000), (1_000_000, 500))
  var pool = pool_of(1, [(0, credit), (0, credit)])
  for _ in 0..1000 { _ = round(edit pool, [1, 1]) }
  expect pool.accounts.map((_, account) => account.totals.units) == [anns_units, 1000 - anns_units]
}

test "a batch opens with the lowest balance, or with the usual credit in an empty pool" {
  var pool = Pool.new(10)
  add_latecomers(edit pool, ["ann"], guarantee: 2)
  pool.add_user("bob", guarantee: 2, credit: 3)
  add_latecomers(edit pool, ["cat", "dan"], guarantee: 2)
  expect pool.accounts.map((_, account) => account.credit) == [10, 3, 3, 3]
}

// A hundred users have each asked for one of ten units, for 1,000 rounds.
fn crowded_pool(gives_leftovers: Bool) -> Pool {
  var pool = Pool.new(10)
  pool.set_gives_leftovers(gives_leftovers)
  for user in 0..100 { pool.add_user("user {user}", guarantee: 0, credit: 10) }
  for _ in 0..1000 { _ = round(edit pool, List<Units>.filled(100, 1)) }
  pool
}

test "once balances have grown, a latecomer who opens as the others did waits 9,010 rounds" {
  var pool = crowded_pool(gives_leftovers: true)
  pool.add_user("late", guarantee: 0, credit: 10)
  one_each = List<Units>.filled(101, 1)
  for _ in 0..9010 { expect round(edit pool, one_each)[100].units == 0 }
  expect round(edit pool, one_each)[100].units == 1
}

test "one who opens with the lowest balance waits 10 rounds" {
  var pool = crowded_pool(gives_leftovers: true)
  add_latecomers(edit pool, ["late"], guarantee: 0)
  expect pool.accounts["late"].credit == 910
  one_each = List<Units>.filled(101, 1)
  for _ in 0..10 { expect round(edit pool, one_each)[100].units == 0 }
  expect round(edit pool, one_each)[100].units == 1
}

// Ann and Bob have asked for everything for 1,000 rounds, and Cat for nothing.
fn pool_with_an_idle_user(gives_leftovers: Bool) -> Pool {
  var pool = pool_of(12, [(2, 10), (2, 10), (2, 10)])
  pool.set_gives_leftovers(gives_leftovers)
  for _ in 0..1000 { _ = round(edit pool, [12, 12]) }
  pool
}

test "an idle user raises the average credit, which puts a latecomer ahead of the busy users" {
  var pool = pool_with_an_idle_user(gives_leftovers: each(false, true))
  expect pool.accounts["ann"].credit == 0 and pool.average_credit() == 1336

  pool.add_user("late", guarantee: 2, credit: 1336)
  for _ in 0..222 {
    expect units(round(edit pool, [12, 12, 0, 12])) == [2, 2, 0, 8]
  }

  expect units(round(edit pool, [12, 12, 0, 12]))[0] > 2
}

test "a latecomer who opens with the lowest balance shares equally with the busy users" {
  var pool = pool_with_an_idle_user(gives_leftovers: true)
  add_latecomers(edit pool, ["late"], guarantee: 2)
  expect pool.accounts["late"].credit == 0
  for _ in 0..10 {
    expect units(round(edit pool, [12, 12, 0, 12])) == [4, 4, 0, 4]
  }
}
