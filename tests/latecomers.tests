// Checks the README's advice on a latecomer's opening credit.

import fairshares { Pool, Units }

// This is the README's example.
fn add_latecomers(edit pool: Pool, names: [Str], guarantee: Units) {
  lowest = pool.accounts.map((_, account) => account.credit).min() else 10
  for name in names { pool.add_user(name, guarantee, credit: lowest) }
}

test "a batch opens with the lowest balance, or with the usual credit in an empty pool" {
  var pool = Pool.new(10)
  add_latecomers(edit pool, ["ann"], guarantee: 2)
  pool.add_user("bob", guarantee: 2, credit: 3)
  add_latecomers(edit pool, ["cat", "dan"], guarantee: 2)
  expect pool.accounts.map((_, account) => account.credit) == [10, 3, 3, 3]
}

// Everyone but the user named "idle" asks for this much. Returns each user's units.
fn round(edit pool: Pool, demand: Units) -> List<Int> {
  busy = pool.accounts.keys().filter(name => name != "idle")
  pool.run_round(Map.of(busy, name => (name, demand))).map((_, share) => Int(share.units))
}

fn crowded_pool() -> Pool {
  var pool = Pool.new(10)
  pool.set_gives_leftovers(true)
  for user in 0..100 { pool.add_user("user {user}", guarantee: 0, credit: 10) }
  for _ in 0..1000 { _ = round(edit pool, 1) }
  pool
}

test "once balances have grown, a latecomer who opens as the others did waits 9,010 rounds" {
  var pool = crowded_pool()
  pool.add_user("late", guarantee: 0, credit: 10)
  for _ in 0..9010 { expect round(edit pool, 1).last() == 0 }
  expect round(edit pool, 1).last() == 1
}

test "one who opens with the lowest balance waits 10 rounds" {
  var pool = crowded_pool()
  add_latecomers(edit pool, ["late"], guarantee: 0)
  expect pool.accounts["late"].credit == 910
  for _ in 0..10 { expect round(edit pool, 1).last() == 0 }
  expect round(edit pool, 1).last() == 1
}

fn pool_with_an_idle_user(gives_leftovers: Bool) -> Pool {
  var pool = Pool.new(12)
  pool.set_gives_leftovers(gives_leftovers)
  for name in ["ann", "bob", "idle"] { pool.add_user(name, guarantee: 2, credit: 10) }
  for _ in 0..1000 { _ = round(edit pool, 12) }
  pool
}

test "an idle user raises the average credit, which puts a latecomer ahead of the busy users" {
  var pool = pool_with_an_idle_user(gives_leftovers: each(false, true))
  expect pool.accounts["ann"].credit == 0 and pool.average_credit() == 1336

  pool.add_user("late", guarantee: 2, credit: 1336)
  for _ in 0..222 { expect round(edit pool, 12) == [2, 2, 0, 8] }
  expect round(edit pool, 12)[0] > 2
}

test "a latecomer who opens with the lowest balance shares equally with the busy users" {
  var pool = pool_with_an_idle_user(gives_leftovers: true)
  add_latecomers(edit pool, ["late"], guarantee: 2)
  expect pool.accounts["late"].credit == 0
  for _ in 0..10 { expect round(edit pool, 12) == [4, 4, 0, 4] }
}
