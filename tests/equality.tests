// When two pools are equal.

import fairshares { Pool }
import ./helpers { pool_of, round }

test "pools aren't equal if their users are in different orders" {
  var reversed = Pool.new(1)
  for name in ["bob", "ann"] { reversed.add_user(name, guarantee: 0, credit: 5) }
  expect pool_of(1, [(0, 5), (0, 5)]) != reversed
}

test "pools made by the same calls are equal, until one of them is changed" {
  var pool = pool_of(1, [(0, 5), (0, 5)])
  expect pool == pool_of(1, [(0, 5), (0, 5)])

  match each(0..6) {
    0 => pool.set_capacity(2)
    1 => pool.set_memory(100)
    2 => pool.set_gives_leftovers(true)
    3 => pool.set_ceiling("bob", 1)
    4 => pool.set_guarantee("bob", 1)
    else => _ = pool.run_round(Map())
  }

  expect pool != pool_of(1, [(0, 5), (0, 5)])
}

test "a user who was removed or refused leaves no trace" {
  var pool = pool_of(6, [(2, 5), (2, 5), (2, 5)]), without_bob = Pool.new(6)
  for name in ["ann", "cat"] { without_bob.add_user(name, guarantee: 2, credit: 5) }
  _ = pool.remove_user("bob")
  expect pool == without_bob

  expect pool.add_user("dan", guarantee: 3, credit: 0) fails :overcommitted
  expect pool == without_bob
}

test "a copy has its own totals, and is equal again once it has run the same round" {
  var original = pool_of(2, [(2, 5)])
  var copied = copy original
  _ = round(edit original, [1])
  expect original.accounts["ann"].credit == 5 and original.accounts["ann"].totals.units == 1
  expect copied.accounts["ann"].credit == 5 and copied.accounts["ann"].totals.units == 0
  expect original != copied

  _ = round(edit copied, [1])
  expect original == copied
}
