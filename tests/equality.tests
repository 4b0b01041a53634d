// When two pools are equal.

import fairshares { Pool }

fn pool_of(names: [Str]) -> Pool {
  var pool = Pool.new(1)
  for name in names { pool.add_user(name, guarantee: 0, credit: 5) }
  pool
}

test "pools aren't equal if their users are in different orders" {
  expect pool_of(["ann", "bob"]) != pool_of(["bob", "ann"])
}

test "pools made by the same calls are equal, until one of them is changed" {
  var pool = pool_of(["ann", "bob"])
  expect pool == pool_of(["ann", "bob"])

  match each(0..6) {
    0 => pool.set_capacity(2)
    1 => pool.set_memory(100)
    2 => pool.set_gives_leftovers(true)
    3 => pool.set_ceiling("bob", 1)
    4 => pool.set_guarantee("bob", 1)
    else => _ = pool.run_round(Map())
  }

  expect pool != pool_of(["ann", "bob"])
}
