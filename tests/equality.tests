// When two pools are equal.

import fairshares { Pool }
import ./helpers { pool_of }

test "pools aren't equal if their users are in different orders" {
  var reversed = Pool.new(1)
  for name in ["bob", "ann"] { reversed.add_user(name, guarantee: 0, credit: 5) }
  expect pool_of(1, [(0, 5), (0, 5)]) != reversed
}

test "pools made by the same calls are equal, until one of them is changed" {
  var pool = pool_of(1, [(0, 5), (0, 5)])
  expect pool == pool_of(1, [(0, 5), (0, 5)])

  match each(0..6) {
    0 => pool.set_capacity(2)
    1 => pool.set_memory(100)
    2 => pool.set_gives_leftovers(true)
    3 => pool.set_ceiling("bob", 1)
    4 => pool.set_guarantee("bob", 1)
    else => _ = pool.run_round(Map())
  }

  expect pool != pool_of(1, [(0, 5), (0, 5)])
}
