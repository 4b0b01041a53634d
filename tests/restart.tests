// Carrying on after a restart, in the way that the README describes.

import fairshares { Pool, Request, Share, Units }
import ../model

type Small = Int where 0 <= it <= 12

test "a rebuilt pool divides as if it had never stopped, but counts free units from zero" (
  rounds: List<[Small; 4]>,
) {
  var pool = Pool.new(11)
  pool.set_memory(each(none, 3))
  pool.set_gives_leftovers(each(false, true))
  for guarantee, name in ["d", "a", "c", "b"] { pool.add_user(name, guarantee, 2) }
  pool.set_ceiling("a", each(none, 3))

  for wanted in rounds {
    var restarted = Pool.new(pool.capacity), demands = Map<Text, Units>()
    restarted.set_memory(pool.settings.memory)
    restarted.set_gives_leftovers(pool.settings.gives_leftovers)
    for name, account in pool.accounts {
      restarted.add_user(name, account.guarantee, account.credit)
      restarted.set_ceiling(name, account.ceiling)
      demands[name] = wanted[demands.size]
    }

    // The restarted pool has forgotten who has had free units, so it may give the odd ones to other
    // users. The model says who gets them when every count is zero.
    requests = pool.accounts.map((name, account) => Request {
      guarantee: account.guarantee,
      credit: account.credit,
      demand: min(demands[name], account.ceiling else demands[name]),
      earlier_free: 0,
    })

    from_zero = model.divide(pool.capacity, requests, pool.settings)

    // So expect the original's shares with those free units, which differ by one at most.
    var expected = pool.run_round(demands)
    for at, Share { free, .. } in from_zero {
      edit share = expected.value_at(at)
      expect (free - share.free).abs() <= 1
      share.units += free - share.free
      share.free = free
    }

    expect restarted.run_round(demands) == expected
  }
}
