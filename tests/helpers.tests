// The helpers that several test files share. None changes a setting that its caller didn't name.

import fairshares { Credit, Pool, Request, Settings, Share, Units, divide }

const names: List<Text> = ["ann", "bob", "cat", "dan", "eve", "fay", "gus", "hal"]

// An expected share can start from this, and name only the fields that aren't zero.
pub const nothing = Share { units: 0, afresh: 0, allowance: 0, earned: 0, spent: 0, credit: 0 }

// Adds ann, bob, cat and so on to a new pool, with these guarantees and opening credits.
pub fn pool_of(capacity: Units, users: [(Units, Credit)]) -> Pool {
  var pool = Pool.new(capacity)
  for at, (guarantee, credit) in users { pool.add_user(names[at], guarantee, credit) }
  pool
}

// Runs a round. The demands and the shares are in the order of the pool's users, and anyone beyond
// the end of `wanted` is left out of the demands.
pub fn round(edit pool: Pool, wanted: [Units]) -> List<Share> {
  var demands = Map<Text, Units>()
  for at, demand in wanted { demands[pool.accounts.key_at(at)] = demand }
  pool.run_round(demands).values()
}

// Returns what `divide` gives users with these guarantees, credits and demands, and expects a pool
// of those users to give the same.
pub fn divide_both_ways(
  capacity: Units,
  settings: Settings,
  users: [(Units, Credit, Units)],
) -> List<Share> {
  requests = users.map(((guarantee, credit, demand)) => Request { guarantee, credit, demand })
  shares = divide(capacity, requests, settings)

  var pool = pool_of(capacity, requests.map(request => (request.guarantee, request.credit)))
  pool.set_memory(settings.memory)
  pool.set_gives_leftovers(settings.gives_leftovers)
  expect round(edit pool, requests.map(request => request.demand)) == shares
  shares
}

pub fn units(shares: [Share]) -> List<Int> { shares.map(share => Int(share.units)) }

pub fn credits(shares: [Share]) -> List<i128> { shares.map(share => i128(share.credit)) }
