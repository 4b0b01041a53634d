// Worked examples of the settings, through a pool and through `divide`.

import fairshares { Credit, Pool, Request, Settings, Share, Totals, Units, divide }

const names: List<Text> = ["ann", "bob", "cat", "dan"]

// Runs one round for users with these guarantees, credits and demands. A pool has to give the same
// shares as a caller who stores the credits would get.
fn round(capacity: Units, settings: Settings, users: [(Units, Credit, Units)]) -> List<Share> {
  var pool = Pool.new(capacity), demands = Map<Text, Units>(), requests = List<Request>()
  pool.set_gives_leftovers(settings.gives_leftovers)
  for at, (guarantee, credit, demand) in users {
    pool.add_user(names[at], guarantee, credit)
    demands[names[at]] = demand
    requests.push(Request { guarantee, credit, demand })
  }

  shares = divide(capacity, requests, settings)
  expect pool.run_round(demands).values() == shares
  shares
}

test "leftovers are split equally, up to each demand, and earn the lender nothing" {
  settings = Settings { gives_leftovers: true }
  expect round(12, settings, [(2, 0, 3), (2, 0, 9), (2, 2, 9), (6, 7, 0)]) == [
    Share { units: 3, afresh: 3, free: 1, allowance: 0, earned: 0, spent: 0, credit: 0 },
    Share { units: 4, afresh: 5, free: 2, allowance: 0, earned: 0, spent: 0, credit: 0 },
    Share { units: 5, afresh: 4, free: 1, allowance: 0, earned: 0, spent: 2, credit: 0 },
    Share { units: 0, afresh: 0, free: 0, allowance: 0, earned: 2, spent: 0, credit: 9 },
  ]
}

test "one busy user among nine dormant ones gets everything, while leftovers are given away" {
  var pool = Pool.new(100)
  for user in 0..10 { pool.add_user("user {user}", guarantee: 2, credit: 0) }
  demands = Map<Text, Units>.of_pairs([("user 9", 100)])
  expect pool.run_round(demands)["user 9"].units == 10

  pool.set_gives_leftovers(true)
  for _ in 0..3 { expect pool.run_round(demands)["user 9"].units == 100 }

  pool.set_gives_leftovers(false)
  expect pool.run_round(demands)["user 9"].units == 10
  expect pool.accounts["user 9"].totals
    == Totals { units: 320, afresh: 500, free: 270, allowance: 40, spent: 40 }
}

test "the largest capacity can all be given away" {
  most = Int.max_value()
  shares =
    round(most, Settings { gives_leftovers: true }, [(most, 0, 0), (0, 0, most), (0, 0, most)])
  expect shares.map(share => Int(share.free)) == [0, most / 2 + 1, most / 2]
}
