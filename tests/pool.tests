// Worked examples of a pool's rounds, accounts, refusals, average and order.

import fairshares { Account, Pool, Totals, Units, max_credit }
import ./helpers { credits, pool_of, round, units }

test "over five uneven rounds, memory evens out what fresh divisions don't" {
  var pool = pool_of(6, [(1, 6), (1, 6), (1, 6)])
  rounds: List<([Units; 3], [Int; 3])> = [
    ([3, 2, 1], [3, 2, 1]),
    ([3, 0, 0], [3, 0, 0]),
    ([0, 3, 0], [0, 3, 0]),
    ([2, 2, 4], [1, 1, 4]),
    ([2, 3, 5], [1, 2, 3]),
  ]

  for (wanted, expected) in rounds { expect units(round(edit pool, wanted)) == expected }

  expect pool.accounts.map((_, account) => account.totals.units) == [8, 8, 8]
  expect pool.accounts.map((_, account) => account.totals.afresh) == [10, 9, 5]
  expect pool.accounts.all((_, account) => account.credit == 8)
}

test "a user with no demand lends their whole guarantee" {
  var pool = pool_of(10, [(4, 9), (4, 9)])
  expect pool.run_round(Map.of_pairs([("bob", 10)]))["ann"].units == 0
  expect pool.accounts["ann"] == Account {
    guarantee: 4,
    credit: 14,
    opening_credit: 9,
    totals: Totals { allowance: 1, earned: 4 },
  }
}

test "ties go by the order that users were added in, and not the order of the demands" {
  var pool = Pool.new(1)
  for name in ["b", "a"] { pool.add_user(name, guarantee: 0, credit: 0) }
  expect pool.run_round(Map.of_pairs([("a", 1), ("b", 1)]))["b"].units == 1
}

test "users take turns at a unit that can't be split" {
  var pool = pool_of(1, [(0, 0), (0, 0), (0, 0)])
  for _ in 0..300 { _ = round(edit pool, [1, 1, 1]) }
  expect pool.accounts.all((_, account) => account.totals.units == 100)
}

test "credit and totals go on past the largest Int" {
  most = Int.max_value()
  var pool = pool_of(most, [(0, 0), (0, 0)])
  for _ in 0..4 { _ = round(edit pool, [most / 2]) }
  expect pool.accounts["ann"].totals.units == i128(most / 2) * 4
  expect pool.accounts["bob"].credit == i128(most / 2 + 1) * 4
}

test "a call that's refused changes nothing" {
  var pool = pool_of(10, [(4, 9)])
  pool.add_user("rich", 0, max_credit)
  before = copy pool.accounts
  expect pool.add_user("ann", 0, 0) fails :name_taken("ann")
  expect pool.add_user("bob", 7, 0) fails :overcommitted
  expect pool.run_round(Map.of_pairs([("ann", 1), ("bob", 1)])) fails :unknown_user("bob")
  expect pool.accounts == before and pool.guaranteed == 4
}

test "a pool goes on when a balance grows to the limit, and records what's forfeited" {
  var pool = pool_of(4, [(1, 0)])
  pool.add_user("rich", 1, max_credit - 5)
  for _ in 0..4 {
    expect pool.run_round(Map.of_pairs([("ann", 2)]))["ann"].units == 2
  }

  expect pool.accounts["rich"] == Account {
    guarantee: 1,
    credit: max_credit,
    opening_credit: max_credit - 5,
    totals: Totals { allowance: 4, earned: 4, forfeited: 3 },
  }

  expect pool.run_round(Map.of_pairs([("rich", 4)]))["rich"].credit == max_credit - 2
}

test "a user with the most credit there can be doesn't cost another their guarantee" {
  var pool = pool_of(10, [(4, 5)])
  pool.add_user("admin", 0, max_credit)
  wanted = each(0, 6)
  shares = pool.run_round(Map.of_pairs([("ann", 4), ("admin", wanted)]))
  expect shares["ann"].units == 4 and shares["admin"].units == wanted
}

test "raising the capacity doesn't cost anyone their guarantee" {
  var pool = pool_of(10, [(4, 5)])
  pool.add_user("admin", 0, max_credit - 100)
  pool.set_capacity(1000)
  expect pool.run_round(Map.of_pairs([("ann", 4)]))["ann"].units == 4
}

test "a guarantee that's taken away goes to the allowance, and earns its user nothing more" {
  var pool = pool_of(10, [(4, 0), (4, 0)])
  before = round(edit pool, [10, 0])
  expect before.all(share => share.allowance == 1)
  expect units(before) == [5, 0] and credits(before) == [0, 2]

  pool.set_guarantee("bob", 0)
  after = round(edit pool, [10, 0])
  expect after.all(share => share.allowance == 3) and after[1].earned == 0
  expect units(after) == [7, 0] and credits(after) == [0, 5]
}

test "names that differ by case or a space are different users, and a name may be empty" {
  var pool = Pool.new(4)
  for name in ["ann", "Ann", "ann ", ""] { pool.add_user(name, guarantee: 1, credit: 2) }
  shares = pool.run_round(Map.of_pairs([("Ann", 4)])).values()
  expect units(shares) == [0, 3, 0, 0] and credits(shares) == [3, 0, 3, 2]
}

test "a call with two things wrong is refused for the name" {
  var pool = pool_of(10, [(4, 9)])
  expect pool.add_user("ann", 11, 0) fails :name_taken("ann")
  expect pool.set_guarantee("bob", 11) fails :unknown_user("bob")
  demands = Map<Text, Units>.of_pairs([("ann", 1), ("zed", 0), ("bob", 1)])
  expect pool.run_round(demands) fails :unknown_user("zed")
}

test "each refusal's message says what was wrong, and names the user" {
  var pool = pool_of(10, [(4, 9)])
  var messages = List<Text>()
  pool.add_user("ann", 0, 0) catch problem { messages.push("{problem}") }
  pool.set_guarantee("bob", 0) catch problem { messages.push("{problem}") }
  _ = pool.remove_user("Ann ") catch problem { messages.push("{problem}") }
  pool.set_guarantee("ann", 11) catch problem { messages.push("{problem}") }
  _ = pool.run_round(Map.of_pairs([("cat", 1)])) catch problem { messages.push("{problem}") }
  expect messages == [
    "the pool already has a user named ann",
    "the pool has no user named bob",
    "the pool has no user named Ann ",
    "the guarantees add up to more than the capacity",
    "the pool has no user named cat",
  ]
}

test "the average credit rounds down, and an empty pool has none" {
  expect Pool.new(5).average_credit() is none
  var pool = pool_of(5, [(0, 2), (0, 7)])
  expect pool.average_credit() == 4
}

test "the average follows rounds, additions and removals, but not a refused call" {
  var pool = pool_of(10, [(2, 10), (2, 5)])
  expect pool.average_credit() == 7
  expect pool.add_user("cat", 7, 99) fails :overcommitted
  expect pool.average_credit() == 7
  _ = pool.run_round(Map())
  expect pool.average_credit() == 10
  pool.add_user("cat", 0, 30)
  expect pool.average_credit() == 17
  _ = pool.remove_user("bob")
  expect pool.average_credit() == 21
  for name in ["ann", "cat"] { _ = pool.remove_user(name) }
  expect pool.average_credit() is none
}

test "the average leaves out credit that was forfeited" {
  var pool = pool_of(4, [(0, max_credit - 1), (0, 0)])
  expect round(edit pool, [])[0].forfeited == 1
  expect pool.average_credit() == max_credit / 2 + 1
  _ = pool.remove_user("ann")
  expect pool.average_credit() == 2
}

test "the average of the largest credits doesn't overflow, and rounds down" {
  var pool = Pool.new(0)
  for user in 0..1000 { pool.add_user("user {user}", 0, max_credit) }
  expect pool.average_credit() == max_credit
  pool.add_user("last", 0, max_credit - 1)
  expect pool.average_credit() == max_credit - 1
}

test "a removal frees the guarantee, and keeps the others in order" {
  var pool = pool_of(6, [(2, 5), (2, 5), (2, 5)])
  expect pool.set_capacity(4) fails :overcommitted
  expect pool.remove_user("ann").credit == 5
  expect pool.remove_user("ann") fails :unknown_user("ann")
  pool.set_capacity(4)
  expect pool.accounts.keys() == ["bob", "cat"]
}

test "after users leave, return and change, ties still go to whoever was added first" {
  var pool = Pool.new(6)
  for name in ["f", "e", "d", "c", "b", "a"] { pool.add_user(name, guarantee: 1, credit: 9) }
  _ = pool.remove_user("e")
  _ = pool.remove_user("c")
  pool.add_user("e", 0, 9)
  for name in ["a", "b", "d", "f"] { pool.set_guarantee(name, 0) }

  winners = each(0..=5)
  pool.set_capacity(winners)
  shares = pool.run_round(Map.of(["a", "b", "d", "e", "f"], name => (copy name, Units(1))))
  in_order: List<Text> = ["f", "d", "b", "a", "e"]
  expect shares.keys() == in_order
  expect shares.filter((_, share) => share.units == 1).keys() == in_order[..winners]
}

test "a user who leaves and returns has a new account" {
  var pool = pool_of(10, [(4, 9), (4, 9)])
  _ = pool.run_round(Map.of_pairs([("bob", 10)]))
  expect pool.remove_user("ann").credit == 14
  pool.add_user("ann", 1, 2)
  expect pool.accounts["ann"]
    == Account { guarantee: 1, credit: 2, opening_credit: 2, totals: Totals {} }
}
