// Checks what the README tells callers to do, and to expect.

import fairshares { Credit, Memory, Pool, Request, Share, TotalUnits, Units, max_credit }
import ../model

test "the README's example gives the shares that it prints" {
  var pool = Pool.new(10)
  for name in ["ann", "bob", "cat"] { pool.add_user(name, guarantee: 2, credit: 5) }
  _ = pool.run_round(Map.of_pairs([("ann", 5), ("bob", 5)]))

  shares = pool.run_round(Map.of_pairs([("ann", 5), ("bob", 5), ("cat", 6)]))
  expect shares.map(
    (name, share) => "{name} gets {share.units} ({share.afresh} afresh), credit {share.credit}"
  )
    == [
      "ann gets 2 (4 afresh), credit 6",
      "bob gets 2 (3 afresh), credit 6",
      "cat gets 6 (3 afresh), credit 7",
    ]
}

type Small = Int where 0 <= it <= 12

test "a rebuilt pool divides as if it had never stopped, but counts free units from zero" (
  rounds: List<[Small; 4]>,
) {
  var pool = Pool.new(11)
  pool.set_memory(each(none, 3))
  pool.set_gives_leftovers(each(false, true))
  for guarantee, name in ["d", "a", "c", "b"] { pool.add_user(name, guarantee, 2) }
  pool.set_ceiling("a", each(none, 3))

  for wanted in rounds {
    var restarted = Pool.new(pool.capacity), demands = Map<Text, Units>()
    restarted.set_memory(pool.settings.memory)
    restarted.set_gives_leftovers(pool.settings.gives_leftovers)
    for name, account in pool.accounts {
      restarted.add_user(name, account.guarantee, account.credit)
      restarted.set_ceiling(name, account.ceiling)
      demands[name] = wanted[demands.size]
    }

    requests = pool.accounts.map((name, account) => Request {
      guarantee: account.guarantee,
      credit: account.credit,
      demand: min(demands[name], account.ceiling else demands[name]),
      earlier_free: 0,
    })

    from_zero = model.divide(pool.capacity, requests, pool.settings)
    var expected = pool.run_round(demands)
    for at, Share { free, .. } in from_zero {
      edit share = expected.value_at(at)
      expect (free - share.free).abs() <= 1
      share.units += free - share.free
      share.free = free
    }

    expect restarted.run_round(demands) == expected
  }
}

test "Units.of and Credit.of turn away just the numbers that are out of range" {
  expect Units.of(-1) is none and Units.of(0) == 0
  expect Units.of(Int.max_value()) == Int.max_value()

  limit: i128 = 10_000_000_000_000_000_000_000_000_000
  expect Credit.of(-1) is none and Credit.of(0) == 0
  expect Credit.of(limit) == limit and Credit.of(limit + 1) is none
}

test "TotalUnits.of turns away only a negative count" {
  expect TotalUnits.of(-1) is none and TotalUnits.of(0) == 0
  expect TotalUnits.of(i128.max_value()) == i128.max_value()
}

test "Memory.of turns away zero or less" {
  expect Memory.of(-1) is none and Memory.of(0) is none
  expect Memory.of(1) == 1 and Memory.of(Int.max_value()) == Int.max_value()
}

test "if the lender keeps all the credit or leaves with it, it takes an allowance to borrow" {
  var pool = Pool.new(9)
  for name in ["ann", "bob", "cat"] { pool.add_user(name, guarantee: 3, credit: 5) }
  for _ in 0..10 { _ = pool.run_round(Map.of_pairs([("ann", 9), ("bob", 9)])) }
  expect pool.run_round(Map.of_pairs([("ann", 9)]))["ann"].units == 3
  expect pool.remove_user("cat").credit == 15

  pool.set_capacity(6)
  for _ in 0..10 {
    expect pool.run_round(Map.of_pairs([("ann", 9)]))["ann"].units == 3
  }

  pool.set_capacity(7)
  expect pool.run_round(Map.of_pairs([("ann", 9)]))["ann"].units == 4
}

test "with small balances, all that's given up can go straight back to the richest" {
  var pool = Pool.new(0)
  pool.set_memory(10)
  pool.add_user("poor", guarantee: 0, credit: 0)
  for user in 0..9 { pool.add_user("user {user}", guarantee: 0, credit: 19) }
  expect pool.run_round(Map()).all((_, share) => share.fading == 0)
}

test "a large lead halves in about 0.7 times the memory" {
  var pool = Pool.new(0)
  pool.set_memory(100)
  pool.add_user("ann", guarantee: 0, credit: 1_000_000)
  pool.add_user("late", guarantee: 0, credit: 0)
  var rounds = 0
  while pool.accounts["ann"].credit - pool.accounts["late"].credit > 500_000 {
    _ = pool.run_round(Map())
    rounds += 1
  }

  expect rounds == 69
}

test "an absent user's lead over the average levels off at the memory times their gain in a round" {
  var pool = Pool.new(10)
  pool.set_memory(30)
  for name in ["ann", "bob"] { pool.add_user(name, guarantee: 2, credit: 0) }
  for _ in 0..each(1000, 3000) { _ = pool.run_round(Map.of_pairs([("ann", 10)])) }

  bob = pool.run_round(Map.of_pairs([("ann", 10)]))["bob"]
  expect pool.average_credit() == bob.credit - 30 * (bob.allowance + bob.earned)
}

test "a ceiling leaves the other user more from the start, but the lead lasts longer" {
  (ceiling, units, rounds) = each((Units.of(6), 4, 182), (none, 2, 93))
  var pool = Pool.new(10)
  pool.set_memory(100)
  pool.set_gives_leftovers(true)
  for name in ["ann", "bob"] { pool.add_user(name, guarantee: 2, credit: 0) }
  for _ in 0..365 { _ = pool.run_round(Map.of_pairs([("ann", 10)])) }

  pool.set_ceiling("bob", ceiling)
  demands = Map<Text, Units>.of_pairs([("ann", 10), ("bob", 10)])
  for _ in 0..rounds {
    expect pool.run_round(demands).map((_, share) => Int(share.units)) == [units, 10 - units]
  }

  expect pool.run_round(demands)["ann"].units > units
}

test "a memory alone leaves capacity idle for good, and giving leftovers away doesn't" {
  var pool = Pool.new(10)
  pool.set_memory(100)
  pool.add_user("ann", guarantee: 5, credit: 90)
  pool.add_user("bob", guarantee: 5, credit: 0)
  demands = Map<Text, Units>.of_pairs([("ann", 10)])
  for _ in 0..18 { expect pool.run_round(demands)["ann"].units == 10 }
  for _ in 0..1000 { expect pool.run_round(demands)["ann"].units == 5 }

  pool.set_gives_leftovers(true)
  expect pool.run_round(demands)["ann"].units == 10
}

test "a short memory makes a busy pool idle, by fading credit to those who want nothing" {
  (memory, units) = each((Memory.of(1), 60), (none, 100))
  var pool = Pool.new(100)
  pool.set_memory(memory)
  for name in ["ann", "bob"] { pool.add_user(name, guarantee: 50, credit: 50) }
  for user in 0..8 { pool.add_user("user {user}", guarantee: 0, credit: 0) }
  for _ in 0..10 {
    for name in ["ann", "bob"] {
      expect pool.run_round(Map.of_pairs([(name, 100)]))[name].units == units
    }
  }
}

test "a gap of less than twice the memory may never close, however large the balances" {
  (memory, gap) = each((100, 199), (10, 19))
  var pool = Pool.new(0)
  pool.set_memory(memory)
  pool.add_user("ann", guarantee: 0, credit: 1_000_000)
  pool.add_user("bob", guarantee: 0, credit: 1_000_199)
  for _ in 0..1000 { _ = pool.run_round(Map()) }
  expect pool.accounts["bob"].credit - pool.accounts["ann"].credit == gap
}

test "a ceiling builds a lead, which a memory limits" {
  (memory, lead) = each((Memory.of(30), 120), (none, 730))
  var pool = Pool.new(10)
  pool.set_memory(memory)
  pool.set_gives_leftovers(each(false, true))
  for name in ["ann", "bob"] { pool.add_user(name, guarantee: 2, credit: 0) }
  pool.set_ceiling("bob", 3)
  for _ in 0..365 { _ = pool.run_round(Map.of_pairs([("ann", 10), ("bob", 10)])) }
  expect pool.accounts["bob"].credit - pool.accounts["ann"].credit == lead
}

test "what a ceiling frees stays idle though another user wants it, unless it's given away" {
  (gives_leftovers, units) = each((false, 5), (true, 8))
  var pool = Pool.new(10)
  pool.set_gives_leftovers(gives_leftovers)
  for name in ["ann", "bob"] { pool.add_user(name, guarantee: 2, credit: 0) }
  pool.set_ceiling("bob", 2)
  for _ in 0..10 {
    shares = pool.run_round(Map.of_pairs([("ann", 10), ("bob", 10)]))
    expect shares.map((_, share) => Int(share.units)) == [units, 2]
  }
}

test "if users open at the limit on credit, the first wins every round" {
  (credit, anns_units) = each((max_credit, 1000), (1_000_000, 500))
  var pool = Pool.new(1)
  for name in ["ann", "bob"] { pool.add_user(name, 0, credit) }
  for _ in 0..1000 { _ = pool.run_round(Map.of_pairs([("ann", 1), ("bob", 1)])) }
  expect pool.accounts.map((_, account) => account.totals.units) == [anns_units, 1000 - anns_units]
}
