// Checks what the README tells callers to do, and to expect.

import fairshares { Pool }

test "the README's example gives the shares that it prints" {
  var pool = Pool.new(10)
  for name in ["ann", "bob", "cat"] { pool.add_user(name, guarantee: 2, credit: 5) }
  _ = pool.run_round(Map.of_pairs([("ann", 5), ("bob", 5)]))

  shares = pool.run_round(Map.of_pairs([("ann", 5), ("bob", 5), ("cat", 6)]))
  expect shares.map(
    (name, share) => "{name} gets {share.units} ({share.afresh} afresh), credit {share.credit}"
  )
    == [
      "ann gets 2 (4 afresh), credit 6",
      "bob gets 2 (3 afresh), credit 6",
      "cat gets 6 (3 afresh), credit 7",
    ]
}
