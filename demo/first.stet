// The README's first example: a user who lends in one round goes first in the next.
import fairshares { Pool }

fn main() {
  var pool = Pool.new(10)
  for name in ["ann", "bob", "cat"] { pool.add_user(name, guarantee: 2, credit: 5) }

  // Cat wants nothing at first, and earns credit when the others borrow her guarantee.
  _ = pool.run_round(Map.of_pairs([("ann", 5), ("bob", 5)]))

  shares = pool.run_round(Map.of_pairs([("ann", 5), ("bob", 5), ("cat", 6)]))
  for name, share in shares {
    Console.print("{name} gets {share.units} ({share.afresh} afresh), credit {share.credit}")
  }
}
