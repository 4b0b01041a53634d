// The README's way to add users to a running pool. tests/opening_credit.tests tries it.
import fairshares { Pool, Units }

pub fn add_latecomers(edit pool: Pool, names: [Str], guarantee: Units) {
  // An empty pool has no lowest balance, so its first users get your usual opening credit.
  lowest = pool.accounts.map((_, account) => account.credit).min() else 10
  for name in names { pool.add_user(name, guarantee, credit: lowest) }
}
