// Runs a million users, with amounts so large that lending unit by unit would never finish.
import fairshares { Pool, Share, Units, max_credit }
import random

const users = 1_000_000
const guarantee = 1 << 41

fn main() {
  var rng = random.new(1)
  run_with_no_settings(edit rng)
  run_with_both_settings(edit rng)
  run_with_ceilings(edit rng)
  run_on_leftovers(edit rng)
}

fn run_with_no_settings(edit rng: random.Rng) {
  var pool = Pool.new(2 * guarantee * users)
  for user in 0..users {
    pool.add_user("user {user}", guarantee, rng.below(guarantee))
  }

  for _ in 0..3 { _ = run_checked_round(edit pool, edit rng) }
}

// Credits of every size give the longest searches. Most users have none, and so need the leftovers
// until the memory is short enough to give them plenty.
fn run_with_both_settings(edit rng: random.Rng) {
  var pool = Pool.new(Int.max_value())
  for user in 0..users {
    credit: i128 = if user % 10 == 0 { max_credit / (1 + rng.below(1000)) } else { 0 }
    pool.add_user("user {user}", guarantee, credit)
  }

  pool.set_gives_leftovers(true)
  for memory in [Int.max_value(), 3, 1] {
    pool.set_memory(memory)
    shares = run_checked_round(edit pool, edit rng)
    if shares.sum(share => i128(share.fading)) != 0 { panic("fading made or destroyed credit") }
    if shares.all(share => share.fading == 0) { panic("nothing faded") }
    if shares.any(share => share.free > 0) != (memory == Int.max_value()) {
      panic("units should be free just when the memory is longest")
    }
  }
}

// The ceilings add up to less than the capacity, so leftovers take everyone as far as they may go.
fn run_with_ceilings(edit rng: random.Rng) {
  var pool = Pool.new(3 * guarantee * users)
  for user in 0..users {
    pool.add_user("user {user}", guarantee, rng.below(guarantee))
    pool.set_ceiling("user {user}", rng.below(5 * guarantee))
  }

  pool.set_gives_leftovers(true)
  pool.set_memory(100)
  shares = run_checked_round(edit pool, edit rng)
  if shares.any(share => share.afresh != share.units) { panic("afresh missed a ceiling") }
}

// With no credit and no allowance, all that's lent is free, and most users tie for the odd units.
fn run_on_leftovers(edit rng: random.Rng) {
  var pool = Pool.new(guarantee * users)
  for user in 0..users { pool.add_user("user {user}", guarantee, 0) }

  pool.set_gives_leftovers(true)
  for _ in 0..3 {
    had = pool.accounts.map((_, account) => account.totals.free)
    shares = run_checked_round(edit pool, edit rng)

    // A fresh division differs only in giving the odd units to the first users.
    everyone = List.filled_by(users, i => i)
    winners = everyone.filter(i => shares[i].units > shares[i].afresh).map(i => had[i])
    losers = everyone.filter(i => shares[i].units < shares[i].afresh).map(i => had[i])
    if winners.is_empty() != had.all(count => count == 0) {
      panic("the odd units should go to the first users just in the first round")
    }

    if winners.max() is some(most) and losers.any(count => count <= most) {
      panic("an odd unit went to the wrong user")
    }
  }
}

fn run_checked_round(edit pool: Pool, edit rng: random.Rng) -> List<Share> {
  var demands = Map<Text, Units>()
  for name, _ in pool.accounts { demands[name] = rng.below(10 * guarantee) }

  start = Clock.monotonic()
  shares = pool.run_round(demands)
  Console.print("a round of {users} users took {Clock.monotonic() - start} with {pool.settings}")

  idle = pool.capacity - shares.values().sum(share => Int(share.units))
  if idle < 0 { panic("more than the capacity was handed out") }
  for name, share in shares {
    var demand = demands[name]
    if pool.accounts[name].ceiling is some(ceiling) {
      demand = min(demand, max(ceiling, guarantee))
    }

    may_have_more = share.credit > 0 or pool.settings.gives_leftovers
    if not (min(demand, guarantee) <= share.units <= demand) { panic("a share is out of bounds") }
    if idle > 0 and share.units < demand and may_have_more { panic("capacity was wasted") }
  }

  shares.values()
}
