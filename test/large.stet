// Runs a million users, with amounts so large that lending unit by unit would never finish.
import fairshares { Pool, Units }
import random

const users = 1_000_000
const guarantee = 1 << 41

fn main() {
  var rng = random.new(1), pool = Pool.new(2 * guarantee * users)
  for user in 0..users {
    pool.add_user("user {user}", guarantee, rng.below(guarantee))
  }

  for _ in 0..3 {
    var demands = Map<Text, Units>()
    for name, _ in pool.accounts { demands[name] = rng.below(10 * guarantee) }

    start = Clock.monotonic()
    shares = pool.run_round(demands)
    Console.print("a round of {users} users took {Clock.monotonic() - start}")

    idle = pool.capacity - shares.values().sum(share => Int(share.units))
    if idle < 0 { panic("more than the capacity was handed out") }
    for name, share in shares {
      demand = demands[name]
      if not (min(demand, guarantee) <= share.units <= demand) { panic("a share is out of bounds") }
      if idle > 0 and share.units < demand and share.credit > 0 { panic("capacity was wasted") }
    }
  }
}
