// Adds latecomers to a pool of a million users, reading the average credit before each.
import fairshares { Pool }

const latecomers = 20_000

fn main() {
  var pool = Pool.new(10_000_000)
  for user in 0..1_000_000 { pool.add_user("user {user}", guarantee: 1, credit: 10) }

  start = Clock.monotonic()
  for added in 0..latecomers {
    credit = pool.average_credit() else panic("there's no average")
    if credit != 10 { panic("the average is {credit}") }
    pool.add_user("latecomer {added}", guarantee: 1, credit: credit)
    if Clock.monotonic() - start >= 1s { panic("only {added} latecomers were added in a second") }
  }

  Console.print("adding {latecomers} latecomers took {Clock.monotonic() - start}")
}
