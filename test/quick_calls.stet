// Times the calls that should be as quick in a pool of a million users as in a small one: adding a
// user, reading the average, and each kind of change. One that visited everyone would take minutes.
import fairshares { Credit, Pool }

const steps = 20_000

fn main() {
  var pool = Pool.new(10_000_000)
  for user in 0..1_000_000 { pool.add_user("user {user}", guarantee: 1, credit: 10) }

  within_a_second("additions", at => {
    credit = checked_average(pool)
    pool.add_user("new user {at}", guarantee: 1, credit: credit)
  })

  within_a_second("changes", at => {
    match at % 5 {
      0 => pool.set_guarantee("new user {at}", 2)
      1 => pool.set_ceiling("new user {at}", 3)
      2 => pool.set_capacity(pool.capacity + 1)
      3 => pool.set_memory(at)
      else => pool.set_gives_leftovers(at % 2 == 0)
    }

    _ = checked_average(pool)
  })
}

fn checked_average(pool: Pool) -> Credit {
  credit = pool.average_credit() else panic("there's no average")
  if credit != 10 { panic("the average is {credit}") }
  credit
}

fn within_a_second<E>(what: Str, step: fn(Int) fails E) fails E {
  start = Clock.monotonic()
  for at in 0..steps {
    step(at)
    if Clock.monotonic() - start >= 1s { panic("only {at} {what} were made in a second") }
  }

  Console.print("{steps} {what} took {Clock.monotonic() - start}")
}
