# fairshares
This Stet package divides capacity, such as machines or bandwidth, among users whose demands change
from round to round. Each user has a guarantee. Those who lend what they don't use earn credit,
which gives them priority in later bursts.

## Getting started
Add it to your project with `stet add PATH_TO_THIS_FOLDER local/fairshares`. Then make a pool, add
its users, and pass in their demands for each round:

```stet
import local/fairshares { Pool }

fn main() {
  var pool = Pool.new(10)
  for name in ["ann", "bob", "cat"] { pool.add_user(name, guarantee: 2, credit: 5) }

  // Cat wants nothing at first, and earns credit when the others borrow her guarantee.
  _ = pool.run_round(Map.of_pairs([("ann", 5), ("bob", 5)]))

  shares = pool.run_round(Map.of_pairs([("ann", 5), ("bob", 5), ("cat", 6)]))
  for name, share in shares {
    Console.print("{name} gets {share.units} ({share.afresh} afresh), credit {share.credit}")
  }
}
```
```text
ann gets 2 (4 afresh), credit 6
bob gets 2 (3 afresh), credit 6
cat gets 6 (3 afresh), credit 7
```
In this folder, `stet run demo/first.stet` runs that, and demo/main.stet is a longer example.

Before you run a pool of your own:
- **Give users enough opening credit for their longest burst.** It's how much they can borrow before
  they've earned any. If all the capacity is guaranteed and nobody has credit, nobody can ever pay.
  [Latecomers](#adding-users-to-a-running-pool) need a different amount.
- **Stay far below `max_credit`,** which doesn't mean "unlimited". Users at that limit forfeit what
  they save, so the first can win every round.
- **To keep capacity busy, [give leftovers away](#leftovers).** Otherwise units sit idle when those
  who want them can't pay. That can last for good, if lenders never spend their credit or leave with
  it. Neither a memory nor some unguaranteed capacity rules that out, though they can help.
- **If the pool will run for long, set a [memory](#memory).** Otherwise credit piles up with absent
  users, who can come back and hold the others to their guarantees.

## How a round works
1. If a memory is set, credit *fades* from the richer users to the poorer.
2. Every user gets the same *allowance* of credit, whatever their guarantee. It's the capacity
   that's guaranteed to nobody, divided by the number of users and rounded up.
3. Every user gets the lesser of their demand and their guarantee.
4. The rest is lent a unit at a time, for one credit each, to whoever wants more and has the most
   credit at that moment. Nobody goes into debt.
5. That credit goes to the poorest user who still has unused guarantee to lend. Once all of that has
   been lent, units come from the unguaranteed capacity, and the credit goes to nobody.
6. If leftovers are given away, whatever is still idle goes *free* to those who want more.
7. Any credit above `max_credit` (10^28) is *forfeited*.

Ties go to the user who was added first, though [leftovers](#leftovers) have a rule that comes
before this one.

A user's `Share` has their allocation (`units`), how much of it was `free`, their new balance
(`credit`) and what changed it (`fading`, `allowance`, `earned`, `spent` and `forfeited`). For
comparison, `afresh` is what they'd get if there were no credit: step 3, and then an equal split
among those who want more.

## Calls
| Call | What it does |
|-|-|
| `Pool.new(capacity)` | Makes a pool with no users, no memory and leftovers off. |
| `pool.add_user(name, guarantee, credit)` | Opens a new account, last in order, even for a user who has been there before. |
| `pool.run_round(demands)` | Returns a `Share` for each user. Anyone who's left out of `demands` wants nothing. |
| `pool.remove_user(name)` | Removes a user, and returns their account. |
| `pool.set_guarantee(name, units)`, `pool.set_capacity(units)` | Changes one for later rounds. |
| `pool.set_gives_leftovers(is_on)` | Turns giving [leftovers](#leftovers) away on or off. |
| `pool.set_memory(rounds)` | Sets the [memory](#memory), or turns it off if given `none`. |
| `pool.set_ceiling(name, units)` | Sets a user's [ceiling](#ceilings), or takes it away if given `none`. |
| `pool.accounts` | Has each user's `guarantee`, `credit` and `ceiling`, and the `totals` of their shares, such as `totals.units` and `totals.afresh`. |
| `pool.settings` | Has the present `memory` and `gives_leftovers`. |
| `pool.average_credit()` | Gives the mean balance, rounded down, or `none` if there are no users. |
| `pool == other` | Compares the capacity, the settings, the whole accounts and their order. Comparing just `accounts` ignores the order. |
| `divide(capacity, requests, settings)` | Runs a round [without a pool](#dividing-without-a-pool). |

### Failures and limits
- **A refused call changes nothing.** It fails with `:name_taken`, with `:unknown_user`, or with
  `:overcommitted` if the guarantees would exceed the capacity.
- **A number that's out of range panics.** `Units` is an Int, and `Credit` and `TotalUnits` are
  i128s. None may be negative, a `Credit` stops at `max_credit`, and a `Memory` is at least 1.
- **Check a number from outside with `Units.of(n) else …`,** or with `Credit.of`, `TotalUnits.of`
  or `Memory.of`. Without the `else`, a bad number becomes `none`, which takes a ceiling away or
  turns the memory off.
- **A round's time grows with the number of users,** and only with the logarithm of the amounts. A
  million users with amounts in the trillions took about 0.4 s a round, or 0.7 s with both settings
  on and credits up to 10^28.
- **Each removal visits every user.** That took about 25 ms in a pool of a million, so removing
  thousands takes minutes. Adding a user or reading the average is quick at any size.

## Leftovers
Leftovers are the units that nobody can pay for. If they're given away, they're split equally among
those who still want more, up to their demands. They cost nothing, and earn lenders nothing. The odd
units go one each to those who have had the fewest free units, by their `totals.free`.

**That count never fades, and a newcomer starts from zero,** so they win the odd units until they've
caught up.

## Memory
A memory is a number of rounds. At the start of every round, even if nobody asks for anything, each
user gives up their balance divided by the memory, rounded down. All of that is shared equally, and
the odd credits go one each to those who had the most before fading. A share's `fading` is the net
gain, and is negative for a loss.

Make the memory at least as long as lending should count. If rounds are days and a team saves up for
a monthly burst, try 30 to 100. A large lead halves in about 0.7 times the memory. An absent user's
lead over the average levels off, at no more than about the memory times their allowance and
earnings in a round.

- **A short memory also forgets honest lending.** A memory of 1 levels the balances every round.
- **A short memory can make capacity idle,** by moving credit from the busy users to the idle ones.
- **Small balances don't fade.** One that's below the memory gives up nothing, and one that's a
  little larger may get it all back as an odd credit. That's why 1000 does nothing in the example.
- **Small gaps may never close, however large the balances.** That can happen below twice the
  memory: a memory of 100 never moves 1,000,000 and 1,000,199. If small balances or gaps matter,
  shorten the memory or count in finer units, such as millicores.

Try a few memories on a case like your own, as demo/memory.stet does:

```stet
import local/fairshares { Memory, Pool }

// Bob is away for 365 rounds, and then wants everything. For how long does Ann get no extra?
fn rounds_held_back(memory: Memory?) -> Int {
  var pool = Pool.new(10)
  pool.set_memory(memory)
  pool.set_gives_leftovers(true)
  for name in ["ann", "bob"] { pool.add_user(name, guarantee: 2, credit: 0) }
  for _ in 0..365 { _ = pool.run_round(Map.of_pairs([("ann", 10)])) }

  var rounds = 0
  while pool.run_round(Map.of_pairs([("ann", 10), ("bob", 10)]))["ann"].units == 2 { rounds += 1 }
  rounds
}

fn main() {
  Console.print("no memory: {rounds_held_back(none)} rounds")
  for memory in [1000, 100, 30, 7, 1] {
    Console.print("memory {memory}: {rounds_held_back(memory)} rounds")
  }
}
```
```text
no memory: 304 rounds
memory 1000: 304 rounds
memory 100: 93 rounds
memory 30: 32 rounds
memory 7: 7 rounds
memory 1: 0 rounds
```

## Ceilings
Even with a memory, a rich user can take all the spare capacity at once. A *ceiling* is the most
units that they get in one round, free ones included, and `afresh` keeps to it too. A new account
has none. A user who asks for more counts as satisfied at their ceiling, and pays only for what they
get. The rest goes to the others by the usual rules.

- **A ceiling never cuts into a guarantee.** With a guarantee of 4 and a ceiling of 1, a user still
  gets up to 4. To hold them to less, lower their guarantee too.
- **What a ceiling frees can stay idle,** if the users who want it can't pay. If everyone else is
  satisfied, even leftovers stay idle.
- **A ceiling makes a lead last longer.** In the example above, with a memory of 100, Bob leaves Ann
  2 units for 93 rounds. With a ceiling of 6 he leaves her 4, but no more than that for 182 rounds.
- **A ceiling can also build a lead,** from the allowance that its user can't spend. If Ann and Bob
  both ask for 10 from the start, a ceiling of 3 puts him 730 credits ahead in 365 rounds. A memory
  of 30 limits that to 120.

## Adding users to a running pool
Open a latecomer with the pool's lowest balance. Finding it visits every user, so read it once for a
whole batch:

```stet
import local/fairshares { Pool, Units }

pub fn add_latecomers(edit pool: Pool, names: [Str], guarantee: Units) {
  // An empty pool has no lowest balance, so its first users get your usual opening credit.
  lowest = pool.accounts.map((_, account) => account.credit).min() else 10
  for name in names { pool.add_user(name, guarantee, credit: lowest) }
}
```
They may have to wait to borrow, but the other choices can do far worse:
- **The others' opening credit can be too little,** since balances tend to grow. If 100 users with
  no guarantee have competed for 10 units for 1,000 rounds, a latecomer who opens as they did gets
  nothing for 9,010 rounds. With the lowest balance, that's 10 rounds.
- **The average can be too much,** since idle users raise it. If two busy users and an idle one,
  with guarantees of 2, have shared 12 units for 1,000 rounds, a latecomer with the average holds
  the busy ones to their guarantees for 222 rounds. With the lowest balance, the three get 4 each.

## Carrying on after a restart
A pool lives in RAM. Save its capacity and settings, and each user's guarantee, credit and ceiling.
Then restore the settings, add the users in the same order, and set their ceilings.

**Their totals start again from zero.** So the odd free units may go to other users than they would
have, and the restored pool seldom equals the original.

## Dividing without a pool
To store the credits yourself, call `divide` with a list of `Request { guarantee, credit, demand }`,
in the same order each time. It returns a `Share` for each, and has no ceilings. Pass settings such
as `Settings { memory: 30, gives_leftovers: true }`, or leave them out.

**With leftovers, pass the sum of each user's `free` so far as their request's `earlier_free`,**
which is a `TotalUnits`. Left out, it's zero, so the first requests always win the odd units.

## What's proved
These hold for every round, under any settings. round_rules.stet and round_laws.stet have the exact
wording.
- Everyone gets at least the lesser of their demand and their guarantee, and no more than their
  demand. Together they get no more than the capacity.
- Capacity is idle only if everyone is satisfied or out of credit. With leftovers given away, it's
  idle only if everyone is satisfied.
- The round follows the seven steps exactly, and the rules above for ties, `afresh`, and splitting
  leftovers and faded credit. Each new balance adds up from the old one, and is never negative.
- The users' credit as a whole shrinks by no more than what's forfeited. Only fading can cost credit
  to someone who keeps within their guarantee.
- Fading neither makes nor destroys credit, and never puts anyone ahead of someone who had more. No
  balance fades to above the highest or below the lowest that there was.
- Giving leftovers away adds each user's free units to their allocation, and changes nothing else.
  Neither setting affects `afresh`.
- `divide` fails just when the guarantees don't fit. It never panics or hangs.

These hold for a pool. pool_rules.stet and the claims in pool.stet have the exact wording.
- A round is what `divide` gives, once each demand is cut to its ceiling (but never below its
  guarantee). Each share is returned under the right name, and recorded in that user's account.
- Only a guarantee can take `units` or `afresh` above a ceiling. A ceiling that the demand doesn't
  exceed changes nobody's share.
- Nobody gets more free units than a user who's still unsatisfied and has had fewer.
- A user's credit always adds up from their opening credit and totals. The guarantees never exceed
  the capacity.
- Adding, removing or changing a user leaves the others alone. Those who stay keep their order, and
  a newcomer goes last.
- Settings and ceilings start off. Only its own call changes one, and it changes nothing else.
- `average_credit` is the mean, rounded down. Pools are equal just when they're alike in every way.
- A call is refused just when a name is taken or unknown, or the guarantees wouldn't fit. It then
  gives that reason, and changes nothing. Only an unknown name can get a round refused.
- No call hangs, and none panics unless one of a user's `totals` overflows its i128. That's checked
  at run time, and we reckon that it would take more than 10^19 rounds.

Your own claims can rely on `divide`'s, and on the laws in round_laws.stet, which you cite with a
line such as `proof fairshares.credit_never_drains(capacity, requests)`.

The proofs assume that arguments are in range and that RAM doesn't run out. They say that a call
ends, but not how soon.

## What's only tested
- The examples, advice and warnings above are tested, and so is carrying on after a restart. The
  times of a round and a removal were only measured.
- Each failure's message has the right wording, and `max_credit` is 10^28.
- Earlier free units move anyone's free units by one at most, and change nothing else.
- A round of a million users with huge amounts finishes, with both settings off, with both on,
  with ceilings, and on leftovers alone.
- Adding 20,000 users to a pool of a million takes under a second, reading the average each time.
  So do 20,000 changes to guarantees, ceilings, the capacity and the settings.
- `stet add` warns only of the overflow of `totals`. A program that relies on `divide`'s claims and
  laws is released with no further assumption.

The tests also compare `divide`, and pools of up to eight users, with a model that lends one unit at
a time. It can't lend a huge capacity, so there a pool is compared with `divide`.

To check all of this, run `stet prove --thorough` and `stet test --thorough --scripts`. AGENTS.md
says where the code and the tests are.
