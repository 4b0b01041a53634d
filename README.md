# fairshares
Divides capacity in each round among users with changing demands. Those who lend unused shares earn
credit, which gives them priority in later bursts.

Add it to a Stet project with `stet add PATH_TO_THIS_FOLDER local/fairshares`, and then:

```stet
import local/fairshares { Pool }

fn main() {
  var pool = Pool.new(10)
  for name in ["ann", "bob", "cat"] { pool.add_user(name, guarantee: 2, credit: 5) }

  // Cat wants nothing at first, and earns credit when the others borrow her guarantee.
  _ = pool.run_round(Map.of_pairs([("ann", 5), ("bob", 5)]))

  shares = pool.run_round(Map.of_pairs([("ann", 5), ("bob", 5), ("cat", 6)]))
  for name, share in shares {
    Console.print("{name} gets {share.units} ({share.afresh} afresh), credit {share.credit}")
  }
}
```
```text
ann gets 2 (4 afresh), credit 6
bob gets 2 (3 afresh), credit 6
cat gets 6 (3 afresh), credit 7
```
demo/main.stet is a longer example, which `stet run demo/main.stet` builds and runs.

## How a round works
1. If a memory is set, credit *fades* from the richer users to the poorer.
2. Every user gets an *allowance* of credit: the capacity that's guaranteed to nobody, divided by
   the number of users and rounded up.
3. Every user gets the lesser of their demand and their guarantee.
4. The rest is lent a unit at a time, for one credit each, to whoever wants more and has the most
   credit. Nobody goes into debt.
5. That credit goes to the poorest user who still has unused guarantee to lend. Once all of that has
   been lent, units come from the unguaranteed capacity, and the credit goes to nobody.
6. If leftovers are given away, whatever is still idle goes *free* to those who want more.
7. Any credit above `max_credit` (10^28) is *forfeited*.

A tie for a free unit goes to whoever has had the fewest. Otherwise ties go to the user who was
added first. A user's `Share` has their allocation (`units`), how much of it was `free`, their new
balance (`credit`) and what changed it (`fading`, `allowance`, `earned`, `spent` and `forfeited`).
For comparison, `afresh` is what they'd get if there were no credit: step 3, and then an equal split
among those who want more.

**Give users some opening credit.** It's how much they can borrow before they've earned any. If all
the capacity is guaranteed and nobody has credit, nobody can ever pay. The busy users can also run
out for good, if the lenders never spend their credit or leave with it. Leaving some capacity
unguaranteed gives them an allowance, but only giving leftovers away ensures that capacity isn't
idle for want of credit.

**Don't open users at `max_credit`,** as if it meant "unlimited". What they save is forfeited, so
the first can win every round. Give them enough for their longest burst, and stay far below it.

## Keeping a long-running pool busy and fair
Over time, credit piles up with those who don't use it. They can come back and hold the others to
their guarantees, and until then capacity sits idle because the busy users can't pay. Two
independent settings help, and both are off by default. A memory limits how far credit piles up.

**To keep capacity busy, give leftovers away.** A memory alone can leave units idle for good. A
short one can even cause that, by moving credit from the busy users to the idle ones.

**Memory** is a number of rounds, from 1 up. At the start of every round, even if nobody asks for
anything, each user gives up their balance divided by the memory, rounded down. All of that is
shared equally among all the users. The odd credits go one each to those who had the most before
fading. A share's `fading` is the net gain, and is negative for a loss.

**Giving leftovers away** splits the capacity that nobody can pay for equally among those who still
want more, up to their demands. These units cost nothing, and earn lenders nothing. The odd units go
one each to those who want more and have had the fewest free units in earlier rounds, by their
`totals.free`. Only then does the first added win. That count never fades, and a newcomer or a
restored user counts from zero, so they win the odd units until they've caught up with the others.

### Choosing a memory
Decide how long lending should still count, and make the memory at least that long. If rounds are
days and a team saves up for a monthly burst, try 30 to 100. A large lead in credit halves in about
0.7 times the memory. However long a user stays away, their lead over the average balance levels
off, at no more than about the memory times their allowance and earnings in a round.

- **A short memory also forgets honest lending.** Fading can't tell someone who's saving for next
  week from someone who has gone. A memory of 1 levels the balances before every round.
- **A balance smaller than the memory gives up nothing.** One that's a little larger may get it all
  back as an odd credit. So a memory that's long compared with the balances does little or nothing,
  as 1000 does below. If your amounts are that small, count in finer units, such as millicores.
- **Small gaps stall fading too, however large the balances.** A gap of less than twice the memory
  may never close: with a memory of 100, fading never moves balances of 1,000,000 and 1,000,199. If
  such a lead matters, shorten the memory or count in finer units.

Try a few on a case like your own:

```stet
import local/fairshares { Memory, Pool }

// Bob is away for 365 rounds, and then wants everything. For how long does Ann get no extra?
fn rounds_held_back(memory: Memory?) -> Int {
  var pool = Pool.new(10)
  pool.set_memory(memory)
  pool.set_gives_leftovers(true)
  for name in ["ann", "bob"] { pool.add_user(name, guarantee: 2, credit: 0) }
  for _ in 0..365 { _ = pool.run_round(Map.of_pairs([("ann", 10)])) }

  var rounds = 0
  while pool.run_round(Map.of_pairs([("ann", 10), ("bob", 10)]))["ann"].units == 2 { rounds += 1 }
  rounds
}

fn main() {
  Console.print("no memory: {rounds_held_back(none)} rounds")
  for memory in [1000, 100, 30, 7, 1] {
    Console.print("memory {memory}: {rounds_held_back(memory)} rounds")
  }
}
```
```text
no memory: 304 rounds
memory 1000: 304 rounds
memory 100: 93 rounds
memory 30: 32 rounds
memory 7: 7 rounds
memory 1: 0 rounds
```
In this folder, `stet run demo/memory.stet` runs it.

## Adding users to a running pool
**Open a latecomer with the pool's lowest balance.** Finding it visits every user, so read it once
for a whole batch:

```stet
import local/fairshares { Pool, Units }

pub fn add_latecomers(edit pool: Pool, names: [Str], guarantee: Units) {
  // An empty pool has no lowest balance, so its first users get your usual opening credit.
  lowest = pool.accounts.map((_, account) => account.credit).min() else 10
  for name in names { pool.add_user(name, guarantee, credit: lowest) }
}
```
They start behind everyone who has more, so they may have to wait to borrow. But the other choices
can do far worse:

- **The credit that the others opened with can be too little,** since balances tend to grow. If 100
  users with no guarantee have competed for 10 units for 1,000 rounds, a latecomer who opens as they
  did gets nothing for 9,010 rounds. With the lowest balance, that's 10 rounds.
- **The average can be too much,** since idle users raise it. If two busy users and an idle one,
  with guarantees of 2, have shared 12 units for 1,000 rounds, a latecomer with the average holds
  the busy ones to their guarantees for 222 rounds. With the lowest balance, the three get 4 each.

## Putting a ceiling on one user
Even with a memory, a user with a lot of credit can take all the spare capacity at once. A *ceiling*
is the most units that they get in one round, free ones included. Users start with none, even if
they were removed and added again.

```stet
pool.set_ceiling("bob", 6)     // The pool remembers it, as pool.accounts["bob"].ceiling.
pool.set_ceiling("bob", none)  // This takes it away.
```
Asking for more isn't an error. A user who reaches their ceiling counts as having all that they
asked for, and pays nothing for units that they don't get. The rest goes to the others by the usual
rules. If none of them can take it, it stays idle, even when leftovers are given away. `afresh`
keeps to the ceilings too, so it still shows only what credit has changed. Ceilings belong to a
pool, so `divide` has none.

- **A ceiling never cuts into a guarantee.** With a guarantee of 4 and a ceiling of 1, a user still
  gets up to 4. To hold them to less, lower their guarantee too.
- **A user with a ceiling spends their lead more slowly.** In the example above, with a memory of
  100, Bob takes 8 units and leaves Ann 2 for 93 rounds. With a ceiling of 6 he leaves her 4 from
  the start, but she gets no more than that for 182 rounds.
- **A ceiling can also build a lead,** from the allowance that its user can't spend. If Ann and Bob
  both ask for 10 from the start, with no memory, a ceiling of 3 puts him 730 credits ahead in 365
  rounds. Set a memory to limit that. With a memory of 30, his lead is 120.
- **What a ceiling frees can stay idle though another user wants it,** if they can't pay. Give
  leftovers away so that they get it.

## Calls
| Call | What it does |
|-|-|
| `Pool.new(capacity)` | Makes a pool with no users. |
| `pool.add_user(name, guarantee, credit)` | Adds a user, with that opening credit. |
| `pool.run_round(demands)` | Returns a `Share` for each user. Anyone who's left out of `demands` wants nothing. |
| `pool.accounts` | Has each user's guarantee, credit and ceiling, and the `totals` of their shares so far. Compare `totals.units` with `totals.afresh` to see what credit has changed. |
| `pool.average_credit()` | Gives the mean balance, rounded down, or `none` if there are no users. It's as quick in a large pool as in a small one. It isn't a safe opening credit for a latecomer. |
| `pool.remove_user(name)` | Removes a user, and returns their account. |
| `pool.set_guarantee(name, units)`, `pool.set_capacity(units)` | Changes one for later rounds. |
| `pool.set_ceiling(name, units)` | Sets a user's ceiling for later rounds, or takes it away if given `none`. |
| `pool.set_memory(rounds)` | Sets the memory for later rounds, or turns it off if given `none`. |
| `pool.set_gives_leftovers(is_on)` | Turns giving leftovers away on or off for later rounds. |
| `pool.settings` | Has the present `memory` and `gives_leftovers`. |
| `pool == other` | Is true if they have the same capacity, settings and accounts, with their users in the same order. Accounts include the opening credit and totals, so a restored pool seldom equals the original. Comparing just the `accounts` ignores the order, as with any Map. |
| `divide(capacity, requests, settings)` | Runs a round with no pool, on a list of `Request { guarantee, credit, demand }`, if you'd rather store the credits yourself. Pass settings such as `Settings { memory: 30, gives_leftovers: true }`, or leave them out. If you give leftovers away, add up each user's `free` and pass it as their request's `earlier_free`. Left out, that's zero, so the first requests always win the odd units. |

A pool lives in RAM. To carry on after a restart, save its settings and each user's guarantee,
credit and ceiling. Restore the settings, add the users in the same order, and set their ceilings.
Their totals then start from zero, so the pool forgets who has had free units, and the odd ones may
go to other users than they would have.

A call fails with `:overcommitted` if the guarantees would exceed the capacity, or with
`:name_taken` or `:unknown_user`. `Units` is an Int, and `Credit` and `TotalUnits` (the type of
`earlier_free`) are i128s. Passing a negative one panics, so check numbers from outside with
`Units.of(n)`, `Credit.of(n)` and `TotalUnits.of(n)`. A memory of zero or less panics too, so check
it with `Memory.of(n) else …`. Don't leave out the `else`, since `Memory.of` gives `none` for a bad
number, and passing that on would turn the memory off. The same goes for a ceiling and `Units.of`,
where it would take the ceiling away.

A round's time grows with the number of users, and only with the logarithm of the amounts. A million
users with amounts in the trillions took about 0.4 s a round, and about 0.7 s with both settings on
and credits up to 10^28. Each removal visits every user, which took about 25 ms in a pool of a
million, so removing thousands of them takes minutes.

## What's proved
For every round whose guarantees fit the capacity, under any settings (round_rules.stet and
round_laws.stet have the exact wording):
- Everyone gets at least the lesser of their demand and their guarantee, and no more than their
  demand. The allocations add up to no more than the capacity.
- Capacity is idle only if everyone is either satisfied or out of credit. With leftovers given away,
  it's idle only if everyone is satisfied.
- Each new balance is the old one, plus fading, the allowance and earnings, less one credit for each
  unit above the guarantee that wasn't free. It's never negative, and only what would take it over
  `max_credit` is forfeited.
- A lender earns at most one credit for each unit of their guarantee that they left unused. Up to
  that limit, all the credit that's spent goes to lenders.
- The users' credit as a whole shrinks by no more than what's forfeited. The credit of anyone who
  asks for no more than their guarantee can shrink only by fading.
- Each unit that's paid for goes to the richest borrower at that moment, and each credit that's
  earned goes to the poorest lender who still has a unit to lend.
- Credit fades exactly as described above, and not at all without a memory.
- Fading neither makes nor destroys credit, and never puts anyone ahead of someone who had more. No
  balance fades to above the highest or below the lowest that there was.
- Units are free only if leftovers are given away, and nobody who wants them can pay. They're split
  as equally as the demands allow, and the odd ones go to the lowest `earlier_free` among those who
  want more.
- Giving leftovers away adds each user's free units to their allocation, and changes nothing else in
  anyone's share.
- `afresh` meets the guarantees, and splits the rest as equally as the demands allow. Neither
  setting affects it.
- When those rules leave users tied for a unit or a credit, it goes to the earliest request.

If the guarantees don't fit, `divide` fails with `:overcommitted`. It never panics or hangs.

For a pool (pool_rules.stet and the claims in pool.stet have the exact wording):
- A round follows all the rules above, once each demand has been cut to the user's ceiling (but
  never to below their guarantee). So capacity can be idle while a user at their ceiling asks for
  more. Each user's `earlier_free` is their `totals.free`.
- Each share is the one that `divide` gives. It's returned under the right name, and recorded in
  that user's account.
- Under any settings, nobody's `units` or `afresh` is more than their ceiling, unless their
  guarantee is above it. Then they can get up to their guarantee, and no more.
- Nobody gets more free units than a user who still wants more, is below their ceiling, and has had
  fewer free units since they were added.
- A ceiling that the user's demand doesn't exceed changes nobody's share.
- A user's credit always equals their opening credit, plus all fading, allowances and earnings, less
  all that they've spent or forfeited. The guarantees never exceed the capacity.
- A call is refused exactly when a name is taken or unknown, or the guarantees would exceed the
  capacity. It then gives that reason, with any name that was at fault, and changes nothing. Only an
  unknown name can get a round refused.
- Adding, removing or changing one user leaves the others' accounts alone.
- A user starts with no ceiling. Only `set_ceiling` changes one, and it changes nothing else.
- Both settings start off. Only a setting's own call changes it, and that call changes nothing else.
- No call changes the order of the users who stay, and a newcomer goes last.
- Two pools are equal exactly when they're alike in every way, including the order of their users.
- No call hangs, and none panics except in adding to a user's `totals`.
- `average_credit` is the mean of the present balances, rounded down.

Where the proofs stop:
- They assume that RAM doesn't run out, and say that a call ends but not how soon.
- They take arguments to be in range. A negative amount, a credit over `max_credit` or a memory
  below 1 is checked at run time, and panics in the caller.
- They don't rule out one of a user's `totals` overflowing its i128. That's checked at run time, and
  panics. We reckon that it would take more than 10^19 rounds.
- They hold for whatever `max_credit` is. That it's 10^28 is only tested.
- If you call `divide` yourself, storing the credits and the counts of free units, and keeping the
  order, are up to you.

These are only tested:
- The wording of each failure's message, the examples above, and carrying on after a restart.
- That earlier free units move anyone's free units by one at most, and change nothing else.
- The advice and warnings on opening credit, latecomers, idle capacity, memories and ceilings.
- That a round of a million users with huge amounts finishes, with both settings off, with both on,
  with ceilings, and on leftovers alone.
- That adding 20,000 users to a million, reading the average before each, takes under a second. So
  do 20,000 changes to guarantees, ceilings, the capacity and the settings, each with a reading.

The tests also compare `divide` and pools with a model that lends one unit at a time. Their drawn
pools have up to eight users, reach the limit on credit, change their settings and ceilings, and go
on after refused calls. That model can't lend a huge capacity, so there a pool is compared with
`divide`.
