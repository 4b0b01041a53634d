# fairshares
Divides capacity in each round among users with changing demands. Those who lend unused shares earn
credit, which gives them priority in later bursts.

Add it to a Stet project with `stet add PATH_TO_THIS_FOLDER local/fairshares`, and then:

```stet
import local/fairshares { Pool }

fn main() {
  var pool = Pool.new(10)
  for name in ["ann", "bob", "cat"] { pool.add_user(name, guarantee: 2, credit: 5) }

  // Cat wants nothing at first, and earns credit when the others borrow her guarantee.
  _ = pool.run_round(Map.of_pairs([("ann", 5), ("bob", 5)]))

  shares = pool.run_round(Map.of_pairs([("ann", 5), ("bob", 5), ("cat", 6)]))
  for name, share in shares {
    Console.print("{name} gets {share.units} ({share.afresh} afresh), credit {share.credit}")
  }
}
```
```text
ann gets 2 (4 afresh), credit 6
bob gets 2 (3 afresh), credit 6
cat gets 6 (3 afresh), credit 7
```
demo/main.stet is a longer example, which `stet run demo/main.stet` builds and runs.

## How a round works
1. Every user gets an *allowance* of credit: the capacity that's guaranteed to nobody, divided by the
   number of users and rounded up.
2. Every user gets the lesser of their demand and their guarantee.
3. The rest is lent a unit at a time, for one credit each, to whoever wants more and has the most
   credit. Nobody goes into debt.
4. That credit goes to the poorest user who still has unused guarantee to lend. Once all of that has
   been lent, units come from the unguaranteed capacity, and the credit goes to nobody.
5. Any credit above `max_credit` (10^28) is *forfeited*.

Ties go to the user who was added first. A user's `Share` has their allocation (`units`), their new
balance (`credit`) and what changed it (`allowance`, `earned`, `spent` and `forfeited`). For
comparison, `afresh` is what they'd get with no memory: step 2, and then an equal split among those
who want more.

**Give users some opening credit.** It's how much they can borrow before they've earned any. If all
the capacity is guaranteed and nobody has credit, nobody can ever borrow. The busy users can also run
out for good, if the lenders never spend their credit or leave with it. To prevent that, leave some
capacity unguaranteed, so that there's an allowance.

## Calls
| Call | What it does |
|-|-|
| `Pool.new(capacity)` | Makes a pool with no users. |
| `pool.add_user(name, guarantee, credit)` | Adds a user, with that opening credit. |
| `pool.run_round(demands)` | Returns a `Share` for each user. Anyone who's left out of `demands` wants nothing. |
| `pool.accounts` | Has each user's guarantee and credit, and the `totals` of their shares so far. Compare `totals.units` with `totals.afresh` to see what memory has changed. |
| `pool.average_credit()` | Gives the mean balance, as a guide to a latecomer's opening credit, since balances tend to grow. A long-idle user raises it, so it can put the latecomer far ahead of the busy users. |
| `pool.remove_user(name)` | Removes a user, and returns their account. |
| `pool.set_guarantee(name, units)`, `pool.set_capacity(units)` | Changes one for later rounds. |
| `divide(capacity, requests)` | Runs a round with no pool, on a list of `Request { guarantee, credit, demand }`, if you'd rather store the credits yourself. |

A pool lives in memory. To carry on after a restart, save each user's guarantee and credit, and add
them again in the same order. Their totals then start from zero.

A call fails with `:overcommitted` if the guarantees would exceed the capacity, or with `:name_taken`
or `:unknown_user`. `Units` is an Int and `Credit` an i128, and passing a negative one panics, so
check numbers from outside with `Units.of(n)` and `Credit.of(n)`.

A round's time grows with the number of users, and only with the logarithm of the amounts. A million
users with amounts in the trillions took about 1.3 s a round. Each removal visits every user, which
took about 25 ms in a pool of a million, so removing thousands of them takes minutes.

## What's proved
For every round whose guarantees fit the capacity (rules.stet and laws.stet have the exact wording):
- Everyone gets at least the lesser of their demand and their guarantee, and no more than their
  demand. The allocations add up to no more than the capacity.
- Capacity is idle only if everyone is either satisfied or out of credit.
- Each new balance is the old one, plus the allowance and earnings, less one credit for each unit above
  the guarantee. It's never negative, and only what would take it over `max_credit` is forfeited.
- Nobody earns more than they left unused, and lenders together earn all that was spent, up to what
  they left unused.
- The users' credit as a whole shrinks by no more than what's forfeited. The credit of anyone who asks
  for no more than their guarantee never shrinks.
- The richest borrowers are served first, and the poorest lenders are rewarded first.
- `afresh` meets the guarantees, and splits the rest as equally as the demands allow.
- Each of those ties goes to the earlier request.

`divide` refuses every other round as `:overcommitted`. It never panics or hangs.

For a pool:
- A round gives each user the share that `divide` does for the stored accounts, and records it. The
  guarantee, the limits, the rule on idle capacity and the new balance are also proved of the share
  that's found under each user's name.
- A user's credit always equals their opening credit, plus all allowances and earnings, less all that
  they've spent or forfeited. The guarantees never exceed the capacity.
- A call is refused exactly for the reasons above. It then gives the failure for that reason, with
  the name that was at fault, and changes nothing. So only an unknown name can stop a round.
- Adding, removing or changing one user leaves the others' accounts alone.
- No call changes the order of the users who stay, and a newcomer goes last.
- No call hangs, and none panics unless one of a user's `totals` overflows its i128. That's checked at
  run time, and would take more than 2^64 rounds.
- `average_credit` is the mean of the balances, rounded down.

Where the proofs stop:
- They assume that memory doesn't run out, and say that a call ends but not how soon.
- They take arguments to be in range. A negative amount, or a credit over `max_credit`, is checked at
  run time, and panics in the caller.
- They hold for whatever `max_credit` is. That it's 10^28 is only tested.
- If you call `divide` yourself, storing the credits and keeping the order are up to you.

These are only tested: the wording of each failure's message, the example above, carrying on after a
restart, the warnings about opening credit, and that a round of a million users with huge amounts
finishes.

The tests also compare `divide` and pools with a model that lends one unit at a time. Their drawn
pools have up to eight users, reach the limit on credit, and go on after refused calls. That model
can't lend a huge capacity, so there a pool is compared with `divide`.
