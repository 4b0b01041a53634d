# Reviews

## 2027-01-07, at 075f1c7 (after ceilings)
**No bug found.**

### What I tried
- A separate program that adds the package, against a model written in Python: 6,000 pools and about
  164,000 rounds, mixed with every other call, refused calls and restarts as the README describes.
  They had many ties, amounts up to the largest Int, credit at the limit, and names that were empty,
  long, held a NUL, or differed only by case, a space or Unicode form. Every share, account and
  message agreed. The model let a guarantee beat a ceiling, as NOTES.md says.
- A negative ceiling, demand, guarantee or capacity, a memory of 0, and a credit over the limit.
  Each panics in the caller, as documented.
- 100,000 and a million users, all tied or with credit up to 10^28. Time grew about in step with the
  users. With a million, a round took 0.8 to 2.3 s, setting every ceiling 0.2 s, and a removal 60 ms.
  That's two or three times the README's figures, on other inputs.
- Both demos, and the gaps that README.md and NOTES.md name, which follow.

### For the owner to decide
Each of these follows the documented rules, but could hurt a user. The one that matters most is
first. Users are given as (guarantee, opening credit).

1. **A ceiling below a guarantee is accepted, and then exceeded.** Capacity 8: ann (4, 20) with
   ceiling 1, bob (4, 20). Both ask for 9, and ann gets 4. With ceiling 0 she still gets 4, while
   her account shows 0. Raising a guarantee does it too: at capacity 12, ann (2, 20) with ceiling 3
   gets 3, but gets 10 once her guarantee is 10. No call fails. This breaks the ticket's first rule,
   "Under any settings, I never get more than my ceiling in a round". I haven't counted it as a bug,
   because SPEC.md says that guarantees are always met, and the README states the exception. It's
   the open question in NOTES.md. Of its three choices, only refusing such calls keeps both rules
   word for word.
2. **A bad number that's checked without an `else` lifts a ceiling.** Capacity 12: ann (2, 20) with
   ceiling 3. `pool.set_ceiling("ann", Units.of(n))` builds with no warning. With n = -1 it succeeds,
   and she then gets all 12. `pool.set_memory(Memory.of(n))` with n = 0 turns the memory off.
3. **A memory alone doesn't always keep a pool busy,** though the README offers "the settings below"
   against running out of credit. Capacity 10, memory 100: ann (5, 90), bob (5, 0). Only ann asks,
   for 10. After 1,000 rounds bob holds all 90 credits, which are too few to fade, and 5 units sit
   idle. They also stay idle with memory 30, if nobody opens with credit.
4. **The odd free unit goes to the same user in every round.** Capacity 1, leftovers given away:
   ann (0, 0), bob (0, 0), cat (1, 0). Ann and bob each ask for 1. Over 1,000 rounds she gets 1,000
   units and he gets none, with or without a memory. That's the tie rule that was asked for.
5. **A ceiling can create a lead, as well as prolong one.** Capacity 10, leftovers given away:
   ann (2, 0), bob (2, 0) with ceiling 3. Both ask for 10 in every round. After 365 rounds bob has
   730 credits and ann has none. Take his ceiling away, and he holds her to her guarantee for 121
   rounds, or 58 with memory 100.
6. **The average credit can put a latecomer far ahead.** Capacity 12: three users (2, 10), two busy
   and one idle for 1,000 rounds. A latecomer who opens with the average, 1,336, is still holding
   both busy users to their guarantees 200 rounds later.

## 2027-01-07, at ee0fdef (a second look)
**One bug, of speed. No wrong answer found.** Users are given as (guarantee, opening credit).

### Bug: adding latecomers at the average credit takes minutes
- **Input.** Capacity 10,000,000, with a million users (1, 10). Add 20,000 more, each with the
  opening credit that the README offers as a guide:
  `for i in 0..20000 { pool.add_user("v{i}", 1, pool.average_credit() else 10) }`.
- **Right answer.** Seconds at most. The README offers pools of a million users, and warns only that
  removals are slow. Adding the first million took 0.3 s.
- **What it did.** It took 214 s in a release build. Filling an empty pool that way took 17 s for
  100,000 users, and 75 s for 200,000. The accounts were right. A caller who knows can avoid it:
  reading the average once, before the loop, gave the same pool in 27 ms.

### What I tried
- `divide` with no pool, from a released program that adds the package, against a new Python model.
  I tried all 1.3 million rounds on a small grid with up to three users, and 100,000 with up to
  1,000 users and amounts next to powers of two or the limits. About a third were overcommitted.
  Every share and refusal agreed. The tests also match the ticket's six cases.
- Writing to a pool's accounts or settings from outside, or forging a pool. The compiler refuses.
- A million removals and additions in a pool of 100, among rounds and changes of ceiling. It didn't
  slow down, and an earlier copy of the pool kept its first user's account.
- Forty tasks that raced for 25 places in one pool, through a shared port. Their totals added up.
- Times, with 100,000 names of up to 1,000 bytes that differ only at the start, middle or end (under
  1 s), and with a million credits that are tied, sorted, reversed or have outliers (0.2 to 1.6 s).

### For the owner to decide
These follow the documented rules, and are in addition to the six above, which are still open.

7. **A latecomer can get nothing for thousands of rounds,** since the rounded-up allowance inflates
   credit. Capacity 10, leftovers given away: 100 users (0, 10), who each ask for 1 in every round.
   After 1,000 rounds they average 910 credits, though nobody has lent or held back. One more joins
   with the same (0, 10), and gets nothing for 9,010 rounds, or 1,435 with memory 100. Opening with
   the average cuts that to 10, but that choice goes wrong in case 6.
8. **A small lead may never fade, however large the balances.** Capacity 0, memory 100:
   ann (0, 1,000,000), bob (0, 1,000,199). After 10,000 rounds the balances are the same. The README
   says that a memory does little if it's long compared with the balances, but it's the gap between
   them that counts.
9. **Turning a memory on can make a busy pool idle.** Capacity 100: ann and bob (50, 50) take turns
   to ask for 100, and eight users (0, 0) ask for nothing. Over 1,000 rounds nothing is idle with no
   memory, but 24% is with memory 7, and 40% with memory 1, as the credit fades to the eight.
10. **What a ceiling frees can stay idle, though another user wants it.** Capacity 10: ann (2, 0),
    bob (2, 0) with ceiling 2. Both ask for 10. Ann gets 5 a round, just as with no ceiling, and 3
    stay idle, since bob still gets half of the allowance. With leftovers given away she gets 8.
11. **At the limit on credit, the first user wins every round.** Capacity 1: ann and bob open with
    (0, `max_credit`), as a caller might to mean "unlimited", and each asks for 1. Over 1,000 rounds
    she gets 1,000 units and he gets none, with or without a memory, since what he saves is
    forfeited. If they open with a million, they get 500 each.
12. **`==` on pools ignores the order of the users,** which decides ties. A pool of ann and then bob
    equals one of bob and then ann, so `==` can't show that a pool was restored in the right order.
