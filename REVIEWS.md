# Reviews

## 2027-01-07, at 075f1c7 (after ceilings)
**No bug found.**

### What I tried
- A separate program that adds the package, against a model written in Python: 6,000 pools and about
  164,000 rounds, mixed with every other call, refused calls and restarts as the README describes.
  They had many ties, amounts up to the largest Int, credit at the limit, and names that were empty,
  long, held a NUL, or differed only by case, a space or Unicode form. Every share, account and
  message agreed. The model let a guarantee beat a ceiling, as NOTES.md says.
- A negative ceiling, demand, guarantee or capacity, a memory of 0, and a credit over the limit.
  Each panics in the caller, as documented.
- 100,000 and a million users, all tied or with credit up to 10^28. Time grew about in step with the
  users. With a million, a round took 0.8 to 2.3 s, setting every ceiling 0.2 s, and a removal 60 ms.
  That's two or three times the README's figures, on other inputs.
- Both demos, and the gaps that README.md and NOTES.md name, which follow.

### For the owner to decide
Each of these follows the documented rules, but could hurt a user. The one that matters most is
first. Users are given as (guarantee, opening credit).

1. **A ceiling below a guarantee is accepted, and then exceeded.** Capacity 8: ann (4, 20) with
   ceiling 1, bob (4, 20). Both ask for 9, and ann gets 4. With ceiling 0 she still gets 4, while
   her account shows 0. Raising a guarantee does it too: at capacity 12, ann (2, 20) with ceiling 3
   gets 3, but gets 10 once her guarantee is 10. No call fails. This breaks the ticket's first rule,
   "Under any settings, I never get more than my ceiling in a round". I haven't counted it as a bug,
   because SPEC.md says that guarantees are always met, and the README states the exception. It's
   the open question in NOTES.md. Of its three choices, only refusing such calls keeps both rules
   word for word.
2. **A bad number that's checked without an `else` lifts a ceiling.** Capacity 12: ann (2, 20) with
   ceiling 3. `pool.set_ceiling("ann", Units.of(n))` builds with no warning. With n = -1 it succeeds,
   and she then gets all 12. `pool.set_memory(Memory.of(n))` with n = 0 turns the memory off.
3. **A memory alone doesn't always keep a pool busy,** though the README offers "the settings below"
   against running out of credit. Capacity 10, memory 100: ann (5, 90), bob (5, 0). Only ann asks,
   for 10. After 1,000 rounds bob holds all 90 credits, which are too few to fade, and 5 units sit
   idle. They also stay idle with memory 30, if nobody opens with credit.
4. **The odd free unit goes to the same user in every round.** Capacity 1, leftovers given away:
   ann (0, 0), bob (0, 0), cat (1, 0). Ann and bob each ask for 1. Over 1,000 rounds she gets 1,000
   units and he gets none, with or without a memory. That's the tie rule that was asked for.
5. **A ceiling can create a lead, as well as prolong one.** Capacity 10, leftovers given away:
   ann (2, 0), bob (2, 0) with ceiling 3. Both ask for 10 in every round. After 365 rounds bob has
   730 credits and ann has none. Take his ceiling away, and he holds her to her guarantee for 121
   rounds, or 58 with memory 100.
6. **The average credit can put a latecomer far ahead.** Capacity 12: three users (2, 10), two busy
   and one idle for 1,000 rounds. A latecomer who opens with the average, 1,336, is still holding
   both busy users to their guarantees 200 rounds later.
