# Notes

## Open questions
SPEC.md is a brief, and leaves these to the owner. Each says what the package does today.

- **How is capacity that's guaranteed to nobody paid for?** Every borrowed unit costs one credit.
  Before each round, every user gets the same allowance of credit: the unguaranteed capacity divided
  by the number of users, rounded up. Without it, credit would drain away, and that capacity would
  end up idle for good. A larger guarantee doesn't bring a larger allowance. Rounding up makes credit
  grow even if all the capacity is used: with 100 users and 10 units, each gains 0.9 a round.
- **What credit should a latecomer get?** The caller chooses, and neither obvious choice is always
  fair. With the founders' opening credit, a latecomer to an old pool can wait thousands of rounds to
  borrow. With `average_credit`, one idle user's savings can put them ahead of every busy user for
  hundreds. The alternatives are to offer a median, or to let old credit expire.
- **Should a leaver's credit be shared among those who stay?** Today it leaves with them. If all the
  capacity is guaranteed, that can leave nobody able to borrow, until the caller steps in.
- **Do large pools need to remove many users at once?** Each removal visits every user. A call that
  took a list of names could do them all in one pass.
- **May a user go into debt?** No, since the brief speaks of users who can't pay. So if all capacity
  is guaranteed and nobody has credit, nobody can ever borrow. The caller chooses each user's
  opening credit, and there's no default.
- **Is a lender paid for a share that nobody borrows?** No, only for units that are borrowed. Unused
  guarantees are lent before unguaranteed capacity, so lenders earn as much as they can.
- **What is "dividing each round afresh"?** Guarantees are met, and the rest is split equally among
  those who want more, up to their demands, with no regard to credit.
- **What happens when credit reaches its limit?** The round goes on, and whatever would take a balance
  over `max_credit` is forfeited, and recorded in that user's share and totals. The alternative is to
  refuse the round, which would cost everyone their guarantee. From small balances, reaching the limit
  takes about a billion rounds at the largest capacity.

## Rules that must always hold
1. I always get the lesser of my demand and my guarantee, whatever anyone's credit is.
2. I never get more than I asked for, and together we never get more than the capacity.
3. Capacity sits idle only when nobody who wants more can pay for it.
4. Every credit that I gain or spend is accounted for exactly, and I never spend what I don't have.
5. Spare capacity goes first to those with the most credit.
6. The poorest lenders are rewarded first.
7. A call that's refused changes nothing.
8. A round never costs me credit if I keep within my guarantee, and never shrinks our credit as a whole
   unless someone is at the limit.
9. I keep my place in the order for as long as I stay in the pool.

## Other rules
- Priority is decided unit by unit, so two borrowers take turns once their credit is level.
- A tie goes to the user who was added first. That holds for borrowers, for lenders, and for the odd
  units of a fresh division.
- Adding a user again after removing them opens a new account, last in order.
- Changing a guarantee or the capacity leaves all credit as it was.
- If a call has two things wrong with it, a taken or unknown name is reported before `:overcommitted`.
  A round reports the first unknown name in its demands, even if that name wants nothing.
- Names are compared exactly, so case and spaces matter.
