# Notes

## Rules that must always hold
These hold under any settings. A user who reaches their ceiling counts as having all that they asked
for.

1. I always get the lesser of my demand and my guarantee, whatever anyone's credit is.
2. I never get more than I asked for, and together we never get more than the capacity.
3. Capacity sits idle only when nobody who wants more can pay for it. With leftovers given away,
   it's idle only when everyone has all that they asked for.
4. Every credit that I gain or lose is accounted for, so my balance adds up exactly from my opening
   credit and my totals. I never spend what I don't have.
5. Spare capacity goes first to those with the most credit, and the poorest lenders are rewarded
   first.
6. If I keep within my guarantee, only fading can cost me credit. A round never shrinks our credit
   as a whole unless someone is at the limit.
7. Fading neither makes nor destroys credit, and never puts anyone ahead of someone who had more.
   No balance fades to above the highest or below the lowest that there was.
8. Free units change nobody's credit, and take nothing from anyone's guaranteed or paid units.
9. Among those who want more, the odd free units go to whoever has had the fewest free units, and
   only then to whoever was added first. Earlier free units decide nothing else.
10. Neither setting affects `afresh`.
11. I never get more than my ceiling in a round, free units included, and nor would I `afresh`. The
    one exception is rule 1: if my guarantee is above my ceiling, I never get more than my
    guarantee. A ceiling that my demand doesn't exceed changes nobody's share.
12. Changing a setting, a ceiling, a guarantee or the capacity changes that alone. Everyone's credit
    and totals, and all the other settings, ceilings and guarantees, stay as they were.
13. A call that's refused changes nothing.
14. I keep my place in the order for as long as I stay in the pool.
15. The average credit is exactly the mean of the present balances, rounded down. Reading it takes
    no longer in a large pool than in a small one.
16. Equal pools give the same answers.
17. My own claims can rely on all that's promised of `divide`, with no assumption that it returns.

## Other rules
- Leftovers are split with no regard to guarantees, or to what anyone paid for in that round.
- Rounding the allowance up makes credit grow even if all the capacity is used: with 100 users and
  10 units, each gains 0.9 a round. Fading doesn't stop that, since it only moves credit.
- A ceiling may be zero, or more than the capacity. Neither `set_ceiling` nor `set_guarantee` is
  refused for putting a ceiling below a guarantee.
- If a call has two things wrong with it, a taken or unknown name is reported before
  `:overcommitted`. A round reports the first unknown name in its demands, even if that name wants
  nothing.
- With an empty cache, `stet add` takes about as long as it does for commit 78d0e99, or less.
- Names are compared exactly, so case and spaces matter. The empty name is allowed.
