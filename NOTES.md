# Notes

## Open questions
- **When has a counter "used up its erasures"?** The spec also says that the flash survives a hundred of them. So the hundredth erasure works, and the counter is worn out on the turn that needs one more. The alternative is to call it worn out at the hundredth, which changes the advice: `--flash 2 --pace 5` would get 2.7% in place of 2.04%.
- **Can the power fail?** The spec doesn't say so, and it isn't simulated. The scrap is one erase block, so a real wheel that lost power between an erasure and the next write would lose its tally, and read 0. The alternative is two blocks that take turns.
- **Should the advice leave a margin?** It goes only by the lifetimes that were tried. `-g 0.139 -n 100` advises 0.139%, though 6 of 1,000 lifetimes wear out at that rate. README.md warns of this, but the report doesn't. The alternative is to warn there, or to pass over a rate that reached its last erasure.

## Rules that must always hold
1. Between erasures, the flash only clears bits.
2. The flash is never erased more than a hundred times. A counter that needs more is reported as worn out, and no other counter is.
3. Until the counter wears out, the value read from flash is the last one stored.
4. Skipping ahead gives the same results, statistically, as simulating every turn.
5. Estimates average out near the true count.
6. I'm never advised to use a growth rate that wore out.
7. The same options and seed give the same report.
8. No report has a rate above 1000%, whether I named the rates or not.

## Other rules
- A year is 365.25 days, the wheel never rests, and years are counted from 1.
- Rates are listed in the order given, and a rate's results don't depend on which others are tried.
- Counters that wear out are a result, so the exit code is still 0. It's 2 for a bad option, and 1 if the report can't be written.
- A chart label is left out if it has no room, or if it would also be beside another point. The table always has every rate.
