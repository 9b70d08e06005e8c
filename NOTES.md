# Notes

## Rules that must always hold
1. Between erasures, the flash only clears bits.
2. The flash is never erased more than a hundred times. A counter is worn out on the turn that needs a 101st erasure. It's reported as worn out, and no other counter is.
3. Until the counter wears out, the value read from flash is the last one stored.
4. Skipping ahead gives the same results, statistically, as simulating every turn.
5. Estimates average out near the true count.
6. I'm never advised to use a growth rate that wore out, or shown a score for one.
7. The same options and seed give the same report.
8. No report has a rate above 1000%, whether I named the rates or not.
9. The best rate, a shift and a Lasts pace are each followed by a caution exactly when at least one lifetime reaches its hundredth erasure in an ordinary run of that advice. For a Lasts pace, that's a run at that pace, with the plan's rate and the flash used.
10. The plot has one star when a rate is advised, at that rate's point, and none otherwise. The only label that's ever beside it is that rate's.
11. With the plan's rate and my pace, lifetimes and seed, an ordinary run on the flash needed has neither a worn-out lifetime nor a caution. One byte fewer, where that's allowed, has one or the other.
12. An ordinary run on the flash used wears nothing out at the Lasts pace. One turn a minute faster, where that's allowed, wears something out.
13. The shift's error is the one that an ordinary run of its rate shows.
14. With `--shift`, the report above the blank line is exactly what I get without it.

## Other rules
- A year is 365.25 days, the wheel never rests, and years are counted from 1.
- A rate's results don't depend on which others are tried.
- The exit code is 2 for a bad option, and 1 if the report can't be written.
- Chart labels are placed in the order of the rates, and the star gets at most one, even if its rate was named twice. Other rates in the star's cell take up no room. Any label is left out if it has no room, or if it would also be beside another point.
- A rate too large for a float, such as `-g 1e999`, is refused as not being a number, so its message doesn't give the range.
- A goal goes by its value and not its spelling, so `-w 2.100` and `-w 21e-1` both mean 2.1%. It's never rounded, so `-w 1.125` is refused.
- A plan's percents print as the table's rates do. Its lifetimes and turns have commas and singulars, and its bytes have no commas.
- `--shift` with `--within` is refused by a message that names `--shift`, even if `--growth` is given too.
