# Reviews

## 2027-01-06, after `--shift`
**No bug found.**

### For the owner to decide
README.md or NOTES.md names each of these gaps. The first is the likeliest to hurt.

1. **A shift with no margin comes with no caution.** `-p 20000 --shift` advises 1/512, and prints no caution. An ordinary run of that rate, `-p 20000 -g 0.1953125`, does print one. With `-s 2` or `-s 3` it wears out, and with `-n 100000` it does so in 86 lifetimes, from year 959. So the rate that goes into the firmware is the one whose margin isn't shown. This happened to 13 shifts in 1,358 random runs, most of which had few lifetimes. Should rule 9's caution cover the shift?
2. **The shift isn't always the nearest, and the line doesn't say so.** `-f 18 --shift` gives 1/512, where the ticket's rule gives 1/1024, which wears out in all 1,000 lifetimes, from year 45. Passing it over is safe, and keeps rule 6. It happened 331 times in those runs. Is that what you want, or `Shift  none`?
3. **Lasts has no margin, and only README.md says so.** `-w 5` says that 37 bytes last at up to 35 turns a minute. At that pace, `-g 0.0555 -f 37 -p 35` wears out with seeds 1, 2 and 5, and in 6 of 30,000 lifetimes, from year 992.
4. **Very few lifetimes can make a rate look safe and exact.** `-f 2 -p 17000000 -g 3.8 -n 1 -s 1` advises 3.8%, "typically off by 0.50%", with no caution. Theory gives about 14%, and 95 of 100,000 lifetimes wear out.
5. **Power cuts aren't simulated,** so this couldn't be tried. As README.md says, a cut just after an erasure would lose a real wheel's whole tally.

### What was tried
- 1,358 random runs, with and without `--shift`, on up to 200 bytes, at paces from 1 to 17,000,000, with the usual rates or up to 30 named ones. The report was the same both ways, and its advice, star and caution agreed with its table. Each shift and its error agreed with a separate calculation and ordinary runs.
- 541 random plans, for goals from 1% to 100%. Each rate agreed with exact fractions. Needs and Lasts agreed with ordinary runs at the figure and one beyond it. A score was full just when the worst error met the goal.
- Three million lifetimes at 10%, 100% and 1000%, at the slowest and fastest paces. Every mean error was within 0.2% of zero.
- About 50 odd or borderline arguments, such as `-g -0`, `-g nan`, `-g 1e-999`, `-w 21e-1`, `--shift=false`, repeated options and the largest seed, and writing to a full disk. Each gave a report or a plain refusal, and none panicked.
- The largest runs, on four cores: `-f 4096` took 93 s, `-f 4096 -p 17000000 --shift` 127 s, and `-w 0.1` 63 s. README.md says about a minute for 4096 bytes, but the default run also took twice its stated time here.
