# Reviews

## 2027-01-06, after `--shift`
**No bug found.**

### For the owner to decide
README.md or NOTES.md names each of these gaps. The first is the likeliest to hurt.

1. **A shift with no margin comes with no caution.** `-p 20000 --shift` advises 1/512, and prints no caution. An ordinary run of that rate, `-p 20000 -g 0.1953125`, does print one. With `-s 2` or `-s 3` it wears out, and with `-n 100000` it does so in 86 lifetimes, from year 959. So the rate that goes into the firmware is the one whose margin isn't shown. This happened to 13 shifts in 1,358 random runs, most of which had few lifetimes. Should rule 9's caution cover the shift?
2. **The shift isn't always the nearest, and the line doesn't say so.** `-f 18 --shift` gives 1/512, where the ticket's rule gives 1/1024, which wears out in all 1,000 lifetimes, from year 45. Passing it over is safe, and keeps rule 6. It happened 331 times in those runs. Is that what you want, or `Shift  none`?
3. **Lasts has no margin, and only README.md says so.** `-w 5` says that 37 bytes last at up to 35 turns a minute. At that pace, `-g 0.0555 -f 37 -p 35` wears out with seeds 1, 2 and 5, and in 6 of 30,000 lifetimes, from year 992.
4. **Very few lifetimes can make a rate look safe and exact.** `-f 2 -p 17000000 -g 3.8 -n 1 -s 1` advises 3.8%, "typically off by 0.50%", with no caution. Theory gives about 14%, and 95 of 100,000 lifetimes wear out.
5. **Power cuts aren't simulated,** so this couldn't be tried. As README.md says, a cut just after an erasure would lose a real wheel's whole tally.

### What was tried
- 1,358 random runs, with and without `--shift`, on up to 200 bytes, at paces from 1 to 17,000,000, with the usual rates or up to 30 named ones. The report was the same both ways, and its advice, star and caution agreed with its table. Each shift and its error agreed with a separate calculation and ordinary runs.
- 541 random plans, for goals from 1% to 100%. Each rate agreed with exact fractions. Needs and Lasts agreed with ordinary runs at the figure and one beyond it. A score was full just when the worst error met the goal.
- Three million lifetimes at 10%, 100% and 1000%, at the slowest and fastest paces. Every mean error was within 0.2% of zero.
- About 50 odd or borderline arguments, such as `-g -0`, `-g nan`, `-g 1e-999`, `-w 21e-1`, `--shift=false`, repeated options and the largest seed, and writing to a full disk. Each gave a report or a plain refusal, and none panicked.
- The largest runs, on four cores: `-f 4096` took 93 s, `-f 4096 -p 17000000 --shift` 127 s, and `-w 0.1` 63 s. README.md says about a minute for 4096 bytes, but the default run also took twice its stated time here.

## 2027-01-06, a second look: the chart and the wear
**One bug found, in the chart.** The table and the advice are right in every case of it. The five gaps above are still open.

### Bug: the star can be labeled with just a rate that isn't the best
- **Input:** `-g 5 -g 4`, with everything else at its default.
- **What it did:** the plot has one point, which reads `★ 5%`, under the key `★ the best`. 4% is nowhere on the chart. The report then says `Best: 4% is the slowest growth that never wore out.`
- **The right answer:** the star is labeled 4%, or has no label. README.md says that it's the advised rate's point, "even where other rates share its cell", and NOTES.md that a label is left out "if it would also be beside another point". As it is, a maker who goes by the chart takes the less accurate rate. With the rates the other way round, `-g 4 -g 5` does read `★ 4%`.
- **Other inputs:** `-g 25 -g 20` labels the star 25%, `-g 1.2 -g 1.1` labels it 1.2%, and `-g 0.147 -g 0.146` labels it 0.147%. It happened in 60 of 1,500 random runs of a few named rates, many of them close together, and in none of 1,500 with the usual ten.
- **What the owner has asked for:** the ticket that added the star said that labels stay where they are, and its case `-g 0.144 -g 0.143 -g 0.145` has both 0.144% and the best rate, 0.143%, beside the star. So a star with both labels isn't counted here. None of the owner's cases has a star with just another rate's label.

### What was tried
- Those 3,000 charts, on 2 to 127 bytes and at paces up to 17,000,000, were read back by a separate program. The axis, the points, the star's place and the worn-out list agreed with the table. The usual ten rates were always distinct and in order, and ran from lasting to worn out.
- The share of lifetimes that wear out was compared with its calculated chance, at six rates on the edge, on 2 to 256 bytes and at both extreme paces. With 10,000 to two million lifetimes each, all were within one standard error.
- A separate program tossed a coin on every turn of 2,000 whole millennia, for `-f 2 -p 1 -g 1.79`. It wore out in 26% of them, give or take 1%, and this one does in 24.4%. Their mean erasures were 99.85 and 99.8.
- Neighboring seeds gave unrelated results, over 300 single lifetimes and 200 trials.
- 5,000 named rates, twenty million lifetimes, and a plan with a million each took under two seconds. The last two used under 30 MB.
- A slow non-blocking pipe got the whole of a 300 KB report, and an empty environment changed nothing. A closed output gave a message and exit code 1, and an interrupted run printed nothing.
- The built program passes all 24 of the owner's cases.
