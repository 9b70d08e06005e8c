# Thousand-Year Prayer Wheel

A prayer wheel is to turn for a thousand years, and keep its tally on a scrap of flash memory that survives only a hundred erasures. Counting every turn would wear out 16 bytes within a day. This command shows the wheel's maker how good an approximate tally can be.

The tally is a **Morris counter**. It stores a small number, and on each turn it has a chance of raising that number by one. The chance falls as the number climbs, so writes grow rarer, and the number gives an estimate of the true count.

The counter's **growth rate** is how much more each step is worth than the one before. At 100% the steps double, and at 0% it counts exactly. Slower growth is more accurate, but wears the flash faster. A counter is **worn out** when it needs a 101st erasure.

A **lifetime** is one simulated thousand years of one wheel. Chance makes each one different, so the command runs many lifetimes at each of several growth rates, and advises the slowest rate that never wore out.

## Choosing a growth rate
Build the command and run it, from the top of this project:

    stet build -o tmp/prayer-wheel
    tmp/prayer-wheel

```text
Wheel  30 turns a minute for 1,000 years: 15,778,800,000 turns
Flash  16 bytes and 100 erasures: enough to count to 12,220
Trial  1,000 lifetimes at each growth rate, from seed 108

Typical error     ● a growth rate, as measured     ★ the best     ⠤⠤ theory
30% ┤⢰                                                            ┃ worn out
    │ ⡇                                                           ┃ × 0.138%
20% ┤ ● 9%                                                        ┃ × 0.125%
    │ ⠸⡀                                                          ┃
    │  ⢧                                                          ┃
    │  ⠈● 3.3%                                                    ┃
10% ┤   ⠈⢧⡀                                                       ┃
    │     ⠙● 1.6%                                                 ┃
    │       ⠙⢦⡀  0.76%                                            ┃
    │         ⠈⠓⠦●                                                ┃
    │             ⠉⠓⠦⢄⣀   0.42%                                   ┃
 5% ┤                 ⠈⠉⠓⠲●⢤⣀⡀        0.26%                       ┃
    │                        ⠉⠉⠓⠒⠲⠤⢤⣀⣀●           0.19%           ┃
    │                                 ⠈⠉⠉⠓⠒⠒⠦⠤⠤⢄⣀⣀●       0.143%  ┃
 3% ┤                                              ⠉⠉⠉⠙⠒⠒⠒⠲⠤⠤⠤⠤★⣀⣀┃
    │                                                             ┃
 2% ┤                                                             ┃
    └┬───────────┬───────────┬───────────┬───────────┬───────────┬┚
     0          20          40          60          80          100 erasures

Growth      Mean      Most  Typical    Mean    Worst  Lifetimes
  rate  erasures  erasures    error   error    error  worn out
    9%       1.9         2   21.00%  -0.34%  +90.18%  none
  3.3%       5.0         5   12.36%  -0.10%  +51.61%  none
  1.6%       9.9        10    8.74%  -0.31%  +31.35%  none
 0.76%      20.0        20    6.24%  -0.13%  +22.72%  none
 0.42%      35.0        35    4.58%  -0.23%  +18.29%  none
 0.26%      55.0        56    3.63%  +0.03%  +10.96%  none
 0.19%      74.4        75    3.12%  +0.07%   +9.40%  none
0.143%      97.3        98    2.60%  +0.03%   +7.73%  none
0.138%     100.0       100        -       -        -  952, from year 882
0.125%     100.0       100        -       -        -  1,000, from year 200

Best: 0.143% is the slowest growth that never wore out.
Its tally is typically off by 2.60%, or 26.0 years of turning.
```

The advice is in the last two lines. With 16 bytes of flash and 30 turns a minute, use a growth rate of 0.143%, and expect the final tally to be off by about 2.6%.

The chart plots each rate's typical error against the erasures that it used, and the curve is what theory predicts. The star is the advised rate. Rates that wore out are listed to the right. A crowded chart leaves out some labels, but the table always has every rate.

The table's errors compare each lifetime's final estimate with the true count. The typical error is their root mean square. The mean error keeps their signs, so it's near zero, and the worst is the one furthest from zero. A rate that wore out in any lifetime shows no errors, since its survivors are just the counters that ran low. Its row says how many wore out, and the year of the first. If every rate wore out, there's no advice and no star.

If any lifetime of the advised rate reached its hundredth erasure, the rate has no margin, and the report ends with one more line:

    Caution: it reached the last erasure, so another lifetime could wear out.

### How far to trust it
- **All advice and cautions go by the lifetimes tried.** More lifetimes, or another seed, can wear out a rate that lasted, or call for more flash or a slower pace.
- **Very few lifetimes promise little,** even with no caution. Run more before you trust a rate near the edge. Growth far above 100% needs more too, since its rare, huge overcounts are what bring the average back to the true count. That's why a rate above 1000% is refused.
- **Power cuts aren't simulated.** The flash is erased all at once, so a cut just after an erasure would lose a real wheel's tally.

## Planning a wheel
To start from a promise, such as "right to within 5%", give it as a goal:

    tmp/prayer-wheel --within 5

That prints the ordinary report for one rate, and then a plan:

    Goal   within 5%, with a growth rate of 0.0555%
    Needs  37 bytes
    Score  995 of 1,000 lifetimes ended within 5%
    Lasts  at up to 35 turns a minute, on 37 bytes
    Caution: at that pace it reached the last erasure, so another lifetime could wear out.

- **Goal** gives the rate to use, which is the goal squared and divided by 450, rounded down to three significant digits. The goal then covers three typical errors, so a few lifetimes may still miss it.
- **Needs** is the least flash on which no lifetime reaches its hundredth erasure, or "more than 4096 bytes". The report is for that flash, or for 4096 bytes if none is enough. To check a chip that you already have, give its size with `--flash`, which doesn't change what's needed.
- **Score** counts the report's lifetimes whose final error, in either direction, is at most the goal. It's left out if any of them wore out.
- **Lasts** is the fastest pace, up to 17,000,000 turns a minute, at which no lifetime wears out on the report's flash. If the chip is too small, this is below your own pace, or "no pace".
- **The caution** follows if any lifetime reaches its hundredth erasure at the Lasts pace. One usually does, so run more lifetimes before you turn a wheel that fast. The report above may have its own caution, which is about your pace.

## A rate for firmware
A small controller grows its counter by a bit shift, so its rate has to be 1/1, 1/2, 1/4 and so on. Shift 0 is 100%, and each further shift halves the rate. To be told which to use, run:

    tmp/prayer-wheel --shift

That prints the ordinary report, and then a blank line and the shift:

    Shift  9: use a growth rate of 1/512, typically off by 3.10%

You get the shift that's nearest to the report's best rate by ratio, whether it's faster or slower. If that one wears out in any lifetime, you get the next faster shift that lasts. The error is that of the shift's own rate, with your flash, pace, lifetimes and seed. If every rate in the report wore out, the line is `Shift  none`.

If the shift's rate reached its hundredth erasure in any lifetime, a caution follows it, as with `--pace 20000 --shift`:

    Shift  9: use a growth rate of 1/512, typically off by 3.13%
    Caution: it reached the last erasure, so another lifetime could wear out.

The report keeps its own star and caution, which are about its best rate, so a run can have two cautions. To see how near the shift comes to its last erasure, run its rate, which for 1/512 is `--growth 0.1953125`.

## Options
| Option | Default | Meaning |
|-|-|-|
| `-g`, `--growth PERCENT` | ten rates that suit the flash and pace | A rate to try, from 0 to 1000, which can be repeated. 0 counts exactly, and 100 is Morris's doubling counter |
| `-w`, `--within PERCENT` | no plan | The goal to plan for, from 0.1 to 100 in steps of 0.01. It can't be used with `--growth` |
| `--shift` | no shift | Recommend a rate that firmware can do with a bit shift. It can't be used with `--within` |
| `-f`, `--flash BYTES` | 16, or what a goal needs | The size of the flash, from 2 to 4096 |
| `-p`, `--pace TURNS` | 30 | Turns per minute, from 1 to 17,000,000 |
| `-n`, `--lifetimes COUNT` | 1000 | Lifetimes at each rate |
| `-s`, `--seed NUMBER` | 108 | The same seed gives the same report, on any number of cores |

    tmp/prayer-wheel --flash 2 --pace 5                  # a slow wheel, with two bytes
    tmp/prayer-wheel -g 0.14 -g 0.139 -g 0.138 -n 10000  # a closer look at the edge

The time grows with the flash and the lifetimes. On four cores, the default run takes about 0.3 seconds, and `--flash 4096` takes about a minute and a half. A plan runs up to four trials of its rate, and `--within 1` takes at most five times as long as its ordinary report. That's about 9 seconds, and the tightest goal takes about a minute. A shift adds one trial, or two if the nearest wears out.

## How it works
- **The counter.** With a growth rate of a, a counter that holds c goes up on each turn with probability (1 + a)^-c, and stands for ((1 + a)^c - 1) / a turns. In theory, that's typically off by √(a / 2) of the count.
- **Skipping ahead.** The wait for the next increment is drawn directly, so a lifetime takes thousands of steps in place of billions.
- **The flash.** One byte counts the erasures, and each increment clears one bit of the rest. The flash is erased only when none is left, and the final estimate is read from its bytes.
- **Planning.** A lifetime draws the same waits on any flash and at any pace, which only decide where it stops. So one trial on the most flash gives the size needed, and one at the fastest pace gives the Lasts pace.

## What's proved, and what's only tested
`stet prove --thorough` runs the proofs, and `stet test --thorough --scripts` runs the tests.

### Proved
These hold for every choice of options, in any run that finishes without a panic. The proofs rely on the claims of Stet's own libraries.

- **The flash** only has bits cleared between erasures, and takes a hundred erasures but no more. It always reads back the last value stored.
- **A lifetime** stores every increment that it draws, until its turns are over or it needs a 101st erasure. It's worn out in just that second case.
- **The report** is for your flash, pace, lifetimes and seed, and for any rates that you name, in your order. A rate counts as lasting exactly when all its lifetimes did, and the slowest such rate is advised. For any other, the number that wore out and the turn of the first are right.
- **A plan** needs the least flash on which no lifetime reaches its hundredth erasure, and lasts at the fastest pace at which none wears out. It finds no size or no pace only if there is none. It has no score if a lifetime of its report wore out.
- **A shift** that's advised never wore out, has the error of an ordinary run of its rate, and leaves the report's results as they were. A shift is passed over for a faster one only if it wears out.
- **A caution** follows the best rate, the Lasts pace or the shift exactly when a lifetime of that advice reached its hundredth erasure.
- **The output** is the report, then any plan or shift that you asked for, and nothing else. With valid options, the exit code is 0 exactly when writing it succeeds. No clock, file, environment variable or outside randomness affects it.

### Only tested
The statistical tests use fixed seeds.

- **The waits have the right lengths.** Skipping ahead agrees with tossing a coin on every turn, on runs of up to 1,480 turns. For two fast-growing counters, it also agrees with the exact chances over a whole millennium.
- **The statistics are right.** That covers the errors, the score and the table's erasures. Estimates average out near the true count, with the spread that theory gives, up to the fastest pace and the most flash.
- **The right rates are chosen** as the usual ten, for a goal, for a shift, and as the shift that's nearest to the best rate.
- **The printed text shows what was worked out.** That covers the wording, the table, the lines of a plan or a shift, and the chart with its star and labels. The samples on this page are the ones that the program prints.
- **The options are read correctly,** a seed gives the same report on one core or three, and `--within 1` keeps to its time limit.

The options' ranges, the limit of 1000% on the usual ten rates, and any index or sum that the compiler couldn't prove safe are checked as the program runs.
