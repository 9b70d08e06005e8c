# Thousand-Year Prayer Wheel

A prayer wheel is to turn for a thousand years, and keep its tally on a scrap of flash that survives a hundred erasures. This command shows how good that tally can be. It simulates Morris counters at several growth rates, over many seeded lifetimes, and charts their error against their wear.

    stet build -o tmp/prayer-wheel
    tmp/prayer-wheel

```text
Wheel  30 turns a minute for 1,000 years: 15,778,800,000 turns
Flash  16 bytes and 100 erasures: enough to count to 12,220
Trial  1,000 lifetimes at each growth rate, from seed 108

Typical error     ● a growth rate, as measured     ★ the best     ⠤⠤ theory
30% ┤⢰                                                            ┃ worn out
    │ ⡇                                                           ┃ × 0.138%
20% ┤ ● 9%                                                        ┃ × 0.125%
    │ ⠸⡀                                                          ┃
    │  ⢧                                                          ┃
    │  ⠈● 3.3%                                                    ┃
10% ┤   ⠈⢧⡀                                                       ┃
    │     ⠙● 1.6%                                                 ┃
    │       ⠙⢦⡀  0.76%                                            ┃
    │         ⠈⠓⠦●                                                ┃
    │             ⠉⠓⠦⢄⣀   0.42%                                   ┃
 5% ┤                 ⠈⠉⠓⠲●⢤⣀⡀        0.26%                       ┃
    │                        ⠉⠉⠓⠒⠲⠤⢤⣀⣀●           0.19%           ┃
    │                                 ⠈⠉⠉⠓⠒⠒⠦⠤⠤⢄⣀⣀●       0.143%  ┃
 3% ┤                                              ⠉⠉⠉⠙⠒⠒⠒⠲⠤⠤⠤⠤★⣀⣀┃
    │                                                             ┃
 2% ┤                                                             ┃
    └┬───────────┬───────────┬───────────┬───────────┬───────────┬┚
     0          20          40          60          80          100 erasures

Growth      Mean      Most  Typical    Mean    Worst  Lifetimes
  rate  erasures  erasures    error   error    error  worn out
    9%       1.9         2   21.00%  -0.34%  +90.18%  none
  3.3%       5.0         5   12.36%  -0.10%  +51.61%  none
  1.6%       9.9        10    8.74%  -0.31%  +31.35%  none
 0.76%      20.0        20    6.24%  -0.13%  +22.72%  none
 0.42%      35.0        35    4.58%  -0.23%  +18.29%  none
 0.26%      55.0        56    3.63%  +0.03%  +10.96%  none
 0.19%      74.4        75    3.12%  +0.07%   +9.40%  none
0.143%      97.3        98    2.60%  +0.03%   +7.73%  none
0.138%     100.0       100        -       -        -  952, from year 882
0.125%     100.0       100        -       -        -  1,000, from year 200

Best: 0.143% is the slowest growth that never wore out.
Its tally is typically off by 2.60%, or 26.0 years of turning.
```

The star is the advised rate's point, even where other rates share its cell. Those are left to the table, so the only label beside the star is the advised rate's, if that has room. If every rate wore out, the plot has no star.

Errors compare the final estimate with the true count. The typical error is their root mean square, and the mean error keeps their signs, so it's near zero. A rate that wore out in any lifetime has no errors shown, since its survivors are just the counters that ran low. Its row says how many wore out, and the year of the first.

"Never wore out" means in the lifetimes that were tried. If the advised rate's most erasures is 100, the report ends with one more line:

    Caution: it reached the last erasure, so another lifetime could wear out.

This is a simple rule that goes by the lifetimes tried, so with very few of them its absence promises little. Run more lifetimes before you trust a rate near the edge. Growth far above 100% needs more of them too, since its rare, huge overcounts are what bring the average back to the true count. That's why a rate above 1000% is refused.

## Planning a wheel
To start from a promise, such as "right to within 5%", give it as a goal:

    tmp/prayer-wheel --within 5

That prints the ordinary report for one rate, and then a plan:

    Goal   within 5%, with a growth rate of 0.0555%
    Needs  37 bytes
    Score  995 of 1,000 lifetimes ended within 5%
    Lasts  at up to 35 turns a minute, on 37 bytes
    Caution: at that pace it reached the last erasure, so another lifetime could wear out.

- **Goal.** The rate lets the goal cover three typical errors, so a few lifetimes may still miss it. It's the goal squared and divided by 450, rounded down to three significant digits.
- **Needs** is the least flash on which none of the lifetimes reaches its hundredth erasure, or "more than 4096 bytes". The report is for that flash, or for 4096 bytes if none is enough. To check a chip that you already have, give its size with `--flash`, which doesn't change what's needed.
- **Score** counts the report's lifetimes whose final error, in either direction, is at most the goal. It's left out if any of them wore out.
- **Lasts** is the fastest pace, up to 17,000,000, at which none of the lifetimes wears out on the report's flash. Reaching the hundredth erasure counts as lasting. If the chip is too small, this is below your own pace, or "no pace".
- **The caution** follows Lasts if any lifetime reaches its hundredth erasure at that pace, on that flash. The report above may have its own caution too, which is about your pace.

Needs, Lasts and its caution go by the lifetimes tried. More lifetimes, or another seed, can call for more flash or a slower pace. Lasts usually leaves no margin, so run more lifetimes before you turn a wheel that fast.

## A rate for firmware
A small controller grows its counter by a bit shift, so its rate has to be 1/1, 1/2, 1/4 and so on. To be told which:

    tmp/prayer-wheel --shift

That prints the ordinary report, for the usual ten rates or those that you name, and then a blank line and the shift:

    Shift  9: use a growth rate of 1/512, typically off by 3.10%

Shift 0 is 100%, and each further shift halves the rate. You get the one that's nearest to the report's best rate by ratio, whether it's faster or slower. A slower one often wears out, and such a rate is never advised, so then you get the next faster shift that lasts. The error is that of the shift's own rate, with your flash, pace, lifetimes and seed. If every rate in the report wore out, the line is `Shift  none`.

If the shift's rate reached its hundredth erasure in any lifetime, a caution follows it, as with `-p 20000 --shift`:

    Shift  9: use a growth rate of 1/512, typically off by 3.13%
    Caution: it reached the last erasure, so another lifetime could wear out.

This too goes by the lifetimes tried. The report keeps its own star and caution, which are about its best rate, so a run can have two cautions. To see how near the shift comes to its last erasure, run its rate, which for 1/512 is `-g 0.1953125`.

## Options
| Option | Default | Meaning |
|-|-|-|
| `-g`, `--growth PERCENT` | ten rates that suit the flash and pace | A rate to try, from 0 to 1000, which can be repeated. 0 counts exactly, and 100 is Morris's doubling counter |
| `-w`, `--within PERCENT` | no plan | The goal to plan for, from 0.1 to 100 in steps of 0.01. It can't be used with `--growth` |
| `--shift` | no shift | Recommend a rate that firmware can do with a bit shift. It can't be used with `--within` |
| `-f`, `--flash BYTES` | 16, or what a goal needs | The size of the flash, from 2 to 4096 |
| `-p`, `--pace TURNS` | 30 | Turns per minute, from 1 to 17,000,000 |
| `-n`, `--lifetimes COUNT` | 1000 | Lifetimes at each rate |
| `-s`, `--seed NUMBER` | 108 | The same seed gives the same report, on any number of cores |

    tmp/prayer-wheel --flash 2 --pace 5                  # a slow wheel, with two bytes
    tmp/prayer-wheel -g 0.14 -g 0.139 -g 0.138 -n 10000  # a closer look at the edge

On four cores, the default run takes a quarter of a second. The time grows with the flash and the lifetimes, to about a minute for 4096 bytes. A plan runs up to four trials of its rate, which take about ten seconds for `--within 1`, and up to a minute for the tightest goals. A shift adds one trial, or two if the nearest wears out.

## How it works
- **The counter.** With a growth rate of a, a counter that holds c goes up on each turn with probability (1 + a)^-c, and stands for ((1 + a)^c - 1) / a turns. In theory, that's typically off by √(a / 2) of the count.
- **Skipping ahead.** The wait for the next increment is geometric, so it's drawn directly. A lifetime takes thousands of steps in place of billions.
- **The flash.** One byte counts the erasures, and each increment clears one bit of the rest. The flash is erased only when none is left. Every increment is written to it, and the final estimate is read from its bytes. Power cuts aren't simulated. The scrap is one erase block, so a cut just after an erasure would lose a real wheel's tally.
- **Planning.** A lifetime draws the same waits on any flash and at any pace, which only decide where it stops. So one trial on the most flash gives the size needed, and one at the fastest pace gives the first turn on which the chip wears out. One more, at the Lasts pace, decides its caution.

## What's proved, and what's tested
Proved, for every choice of options:

**The flash**
- Writing only clears bits. The flash takes a hundred erasures, and refuses the next without changing.
- Blank flash reads as 0, and each increment makes it read one more. It's erased only when the tally has no bit left to clear.
- An increment is refused only once all hundred erasures are used, and the last value stays readable.

**A lifetime**
- It goes on until a drawn wait passes its last turn, or an increment is refused. It's worn out exactly when one was refused.
- Its final value is the number of increments stored, and every erasure is counted.
- Each wait is drawn for the rate being tried and the value that's stored. That the waits have the right lengths is only tested.

**The report**
- It uses your flash, pace, lifetimes and seed. If you name rates, just those are tried, in your order. Choosing the usual ten is only tested.
- A rate counts as lasting exactly when all its lifetimes did. Otherwise, the number that wore out and the turn of the first are right.
- It advises the slowest rate tried that never wore out. If there's none, it says that every rate wore out.
- It ends with the caution exactly when the advised rate reached its hundredth erasure in some lifetime.

**A plan**
- Its report is for the goal's one rate, on the flash that you gave, or else the flash needed, or else 4096 bytes. Working out that rate is only tested.
- The flash needed is the least on which an ordinary run of that rate neither wears out nor reaches a hundredth erasure. More flash does as well. If no size is found, none up to 4096 bytes is enough.
- On the report's flash, nothing wears out at the Lasts pace or below, and something does at every faster pace allowed. If no pace is found, every pace wears something out.
- The plan ends with its caution exactly when there's a Lasts pace, and some lifetime reaches its hundredth erasure at that pace, on the report's flash.
- There's no Score line if any of the report's lifetimes wore out.

**A shift**
- It never wore out, and its error is the one that an ordinary run of its rate gets, with your flash, pace, lifetimes and seed.
- It's the nearest shift to the best rate if that lasts, and otherwise the next faster one that does. There's no shift only if none of those lasts, or there's no best rate. Finding the nearest, and working out a shift's rate, are only tested.
- The output ends with the caution exactly when the shift's rate reached its hundredth erasure in some lifetime, so never after `Shift  none`.
- The report is made from the same results with `--shift` as without it.

**The output**
- With valid options, standard output gets the report once, then a blank line and the plan or the shift if you asked for one, and nothing else. The exit code is 0 exactly when that write succeeds.

These rules share three gaps, which are only tested:
- **Reading the options** from the command line.
- **The statistics:** every error, the score, and the table's erasures, apart from whether a rate reached 100.
- **Printing the results.** The proofs cover which rate is advised, and whether each caution appears. They don't cover the wording, or that the chart, the table, the plan's lines and the shift's line show the figures that were worked out.

The proofs are about runs that finish without a panic, and rely on the claims of Stet's own libraries. The compiler also checks that the program uses no clock, file, environment variable or outside source of randomness.

Checked as it runs: the options' ranges, that no default rate is above 1000%, and any index or sum that the compiler couldn't prove safe.

Only tested, with fixed seeds for the statistics:
- Skipping ahead agrees with tossing a coin on every turn, on runs of up to 1,480 turns, in the final value, the erasures and the turn of wearing out. Over a whole millennium, up to the fastest pace, the final values of two fast-growing counters agree with the exact chances for tossing every turn.
- Waits and estimates agree to eight digits with the rule for one turn, at six growth rates that reach the fastest pace and the most flash.
- Estimates average out near the true count, with the spread that theory gives, over a whole millennium: with the defaults, at the fastest pace and on the most flash. The average is also tested at four rates from 100% to 1000%.
- The printed chart and table, read back as text, show the trials that the options ask for, and each label is nearer to its own point than to any other. The report at the top of this page is the one that the program prints.
- The plot has one star when a rate is advised, at that rate's point, and none otherwise. No label is beside it but that rate's, and other rates in its cell take up no room.
- The rate for each of the 9,991 goals. The plan on this page is the one that the program prints, and `--within 1` takes at most five times as long as its ordinary report.
- The nearest shift, for every three-digit rate from 0.0001% to 999%. The shifts on this page are the ones that the program prints.
- The default rates, of which the fastest is 760%, and that a seed repeats its report, on one core or three.
