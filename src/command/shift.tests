// The shift that `--shift` prints.
import server/scenarios { run_command }
import ../main { cautions_in, output_of, with_tool, wore_out }
import ../wheel { Pace }

test "a shift follows the ordinary report, lasts, and has an ordinary run's error and caution" (
  seed: u64,
  pace: Pace,
) with scenarios {
  trying = "-f {each(2, 3, 4)} -p {pace} -n 3 -s {seed}"
  with_tool(() => {
    result = run_command("{trying} --shift")
    expect result.exit_code == 0 and result.stderr == ""
    advice = result.stdout.strip_prefix(run_command(trying).stdout + "\n")
      else panic("the ordinary report should come first")
    ["Shift", _, "use", "a", "growth", "rate", "of", fraction, "typically", "off", "by", error] =
      advice.lines()[0].words().list()
        else panic("one of the usual ten rates lasts, so there's a shift")
    denominator =
      fraction.trim_prefix("1/").trim_suffix(",").to_float() else panic("the rate is a fraction")

    ordinary = run_command("{trying} -g {100.0 / denominator}").stdout
    expect not wore_out(ordinary) and ordinary.contains("Its tally is typically off by {error}, ")
    expect advice.lines()[1..] == cautions_in(ordinary)
  })
}

test "near the edge, a shift has a caution just when an ordinary run of its rate has" (seed: u64)
    with scenarios {
  // 3.6% is nearest to 1/32. Across these paces, that loses its margin and then gives way to 1/16.
  trying = "-f 2 -p {each(45_000, 58_000, 70_000, 90_000)} -n 3 -s {seed}"
  with_tool(() => {
    advice = run_command("{trying} -g 3.6 --shift").stdout.cut_text("\nShift  ").1
      else panic("there's no shift")
    rate = if advice.starts_with("5:") { 3.125 } else { 6.25 }
    expect advice.lines()[1..] == cautions_in(run_command("{trying} -g {rate}").stdout)
  })
}

test "a shift that wears out isn't advised, though it's the nearest" with scenarios {
  with_tool(() => {
    expect wore_out(run_command("-f 18 -n 20 -g 0.09765625").stdout)

    output = run_command("-f 18 -n 20 --shift").stdout
    expect output.contains("\nBest: 0.125% ")
    expect output.contains("\n\nShift  9: use a growth rate of 1/512, ")
  })
}

test "the usual ten rates lead to a shift of 9" with scenarios {
  expect output_of("--shift") == """
    Wheel  30 turns a minute for 1,000 years: 15,778,800,000 turns
    Flash  16 bytes and 100 erasures: enough to count to 12,220
    Trial  1,000 lifetimes at each growth rate, from seed 108

    Typical error     ● a growth rate, as measured     ★ the best     ⠤⠤ theory
    30% ┤⢰                                                            ┃ worn out
        │ ⡇                                                           ┃ × 0.138%
    20% ┤ ● 9%                                                        ┃ × 0.125%
        │ ⠸⡀                                                          ┃
        │  ⢧                                                          ┃
        │  ⠈● 3.3%                                                    ┃
    10% ┤   ⠈⢧⡀                                                       ┃
        │     ⠙● 1.6%                                                 ┃
        │       ⠙⢦⡀  0.76%                                            ┃
        │         ⠈⠓⠦●                                                ┃
        │             ⠉⠓⠦⢄⣀   0.42%                                   ┃
     5% ┤                 ⠈⠉⠓⠲●⢤⣀⡀        0.26%                       ┃
        │                        ⠉⠉⠓⠒⠲⠤⢤⣀⣀●           0.19%           ┃
        │                                 ⠈⠉⠉⠓⠒⠒⠦⠤⠤⢄⣀⣀●       0.143%  ┃
     3% ┤                                              ⠉⠉⠉⠙⠒⠒⠒⠲⠤⠤⠤⠤★⣀⣀┃
        │                                                             ┃
     2% ┤                                                             ┃
        └┬───────────┬───────────┬───────────┬───────────┬───────────┬┚
         0          20          40          60          80          100 erasures

    Growth      Mean      Most  Typical    Mean    Worst  Lifetimes
      rate  erasures  erasures    error   error    error  worn out
        9%       1.9         2   21.00%  -0.34%  +90.18%  none
      3.3%       5.0         5   12.36%  -0.10%  +51.61%  none
      1.6%       9.9        10    8.74%  -0.31%  +31.35%  none
     0.76%      20.0        20    6.24%  -0.13%  +22.72%  none
     0.42%      35.0        35    4.58%  -0.23%  +18.29%  none
     0.26%      55.0        56    3.63%  +0.03%  +10.96%  none
     0.19%      74.4        75    3.12%  +0.07%   +9.40%  none
    0.143%      97.3        98    2.60%  +0.03%   +7.73%  none
    0.138%     100.0       100        -       -        -  952, from year 882
    0.125%     100.0       100        -       -        -  1,000, from year 200

    Best: 0.143% is the slowest growth that never wore out.
    Its tally is typically off by 2.60%, or 26.0 years of turning.

    Shift  9: use a growth rate of 1/512, typically off by 3.10%

    """
}

test "35.35% is nearer to 1/4 than to 1/2" with scenarios {
  expect output_of("-g 35.35 -n 100 --shift") == """
    Wheel  30 turns a minute for 1,000 years: 15,778,800,000 turns
    Flash  16 bytes and 100 erasures: enough to count to 12,220
    Trial  100 lifetimes at each growth rate, from seed 108

    Typical error     ● a growth rate, as measured     ★ the best     ⠤⠤ theory
    50% ┤⠠                                                            ┃ worn out
        │★ 35.35%                                                     ┃
        │⢨                                                            ┃
    30% ┤⠘⡄                                                           ┃
        │ ⣇                                                           ┃
    20% ┤ ⠸⡀                                                          ┃
        │  ⢳                                                          ┃
        │   ⢳⡀                                                        ┃
    10% ┤    ⠙⢦⡀                                                      ┃
        │      ⠙⠦⣄                                                    ┃
        │        ⠈⠙⠲⢤⣀                                                ┃
     5% ┤            ⠈⠉⠓⠢⠤⣀⣀                                          ┃
        │                  ⠈⠉⠑⠒⠲⠤⢤⣀⣀⡀                                 ┃
        │                           ⠉⠉⠙⠒⠒⠲⠤⠤⠤⣄⣀⣀⣀                     ┃
     3% ┤                                       ⠈⠉⠉⠉⠙⠒⠒⠒⠲⠤⠤⠤⠤⢤⣀⣀⣀⣀⣀   ┃
        │                                                         ⠈⠉⠉⠉┃
     2% ┤                                                             ┃
        └┬───────────┬───────────┬───────────┬───────────┬───────────┬┚
         0          20          40          60          80          100 erasures

    Growth      Mean      Most  Typical    Mean     Worst  Lifetimes
      rate  erasures  erasures    error   error     error  worn out
    35.35%       0.0         0   37.16%  -5.40%  +137.59%  none

    Best: 35.35% is the slowest growth that never wore out.
    Its tally is typically off by 37.16%, or 371.6 years of turning.

    Shift  2: use a growth rate of 1/4, typically off by 37.66%

    """
}

test "35.36% is nearer to 1/2 than to 1/4" with scenarios {
  expect output_of("--shift -g 35.36 -n 100") == """
    Wheel  30 turns a minute for 1,000 years: 15,778,800,000 turns
    Flash  16 bytes and 100 erasures: enough to count to 12,220
    Trial  100 lifetimes at each growth rate, from seed 108

    Typical error     ● a growth rate, as measured     ★ the best     ⠤⠤ theory
    50% ┤⠠                                                            ┃ worn out
        │★ 35.36%                                                     ┃
        │⢨                                                            ┃
    30% ┤⠘⡄                                                           ┃
        │ ⣇                                                           ┃
    20% ┤ ⠸⡀                                                          ┃
        │  ⢳                                                          ┃
        │   ⢳⡀                                                        ┃
    10% ┤    ⠙⢦⡀                                                      ┃
        │      ⠙⠦⣄                                                    ┃
        │        ⠈⠙⠲⢤⣀                                                ┃
     5% ┤            ⠈⠉⠓⠢⠤⣀⣀                                          ┃
        │                  ⠈⠉⠑⠒⠲⠤⢤⣀⣀⡀                                 ┃
        │                           ⠉⠉⠙⠒⠒⠲⠤⠤⠤⣄⣀⣀⣀                     ┃
     3% ┤                                       ⠈⠉⠉⠉⠙⠒⠒⠒⠲⠤⠤⠤⠤⢤⣀⣀⣀⣀⣀   ┃
        │                                                         ⠈⠉⠉⠉┃
     2% ┤                                                             ┃
        └┬───────────┬───────────┬───────────┬───────────┬───────────┬┚
         0          20          40          60          80          100 erasures

    Growth      Mean      Most  Typical    Mean     Worst  Lifetimes
      rate  erasures  erasures    error   error     error  worn out
    35.36%       0.0         0   37.17%  -5.25%  +138.87%  none

    Best: 35.36% is the slowest growth that never wore out.
    Its tally is typically off by 37.17%, or 371.7 years of turning.

    Shift  1: use a growth rate of 1/2, typically off by 46.57%

    """
}

test "a best rate above 100% gives shift 0" with scenarios {
  expect output_of("-g 1000 -f 2 -n 20 --shift") == """
    Wheel  30 turns a minute for 1,000 years: 15,778,800,000 turns
    Flash  2 bytes and 100 erasures: enough to count to 908
    Trial  20 lifetimes at each growth rate, from seed 108

    Typical error     ● a growth rate, as measured     ★ the best     ⠤⠤ theory
    100% ┤ ⢘                                                           ┃ worn out
         │ ★⡄                                                          ┃
         │  ⣇                                                          ┃
         │  ⢸⡀                                                         ┃
         │   ⢧                                                         ┃
     50% ┤   ⠘⣆                                                        ┃
         │    ⠘⢆                                                       ┃
         │     ⠈⢣⡀                                                     ┃
     30% ┤       ⠙⢦⡀                                                   ┃
         │         ⠙⠲⣄                                                 ┃
         │           ⠈⠙⠲⢄⡀                                             ┃
     20% ┤               ⠉⠓⠲⢤⣀                                         ┃
         │                   ⠈⠉⠓⠲⠤⣄⣀                                   ┃
         │                         ⠈⠉⠙⠒⠲⠤⢤⣀⣀                           ┃
         │                                 ⠈⠉⠉⠓⠒⠲⠤⠤⣄⣀⣀⡀                ┃
         │                                            ⠉⠉⠉⠓⠒⠒⠲⠤⠤⠤⣄⣀⣀⣀   ┃
     10% ┤                                                         ⠈⠉⠉⠉┃
         └┬───────────┬───────────┬───────────┬───────────┬───────────┬┚
          0          20          40          60          80          100 erasures

    Growth      Mean      Most  Typical    Mean    Worst  Lifetimes
      rate  erasures  erasures    error   error    error  worn out
     1000%       1.0         1   82.34%  -9.59%  -83.56%  none

    Best: 1000% is the slowest growth that never wore out.
    Its tally is typically off by 82.34%, or 823.4 years of turning.

    Shift  0: use a growth rate of 1/1, typically off by 55.19%

    """
}

test "a shift goes by the flash, pace, lifetimes and seed that are given" with scenarios {
  expect output_of("-g 4 -g 0.03 -g 0.001 -f 256 -p 60 -n 50 -s 7 --shift") == """
    Wheel  60 turns a minute for 1,000 years: 31,557,600,000 turns
    Flash  256 bytes and 100 erasures: enough to count to 206,140
    Trial  50 lifetimes at each growth rate, from seed 7

    Typical error     ● a growth rate, as measured     ★ the best     ⠤⠤ theory
     20% ┤                                                             ┃ worn out
         │4%                                                           ┃ × 0.001%
         │●                                                            ┃
     10% ┤⢐                                                            ┃
         │⢰                                                            ┃
         │⠸⡀                                                           ┃
      5% ┤ ⣇                                                           ┃
         │ ⠸⡄                                                          ┃
      3% ┤  ⠹⡄                                                         ┃
         │   ⠘⢦⡀                                                       ┃
      2% ┤     ⠙⠲⣄⡀       0.03%                                        ┃
         │        ⠙⠲⠤⣄⡀   ★                                            ┃
         │            ⠉⠙⠒⠦⢤⣀⣀                                          ┃
      1% ┤                  ⠈⠉⠙⠒⠒⠦⠤⢤⣀⣀⣀                                ┃
         │                            ⠈⠉⠉⠉⠓⠒⠒⠲⠤⠤⠤⢤⣀⣀⣀⣀⡀                ┃
         │                                            ⠉⠉⠉⠉⠉⠓⠒⠒⠒⠒⠲⠤⠤⠤⠤⠤⠤┃
    0.5% ┤                                                             ┃
         └┬───────────┬───────────┬───────────┬───────────┬───────────┬┚
          0          20          40          60          80          100 erasures

    Growth      Mean      Most  Typical    Mean    Worst  Lifetimes
      rate  erasures  erasures    error   error    error  worn out
        4%       0.0         0   11.77%  -0.01%  +29.98%  none
     0.03%      26.0        26    1.49%  -0.23%   -3.67%  none
    0.001%     100.0       100        -       -        -  50, from year 1

    Best: 0.03% is the slowest growth that never wore out.
    Its tally is typically off by 1.49%, or 14.9 years of turning.

    Shift  12: use a growth rate of 1/4096, typically off by 1.07%

    """
}

test "the report keeps its caution, above the shift" with scenarios {
  expect output_of("-g 0.139 -n 100 --shift") == """
    Wheel  30 turns a minute for 1,000 years: 15,778,800,000 turns
    Flash  16 bytes and 100 erasures: enough to count to 12,220
    Trial  100 lifetimes at each growth rate, from seed 108

    Typical error     ● a growth rate, as measured     ★ the best     ⠤⠤ theory
    20% ┤ ⢱                                                           ┃ worn out
        │ ⠘⡄                                                          ┃
        │  ⢳                                                          ┃
        │  ⠈⣇                                                         ┃
        │   ⠘⣆                                                        ┃
    10% ┤    ⠈⢧⡀                                                      ┃
        │      ⠙⣄                                                     ┃
        │       ⠈⠑⢦⡀                                                  ┃
        │          ⠉⠳⢤⡀                                               ┃
        │             ⠈⠓⠦⢄⣀                                           ┃
     5% ┤                 ⠈⠙⠒⠦⢤⣀⡀                                     ┃
        │                       ⠉⠙⠒⠦⠤⣄⣀⡀                              ┃
        │                              ⠉⠉⠓⠒⠲⠤⠤⣀⣀⣀                     ┃
     3% ┤                                       ⠈⠉⠉⠓⠒⠒⠦⠤⠤⣄⣀⣀⣀   0.139%┃
        │                                                   ⠈⠉⠉⠉⠓⠒⠒⠒⠦★┃
        │                                                             ┃
     2% ┤                                                             ┃
        └┬───────────┬───────────┬───────────┬───────────┬───────────┬┚
         0          20          40          60          80          100 erasures

    Growth      Mean      Most  Typical    Mean   Worst  Lifetimes
      rate  erasures  erasures    error   error   error  worn out
    0.139%     100.0       100    2.55%  +0.11%  +6.71%  none

    Best: 0.139% is the slowest growth that never wore out.
    Its tally is typically off by 2.55%, or 25.5 years of turning.
    Caution: it reached the last erasure, so another lifetime could wear out.

    Shift  9: use a growth rate of 1/512, typically off by 3.13%

    """
}

test "a shift with no margin has a caution, though the report has none" with scenarios {
  expect output_of("-p 20000 --shift") == """
    Wheel  20,000 turns a minute for 1,000 years: 10,519,200,000,000 turns
    Flash  16 bytes and 100 erasures: enough to count to 12,220
    Trial  1,000 lifetimes at each growth rate, from seed 108

    Typical error     ● a growth rate, as measured     ★ the best     ⠤⠤ theory
    30% ┤ ⡆                                                           ┃ worn out
        │ ● 12%                                                       ┃ × 0.194%
        │ ⢸                                                           ┃ × 0.176%
    20% ┤ ⠈⡆                                                          ┃
        │  ⢱                                                          ┃
        │   ● 4.5%                                                    ┃
        │   ⠈⢧                                                        ┃
        │     ●⡄                                                      ┃
    10% ┤      ⠈⢦⡀                                                    ┃
        │        ⠈⠳⣄⡀ 1%                                              ┃
        │           ⠙⠲●⣀                                              ┃
        │              ⠈⠙⠲⢤⣀⡀ 0.58%                                   ┃
     5% ┤                   ⠉⠑●⠤⣄⣀⡀                                   ┃
        │                         ⠉⠙⠒⠲⠤⢤⣀⣀                            ┃
        │                                 ●⠉⠓⠒⠲⠤⠤⢄⣀⣀⡀  0.26%          ┃
        │                             0.36%         ⠉⠉⠉●⠒⠒⠲⠤⠤⠤⣄⣀⣀⣀⡀   ┃
     3% ┤                                                         ⠉★⠉⠉┃
        └┬───────────┬───────────┬───────────┬───────────┬───────────┬┚
         0          20          40          60          80          100 erasures

    Growth      Mean      Most  Typical    Mean     Worst  Lifetimes
      rate  erasures  erasures    error   error     error  worn out
       12%       2.0         2   24.27%  +0.02%  +124.39%  none
      4.5%       5.0         5   14.96%  +0.12%   +57.04%  none
      2.2%       9.1        10   10.73%  -0.31%   +43.30%  none
        1%      20.9        21    7.11%  -0.23%   +23.76%  none
     0.58%      35.0        35    5.38%  -0.26%   +23.73%  none
     0.36%      55.6        56    4.26%  +0.06%   +14.17%  none
     0.26%      76.0        76    3.62%  +0.13%   +10.63%  none
    0.201%      97.1        98    3.06%  +0.03%    +9.01%  none
    0.194%     100.0       100        -       -         -  959, from year 862
    0.176%     100.0       100        -       -         -  1,000, from year 107

    Best: 0.201% is the slowest growth that never wore out.
    Its tally is typically off by 3.06%, or 30.6 years of turning.

    Shift  9: use a growth rate of 1/512, typically off by 3.13%
    Caution: it reached the last erasure, so another lifetime could wear out.

    """
}

test "the report and the shift can each have a caution" with scenarios {
  expect output_of("-p 20000 -g 0.1953125 --shift") == """
    Wheel  20,000 turns a minute for 1,000 years: 10,519,200,000,000 turns
    Flash  16 bytes and 100 erasures: enough to count to 12,220
    Trial  1,000 lifetimes at each growth rate, from seed 108

    Typical error     ● a growth rate, as measured     ★ the best     ⠤⠤ theory
    20% ┤ ⠘⡄                                                          ┃ worn out
        │  ⢧                                                          ┃
        │  ⠘⡄                                                         ┃
        │   ⢱⡀                                                        ┃
        │    ⢳⡀                                                       ┃
        │     ⢳⡀                                                      ┃
    10% ┤      ⠙⣄                                                     ┃
        │       ⠈⠳⣄                                                   ┃
        │         ⠈⠳⢄⡀                                                ┃
        │            ⠙⠲⣄⡀                                             ┃
        │               ⠉⠲⢤⣀                                          ┃
        │                  ⠈⠉⠓⠦⣄⣀                                     ┃
     5% ┤                       ⠈⠉⠓⠲⠤⣄⣀                               ┃
        │                             ⠈⠉⠓⠒⠦⠤⣄⣀⡀                       ┃
        │                                     ⠉⠉⠓⠒⠲⠤⠤⣄⣀⣀              ┃
        │                                              ⠈⠉⠉⠓⠒⠒⠦⠤⠤⣄⣀⣀⡀  ┃
     3% ┤                                                          ⠈⠉★┃
        └┬───────────┬───────────┬───────────┬───────────┬───────────┬┚
         0          20          40          60          80          100 erasures

        Growth      Mean      Most  Typical    Mean   Worst  Lifetimes
          rate  erasures  erasures    error   error   error  worn out
    0.1953125%     100.0       100    3.13%  +0.07%  +9.87%  none

    Best: 0.1953125% is the slowest growth that never wore out.
    Its tally is typically off by 3.13%, or 31.3 years of turning.
    Caution: it reached the last erasure, so another lifetime could wear out.

    Shift  9: use a growth rate of 1/512, typically off by 3.13%
    Caution: it reached the last erasure, so another lifetime could wear out.

    """
}

test "a shift with 99 erasures has no caution" with scenarios {
  expect output_of("-p 16000 -g 0.2 -n 100 --shift") == """
    Wheel  16,000 turns a minute for 1,000 years: 8,415,360,000,000 turns
    Flash  16 bytes and 100 erasures: enough to count to 12,220
    Trial  100 lifetimes at each growth rate, from seed 108

    Typical error     ● a growth rate, as measured     ★ the best     ⠤⠤ theory
    20% ┤ ⠘⡄                                                          ┃ worn out
        │  ⢣                                                          ┃
        │  ⠈⣇                                                         ┃
        │   ⠘⣆                                                        ┃
        │    ⠈⢧⡀                                                      ┃
    10% ┤      ⠙⢆⡀                                                    ┃
        │        ⠙⢦⡀                                                  ┃
        │          ⠈⠓⢤⣀                                               ┃
        │             ⠈⠙⠲⢤⣀⡀                                          ┃
        │                  ⠉⠓⠲⠤⣄⣀                                     ┃
     5% ┤                       ⠈⠉⠓⠒⠦⠤⣄⣀⡀                             ┃
        │                               ⠉⠉⠓⠒⠲⠤⠤⣄⣀⣀                    ┃
        │                                        ⠈⠉⠉⠙⠒⠒⠲⠤⠤⠤⣄⣀⣀⣀ 0.2%  ┃
     3% ┤                                                     ⠈⠉⠉⠉⠙★⠒⠒┃
        │                                                             ┃
        │                                                             ┃
     2% ┤                                                             ┃
        └┬───────────┬───────────┬───────────┬───────────┬───────────┬┚
         0          20          40          60          80          100 erasures

    Growth      Mean      Most  Typical    Mean   Worst  Lifetimes
      rate  erasures  erasures    error   error   error  worn out
      0.2%      97.0        97    2.92%  +0.61%  +9.84%  none

    Best: 0.2% is the slowest growth that never wore out.
    Its tally is typically off by 2.92%, or 29.2 years of turning.

    Shift  9: use a growth rate of 1/512, typically off by 3.04%

    """
}

test "a shift has no caution for the nearer one that wore out" with scenarios {
  expect output_of("-f 18 --shift") == """
    Wheel  30 turns a minute for 1,000 years: 15,778,800,000 turns
    Flash  18 bytes and 100 erasures: enough to count to 13,836
    Trial  1,000 lifetimes at each growth rate, from seed 108

    Typical error     ● a growth rate, as measured     ★ the best     ⠤⠤ theory
    20% ┤ ● 7.9%                                                      ┃ worn out
        │ ⢸                                                           ┃ × 0.121%
        │  ⣇                                                          ┃ × 0.11%
        │  ⠸● 2.9%                                                    ┃
        │   ⢱⡀                                                        ┃
    10% ┤    ⠱⡄                                                       ┃
        │     ⠙●⡀                                                     ┃
        │       ⠙⢦⡀                                                   ┃
        │         ⠙⠢⣄                                                 ┃
        │            ●⠲⢤⣀                                             ┃
     5% ┤        0.67%  ⠈⠙⠲⠤⣄⡀                                        ┃
        │                    ⠉●⠒⠦⠤⣀⣀      0.23%                       ┃
        │                 0.37%    ⠈⠉⠙⠒⠲⠤⢤●⣀                          ┃
     3% ┤                                   ⠉⠉⠓⠒⠒⠤⠤⢤⣀⣀⣀        0.125% ┃
        │                                             ⠈●⠉⠙⠒⠒⠒⠦⠤⠤⠤⣀⣀⣀★ ┃
        │                                          0.16%            ⠈⠉┃
     2% ┤                                                             ┃
        └┬───────────┬───────────┬───────────┬───────────┬───────────┬┚
         0          20          40          60          80          100 erasures

    Growth      Mean      Most  Typical    Mean    Worst  Lifetimes
      rate  erasures  erasures    error   error    error  worn out
      7.9%       1.7         2   19.03%  -0.69%  +77.57%  none
      2.9%       5.0         5   12.21%  +0.05%  +55.49%  none
      1.4%      10.0        10    8.23%  -0.30%  +28.51%  none
     0.67%      20.0        20    5.59%  -0.17%  +19.85%  none
     0.37%      35.0        35    4.36%  -0.23%  +15.05%  none
     0.23%      55.0        55    3.48%  +0.05%  +12.95%  none
     0.16%      77.1        78    2.79%  +0.03%   +9.52%  none
    0.125%      97.8        98    2.50%  +0.03%   +8.97%  none
    0.121%     100.0       100        -       -        -  912, from year 898
     0.11%     100.0       100        -       -        -  1,000, from year 217

    Best: 0.125% is the slowest growth that never wore out.
    Its tally is typically off by 2.50%, or 25.0 years of turning.

    Shift  9: use a growth rate of 1/512, typically off by 3.10%

    """
}

test "when every rate wore out, there's no shift" with scenarios {
  expect output_of("-g 0.1 -n 10 --shift") == """
    Wheel  30 turns a minute for 1,000 years: 15,778,800,000 turns
    Flash  16 bytes and 100 erasures: enough to count to 12,220
    Trial  10 lifetimes at each growth rate, from seed 108

    Typical error     ● a growth rate, as measured     ★ the best     ⠤⠤ theory
    20% ┤ ⢱                                                           ┃ worn out
        │ ⠘⡄                                                          ┃ × 0.1%
        │  ⢳                                                          ┃
        │  ⠈⣇                                                         ┃
        │   ⠘⣆                                                        ┃
    10% ┤    ⠈⢧⡀                                                      ┃
        │      ⠙⣄                                                     ┃
        │       ⠈⠑⢦⡀                                                  ┃
        │          ⠉⠳⢤⡀                                               ┃
        │             ⠈⠓⠦⢄⣀                                           ┃
     5% ┤                 ⠈⠙⠒⠦⢤⣀⡀                                     ┃
        │                       ⠉⠙⠒⠦⠤⣄⣀⡀                              ┃
        │                              ⠉⠉⠓⠒⠲⠤⠤⣀⣀⣀                     ┃
     3% ┤                                       ⠈⠉⠉⠓⠒⠒⠦⠤⠤⣄⣀⣀⣀         ┃
        │                                                   ⠈⠉⠉⠉⠓⠒⠒⠒⠦⠤┃
        │                                                             ┃
     2% ┤                                                             ┃
        └┬───────────┬───────────┬───────────┬───────────┬───────────┬┚
         0          20          40          60          80          100 erasures

    Growth      Mean      Most  Typical   Mean  Worst  Lifetimes
      rate  erasures  erasures    error  error  error  worn out
      0.1%     100.0       100        -      -      -  10, from year 13

    Every rate wore out. Try faster growth or more flash.

    Shift  none

    """
}

test "the least flash has a shift at the fastest pace, with the largest seed" with scenarios {
  expect output_of("-f 2 -p 17000000 -n 50 -s 18446744073709551615 --shift") == """
    Wheel  17,000,000 turns a minute for 1,000 years: 8,941,320,000,000,000 turns
    Flash  2 bytes and 100 erasures: enough to count to 908
    Trial  50 lifetimes at each growth rate, from seed 18446744073709551615

    Typical error     ● a growth rate, as measured     ★ the best     ⠤⠤ theory
    200% ┤ ● 760%                                                      ┃ worn out
         │ ⢰                                                           ┃ × 3.75%
         │ ⢸                                                           ┃ × 3.4%
         │  ⡇                                                          ┃
    100% ┤  ⢹                                                          ┃
         │  ⠈⢧                                                         ┃
         │   ⠘⢆                                                        ┃
     50% ┤   ●⠈⢣⡀     21%                                              ┃
         │130%  ●⢦⣀   ●                                                ┃
         │    49% ⠈⠳⢤⣀                                                 ┃
     30% ┤           ⠈⠙⠲⢤⣀⡀                                            ┃
         │                ⠉⠙⠒⠦⢤⣀⣀                                      ┃
     20% ┤                    ● ⠈⠉⠙⠒⠲⠤⠤⣄⣀⣀                      3.88%  ┃
         │                  12%           ⠉⠉⠙⠒⠒⠒⠦⠤⠤⢤⣀⣀⣀⡀            ★  ┃
         │                                 ● 7.1%      ●⠉⠉⠉⠙⠒⠒⠒⠒⠦⠤⠤⠤⠤⣄⣀┃
         │                                          5.1%               ┃
     10% ┤                                                             ┃
         └┬───────────┬───────────┬───────────┬───────────┬───────────┬┚
          0          20          40          60          80          100 erasures

    Growth      Mean      Most  Typical    Mean     Worst  Lifetimes
      rate  erasures  erasures    error   error     error  worn out
      760%       1.6         2  188.87%  +9.16%  +738.02%  none
      130%       4.4         5   52.55%  -3.93%   -69.17%  none
       49%       9.7        10   43.96%  -2.69%  +191.56%  none
       21%      20.0        20   42.77%  +1.96%   +95.00%  none
       12%      33.4        34   20.49%  -4.34%   -51.52%  none
      7.1%      54.8        55   15.29%  -2.16%   -45.72%  none
      5.1%      74.8        75   13.99%  -4.43%   -31.38%  none
     3.88%      97.2        98   17.06%  -0.26%   +43.44%  none
     3.75%     100.0       100        -       -         -  27, from year 695
      3.4%     100.0       100        -       -         -  50, from year 36

    Best: 3.88% is the slowest growth that never wore out.
    Its tally is typically off by 17.06%, or 170.6 years of turning.

    Shift  4: use a growth rate of 1/16, typically off by 24.77%

    """
}
