// The chart that the command prints: its points, its star and its labels.
import server/scenarios { run_command }
import ../main { output_of, slow_wheel, slow_wheel_trials, with_tool }
import ../printed

test "the printed chart shows the trials that the options ask for" with scenarios {
  with_tool(() => {
    chart = printed.Chart.found_in(run_command(slow_wheel).stdout)
    expect chart.beside() == ["worn out", "× 0.94%", "× 0.5%"]
    expect chart.points().size == 3

    for tried in slow_wheel_trials()[..3] {
      :lasted(errors) = tried.outcome else panic("these rates fit in 3 bytes")
      expect chart.points().any(cell => {
        chart.stands_for(cell, tried.mean_erasures, errors.typical)
          and chart.has_label(cell, "{tried.growth}%")
          and chart.is_beside_curve(cell)
      })
    }
  })
}

test "the labels of rates that are close together name their own points" with scenarios {
  with_tool(() => {
    chart = printed.Chart.found_in(run_command("-g 0.15 -g 0.14 -g 0.2").stdout)
    columns = Map.of_pairs([("0.2%", 43), ("0.15%", 56), ("0.14%", 60)])
    expect chart.points().map(cell => cell.column) == [43, 56, 60]
    expect chart.has_word("0.2%")

    for label in chart.labels() {
      expect chart.point_named_by(label)?.column == columns.get(label.text)
    }
  })
}

test "the star finds the best rate where no label has room" with scenarios {
  expect output_of("-g 0.14 -g 0.141 -g 0.143 -g 0.145") == """
    Wheel  30 turns a minute for 1,000 years: 15,778,800,000 turns
    Flash  16 bytes and 100 erasures: enough to count to 12,220
    Trial  1,000 lifetimes at each growth rate, from seed 108

    Typical error     ● a growth rate, as measured     ★ the best     ⠤⠤ theory
    20% ┤ ⢱                                                           ┃ worn out
        │ ⠘⡄                                                          ┃
        │  ⢳                                                          ┃
        │  ⠈⣇                                                         ┃
        │   ⠘⣆                                                        ┃
    10% ┤    ⠈⢧⡀                                                      ┃
        │      ⠙⣄                                                     ┃
        │       ⠈⠑⢦⡀                                                  ┃
        │          ⠉⠳⢤⡀                                               ┃
        │             ⠈⠓⠦⢄⣀                                           ┃
     5% ┤                 ⠈⠙⠒⠦⢤⣀⡀                                     ┃
        │                       ⠉⠙⠒⠦⠤⣄⣀⡀                              ┃
        │                              ⠉⠉⠓⠒⠲⠤⠤⣀⣀⣀                     ┃
     3% ┤                                       ⠈⠉⠉⠓⠒⠒⠦⠤⠤⣄⣀⣀⣀         ┃
        │                                                   ⠈⠉⠉⠉⠓⠒⠒●●★┃
        │                                                             ┃
     2% ┤                                                             ┃
        └┬───────────┬───────────┬───────────┬───────────┬───────────┬┚
         0          20          40          60          80          100 erasures

    Growth      Mean      Most  Typical    Mean    Worst  Lifetimes
      rate  erasures  erasures    error   error    error  worn out
     0.14%      99.3       100    2.64%  +0.02%  +10.06%  none
    0.141%      98.9        99    2.65%  +0.04%   +9.46%  none
    0.143%      97.3        98    2.60%  +0.03%   +7.73%  none
    0.145%      96.0        97    2.67%  +0.05%   -9.41%  none

    Best: 0.14% is the slowest growth that never wore out.
    Its tally is typically off by 2.64%, or 26.4 years of turning.
    Caution: it reached the last erasure, so another lifetime could wear out.

    """
}

test "the star shows where other rates share its cell" with scenarios {
  expect output_of("-g 0.144 -g 0.143 -g 0.145") == """
    Wheel  30 turns a minute for 1,000 years: 15,778,800,000 turns
    Flash  16 bytes and 100 erasures: enough to count to 12,220
    Trial  1,000 lifetimes at each growth rate, from seed 108

    Typical error     ● a growth rate, as measured     ★ the best     ⠤⠤ theory
    20% ┤ ⢱                                                           ┃ worn out
        │ ⠘⡄                                                          ┃
        │  ⢳                                                          ┃
        │  ⠈⣇                                                         ┃
        │   ⠘⣆                                                        ┃
    10% ┤    ⠈⢧⡀                                                      ┃
        │      ⠙⣄                                                     ┃
        │       ⠈⠑⢦⡀                                                  ┃
        │          ⠉⠳⢤⡀                                               ┃
        │             ⠈⠓⠦⢄⣀                                           ┃
     5% ┤                 ⠈⠙⠒⠦⢤⣀⡀                                     ┃
        │                       ⠉⠙⠒⠦⠤⣄⣀⡀                              ┃
        │                              ⠉⠉⠓⠒⠲⠤⠤⣀⣀⣀                     ┃
     3% ┤                                       ⠈⠉⠉⠓⠒⠒⠦⠤⠤⣄⣀⣀⣀ 0.143%  ┃
        │                                                   ⠈⠉⠉⠉⠓⠒⠒★⠦⠤┃
        │                                                             ┃
     2% ┤                                                             ┃
        └┬───────────┬───────────┬───────────┬───────────┬───────────┬┚
         0          20          40          60          80          100 erasures

    Growth      Mean      Most  Typical    Mean   Worst  Lifetimes
      rate  erasures  erasures    error   error   error  worn out
    0.144%      97.0        97    2.65%  +0.05%  -9.13%  none
    0.143%      97.3        98    2.60%  +0.03%  +7.73%  none
    0.145%      96.0        97    2.67%  +0.05%  -9.41%  none

    Best: 0.143% is the slowest growth that never wore out.
    Its tally is typically off by 2.60%, or 26.0 years of turning.

    """
}

test "the star has its own label, though a rate that shares its cell was named first"
    with scenarios {
  expect output_of("-g 5 -g 4") == """
    Wheel  30 turns a minute for 1,000 years: 15,778,800,000 turns
    Flash  16 bytes and 100 erasures: enough to count to 12,220
    Trial  1,000 lifetimes at each growth rate, from seed 108

    Typical error     ● a growth rate, as measured     ★ the best     ⠤⠤ theory
    20% ┤ ⢱                                                           ┃ worn out
        │ ⠘⡄                                                          ┃
        │  ★ 4%                                                       ┃
        │  ⠈⣇                                                         ┃
        │   ⠘⣆                                                        ┃
    10% ┤    ⠈⢧⡀                                                      ┃
        │      ⠙⣄                                                     ┃
        │       ⠈⠑⢦⡀                                                  ┃
        │          ⠉⠳⢤⡀                                               ┃
        │             ⠈⠓⠦⢄⣀                                           ┃
     5% ┤                 ⠈⠙⠒⠦⢤⣀⡀                                     ┃
        │                       ⠉⠙⠒⠦⠤⣄⣀⡀                              ┃
        │                              ⠉⠉⠓⠒⠲⠤⠤⣀⣀⣀                     ┃
     3% ┤                                       ⠈⠉⠉⠓⠒⠒⠦⠤⠤⣄⣀⣀⣀         ┃
        │                                                   ⠈⠉⠉⠉⠓⠒⠒⠒⠦⠤┃
        │                                                             ┃
     2% ┤                                                             ┃
        └┬───────────┬───────────┬───────────┬───────────┬───────────┬┚
         0          20          40          60          80          100 erasures

    Growth      Mean      Most  Typical    Mean    Worst  Lifetimes
      rate  erasures  erasures    error   error    error  worn out
        5%       3.0         3   15.63%  -0.32%  +63.82%  none
        4%       4.0         4   14.14%  +0.42%  +56.12%  none

    Best: 4% is the slowest growth that never wore out.
    Its tally is typically off by 14.14%, or 141.4 years of turning.

    """
}

test "a dot that rates share keeps the first one's label, and the star has the best one's"
    with scenarios {
  expect output_of("-g 5 -g 4 -g 1.2 -g 1.1") == """
    Wheel  30 turns a minute for 1,000 years: 15,778,800,000 turns
    Flash  16 bytes and 100 erasures: enough to count to 12,220
    Trial  1,000 lifetimes at each growth rate, from seed 108

    Typical error     ● a growth rate, as measured     ★ the best     ⠤⠤ theory
    20% ┤ ⢱                                                           ┃ worn out
        │ ⠘⡄                                                          ┃
        │  ● 5%                                                       ┃
        │  ⠈⣇                                                         ┃
        │   ⠘⣆                                                        ┃
    10% ┤    ⠈⢧⡀                                                      ┃
        │      ⠙⣄                                                     ┃
        │       ⠈★⢦⡀                                                  ┃
        │     1.1% ⠉⠳⢤⡀                                               ┃
        │             ⠈⠓⠦⢄⣀                                           ┃
     5% ┤                 ⠈⠙⠒⠦⢤⣀⡀                                     ┃
        │                       ⠉⠙⠒⠦⠤⣄⣀⡀                              ┃
        │                              ⠉⠉⠓⠒⠲⠤⠤⣀⣀⣀                     ┃
     3% ┤                                       ⠈⠉⠉⠓⠒⠒⠦⠤⠤⣄⣀⣀⣀         ┃
        │                                                   ⠈⠉⠉⠉⠓⠒⠒⠒⠦⠤┃
        │                                                             ┃
     2% ┤                                                             ┃
        └┬───────────┬───────────┬───────────┬───────────┬───────────┬┚
         0          20          40          60          80          100 erasures

    Growth      Mean      Most  Typical    Mean    Worst  Lifetimes
      rate  erasures  erasures    error   error    error  worn out
        5%       3.0         3   15.63%  -0.32%  +63.82%  none
        4%       4.0         4   14.14%  +0.42%  +56.12%  none
      1.2%      13.0        13    7.63%  +0.10%  +25.79%  none
      1.1%      14.0        14    7.35%  -0.05%  +25.55%  none

    Best: 1.1% is the slowest growth that never wore out.
    Its tally is typically off by 7.35%, or 73.5 years of turning.

    """
}

test "the star has one label, though its rate was named twice" with scenarios {
  expect output_of("-g 0.144 -g 0.143 -g 0.143") == """
    Wheel  30 turns a minute for 1,000 years: 15,778,800,000 turns
    Flash  16 bytes and 100 erasures: enough to count to 12,220
    Trial  1,000 lifetimes at each growth rate, from seed 108

    Typical error     ● a growth rate, as measured     ★ the best     ⠤⠤ theory
    20% ┤ ⢱                                                           ┃ worn out
        │ ⠘⡄                                                          ┃
        │  ⢳                                                          ┃
        │  ⠈⣇                                                         ┃
        │   ⠘⣆                                                        ┃
    10% ┤    ⠈⢧⡀                                                      ┃
        │      ⠙⣄                                                     ┃
        │       ⠈⠑⢦⡀                                                  ┃
        │          ⠉⠳⢤⡀                                               ┃
        │             ⠈⠓⠦⢄⣀                                           ┃
     5% ┤                 ⠈⠙⠒⠦⢤⣀⡀                                     ┃
        │                       ⠉⠙⠒⠦⠤⣄⣀⡀                              ┃
        │                              ⠉⠉⠓⠒⠲⠤⠤⣀⣀⣀                     ┃
     3% ┤                                       ⠈⠉⠉⠓⠒⠒⠦⠤⠤⣄⣀⣀⣀ 0.143%  ┃
        │                                                   ⠈⠉⠉⠉⠓⠒⠒★⠦⠤┃
        │                                                             ┃
     2% ┤                                                             ┃
        └┬───────────┬───────────┬───────────┬───────────┬───────────┬┚
         0          20          40          60          80          100 erasures

    Growth      Mean      Most  Typical    Mean   Worst  Lifetimes
      rate  erasures  erasures    error   error   error  worn out
    0.144%      97.0        97    2.65%  +0.05%  -9.13%  none
    0.143%      97.3        98    2.60%  +0.03%  +7.73%  none
    0.143%      97.3        98    2.60%  +0.03%  +7.73%  none

    Best: 0.143% is the slowest growth that never wore out.
    Its tally is typically off by 2.60%, or 26.0 years of turning.

    """
}

test "worn-out rates that don't fit beside the chart are still in the table" with scenarios {
  too_slow = List.filled_by(17, step => "-g {F64.from_decimal(120 + step, -3)}").join(" ")
  expect output_of("{too_slow} -g 0.2 -n 10") == """
    Wheel  30 turns a minute for 1,000 years: 15,778,800,000 turns
    Flash  16 bytes and 100 erasures: enough to count to 12,220
    Trial  10 lifetimes at each growth rate, from seed 108

    Typical error     ● a growth rate, as measured     ★ the best     ⠤⠤ theory
    20% ┤ ⢱                                                           ┃ worn out
        │ ⠘⡄                                                          ┃ × 0.12%
        │  ⢳                                                          ┃ × 0.121%
        │  ⠈⣇                                                         ┃ × 0.122%
        │   ⠘⣆                                                        ┃ × 0.123%
    10% ┤    ⠈⢧⡀                                                      ┃ × 0.124%
        │      ⠙⣄                                                     ┃ × 0.125%
        │       ⠈⠑⢦⡀                                                  ┃ × 0.126%
        │          ⠉⠳⢤⡀                                               ┃ × 0.127%
        │             ⠈⠓⠦⢄⣀                                           ┃ × 0.128%
     5% ┤                 ⠈⠙⠒⠦⢤⣀⡀                                     ┃ × 0.129%
        │                       ⠉⠙⠒⠦⠤⣄⣀⡀                              ┃ × 0.13%
        │                              ⠉⠉⠓⠒⠲⠤⠤⣀⣀⣀                     ┃ × 0.131%
     3% ┤                                       ⠈⠉⠉⠓⠒⠒⠦⠤⠤⣄⣀⣀⣀         ┃ × 0.132%
        │                                           ★ 0.2%  ⠈⠉⠉⠉⠓⠒⠒⠒⠦⠤┃ × 0.133%
        │                                                             ┃ × 0.134%
     2% ┤                                                             ┃ and 2 more
        └┬───────────┬───────────┬───────────┬───────────┬───────────┬┚
         0          20          40          60          80          100 erasures

    Growth      Mean      Most  Typical    Mean   Worst  Lifetimes
      rate  erasures  erasures    error   error   error  worn out
     0.12%     100.0       100        -       -       -  10, from year 119
    0.121%     100.0       100        -       -       -  10, from year 133
    0.122%     100.0       100        -       -       -  10, from year 149
    0.123%     100.0       100        -       -       -  10, from year 167
    0.124%     100.0       100        -       -       -  10, from year 187
    0.125%     100.0       100        -       -       -  10, from year 209
    0.126%     100.0       100        -       -       -  10, from year 234
    0.127%     100.0       100        -       -       -  10, from year 263
    0.128%     100.0       100        -       -       -  10, from year 294
    0.129%     100.0       100        -       -       -  10, from year 330
     0.13%     100.0       100        -       -       -  10, from year 370
    0.131%     100.0       100        -       -       -  10, from year 415
    0.132%     100.0       100        -       -       -  10, from year 465
    0.133%     100.0       100        -       -       -  10, from year 521
    0.134%     100.0       100        -       -       -  10, from year 584
    0.135%     100.0       100        -       -       -  10, from year 655
    0.136%     100.0       100        -       -       -  10, from year 734
      0.2%      71.0        71    2.73%  -0.80%  -6.06%  none

    Best: 0.2% is the slowest growth that never wore out.
    Its tally is typically off by 2.73%, or 27.3 years of turning.

    """
}

test "errors that are far apart get an axis of whole decades" with scenarios {
  expect output_of("-g 1000 -g 0.0005 -f 4096 -n 2") == """
    Wheel  30 turns a minute for 1,000 years: 15,778,800,000 turns
    Flash  4096 bytes and 100 erasures: enough to count to 3,308,860
    Trial  2 lifetimes at each growth rate, from seed 108

    Typical error     ● a growth rate, as measured     ★ the best     ⠤⠤ theory
     100% ┤● 1000%                                                      ┃ worn out
          │                                                             ┃
          │                                                             ┃
          │                                                             ┃
      10% ┤                                                             ┃
          │                                                             ┃
          │                                                             ┃
          │⢸⡀                                                           ┃
       1% ┤ ⠳⣀                                                          ┃
          │  ⠈⠓⠦⣄⣀⡀                                                     ┃
          │       ⠉⠉⠓⠒⠲⠤⠤⠤⣄⣀⣀⣀⣀                                         ┃
          │                   ⠈⠉⠉⠉⠉⠉⠙⠒⠒⠒⠒⠒⠒⠒⠲⠤⠤⠤⠤⠤⠤⠤⠤⠤⢤⣀⣀⣀⣀⣀⣀⣀⣀⣀⣀⣀⣀⣀    ┃
     0.1% ┤                                         0.0005%        ⠈⠉⠉⠉⠉┃
          │                                         ★                   ┃
          │                                                             ┃
          │                                                             ┃
    0.01% ┤                                                             ┃
          └┬───────────┬───────────┬───────────┬───────────┬───────────┬┚
           0          20          40          60          80          100 erasures

     Growth      Mean      Most  Typical    Mean    Worst  Lifetimes
       rate  erasures  erasures    error   error    error  worn out
      1000%       0.0         0   82.20%  -1.37%  -83.56%  none
    0.0005%      68.0        68    0.07%  -0.05%   -0.10%  none

    Best: 0.0005% is the slowest growth that never wore out.
    Its tally is typically off by 0.07%, or 0.7 years of turning.

    """
}
