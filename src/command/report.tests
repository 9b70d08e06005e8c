// The ordinary report: its rates, its table, its advice and its caution.
import server/scenarios { run_command }
import ../main { output_of, slow_wheel, slow_wheel_trials, with_tool }

test "the report describes the wheel, and names the best rate" with scenarios {
  with_tool(() => {
    result =
      run_command("--growth 5 --growth 0 --growth 20 --flash 2 --pace 1 --lifetimes 20 --seed 7")
    expect result.exit_code == 0 and result.stderr == ""
    expect result.stdout.lines()[..3] == [
      "Wheel  1 turn a minute for 1,000 years: 525,960,000 turns",
      "Flash  2 bytes and 100 erasures: enough to count to 908",
      "Trial  20 lifetimes at each growth rate, from seed 7",
    ]
    expect result.stdout.contains("  20, from year 1\n")
    expect result.stdout.contains("Best: 5% is")
  })
}

test "with no rates named, it finds one that nearly uses up the flash" with scenarios {
  with_tool(() => {
    report = run_command("--lifetimes 5").stdout
    expect report.contains("Best: 0.143% is")
    expect report.contains("  5, from year ")
  })
}

test "the rates that it picks suit another flash and pace too" with scenarios {
  with_tool(() => {
    report = run_command("--flash 2 --pace 17000000 --lifetimes 5").stdout
    expect report.contains("Best: 3.88% is")
    expect report.contains("  5, from year ")
  })
}

// Whether a printed figure, such as "-2.50%", is this number, rounded to so many places.
fn is_rounded(figure: Str, number: F64, places: Int) -> Bool {
  figure.trim_suffix("%").to_float() is some(shown)
    and (shown - number).abs() < 0.501 / 10.0.powi(places)
}

test "the printed table has each trial's figures, in the order given" with scenarios {
  with_tool(() => {
    lines = run_command(slow_wheel).stdout.lines().map(line => line.words().map(word => "{word}"))
    heading = lines.find_where(words => words.first() == "Growth") else panic("there's no table")
    trials = slow_wheel_trials()
    expect lines[heading + 2 + trials.size].is_empty()

    for at, tried in trials {
      row = lines[heading + 2 + at]
      expect row[0] == "{tried.growth}%"
      expect is_rounded(row[1], tried.mean_erasures, 1) and row[2] == "{tried.most_erasures}"
      match tried.outcome {
        :lasted(errors) => {
          expect is_rounded(row[3], 100.0 * errors.typical, 2)
          expect is_rounded(row[4], 100.0 * errors.bias, 2)
          expect is_rounded(row[5], 100.0 * errors.worst, 2)
          expect row[6..] == ["none"]
        }
        :wore_out(losses) => {
          year = 1 + (losses.earliest_turn - 1) / 1_051_920
          expect row[3..].join(" ") == "- - - {losses.count}, from year {year}"
        }
      }
    }
  })
}

test "advice with no margin ends with a caution" with scenarios {
  expect output_of("-g 0.139 -n 100") == """
    Wheel  30 turns a minute for 1,000 years: 15,778,800,000 turns
    Flash  16 bytes and 100 erasures: enough to count to 12,220
    Trial  100 lifetimes at each growth rate, from seed 108

    Typical error     ● a growth rate, as measured     ★ the best     ⠤⠤ theory
    20% ┤ ⢱                                                           ┃ worn out
        │ ⠘⡄                                                          ┃
        │  ⢳                                                          ┃
        │  ⠈⣇                                                         ┃
        │   ⠘⣆                                                        ┃
    10% ┤    ⠈⢧⡀                                                      ┃
        │      ⠙⣄                                                     ┃
        │       ⠈⠑⢦⡀                                                  ┃
        │          ⠉⠳⢤⡀                                               ┃
        │             ⠈⠓⠦⢄⣀                                           ┃
     5% ┤                 ⠈⠙⠒⠦⢤⣀⡀                                     ┃
        │                       ⠉⠙⠒⠦⠤⣄⣀⡀                              ┃
        │                              ⠉⠉⠓⠒⠲⠤⠤⣀⣀⣀                     ┃
     3% ┤                                       ⠈⠉⠉⠓⠒⠒⠦⠤⠤⣄⣀⣀⣀   0.139%┃
        │                                                   ⠈⠉⠉⠉⠓⠒⠒⠒⠦★┃
        │                                                             ┃
     2% ┤                                                             ┃
        └┬───────────┬───────────┬───────────┬───────────┬───────────┬┚
         0          20          40          60          80          100 erasures

    Growth      Mean      Most  Typical    Mean   Worst  Lifetimes
      rate  erasures  erasures    error   error   error  worn out
    0.139%     100.0       100    2.55%  +0.11%  +6.71%  none

    Best: 0.139% is the slowest growth that never wore out.
    Its tally is typically off by 2.55%, or 25.5 years of turning.
    Caution: it reached the last erasure, so another lifetime could wear out.

    """
}

test "99 erasures get no caution, though a rate that wore out has 100" with scenarios {
  expect output_of("-g 1 -g 0.141 -g 0.138") == """
    Wheel  30 turns a minute for 1,000 years: 15,778,800,000 turns
    Flash  16 bytes and 100 erasures: enough to count to 12,220
    Trial  1,000 lifetimes at each growth rate, from seed 108

    Typical error     ● a growth rate, as measured     ★ the best     ⠤⠤ theory
    20% ┤ ⢱                                                           ┃ worn out
        │ ⠘⡄                                                          ┃ × 0.138%
        │  ⢳                                                          ┃
        │  ⠈⣇                                                         ┃
        │   ⠘⣆                                                        ┃
    10% ┤    ⠈⢧⡀                                                      ┃
        │      ⠙⣄ 1%                                                  ┃
        │       ⠈⠑●⡀                                                  ┃
        │          ⠉⠳⢤⡀                                               ┃
        │             ⠈⠓⠦⢄⣀                                           ┃
     5% ┤                 ⠈⠙⠒⠦⢤⣀⡀                                     ┃
        │                       ⠉⠙⠒⠦⠤⣄⣀⡀                              ┃
        │                              ⠉⠉⠓⠒⠲⠤⠤⣀⣀⣀                     ┃
     3% ┤                                       ⠈⠉⠉⠓⠒⠒⠦⠤⠤⣄⣀⣀⣀  0.141% ┃
        │                                                   ⠈⠉⠉⠉⠓⠒⠒⠒★⠤┃
        │                                                             ┃
     2% ┤                                                             ┃
        └┬───────────┬───────────┬───────────┬───────────┬───────────┬┚
         0          20          40          60          80          100 erasures

    Growth      Mean      Most  Typical    Mean    Worst  Lifetimes
      rate  erasures  erasures    error   error    error  worn out
        1%      15.0        15    7.05%  -0.31%  +24.35%  none
    0.141%      98.9        99    2.65%  +0.04%   +9.46%  none
    0.138%     100.0       100        -       -        -  952, from year 882

    Best: 0.141% is the slowest growth that never wore out.
    Its tally is typically off by 2.65%, or 26.5 years of turning.

    """
}

test "when every rate wore out, there's no caution and no star in the plot" with scenarios {
  expect output_of("-g 0.139") == """
    Wheel  30 turns a minute for 1,000 years: 15,778,800,000 turns
    Flash  16 bytes and 100 erasures: enough to count to 12,220
    Trial  1,000 lifetimes at each growth rate, from seed 108

    Typical error     ● a growth rate, as measured     ★ the best     ⠤⠤ theory
    20% ┤ ⢱                                                           ┃ worn out
        │ ⠘⡄                                                          ┃ × 0.139%
        │  ⢳                                                          ┃
        │  ⠈⣇                                                         ┃
        │   ⠘⣆                                                        ┃
    10% ┤    ⠈⢧⡀                                                      ┃
        │      ⠙⣄                                                     ┃
        │       ⠈⠑⢦⡀                                                  ┃
        │          ⠉⠳⢤⡀                                               ┃
        │             ⠈⠓⠦⢄⣀                                           ┃
     5% ┤                 ⠈⠙⠒⠦⢤⣀⡀                                     ┃
        │                       ⠉⠙⠒⠦⠤⣄⣀⡀                              ┃
        │                              ⠉⠉⠓⠒⠲⠤⠤⣀⣀⣀                     ┃
     3% ┤                                       ⠈⠉⠉⠓⠒⠒⠦⠤⠤⣄⣀⣀⣀         ┃
        │                                                   ⠈⠉⠉⠉⠓⠒⠒⠒⠦⠤┃
        │                                                             ┃
     2% ┤                                                             ┃
        └┬───────────┬───────────┬───────────┬───────────┬───────────┬┚
         0          20          40          60          80          100 erasures

    Growth      Mean      Most  Typical   Mean  Worst  Lifetimes
      rate  erasures  erasures    error  error  error  worn out
    0.139%     100.0       100        -      -      -  6, from year 989

    Every rate wore out. Try faster growth or more flash.

    """
}

test "a rate of 0 counts exactly, and wears out in the first year" with scenarios {
  expect output_of("-g 0 -g 100 -n 20") == """
    Wheel  30 turns a minute for 1,000 years: 15,778,800,000 turns
    Flash  16 bytes and 100 erasures: enough to count to 12,220
    Trial  20 lifetimes at each growth rate, from seed 108

    Typical error     ● a growth rate, as measured     ★ the best     ⠤⠤ theory
    100% ┤                                                             ┃ worn out
         │100%                                                         ┃ × 0%
         │★                                                            ┃
     50% ┤⠠                                                            ┃
         │⠸                                                            ┃
     30% ┤⠸⡀                                                           ┃
         │ ⣇                                                           ┃
     20% ┤ ⠸⡄                                                          ┃
         │  ⠱⡄                                                         ┃
     10% ┤   ⠙⢦⡀                                                       ┃
         │     ⠙⠲⣄⡀                                                    ┃
         │        ⠉⠓⠦⢤⣀                                                ┃
      5% ┤             ⠉⠙⠒⠦⠤⣄⣀⡀                                        ┃
         │                    ⠈⠉⠉⠒⠒⠲⠤⠤⢤⣀⣀⣀⡀                            ┃
      3% ┤                                ⠉⠉⠉⠉⠓⠒⠒⠒⠲⠤⠤⠤⠤⢤⣀⣀⣀⣀⣀⡀         ┃
         │                                                   ⠉⠉⠉⠉⠉⠉⠓⠒⠒⠒┃
      2% ┤                                                             ┃
         └┬───────────┬───────────┬───────────┬───────────┬───────────┬┚
          0          20          40          60          80          100 erasures

    Growth      Mean      Most  Typical    Mean     Worst  Lifetimes
      rate  erasures  erasures    error   error     error  worn out
        0%     100.0       100        -       -         -  20, from year 1
      100%       0.0         0   55.19%  +0.71%  +117.76%  none

    Best: 100% is the slowest growth that never wore out.
    Its tally is typically off by 55.19%, or 551.9 years of turning.

    """
}
