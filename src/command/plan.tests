// The plan that `--within` prints.
import server/scenarios { run_command }
import ../main { cautions_in, output_of, with_tool, wore_out }

// The number that follows these words in a plan, if there's one.
fn figure_after(words: Str, output: Str) -> Int? {
  rest = try output.cut_text(words).1
  rest.cut(' ').0.replace(",", "").to_int()
}

fn has_margin(report: Str) -> Bool {
  report.contains("\nBest: ") and not wore_out(report) and cautions_in(report).is_empty()
}

test "a goal gives the ordinary report for its rate, and then the plan" with scenarios {
  (typed, shown, rate) = each(
    ("0.1", "0.1", "0.0000222"),
    ("2.10", "2.1", "0.0098"),
    ("21e-1", "2.1", "0.0098"),
    ("30.070", "30.07", "2"),
    ("100.00", "100", "22.2"),
  )
  with_tool(() => {
    ordinary = run_command("-g {rate} -f 3 -p 2 -n 1 -s 7").stdout
    result = run_command("-w {typed} -f 3 -p 2 -n 1 -s 7")
    expect result.exit_code == 0 and result.stderr == ""
    expect result.stdout.starts_with(
      "{ordinary}\nGoal   within {shown}%, with a growth rate of {rate}%\n"
    )
  })
}

test "an ordinary run has a margin on the flash needed, and not on a byte fewer" with scenarios {
  (goal, rate) = each(("5", "0.0555"), ("12", "0.32"), ("21", "0.98"))
  trying = each("-n 20", "-n 3 -p 17000000 -s 7")
  with_tool(() => {
    output = run_command("-w {goal} {trying}").stdout
    needed = figure_after("Needs  ", output) else panic("these goals can be met")
    ordinary = run_command("-g {rate} -f {needed} {trying}").stdout
    expect has_margin(ordinary) and output.starts_with("{ordinary}\nGoal ")
    expect not has_margin(run_command("-g {rate} -f {needed - 1} {trying}").stdout)
    expect figure_after("Needs  ", run_command("-w {goal} -f 2 {trying}").stdout) == needed
  })
}

test "an ordinary run lasts at the plan's pace, and not a turn a minute faster" with scenarios {
  (goal, rate) = each(("7.5", "0.125"), ("8.4", "0.156"), ("9", "0.18"))
  trying = each("-f 16 -n 20", "-f 17 -n 3 -s 7")
  with_tool(() => {
    pace = figure_after("Lasts  at up to ", run_command("-w {goal} {trying}").stdout)
      else panic("these rates last at some pace")
    expect run_command("-g {rate} -p {pace} {trying}").stdout.contains("\nBest: ")
    expect wore_out(run_command("-g {rate} -p {pace + 1} {trying}").stdout)
  })
}

test "a plan's pace has a caution just when an ordinary run at that pace has" (seed: u64)
    with scenarios {
  // On two bytes, these last at no pace, at a few turns a minute, at tens, at about the fastest
  // pace and at every pace.
  (goal, rate) = each(("21", 0.98), ("29", 1.86), ("31.5", 2.2), ("41.25", 3.78), ("60", 8.0))
  trying = "-f 2 -n 3 -s {seed}"
  with_tool(() => {
    advice =
      run_command("-w {goal} {trying}").stdout.cut_text("\nLasts  ").1 else panic("there's no plan")
    if figure_after("at up to ", advice) is some(pace)
        and not cautions_in(run_command("-g {rate} -p {pace} {trying}").stdout).is_empty() {
      expect advice.lines()[1..] == [
        "Caution: at that pace it reached the last erasure, so another lifetime could wear out.",
      ]
    } else {
      expect advice.lines().size == 1
    }
  })
}

test "a goal of 5% is planned on the flash that it needs" with scenarios {
  expect output_of("--within 5") == """
    Wheel  30 turns a minute for 1,000 years: 15,778,800,000 turns
    Flash  37 bytes and 100 erasures: enough to count to 29,188
    Trial  1,000 lifetimes at each growth rate, from seed 108

    Typical error     ● a growth rate, as measured     ★ the best     ⠤⠤ theory
    10% ┤  ⣇                                                          ┃ worn out
        │  ⠸⡄                                                         ┃
        │   ⠱⡀                                                        ┃
        │    ⠹⡄                                                       ┃
        │     ⠘⢦⡀                                                     ┃
     5% ┤       ⠙⢦⡀                                                   ┃
        │         ⠉⠲⣄⡀                                                ┃
        │            ⠉⠲⢤⣀                                             ┃
     3% ┤               ⠈⠉⠒⠦⣄⣀                                        ┃
        │                    ⠈⠉⠓⠲⠤⣄⣀⡀                                 ┃
        │                           ⠉⠉⠓⠒⠦⠤⣄⣀⡀                         ┃
     2% ┤                                   ⠈⠉⠉⠒⠒⠲⠤⠤⣄⣀⣀⡀              ┃
        │                                              ⠈⠉⠉⠙⠒⠒⠒⠦⠤⠤⢤⣀⣀⣀⣀┃
        │                                                           ★ ┃
        │                                                     0.0555% ┃
        │                                                             ┃
     1% ┤                                                             ┃
        └┬───────────┬───────────┬───────────┬───────────┬───────────┬┚
         0          20          40          60          80          100 erasures

     Growth      Mean      Most  Typical    Mean   Worst  Lifetimes
       rate  erasures  erasures    error   error   error  worn out
    0.0555%      99.0        99    1.60%  -0.08%  -5.84%  none

    Best: 0.0555% is the slowest growth that never wore out.
    Its tally is typically off by 1.60%, or 16.0 years of turning.

    Goal   within 5%, with a growth rate of 0.0555%
    Needs  37 bytes
    Score  995 of 1,000 lifetimes ended within 5%
    Lasts  at up to 35 turns a minute, on 37 bytes
    Caution: at that pace it reached the last erasure, so another lifetime could wear out.

    """
}

test "a plan goes by the flash, pace, lifetimes and seed that are given" with scenarios {
  expect output_of("-w 2.10 -f 256 -p 60 -n 100 -s 7") == """
    Wheel  60 turns a minute for 1,000 years: 31,557,600,000 turns
    Flash  256 bytes and 100 erasures: enough to count to 206,140
    Trial  100 lifetimes at each growth rate, from seed 7

    Typical error     ● a growth rate, as measured     ★ the best     ⠤⠤ theory
      3% ┤  ⠈⡆                                                         ┃ worn out
         │   ⠸⡄                                                        ┃
         │    ⢳⡀                                                       ┃
         │     ⠳⡀                                                      ┃
      2% ┤      ⠙⣄                                                     ┃
         │       ⠈⠳⣄                                                   ┃
         │         ⠈⠳⣄                                                 ┃
         │           ⠈⠓⢤⡀                                              ┃
         │              ⠉⠓⢤⣀                                           ┃
         │                 ⠈⠙⠲⢤⣀                                       ┃
      1% ┤                     ⠈⠙⠒⠦⢄⣀                                  ┃
         │                          ⠈⠉⠓⠲⠤⣄⣀                            ┃
         │                                 ⠉⠙⠒⠲⠤⢤⣀⣀   0.0098%          ┃
         │                                        ⠈⠉⠙⠒★⠦⠤⢄⣀⣀⡀          ┃
         │                                                  ⠉⠉⠙⠒⠒⠢⠤⠤⢄⣀⣀┃
         │                                                             ┃
    0.5% ┤                                                             ┃
         └┬───────────┬───────────┬───────────┬───────────┬───────────┬┚
          0          20          40          60          80          100 erasures

     Growth      Mean      Most  Typical    Mean   Worst  Lifetimes
       rate  erasures  erasures    error   error   error  worn out
    0.0098%      74.0        74    0.72%  +0.06%  -1.66%  none

    Best: 0.0098% is the slowest growth that never wore out.
    Its tally is typically off by 0.72%, or 7.2 years of turning.

    Goal   within 2.1%, with a growth rate of 0.0098%
    Needs  192 bytes
    Score  100 of 100 lifetimes ended within 2.1%
    Lasts  at up to 11,252 turns a minute, on 256 bytes
    Caution: at that pace it reached the last erasure, so another lifetime could wear out.

    """
}

test "a plan for a byte less than is needed keeps the caution, and has a score" with scenarios {
  expect output_of("-w 1 -f 720 -n 50") == """
    Wheel  30 turns a minute for 1,000 years: 15,778,800,000 turns
    Flash  720 bytes and 100 erasures: enough to count to 581,052
    Trial  50 lifetimes at each growth rate, from seed 108

    Typical error     ● a growth rate, as measured     ★ the best     ⠤⠤ theory
      2% ┤  ⢇                                                          ┃ worn out
         │  ⠸⡄                                                         ┃
         │   ⢳                                                         ┃
         │   ⠈⢧                                                        ┃
         │    ⠈⢧                                                       ┃
         │      ⠳⡄                                                     ┃
      1% ┤       ⠙⢦⡀                                                   ┃
         │         ⠙⢦⡀                                                 ┃
         │           ⠈⠳⢄⡀                                              ┃
         │              ⠉⠳⢤⣀                                           ┃
         │                 ⠈⠙⠲⢤⣀                                       ┃
         │                      ⠉⠓⠲⢤⣀⡀                                 ┃
    0.5% ┤                           ⠉⠙⠒⠲⠤⣄⣀⡀                          ┃
         │                                  ⠉⠙⠒⠒⠤⠤⣄⣀⡀                  ┃
         │                                          ⠉⠉⠙⠒⠒⠦⠤⢤⣀⣀⣀        ┃
         │                                                    ⠈⠉⠉⠙⠒⠒⠲★⠤┃
    0.3% ┤                                                    0.00222% ┃
         └┬───────────┬───────────┬───────────┬───────────┬───────────┬┚
          0          20          40          60          80          100 erasures

      Growth      Mean      Most  Typical    Mean   Worst  Lifetimes
        rate  erasures  erasures    error   error   error  worn out
    0.00222%      99.1       100    0.32%  +0.04%  +0.76%  none

    Best: 0.00222% is the slowest growth that never wore out.
    Its tally is typically off by 0.32%, or 3.2 years of turning.
    Caution: it reached the last erasure, so another lifetime could wear out.

    Goal   within 1%, with a growth rate of 0.00222%
    Needs  721 bytes
    Score  50 of 50 lifetimes ended within 1%
    Lasts  at up to 34 turns a minute, on 720 bytes
    Caution: at that pace it reached the last erasure, so another lifetime could wear out.

    """
}

test "a plan for 16 bytes that wear out has no score, and a slower pace" with scenarios {
  expect output_of("-w 7.5 -f 16") == """
    Wheel  30 turns a minute for 1,000 years: 15,778,800,000 turns
    Flash  16 bytes and 100 erasures: enough to count to 12,220
    Trial  1,000 lifetimes at each growth rate, from seed 108

    Typical error     ● a growth rate, as measured     ★ the best     ⠤⠤ theory
    20% ┤ ⢱                                                           ┃ worn out
        │ ⠘⡄                                                          ┃ × 0.125%
        │  ⢳                                                          ┃
        │  ⠈⣇                                                         ┃
        │   ⠘⣆                                                        ┃
    10% ┤    ⠈⢧⡀                                                      ┃
        │      ⠙⣄                                                     ┃
        │       ⠈⠑⢦⡀                                                  ┃
        │          ⠉⠳⢤⡀                                               ┃
        │             ⠈⠓⠦⢄⣀                                           ┃
     5% ┤                 ⠈⠙⠒⠦⢤⣀⡀                                     ┃
        │                       ⠉⠙⠒⠦⠤⣄⣀⡀                              ┃
        │                              ⠉⠉⠓⠒⠲⠤⠤⣀⣀⣀                     ┃
     3% ┤                                       ⠈⠉⠉⠓⠒⠒⠦⠤⠤⣄⣀⣀⣀         ┃
        │                                                   ⠈⠉⠉⠉⠓⠒⠒⠒⠦⠤┃
        │                                                             ┃
     2% ┤                                                             ┃
        └┬───────────┬───────────┬───────────┬───────────┬───────────┬┚
         0          20          40          60          80          100 erasures

    Growth      Mean      Most  Typical   Mean  Worst  Lifetimes
      rate  erasures  erasures    error  error  error  worn out
    0.125%     100.0       100        -      -      -  1,000, from year 200

    Every rate wore out. Try faster growth or more flash.

    Goal   within 7.5%, with a growth rate of 0.125%
    Needs  18 bytes
    Lasts  at up to 5 turns a minute, on 16 bytes

    """
}

test "a goal that no flash can meet is a result" with scenarios {
  expect output_of("-w 0.3 -n 10") == """
    Wheel  30 turns a minute for 1,000 years: 15,778,800,000 turns
    Flash  4096 bytes and 100 erasures: enough to count to 3,308,860
    Trial  10 lifetimes at each growth rate, from seed 108

    Typical error     ● a growth rate, as measured     ★ the best     ⠤⠤ theory
      1% ┤ ⢱                                                           ┃ worn out
         │ ⠘⡄                                                          ┃ × 0.0002%
         │  ⢳                                                          ┃
         │  ⠈⢇                                                         ┃
         │   ⠈⢆                                                        ┃
    0.5% ┤    ⠈⢧⡀                                                      ┃
         │      ⠙⢆                                                     ┃
         │        ⠙⢦⡀                                                  ┃
    0.3% ┤          ⠉⠳⢤⡀                                               ┃
         │             ⠈⠓⠦⣄⡀                                           ┃
         │                 ⠈⠙⠲⠤⣄⣀                                      ┃
    0.2% ┤                      ⠈⠉⠓⠲⠤⢤⣀⡀                               ┃
         │                             ⠉⠉⠓⠒⠲⠤⢤⣀⣀⡀                      ┃
         │                                      ⠉⠉⠙⠒⠒⠲⠤⠤⢄⣀⣀⣀           ┃
         │                                                 ⠈⠉⠉⠉⠒⠒⠒⠲⠤⠤⠤⣄┃
         │                                                             ┃
    0.1% ┤                                                             ┃
         └┬───────────┬───────────┬───────────┬───────────┬───────────┬┚
          0          20          40          60          80          100 erasures

     Growth      Mean      Most  Typical   Mean  Worst  Lifetimes
       rate  erasures  erasures    error  error  error  worn out
    0.0002%     100.0       100        -      -      -  10, from year 24

    Every rate wore out. Try faster growth or more flash.

    Goal   within 0.3%, with a growth rate of 0.0002%
    Needs  more than 4096 bytes
    Lasts  at no pace, on 4096 bytes

    """
}

test "the loosest goal needs the least flash, and lasts at every pace" with scenarios {
  expect output_of("-w 100 -p 1 -n 1") == """
    Wheel  1 turn a minute for 1,000 years: 525,960,000 turns
    Flash  2 bytes and 100 erasures: enough to count to 908
    Trial  1 lifetime at each growth rate, from seed 108

    Typical error     ● a growth rate, as measured     ★ the best     ⠤⠤ theory
    50% ┤   ⢧                                                         ┃ worn out
        │   ⠈⢆                                                        ┃
        │    ⠈⢦                                                       ┃
        │     ⠈⠳⣄                                                     ┃
    30% ┤       ⠈⠲⣄                                                   ┃
        │         ⠈⠳⢤⡀                                                ┃
    20% ┤            ⠉⠓⠦⣀                                             ┃
        │                ⠉⠓⠦⣄⣀                                        ┃
        │                    ⠈⠉⠓⠲⠤⣄⣀                                  ┃
        │                          ⠈⠉⠙⠒⠲⠤⢤⣀⣀⡀                         ┃
        │                                   ⠉⠉⠓⠒⠲⠤⠤⢤⣀⣀⣀               ┃
    10% ┤                                             ⠈⠉⠉⠙⠒⠒⠒⠦⠤⠤⢤⣀⣀⣀⡀ ┃
        │      22.2%                                                ⠈⠉┃
        │      ★                                                      ┃
        │                                                             ┃
        │                                                             ┃
     5% ┤                                                             ┃
        └┬───────────┬───────────┬───────────┬───────────┬───────────┬┚
         0          20          40          60          80          100 erasures

    Growth      Mean      Most  Typical    Mean   Worst  Lifetimes
      rate  erasures  erasures    error   error   error  worn out
     22.2%      10.0        10    7.23%  +7.23%  +7.23%  none

    Best: 22.2% is the slowest growth that never wore out.
    Its tally is typically off by 7.23%, or 72.3 years of turning.

    Goal   within 100%, with a growth rate of 22.2%
    Needs  2 bytes
    Score  1 of 1 lifetime ended within 100%
    Lasts  at up to 17,000,000 turns a minute, on 2 bytes

    """
}

test "a plan that lasts at every pace can still have no margin at the fastest" with scenarios {
  expect output_of("-w 10.02 -f 18 -n 100") == """
    Wheel  30 turns a minute for 1,000 years: 15,778,800,000 turns
    Flash  18 bytes and 100 erasures: enough to count to 13,836
    Trial  100 lifetimes at each growth rate, from seed 108

    Typical error     ● a growth rate, as measured     ★ the best     ⠤⠤ theory
    20% ┤ ⢇                                                           ┃ worn out
        │ ⢸                                                           ┃
        │  ⣇                                                          ┃
        │  ⠸⡄                                                         ┃
        │   ⢱⡀                                                        ┃
    10% ┤    ⠱⡄                                                       ┃
        │     ⠙⢦⡀                                                     ┃
        │       ⠙⢦⡀                                                   ┃
        │         ⠙⠢⣄                                                 ┃
        │            ⠙⠲⢤⣀                                             ┃
     5% ┤               ⠈⠙⠲⠤⣄⡀                                        ┃
        │                    ⠉⠙⠒⠦⠤⣀⣀       0.223%                     ┃
        │                          ⠈⠉⠙⠒⠲⠤⢤⣀★                          ┃
     3% ┤                                   ⠉⠉⠓⠒⠒⠤⠤⢤⣀⣀⣀               ┃
        │                                             ⠈⠉⠉⠙⠒⠒⠒⠦⠤⠤⠤⣀⣀⣀⣀ ┃
        │                                                           ⠈⠉┃
     2% ┤                                                             ┃
        └┬───────────┬───────────┬───────────┬───────────┬───────────┬┚
         0          20          40          60          80          100 erasures

    Growth      Mean      Most  Typical    Mean   Worst  Lifetimes
      rate  erasures  erasures    error   error   error  worn out
    0.223%      56.3        57    3.40%  -0.03%  +8.91%  none

    Best: 0.223% is the slowest growth that never wore out.
    Its tally is typically off by 3.40%, or 34.0 years of turning.

    Goal   within 10.02%, with a growth rate of 0.223%
    Needs  11 bytes
    Score  100 of 100 lifetimes ended within 10.02%
    Lasts  at up to 17,000,000 turns a minute, on 18 bytes
    Caution: at that pace it reached the last erasure, so another lifetime could wear out.

    """
}

test "a plan can last at just one turn a minute" with scenarios {
  expect output_of("-w 5 -p 1 -n 100") == """
    Wheel  1 turn a minute for 1,000 years: 525,960,000 turns
    Flash  30 bytes and 100 erasures: enough to count to 23,532
    Trial  100 lifetimes at each growth rate, from seed 108

    Typical error     ● a growth rate, as measured     ★ the best     ⠤⠤ theory
    10% ┤  ⢇                                                          ┃ worn out
        │  ⠘⡄                                                         ┃
        │   ⠹⡄                                                        ┃
        │    ⠹⣄                                                       ┃
        │     ⠘⢦⡀                                                     ┃
     5% ┤       ⠙⢦⡀                                                   ┃
        │         ⠉⠲⣄⡀                                                ┃
        │            ⠉⠳⢤⣀                                             ┃
     3% ┤               ⠈⠙⠒⠦⣄⣀                                        ┃
        │                    ⠈⠉⠓⠲⠤⣄⣀                                  ┃
        │                          ⠈⠉⠙⠒⠲⠤⢤⣀⣀                          ┃
     2% ┤                                   ⠉⠉⠓⠒⠲⠤⠤⢤⣀⣀⣀               ┃
        │                                             ⠈⠉⠉⠙⠒⠒⠒⠤⠤⠤⢤⣀⣀⣀⡀ ┃
        │                                                          ★⠉⠉┃
        │                                                    0.0555%  ┃
        │                                                             ┃
     1% ┤                                                             ┃
        └┬───────────┬───────────┬───────────┬───────────┬───────────┬┚
         0          20          40          60          80          100 erasures

     Growth      Mean      Most  Typical    Mean   Worst  Lifetimes
       rate  erasures  erasures    error   error   error  worn out
    0.0555%      97.0        97    1.60%  +0.09%  +4.97%  none

    Best: 0.0555% is the slowest growth that never wore out.
    Its tally is typically off by 1.60%, or 16.0 years of turning.

    Goal   within 5%, with a growth rate of 0.0555%
    Needs  30 bytes
    Score  100 of 100 lifetimes ended within 5%
    Lasts  at up to 1 turn a minute, on 30 bytes

    """
}

test "a goal can have an exponent" with scenarios {
  expect output_of("-w 21e-1 -f 16 -n 10") == """
    Wheel  30 turns a minute for 1,000 years: 15,778,800,000 turns
    Flash  16 bytes and 100 erasures: enough to count to 12,220
    Trial  10 lifetimes at each growth rate, from seed 108

    Typical error     ● a growth rate, as measured     ★ the best     ⠤⠤ theory
    20% ┤ ⢱                                                           ┃ worn out
        │ ⠘⡄                                                          ┃ × 0.0098%
        │  ⢳                                                          ┃
        │  ⠈⣇                                                         ┃
        │   ⠘⣆                                                        ┃
    10% ┤    ⠈⢧⡀                                                      ┃
        │      ⠙⣄                                                     ┃
        │       ⠈⠑⢦⡀                                                  ┃
        │          ⠉⠳⢤⡀                                               ┃
        │             ⠈⠓⠦⢄⣀                                           ┃
     5% ┤                 ⠈⠙⠒⠦⢤⣀⡀                                     ┃
        │                       ⠉⠙⠒⠦⠤⣄⣀⡀                              ┃
        │                              ⠉⠉⠓⠒⠲⠤⠤⣀⣀⣀                     ┃
     3% ┤                                       ⠈⠉⠉⠓⠒⠒⠦⠤⠤⣄⣀⣀⣀         ┃
        │                                                   ⠈⠉⠉⠉⠓⠒⠒⠒⠦⠤┃
        │                                                             ┃
     2% ┤                                                             ┃
        └┬───────────┬───────────┬───────────┬───────────┬───────────┬┚
         0          20          40          60          80          100 erasures

     Growth      Mean      Most  Typical   Mean  Worst  Lifetimes
       rate  erasures  erasures    error  error  error  worn out
    0.0098%     100.0       100        -      -      -  10, from year 1

    Every rate wore out. Try faster growth or more flash.

    Goal   within 2.1%, with a growth rate of 0.0098%
    Needs  183 bytes
    Lasts  at no pace, on 16 bytes

    """
}
