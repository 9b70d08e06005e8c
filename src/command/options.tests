// The options that the command accepts and refuses, and its help.
import server/scenarios { run_command }
import ../main { output_of, with_tool }

test "a number that's out of range is refused" with scenarios {
  (option, value) = each(
    ("--flash", "1"),
    ("--flash", "4097"),
    ("--pace", "0"),
    ("--pace", "17000001"),
    ("--lifetimes", "0"),
    ("--growth", "-1"),
    ("--growth", "nan"),
    ("--growth", "1e999"),
    ("--seed", "-1"),
    ("--within", "0.09"),
    ("--within", "100.01"),
    ("--within", "-5"),
    ("--within", "1.125"),
    ("--within", "1.0000000000000000000001"),
    ("--within", "1e999"),
    ("--within", "nan"),
    ("--within", "5%"),
  )
  with_tool(() => {
    result = run_command("{option} {value}")
    expect result.exit_code == 2 and result.stdout == ""
    expect result.stderr.contains(option)
  })
}

test "a refusal gives the long name of an option that was typed short" with scenarios {
  with_tool(() => {
    result = run_command("-f 4097")
    expect result.exit_code == 2 and result.stdout == ""
    expect result.stderr.contains("--flash")
  })
}

test "growth above 1000 refuses the whole run, and the message gives the range" with scenarios {
  options = each("-g 1e9", "-g 1 -g 1000.5", "-g 1000.0000000000001 -g 1", "-g 1e308")
  with_tool(() => {
    result = run_command(options)
    expect result.exit_code == 2 and result.stdout == ""
    expect result.stderr == "prayer-wheel: --growth: must be from 0 to 1000 (see --help)\n"
  })
}

test "any rate from 0 to 1000 is reported, and any other is refused" (
  distance: F64,
  from_limit: Bool,
) with scenarios {
  growth = if from_limit { 1000.0 + distance } else { distance }
  with_tool(() => {
    result = run_command("-f 2 -n 1 -g 5 --growth={growth}")
    if 0.0 <= growth <= 1000.0 {
      expect result.exit_code == 0 and result.stdout.words().has("{growth}%")
    } else {
      expect result.exit_code == 2 and result.stdout == "" and result.stderr.contains("--growth")
    }
  })
}

test "a goal can't be given together with a rate" with scenarios {
  options = each("-w 5 -g 0.1", "--growth 0.1 --within 5")
  with_tool(() => {
    result = run_command(options)
    expect result.exit_code == 2 and result.stdout == ""
    expect result.stderr == "prayer-wheel: --within can't be used with --growth (see --help)\n"
  })
}

test "the help lists the goal" with scenarios {
  with_tool(() => expect run_command("--help").stdout.contains("  -w, --within PERCENT "))
}

test "a shift can't be asked for together with a goal" with scenarios {
  options = each("-w 5 --shift", "--shift --within 5", "-w 5 -g 1 --shift")
  with_tool(() => {
    result = run_command(options)
    expect result.exit_code == 2 and result.stdout == ""
    expect result.stderr == "prayer-wheel: --shift can't be used with --within (see --help)\n"
  })
}

test "the help lists --shift, which has no short form and takes no value" with scenarios {
  with_tool(() => {
    help = run_command("--help").stdout
    expect help.lines().any(line => line.trim().starts_with("--shift  "))

    result = run_command("--shift 9")
    expect result.exit_code == 2 and result.stdout == ""
  })
}

test "growth of exactly 1000 is accepted" with scenarios {
  expect output_of("-g 1000") == """
    Wheel  30 turns a minute for 1,000 years: 15,778,800,000 turns
    Flash  16 bytes and 100 erasures: enough to count to 12,220
    Trial  1,000 lifetimes at each growth rate, from seed 108

    Typical error     ● a growth rate, as measured     ★ the best     ⠤⠤ theory
    300% ┤1000%                                                        ┃ worn out
    200% ┤★                                                            ┃
         │                                                             ┃
         │                                                             ┃
    100% ┤                                                             ┃
         │                                                             ┃
     50% ┤⠰                                                            ┃
     30% ┤⢸                                                            ┃
         │⠈⡇                                                           ┃
     20% ┤ ⠸⡄                                                          ┃
         │  ⠙⢦⡀                                                        ┃
     10% ┤    ⠙⠲⣄⡀                                                     ┃
         │       ⠉⠑⠲⠤⣄⣀⡀                                               ┃
      5% ┤             ⠉⠉⠓⠒⠲⠤⠤⣄⣀⣀⡀                                     ┃
         │                       ⠈⠉⠉⠉⠓⠒⠒⠒⠦⠤⠤⠤⠤⣄⣀⣀⣀⣀⣀⡀                  ┃
      3% ┤                                          ⠉⠉⠉⠉⠉⠉⠙⠒⠒⠒⠒⠒⠒⠒⠢⠤⠤⠤⠤┃
      2% ┤                                                             ┃
         └┬───────────┬───────────┬───────────┬───────────┬───────────┬┚
          0          20          40          60          80          100 erasures

    Growth      Mean      Most  Typical    Mean      Worst  Lifetimes
      rate  erasures  erasures    error   error      error  worn out
     1000%       0.0         0  214.45%  +1.24%  +1889.02%  none

    Best: 1000% is the slowest growth that never wore out.
    Its tally is typically off by 214.45%, or 2144.5 years of turning.

    """
}
