// These tests run the real main on a simulated machine.
import server/scenarios { run_command }

fn with_tool(scene: fn()) { scenarios.run(main, autostart: false, scene) }

test "the report describes the wheel, and names the best rate" with scenarios {
  with_tool(() => {
    result =
      run_command("--growth 5 --growth 0 --growth 20 --flash 2 --pace 1 --lifetimes 20 --seed 7")
    expect result.exit_code == 0 and result.stderr == ""
    expect result.stdout.lines()[..3] == [
      "Wheel  1 turn a minute for 1,000 years: 525,960,000 turns",
      "Flash  2 bytes and 100 erasures: enough to count to 908",
      "Trial  20 lifetimes at each growth rate, from seed 7",
    ]
    expect result.stdout.contains("  20, from year 1\n")
    expect result.stdout.contains("Best: 5% is")
  })
}

test "with no rates named, it finds one that nearly uses up the flash" with scenarios {
  with_tool(() => {
    report = run_command("--lifetimes 5").stdout
    expect report.contains("Best: 0.143% is")
    expect report.contains("  5, from year ")
  })
}

test "a number that's out of range is refused" with scenarios {
  (option, value) = each(
    ("--flash", "1"),
    ("--flash", "4097"),
    ("--pace", "0"),
    ("--pace", "17000001"),
    ("--lifetimes", "0"),
    ("--growth", "-1"),
    ("--growth", "nan"),
    ("--growth", "1e999"),
    ("--seed", "-1"),
  )
  with_tool(() => {
    result = run_command("{option} {value}")
    expect result.exit_code == 2 and result.stdout == ""
    expect result.stderr.contains(option)
  })
}
