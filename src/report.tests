import ./goal { Goal }
import ./plan { Lasts }
import ./totals { Losses }
import ./trial { Errors }

const trials = [
  Trial {
    growth: 2.0,
    mean_erasures: 7.75,
    most_erasures: 8,
    outcome: :lasted(Errors { typical: 0.1, bias: -0.0012, worst: 0.345 }),
  },
  Trial {
    growth: 0.125,
    mean_erasures: 100.0,
    most_erasures: 100,
    outcome: :wore_out(Losses { count: 1200, earliest_turn: 15_778_801 }),
  },
]

test "the table has errors for a rate that lasted, and losses for one that didn't" {
  expect results(30, trials) == """
    Growth      Mean      Most  Typical    Mean    Worst  Lifetimes
      rate  erasures  erasures    error   error    error  worn out
        2%       7.8         8   10.00%  -0.12%  +34.50%  none
    0.125%     100.0       100        -       -        -  1,200, from year 2

    """
}

test "each error keeps its own sign" {
  (bias, bias_shown) = each((0.0012, "+0.12%"), (-0.0012, "-0.12%"), (0.0, "+0.00%"))
  (worst, worst_shown) = each((0.345, "+34.50%"), (-0.345, "-34.50%"))
  tried = Trial { ..trials[0], outcome: :lasted(Errors { typical: 0.1, bias, worst }) }
  expect results(30, [tried]).lines()[2].words().list()[4..6] == [bias_shown, worst_shown]
}

test "the year of wearing out goes by the wheel's own pace" {
  (pace, year) = each((1, 31), (15, 3), (30, 2), (31, 1), (17_000_000, 1))
  expect results(pace, trials).ends_with("  1,200, from year {year}\n")
}

test "the verdict passes over a rate that wore out" {
  expect verdict(trials) == """
    Best: 2% is the slowest growth that never wore out.
    Its tally is typically off by 10.00%, or 100.0 years of turning.

    """
  expect verdict(trials.reversed()) == verdict(trials)
  expect verdict(trials[1..]) == "Every rate wore out. Try faster growth or more flash.\n"
}

test "there's a caution only if the advised rate's own row has 100 erasures" {
  advised = Trial { ..trials[0], most_erasures: each(0, 99, 100) }
  faster = Trial { ..trials[0], growth: 3.0, most_erasures: each(99, 100) }
  worn = trials[1]
  lines = verdict(each([advised, faster, worn], [worn, faster, advised])).lines()
  expect lines[1].starts_with("Its tally is typically off by ")
  if advised.most_erasures == 100 {
    expect lines[2..]
      == ["Caution: it reached the last erasure, so another lifetime could wear out."]
  } else {
    expect lines.size == 2
  }
}

test "a row says none only if no lifetime wore out, and otherwise how many did" (counts: List<u8>) {
  // A count of 0 stands for a rate that lasted.
  mixed = counts.map(count => {
    if count == 0 { return trials[0] }
    Trial { ..trials[1], outcome: :wore_out(Losses { count, earliest_turn: 1 }) }
  })

  rows = results(30, mixed).lines()
  expect rows.size == 2 + counts.size
  for at, count in counts {
    shown = rows[2 + at].words().list()[6..].join(" ")
    expect shown == if count == 0 { "none" } else { "{count}, from year 1" }
  }
}

const planned = Plan {
  goal: 5,
  growth: 0.0555,
  flash_needed: 1234,
  flash_used: 2345,
  lasts: Lasts { pace: 30, reached_last_erasure: false },
}

const planned_setup = Setup { turns: 15_778_800_000, flash_size: 2345, lifetimes: 1200, seed: 1 }

fn plan_lines(plan: Plan, tried: Trial = trials[0], lifetimes: Int = 1200) -> List<Text> {
  render_plan(plan, Setup { ..planned_setup, lifetimes }, tried).lines().map(line => "{line}")
}

test "the plan gives the flash needed without commas, or says that no size is enough" {
  expect plan_lines(planned)[1] == "Needs  1234 bytes"
  expect plan_lines(Plan { ..planned, flash_needed: none })[1] == "Needs  more than 4096 bytes"
}

test "the score has commas and singulars" {
  (within_goal, lifetimes, shown) = each(
    (1100, 1200, "1,100 of 1,200 lifetimes"),
    (1, 2, "1 of 2 lifetimes"),
    (0, 1, "0 of 1 lifetime"),
  )
  errors = Errors { typical: 0.1, bias: 0.0, worst: 0.3, within_goal }
  expect plan_lines(planned, Trial { ..trials[0], outcome: :lasted(errors) }, lifetimes)[2]
    == "Score  {shown} ended within 5%"
}

test "a rate has no score if even one of its lifetimes wore out" {
  losses = Losses { count: each(1, 1200), earliest_turn: 1 }
  lines = plan_lines(planned, Trial { ..trials[1], outcome: :wore_out(losses) })
  expect not lines.any(line => line.contains("Score"))
}

test "the pace has commas and singulars, and its flash has no commas" {
  (fastest_pace, shown): (Pace?, Str) = each(
    (17_000_000, "up to 17,000,000 turns a minute"),
    (1, "up to 1 turn a minute"),
    (none, "no pace"),
  )
  lasts = fastest_pace.map(pace => Lasts { pace, reached_last_erasure: false })
  expect plan_lines(Plan { ..planned, lasts })[3..] == ["Lasts  at {shown}, on 2345 bytes"]
}

test "every goal prints as it was typed, less its trailing zeros" {
  for hundredths in 10..=10_000 {
    goal = Goal.units(hundredths)
    shown = goal.text().without_trailing_zeros()
    expect plan_lines(Plan { ..planned, goal })[0].starts_with("Goal   within {shown}%, ")
  }
}

test "a shift's fraction has no commas, and its error prints as in the table" {
  chosen = Recommendation { shift: 19, typical_error: 0.000_96, reached_last_erasure: false }
  expect render_shift(chosen)
    == "Shift  19: use a growth rate of 1/524288, typically off by 0.10%\n"
  expect render_shift(none) == "Shift  none\n"
}
