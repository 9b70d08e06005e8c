// Puts the trials' results into words, a chart and a table.
import unicode
import ./chart
import ./experiment { Setup }
import ./flash
import ./morris { Growth }
import ./plan { Plan }
import ./ranking
import ./shift { Recommendation }
import ./tally
import ./trial { Trial }
import ./wheel { Pace }

pub fn render(pace: Pace, setup: Setup, trials: [Trial]) -> Text {
  claim result.ends_with(verdict(trials))
  claim result.ends_with(caution) == verdict(trials).ends_with(caution)

  [
    introduction(pace, setup),
    chart.render(setup, trials),
    results(pace, trials),
    verdict(trials),
  ].join("\n")
}

fn introduction(pace: Pace, setup: Setup) -> Text {
  years = wheel.years.with_noun("year")
  highest = tally.highest_value(setup.flash_size).with_commas()
  """
    Wheel  {pace.with_noun("turn")} a minute for {years}: {setup.turns.with_noun("turn")}
    Flash  {setup.flash_size} bytes and {flash.max_erasures} erasures: enough to count to {highest}
    Trial  {setup.lifetimes.with_noun("lifetime")} at each growth rate, from seed {setup.seed}

    """
}

fn results(pace: Pace, trials: [Trial]) -> Text {
  var rows: List<List<Text>> = [
    ["Growth", "Mean", "Most", "Typical", "Mean", "Worst", "Lifetimes"],
    ["rate", "erasures", "erasures", "error", "error", "error", "worn out"],
  ]

  for tried in trials {
    wear: List<Text> = ["{tried.growth}%", tried.mean_erasures.to_fixed(1), "{tried.most_erasures}"]
    rest: List<Text> = match tried.outcome {
      :lasted(errors) => [
        percent(errors.typical),
        signed(errors.bias),
        signed(errors.worst),
        "none",
      ]
      :wore_out(losses) => {
        year = wheel.year_of(losses.earliest_turn, pace)
        ["-", "-", "-", "{losses.count.with_commas()}, from year {year}"]
      }
    }

    rows.push(wear + rest)
  }

  unicode.format_table(rows, [:right, :right, :right, :right, :right, :right])
}

fn verdict(trials: [Trial]) -> Text {
  claim match ranking.best(trials) {
    some(at) => result.starts_with(advice(trials[at].growth))
    none => result == no_advice
  }

  claim result.ends_with(caution)
    == (ranking.best(trials) is some(at) and trials[at].most_erasures == 100)

  at = ranking.best(trials) else return no_advice
  :lasted(errors) = trials[at].outcome else panic("the best rate is one that lasted")
  years_off = (errors.typical * F64(wheel.years)).to_fixed(1)
  text = advice(trials[at].growth)
    + "Its tally is typically off by {percent(errors.typical)}, or {years_off} years of turning.\n"
  if trials[at].reached_last_erasure() { text + caution } else { text }
}

fn advice(growth: Growth) -> Text {
  "Best: {growth}% is the slowest growth that never wore out.\n"
}

pub const caution = "Caution: it reached the last erasure, so another lifetime could wear out.\n"

pub const pace_caution =
  "Caution: at that pace it reached the last erasure, so another lifetime could wear out.\n"

const no_advice = "Every rate wore out. Try faster growth or more flash.\n"

// `tried` is the report's own trial of the plan's rate.
pub fn render_plan(plan: Plan, setup: Setup, tried: Trial) -> Text {
  // A rate that wore out has just the other lines, with no score.
  claim if tried.outcome is :wore_out(_) {
    result == goal_line(plan) + needs_line(plan) + lasts_lines(plan)
  }

  claim result.ends_with(pace_caution) == (plan.lasts is some(lasts) and lasts.reached_last_erasure)

  score = match tried.outcome {
    :lasted(errors) => score_line(plan, errors.within_goal, setup.lifetimes)
    :wore_out(_) => ""
  }

  goal_line(plan) + needs_line(plan) + score + lasts_lines(plan)
}

fn goal_line(plan: Plan) -> Text {
  "Goal   within {F64(plan.goal)}%, with a growth rate of {plan.growth}%\n"
}

fn needs_line(plan: Plan) -> Text {
  size = plan.flash_needed else return "Needs  more than {flash.max_size} bytes\n"
  "Needs  {size} bytes\n"
}

fn score_line(plan: Plan, within_goal: Int, lifetimes: Int) -> Text {
  share = "{within_goal.with_commas()} of {lifetimes.with_noun("lifetime")}"
  "Score  {share} ended within {F64(plan.goal)}%\n"
}

fn lasts_lines(plan: Plan) -> Text {
  lasts = plan.lasts else return "Lasts  at no pace, on {plan.flash_used} bytes\n"
  line = "Lasts  at up to {lasts.pace.with_noun("turn")} a minute, on {plan.flash_used} bytes\n"
  if lasts.reached_last_erasure { line + pace_caution } else { line }
}

pub fn render_shift(recommended: Recommendation?) -> Text {
  claim result.ends_with(caution) == (recommended is some(chosen) and chosen.reached_last_erasure)

  chosen = recommended else return "Shift  none\n"
  rate = "1/{shift.denominator(chosen.shift)}"
  error = percent(chosen.typical_error)
  line = "Shift  {chosen.shift}: use a growth rate of {rate}, typically off by {error}\n"
  if chosen.reached_last_erasure { line + caution } else { line }
}

fn percent(fraction: F64) -> Text { "{(100.0 * fraction).to_fixed(2)}%" }

fn signed(fraction: F64) -> Text {
  "{if fraction < 0.0 { "-" } else { "+" }}{percent(fraction.abs())}"
}
