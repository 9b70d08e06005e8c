// Works out all that the command prints. Every answer begins with a report. That's either on some
// rates, which a shift may follow, or on a goal's one rate, which the plan follows.
import ./cohort
import ./experiment { UsableGrowth }
import ./goal { Goal, growth_for }
import ./ladder
import ./options { Options }
import ./plan { Plan }
import ./ranking
import ./report
import ./shift
import ./trial { Trial }

// These claims hold for both kinds of answer, and each kind's function has the rest.
pub fn for_options(options: Options) -> Text {
  // The report is about the wheel that was asked for.
  claim before report.render(pace, setup, _) {
    pace == options.pace
      and setup.turns == options.pace * 60 * 24 * 365_250
      and setup.lifetimes == options.lifetimes
      and setup.seed == options.seed
  }

  // Each of its trials is an ordinary one, which doesn't depend on the others or on --shift.
  claim before report.render(_, setup, trials) {
    every tried in trials {
      identical(tried, trial.run(setup, tried.growth, options.within))
    }
  }

  // The rate that's advised is the slowest of which no lifetime wore out.
  claim before report.render(_, setup, trials) {
    match ranking.best(trials) {
      some(at) => cohort.always_lasts(setup, trials[at].growth) and every other in trials {
        if other.growth < trials[at].growth { not cohort.always_lasts(setup, other.growth) }
      }
      none => every tried in trials { not cohort.always_lasts(setup, tried.growth) }
    }
  }

  // It ends with the caution exactly when a lifetime of that rate reached its hundredth erasure.
  claim every report.render(_, setup, trials) returned rendered {
    rendered.ends_with(report.caution)
      == (ranking.best(trials) is some(at)
        and cohort.reaches_last_erasure(setup, trials[at].growth))
  }

  // The answer is passed on untouched. One for a goal has no rates or shift to leave out.
  claim match options.within {
    some(within) => options.growth.is_empty()
      and not options.shift
      and last for_goal(asked, wanted) returned text
      and identical(asked, options)
      and wanted == within
      and result == text
    none => last for_rates(asked) returned text and identical(asked, options) and result == text
  }

  match options.within {
    some(within) => for_goal(options, within)
    none => for_rates(options)
  }
}

spec fn are_trials_of(trials: [Trial], rates: [UsableGrowth]) -> Bool {
  trials.size == rates.size
    and every at in 0..rates.size { identical(trials[at].growth, rates[at]) }
}

fn for_rates(options: Options) -> Text {
  // The report has just the rates that were named, in their order, or else the usual ten.
  claim before report.render(_, setup, trials) {
    setup.flash_size == (options.flash else 16)
      and if options.growth.is_empty() {
        last ladder.growth_rates(turns, flash_size) returned usual
          and turns == setup.turns
          and flash_size == setup.flash_size
          and are_trials_of(trials, usual)
      } else {
        are_trials_of(trials, options.growth)
      }
  }

  // The shift is the one for that report. It never wore out, and its error is an ordinary trial's.
  claim before report.render_shift(recommended) {
    last report.render(_, setup, trials) returned _
      and identical(recommended, shift.recommend(setup, trials))
      and if recommended is some(chosen) {
        cohort.always_lasts(setup, shift.growth_of(chosen.shift))
          and shift.is_error_of(chosen, setup)
      }
  }

  // A caution follows the shift exactly when a lifetime of its rate reached its hundredth erasure.
  claim if options.shift {
    last report.render(_, setup, _) returned _
      and last report.render_shift(recommended) returned lines
      and lines.ends_with(report.caution)
        == (recommended is some(chosen)
          and cohort.reaches_last_erasure(setup, shift.growth_of(chosen.shift)))
  }

  // The answer is that report, and then a blank line and the shift if it was asked for.
  claim last report.render returned rendered
    and if options.shift {
      last report.render_shift returned lines
        and result.bytes == rendered.bytes + "\n".bytes + lines.bytes
    } else {
      result == rendered
    }

  setup = options.workload().on(options.flash else 16)
  rates = if options.growth.is_empty() {
    ladder.growth_rates(setup.turns, setup.flash_size)
  } else {
    options.growth
  }

  trials = rates.map(growth => trial.run(setup, growth))
  text = report.render(options.pace, setup, trials)
  if not options.shift { return text }

  text + "\n" + report.render_shift(shift.recommend(setup, trials))
}

fn for_goal(options: Options, within: Goal) -> Text {
  // The report has just the goal's rate, on the flash that was given or else the one needed.
  claim before report.render(_, setup, trials) {
    last Plan.new returned chosen
      and chosen.goal == within
      and are_trials_of(trials, [growth_for(within)])
      and setup.flash_size == (options.flash else chosen.flash_needed else 4096)
  }

  // The plan is for that report's setup and trial, so it has no score if a lifetime wore out.
  claim before report.render_plan(chosen, setup, tried) {
    last Plan.new(_, workload, _) returned made
      and identical(made, chosen)
      and setup == workload.on(chosen.flash_used)
      and last report.render(_, reported, trials) returned _
      and reported == setup
      and identical(trials, [tried])
      and identical(tried.growth, chosen.growth)
      and (tried.outcome is :lasted(_)) == cohort.always_lasts(setup, chosen.growth)
  }

  // A caution follows the plan exactly when a lifetime at its pace reaches its hundredth erasure.
  claim every report.render_plan(chosen, setup, _) returned lines {
    lines.ends_with(report.pace_caution)
      == (chosen.lasts is some(lasts)
        and cohort.reaches_last_erasure(plan.at_pace(lasts.pace, setup), chosen.growth))
  }

  // The answer is that report, a blank line and the plan.
  claim last report.render returned rendered
    and last report.render_plan returned lines
    and result.bytes == rendered.bytes + "\n".bytes + lines.bytes

  planned = Plan.new(within, options.workload(), options.flash)
  setup = options.workload().on(planned.flash_used)
  tried = trial.run(setup, planned.growth, within)
  report.render(options.pace, setup, [tried]) + "\n" + report.render_plan(planned, setup, tried)
}
