import cli
import io
import ./cohort
import ./experiment { UsableGrowth }
import ./goal
import ./ladder
import ./options { Options }
import ./plan { Plan }
import ./ranking
import ./report
import ./shift
import ./trial { Trial }

spec fn are_trials_of(trials: [Trial], rates: [UsableGrowth]) -> Bool {
  trials.size == rates.size
    and every at in 0..rates.size { identical(trials[at].growth, rates[at]) }
}

// With no clock, file or outside randomness to go by, the same options give the same report.
fn main() -> u8 uses settings, Console, Exit.quit, Log, Stdout {
  // The report is about the wheel that was asked for.
  claim before report.render(pace, setup, _) {
    any cli.read<Options>(_, _, _, _, _) returned options {
      pace == options.pace
        and setup.turns == options.pace * 60 * 24 * 365_250
        and (options.within is not none or setup.flash_size == (options.flash else 16))
        and setup.lifetimes == options.lifetimes
        and setup.seed == options.seed
    }
  }

  // With a goal, it has just that goal's rate, on the flash that was given or else the one needed.
  claim before report.render(_, setup, trials) {
    any cli.read<Options>(_, _, _, _, _) returned options {
      if options.within is some(within) {
        last Plan.new returned chosen
          and chosen.goal == within
          and trials.size == 1
          and identical(trials[0].growth, goal.growth_for(within))
          and setup.flash_size == (options.flash else chosen.flash_needed else 4096)
      }
    }
  }

  // If rates were named, it has just those, in their order.
  claim before report.render(_, _, trials) {
    any cli.read<Options>(_, _, _, _, _) returned options {
      options.growth.is_empty() or are_trials_of(trials, options.growth)
    }
  }

  // With no rates or goal, it has the usual ten, and each trial is an ordinary one. So the options
  // other than --shift settle all that the report is made from.
  claim before report.render(_, setup, trials) {
    any cli.read<Options>(_, _, _, _, _) returned options {
      if options.growth.is_empty() and options.within is none {
        last ladder.growth_rates(turns, flash_size) returned usual
          and turns == setup.turns
          and flash_size == setup.flash_size
          and are_trials_of(trials, usual)
      }
    }
  }

  claim before report.render(_, setup, trials) {
    any cli.read<Options>(_, _, _, _, _) returned options {
      every tried in trials {
        identical(tried, trial.run(setup, tried.growth, options.within))
      }
    }
  }

  // The rate that's advised is the slowest of which no lifetime wore out.
  claim before report.render(_, setup, trials) {
    match ranking.best(trials) {
      some(at) => cohort.always_lasts(setup, trials[at].growth) and every other in trials {
        if other.growth < trials[at].growth { not cohort.always_lasts(setup, other.growth) }
      }
      none => every tried in trials { not cohort.always_lasts(setup, tried.growth) }
    }
  }

  // It ends with the caution exactly when a lifetime of that rate reached its hundredth erasure.
  claim every report.render(_, setup, trials) returned rendered {
    rendered.ends_with(report.caution)
      == (ranking.best(trials) is some(at)
        and cohort.reaches_last_erasure(setup, trials[at].growth))
  }

  // The plan is for the report's turns, lifetimes and seed.
  claim before report.render_plan(_, setup, _) {
    last Plan.new(_, workload, _) returned _ and setup == workload.on(setup.flash_size)
  }

  // The plan goes by that report's own trial, so it has no score if a lifetime wore out.
  claim before report.render_plan(chosen, setup, tried) {
    last Plan.new returned made
      and identical(made, chosen)
      and last report.render(_, reported, trials) returned _
      and reported == setup
      and identical(trials, [tried])
      and identical(tried.growth, chosen.growth)
      and setup.flash_size == chosen.flash_used
      and (tried.outcome is :lasted(_)) == cohort.always_lasts(setup, chosen.growth)
  }

  // A caution follows the plan exactly when a lifetime at its pace reaches its hundredth erasure.
  claim before io.write_stdout(_) {
    every report.render_plan(chosen, setup, _) returned lines {
      lines.ends_with(report.pace_caution)
        == (chosen.lasts is some(lasts)
          and cohort.reaches_last_erasure(plan.at_pace(lasts.pace, setup), chosen.growth))
    }
  }

  // The shift is the one for that report. It never wore out, and its error is an ordinary trial's.
  claim before report.render_shift(recommended) {
    last report.render(_, setup, trials) returned _
      and identical(recommended, shift.recommend(setup, trials))
      and if recommended is some(chosen) {
        cohort.always_lasts(setup, shift.growth_of(chosen.shift))
          and shift.is_error_of(chosen, setup)
      }
  }

  // A caution follows the shift exactly when a lifetime of its rate reached its hundredth erasure.
  claim before io.write_stdout(_) {
    every report.render_shift(recommended) returned lines {
      last report.render(_, setup, _) returned _
        and lines.ends_with(report.caution)
          == (recommended is some(chosen)
            and cohort.reaches_last_erasure(setup, shift.growth_of(chosen.shift)))
    }
  }

  // That report is what's printed. A blank line and the plan or the shift follow it, if asked for.
  claim before io.write_stdout(text) {
    any cli.read<Options>(_, _, _, _, _) returned options {
      last report.render returned rendered
        and if options.shift {
          last report.render_shift returned lines
            and text == rendered.bytes + "\n".bytes + lines.bytes
        } else if options.within is none {
          text == rendered.bytes
        } else {
          last report.render_plan returned lines
            and text == rendered.bytes + "\n".bytes + lines.bytes
        }
    }
  }

  // Valid options always lead to it, and it's all that they print. Only a failed write is an error.
  claim cli.read<Options> called
  claim if cli.read<Options> returned _ {
    io.write_stdout.calls.size == 1 and (result == 0) == (io.write_stdout returned _)
  }

  claim if result == 0 { io.write_stdout returned _ or cli.report called }
  claim never uses Stdout except [cli.read, cli.report, io.write_stdout]

  // The arguments are all that it reads, so no variable can change the report.
  claim never uses settings except [cli.read]

  options = cli.read<Options>("prayer-wheel") catch e { return cli.report(e) }
  workload = options.workload()
  planned = options.within.map(within => Plan.new(within, workload, options.flash))
  setup = workload.on(planned?.flash_used else options.flash else 16)
  var rates = options.growth
  if planned is some(chosen) { rates = [chosen.growth] }
  if rates.is_empty() { rates = ladder.growth_rates(setup.turns, setup.flash_size) }

  trials = rates.map(growth => trial.run(setup, growth, options.within))
  var output = report.render(options.pace, setup, trials)
  if planned is some(chosen) {
    output += "\n" + report.render_plan(chosen, setup, trials[0])
  }

  if options.shift {
    output += "\n" + report.render_shift(shift.recommend(setup, trials))
  }

  io.write_stdout(output) catch e {
    return io.report(1, "prayer-wheel: the output is incomplete: {e}")
  }

  0
}
