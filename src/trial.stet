// Tries one growth rate over many lifetimes, and sums up how it did.
import ./batches { run_batches }
import ./cohort { any_reaches, waits_for }
import ./experiment { Setup, UsableGrowth }
import ./flash { Erasures }
import ./goal { Goal }
import ./tally
import ./totals { Losses, are_losses_of }

// The errors of the final estimates, as fractions of the true count. `typical` is their root mean
// square, `bias` is their mean, and `worst` is the one that's furthest from zero. `within_goal`
// is how many of them meet the goal, if the trial was given one.
pub data Errors { typical: F64, bias: F64, worst: F64, within_goal: Int = 0 }

// A rate that ever wore out has no errors to show. Its survivors are just the counters that ran
// low, so theirs would mislead.
pub type Outcome = lasted(Errors) | wore_out(Losses)

pub data Trial {
  growth: UsableGrowth,
  mean_erasures: F64,
  most_erasures: Erasures,
  outcome: Outcome,
}

// Whether any lifetime used its hundredth erasure. If so, the rate has no margin, and any advice
// that rests on this trial comes with a caution.
pub fn Trial.reached_last_erasure(self) -> Bool { @most_erasures == flash.max_erasures }

// With a goal, it also counts the lifetimes that meet it.
pub fn run(setup: Setup, growth: UsableGrowth, goal: Goal? = none) -> Trial {
  claim identical(result.growth, growth)
  claim (result.outcome is :lasted(_)) == cohort.always_lasts(setup, growth)
  claim (result.most_erasures == 100) == cohort.reaches_last_erasure(setup, growth)
  claim if result.outcome is :wore_out(losses) {
    are_losses_of(losses, setup, waits_for(setup, growth), 0, setup.lifetimes)
  }

  // The same outcomes, in terms that hold for any flash and any number of turns.
  spec too_high = tally.highest_value(setup.flash_size) + 1
  claim (result.outcome is :wore_out(_))
    == any_reaches(too_high, setup.turns, growth, setup.seed, setup.lifetimes)
  claim (result.most_erasures == 100) == any_reaches(
    tally.last_erasure_at(setup.flash_size),
    setup.turns,
    growth,
    setup.seed,
    setup.lifetimes,
  )
  claim if result.outcome is :wore_out(losses) {
    result.most_erasures == 100
      and losses.earliest_turn <= setup.turns
      and any_reaches(too_high, losses.earliest_turn, growth, setup.seed, setup.lifetimes)
      and not any_reaches(too_high, losses.earliest_turn - 1, growth, setup.seed, setup.lifetimes)
  }

  totals = run_batches(setup, waits_for(setup, growth), goal)
  count = F64(setup.lifetimes)
  outcome: Outcome = match totals.losses {
    some(losses) => :wore_out(losses)
    none => :lasted(Errors {
      typical: (totals.squared_errors / count).sqrt(),
      bias: totals.errors / count,
      worst: totals.worst_error,
      within_goal: totals.within_goal,
    })
  }

  mean_erasures = F64(totals.erasures) / count
  Trial { growth, mean_erasures, most_erasures: totals.most_erasures, outcome }
}

// The highest value that any of the setup's lifetimes leaves on its flash, at this growth rate.
pub fn highest_reached(setup: Setup, growth: UsableGrowth) -> Int {
  claim every value in 1..=tally.highest_value(setup.flash_size) {
    (result >= value) == any_reaches(value, setup.turns, growth, setup.seed, setup.lifetimes)
  }

  run_batches(setup, waits_for(setup, growth), goal: none).highest_reached
}
