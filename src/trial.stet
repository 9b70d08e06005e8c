// Tries one growth rate over many lifetimes, and sums up how it did.
import parallel
import random
import ./flash { Erasures, FlashSize }
import ./lifetime { Lifetime, Turns }
import ./morris { Growth, Waits }
import ./tally

pub type LifetimeCount = Int where it >= 1, "must be 1 or more"

// What the trials of all the growth rates have in common.
pub data Setup { turns: Turns, flash_size: FlashSize, lifetimes: LifetimeCount, seed: u64 }

// The errors of the final estimates, as fractions of the true count. `typical` is their root mean
// square, `bias` is their mean, and `worst` is the one that's furthest from zero.
pub data Errors { typical: F64, bias: F64, worst: F64 }

pub data Losses { count: Int, earliest_turn: Turns }

// A rate that ever wore out has no errors to show. Its survivors are just the counters that ran
// low, so theirs would mislead.
pub type Outcome = lasted(Errors) | wore_out(Losses)

pub data Trial { growth: Growth, mean_erasures: F64, most_erasures: Erasures, outcome: Outcome }

type Totals {
  erasures: Int = 0,
  most_erasures: Erasures = 0,
  errors: F64 = 0.0,
  squared_errors: F64 = 0.0,
  worst_error: F64 = 0.0,
  losses: Losses? = none,
}

fn Totals.of(life: Lifetime, growth: Growth, turns: Turns) -> Totals {
  error = morris.estimate(growth, life.value) / F64(turns) - 1.0
  Totals {
    erasures: life.erasures,
    most_erasures: life.erasures,
    errors: error,
    squared_errors: error * error,
    worst_error: error,
    losses: life.worn_out_at.map(turn => Losses { count: 1, earliest_turn: turn }),
  }
}

fn Totals.add(edit self, other: Totals) {
  @erasures += other.erasures
  @most_erasures = max(@most_erasures, other.most_erasures)
  @errors += other.errors
  @squared_errors += other.squared_errors
  if other.worst_error.abs() > @worst_error.abs() { @worst_error = other.worst_error }

  more = other.losses else return
  @losses = match @losses {
    none => more
    some(so_far) => Losses {
      count: so_far.count + more.count,
      earliest_turn: min(so_far.earliest_turn, more.earliest_turn),
    }
  }
}

// This is fixed, so that the sums of floats don't depend on how many cores there are.
const batch_count = 64

// Each lifetime has its own stream of random numbers, so a rate's result doesn't depend on which
// other rates are tried.
pub fn run(setup: Setup, growth: Growth) -> Trial {
  waits = Waits.new(growth, tally.highest_value(setup.flash_size))
  totals = parallel.fold(
    setup.lifetimes,
    batch_count,
    Totals {},
    (edit sum, index) => {
      var rng = random.stream(setup.seed, index)
      life = lifetime.live(setup.turns, setup.flash_size, waits, edit rng)
      sum.add(Totals.of(life, growth, setup.turns))
    },
    (edit sum, later) => sum.add(later),
  )

  count = F64(setup.lifetimes)
  outcome: Outcome = match totals.losses {
    some(losses) => :wore_out(losses)
    none => :lasted(Errors {
      typical: (totals.squared_errors / count).sqrt(),
      bias: totals.errors / count,
      worst: totals.worst_error,
    })
  }

  mean_erasures = F64(totals.erasures) / count
  Trial { growth, mean_erasures, most_erasures: totals.most_erasures, outcome }
}

// The position of the slowest growth that never wore out. Slower growth is always more accurate on
// average, so this doesn't go by the measured errors, which are noisy.
pub fn best(trials: [Trial]) -> Int? {
  claim (result is none) == every trial in trials { trial.outcome is :wore_out(_) }
  claim if result is some(at) {
    0 <= at < trials.size and trials[at].outcome is :lasted(_) and every other in trials {
      other.outcome is :wore_out(_) or not (other.growth < trials[at].growth)
    }
  }

  var found: Int? = none
  for at, trial in trials {
    if trial.outcome is :wore_out(_) { continue }
    if found is some(earlier) and trials[earlier].growth <= trial.growth { continue }
    found = at
  }

  found
}
