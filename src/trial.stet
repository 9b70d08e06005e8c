// Tries one growth rate over many lifetimes, and sums up how it did.
import parallel
import ./cohort { erasures_in, value_in, worn_out_at }
import ./experiment { LifetimeCount, Setup, UsableGrowth }
import ./flash { Erasures }
import ./goal { is_met }
import ./lifetime { Lifetime, Turns }
import ./morris { Growth, Waits }
import ./tally

// The errors of the final estimates, as fractions of the true count. `typical` is their root mean
// square, `bias` is their mean, and `worst` is the one that's furthest from zero. `within_goal`
// is how many of them meet the setup's goal, if it has one.
pub data Errors { typical: F64, bias: F64, worst: F64, within_goal: Int = 0 }

pub data Losses { count: Int, earliest_turn: Turns }

// A rate that ever wore out has no errors to show. Its survivors are just the counters that ran
// low, so theirs would mislead.
pub type Outcome = lasted(Errors) | wore_out(Losses)

pub data Trial {
  growth: UsableGrowth,
  mean_erasures: F64,
  most_erasures: Erasures,
  outcome: Outcome,
}

// Whether any lifetime used its hundredth erasure. If so, the rate has no margin, and any advice
// that rests on this trial comes with a caution.
pub fn Trial.reached_last_erasure(self) -> Bool { @most_erasures == flash.max_erasures }

type Totals {
  erasures: Int = 0,
  most_erasures: Erasures = 0,
  highest_reached: Int = 0,
  errors: F64 = 0.0,
  squared_errors: F64 = 0.0,
  worst_error: F64 = 0.0,
  within_goal: Int = 0,
  losses: Losses? = none,
}

fn Totals.of(life: Lifetime, growth: Growth, setup: Setup) -> Totals {
  error = morris.estimate(growth, life.value) / F64(setup.turns) - 1.0
  Totals {
    erasures: life.erasures,
    most_erasures: life.erasures,
    highest_reached: life.value,
    errors: error,
    squared_errors: error * error,
    worst_error: error,
    within_goal: Int(setup.goal is some(goal) and is_met(goal, error)),
    losses: life.worn_out_at.map(turn => Losses { count: 1, earliest_turn: turn }),
  }
}

fn Totals.add(edit self, other: Totals) {
  claim @most_erasures == max(old @most_erasures, other.most_erasures)
  claim @highest_reached == max(old @highest_reached, other.highest_reached)

  @erasures += other.erasures
  @most_erasures = max(@most_erasures, other.most_erasures)
  @highest_reached = max(@highest_reached, other.highest_reached)
  @errors += other.errors
  @squared_errors += other.squared_errors
  if other.worst_error.abs() > @worst_error.abs() { @worst_error = other.worst_error }
  @within_goal += other.within_goal

  more = other.losses else return
  @losses = match @losses {
    none => more
    some(so_far) => Losses {
      count: so_far.count + more.count,
      earliest_turn: min(so_far.earliest_turn, more.earliest_turn),
    }
  }
}

// Whether these are the losses of the lifetimes in `first..end`: none if they all last, or else how
// many wear out, and the earliest turn on which one does.
spec fn are_losses_of(losses: Losses?, setup: Setup, waits: Waits, first: Int, end: Int) -> Bool {
  count = range_list(first, end).count(index => worn_out_at(setup, waits, index) is not none)
  match losses {
    none => count == 0 and every index in first..end { worn_out_at(setup, waits, index) is none }
    some(found) => found.count == count
      and (any index in first..end { worn_out_at(setup, waits, index) == found.earliest_turn })
      and every index in first..end {
        if worn_out_at(setup, waits, index) is some(turn) { turn >= found.earliest_turn }
      }
  }
}

// Whether this is the most erasures of any lifetime in `first..end`, or 0 if there are none.
spec fn is_most_erasures_of(most: Int, setup: Setup, waits: Waits, first: Int, end: Int) -> Bool {
  (most == 0 or any index in first..end { erasures_in(setup, waits, index) == most })
    and every index in first..end { erasures_in(setup, waits, index) <= most }
}

// Whether this is the highest value of any lifetime in `first..end`, or 0 if there are none.
spec fn is_highest_reached_of(
  highest: Int,
  setup: Setup,
  waits: Waits,
  first: Int,
  end: Int,
) -> Bool {
  (highest == 0 or any index in first..end { value_in(setup, waits, index) == highest })
    and highest >= 0
    and every index in first..end { value_in(setup, waits, index) <= highest }
}

// All that's proved of the totals of the lifetimes in `first..end`. Their sums are only tested.
spec fn are_totals_of(totals: Totals, setup: Setup, waits: Waits, first: Int, end: Int) -> Bool {
  are_losses_of(totals.losses, setup, waits, first, end)
    and is_most_erasures_of(totals.most_erasures, setup, waits, first, end)
    and is_highest_reached_of(totals.highest_reached, setup, waits, first, end)
    and cohort.all_follow_their_waits(setup, waits, first, end)
}

// This is fixed, so that the sums of floats don't depend on how many cores there are.
const batch_count = 64

// The index of a batch's first lifetime. The last batches may be short, or empty.
fn batch_start(lifetimes: LifetimeCount, batch: Size) -> Int {
  Int(min(i128(batch) * lifetimes.ceil_div(batch_count), lifetimes))
}

fn run_batch(setup: Setup, waits: Waits, first: Int, end: Int) -> Totals {
  require 0 <= first <= end

  claim are_totals_of(result, setup, waits, first, end)

  var totals = Totals {}
  for index in first..end {
    invariant are_totals_of(totals, setup, waits, first, index)

    life = cohort.nth_lifetime(setup, waits, index)
    prove life.erasures == erasures_in(setup, waits, index)
      and life.value == value_in(setup, waits, index)
    totals.add(Totals.of(life, waits.growth, setup))
  }

  totals
}

fn run_batches(setup: Setup, waits: Waits) -> Totals {
  claim are_totals_of(result, setup, waits, 0, setup.lifetimes)

  batches = parallel.filled_by(batch_count, batch => {
    first = batch_start(setup.lifetimes, batch)
    run_batch(setup, waits, first, batch_start(setup.lifetimes, batch + 1))
  })

  var totals = Totals {}
  for batch, more in batches {
    invariant are_totals_of(totals, setup, waits, 0, batch_start(setup.lifetimes, batch))

    totals.add(more)
  }

  totals
}

pub fn run(setup: Setup, growth: UsableGrowth) -> Trial {
  claim identical(result.growth, growth)
  claim (result.outcome is :lasted(_)) == cohort.always_lasts(setup, growth)
  claim (result.most_erasures == 100) == cohort.reaches_last_erasure(setup, growth)
  claim if result.outcome is :wore_out(losses) {
    are_losses_of(losses, setup, cohort.waits_for(setup, growth), 0, setup.lifetimes)
  }

  // The same outcomes, in terms that hold for any flash and any number of turns.
  spec too_high = tally.highest_value(setup.flash_size) + 1
  claim (result.outcome is :wore_out(_))
    == cohort.any_reaches(too_high, setup.turns, growth, setup.seed, setup.lifetimes)
  claim (result.most_erasures == 100) == cohort.any_reaches(
    tally.last_erasure_at(setup.flash_size),
    setup.turns,
    growth,
    setup.seed,
    setup.lifetimes,
  )
  claim if result.outcome is :wore_out(losses) {
    result.most_erasures == 100
      and losses.earliest_turn <= setup.turns
      and cohort.any_reaches(too_high, losses.earliest_turn, growth, setup.seed, setup.lifetimes)
      and not cohort.any_reaches(
        too_high,
        losses.earliest_turn - 1,
        growth,
        setup.seed,
        setup.lifetimes,
      )
  }

  totals = run_batches(setup, cohort.waits_for(setup, growth))
  count = F64(setup.lifetimes)
  outcome: Outcome = match totals.losses {
    some(losses) => :wore_out(losses)
    none => :lasted(Errors {
      typical: (totals.squared_errors / count).sqrt(),
      bias: totals.errors / count,
      worst: totals.worst_error,
      within_goal: totals.within_goal,
    })
  }

  mean_erasures = F64(totals.erasures) / count
  Trial { growth, mean_erasures, most_erasures: totals.most_erasures, outcome }
}

// The highest value that any of the setup's lifetimes leaves on its flash, at this growth rate.
pub fn highest_reached(setup: Setup, growth: UsableGrowth) -> Int {
  claim every value in 1..=tally.highest_value(setup.flash_size) {
    (result >= value) == cohort.any_reaches(value, setup.turns, growth, setup.seed, setup.lifetimes)
  }

  run_batches(setup, cohort.waits_for(setup, growth)).highest_reached
}
