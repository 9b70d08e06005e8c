// Runs a trial's lifetimes on all the cores, a batch at a time, and adds up their totals.
import parallel
import ./cohort { erasures_in, value_in }
import ./experiment { LifetimeCount, Setup }
import ./goal { Goal }
import ./morris { Waits }
import ./totals { Totals, are_totals_of }

// This is fixed, so that the sums of floats don't depend on how many cores there are.
const batch_count = 64

// The index of a batch's first lifetime. The last batches may be short, or empty.
fn batch_start(lifetimes: LifetimeCount, batch: Size) -> Int {
  Int(min(i128(batch) * lifetimes.ceil_div(batch_count), lifetimes))
}

fn run_batch(setup: Setup, waits: Waits, goal: Goal?, first: Int, end: Int) -> Totals {
  require 0 <= first <= end

  claim are_totals_of(result, setup, waits, first, end)

  var totals = Totals {}
  for index in first..end {
    invariant are_totals_of(totals, setup, waits, first, index)

    life = cohort.nth_lifetime(setup, waits, index)
    prove life.erasures == erasures_in(setup, waits, index)
      and life.value == value_in(setup, waits, index)
    totals.add(Totals.of(life, waits.growth, setup.turns, goal))
  }

  totals
}

pub fn run_batches(setup: Setup, waits: Waits, goal: Goal?) -> Totals {
  claim are_totals_of(result, setup, waits, 0, setup.lifetimes)

  batches = parallel.filled_by(batch_count, batch => {
    first = batch_start(setup.lifetimes, batch)
    run_batch(setup, waits, goal, first, batch_start(setup.lifetimes, batch + 1))
  })

  var totals = Totals {}
  for batch, more in batches {
    invariant are_totals_of(totals, setup, waits, 0, batch_start(setup.lifetimes, batch))

    totals.add(more)
  }

  totals
}
