// Plans a wheel from the accuracy that its maker wants.
//
// A lifetime draws the same waits on any flash and at any pace, which only decide where it stops.
// So one trial at the limit answers for every size or pace below it, and there's no need to search.
import ./cohort
import ./experiment { Setup, UsableGrowth, Workload }
import ./flash { FlashSize }
import ./goal { Goal, growth_for }
import ./tally
import ./trial { Trial }
import ./wheel { Pace }

pub data Plan {
  goal: Goal,
  growth: UsableGrowth,
  flash_needed: FlashSize?,  // This is none if no size is enough.
  flash_used: FlashSize,
  lasts: Lasts?,  // This is none if the flash used wears out at every pace.
}

// The fastest pace that wears nothing out, and whether a lifetime at it used its hundredth erasure.
pub data Lasts { pace: Pace, reached_last_erasure: Bool }

pub spec fn at_pace(pace: Pace, setup: Setup) -> Setup {
  Setup { ..setup, turns: pace * 60 * 24 * 365_250 }
}

pub fn Plan.new(goal: Goal, workload: Workload, flash_given: FlashSize?) -> Plan {
  // An ordinary trial has no loss or caution on the flash needed or more, and has one on any less.
  claim every size in 2..=4096 {
    if trial.run(workload.on(size), result.growth) returns tried {
      (tried.outcome is :lasted(_) and tried.most_erasures < 100)
        == (result.flash_needed is some(needed) and size >= needed)
    }
  }

  // On the flash used, an ordinary trial lasts up to the plan's pace, and at none above it.
  claim every pace in 1..=17_000_000 {
    if trial.run(at_pace(pace, workload.on(result.flash_used)), result.growth) returns tried {
      (tried.outcome is :lasted(_)) == (result.lasts is some(lasts) and pace <= lasts.pace)
    }
  }

  claim if result.lasts is some(lasts) {
    lasts.reached_last_erasure == cohort.reaches_last_erasure(
      at_pace(lasts.pace, workload.on(result.flash_used)),
      result.growth,
    )
  }

  growth = growth_for(goal)
  flash_needed = least_flash(workload, growth)
  flash_used = flash_given else flash_needed else flash.max_size
  on_flash_used = workload.on(flash_used)
  lasts = fastest_lasting_pace(on_flash_used, growth).map(pace => Lasts {
    pace,
    reached_last_erasure: trial_at(pace, on_flash_used, growth).reached_last_erasure(),
  })

  Plan { goal, growth, flash_needed, flash_used, lasts }
}

spec fn has_margin_on(size: FlashSize, workload: Workload, growth: UsableGrowth) -> Bool {
  not cohort.any_reaches(
    tally.last_erasure_at(size),
    workload.turns,
    growth,
    workload.seed,
    workload.lifetimes,
  )
}

spec fn lasts_at_pace(pace: Pace, setup: Setup, growth: UsableGrowth) -> Bool {
  not cohort.any_reaches(
    tally.highest_value(setup.flash_size) + 1,
    wheel.lifetime_turns(pace),
    growth,
    setup.seed,
    setup.lifetimes,
  )
}

// The least flash on which none of the lifetimes reaches its hundredth erasure.
fn least_flash(workload: Workload, growth: UsableGrowth) -> FlashSize? {
  claim every size in 2..=4096 {
    has_margin_on(size, workload, growth) == (result is some(needed) and size >= needed)
  }

  highest = trial.highest_reached(workload.on(flash.max_size), growth)
  for size in 2..=flash.max_size {
    if highest < tally.last_erasure_at(size) { return size }
  }

  none
}

// The fastest pace at which none of the lifetimes wears out, on the setup's flash.
fn fastest_lasting_pace(setup: Setup, growth: UsableGrowth) -> Pace? {
  claim every pace in 1..=17_000_000 {
    lasts_at_pace(pace, setup, growth) == (result is some(fastest) and pace <= fastest)
  }

  match trial_at(wheel.max_pace, setup, growth).outcome {
    :lasted(_) => wheel.max_pace
    :wore_out(losses) => wheel.fastest_pace_short_of(losses.earliest_turn)
  }
}

fn trial_at(pace: Pace, setup: Setup, growth: UsableGrowth) -> Trial {
  trial.run(Setup { ..setup, turns: wheel.lifetime_turns(pace) }, growth)
}
