// Plans a wheel from the accuracy that its maker wants.
//
// A lifetime draws the same waits on any flash and at any pace, which only decide where it stops.
// So one trial at the limit answers for every size or pace below it, and there's no need to search.
import ./flash { FlashSize }
import ./goal { Goal, growth_for }
import ./tally
import ./trial { Setup, UsableGrowth }
import ./wheel { Pace }

pub data Plan {
  goal: Goal,
  growth: UsableGrowth,
  flash_needed: FlashSize?,  // This is none if no size is enough.
  flash_used: FlashSize,
  fastest_pace: Pace?,  // This is none if the flash used wears out at every pace.
}

// The plan is for the setup's turns, lifetimes and seed, but chooses its own flash if none is
// given.
pub fn Plan.new(goal: Goal, setup: Setup, flash_given: FlashSize?) -> Plan {
  growth = growth_for(goal)
  flash_needed = least_flash(setup, growth)
  flash_used = flash_given else flash_needed else flash.max_size
  fastest_pace = fastest_lasting_pace(Setup { ..setup, flash_size: flash_used }, growth)
  Plan { goal, growth, flash_needed, flash_used, fastest_pace }
}

// The least flash on which none of the lifetimes reaches its hundredth erasure.
fn least_flash(setup: Setup, growth: UsableGrowth) -> FlashSize? {
  highest = trial.highest_value(Setup { ..setup, flash_size: flash.max_size }, growth)
  for size in 2..=flash.max_size {
    if highest < tally.last_erasure_at(size) { return size }
  }

  none
}

// The fastest pace at which none of the lifetimes wears out, on the setup's flash.
fn fastest_lasting_pace(setup: Setup, growth: UsableGrowth) -> Pace? {
  at_full_pace = Setup { ..setup, turns: wheel.lifetime_turns(wheel.max_pace) }
  match trial.run(at_full_pace, growth).outcome {
    :lasted(_) => wheel.max_pace
    :wore_out(losses) => wheel.fastest_pace_short_of(losses.earliest_turn)
  }
}
