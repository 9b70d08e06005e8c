// Plans a wheel from the accuracy that its maker wants.
//
// A lifetime draws the same waits on any flash and at any pace, which only decide where it stops.
// So one trial at the limit answers for every size below it, and there's no need to search.
import ./flash { FlashSize }
import ./goal { Goal, growth_for }
import ./tally
import ./trial { Setup, UsableGrowth }

pub data Plan {
  goal: Goal,
  growth: UsableGrowth,
  flash_needed: FlashSize?,  // This is none if no size is enough.
  flash_used: FlashSize,
}

// The plan is for the setup's turns, lifetimes and seed, but chooses its own flash if none is
// given.
pub fn Plan.new(goal: Goal, setup: Setup, flash_given: FlashSize?) -> Plan {
  growth = growth_for(goal)
  flash_needed = least_flash(setup, growth)
  flash_used = flash_given else flash_needed else flash.max_size
  Plan { goal, growth, flash_needed, flash_used }
}

// The least flash on which none of the lifetimes reaches its hundredth erasure.
fn least_flash(setup: Setup, growth: UsableGrowth) -> FlashSize? {
  highest = trial.highest_value(Setup { ..setup, flash_size: flash.max_size }, growth)
  for size in 2..=flash.max_size {
    if highest < tally.last_erasure_at(size) { return size }
  }

  none
}
