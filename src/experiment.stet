// What there is to choose about a trial: its growth rate and its setup.
import ./flash { FlashSize }
import ./lifetime { Turns }

// A rate that may be tried and reported. With faster growth, the average rests on overcounts too
// rare for a trial to meet. Theory's curve does go beyond this, so `morris.Growth` has no limit.
pub type UsableGrowth = F64 where 0.0 <= it <= 1000.0, "must be from 0 to 1000"

pub type LifetimeCount = Int where it >= 1, "must be 1 or more"

// What the trials of all the growth rates have in common.
pub data Setup { turns: Turns, flash_size: FlashSize, lifetimes: LifetimeCount, seed: u64 }

// A setup that has no flash yet. A plan starts from this, and tries it on several sizes.
pub data Workload { turns: Turns, lifetimes: LifetimeCount, seed: u64 }

pub fn Workload.on(self, flash_size: FlashSize) -> Setup {
  Setup { turns: @turns, flash_size, lifetimes: @lifetimes, seed: @seed }
}
