// The lifetimes that a setup and a growth rate give, taken one at a time. The spec functions say
// what's true of them, without the totals and batches that a trial uses to find that out.
import random
import ./experiment { Setup, UsableGrowth }
import ./flash { Erasures }
import ./lifetime { Lifetime, Turns }
import ./morris { Waits }
import ./tally

pub fn waits_for(setup: Setup, growth: UsableGrowth) -> Waits {
  // The claims about trials go by this function, so its waits have to be this rate's.
  claim last Waits.new(rate, _) returned made
    and identical(rate, growth)
    and identical(made, result)
  claim identical(result.growth, growth)

  Waits.new(growth, tally.highest_value(setup.flash_size))
}

// Each lifetime has its own stream of random numbers, so a rate's result doesn't depend on which
// other rates are tried.
pub fn nth_lifetime(setup: Setup, waits: Waits, index: Int) -> Lifetime {
  // Those claims go by this function too, so it has to pass on a real lifetime, untouched.
  claim lifetime.live.calls.size == 1
  claim every lifetime.live(turns, flash_size, used, _) returned life {
    turns == setup.turns
      and flash_size == setup.flash_size
      and identical(used, waits)
      and life == result
  }

  claim lifetime.follows_its_waits(
    result,
    setup.turns,
    setup.flash_size,
    waits.growth,
    random.stream(setup.seed, index),
  )

  var rng = random.stream(setup.seed, index)
  lifetime.live(setup.turns, setup.flash_size, waits, edit rng)
}

pub spec fn worn_out_at(setup: Setup, waits: Waits, index: Int) -> Turns? {
  nth_lifetime(setup, waits, index).worn_out_at
}

pub spec fn erasures_in(setup: Setup, waits: Waits, index: Int) -> Erasures {
  nth_lifetime(setup, waits, index).erasures
}

pub spec fn value_in(setup: Setup, waits: Waits, index: Int) -> Int {
  nth_lifetime(setup, waits, index).value
}

pub spec fn all_follow_their_waits(setup: Setup, waits: Waits, first: Int, end: Int) -> Bool {
  every index in first..end {
    lifetime.follows_its_waits(
      nth_lifetime(setup, waits, index),
      setup.turns,
      setup.flash_size,
      waits.growth,
      random.stream(setup.seed, index),
    )
  }
}

// Whether every one of the setup's lifetimes lasts, at this growth rate.
pub spec fn always_lasts(setup: Setup, growth: UsableGrowth) -> Bool {
  every index in 0..setup.lifetimes { worn_out_at(setup, waits_for(setup, growth), index) is none }
}

// Whether any of the setup's lifetimes reaches its hundredth erasure, at this growth rate.
pub spec fn reaches_last_erasure(setup: Setup, growth: UsableGrowth) -> Bool {
  any index in 0..setup.lifetimes { erasures_in(setup, waits_for(setup, growth), index) == 100 }
}

// Whether any of a seed's lifetimes would count as far as `value` in so many turns, if its flash
// had no limit. This is what trials on different flash, or at different paces, have in common.
pub spec fn any_reaches(
  value: Size,
  turns: Int,
  growth: UsableGrowth,
  seed: u64,
  lifetimes: Int,
) -> Bool {
  any index in 0..lifetimes {
    lifetime.turn_reaching(value, growth, random.stream(seed, index)) <= turns
  }
}
