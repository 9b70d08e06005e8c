// Growth rates that firmware can work with by a bit shift: 1/1, 1/2, 1/4 and so on.
import ./cohort
import ./experiment { Setup, UsableGrowth }
import ./ranking
import ./trial { Trial }

pub type Shift = Int where it >= 0

// A shift's rate is one over this.
pub fn denominator(shift: Shift) -> Int { 1 << shift }

// This is exact, so it's the very rate that `--growth` reads from the same percent.
pub fn growth_of(shift: Shift) -> UsableGrowth { 100.0 / F64(denominator(shift)) }

// By ratio, 100 / √2 is halfway from shift 0's rate to shift 1's. This is the first float above it,
// and halving it is exact, so no rate is rounded to the wrong side.
const slowest_for_shift_zero = 70.71067811865476

// The shift whose rate is nearest to this one, by ratio.
fn nearest(growth: UsableGrowth) -> Shift {
  require growth > 0.0

  var shift = 0, slowest = slowest_for_shift_zero
  while growth < slowest {
    shift += 1
    slowest /= 2.0
  }

  shift
}

// A shift to use, and how its own rate did. The error is a fraction of the true count.
pub data Recommendation { shift: Shift, typical_error: F64, reached_last_erasure: Bool }

pub spec fn is_error_of(chosen: Recommendation, setup: Setup) -> Bool {
  trial.run(setup, growth_of(chosen.shift)).outcome is :lasted(errors)
    and identical(errors.typical, chosen.typical_error)
}

// The shift that's nearest to the best of the report's `trials`. It may be slower than the best,
// and wear out. Such a rate is never advised, so then this gives the next faster one that lasts.
pub fn recommend(setup: Setup, trials: [Trial]) -> Recommendation? {
  // No lifetime wears out at the rate that's advised, and its error is an ordinary trial's.
  claim if result is some(chosen) {
    cohort.always_lasts(setup, growth_of(chosen.shift)) and is_error_of(chosen, setup)
  }

  claim if result is some(chosen) {
    chosen.reached_last_erasure == cohort.reaches_last_erasure(setup, growth_of(chosen.shift))
  }

  // The nearest shift, and each faster one, is passed over only if it wears out.
  claim match ranking.best(trials) {
    some(at) => (if result is some(chosen) { chosen.shift <= nearest(trials[at].growth) })
      and every shift in 0..=nearest(trials[at].growth) {
        if cohort.always_lasts(setup, growth_of(shift)) {
          result is some(chosen) and chosen.shift >= shift
        }
      }
    none => result is none
  }

  // The best rate lasted, so it's above 0: no flash can count a millennium exactly.
  best = trials[try ranking.best(trials)]
  for shift in reverse 0..=nearest(best.growth) {
    tried = trial.run(setup, growth_of(shift))
    if tried.outcome is :lasted(errors) {
      return Recommendation {
        shift,
        typical_error: errors.typical,
        reached_last_erasure: tried.reached_last_erasure(),
      }
    }
  }

  none
}
