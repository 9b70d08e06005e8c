// Chooses the rate to advise, from those that were tried.
import ./trial { Trial }

// The position of the slowest growth that never wore out. Slower growth is always more accurate on
// average, so this doesn't go by the measured errors, which are noisy.
pub fn best(trials: [Trial]) -> Int? {
  claim (result is none) == every trial in trials { trial.outcome is :wore_out(_) }
  claim if result is some(at) {
    0 <= at < trials.size and trials[at].outcome is :lasted(_) and every other in trials {
      other.outcome is :wore_out(_) or not (other.growth < trials[at].growth)
    }
  }

  var found: Int? = none
  for at, trial in trials {
    if trial.outcome is :wore_out(_) { continue }
    if found is some(earlier) and trials[earlier].growth <= trial.growth { continue }
    found = at
  }

  found
}
