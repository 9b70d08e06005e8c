// What's kept of a run of lifetimes, which is enough to sum up a trial.
import ./cohort { erasures_in, value_in, worn_out_at }
import ./experiment { Setup }
import ./flash { Erasures }
import ./goal { Goal, is_met }
import ./lifetime { Lifetime, Turns }
import ./morris { Growth, Waits }

pub data Losses { count: Int, earliest_turn: Turns }

pub data Totals {
  erasures: Int = 0,
  most_erasures: Erasures = 0,
  highest_reached: Int = 0,
  errors: F64 = 0.0,
  squared_errors: F64 = 0.0,
  worst_error: F64 = 0.0,
  within_goal: Int = 0,
  losses: Losses? = none,
}

pub fn Totals.of(life: Lifetime, growth: Growth, turns: Turns, goal: Goal?) -> Totals {
  error = morris.estimate(growth, life.value) / F64(turns) - 1.0
  Totals {
    erasures: life.erasures,
    most_erasures: life.erasures,
    highest_reached: life.value,
    errors: error,
    squared_errors: error * error,
    worst_error: error,
    within_goal: Int(goal is some(wanted) and is_met(wanted, error)),
    losses: life.worn_out_at.map(turn => Losses { count: 1, earliest_turn: turn }),
  }
}

pub fn Totals.add(edit self, other: Totals) {
  claim @most_erasures == max(old @most_erasures, other.most_erasures)
  claim @highest_reached == max(old @highest_reached, other.highest_reached)

  @erasures += other.erasures
  @most_erasures = max(@most_erasures, other.most_erasures)
  @highest_reached = max(@highest_reached, other.highest_reached)
  @errors += other.errors
  @squared_errors += other.squared_errors
  if other.worst_error.abs() > @worst_error.abs() { @worst_error = other.worst_error }
  @within_goal += other.within_goal

  more = other.losses else return
  @losses = match @losses {
    none => more
    some(so_far) => Losses {
      count: so_far.count + more.count,
      earliest_turn: min(so_far.earliest_turn, more.earliest_turn),
    }
  }
}

// Whether these are the losses of the lifetimes in `first..end`: none if they all last, or else how
// many wear out, and the earliest turn on which one does.
pub spec fn are_losses_of(
  losses: Losses?,
  setup: Setup,
  waits: Waits,
  first: Int,
  end: Int,
) -> Bool {
  count = range_list(first, end).count(index => worn_out_at(setup, waits, index) is not none)
  match losses {
    none => count == 0 and every index in first..end { worn_out_at(setup, waits, index) is none }
    some(found) => found.count == count
      and (any index in first..end { worn_out_at(setup, waits, index) == found.earliest_turn })
      and every index in first..end {
        if worn_out_at(setup, waits, index) is some(turn) { turn >= found.earliest_turn }
      }
  }
}

// Whether this is the most erasures of any lifetime in `first..end`, or 0 if there are none.
spec fn is_most_erasures_of(most: Int, setup: Setup, waits: Waits, first: Int, end: Int) -> Bool {
  (most == 0 or any index in first..end { erasures_in(setup, waits, index) == most })
    and every index in first..end { erasures_in(setup, waits, index) <= most }
}

// Whether this is the highest value of any lifetime in `first..end`, or 0 if there are none.
spec fn is_highest_reached_of(
  highest: Int,
  setup: Setup,
  waits: Waits,
  first: Int,
  end: Int,
) -> Bool {
  (highest == 0 or any index in first..end { value_in(setup, waits, index) == highest })
    and highest >= 0
    and every index in first..end { value_in(setup, waits, index) <= highest }
}

// All that's proved of the totals of the lifetimes in `first..end`. Their sums are only tested.
pub spec fn are_totals_of(
  totals: Totals,
  setup: Setup,
  waits: Waits,
  first: Int,
  end: Int,
) -> Bool {
  are_losses_of(totals.losses, setup, waits, first, end)
    and is_most_erasures_of(totals.most_erasures, setup, waits, first, end)
    and is_highest_reached_of(totals.highest_reached, setup, waits, first, end)
    and cohort.all_follow_their_waits(setup, waits, first, end)
}
