// The accuracy that a maker wants, and the growth rate that it calls for.
import ./morris { Growth }

// How far off the final tally may be, in percent.
pub type Goal = Decimal(2) where 0.1 <= it <= 100, "must be from 0.1 to 100"

// `error` is a fraction of the true count, in either direction.
pub fn is_met(goal: Goal, error: F64) -> Bool { error.abs() <= F64.from_decimal(goal.units, -4) }

// A goal of g% should cover three typical errors of 100 √(a / 200) percent each, so the rate a is
// g² / 450. It's rounded down to three significant digits in whole numbers, since a float can fall
// just short of an exact answer, and lose a whole digit.
pub fn growth_for(goal: Goal) -> Growth {
  var scaled_square = goal.units * goal.units, exponent = -4
  while scaled_square / 450 < 100 {
    scaled_square *= 10
    exponent -= 1
  }

  var digits = scaled_square / 450
  while digits >= 1000 {
    digits /= 10
    exponent += 1
  }

  F64.from_decimal(digits, exponent)
}
