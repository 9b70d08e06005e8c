// Chooses the growth rates to try when the user names none, to suit the flash and the pace.
import ./experiment { UsableGrowth }
import ./flash { FlashSize }
import ./lifetime { Turns }
import ./morris { Growth }
import ./tally

// A rate that's expected to use up this `percent` of the flash's life, rounded to so many digits.
data Rung { percent: Int, digits: Int }

// The last three are just short of wearing out, on the edge and past it. They need the extra digit
// to land there.
const rungs = [
  Rung { percent: 2, digits: 2 },
  Rung { percent: 5, digits: 2 },
  Rung { percent: 10, digits: 2 },
  Rung { percent: 20, digits: 2 },
  Rung { percent: 35, digits: 2 },
  Rung { percent: 55, digits: 2 },
  Rung { percent: 75, digits: 2 },
  Rung { percent: 97, digits: 3 },
  Rung { percent: 100, digits: 3 },
  Rung { percent: 110, digits: 3 },
]

// The fastest that this ever gives is 760%, for the least flash and the most turns.
pub fn growth_rates(turns: Turns, flash_size: FlashSize) -> List<UsableGrowth> {
  rungs.map(rung => {
    final_value = tally.highest_value(flash_size) * rung.percent / 100
    rounded(morris.growth_to_reach(final_value, turns), rung.digits)
  })
}

// Goes by way of decimal, so that the result prints with no more digits than that.
fn rounded(growth: Growth, digits: Int) -> Growth {
  exponent = (growth.log10().floor().to_int() else panic("the rate is above 0")) + 1 - digits
  leading = (growth / F64.from_decimal(1, exponent)).round()
  F64.from_decimal(leading.to_int() else panic("it has only a few digits"), exponent)
}
