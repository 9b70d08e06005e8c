// The wheel's calendar, which turns a pace into turns and turns into years.
import ./lifetime { Turns }

pub const years = 1000
const minutes_per_year = 525_960  // A year is 365.25 days.

// Turns per minute. Much faster, and a lifetime's count wouldn't fit in `Turns`.
pub type Pace = Int where 1 <= it <= 17_000_000, "must be from 1 to 17,000,000"

pub fn lifetime_turns(pace: Pace) -> Turns { pace * minutes_per_year * years }

// Turns and years are both counted from 1.
pub fn year_of(turn: Turns, pace: Pace) -> Int { turn.ceil_div(pace * minutes_per_year) }

test year_of {
  1, 30              => 1
  15_778_800, 30     => 1
  15_778_801, 30     => 2
  15_778_800_000, 30 => 1000
}

expect lifetime_turns(30) == 15_778_800_000
