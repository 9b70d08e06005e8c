// The wheel's calendar, which turns a pace into turns and turns into years.
import ./lifetime { Turns }

pub const years = 1000
const minutes_per_year = 525_960  // A year is 365.25 days.

// Turns per minute. Much faster, and a lifetime's count wouldn't fit in `Turns`.
pub const max_pace = 17_000_000
pub type Pace = Int where 1 <= it <= max_pace, "must be from 1 to 17,000,000"

pub fn lifetime_turns(pace: Pace) -> Turns { pace * minutes_per_year * years }

// The fastest pace whose lifetime ends before this turn, or none if even the slowest reaches it.
pub fn fastest_pace_short_of(turn: Turns) -> Pace? {
  require turn <= lifetime_turns(max_pace)

  Pace.of((turn - 1) / lifetime_turns(1))
}

// Turns and years are both counted from 1.
pub fn year_of(turn: Turns, pace: Pace) -> Int { turn.ceil_div(pace * minutes_per_year) }

test year_of {
  1, 30              => 1
  15_778_800, 30     => 1
  15_778_801, 30     => 2
  15_778_800_000, 30 => 1000
}

test fastest_pace_short_of {
  1                     => none
  525_960_000           => none
  525_960_001           => 1
  15_778_800_000        => 29
  15_778_800_001        => 30
  8_941_320_000_000_000 => 16_999_999
}

expect lifetime_turns(30) == 15_778_800_000
