expect growth_of(0) == 100.0
expect growth_of(1) == 50.0
expect growth_of(9) == 0.1953125
expect growth_of(19) == 0.00019073486328125

test nearest {
  1000.0 => 0
  100.0  => 0
  70.72  => 0
  70.71  => 1
  35.36  => 1
  35.35  => 2
  0.143  => 9
  0.03   => 12
}

// 25 √2 is 35.355339059327376…, which lies between these two neighboring floats.
expect nearest(35.35533905932738) == 1
expect nearest(35.35533905932737) == 2

fn ratio(a: F64, b: F64) -> F64 {
  if a > b { a / b } else { b / a }
}

test "no other shift is as near by ratio, for any three-digit rate from 0.0001% to 999%" {
  shifts = List.filled_by(30, shift => shift)
  for exponent in -6..=0 {
    for digits in 100..=999 {
      growth = F64.from_decimal(digits, exponent)
      expect nearest(growth) == shifts.min_by(shift => ratio(growth, 100.0 * 0.5.powi(shift)))
    }
  }
}

const millennium = Setup { turns: 15_778_800_000, flash_size: 16, lifetimes: 20, seed: 108 }

fn recommended(setup: Setup, rates: [UsableGrowth]) -> Recommendation? {
  recommend(setup, rates.map(growth => trial.run(setup, growth)))
}

test "the nearest shift to the best rate is recommended, faster or slower, with its own error" {
  (best, shift, rate) = each((0.143, 9, 0.1953125), (0.26, 9, 0.1953125), (1000.0, 0, 100.0))
  :lasted(errors) = trial.run(millennium, rate).outcome else panic("these rates fit in 16 bytes")
  expect recommended(millennium, [1000.0, best, 0.1])
    == Recommendation { shift, typical_error: errors.typical, reached_last_erasure: false }
}

test "a nearest shift that wears out gives way to the next faster one" {
  // On 18 bytes, every lifetime wears out at 1/1024. On 22, at this pace, only some do.
  (setup, all_wear_out) = each(
    (Setup { ..millennium, flash_size: 18 }, true),
    (Setup { ..millennium, flash_size: 22, turns: 17_356_680_000 }, false),
  )
  :wore_out(losses) = trial.run(setup, 0.09765625).outcome else panic("1/1024 should wear out")
  :lasted(errors) = trial.run(setup, 0.1953125).outcome else panic("1/512 should last")
  expect (losses.count == setup.lifetimes) == all_wear_out and nearest(0.125) == 10
  expect recommended(setup, [0.125])
    == Recommendation { shift: 9, typical_error: errors.typical, reached_last_erasure: false }
}

test "a shift that reaches its last erasure has lasted, and is recommended" {
  setup = Setup { ..millennium, flash_size: 22 }
  expect trial.run(setup, 0.09765625).most_erasures == 100
  expect recommended(setup, [0.1]) is some(chosen)
    and chosen.shift == 10
    and chosen.reached_last_erasure
}

test "no shift is recommended if every rate wore out, though a shift near one would last" {
  expect recommended(millennium, [0.0, 0.1]) is none

  setup = Setup { ..millennium, flash_size: 15 }
  expect nearest(0.14) == 9 and trial.run(setup, growth_of(9)).outcome is :lasted(_)
  expect recommended(setup, [0.14]) is none
}
