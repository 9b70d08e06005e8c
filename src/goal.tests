expect growth_for(0.1) == 0.0000222
expect growth_for(0.3) == 0.0002
expect growth_for(1) == 0.00222
expect growth_for(2.1) == 0.0098
expect growth_for(100) == 22.2

test "every goal's rate is its square over 450, rounded down to three digits" {
  for hundredths in 10..=10_000 {
    // This is the exact rate to ten places, which is enough for three digits of the slowest.
    exact = "{hundredths * hundredths * 1_000_000 / 450}"
    rounded = exact[..3] + "0".repeat(exact.size - 3)
    expect growth_for(Goal.units(hundredths)) == "{rounded}e-10".to_float()
  }
}

test "an error meets the goal right up to it, unrounded and in either direction" {
  sign = each(1.0, -1.0)
  expect is_met(2.1, sign * 0.0) and is_met(2.1, sign * 0.021)
  expect not is_met(2.1, sign * 0.021_000_000_001)
}
