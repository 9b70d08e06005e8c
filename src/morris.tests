test "a counter that doubles stands for 0, 1, 3, 7 and so on" {
  for value, turns in [0.0, 1.0, 3.0, 7.0, 15.0, 31.0] {
    expect (estimate(100.0, value) - turns).abs() < 1e-12
  }
}

test "a counter that doesn't grow, or barely does, is exact" {
  growth = each(0.0, 5e-324, 1e-320, 1e-300)
  expect (estimate(growth, 1234) - 1234.0).abs() < 1e-9

  waits = Waits.new(growth, 1234)
  var rng = random.new(1)
  for value in 0..=1234 { expect waits.draw(value, 10, edit rng) == 1 }
}

test "growth_to_reach undoes estimate" (extra_value: u32, extra_turns: u32) {
  value = 2 + Int(extra_value)
  turns = each(value + 1 + Int(extra_turns), Int.max_value())
  expect (estimate(growth_to_reach(value, turns), value) / F64(turns) - 1.0).abs() < 1e-12
}

test "the first turn always counts" (growth: Growth, seed: u64) {
  var rng = random.new(seed)
  expect Waits.new(growth, 0).draw(0, 1, edit rng) == 1
}

test "nothing happens once the turns have run out" {
  var rng = random.new(1)
  expect Waits.new(1.0, 0).draw(0, 0, edit rng) is none
}

test "a chance too small for a float never comes up" {
  waits = Waits.new(100.0, 2000)
  var rng = random.new(1)
  for value in 200..=2000 { expect waits.draw(value, 1 << 53, edit rng) is none }
}

test "waits are geometric, and the last turn left can still count" {
  // A doubling counter that holds 2 goes up on one turn in four.
  waits = Waits.new(100.0, 2)
  draws = 40_000
  var rng = random.new(1), counts = [0; 4]
  for _ in 0..draws {
    if waits.draw(2, 3, edit rng) is some(wait) { counts[wait - 1] += 1 } else { counts[3] += 1 }
  }

  for at, chance in [1.0 / 4.0, 3.0 / 16.0, 9.0 / 64.0, 27.0 / 64.0] {
    expected = F64(draws) * chance
    expect (F64(counts[at]) - expected).abs() < 4.0 * (expected * (1.0 - chance)).sqrt()
  }
}
