test "a counter that doubles stands for 0, 1, 3, 7 and so on" {
  for value, turns in [0.0, 1.0, 3.0, 7.0, 15.0, 31.0] {
    expect (estimate(100.0, value) - turns).abs() < 1e-12
  }
}

test "a counter that doesn't grow, or barely does, is exact" {
  growth = each(0.0, 5e-324, 1e-320, 1e-300)
  expect (estimate(growth, 1234) - 1234.0).abs() < 1e-9

  waits = Waits.new(growth, 1234)
  var rng = random.new(1)
  for value in 0..=1234 { expect waits.draw(value, 10, edit rng) == 1 }
}

test "growth_to_reach undoes estimate" (extra_value: u32, extra_turns: u32) {
  value = 2 + Int(extra_value)
  turns = each(value + 1 + Int(extra_turns), Int.max_value())
  expect (estimate(growth_to_reach(value, turns), value) / F64(turns) - 1.0).abs() < 1e-12
}

test "the first turn always counts" (growth: Growth, seed: u64) {
  var rng = random.new(seed)
  expect Waits.new(growth, 0).draw(0, 1, edit rng) == 1
}

test "nothing happens once the turns have run out" {
  var rng = random.new(1)
  expect Waits.new(1.0, 0).draw(0, 0, edit rng) is none
}

test "a chance too small for a float never comes up" {
  waits = Waits.new(100.0, 2000)
  var rng = random.new(1)
  for value in 200..=2000 { expect waits.draw(value, 1 << 53, edit rng) is none }
}

test "waits are geometric, and the last turn left can still count" {
  // A doubling counter that holds 2 goes up on one turn in four.
  waits = Waits.new(100.0, 2)
  draws = 40_000
  var rng = random.new(1), counts = [0; 4]
  for _ in 0..draws {
    if waits.draw(2, 3, edit rng) is some(wait) { counts[wait - 1] += 1 } else { counts[3] += 1 }
  }

  for at, chance in [1.0 / 4.0, 3.0 / 16.0, 9.0 / 64.0, 27.0 / 64.0] {
    expected = F64(draws) * chance
    expect (F64(counts[at]) - expected).abs() < 4.0 * (expected * (1.0 - chance)).sqrt()
  }
}

// A simulation can't see an error that's smaller than its noise, so the next two tests compare
// numbers. Their side of it uses no logarithms, and keeps its digits however small a chance is.
const tolerance = 1e-8

// Growth rates, each with about the highest value that it gets to. The first three are for the
// least flash at the fastest pace, the next is the default's best, and the last two fill the most
// flash at the slowest pace and at the fastest.
const far_reaching_rates = [
  (760.0, 20),
  (100.0, 56),
  (3.88, 908),
  (0.143, 12_220),
  (0.000_21, 3_308_860),
  (0.000_75, 3_308_860),
]

test "an estimate is the sum of the average waits that lead up to its value" {
  (growth, highest) = each(far_reaching_rates)
  var average_wait = 1.0, total = 0.0
  for value in 0..=highest {
    if value < 1000 or value % 1000 == 0 or value == highest {
      expect (estimate(growth, value) - total).abs() <= tolerance * total
    }

    total += average_wait
    average_wait *= 1.0 + growth / 100.0
  }
}

// The chance that at least one of this many tosses comes up. It doubles the tosses for each binary
// digit, and never subtracts a chance from 1, which would round a small one away.
fn chance_within(tosses: Int, chance: F64) -> F64 {
  var total = 0.0
  for digit in reverse 0..=53 {
    total += total - total * total
    if ((tosses >> digit) & 1) == 1 { total += chance - total * chance }
  }

  total
}

expect chance_within(0, 0.25) == 0.0 and chance_within(3, 0.25) == 37.0 / 64.0
expect (chance_within(1000, 1e-30) / 1e-27 - 1.0).abs() < 1e-12

test "each wait has the chance that tossing a coin on every turn gives it" {
  (growth, highest) = each(far_reaching_rates)
  waits = Waits.new(growth, highest)
  var rng = random.new(1)
  for step in 0..=2000 {
    value = highest * step / 2000
    chance = 1.0 / (1.0 + growth / 100.0).powi(value)

    // A draw uses one even random number. The wait should be the fewest turns whose chance of
    // raising the counter is above it.
    var twin = copy rng
    luck = twin.float()
    if waits.draw(value, 1 << 53, edit rng) is some(wait) {
      expect chance_within(wait - 1, chance) <= luck * (1.0 + tolerance)
      expect chance_within(wait, chance) > luck * (1.0 - tolerance)
    } else {
      expect chance_within(1 << 53, chance) <= luck * (1.0 + tolerance)
    }
  }
}
