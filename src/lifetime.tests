// The seeds are fixed, so the statistical tests give the same verdict on every run.

// The plain version, written from the spec. It tosses a coin on every turn, and in place of flash
// has just a count of the bits that are left to clear.
fn live_every_turn(turns: Turns, flash_size: Int, growth: F64, edit rng: random.Rng) -> Lifetime {
  var value = 0, chance = 1.0, erasures = 0, bits_left = 8 * (flash_size - 1)
  for turn in 1..=turns {
    if not rng.chance(chance) { continue }

    if bits_left > 0 {
      bits_left -= 1
    } else if erasures < 100 {
      erasures += 1
      bits_left = 8 * (flash_size - 1)
    } else {
      return Lifetime { value, erasures, worn_out_at: turn }
    }

    value += 1
    chance /= 1.0 + growth / 100.0
  }

  Lifetime { value, erasures, worn_out_at: none }
}

// All of these have two bytes of flash, which wear out at 908.
fn skipping_lifetimes(count: Size, turns: Turns, growth: F64) -> List<Lifetime> {
  waits = Waits.new(growth, 908)
  var rng = random.new(1)
  List.filled_by(count, _ => live(turns, 2, waits, edit rng))
}

fn plain_lifetimes(count: Size, turns: Turns, growth: F64) -> List<Lifetime> {
  var rng = random.new(2)
  List.filled_by(count, _ => live_every_turn(turns, 2, growth, edit rng))
}

// The Kolmogorov-Smirnov test, for two samples of one size. Samples from the same distribution fail
// it less than one time in a thousand.
fn are_alike(first: [Int], second: [Int]) -> Bool {
  a = first.sorted()
  b = second.sorted()
  limit = 1.95 * (2.0 * F64(a.size)).sqrt()
  (a + b).all(x => {
    F64(a.partition_point(y => y <= x) - b.partition_point(y => y <= x)).abs() < limit
  })
}

fn values(lifetimes: [Lifetime]) -> List<Int> { lifetimes.map(life => life.value) }

test "skipping ahead agrees with simulating every turn" {
  (turns, growth) = each((1, 100.0), (2, 100.0), (3, 50.0), (20, 30.0), (300, 100.0), (500, 2.0))
  expect are_alike(
    values(skipping_lifetimes(4000, turns, growth)),
    values(plain_lifetimes(4000, turns, growth)),
  )
}

test "the comparison notices one turn too many, or a growth rate that's a little off" {
  expect not are_alike(
    values(skipping_lifetimes(4000, 11, 30.0)),
    values(plain_lifetimes(4000, 10, 30.0)),
  )
  expect not are_alike(
    values(skipping_lifetimes(4000, 500, 2.0)),
    values(plain_lifetimes(4000, 500, 2.02)),
  )
}

test "both ways wear out as often, and as soon" {
  skipping = skipping_lifetimes(600, 1480, 0.1)
  plain = plain_lifetimes(600, 1480, 0.1)
  expect 200 < plain.count(life => life.worn_out_at is not none) < 400

  // A counter that lasted sorts after all those that didn't.
  expect are_alike(
    skipping.map(life => life.worn_out_at else 1481),
    plain.map(life => life.worn_out_at else 1481),
  )
  expect are_alike(skipping.map(life => life.erasures), plain.map(life => life.erasures))
}

test "with no growth, both ways agree exactly, right up to wearing out" {
  turns = each(1, 8, 9, 899, 900, 908, 909, 5000)
  expect skipping_lifetimes(1, turns, 0.0) == plain_lifetimes(1, turns, 0.0)
}

test "a counter isn't worn out until it needs one erasure more than a hundred" {
  expect skipping_lifetimes(1, 908, 0.0)[0]
    == Lifetime { value: 908, erasures: 100, worn_out_at: none }
  expect skipping_lifetimes(1, 909, 0.0)[0]
    == Lifetime { value: 908, erasures: 100, worn_out_at: 909 }
}

test "estimates average out near the true count" {
  (turns, growth) = each((2, 100.0), (10, 50.0), (1000, 5.0), (15_778_800_000, 10.0))
  count = 4000
  lifetimes = skipping_lifetimes(count, turns, growth)
  mean = lifetimes.sum(life => morris.estimate(growth, life.value)) / F64(count)

  // After n turns, an estimate's variance is a n (n - 1) / 2.
  variance = growth / 100.0 * F64(turns) * F64(turns - 1) / 2.0
  expect (mean - F64(turns)).abs() < 4.0 * (variance / F64(count)).sqrt()
}
