// The seeds are fixed, so the statistical tests give the same verdict on every run.
import ./wheel

// The plain version, written from the spec. It tosses a coin on every turn, and in place of flash
// has just a count of the bits that are left to clear.
fn live_every_turn(turns: Turns, flash_size: Int, growth: F64, edit rng: random.Rng) -> Lifetime {
  var value = 0, chance = 1.0, erasures = 0, bits_left = 8 * (flash_size - 1)
  for turn in 1..=turns {
    if not rng.chance(chance) { continue }

    if bits_left > 0 {
      bits_left -= 1
    } else if erasures < 100 {
      erasures += 1
      bits_left = 8 * (flash_size - 1)
    } else {
      return Lifetime { value, erasures, worn_out_at: turn }
    }

    value += 1
    chance /= 1.0 + growth / 100.0
  }

  Lifetime { value, erasures, worn_out_at: none }
}

// All of these have two bytes of flash, which wear out at 908.
fn skipping_lifetimes(count: Size, turns: Turns, growth: F64) -> List<Lifetime> {
  waits = Waits.new(growth, 908)
  var rng = random.new(1)
  List.filled_by(count, _ => live(turns, 2, waits, edit rng))
}

fn plain_lifetimes(count: Size, turns: Turns, growth: F64) -> List<Lifetime> {
  var rng = random.new(2)
  List.filled_by(count, _ => live_every_turn(turns, 2, growth, edit rng))
}

// The Kolmogorov-Smirnov test, for two samples of one size. Samples from the same distribution fail
// it less than one time in a thousand.
fn are_alike(first: [Int], second: [Int]) -> Bool {
  a = first.sorted()
  b = second.sorted()
  limit = 1.95 * (2.0 * F64(a.size)).sqrt()
  (a + b).all(x => {
    F64(a.partition_point(y => y <= x) - b.partition_point(y => y <= x)).abs() < limit
  })
}

fn values(lifetimes: [Lifetime]) -> List<Int> { lifetimes.map(life => life.value) }

test "skipping ahead agrees with simulating every turn" {
  (turns, growth) = each((1, 100.0), (2, 100.0), (3, 50.0), (20, 30.0), (300, 100.0), (500, 2.0))
  expect are_alike(
    values(skipping_lifetimes(4000, turns, growth)),
    values(plain_lifetimes(4000, turns, growth)),
  )
}

test "the comparison notices one turn too many, or a growth rate that's a little off" {
  expect not are_alike(
    values(skipping_lifetimes(4000, 11, 30.0)),
    values(plain_lifetimes(4000, 10, 30.0)),
  )
  expect not are_alike(
    values(skipping_lifetimes(4000, 500, 2.0)),
    values(plain_lifetimes(4000, 500, 2.02)),
  )
}

test "both ways wear out as often, and as soon" {
  skipping = skipping_lifetimes(600, 1480, 0.1)
  plain = plain_lifetimes(600, 1480, 0.1)
  expect 200 < plain.count(life => life.worn_out_at is not none) < 400

  // A counter that lasted sorts after all those that didn't.
  expect are_alike(
    skipping.map(life => life.worn_out_at else 1481),
    plain.map(life => life.worn_out_at else 1481),
  )
  expect are_alike(skipping.map(life => life.erasures), plain.map(life => life.erasures))
}

test "with no growth, both ways agree exactly, right up to wearing out" {
  turns = each(1, 8, 9, 899, 900, 908, 909, 5000)
  expect skipping_lifetimes(1, turns, 0.0) == plain_lifetimes(1, turns, 0.0)
}

test "a counter isn't worn out until it needs one erasure more than a hundred" {
  expect skipping_lifetimes(1, 908, 0.0)[0]
    == Lifetime { value: 908, erasures: 100, worn_out_at: none }
  expect skipping_lifetimes(1, 909, 0.0)[0]
    == Lifetime { value: 908, erasures: 100, worn_out_at: 909 }
}

test "estimates average out near the true count" {
  (turns, growth) = each((2, 100.0), (10, 50.0), (1000, 5.0), (15_778_800_000, 10.0))
  count = 4000
  lifetimes = skipping_lifetimes(count, turns, growth)
  mean = lifetimes.sum(life => morris.estimate(growth, life.value)) / F64(count)

  // After n turns, an estimate's variance is a n (n - 1) / 2.
  variance = growth / 100.0 * F64(turns) * F64(turns - 1) / 2.0
  expect (mean - F64(turns)).abs() < 4.0 * (variance / F64(count)).sqrt()
}

// How a run of turns changes the chances of a counter's values: `[from][to]` is the chance of going
// from one to the other, less 1 where they're the same. Leaving that 1 out keeps the digits of a
// chance that's far below a float's last place.
type Transitions { rows: List<List<F64>> }

fn Transitions.then(self, later: Transitions) -> Transitions {
  var rows = copy @rows
  for from, edit row in rows {
    for to in from..row.size {
      row[to] += later.rows[from][to]
      for via in from..=to { row[to] += @rows[from][via] * later.rows[via][to] }
    }
  }

  Transitions { rows }
}

// The chance of each final value up to `highest`, if a coin is tossed on every turn. It starts from
// the rule for one turn, and doubles the run for each binary digit, so a millennium is quick.
fn every_turn_chances(turns: Turns, growth: F64, highest: Size) -> List<F64> {
  var run = Transitions { rows: List.filled(highest + 1, List.filled(highest + 1, 0.0)) }
  var one_turn = copy run, chance = 1.0
  for value in 0..=highest {
    one_turn.rows[value][value] = -chance
    if value < highest { one_turn.rows[value][value + 1] = chance }
    chance /= 1.0 + growth / 100.0
  }

  for digit in reverse 0..=53 {
    run = run.then(run)
    if ((turns >> digit) & 1) == 1 { run = run.then(one_turn) }
  }

  run.rows[0][0] += 1.0
  run.rows[0]
}

// Of three turns, the first always counts, and then a doubling counter's chances are 1/2 and 1/4.
expect every_turn_chances(3, 100.0, 3) == [0.0, 0.25, 0.625, 0.125]

test "over a whole millennium, skipping ahead has the chances of simulating every turn" {
  turns = wheel.lifetime_turns(each(1, 30, 17_000_000))
  (growth, highest) = each((760.0, 24), (100.0, 64))
  chances = every_turn_chances(turns, growth, highest)
  expect (chances.sum() - 1.0).abs() < 1e-9

  // This is the Kolmogorov-Smirnov test again, for one sample and a known distribution.
  count = 10_000
  found = values(skipping_lifetimes(count, turns, growth)).sorted()
  for value in 0..=highest {
    share = F64(found.partition_point(other => other <= value)) / F64(count)
    expect (share - chances[..=value].sum()).abs() < 1.95 / F64(count).sqrt()
  }
}
