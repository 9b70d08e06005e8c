import random
import ./lifetime
import ./morris { Waits }

const millennium = Setup { turns: 15_778_800_000, flash_size: 16, lifetimes: 400, seed: 1 }

test "a trial sums up its lifetimes, taken one at a time" (seed: u64, extra_lifetimes: u8) {
  // The first rate lasts, the second wears out about half of the time, and the third always does.
  growth = each(5.0, 0.1, 0.0)
  setup = Setup { turns: 1480, flash_size: 2, lifetimes: 1 + Int(extra_lifetimes), seed }
  waits = Waits.new(growth, 908)
  lives = List.filled_by(setup.lifetimes, index => {
    var rng = random.stream(seed, index)
    lifetime.live(1480, 2, waits, edit rng)
  })

  trial = run(setup, growth, goal: 12.5)
  count = F64(lives.size)
  expect trial.mean_erasures == lives.sum(life => F64(life.erasures)) / count
  expect trial.most_erasures == lives.map(life => life.erasures).max()
  expect highest_reached(setup, growth) == lives.map(life => life.value).max()

  worn_turns = lives.filter_map(life => life.worn_out_at)
  if worn_turns.min() is some(earliest_turn) {
    expect trial.outcome == :wore_out(Losses { count: worn_turns.size, earliest_turn })
    return
  }

  errors = lives.map(life => (morris.estimate(growth, life.value) - 1480.0) / 1480.0)
  :lasted(summary) = trial.outcome else panic("no lifetime wore out")
  expect (summary.bias - errors.sum() / count).abs() < 1e-12
  expect (summary.typical - (errors.sum(e => e * e) / count).sqrt()).abs() < 1e-12
  expect errors.any(e => (e - summary.worst).abs() < 1e-12)
  expect errors.all(e => e.abs() < summary.worst.abs() + 1e-12)
  expect summary.within_goal == errors.count(e => -0.125 <= e <= 0.125)
}

test "each of many lifetimes has its own random numbers, and a lone loss among them is reported" {
  // With this many turns, just one counter runs high enough to wear out, and it is late in the
  // list.
  setup = Setup { turns: 1370, flash_size: 2, lifetimes: 3000, seed: 1 }
  waits = Waits.new(0.1, 908)
  worn_turns = List
    .filled_by(setup.lifetimes, index => {
      var rng = random.stream(setup.seed, index)
      lifetime.live(setup.turns, 2, waits, edit rng).worn_out_at
    })
    .filter_map(turn => turn)

  expect worn_turns.size == 1
  expect run(setup, 0.1).outcome == :wore_out(Losses { count: 1, earliest_turn: worn_turns[0] })
}

test "over a millennium, the errors are centered on zero and as large as theory says" {
  growth = each(0.15, 1.0, 4.0)
  :lasted(errors) = run(millennium, growth).outcome else panic("these rates fit in 16 bytes")
  expected = (growth / 200.0).sqrt()

  // Each limit is about four standard errors, for 400 lifetimes.
  expect errors.bias.abs() < 0.2 * expected
  expect (errors.typical / expected - 1.0).abs() < 0.15
}

test "estimates average out near the true count, right up to the limit on growth" {
  growth = each(100.0, 300.0, 760.0, 1000.0)
  turns = each(525_960_000, 15_778_800_000, 8_941_320_000_000_000)
  setup = Setup { turns, flash_size: 2, lifetimes: 10_000, seed: 1 }
  :lasted(errors) = run(setup, growth).outcome else panic("these rates fit in 2 bytes")

  // This is four standard errors, which is 9% at the fastest growth.
  expect errors.bias.abs() < 0.04 * (growth / 200.0).sqrt()
}

test "a seed repeats its results, and another seed doesn't" {
  expect run(millennium, 5.0) == run(millennium, 5.0)
  expect run(millennium, 5.0) != run(Setup { ..millennium, seed: 2 }, 5.0)
}
