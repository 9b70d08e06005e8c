fn has_margin(workload: Workload, growth: UsableGrowth, flash_size: FlashSize) -> Bool {
  tried = trial.run(workload.on(flash_size), growth)
  tried.outcome is :lasted(_) and tried.most_erasures < 100
}

test "the flash needed is the least on which a trial has a margin" (seed: u64, extra_turns: u16) {
  growth = each(0.0, 0.01, 0.1)
  workload = Workload { turns: 1 + Int(extra_turns) / 4, lifetimes: 3, seed }
  expect least_flash(workload, growth)
    == List.filled_by(30, at => 2 + at).first_where(size => has_margin(workload, growth, size))
}

test "an exact counter needs another byte on the very turn of the hundredth erasure" {
  (turns, needed) = each((899, 2), (900, 3), (1699, 3), (1700, 4), (3_276_099, 4096))
  expect least_flash(Workload { turns, lifetimes: 1, seed: 1 }, 0.0) == needed
}

test "no size is enough if the largest reaches its hundredth erasure, or wears out" {
  turns = each(3_276_100, 3_308_861)
  expect least_flash(Workload { turns, lifetimes: 1, seed: 1 }, 0.0) is none
}

const millennium = Workload { turns: 15_778_800_000, lifetimes: 2, seed: 1 }

test "the flash used is the one given, or else the one needed, or else the largest" {
  (goal, given, needed, used): (Goal, FlashSize?, FlashSize?, FlashSize) = each(
    (5, none, 37, 37),
    (5, 16, 37, 16),
    (5, 100, 37, 100),
    (0.1, none, none, 4096),
    (0.1, 16, none, 16),
  )
  plan = Plan.new(goal, millennium, given)
  expect plan.flash_needed == needed and plan.flash_used == used
}

fn lasts_at(setup: Setup, growth: UsableGrowth, pace: Pace) -> Bool {
  trial.run(Setup { ..setup, turns: wheel.lifetime_turns(pace) }, growth).outcome is :lasted(_)
}

test "a trial lasts at the fastest pace found, and not at the next" (seed: u64) {
  // On two bytes, these last at no pace, at about 1, at tens, at millions and at every pace.
  growth = each(1.0, 1.8, 2.2, 3.6, 5.0)
  setup = Workload { ..millennium, seed }.on(2)
  fastest = fastest_lasting_pace(setup, growth)
  if fastest is some(pace) { expect lasts_at(setup, growth, pace) }
  if Pace.of((fastest else 0) + 1) is some(next) { expect not lasts_at(setup, growth, next) }
}
