import ./experiment { Setup }
import ./trial
import ./wheel

test "rounding keeps the leading digits" {
  expect rounded(0.138_46, 3) == 0.138
  expect rounded(0.002_96, 2) == 0.003
  expect rounded(9.96, 2) == 10.0
  expect rounded(287.0, 2) == 290.0
}

test "the rates run from barely wearing the flash to wearing it out" {
  turns = wheel.lifetime_turns(each(1, 30, 17_000_000))
  flash_size = each(2, 16, 100)
  setup = Setup { turns, flash_size, lifetimes: 10, seed: 1 }
  rates = growth_rates(turns, flash_size)
  expect every at in 1..rates.size { rates[at] < rates[at - 1] }

  trials = rates.map(growth => trial.run(setup, growth))
  expect trials[0].most_erasures <= 2
  expect trials[7].mean_erasures > 95.0 and trials[7].outcome is :lasted(_)
  expect trials[9].outcome is :wore_out(losses) and losses.count == 10
}

test "no wheel gets a faster rate than the least flash does at the fastest pace" (
  pace: wheel.Pace,
  flash_size: FlashSize,
) {
  rates = growth_rates(wheel.lifetime_turns(pace), flash_size)
  expect rates.size == 10 and rates.all(rate => rate <= 760.0)
}

expect growth_rates(wheel.lifetime_turns(17_000_000), 2)[0] == 760.0
