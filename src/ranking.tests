import ./experiment { Setup }

test "the best rate is the slowest that lasted, in any order" {
  setup = Setup { turns: 15_778_800_000, flash_size: 16, lifetimes: 3, seed: 1 }
  expect best([1.0, 0.01, 0.5, 0.5, 2.0].map(growth => trial.run(setup, growth))) == 2
  expect best([trial.run(setup, 0.01)]) is none
  expect best([]) is none
}
