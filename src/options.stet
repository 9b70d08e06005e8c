// The command line. The comments on Options are its help.
import cli
import ./experiment { LifetimeCount, UsableGrowth, Workload }
import ./flash { FlashSize }
import ./goal { Goal }
import ./wheel { Pace }

// Counts a thousand years of prayer wheel turns with Morris counters, on flash that survives a
// hundred erasures, and charts their error against their wear.
pub data Options {
  growth: List<UsableGrowth>,       // a growth rate to try, in place of the usual ten
  within: Goal?,                    // plan a wheel whose tally is right to within this much
  shift: Bool,                      // recommend a rate that firmware can do with a bit shift
  flash: FlashSize?,                // the size of the flash (16 by default, or what --within needs)
  pace: Pace = 30,                  // turns per minute
  lifetimes: LifetimeCount = 1000,  // lifetimes to simulate at each rate
  seed: u64 = 108,                  // the same seed gives the same report
}
  where within is none or not shift, "--shift can't be used with --within",
    within is none or growth.is_empty(), "--within can't be used with --growth"

pub Options is cli.Cli {
  growth as "-g --growth PERCENT",
  within as "-w --within PERCENT",
  shift as "--shift",
  flash as "-f --flash BYTES",
  pace as "-p --pace TURNS",
  lifetimes as "-n --lifetimes COUNT",
  seed as "-s --seed NUMBER"
}

pub fn Options.workload(self) -> Workload {
  Workload { turns: wheel.lifetime_turns(@pace), lifetimes: @lifetimes, seed: @seed }
}
