import cli
import io
import ./flash { FlashSize }
import ./ladder
import ./morris { Growth }
import ./report
import ./trial { LifetimeCount, Setup }
import ./wheel { Pace }

// Counts a thousand years of prayer wheel turns with Morris counters, on flash that survives a
// hundred erasures, and charts their error against their wear.
data Options {
  growth: List<Growth>,             // a growth rate to try, in place of the usual ten
  flash: FlashSize = 16,            // the size of the flash
  pace: Pace = 30,                  // turns per minute
  lifetimes: LifetimeCount = 1000,  // lifetimes to simulate at each rate
  seed: u64 = 108,                  // the same seed gives the same report
}

Options is cli.Cli {
  growth as "-g --growth PERCENT",
  flash as "-f --flash BYTES",
  pace as "-p --pace TURNS",
  lifetimes as "-n --lifetimes COUNT",
  seed as "-s --seed NUMBER"
}

fn main() -> u8 {
  options = cli.read<Options>("prayer-wheel") catch e { return cli.report(e) }
  setup = Setup {
    turns: wheel.lifetime_turns(options.pace),
    flash_size: options.flash,
    lifetimes: options.lifetimes,
    seed: options.seed,
  }

  var rates = options.growth
  if rates.is_empty() { rates = ladder.growth_rates(setup.turns, setup.flash_size) }

  trials = rates.map(growth => trial.run(setup, growth))
  io.write_stdout(report.render(options.pace, setup, trials)) catch e {
    return io.report(1, "prayer-wheel: the output is incomplete: {e}")
  }

  0
}
