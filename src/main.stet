import cli
import io
import ./answer
import ./options { Options }

// With no clock, file or outside randomness to go by, the same options give the same report.
fn main() -> u8 uses settings, Console, Exit.quit, Log, Stdout {
  // What's printed is the answer to the options that were read, so the claims on that answer hold.
  claim before io.write_stdout(text) {
    any cli.read<Options>(_, _, _, _, _) returned options {
      last answer.for_options(asked) returned answered
        and identical(asked, options)
        and text == answered.bytes
    }
  }

  // Valid options always lead to it, and it's all that they print. Only a failed write is an error.
  claim cli.read<Options> called
  claim if cli.read<Options> returned _ {
    io.write_stdout.calls.size == 1 and (result == 0) == (io.write_stdout returned _)
  }

  claim if result == 0 { io.write_stdout returned _ or cli.report called }
  claim never uses Stdout except [cli.read, cli.report, io.write_stdout]

  // The arguments are all that it reads, so no variable can change the report.
  claim never uses settings except [cli.read]

  options = cli.read<Options>("prayer-wheel") catch e { return cli.report(e) }
  output = answer.for_options(options)
  io.write_stdout(output) catch e {
    return io.report(1, "prayer-wheel: the output is incomplete: {e}")
  }

  0
}
