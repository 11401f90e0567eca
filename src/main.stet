import cli
import io
import system
import ./outcome
import ./report
import ./scenario

// Simulates radios that pass refrigerated containers' readings toward shorter queues. Reads the
// scenario from FILE, or from standard input.
data Options {
  file: cli.File?,
  seed: Int = 1,     // decides which frames are lost, and when each container measures
  readings: Bool,    // print the gateways' combined output as CSV, in place of the report
  containers: Bool,  // print how well each reefer was heard as CSV, in place of the report
}

Options is cli.Cli { file as "FILE" }

fn main() -> u8 {
  options = cli.read<Options>("reefers") catch e { return cli.report(e) }
  if options.readings and options.containers {
    return cli.report(cli.invalid("reefers", "give --readings or --containers, not both"))
  }

  bytes = io.reader_or_stdin(options.file?.path()).read_all() catch e {
    return io.report(2, "reefers: {e}")
  }

  text = bytes.utf8() else return io.report(1, "reefers: the scenario isn't UTF-8")
  plan = scenario.parse(text) catch e {
    return io.report(1, "reefers: line {e.line_number}: {system.unquoted_line(e.message)}")
  }

  played = outcome.play(plan, options.seed)
  output = if options.readings {
    report.readings(played)
  } else if options.containers {
    report.containers(played)
  } else {
    report.summary(played)
  }

  io.with_stdout(add => add(output)) catch e {
    return io.report(3, "reefers: the output is incomplete: {e}")
  }

  0
}
