// receivers [SCENARIO]
//
// Runs a scenario under the lazy kernel and the eager one, and compares them.
import cli
import io
import parallel
import system
import ./kernel
import ./parse
import ./report
import ./scenario { Scenario }

// Compares a kernel that makes receivers pay for their traffic with one that processes every packet
// at interrupt time.
data Options {
  file: cli.FileOrDash?,  // the traffic and task scripts (default: standard input)
}

Options is cli.Cli { file as "SCENARIO" }

fn read_scenario(file: cli.FileOrDash?) -> Scenario {
  input = io.reader_or_stdin(file?.path()).read_all()
  parse.parse(input.utf8()
    else fail parse.Error { line: none, message: "the scenario isn't UTF-8" })
}

fn complain(exit_code: u8, message: Str) -> u8 {
  io.report(exit_code, "receivers: {system.unquoted_line(message)}")
}

fn main() -> u8 {
  options = cli.read<Options>("receivers") catch e { return cli.report(e) }
  scenario = read_scenario(options.file) catch e {
    return match e {
      parse.Error(mistake) => complain(1, "{mistake}")
      io.Error(reason) => complain(2, "{reason}")
    }
  }

  (lazy, eager) =
    parallel.both_complete(() => kernel.run(scenario, :lazy), () => kernel.run(scenario, :eager))
  comparison = report.compare(lazy, eager)
  io.with_stdout(add => add(comparison)) catch e { return complain(3, "output was lost: {e}") }

  0
}
