// The command: it reads the files, has the network adjusted, and prints the report.
import cli
import io
import system
import ./adjustment
import ./division
import ./input { InvalidInput }
import ./reach

// Adjusts a leveling network by Helmert blocking.
data Options {
  observations: cli.File,  // CSV of from, to, difference (m), and length (km) or weight
  benchmarks: cli.File,    // CSV of mark and height (m)
}

Options is cli.Cli { observations as "OBSERVATIONS", benchmarks as "BENCHMARKS" }

table Cause   | exit_code: u8 {
  refused     | 1
  unreadable  | 2
  output_lost | 3
}

data Failure { cause: Cause, messages: List<Text> }

fn read_file<T: Owned>(file: cli.File, parse: fn(Str) -> T fails InvalidInput) -> T {
  text = io.read_text(file.path()) catch e {
    fail Failure { cause: :unreadable, messages: [e.unquoted()] }
  }

  parse(text) catch e {
    fail Failure { cause: :refused, messages: ["{file.text()}:{e.line}: {e.message}"] }
  }
}

fn run(options: Options) {
  benchmarks = read_file(options.benchmarks, input.read_benchmarks)
  network = read_file(options.observations, text => input.read_network(text, benchmarks))
  reach.check(network) catch e {
    messages = e.parts.map(names => "no benchmark reaches these marks: {names.join(", ")}")
    fail Failure { cause: :refused, messages }
  }

  adjusted = adjustment.adjust(network, division.divide(network, division.one_block(network)))
  var text = ""
  for at, mark in network.marks {
    text.add("{mark.name} {adjusted.heights[at].value.to_fixed(5)}\n")
  }

  io.write_stdout(text) catch e {
    fail Failure { cause: :output_lost, messages: ["the report is incomplete: {e.unquoted()}"] }
  }
}

fn main() -> u8 {
  options = cli.read<Options>("helmert") catch e { return cli.report(e) }
  run(options) catch failure {
    for message in failure.messages { Log.line("helmert: {system.unquoted_line(message)}") }
    return failure.cause.exit_code
  }

  0
}
