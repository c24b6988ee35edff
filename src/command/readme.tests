// Keeps README.md's first run true. The examples in its warnings are tested with their subjects.
import server/scenarios { write_file }
import ../main { with_tool }
import ./inputs { town_benchmarks, town_blocks, town_observations }
import ./outputs { report_of, section }

const readme: Str = embed "../../README.md"

const arguments =
  "examples/observations.csv examples/benchmarks.csv --blocks examples/blocks.csv --sigma 1"

fn write_examples() {
  write_file("examples/observations.csv", town_observations)
  write_file("examples/benchmarks.csv", town_benchmarks)
  write_file("examples/blocks.csv", town_blocks)
}

test "the first run prints the report that's shown" with scenarios {
  with_tool(() => {
    write_examples()
    indented =
      report_of(arguments).lines().map(line => if line == "" { "\n" } else { "    {line}\n" })
    expect readme.contains("    out/helmert {arguments}\n")
    expect readme.contains("\n\n{indented.join("")}\n")
  })
}

test "either way of rejecting the first run's blunder leaves no outlier" with scenarios {
  with_tool(() => {
    write_examples()
    summary = section(report_of("{arguments} {each("--reject 0", "--reject-lines 13")}"), "Summary")
    expect summary.has("outliers 0 standardized beyond 3.29") and summary.has("rejected 1")
  })
}
