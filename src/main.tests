// These tests run the real main on a simulated machine.
import csv
import server/scenarios { CommandResult, run_command, start_command, write_file }
import ./model
import ./samples { Layout, SampleMark, Survey }

const loop_observations = "from,to,difference,length\nA,B,1.000,1\nB,C,2.000,2\nC,A,-3.006,3\n"

fn with_tool(scene: fn()) {
  scenarios.run(
    main,
    autostart: false,
    files: [("loop.csv", loop_observations), ("fixed.csv", "mark,height\nA,100\n")],
    scene,
  )
}

test "a loop's misclosure is shared out by length" with scenarios {
  with_tool(() => {
    expect run_command("loop.csv fixed.csv") == CommandResult {
      stdout: """
        Summary
        marks                 3
        benchmarks            1
        other junctions       0
        observations          3
        degrees of freedom    1
        sigma of unit weight  2.45 mm, estimated from the residuals
        outliers              not tested, which takes --sigma or 2 degrees of freedom

        Blocks
        block  interior marks  observations  outliers
        all                 2             3         0

        Heights
        mark  height (m)  std error (mm)  role
        A      100.00000            0.00  benchmark
        B      101.00100            2.24  block all
        C      103.00300            3.00  block all

        Residuals
        line  from  to  observed (m)  residual (mm)  redundancy  standardized  test
           2  A     B        1.00000           1.00       0.167             -  unchecked
           3  B     C        2.00000           2.00       0.333             -  unchecked
           4  C     A       -3.00600           3.00       0.500             -  unchecked

        """,
      stderr: """
        block all: reducing
        block all: added to the junction system (1 of 1)
        junction system: solving for 0 of the heights
        block all: heights recovered

        """,
    }
  })
}

test "--sigma scales the errors, and the loop is tested against it" with scenarios {
  with_tool(() => {
    strict = run_command("loop.csv fixed.csv --sigma 0.5")
    expect strict.exit_code == 0
    expect strict.stdout.contains("0.50 mm, as given (the residuals say 2.45 mm)\n")
    expect strict.stdout.contains("3 standardized beyond 3.29, the worst on line 2\n")
    expect strict.stdout.contains("C      103.00300            0.61  block all\n")
    expect strict.stdout.contains("3.00       0.500          4.90  OUTLIER\n")

    lenient = run_command("loop.csv fixed.csv --sigma 1").stdout
    expect lenient.contains("0 standardized beyond 3.29\n") and lenient.contains("2.45  ok\n")
    expect run_command("loop.csv fixed.csv --sigma 0").exit_code == 2
  })
}

test "the worst outlier is one that's flagged, though another rounds to the same" with scenarios {
  with_tool(() => {
    write_file("close.csv", "from,to,difference,length\nA,B,0.003288,1\nA,B,0.003292,1\n")
    write_file("fixed.csv", "mark,height\nA,100\nB,100\n")
    report = run_command("close.csv fixed.csv --sigma 1").stdout
    expect report.contains("1 standardized beyond 3.29, the worst on line 3\n")
  })
}

test "the summary says when sigma is assumed, and names an unused benchmark" with scenarios {
  with_tool(() => {
    write_file("spur.csv", "from,to,difference,weight\nA,B,1,4\n")
    write_file("fixed.csv", "mark,height\nA,100\nb,101\n")
    report = run_command("spur.csv fixed.csv").stdout
    expect report.contains("1.00 mm, assumed, since no observation is redundant\n")
    expect report.contains("listed but not observed  b\n")
  })
}

test "a mistake in a file is refused with its line" with scenarios {
  with_tool(() => {
    write_file("bad.csv", "from,to,difference,length\nA,B,1,1\nB,C,one,1\n")
    expect run_command("bad.csv fixed.csv")
      == CommandResult { exit_code: 1, stderr: "helmert: bad.csv:3: difference isn't a number\n" }
  })
}

test "a missing file or operand exits with 2" with scenarios {
  with_tool(() => {
    expect run_command("x fixed.csv")
      == CommandResult { exit_code: 2, stderr: "helmert: x: no such file or folder\n" }
    expect run_command("loop.csv").exit_code == 2
  })
}

test "a report that can't be written exits with 3" with scenarios {
  with_tool(() => {
    process = start_command("loop.csv fixed.csv")
    process.close_output()
    expect process.wait_for_exit(1m) == 3
  })
}

test "a network with unreached parts is refused, and their marks are named" with scenarios {
  with_tool(() => {
    write_file("apart.csv", loop_observations + "P,Q,1,1\nX,Y,1,1\nR,Q,1,1\n")
    expect run_command("apart.csv fixed.csv") == CommandResult {
      exit_code: 1,
      stderr: "helmert: no benchmark reaches these marks: P, Q, R\n"
        + "helmert: no benchmark reaches these marks: X, Y\n",
    }
  })
}

test "a name with a comma isn't mistaken for two marks in a refusal" with scenarios {
  with_tool(() => {
    write_file("apart.csv", loop_observations + "\"B, C\",R,1,1\n")
    expect run_command("apart.csv fixed.csv") == CommandResult {
      exit_code: 1,
      stderr: "helmert: no benchmark reaches these marks: \"B, C\", R\n",
    }
  })
}

test "a refusal names all of a large part" with scenarios {
  with_tool(() => {
    rows = List.filled_by(999, i => "P{i},P{i + 1},1,1\n").join("")
    names = List.filled_by(1000, i => "P{i}").join(", ")
    write_file("apart.csv", loop_observations + rows)
    expect run_command("apart.csv fixed.csv") == CommandResult {
      exit_code: 1,
      stderr: "helmert: no benchmark reaches these marks: {names}\n",
    }
  })
}

// The marks of each part, all in the order of their first mention, by a walk from each mark.
fn walked_parts(pairs: [(SampleMark, SampleMark)]) -> List<List<SampleMark>> {
  var mentioned = List<SampleMark>(), parts = List<List<SampleMark>>()
  for (a, b) in pairs {
    mentioned.push_unique(a)
    mentioned.push_unique(b)
  }

  for start in mentioned {
    var walked = Set.of([start])
    for _ in mentioned {
      for (a, b) in pairs {
        if walked.has(a) or walked.has(b) { walked.extend([a, b]) }
      }
    }

    parts.push_unique(mentioned.filter(mark => walked.has(mark)))
  }

  parts
}

// With few observations, a network is usually in several parts.
type FewPairs = List<(SampleMark, SampleMark)> where it.size <= 7
type FewMarks = List<SampleMark> where it.size <= 2

test "any refusal has a line for each part that a walk finds no benchmark in" (
  lines: FewPairs,
  benchmarks: FewMarks,
) with scenarios {
  pairs = (lines + [(0, 1)]).filter(((a, b)) => a != b)
  expected = walked_parts(pairs)
    .filter(marks => not marks.any(mark => benchmarks.has(mark)))
    .map(marks => {
      "helmert: no benchmark reaches these marks: {marks.map(mark => "M{mark}").join(", ")}\n"
    })

  with_tool(() => {
    write_file(
      "lines.csv",
      "from,to,difference,length\n" + pairs.map(((a, b)) => "M{a},M{b},1,1\n").join(""),
    )
    write_file(
      "fixed.csv",
      "mark,height\n" + Set.of(benchmarks).map(mark => "M{mark},5\n").join(""),
    )
    outcome = run_command("lines.csv fixed.csv")
    if expected.is_empty() {
      expect outcome.exit_code == 0
    } else {
      expect outcome == CommandResult { exit_code: 1, stderr: expected.join("") }
    }
  })
}

type Piece = letter | comma | quote | space
type Pieces = List<Piece> where it.size <= 4

table piece_text(piece: Piece) -> Str {
  :letter => "x"
  :comma  => ","
  :quote  => "\""
  :space  => " "
}

fn csv_text(header: Str, names: [Text], rest: Str) -> Text {
  "{header}\n" + names.map(name => "\"{name.replace("\"", "\"\"")}\",{rest}\n").join("")
}

// Reads the rest of the line after `label` as a row of CSV.
fn names_after(printed: Str, label: Str) -> List<Text> {
  (_, some(rest)) = printed.cut_text(label) else panic("the label is printed")
  line = csv.repair(rest.cut('\n').0, ',', csv.Leniency { trim_around_quotes: true })
  csv.rows(line, ',')[0].map(name => "{name.trim()}")
}

test "every list of names that's printed reads back as those names" (spellings: [Pieces; 3])
    with scenarios {
  spelled = spellings.map(pieces => "{pieces.map(piece => piece_text(piece)).join("").trim()}")
  names = Set.of(spelled.filter(name => not name.is_empty()) + ["last"]).keys()
  with_tool(() => {
    write_file("hub.csv", csv_text("from,to,difference,length", names, "Hub,1,1"))
    unreached = run_command("hub.csv fixed.csv").stderr
    expect names_after(unreached, "these marks: ") == [names[0], "Hub"] + names[1..]

    write_file("spurs.csv", csv_text("from,to,difference,length", names, "A,1,1"))
    write_file("blocks.csv", "mark,block\n")
    unlisted = run_command("spurs.csv fixed.csv --blocks blocks.csv").stderr
    expect names_after(unlisted, "aren't listed: ") == names

    write_file("spare.csv", csv_text("mark,height", names + ["A"], "100"))
    expect names_after(run_command("loop.csv spare.csv").stdout, "not observed  ") == names
  })
}

const town_observations: Str = embed "../examples/observations.csv"
const town_benchmarks: Str = embed "../examples/benchmarks.csv"
const town_blocks: Str = embed "../examples/blocks.csv"
const town_coordinates: Str = embed "../examples/coordinates.csv"

fn write_town() {
  write_file("town.csv", town_observations)
  write_file("fixed.csv", town_benchmarks)
  write_file("blocks.csv", town_blocks)
  write_file("xy.csv", town_coordinates)
}

// The lines of one of the report's sections, each with its words one space apart.
fn section(report: Str, title: Str) -> List<Text> {
  (_, some(rest)) = report.cut_text("{title}\n") else panic("the report has that section")
  rest.cut_text("\n\n").0.lines().map(line => line.words().list().join(" "))
}

// All of a report that the division mustn't change.
fn results(report: Str) -> List<Text> {
  heights = section(report, "Heights").map(line => line.words().list().first_items(3).join(" "))
  heights + section(report, "Residuals")
}

test "the surveyor's blocks give the undivided results, and each one's progress" with scenarios {
  with_tool(() => {
    write_town()
    divided = run_command("town.csv fixed.csv --blocks blocks.csv")
    expect divided.exit_code == 0
    expect results(divided.stdout) == results(run_command("town.csv fixed.csv").stdout)
    expect section(divided.stdout, "Blocks")[1..] == ["west 3 7 0", "east 2 6 1"]
    expect section(divided.stdout, "Heights").count(line => line.ends_with(" junction")) == 2

    (reducing, some(recovering)) = divided.stderr.cut_text("junction system: solving")
      else panic("the junction system is solved")
    for block in ["west", "east"] {
      expect reducing.contains("block {block}: reducing\n")
      expect reducing.contains("block {block}: added to the junction system")
      expect recovering.contains("block {block}: heights recovered\n")
    }
  })
}

test "a division has to list every mark but the benchmarks, and may list more" with scenarios {
  with_tool(() => {
    write_file("blocks.csv", "mark,block\nb,x\n")
    expect run_command("loop.csv fixed.csv --blocks blocks.csv") == CommandResult {
      exit_code: 1,
      stderr: "helmert: blocks.csv: these marks aren't listed: B, C\n",
    }

    // Every mark is a junction here, so there's no block at all.
    write_file("blocks.csv", "mark,block\nB,\nC,\nZ,x\n")
    report = run_command("loop.csv fixed.csv --blocks blocks.csv").stdout
    expect results(report) == results(run_command("loop.csv fixed.csv").stdout)
    expect section(report, "Blocks").size == 1
    expect section(report, "Summary").has("listed but not observed Z")
  })
}

test "a grid of any size gives the undivided results" with scenarios {
  (option, blocks) = each(("", 1), ("--cells 2", 4), ("--cells 9223372036854775807", 7))
  with_tool(() => {
    write_town()
    report = run_command("town.csv fixed.csv --grid xy.csv {option}").stdout
    expect results(report) == results(run_command("town.csv fixed.csv").stdout)
    expect section(report, "Blocks").size == 1 + blocks
  })
}

test "a grid needs each mark's place, and options that make sense" with scenarios {
  with_tool(() => {
    write_file("xy.csv", "mark,x,y\nB,0,0\n")
    expect run_command("loop.csv fixed.csv --grid xy.csv")
      == CommandResult { exit_code: 1, stderr: "helmert: xy.csv: these marks aren't listed: C\n" }
    for options in ["--cells 2", "--grid xy.csv --cells 0", "--grid xy.csv --blocks xy.csv"] {
      expect run_command("loop.csv fixed.csv {options}").exit_code == 2
    }
  })
}

fn write_survey(network: Network, proposal: Proposal) {
  var lines = "from,to,difference,weight\n", fixed = "mark,height\n", blocks = "mark,block\n"
  for each in network.observations {
    lines.add("M{each.from},M{each.to},{each.difference},{each.weight}\n")
  }

  for at, mark in network.marks {
    if mark.fixed_height is some(height) { fixed.add("M{at},{height}\n") }
    blocks.add(if proposal.homes[at] is :block(block) { "M{at},B{block}\n" } else { "M{at},\n" })
  }

  write_file("lines.csv", lines)
  write_file("fixed.csv", fixed)
  write_file("blocks.csv", blocks)
}

// Whether `printed` is `value`, rounded to the places that it has.
fn is_printed(printed: Str, value: F64) -> Bool {
  places = (printed.cut('.').1 else "").size
  printed.to_float() is some(number) and (number - value).abs() <= 0.5001 / 10.0.powi(places)
}

test "any report has each mark's and each observation's own undivided results" (
  survey: Survey,
  layout: Layout,
) with scenarios {
  network = survey.network()
  expected = model.undivided(network)
  with_tool(() => {
    write_survey(network, layout.proposal())
    report = run_command("lines.csv fixed.csv --blocks blocks.csv --sigma 2").stdout

    heights = section(report, "Heights")[1..].map(line => line.words().list().map(word => "{word}"))
    expect heights.size == network.marks.size
    for at, mark in network.marks {
      row = heights.first_where(each => each[0] == mark.name) else panic("each mark is reported")
      expect is_printed(row[1], expected.heights[at])
      expect is_printed(row[2], 2.0 * expected.inverse[at][at].sqrt())
      if mark.fixed_height is some(given) {
        expect row[1].to_float() == given and row[2] == "0.00" and row[3] == "benchmark"
      }
    }

    residuals = section(report, "Residuals")[1..]
    expect residuals.size == network.observations.size
    for at, each in network.observations {
      row = residuals[at].words().list()
      adjusted = expected.heights[each.to] - expected.heights[each.from]
      expect row[0] == "{at + 2}" and row[1] == "M{each.from}" and row[2] == "M{each.to}"
      expect is_printed(row[4], 1000.0 * (adjusted - each.difference))
      expect is_printed(row[5], 1.0 - each.weight * expected.cofactor(each.from, each.to))
    }
  })
}
