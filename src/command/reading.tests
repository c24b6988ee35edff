// Reading the files: every row counts, or the file is refused at the line of its mistake.
import server/scenarios { CommandResult, run_command, write_file }
import ../main { with_tool }
import ./inputs {
  mended_town_observations, town_benchmarks, town_blocks, town_coordinates, town_observations,
  write_town,
}
import ./outputs { cells, report_of, rows_of, saved_report }

test "columns may be in any order and case, and each row has a length or a weight" with scenarios {
  with_tool(() => {
    write_file(
      "lines.csv",
      """
        Weight,TO, From ,crew,Difference,length
        4,B,A,north,1.2004,
        ,C, B ,north,0.8011,2
        0.8,A,C,south,-1.9987,
        ,,,,,

        """,
    )
    write_file("fixed.csv", "Height,Mark\n50.000,A\n")
    report = report_of("lines.csv fixed.csv")
    expect rows_of(report, "Residuals").map(row => cells(row)[..4].join(" "))
      == ["2 A B 1.20040", "3 B C 0.80110", "4 C A -1.99870"]
    expect report == saved_report("columns_in_any_order")
  })
}

test "a row that begins with # isn't a comment" with scenarios {
  with_tool(() => {
    write_file(
      "lines.csv",
      """
        from,to,difference,length
        A,B,1.0003,1
        B,C,2.0004,2
        #B,C,2.0504,2
        A,C,3.0001,3
        A,Z,5.0008,4

        """,
    )
    write_file("fixed.csv", "mark,height\nA,100\nZ,105\n")
    report = report_of("lines.csv fixed.csv --sigma 1")
    expect rows_of(report, "Heights").has("#B 100.95000 1.87 block all")
    expect report == saved_report("hash_row")
  })
}

test "rows that are pasted twice count as new leveling" with scenarios {
  with_tool(() => {
    write_town()
    (copies, error) = each((1, "0.98"), (2, "0.69"))
    (header, some(lines)) = mended_town_observations.cut('\n') else panic("there's a header")
    write_file("town.csv", "{header}\n{lines.repeat(copies)}")
    report = report_of("town.csv fixed.csv --sigma 1")
    expect rows_of(report, "Heights").has("Mill 9.23057 {error} block all")
  })
}

test "a file that isn't UTF-8 can't be read" with scenarios {
  with_tool(() => {
    // This is Mühle in Windows-1252.
    write_file("fixed.csv", concat(["mark,height\nM", [0xfc], "hle,100\n"]))
    expect run_command("loop.csv fixed.csv")
      == CommandResult { exit_code: 2, stderr: "helmert: fixed.csv: it isn't UTF-8 text\n" }
  })
}

test "a mistake in a file is refused with its line" with scenarios {
  with_tool(() => {
    write_file("bad.csv", "from,to,difference,length\nA,B,1,1\nB,C,one,1\n")
    expect run_command("bad.csv fixed.csv")
      == CommandResult { exit_code: 1, stderr: "helmert: bad.csv:3: difference isn't a number\n" }

    write_town()
    write_file("town.csv", town_observations.replace("3.7470,1.1", "3.7470,0"))
    expect run_command("town.csv fixed.csv") == CommandResult {
      exit_code: 1,
      stderr: "helmert: town.csv:7: length has to be positive, and at least 1e-12\n",
    }
  })
}

// The town's observations with a column of notes, which are blank unless `notes` has that line.
fn noted_town(notes: [(Int, Str)], line_end: Str) -> Text {
  var text = ""
  for at, row in town_observations.lines() {
    note = if at == 0 { "note" } else { notes.first_where(each => each.0 == at + 1)?.1 else "" }
    text.add("{row},{note}{line_end}")
  }

  text
}

fn line_break_refusal(file: Str, line: Int) -> CommandResult {
  CommandResult {
    exit_code: 1,
    stderr: "helmert: {file}:{line}: a cell has a line break in it, "
      + "and a ditto mark (\") may be the cause\n",
  }
}

test "ditto marks in the observations are refused" with scenarios {
  with_tool(() => {
    write_town()
    write_file("town.csv", noted_town([(11, "windy"), (12, "\""), (13, "\"")], "\n"))
    expect run_command("town.csv fixed.csv --sigma 1") == line_break_refusal("town.csv", 12)
  })
}

test "ditto marks in the benchmarks are refused" with scenarios {
  with_tool(() => {
    write_town()
    write_file("fixed.csv", "mark,height,note\nHarbor,3.4120,\"\nSummit,61.8750,\"\n")
    expect run_command("town.csv fixed.csv --sigma 1") == line_break_refusal("fixed.csv", 2)
  })
}

test "quoted notes on one line change nothing, even a spreadsheet's ditto marks" with scenarios {
  with_tool(() => {
    write_town()
    ditto = "\"\"\"\""
    write_file(
      "noted.csv",
      noted_town([(11, "\"windy, and wet\""), (12, ditto), (13, ditto)], "\r\n"),
    )
    expect report_of("noted.csv fixed.csv --sigma 1") == report_of("town.csv fixed.csv --sigma 1")
  })
}

// A note that spills over leaves a quote open at the end of its line.
table Note     | typed: Str      | spills_over: Bool {
  blank        | ""              | false
  word         | "windy"         | false
  quoted       | "\"wet, cold\"" | false
  quoted_ditto | "\"\"\"\""      | false
  ditto        | "\""            | true
  spaced_ditto | "\" "           | true
  two_lines    | "\"wet\nrod\""  | true
  old_mac      | "\"wet\rrod\""  | true
}

table TownFile | path: Str    | contents: Str     | options: Str {
  observations | "town.csv"   | town_observations | "--reject 0"
  benchmarks   | "fixed.csv"  | town_benchmarks   | ""
  blocks       | "blocks.csv" | town_blocks       | "--blocks blocks.csv"
  coordinates  | "xy.csv"     | town_coordinates  | "--grid xy.csv --cells 2"
}

// Each note has the position of its row, which wraps around. The header is a row too.
type FewNotes = List<(u8, Note)> where it.size <= 3

test "whatever its notes, a file is read in full, or is refused where a note spills over" (
  file: TownFile,
  notes: FewNotes,
  is_note_first: Bool,
  has_cr: Bool,
) with scenarios {
  // The last row has nothing but its note, which has to be blank or spill over.
  filled = file.contents.lines()
  rows = filled.map(row => "{row}") + [",".repeat(filled[0].count(","))]
  var placed = List.filled(rows.size, Note.blank), text = ""
  for (at, note) in notes { placed[at % (filled.size + Int(note.spills_over))] = note }
  for at, row in rows {
    text.add(if is_note_first { "{placed[at].typed},{row}" } else { "{row},{placed[at].typed}" })
    text.add(if has_cr { "\r\n" } else { "\n" })
  }

  with_tool(() => {
    write_town()
    command = "town.csv fixed.csv {file.options}"
    plain = report_of(command)
    write_file(file.path, text)
    outcome = run_command(command)
    if placed.find_where(note => note.spills_over) is some(at) {
      expect outcome.exit_code == 1 and outcome.stdout == ""
      expect outcome.stderr.starts_with("helmert: {file.path}:{at + 1}: ")
    } else {
      expect outcome.exit_code == 0 and outcome.stdout == plain
    }
  })
}

type TypedRow = empty | commas | good(Note) | blunder(Note)
type FewRows = List<TypedRow> where it.size <= 6

test "any report has each line that isn't empty exactly once, as kept or as rejected" (
  rows: FewRows,
) with scenarios {
  typed: List<Text> = rows.map(row => match row {
    :empty => ""
    :commas => ",,,,"
    :good(note) => "A,B,1,1,{note.typed}"
    :blunder(note) => "A,B,2,1,{note.typed}"
  })

  text = "from,to,difference,length,note\nA,B,1,1,\n" + typed.join("\n")
  var expected = List<Int>()
  for at, line in text.lines() {
    if at > 0 and not line.trim_chars(",").is_empty() { expected.push(at + 1) }
  }

  with_tool(() => {
    write_file("lines.csv", text)
    outcome = run_command("lines.csv fixed.csv --sigma 1 --reject 0")
    if outcome.exit_code == 1 and outcome.stdout == "" { return }
    reported = rows_of(outcome.stdout, "Residuals") + rows_of(outcome.stdout, "Rejected")
    lines = reported.map(row => row.cut(' ').0.to_int() else panic("a row begins with its line"))
    expect lines.sorted() == expected
  })
}
