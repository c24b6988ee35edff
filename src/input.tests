import random

test "a network is read with lengths or weights, as a spreadsheet writes it" {
  benchmarks = read_benchmarks("mark,height\nB,10.5\nunused,3\n")
  network = read_network(
    "\u{feff}Note, From ,TO,difference,length,weight\r\n"
      + "x, A ,B,1.25,4,\r\n,,,,,\r\n\r\n,B,\"C, east\",-2,,3\r\n",
    benchmarks,
  )

  expect network.marks
    == [Mark { name: "A" }, Mark { name: "B", fixed_height: 10.5 }, Mark { name: "C, east" }]
  expect network.observations == [
    Observation { from: 0, to: 1, difference: 1.25, weight: 0.25, line: 2 },
    Observation { from: 1, to: 2, difference: -2.0, weight: 3.0, line: 5 },
  ]
}

test "a no-break or a wide space around a name doesn't make it another mark" {
  space = each("\u{a0}", "\u{202f}", "\u{3000}")
  network = read_network(
    "from,to,difference,length\nA,B,1,1\nB{space},{space}A,-1.5,1\n",
    read_benchmarks("mark,height\nA{space},100\n"),
  )

  expect network.marks == [Mark { name: "A", fixed_height: 100.0 }, Mark { name: "B" }]
  expect benchmarks_outcome("{space}mark,height{space}\nA,{space}100\n") == "accepted"
}

fn outcome(read: fn() fails InvalidInput) -> Text {
  read() catch e { return "{e.line}: {e.message}" }
  "accepted"
}

fn observation_outcome(row: Str) -> Text {
  outcome(() => {
    _ = read_network("from,to,difference,length,weight\n{row}\n", Map())
  })
}

test observation_outcome {
  "A,B,-1e12,1e-12," => "accepted"
  "A,B,0,,1e12"      => "accepted"
  ""                 => "1: there are no observations"
  "A,A,1,1,"         => "2: from and to are the same mark"
  "A, ,1,1,"         => "2: to is blank"
  "A,B,nan,1,"       => "2: difference isn't a number"
  "A,B,-2e12,1,"     => "2: difference is beyond 1e12"
  "A,B,1,,"          => "2: give a length or a weight, and not both"
  "A,B,1,1,1"        => "2: give a length or a weight, and not both"
  "A,B,1,0,"         => "2: length has to be positive, and at least 1e-12"
  "A,B,1,,-1"        => "2: weight has to be positive, and at least 1e-12"
  "A,\"B,1,1,"       => "2: a quote isn't closed"
}

fn benchmarks_outcome(text: Str) -> Text {
  outcome(() => { _ = read_benchmarks(text) })
}

test benchmarks_outcome {
  ""                        => "1: the header has no column called mark"
  "mark,level\nA,1"         => "1: the header has no column called height"
  "mark,height\nA,"         => "2: height isn't a number"
  "mark,height\nA,1\n A ,2" => "3: A is listed twice"
}

test "a line break is refused in any cell, at the line where its row begins" {
  (text, line) = each(
    ("mark,height,\"\nA,1,\"\n", 1),
    ("mark,height\n\n\"A\nB\",1\n", 3),
    ("mark,height\nA,\"1\r\n\"\n", 2),
    ("mark,height\nA,\"1\r\"\n", 2),
    // These rows are also empty, too long, or end at another cell's opening quote.
    ("mark,height\nA,1\n\"\n\",\n", 3),
    ("mark,height\nA,1,\"\nB,2,\"\n", 2),
    ("mark,height,note\nA,1,\"\nB,2,\nC,3,\"brass\"\n", 2),
  )

  expect benchmarks_outcome(text)
    == "{line}: a cell has a line break in it, and a ditto mark (\") may be the cause"
}

test "columns that aren't used may share a name, and those that are may not" {
  expect benchmarks_outcome("mark,note,height,Note\nA,brass,1,1987\n") == "accepted"
  expect benchmarks_outcome("mark,height, , \nA,1,,\n") == "accepted"
  expect benchmarks_outcome("mark,height,Height\nA,1,2\n") == "1: two columns have the same name"
  expect outcome(() => {
    _ = read_network("from,to,difference,length,length\nA,B,1,2,3\n", Map())
  }) == "1: two columns have the same name"
}

test "the header may come after empty rows, and a mistake in it has its own line" {
  expect benchmarks_outcome(",\nmark,height\nA,1\n") == "accepted"
  expect benchmarks_outcome("\n\nmark,level\nA,1\n") == "3: the header has no column called height"
}

table Spare | heading: Str {
  note      | "note"
  capital   | " Note"
  unnamed   | ""
  spaces    | " "
  similar   | "heights"
}

type EmptyRow = no_cells | empty_cells

// All that a sheet can have besides its data: other columns, and empty rows above each real one.
data Sheet { seed: u64, spares: List<Spare>, gaps: [List<EmptyRow>; 3] }

// Returns the file with its columns shuffled, and the line that each of the rows is on.
fn Sheet.written(self, rows: [[Str; 2]; 3]) -> (Text, List<Int>) {
  var rng = random.new(@seed), order = List.filled_by(2 + @spares.size, column => column)
  rng.shuffle(edit order)
  var lines = List<Text>(), numbers = List<Int>()
  for at, row in rows {
    for gap in @gaps[at] {
      lines.push(if gap is :no_cells { "" } else { ",".repeat(order.size - 1) })
    }

    cells = row.map(each => "{each}")
      + @spares.map(spare => if at == 0 { "{spare.heading}" } else { "7" })
    lines.push(order.map(column => cells[column]).join(","))
    numbers.push(lines.size)
  }

  (lines.join("\n"), numbers)
}

test "however a sheet is laid out, it has the same data, and a mistake has its line" (
  sheet: Sheet,
) {
  (text, lines) = sheet.written([["mark", "height"], ["A", "1"], ["B", "2"]])
  expect read_benchmarks(text).map((mark, height) => "{mark} {height}") == ["A 1", "B 2"]
  expect benchmarks_outcome(sheet.written([["mark", "level"], ["A", "1"], ["B", "2"]]).0)
    == "{lines[0]}: the header has no column called height"
  expect benchmarks_outcome(sheet.written([["mark", "height"], ["A", "1"], ["A", "2"]]).0)
    == "{lines[2]}: A is listed twice"

  // A stray or a decimal comma would put the cells after it in the wrong columns.
  expect benchmarks_outcome(sheet.written([["mark", "height"], ["A", "1,5"], ["B", "2"]]).0)
    == "{lines[1]}: a row has a different number of cells than the header"
}
