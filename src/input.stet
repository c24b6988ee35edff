// Reads the surveyor's CSV files. Columns are found by name, and any others are ignored.
import csv
import unicode
import ./block_file { Listing }
import ./grid { Point }
import ./network { Mark, Network, Observation }

// These are far beyond any survey, and keep products of weights and heights from overflowing. The
// messages in this module spell them out.
const max_magnitude = 1e12
const min_magnitude = 1e-12

// A number in an option has the same bounds as one in a file.
pub type Positive = F64 where min_magnitude <= it <= max_magnitude, "has to be from 1e-12 to 1e12"
pub type NonNegative = F64 where 0.0 <= it <= max_magnitude, "has to be from 0 to 1e12"

const line_breaks = ascii_set("\r\n")

pub data InvalidInput { line: Size, message: Text }

type Row { header: [Text], cells: [Text], line: Size }

// Reads the columns mark and height.
pub fn read_benchmarks(text: Str) -> Map<Text, F64> {
  read_by_mark(text, ["mark", "height"], row => number(row, "height"))
}

// Reads the columns mark and block. A mark may have several rows, and its block may be blank.
pub fn read_blocks(text: Str) -> List<Listing> {
  var listings = List<Listing>()
  each_row(text, ["mark", "block"], [], row => {
    block: Text? = if cell(row, "block").is_empty() { none } else { cell(row, "block") }
    listings.push(Listing { mark: mark_name(row, "mark"), block })
  })

  listings
}

// Reads the columns mark, x and y.
pub fn read_points(text: Str) -> Map<Text, Point> {
  read_by_mark(text, ["mark", "x", "y"], row => Point { x: number(row, "x"), y: number(row, "y") })
}

// Reads the columns from, to, difference, and length or weight. The network's marks are those that
// the observations name, in the order of their first mention.
pub fn read_network(text: Str, benchmarks: Map<Text, F64>) -> Network {
  // A name stands for one mark, which is a benchmark just if it's listed as one, at that height.
  claim if succeeds {
    every later in 0..result.marks.size {
      every earlier in 0..later { result.marks[earlier].name != result.marks[later].name }
    }
  }

  claim if succeeds {
    every mark in result.marks { identical(mark.fixed_height, benchmarks.get(mark.name)) }
  }

  var names = Map<Text, ()>(), observations = List<Observation>()
  each_row(text, ["from", "to", "difference"], ["length", "weight"], row => {
    from = names.position_or_insert(mark_name(row, "from"), ())
    to = names.position_or_insert(mark_name(row, "to"), ())
    if from == to { fail invalid(row, "from and to are the same mark") }
    difference = number(row, "difference")
    observations.push(Observation { from, to, difference, weight: weight(row), line: row.line })
  })

  if observations.is_empty() {
    fail InvalidInput { line: 1, message: "there are no observations" }
  }

  marks = names.keys().map(name => Mark { name, fixed_height: benchmarks.get(name) })
  Network { marks, observations }
}

// A leveled line's variance grows with its length, so one kilometer has a weight of 1.
fn weight(row: Row) -> F64 {
  has_length = not cell(row, "length").is_empty()
  has_weight = not cell(row, "weight").is_empty()
  if has_length == has_weight { fail invalid(row, "give a length or a weight, and not both") }
  if has_length { 1.0 / positive_number(row, "length") } else { positive_number(row, "weight") }
}

fn read_by_mark<T: Owned>(
  text: Str,
  columns: [Str],
  value_of: fn(Row) -> T fails InvalidInput,
) -> Map<Text, T> {
  var values = Map<Text, T>()
  each_row(text, columns, [], row => {
    name = mark_name(row, "mark")
    if values.has(name) { fail invalid(row, "{name} is listed twice") }
    values[name] = value_of(row)
  })

  values
}

// The header is the first row that isn't empty. It has to have each of the `required` columns.
fn each_row(text: Str, required: [Str], optional: [Str], handle: fn(Row) fails InvalidInput) {
  var reader = csv.reader(text, ',')
  header: List<Text> = if next_row(edit reader) {
    reader.row.map(name => unicode.trim(name).lower_ascii())
  } else {
    []
  }

  for column in required {
    if not header.any(name => name == column) {
      fail InvalidInput { line: reader.line, message: "the header has no column called {column}" }
    }
  }

  for column in required + optional {
    if header.count(name => name == column) > 1 { fail malformed(reader.line, :duplicate_column) }
  }

  while next_row(edit reader) {
    if reader.row.size != header.size { fail malformed(reader.line, :wrong_cell_count) }
    handle(Row { header, cells: reader.row, line: reader.line })
  }
}

// Skips empty rows, which a spreadsheet writes as lines of commas. Returns false at the end.
fn next_row(edit reader: csv.Reader) -> Bool {
  while read_row(edit reader) {
    if not reader.row.all(each => each.is_blank()) { return true }
  }

  false
}

// A row has to be on one line. CSV takes two ditto marks for the quotes around one cell, which
// would swallow the rows between them, and that can't be told from a note of several lines.
fn read_row(edit reader: csv.Reader) -> Bool {
  has_row = reader.next() catch e {
    // A mistake below the row's first line is only there because a quote was left open.
    fail if e.line > reader.line { line_break(reader.line) } else { malformed(e.line, e.kind) }
  }

  if has_row and reader.row.any(each => each.bytes.find_in(line_breaks) is not none) {
    fail line_break(reader.line)
  }

  has_row
}

fn line_break(line: Size) -> InvalidInput {
  InvalidInput {
    line,
    message: "a cell has a line break in it, and a ditto mark (\") may be the cause",
  }
}

fn malformed(line: Size, kind: csv.ErrorKind) -> InvalidInput {
  InvalidInput { line, message: "{kind.message()}" }
}

// A column that the file doesn't have reads as blank.
fn cell(row: Row, column: Str) -> Text {
  at = row.header.find_where(name => name == column) else return ""
  unicode.trim(row.cells[at])
}

fn mark_name(row: Row, column: Str) -> Text {
  name = cell(row, column)
  if name.is_empty() { fail invalid(row, "{column} is blank") }
  name
}

fn number(row: Row, column: Str) -> F64 {
  value = cell(row, column).to_float() else fail invalid(row, "{column} isn't a number")
  if value.abs() > max_magnitude { fail invalid(row, "{column} is beyond 1e12") }
  value
}

fn positive_number(row: Row, column: Str) -> F64 {
  value = number(row, column)
  if value < min_magnitude {
    fail invalid(row, "{column} has to be positive, and at least 1e-12")
  }

  value
}

fn invalid(row: Row, message: Str) -> InvalidInput { InvalidInput { line: row.line, message } }
