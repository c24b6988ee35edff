// Helpers for the command's tests, which pick apart what it prints.
import server/scenarios { run_command }

const saved_reports = embed "reports/"

pub fn report_of(arguments: Str) -> Text {
  outcome = run_command(arguments)
  expect outcome.exit_code == 0
  outcome.stdout
}

// Returns a whole report from reports/. A test first expects the rows that it's about, and then
// this, which pins the rest.
pub fn saved_report(name: Str) -> Text {
  (_, bytes) = saved_reports.first_where(each => each.0 == "{name}.txt") else panic("it's saved")
  bytes.utf8() else panic("a report is text")
}

// The lines of one of the report's sections, each with its words one space apart.
pub fn section(report: Str, title: Str) -> List<Text> {
  (_, some(rest)) = report.cut_text("{title}\n") else panic("the report has that section")
  rest.cut_text("\n\n").0.lines().map(line => line.words().list().join(" "))
}

// The same for a table, less its header.
pub fn rows_of(report: Str, title: Str) -> List<Text> { section(report, title)[1..] }

pub fn cells(row: Str) -> List<Text> { row.words().map(word => "{word}") }

pub fn doubtful_marks(report: Str) -> List<Text> {
  rows_of(report, "Heights").filter(row => row.ends_with(" DOUBTFUL")).map(row => cells(row)[0])
}

// All of a report that the division mustn't change.
pub fn results(report: Str) -> List<Text> {
  heights = section(report, "Heights").map(line => line.words().list().first_items(3).join(" "))
  heights + section(report, "Residuals")
}

// Expects each adjustment to reduce and add just these blocks, once each, and then to solve the
// junction system and recover them.
pub fn expect_progress(log: Str, blocks: [Text], adjustments: Int = 1) {
  stages = log.split_text("junction system: solving").list()
  expect stages.size == adjustments + 1
  for at, stage in stages {
    for (step, is_due) in [
      (": heights recovered\n", at > 0),
      (": reducing\n", at < adjustments),
      (": added to the junction system", at < adjustments),
    ] {
      expect stage.count(step) == if is_due { blocks.size } else { 0 }
      if is_due {
        expect blocks.all(name => stage.contains("block {name}{step}"))
      }
    }
  }
}
