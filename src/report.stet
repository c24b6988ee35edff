// The report that the surveyor reads.
import unicode { format_table }
import ./ranking
import ./fit { Fit }
import ./network { Observation }
import ./rejection { Rejection, Rejections }

pub data Report {
  fit: Fit,                 // This is of the kept observations.
  rejections: Rejections?,  // It's none unless rejecting was asked for.
  unobserved: List<Text>,   // Marks that the other files list, and no observation names.
}

pub fn Report.text(self) -> Text {
  var sections: List<Text> = ["Summary\n{@summary()}", "Blocks\n{@blocks()}"]
  if @rejections is some(rejections) { sections.push("Rejected\n{@rejected(rejections)}") }
  sections.push("Heights\n{@heights()}")
  sections.push("Residuals\n{@residuals()}")
  sections.join("\n")
}

fn Report.summary(self) -> Text {
  benchmarks = @fit.network.marks.count(mark => mark.is_benchmark())
  var rows: List<List<Text>> = [
    ["marks", "{@fit.network.marks.size}"],
    ["benchmarks", "{benchmarks}"],
    ["other junctions", "{@fit.division.marks.junctions.size - benchmarks}"],
    ["observations", "{@fit.network.observations.size}"],
    ["degrees of freedom", "{@fit.assessment.degrees_of_freedom}"],
    ["sigma of unit weight", @sigma()],
    ["outliers", @outliers()],
  ]

  if @rejections is some(rejections) {
    stopped = if rejections.has_more { ", stopped with more to reject" } else { "" }
    rows.push(["rejected", "{rejections.in_order.size}{stopped}"])
    rows.push(["doubtful marks", "{rejections.is_doubtful.count(flag => flag)}"])
  }

  if not @unobserved.is_empty() {
    rows.push(["listed but not observed", name_list(@unobserved)])
  }

  format_table(rows, [])
}

fn Report.sigma(self) -> Text {
  used = "{millimeters(@fit.assessment.sigma)} mm"
  match (@fit.assessment.sigma_source, @fit.assessment.estimated_sigma) {
    (:given, some(estimate)) => "{used}, as given (the residuals say {millimeters(estimate)} mm)"
    (:given, none) => "{used}, as given"
    (:estimated, _) => "{used}, estimated from the residuals"
    (:assumed, _) => "{used}, assumed, since no observation is redundant"
  }
}

// A blunder also enlarges the residuals around it, so this says which one to look at first.
fn Report.outliers(self) -> Text {
  limit = @fit.assessment.outlier_limit
    else return "not tested, which takes --sigma or 2 degrees of freedom"
  count = @fit.assessment.residuals.count(each => each.verdict is :outlier)
  found = "{count} standardized beyond {fixed(limit, 2)}"
  worst = ranking.worst_outlier(@fit.assessment) else return found
  "{found}, the worst on line {@fit.network.observations[worst.position].line}"
}

fn Report.blocks(self) -> Text {
  var rows: List<List<Text>> = [["block", "interior marks", "observations", "outliers"]]
  for block, name in @fit.division.block_names {
    observations = @fit.division.observations.by_block[block]
    rows.push([
      name,
      "{@fit.division.marks.by_block[block].size}",
      "{observations.size}",
      "{observations.count(index => @fit.assessment.residuals[index].verdict is :outlier)}",
    ])
  }

  format_table(rows, [:left, :right, :right, :right])
}

fn Report.rejected(self, rejections: Rejections) -> Text {
  var rows: List<List<Text>> = [observation_columns + ["standardized", "suspects"]]
  for at, Rejection { observation, reason } in rejections.in_order {
    cells = @observation_cells(observation, rejections.residuals[at])
    standardized: Text = match reason {
      :listed => "listed"
      :outlier(value) => fixed(value, 2)
    }

    rows.push(cells + [standardized, line_ranges(rejections.suspects[at])])
  }

  format_table(rows, [:right, :left, :left, :right, :right, :right, :left])
}

fn Report.heights(self) -> Text {
  var header: List<Text> = ["mark", "height (m)", "std error (mm)", "role"]
  if @rejections is not none { header.push("doubt") }
  var rows: List<List<Text>> = [header]
  for at, mark in @fit.network.marks {
    role: Text = match @fit.division.homes[at] {
      :block(block) => "block {@fit.division.block_names[block]}"
      :junctions => if mark.is_benchmark() { "benchmark" } else { "junction" }
    }

    height = fixed(@fit.adjustment.heights[at].value, 5)
    var row: List<Text> = [
      mark.name,
      height,
      millimeters(@fit.assessment.standard_errors[at]),
      role,
    ]
    if @rejections is some(rejections) {
      row.push(if rejections.is_doubtful[at] { "DOUBTFUL" } else { "-" })
    }

    rows.push(row)
  }

  format_table(rows, [:left, :right, :right, :left, :left])
}

fn Report.residuals(self) -> Text {
  var rows: List<List<Text>> = [observation_columns + ["redundancy", "standardized", "test"]]
  for at, observation in @fit.network.observations {
    residual = @fit.assessment.residuals[at]
    rows.push(
      @observation_cells(observation, residual.value) + [
        fixed(residual.redundancy, 3),
        if residual.standardized is some(standardized) { fixed(standardized, 2) } else { "-" },
        match residual.verdict {
          :passed => "ok"
          :outlier => "OUTLIER"
          :unchecked => "unchecked"
        },
      ]
    )
  }

  format_table(rows, [:right, :left, :left, :right, :right, :right, :right, :left])
}

const observation_columns: List<Text> = ["line", "from", "to", "observed (m)", "residual (mm)"]

fn Report.observation_cells(self, observation: Observation, residual: F64) -> List<Text> {
  [
    "{observation.line}",
    @fit.network.marks[observation.from].name,
    @fit.network.marks[observation.to].name,
    fixed(observation.difference, 5),
    millimeters(residual),
  ]
}

// `lines` have to be ascending.
fn line_ranges(lines: [Size]) -> Text {
  var ranges = List<(Size, Size)>()
  for line in lines {
    if edit ranges.last() is some(range) and range.1 + 1 == line {
      range.1 = line
    } else {
      ranges.push((line, line))
    }
  }

  if ranges.is_empty() { return "-" }
  ranges.map(((first, last)) => if first == last { "{first}" } else { "{first}-{last}" }).join(", ")
}

test line_ranges {
  []              => "-"
  [3]             => "3"
  [5, 6, 7, 9]    => "5-7, 9"
  [2, 4, 5, 7, 8] => "2, 4-5, 7-8"
}

// A name is quoted where a CSV file would need it, so that it can't pass for several.
pub fn name_list(names: [Text]) -> Text {
  quoted: List<Text> = names.map(name => {
    if name.has(',') or name.has('"') { "\"{name.replace("\"", "\"\"")}\"" } else { name }
  })

  quoted.join(", ")
}

fn millimeters(meters: F64) -> Text { fixed(meters * 1000.0, 2) }

// Means of readings often fall exactly halfway between two printed values. The first rounding keeps
// the last bits, which vary with the order that blocks finish in, from deciding which is printed.
fn fixed(value: F64, places: Int) -> Text {
  value.round_to(places + 4).round_to(places).to_fixed(places)
}

test fixed {
  101.000005 - 1e-13, 5 => "101.00001"
  101.000005 + 1e-13, 5 => "101.00001"
  -1e-13, 3             => "0.000"
  -2.346, 2             => "-2.35"
}
