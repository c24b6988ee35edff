// The report that the surveyor reads.
import unicode { format_table }
import ./fit { Fit }

pub data Report {
  fit: Fit,
  unobserved: List<Text>,  // Marks that the other files list, and no observation names.
}

pub fn Report.text(self) -> Text {
  sections: List<Text> = [
    "Summary\n{@summary()}",
    "Blocks\n{@blocks()}",
    "Heights\n{@heights()}",
    "Residuals\n{@residuals()}",
  ]

  sections.join("\n")
}

fn Report.summary(self) -> Text {
  benchmarks = @fit.network.marks.count(mark => mark.is_benchmark())
  var rows: List<List<Text>> = [
    ["marks", "{@fit.network.marks.size}"],
    ["benchmarks", "{benchmarks}"],
    ["other junctions", "{@fit.division.marks.junctions.size - benchmarks}"],
    ["observations", "{@fit.network.observations.size}"],
    ["degrees of freedom", "{@fit.assessment.degrees_of_freedom}"],
    ["sigma of unit weight", @sigma()],
    ["outliers", @outliers()],
  ]

  if not @unobserved.is_empty() {
    rows.push(["listed but not observed", name_list(@unobserved)])
  }

  format_table(rows, [])
}

fn Report.sigma(self) -> Text {
  used = "{millimeters(@fit.assessment.sigma)} mm"
  match (@fit.assessment.sigma_source, @fit.assessment.estimated_sigma) {
    (:given, some(estimate)) => "{used}, as given (the residuals say {millimeters(estimate)} mm)"
    (:given, none) => "{used}, as given"
    (:estimated, _) => "{used}, estimated from the residuals"
    (:assumed, _) => "{used}, assumed, since no observation is redundant"
  }
}

// A blunder also enlarges the residuals around it, so this says which one to look at first.
fn Report.outliers(self) -> Text {
  residuals = @fit.assessment.residuals
  limit = @fit.assessment.outlier_limit
    else return "not tested, which takes --sigma or 2 degrees of freedom"
  flagged = List.filled_by(residuals.size, at => at).filter(at => residuals[at].verdict is :outlier)
  found = "{flagged.size} standardized beyond {fixed(limit, 2)}"
  worst = flagged.max_by(at => {
    rounded(residuals[at].standardized else panic("an outlier was tested"), 2).abs()
  }) else return found

  "{found}, the worst on line {@fit.network.observations[worst].line}"
}

fn Report.blocks(self) -> Text {
  var rows: List<List<Text>> = [["block", "interior marks", "observations", "outliers"]]
  for block, name in @fit.division.block_names {
    observations = @fit.division.observations.by_block[block]
    rows.push([
      name,
      "{@fit.division.marks.by_block[block].size}",
      "{observations.size}",
      "{observations.count(index => @fit.assessment.residuals[index].verdict is :outlier)}",
    ])
  }

  format_table(rows, [:left, :right, :right, :right])
}

fn Report.heights(self) -> Text {
  var rows: List<List<Text>> = [["mark", "height (m)", "std error (mm)", "role"]]
  for at, mark in @fit.network.marks {
    role: Text = match @fit.division.homes[at] {
      :block(block) => "block {@fit.division.block_names[block]}"
      :junctions => if mark.is_benchmark() { "benchmark" } else { "junction" }
    }

    height = fixed(@fit.adjustment.heights[at].value, 5)
    rows.push([mark.name, height, millimeters(@fit.assessment.standard_errors[at]), role])
  }

  format_table(rows, [:left, :right, :right, :left])
}

fn Report.residuals(self) -> Text {
  var rows: List<List<Text>> = [
    ["line", "from", "to", "observed (m)", "residual (mm)", "redundancy", "standardized", "test"],
  ]

  for at, observation in @fit.network.observations {
    residual = @fit.assessment.residuals[at]
    rows.push([
      "{observation.line}",
      @fit.network.marks[observation.from].name,
      @fit.network.marks[observation.to].name,
      fixed(observation.difference, 5),
      millimeters(residual.value),
      fixed(residual.redundancy, 3),
      if residual.standardized is some(standardized) { fixed(standardized, 2) } else { "-" },
      match residual.verdict {
        :passed => "ok"
        :outlier => "OUTLIER"
        :unchecked => "unchecked"
      },
    ])
  }

  format_table(rows, [:right, :left, :left, :right, :right, :right, :right, :left])
}

// A name is quoted where a CSV file would need it, so that it can't pass for several.
pub fn name_list(names: [Text]) -> Text {
  quoted: List<Text> = names.map(name => {
    if name.has(',') or name.has('"') { "\"{name.replace("\"", "\"\"")}\"" } else { name }
  })

  quoted.join(", ")
}

fn millimeters(meters: F64) -> Text { fixed(meters * 1000.0, 2) }

fn fixed(value: F64, places: Int) -> Text { rounded(value, places).to_fixed(places) }

// Means of readings often fall exactly halfway between two printed values. The first rounding keeps
// the last bits, which vary with the order that blocks finish in, from deciding which is printed.
fn rounded(value: F64, places: Int) -> F64 { value.round_to(places + 4).round_to(places) }

test fixed {
  101.000005 - 1e-13, 5 => "101.00001"
  101.000005 + 1e-13, 5 => "101.00001"
  -1e-13, 3             => "0.000"
  -2.346, 2             => "-2.35"
}
