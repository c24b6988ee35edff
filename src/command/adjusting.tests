// The heights, errors and residuals that are reported, and the sigma that scales them.
import server/scenarios { CommandResult, run_command, write_file }
import ../main { with_tool }
import ../model
import ../samples { Layout, Survey }
import ./inputs { write_survey }
import ./outputs { cells, report_of, rows_of, saved_report, section }

test "a loop's misclosure is shared out by length" with scenarios {
  with_tool(() => {
    outcome = run_command("loop.csv fixed.csv")
    expect rows_of(outcome.stdout, "Residuals").map(row => cells(row)[4])
      == ["1.00", "2.00", "3.00"]
    expect outcome == CommandResult {
      stdout: saved_report("loop"),
      stderr: """
        block all: reducing
        block all: added to the junction system (1 of 1)
        junction system: solving for 0 of the heights
        block all: heights recovered

        """,
    }
  })
}

test "--sigma scales the errors, and the loop is tested against it" with scenarios {
  with_tool(() => {
    strict = run_command("loop.csv fixed.csv --sigma 0.5")
    expect strict.exit_code == 0
    expect strict.stdout.contains("0.50 mm, as given (the residuals say 2.45 mm)\n")
    expect strict.stdout.contains("3 standardized beyond 3.29, the worst on line 2\n")
    expect strict.stdout.contains("C      103.00300            0.61  block all\n")
    expect strict.stdout.contains("3.00       0.500          4.90  OUTLIER\n")

    lenient = report_of("loop.csv fixed.csv --sigma 1")
    expect lenient.contains("0 standardized beyond 3.29\n") and lenient.contains("2.45  ok\n")
    expect run_command("loop.csv fixed.csv --sigma 0").exit_code == 2
  })
}

test "the summary says when sigma is assumed, and names an unused benchmark" with scenarios {
  with_tool(() => {
    write_file("spur.csv", "from,to,difference,weight\nA,B,1,4\n")
    write_file("fixed.csv", "mark,height\nA,100\nb,101\n")
    report = report_of("spur.csv fixed.csv")
    expect report.contains("1.00 mm, assumed, since no observation is redundant\n")
    expect report.contains("listed but not observed  b\n")
  })
}

test "with no redundancy, each error grows along its route, and nothing is tested" with scenarios {
  with_tool(() => {
    write_file("lines.csv", "from,to,difference,length\nA,B,-1.2504,4\nC,B,0.3101,2.25\n")
    write_file("fixed.csv", "mark,height\nA,0.500\nFar,77\n")
    report = report_of("lines.csv fixed.csv")
    expect section(report, "Heights").last_items(2)
      == ["B -0.75040 2.00 block all", "C -1.06050 2.50 block all"]
    expect rows_of(report, "Residuals").all(row => row.ends_with(" unchecked"))
    expect report == saved_report("no_redundancy")
  })
}

// Whether `printed` is `value`, rounded to the places that it has.
fn is_printed(printed: Str, value: F64) -> Bool {
  places = (printed.cut('.').1 else "").size
  printed.to_float() is some(number) and (number - value).abs() <= 0.5001 / 10.0.powi(places)
}

test "any report has each mark's and each observation's own undivided results" (
  survey: Survey,
  layout: Layout,
) with scenarios {
  network = survey.network()
  expected = model.undivided(network)
  with_tool(() => {
    write_survey(network, layout.proposal())
    report = report_of("lines.csv fixed.csv --blocks blocks.csv --sigma 2")

    heights = rows_of(report, "Heights").map(line => cells(line))
    expect heights.size == network.marks.size
    for at, mark in network.marks {
      row = heights.first_where(each => each[0] == mark.name) else panic("each mark is reported")
      expect is_printed(row[1], expected.heights[at])
      expect is_printed(row[2], 2.0 * expected.inverse[at][at].sqrt())
      if mark.fixed_height is some(given) {
        expect row[1].to_float() == given and row[2] == "0.00" and row[3] == "benchmark"
      }
    }

    residuals = rows_of(report, "Residuals")
    expect residuals.size == network.observations.size
    for at, each in network.observations {
      row = residuals[at].words().list()
      adjusted = expected.heights[each.to] - expected.heights[each.from]
      expect row[0] == "{at + 2}" and row[1] == "M{each.from}" and row[2] == "M{each.to}"
      expect is_printed(row[4], 1000.0 * (adjusted - each.difference))
      expect is_printed(row[5], 1.0 - each.weight * expected.cofactor(each.from, each.to))
    }
  })
}
