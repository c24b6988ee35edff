// What --reject makes of a benchmark that has moved, and when it can't tell.
import server/scenarios { write_file }
import ../main { with_tool }
import ./inputs { mended_town_observations, town_benchmarks }
import ./outputs { cells, doubtful_marks, report_of, rows_of, saved_report, section }

test "a benchmark that has moved is doubtful, and keeps its height and its place" with scenarios {
  with_tool(() => {
    write_file(
      "lines.csv",
      """
        from,to,difference,length
        Old,M,1.0603,1
        Old,N,2.0598,1.5
        A,M,3.0002,1
        M,N,0.9996,1
        N,Z,4.0005,1.2
        A,N,4.0001,2
        M,Z,4.9992,2

        """,
    )
    write_file("fixed.csv", "mark,height\nA,10\nOld,12\nZ,18\nFar,77\n")
    report = report_of("lines.csv fixed.csv --sigma 1 --reject 4")
    expect doubtful_marks(report) == ["Old"]
    expect rows_of(report, "Heights")[0] == "Old 12.00000 0.00 benchmark DOUBTFUL"
    expect report == saved_report("moved_benchmark")
  })
}

// README.md warns of the next two. Returns the report, in which Summit has lost its two lines.
fn moved_town_report(benchmarks: Str, more_lines: Str) -> Text {
  write_file("town.csv", mended_town_observations + more_lines)
  write_file("fixed.csv", benchmarks)
  report = report_of("town.csv fixed.csv --sigma 1 --reject 0")
  rejected = rows_of(report, "Rejected").map(row => cells(row))
  expect rejected.map(row => row[0]) == ["15", "14"]
  expect rejected.all(row => row[4].to_float() is some(mm) and 99.0 < mm.abs() < 101.0)
  report
}

test "of two benchmarks, the one that hasn't moved may be all that's doubtful" with scenarios {
  with_tool(() => {
    heights = rows_of(moved_town_report(town_benchmarks.replace("3.4120", "3.5120"), ""), "Heights")
    expect heights.filter(row => row.ends_with("DOUBTFUL"))
      == ["Summit 61.87500 0.00 benchmark DOUBTFUL"]
    expect heights.has("Tower 46.00379 1.56 block all -")
  })
}

test "a witness mark keeps a benchmark that has moved from being doubtful" with scenarios {
  with_tool(() => {
    report = moved_town_report(
      town_benchmarks.replace("61.8750", "61.9750") + "Depot,6.0483\n",
      "Summit,Witness,0.5000,0.02\n",
    )
    expect section(report, "Summary").has("doubtful marks 0")
    expect section(report, "Heights").has("Witness 62.47500 0.14 block all -")
  })
}

test "without --sigma, a benchmark that's a meter off shows only in a huge sigma" with scenarios {
  with_tool(() => {
    write_file("town.csv", mended_town_observations)
    write_file("fixed.csv", town_benchmarks.replace("61.8750", "62.8750"))
    expect section(report_of("town.csv fixed.csv --reject 0"), "Summary").last_items(4) == [
      "sigma of unit weight 212.99 mm, estimated from the residuals",
      "outliers 0 standardized beyond 2.45",
      "rejected 0",
      "doubtful marks 0",
    ]
  })
}
