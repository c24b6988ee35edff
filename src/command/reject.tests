// Which outliers --reject takes out, and when it stops.
import server/scenarios { run_command, write_file }
import ../main { with_tool }
import ./inputs { write_town, write_worse_town }
import ./outputs { cells, expect_progress, report_of, rows_of, saved_report, section }

test "--reject takes out the town's blunder, in the surveyor's blocks" with scenarios {
  with_tool(() => {
    write_town()
    report = report_of("town.csv fixed.csv --blocks blocks.csv --sigma 1 --reject 4")
    expect rows_of(report, "Rejected") == ["13 Bridge Tower 24.63130 -30.56 -15.87 -"]
    expect rows_of(report, "Blocks") == ["west 3 7 0", "east 2 5 0"]
    expect report == saved_report("town_one_blunder")
  })
}

test "--reject 0 finds two blunders by an estimated sigma" with scenarios {
  with_tool(() => {
    write_worse_town()
    report = report_of("town.csv fixed.csv --reject 0")
    expect rows_of(report, "Rejected")
      == ["4 Mill Church 8.82660 -502.52 -2.64 -", "13 Bridge Tower 24.63130 -30.39 -2.44 -"]
    expect report == saved_report("town_two_blunders")
  })
}

test "by an estimated sigma, --reject 0 can reject good work and leave errors of 0" with scenarios {
  with_tool(() => {
    // One loop closes exactly, and the other to 1 mm.
    loops = "A,B,1,1\nB,C,1,1\nC,A,-2,1\nA,D,1,1\nD,E,1,1\nE,A,-2.001,1\n"
    write_file("lines.csv", "from,to,difference,length\n" + loops)
    report = report_of("lines.csv fixed.csv --reject 0")
    expect rows_of(report, "Rejected") == ["5 A D 1.00000 1.00 1.41 6-7"]
    expect rows_of(report, "Heights").all(row => cells(row)[2] == "0.00")
  })
}

test "an outlier that isn't beyond the limit stays, and the table is empty" with scenarios {
  with_tool(() => {
    write_town()
    report = report_of("town.csv fixed.csv --sigma 1 --reject 16")
    expect rows_of(report, "Residuals").has("13 Bridge Tower 24.63130 -20.61 0.674 -15.87 OUTLIER")
    expect rows_of(report, "Rejected") == []
    expect report == saved_report("town_under_limit")
  })
}

test "--max-rejected stops early, and says that there's more" with scenarios {
  with_tool(() => {
    write_worse_town()
    report = report_of("town.csv fixed.csv --sigma 1 --reject 4 --max-rejected 1")
    expect rows_of(report, "Rejected") == ["4 Mill Church 8.82660 -504.47 -271.65 -"]
    expect section(report, "Summary").has("rejected 1, stopped with more to reject")
    expect report == saved_report("town_stopped_early")
  })
}

test "at most 100 are rejected, unless --max-rejected says otherwise" with scenarios {
  (option, row) =
    each(("", "rejected 100, stopped with more to reject"), ("--max-rejected 101", "rejected 101"))
  with_tool(() => {
    write_file("lines.csv", "from,to,difference,length\n" + "A,B,1,1\n".repeat(101))
    write_file("fixed.csv", "mark,height\nA,100\nB,100\n")
    report = report_of("lines.csv fixed.csv --sigma 1 --reject 5 {option}")
    expect section(report, "Summary").has(row)
  })
}

test "the progress names each rejected line, and then adjusts the blocks again" with scenarios {
  with_tool(() => {
    write_worse_town()
    log = run_command("town.csv fixed.csv --blocks blocks.csv --reject 0").stderr
    expect log.lines().filter(line => line.starts_with("rejected"))
      == ["rejected line 4", "rejected line 13"]
    expect_progress(log, ["west", "east"], adjustments: 3)
  })
}

test "a wrong option for rejecting exits with 2" with scenarios {
  with_tool(() => {
    alone = run_command("loop.csv fixed.csv --max-rejected 5")
    expect alone.exit_code == 2 and alone.stdout == "" and alone.stderr.contains("--reject")
    for limit in ["", "-1", "1.1e12", "nan", "inf", "five"] {
      expect run_command("loop.csv fixed.csv --reject {limit}").exit_code == 2
    }

    for count in ["", "0", "-1", "1.5", "many"] {
      expect run_command("loop.csv fixed.csv --reject 0 --max-rejected {count}").exit_code == 2
    }

    expect run_command("loop.csv fixed.csv --reject 1e12 --max-rejected 1").exit_code == 0
  })
}
