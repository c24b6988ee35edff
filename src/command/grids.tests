// Dividing along a grid, with --grid and --cells.
import server/scenarios { CommandResult, run_command, write_file }
import ../main { with_tool }
import ./inputs { mended_town_observations, write_town }
import ./outputs { report_of, results, rows_of, saved_report, section }

test "a small network gets one cell by default" with scenarios {
  with_tool(() => {
    write_town()
    write_file("town.csv", mended_town_observations)
    report = report_of("town.csv fixed.csv --grid xy.csv")
    expect rows_of(report, "Blocks") == ["r1c1 7 14 0"]
    expect report == saved_report("town_mended")
  })
}

test "a grid of any size gives the undivided results" with scenarios {
  (option, blocks) = each(("", 1), ("--cells 2", 4), ("--cells 9223372036854775807", 7))
  with_tool(() => {
    write_town()
    report = report_of("town.csv fixed.csv --grid xy.csv {option}")
    expect results(report) == results(report_of("town.csv fixed.csv"))
    expect section(report, "Blocks").size == 1 + blocks
  })
}

test "--cells is followed as given, though it cuts a railway lengthwise" with scenarios {
  with_tool(() => {
    write_file(
      "lines.csv",
      """
        from,to,difference,length
        L0,R0,0.0203,0.01
        L0,L1,0.0101,0.025
        R0,R1,0.0097,0.025
        L1,R1,0.0198,0.01
        L1,L2,0.0104,0.025
        R1,R2,0.0099,0.025
        L2,R2,0.0196,0.01
        L2,L3,0.0098,0.025
        R2,R3,0.0102,0.025
        L3,R3,0.0201,0.01

        """,
    )
    write_file("fixed.csv", "mark,height\nL0,100\n")
    places = List.filled_by(4, at => "L{at},{25 * at},0\nR{at},{25 * at},10\n")
    write_file("xy.csv", "mark,x,y\n" + places.join(""))
    report = report_of("lines.csv fixed.csv --grid xy.csv --cells 2 --sigma 1")
    expect rows_of(report, "Blocks") == ["r1c1 1 3 0", "r1c2 1 2 0", "r2c1 1 2 0", "r2c2 1 3 0"]
    expect results(report) == results(report_of("lines.csv fixed.csv --sigma 1"))
  })
}

test "a grid needs each mark's place, and options that make sense" with scenarios {
  with_tool(() => {
    write_file("xy.csv", "mark,x,y\nB,0,0\n")
    expect run_command("loop.csv fixed.csv --grid xy.csv")
      == CommandResult { exit_code: 1, stderr: "helmert: xy.csv: these marks aren't listed: C\n" }
    for options in ["--cells 2", "--grid xy.csv --cells 0", "--grid xy.csv --blocks xy.csv"] {
      expect run_command("loop.csv fixed.csv {options}").exit_code == 2
    }
  })
}
