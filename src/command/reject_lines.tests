// Rejecting the lines that the surveyor lists, with --reject-lines.
import server/scenarios { CommandResult, run_command, write_file }
import ../main { with_tool }
import ./inputs { double_run, loop_observations, write_double_run, write_town, write_worse_town }
import ./outputs { doubtful_marks, expect_progress, report_of, rows_of, saved_report, section }

test "a listed line is rejected without --reject" with scenarios {
  with_tool(() => {
    write_double_run(double_run.replace("-1.4997", "-1.5397"))
    report = report_of("lines.csv fixed.csv --sigma 1 --reject-lines 7")
    expect rows_of(report, "Rejected") == ["7 R Q -1.53970 39.84 listed -"]
    expect report == saved_report("listed_one_line")
  })
}

test "a listed line goes though another ties with it, and has its suspects" with scenarios {
  with_tool(() => {
    write_file(
      "lines.csv",
      """
        from,to,difference,length
        A,N,2.0002,1
        N,B,1.9995,1
        A,B,4.0004,2
        N,P,1.0003,1
        P,Q,-0.4402,1
        Q,B,1.4996,1

        """,
    )
    write_file("fixed.csv", "mark,height\nA,100.000\nB,104.000\n")
    report = report_of("lines.csv fixed.csv --sigma 1 --reject 4 --reject-lines 7")
    expect rows_of(report, "Rejected") == ["7 Q B 1.49960 -60.05 listed 5-6"]
    expect doubtful_marks(report) == ["P", "Q"]
    expect report == saved_report("listed_in_a_tie")
  })
}

test "listed lines go in the order given, and sigma is estimated from the rest" with scenarios {
  with_tool(() => {
    write_double_run(height_of_b: "104.050")
    report = report_of("lines.csv fixed.csv --reject-lines 7,6")
    expect rows_of(report, "Rejected")
      == ["7 R Q -1.49970 -49.80 listed -", "6 Q R 1.50010 49.40 listed 2-5, 8-9"]
    expect section(report, "Summary")
      .has("sigma of unit weight 0.69 mm, estimated from the residuals")
    expect report == saved_report("listed_in_order")
  })
}

// Lines 5 and 9 have blunders.
const braced_net = """
  from,to,difference,length
  A,P,1.2003,1
  P,Q,0.8004,2
  Q,B,1.9991,1
  A,R,0.5302,1
  R,S,2.4997,1
  S,B,1.0006,2
  P,R,-0.7001,1
  Q,S,0.9796,1
  P,S,1.7993,2
  R,Q,1.5004,2
  A,Q,2.0009,3
  B,P,-2.7994,3
  S,A,-3.0007,3

  """

test "--reject-lines alone rejects no outlier, and doesn't say that there's more" with scenarios {
  with_tool(() => {
    write_file("lines.csv", braced_net)
    write_file("fixed.csv", "mark,height\nA,100.000\nB,104.000\n")
    report = report_of("lines.csv fixed.csv --sigma 1 --reject-lines 9")
    expect section(report, "Summary")
      .has("outliers 8 standardized beyond 3.29, the worst on line 5")
    expect section(report, "Summary").has("rejected 1")
    expect report == saved_report("listed_with_outliers_left")
  })
}

test "--reject goes on from what's left, and listed lines don't count toward its maximum"
    with scenarios {
  with_tool(() => {
    write_file("lines.csv", braced_net)
    write_file("fixed.csv", "mark,height\nA,100.000\nB,104.000\n")
    write_file("blocks.csv", "mark,block\nP,west\nR,west\nQ,east\nS,east\n")
    options = "--sigma 1 --reject 4 --max-rejected 1 --reject-lines 13,3"
    report = report_of("lines.csv fixed.csv --blocks blocks.csv {options}")
    expect rows_of(report, "Rejected") == [
      "13 B P -2.79940 -2.03 listed -",
      "3 P Q 0.80040 6.53 listed -",
      "5 A R 0.53020 -31.82 -24.13 -",
    ]
    expect section(report, "Summary").has("rejected 3, stopped with more to reject")
    expect report == saved_report("listed_then_found")
  })
}

test "every line can be listed if all are between benchmarks, and more than 100" with scenarios {
  with_tool(() => {
    write_file("lines.csv", "from,to,difference,length\n" + "A,B,1,1\n".repeat(101))
    write_file("fixed.csv", "mark,height\nA,100\nB,101\n")
    list = List.filled_by(101, at => "{at + 2}").join(",")
    report = report_of("lines.csv fixed.csv --reject-lines {list} {each("", "--reject 0")}")
    expect section(report, "Summary").last_items(2) == ["rejected 101", "doubtful marks 2"]
    expect section(report, "Residuals").size == 1
  })
}

test "the progress names each listed line, and the blocks are adjusted once" with scenarios {
  with_tool(() => {
    write_worse_town()
    log = run_command("town.csv fixed.csv --blocks blocks.csv --reject-lines 13,4").stderr
    expect log.starts_with("rejected line 13\nrejected line 4\n")
    expect_progress(log, ["west", "east"])
  })
}

test "a second --reject-lines adds to the first, and zeros in front are ignored" with scenarios {
  with_tool(() => {
    write_double_run()
    expect report_of("lines.csv fixed.csv --reject-lines 007 --reject-lines 6,2")
      == report_of("lines.csv fixed.csv --reject-lines 7,6,2")
  })
}

test "a listed number counts blank lines and empty rows" with scenarios {
  with_tool(() => {
    write_file("lines.csv", "from,to,difference,length,note\nA,B,1,1,\"wet\"\n,,,,\n\nA,B,2,1,\n")
    expect rows_of(report_of("lines.csv fixed.csv --reject-lines 5"), "Rejected")
      == ["5 A B 2.00000 -1000.00 listed 2"]
    for line in [3, 4] {
      expect run_command("lines.csv fixed.csv --reject-lines {line}").exit_code == 1
    }
  })
}

test "a list that isn't whole numbers from 1 up, or has one twice, exits with 2" with scenarios {
  with_tool(() => {
    write_double_run()
    malformed = [
      "", ",", "4,", ",4", "4,,6", "0", "00", "4,0", "-4", "+4", "4.0", "4-6", "1e1", "x",
    ]
    repeated = ["4,6,4", "7,07", "10,10", "4 --reject-lines 4"]
    for list in malformed[..] + repeated + ["'4, 6'", "'4 '", "٤", "10,x"] {
      outcome = run_command("lines.csv fixed.csv --reject-lines={list}")
      expect outcome.exit_code == 2 and outcome.stdout == ""
      expect outcome.stderr.contains("--reject-lines")
    }

    expect run_command("lines.csv fixed.csv --reject-lines").exit_code == 2
    expect run_command("lines.csv fixed.csv --reject-lines 4 --max-rejected 1").exit_code == 2
  })
}

test "each listed number with no observation on its line is refused" with scenarios {
  (list, numbers) = each(
    ("4,10", "10"),
    ("1", "1"),
    ("4,99999999999999999999999,12", "99999999999999999999999 12"),
    // These would cut P off too.
    ("2,3,4,5,10", "10"),
  )

  with_tool(() => {
    write_double_run()
    messages = numbers.words().map(number => {
      "helmert: lines.csv: line {number} has no observation to reject\n"
    })

    expect run_command("lines.csv fixed.csv --reject-lines {list}")
      == CommandResult { exit_code: 1, stderr: messages.join("") }
  })
}

test "a listed line that's the only route left to some marks is refused" with scenarios {
  with_tool(() => {
    write_file("spur.csv", loop_observations + "C,D,1,1\nD,E,1,1\n")
    refusal = "can't be rejected, since it's the only route left to a benchmark from these marks"
    expect run_command("spur.csv fixed.csv --reject-lines 5")
      == CommandResult { exit_code: 1, stderr: "helmert: line 5 {refusal}: D, E\n" }
    expect run_command("spur.csv fixed.csv --reject 0 --reject-lines 3,2")
      == CommandResult { exit_code: 1, stderr: "rejected line 3\nhelmert: line 2 {refusal}: B\n" }

    write_town()
    expect run_command("town.csv fixed.csv --reject-lines 3,5,8") == CommandResult {
      exit_code: 1,
      stderr: "rejected line 3\nrejected line 5\nhelmert: line 8 {refusal}: Depot\n",
    }
  })
}
