// These tests run the real main on a simulated machine.
import server/scenarios { CommandResult, run_command, start_command, write_file }
import ./command/inputs { double_run, loop_observations, write_double_run, write_worse_town }
import ./command/outputs { expect_progress, report_of, rows_of, section }

pub fn with_tool(scene: fn()) {
  scenarios.run(
    main,
    autostart: false,
    files: [("loop.csv", loop_observations), ("fixed.csv", "mark,height\nA,100\n")],
    scene,
  )
}

test "a missing file or operand exits with 2" with scenarios {
  with_tool(() => {
    expect run_command("x fixed.csv")
      == CommandResult { exit_code: 2, stderr: "helmert: x: no such file or folder\n" }
    expect run_command("loop.csv").exit_code == 2
  })
}

test "a report that can't be written exits with 3" with scenarios {
  with_tool(() => {
    process = start_command("loop.csv fixed.csv")
    process.close_output()
    expect process.wait_for_exit(1m) == 3
  })
}

test "a listed line is rejected without --reject" with scenarios {
  with_tool(() => {
    write_double_run(double_run.replace("-1.4997", "-1.5397"))
    expect report_of("lines.csv fixed.csv --sigma 1 --reject-lines 7") == """
      Summary
      marks                 5
      benchmarks            2
      other junctions       0
      observations          7
      degrees of freedom    4
      sigma of unit weight  1.00 mm, as given (the residuals say 0.63 mm)
      outliers              0 standardized beyond 3.29
      rejected              1
      doubtful marks        0

      Blocks
      block  interior marks  observations  outliers
      all                 3             7         0

      Rejected
      line  from  to  observed (m)  residual (mm)  standardized  suspects
         7  R     Q       -1.53970          39.84        listed  -

      Heights
      mark  height (m)  std error (mm)  role       doubt
      A      100.00000            0.00  benchmark  -
      P      101.19998            0.63  block all  -
      Q      102.00026            0.77  block all  -
      R      103.50012            0.63  block all  -
      B      104.00000            0.00  benchmark  -

      Residuals
      line  from  to  observed (m)  residual (mm)  redundancy  standardized  test
         2  A     P        1.20030          -0.32       0.600         -0.41  ok
         3  P     A       -1.19990          -0.08       0.600         -0.10  ok
         4  P     Q        0.79960           0.68       0.600          0.88  ok
         5  Q     P       -0.80120           0.92       0.600          1.19  ok
         6  Q     R        1.50010          -0.24       0.400         -0.38  ok
         8  R     B        0.49980           0.08       0.600          0.10  ok
         9  B     R       -0.50020           0.32       0.600          0.41  ok

      """
  })
}

test "a listed line goes though another ties with it, and has its suspects" with scenarios {
  with_tool(() => {
    write_file(
      "lines.csv",
      """
        from,to,difference,length
        A,N,2.0002,1
        N,B,1.9995,1
        A,B,4.0004,2
        N,P,1.0003,1
        P,Q,-0.4402,1
        Q,B,1.4996,1

        """,
    )
    write_file("fixed.csv", "mark,height\nA,100.000\nB,104.000\n")
    expect report_of("lines.csv fixed.csv --sigma 1 --reject 4 --reject-lines 7") == """
      Summary
      marks                 5
      benchmarks            2
      other junctions       0
      observations          5
      degrees of freedom    2
      sigma of unit weight  1.00 mm, as given (the residuals say 0.25 mm)
      outliers              0 standardized beyond 3.29
      rejected              1
      doubtful marks        2

      Blocks
      block  interior marks  observations  outliers
      all                 3             4         0

      Rejected
      line  from  to  observed (m)  residual (mm)  standardized  suspects
         7  Q     B        1.49960         -60.05        listed  5-6

      Heights
      mark  height (m)  std error (mm)  role       doubt
      A      100.00000            0.00  benchmark  -
      N      102.00035            0.71  block all  -
      B      104.00000            0.00  benchmark  -
      P      103.00065            1.22  block all  DOUBTFUL
      Q      102.56045            1.58  block all  DOUBTFUL

      Residuals
      line  from  to  observed (m)  residual (mm)  redundancy  standardized  test
         2  A     N        2.00020           0.15       0.500          0.21  ok
         3  N     B        1.99950           0.15       0.500          0.21  ok
         4  A     B        4.00040          -0.40       1.000         -0.28  ok
         5  N     P        1.00030           0.00       0.000             -  unchecked
         6  P     Q       -0.44020           0.00       0.000             -  unchecked

      """
  })
}

test "listed lines go in the order given, and sigma is estimated from the rest" with scenarios {
  with_tool(() => {
    write_double_run(height_of_b: "104.050")
    expect report_of("lines.csv fixed.csv --reject-lines 7,6") == """
      Summary
      marks                 5
      benchmarks            2
      other junctions       0
      observations          6
      degrees of freedom    3
      sigma of unit weight  0.69 mm, estimated from the residuals
      outliers              0 standardized beyond 1.73
      rejected              2
      doubtful marks        5

      Blocks
      block  interior marks  observations  outliers
      all                 3             6         0

      Rejected
      line  from  to  observed (m)  residual (mm)  standardized  suspects
         7  R     Q       -1.49970         -49.80        listed  -
         6  Q     R        1.50010          49.40        listed  2-5, 8-9

      Heights
      mark  height (m)  std error (mm)  role       doubt
      A      100.00000            0.00  benchmark  DOUBTFUL
      P      101.20010            0.49  block all  DOUBTFUL
      Q      102.00050            0.69  block all  DOUBTFUL
      R      103.55000            0.49  block all  DOUBTFUL
      B      104.05000            0.00  benchmark  DOUBTFUL

      Residuals
      line  from  to  observed (m)  residual (mm)  redundancy  standardized  test
         2  A     P        1.20030          -0.20       0.500         -0.41  ok
         3  P     A       -1.19990          -0.20       0.500         -0.41  ok
         4  P     Q        0.79960           0.80       0.500          1.63  ok
         5  Q     P       -0.80120           0.80       0.500          1.63  ok
         8  R     B        0.49980           0.20       0.500          0.41  ok
         9  B     R       -0.50020           0.20       0.500          0.41  ok

      """
  })
}

// Lines 5 and 9 have blunders.
const braced_net = """
  from,to,difference,length
  A,P,1.2003,1
  P,Q,0.8004,2
  Q,B,1.9991,1
  A,R,0.5302,1
  R,S,2.4997,1
  S,B,1.0006,2
  P,R,-0.7001,1
  Q,S,0.9796,1
  P,S,1.7993,2
  R,Q,1.5004,2
  A,Q,2.0009,3
  B,P,-2.7994,3
  S,A,-3.0007,3

  """

test "--reject-lines alone rejects no outlier, and doesn't say that there's more" with scenarios {
  with_tool(() => {
    write_file("lines.csv", braced_net)
    write_file("fixed.csv", "mark,height\nA,100.000\nB,104.000\n")
    expect report_of("lines.csv fixed.csv --sigma 1 --reject-lines 9") == """
      Summary
      marks                 6
      benchmarks            2
      other junctions       0
      observations          12
      degrees of freedom    8
      sigma of unit weight  1.00 mm, as given (the residuals say 8.08 mm)
      outliers              8 standardized beyond 3.29, the worst on line 5
      rejected              1
      doubtful marks        0

      Blocks
      block  interior marks  observations  outliers
      all                 4            12         8

      Rejected
      line  from  to  observed (m)  residual (mm)  standardized  suspects
         9  Q     S        0.97960          22.14        listed  -

      Heights
      mark  height (m)  std error (mm)  role       doubt
      A      100.00000            0.00  benchmark  -
      P      101.20570            0.63  block all  -
      Q      102.00464            0.69  block all  -
      B      104.00000            0.00  benchmark  -
      R      100.51274            0.64  block all  -
      S      103.00637            0.75  block all  -

      Residuals
      line  from  to  observed (m)  residual (mm)  redundancy  standardized  test
         2  A     P        1.20030           5.40       0.605          6.94  OUTLIER
         3  P     Q        0.80040          -1.46       0.684         -1.25  ok
         4  Q     B        1.99910          -3.74       0.518         -5.19  OUTLIER
         5  A     R        0.53020         -17.46       0.584        -22.84  OUTLIER
         6  R     S        2.49970          -6.07       0.461         -8.94  OUTLIER
         7  S     B        1.00060          -6.97       0.722         -5.80  OUTLIER
         8  P     R       -0.70010           7.14       0.541          9.71  OUTLIER
        10  P     S        1.79930           1.38       0.685          1.18  ok
        11  R     Q        1.50040          -8.50       0.678         -7.30  OUTLIER
        12  A     Q        2.00090           3.74       0.839          2.36  ok
        13  B     P       -2.79940           5.10       0.868          3.16  ok
        14  S     A       -3.00070          -5.67       0.815         -3.63  OUTLIER

      """
  })
}

test "--reject goes on from what's left, and listed lines don't count toward its maximum"
    with scenarios {
  with_tool(() => {
    write_file("lines.csv", braced_net)
    write_file("fixed.csv", "mark,height\nA,100.000\nB,104.000\n")
    write_file("blocks.csv", "mark,block\nP,west\nR,west\nQ,east\nS,east\n")
    options = "--sigma 1 --reject 4 --max-rejected 1 --reject-lines 13,3"
    expect report_of("lines.csv fixed.csv --blocks blocks.csv {options}") == """
      Summary
      marks                 6
      benchmarks            2
      other junctions       2
      observations          10
      degrees of freedom    6
      sigma of unit weight  1.00 mm, as given (the residuals say 5.56 mm)
      outliers              6 standardized beyond 3.29, the worst on line 9
      rejected              3, stopped with more to reject
      doubtful marks        0

      Blocks
      block  interior marks  observations  outliers
      west                2             5         2
      east                0             0         0

      Rejected
      line  from  to  observed (m)  residual (mm)  standardized  suspects
        13  B     P       -2.79940          -2.03        listed  -
         3  P     Q        0.80040           6.53        listed  -
         5  A     R        0.53020         -31.82        -24.13  -

      Heights
      mark  height (m)  std error (mm)  role        doubt
      A      100.00000            0.00  benchmark   -
      P      101.19857            0.77  block west  -
      Q      102.00551            0.70  junction    -
      B      104.00000            0.00  benchmark   -
      R      100.49838            0.86  block west  -
      S      102.99462            0.72  junction    -

      Residuals
      line  from  to  observed (m)  residual (mm)  redundancy  standardized  test
         2  A     P        1.20030          -1.73       0.405         -2.71  ok
         4  Q     B        1.99910          -4.61       0.516         -6.42  OUTLIER
         6  R     S        2.49970          -3.46       0.451         -5.15  OUTLIER
         7  S     B        1.00060           4.78       0.742          3.93  OUTLIER
         8  P     R       -0.70010          -0.10       0.398         -0.15  ok
         9  Q     S        0.97960           9.51       0.489         13.60  OUTLIER
        10  P     S        1.79930          -3.26       0.689         -2.78  ok
        11  R     Q        1.50040           6.73       0.644          5.93  OUTLIER
        12  A     Q        2.00090           4.61       0.839          2.91  ok
        14  S     A       -3.00070           6.08       0.828          3.86  OUTLIER

      """
  })
}

test "each listed number with no observation on its line is refused" with scenarios {
  (list, numbers) = each(
    ("4,10", "10"),
    ("1", "1"),
    ("4,99999999999999999999999,12", "99999999999999999999999 12"),
    // These would cut P off too.
    ("2,3,4,5,10", "10"),
  )

  with_tool(() => {
    write_double_run()
    messages = numbers.words().map(number => {
      "helmert: lines.csv: line {number} has no observation to reject\n"
    })

    expect run_command("lines.csv fixed.csv --reject-lines {list}")
      == CommandResult { exit_code: 1, stderr: messages.join("") }
  })
}

test "a list that isn't whole numbers from 1 up, or has one twice, exits with 2" with scenarios {
  with_tool(() => {
    write_double_run()
    malformed = [
      "", ",", "4,", ",4", "4,,6", "0", "00", "4,0", "-4", "+4", "4.0", "4-6", "1e1", "x",
    ]
    repeated = ["4,6,4", "7,07", "10,10", "4 --reject-lines 4"]
    for list in malformed[..] + repeated + ["'4, 6'", "'4 '", "٤", "10,x"] {
      outcome = run_command("lines.csv fixed.csv --reject-lines={list}")
      expect outcome.exit_code == 2 and outcome.stdout == ""
      expect outcome.stderr.contains("--reject-lines")
    }

    expect run_command("lines.csv fixed.csv --reject-lines").exit_code == 2
    expect run_command("lines.csv fixed.csv --reject-lines 4 --max-rejected 1").exit_code == 2
  })
}

test "a second --reject-lines adds to the first, and zeros in front are ignored" with scenarios {
  with_tool(() => {
    write_double_run()
    expect report_of("lines.csv fixed.csv --reject-lines 007 --reject-lines 6,2")
      == report_of("lines.csv fixed.csv --reject-lines 7,6,2")
  })
}

test "a listed number counts blank lines and empty rows" with scenarios {
  with_tool(() => {
    write_file("lines.csv", "from,to,difference,length,note\nA,B,1,1,\"wet\"\n,,,,\n\nA,B,2,1,\n")
    expect rows_of(report_of("lines.csv fixed.csv --reject-lines 5"), "Rejected")
      == ["5 A B 2.00000 -1000.00 listed 2"]
    for line in [3, 4] {
      expect run_command("lines.csv fixed.csv --reject-lines {line}").exit_code == 1
    }
  })
}

test "a listed line that's the only route left to some marks is refused" with scenarios {
  with_tool(() => {
    write_file("spur.csv", loop_observations + "C,D,1,1\nD,E,1,1\n")
    refusal = "can't be rejected, since it's the only route left to a benchmark from these marks"
    expect run_command("spur.csv fixed.csv --reject-lines 5")
      == CommandResult { exit_code: 1, stderr: "helmert: line 5 {refusal}: D, E\n" }
    expect run_command("spur.csv fixed.csv --reject 0 --reject-lines 3,2")
      == CommandResult { exit_code: 1, stderr: "rejected line 3\nhelmert: line 2 {refusal}: B\n" }
  })
}

test "every line can be listed if all are between benchmarks, and more than 100" with scenarios {
  with_tool(() => {
    write_file("lines.csv", "from,to,difference,length\n" + "A,B,1,1\n".repeat(101))
    write_file("fixed.csv", "mark,height\nA,100\nB,101\n")
    list = List.filled_by(101, at => "{at + 2}").join(",")
    report = report_of("lines.csv fixed.csv --reject-lines {list} {each("", "--reject 0")}")
    expect section(report, "Summary").last_items(2) == ["rejected 101", "doubtful marks 2"]
    expect section(report, "Residuals").size == 1
  })
}

test "the progress names each listed line, and the blocks are adjusted once" with scenarios {
  with_tool(() => {
    write_worse_town()
    log = run_command("town.csv fixed.csv --blocks blocks.csv --reject-lines 13,4").stderr
    expect log.starts_with("rejected line 13\nrejected line 4\n")
    expect_progress(log, ["west", "east"])
  })
}
