// These tests run the real main on a simulated machine.
import server/scenarios { CommandResult, run_command, start_command, write_file }

const loop_observations = "from,to,difference,length\nA,B,1.000,1\nB,C,2.000,2\nC,A,-3.006,3\n"

fn with_tool(scene: fn()) {
  scenarios.run(
    main,
    autostart: false,
    files: [("loop.csv", loop_observations), ("fixed.csv", "mark,height\nA,100\n")],
    scene,
  )
}

test "a loop's misclosure is shared out by length" with scenarios {
  with_tool(() => {
    expect run_command("loop.csv fixed.csv") == CommandResult {
      stdout: """
        Summary
        marks                 3
        benchmarks            1
        other junctions       0
        observations          3
        degrees of freedom    1
        sigma of unit weight  2.45 mm, estimated from the residuals
        outliers              not tested, which takes --sigma or 2 degrees of freedom

        Blocks
        block  interior marks  observations  outliers
        all                 2             3         0

        Heights
        mark  height (m)  std error (mm)  role
        A      100.00000            0.00  benchmark
        B      101.00100            2.24  block all
        C      103.00300            3.00  block all

        Residuals
        line  from  to  observed (m)  residual (mm)  redundancy  standardized  test
           2  A     B        1.00000           1.00       0.167             -  unchecked
           3  B     C        2.00000           2.00       0.333             -  unchecked
           4  C     A       -3.00600           3.00       0.500             -  unchecked

        """,
      stderr: """
        block all: reducing
        block all: added to the junction system (1 of 1)
        junction system: solving for 0 of the heights
        block all: heights recovered

        """,
    }
  })
}

test "--sigma scales the errors, and the loop is tested against it" with scenarios {
  with_tool(() => {
    strict = run_command("loop.csv fixed.csv --sigma 0.5")
    expect strict.exit_code == 0
    expect strict.stdout.contains("0.50 mm, as given (the residuals say 2.45 mm)\n")
    expect strict.stdout.contains("3 standardized beyond 3.29, the worst on line 2\n")
    expect strict.stdout.contains("C      103.00300            0.61  block all\n")
    expect strict.stdout.contains("3.00       0.500          4.90  OUTLIER\n")

    lenient = run_command("loop.csv fixed.csv --sigma 1").stdout
    expect lenient.contains("0 standardized beyond 3.29\n") and lenient.contains("2.45  ok\n")
    expect run_command("loop.csv fixed.csv --sigma 0").exit_code == 2
  })
}

test "the summary says when sigma is assumed, and names an unused benchmark" with scenarios {
  with_tool(() => {
    write_file("spur.csv", "from,to,difference,weight\nA,B,1,4\n")
    write_file("fixed.csv", "mark,height\nA,100\nb,101\n")
    report = run_command("spur.csv fixed.csv").stdout
    expect report.contains("1.00 mm, assumed, since no observation is redundant\n")
    expect report.contains("listed but not observed  b\n")
  })
}

test "a mistake in a file is refused with its line" with scenarios {
  with_tool(() => {
    write_file("bad.csv", "from,to,difference,length\nA,B,1,1\nB,C,one,1\n")
    expect run_command("bad.csv fixed.csv")
      == CommandResult { exit_code: 1, stderr: "helmert: bad.csv:3: difference isn't a number\n" }
  })
}

test "a missing file or operand exits with 2" with scenarios {
  with_tool(() => {
    expect run_command("x fixed.csv")
      == CommandResult { exit_code: 2, stderr: "helmert: x: no such file or folder\n" }
    expect run_command("loop.csv").exit_code == 2
  })
}

test "a report that can't be written exits with 3" with scenarios {
  with_tool(() => {
    process = start_command("loop.csv fixed.csv")
    process.close_output()
    expect process.wait_for_exit(1m) == 3
  })
}

test "a network with unreached parts is refused, and their marks are named" with scenarios {
  with_tool(() => {
    write_file("apart.csv", loop_observations + "P,Q,1,1\nX,Y,1,1\nR,Q,1,1\n")
    expect run_command("apart.csv fixed.csv") == CommandResult {
      exit_code: 1,
      stderr: "helmert: no benchmark reaches these marks: P, Q, R\n"
        + "helmert: no benchmark reaches these marks: X, Y\n",
    }
  })
}

test "a refusal names all of a large part" with scenarios {
  with_tool(() => {
    rows = List.filled_by(999, i => "P{i},P{i + 1},1,1\n").join("")
    names = List.filled_by(1000, i => "P{i}").join(", ")
    write_file("apart.csv", loop_observations + rows)
    expect run_command("apart.csv fixed.csv") == CommandResult {
      exit_code: 1,
      stderr: "helmert: no benchmark reaches these marks: {names}\n",
    }
  })
}
