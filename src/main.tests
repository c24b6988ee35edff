// These tests run the real main on a simulated machine.
import server/scenarios { CommandResult, run_command, start_command, write_file }

const loop_observations = "from,to,difference,length\nA,B,1.000,1\nB,C,2.000,2\nC,A,-3.006,3\n"

fn with_tool(scene: fn()) {
  scenarios.run(
    main,
    autostart: false,
    files: [("loop.csv", loop_observations), ("fixed.csv", "mark,height\nA,100\n")],
    scene,
  )
}

test "a loop's misclosure is shared out by length" with scenarios {
  with_tool(() => {
    expect run_command("loop.csv fixed.csv") == CommandResult {
      stdout: "A 100.00000\nB 101.00100\nC 103.00300\n",
      stderr: """
        block all: reducing
        block all: added to the junction system (1 of 1)
        junction system: solving for 0 of the heights
        block all: heights recovered

        """,
    }
  })
}

test "a mistake in a file is refused with its line" with scenarios {
  with_tool(() => {
    write_file("bad.csv", "from,to,difference,length\nA,B,1,1\nB,C,one,1\n")
    expect run_command("bad.csv fixed.csv")
      == CommandResult { exit_code: 1, stderr: "helmert: bad.csv:3: difference isn't a number\n" }
  })
}

test "a missing file or operand exits with 2" with scenarios {
  with_tool(() => {
    expect run_command("x fixed.csv")
      == CommandResult { exit_code: 2, stderr: "helmert: x: no such file or folder\n" }
    expect run_command("loop.csv").exit_code == 2
  })
}

test "a report that can't be written exits with 3" with scenarios {
  with_tool(() => {
    process = start_command("loop.csv fixed.csv")
    process.close_output()
    expect process.wait_for_exit(1m) == 3
  })
}

test "a network with unreached parts is refused, and their marks are named" with scenarios {
  with_tool(() => {
    write_file("apart.csv", loop_observations + "P,Q,1,1\nX,Y,1,1\nR,Q,1,1\n")
    expect run_command("apart.csv fixed.csv") == CommandResult {
      exit_code: 1,
      stderr: "helmert: no benchmark reaches these marks: P, Q, R\n"
        + "helmert: no benchmark reaches these marks: X, Y\n",
    }
  })
}

test "a refusal names all of a large part" with scenarios {
  with_tool(() => {
    rows = List.filled_by(999, i => "P{i},P{i + 1},1,1\n").join("")
    names = List.filled_by(1000, i => "P{i}").join(", ")
    write_file("apart.csv", loop_observations + rows)
    expect run_command("apart.csv fixed.csv") == CommandResult {
      exit_code: 1,
      stderr: "helmert: no benchmark reaches these marks: {names}\n",
    }
  })
}
