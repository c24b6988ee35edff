// Runs the real main on a simulated machine. The tests of each subject are in a file of their own
// in command/, and those here are of failures outside the program.
import server/scenarios { CommandResult, run_command, start_command }
import ./command/inputs { loop_observations }

// Every scene starts with loop.csv, and with its benchmark in fixed.csv.
pub fn with_tool(scene: fn()) {
  scenarios.run(
    main,
    autostart: false,
    files: [("loop.csv", loop_observations), ("fixed.csv", "mark,height\nA,100\n")],
    scene,
  )
}

test "a missing file or operand exits with 2" with scenarios {
  with_tool(() => {
    expect run_command("x fixed.csv")
      == CommandResult { exit_code: 2, stderr: "helmert: x: no such file or folder\n" }
    expect run_command("loop.csv").exit_code == 2
  })
}

test "a report that can't be written exits with 3" with scenarios {
  with_tool(() => {
    process = start_command("loop.csv fixed.csv")
    process.close_output()
    expect process.wait_for_exit(1m) == 3
  })
}
