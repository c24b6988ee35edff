// Dividing by the surveyor's own blocks, with --blocks.
import server/scenarios { CommandResult, run_command, write_file }
import ../main { with_tool }
import ./inputs { town_blocks, write_town }
import ./outputs { expect_progress, report_of, results, rows_of, section }

test "the surveyor's blocks give the undivided results, and each one's progress" with scenarios {
  with_tool(() => {
    write_town()
    divided = run_command("town.csv fixed.csv --blocks blocks.csv")
    expect divided.exit_code == 0
    expect results(divided.stdout) == results(report_of("town.csv fixed.csv"))
    expect rows_of(divided.stdout, "Blocks") == ["west 3 7 0", "east 2 6 1"]
    expect section(divided.stdout, "Heights").count(line => line.ends_with(" junction")) == 2
    expect_progress(divided.stderr, ["west", "east"])
  })
}

test "a division has to list every mark but the benchmarks, and may list more" with scenarios {
  with_tool(() => {
    write_file("blocks.csv", "mark,block\nb,x\n")
    expect run_command("loop.csv fixed.csv --blocks blocks.csv") == CommandResult {
      exit_code: 1,
      stderr: "helmert: blocks.csv: these marks aren't listed: B, C\n",
    }

    // Every mark is a junction here, so there's no block at all.
    write_file("blocks.csv", "mark,block\nB,\nC,\nZ,x\n")
    report = report_of("loop.csv fixed.csv --blocks blocks.csv")
    expect results(report) == results(report_of("loop.csv fixed.csv"))
    expect section(report, "Blocks").size == 1
    expect section(report, "Summary").has("listed but not observed Z")
  })
}

test "a mark that's left out is refused, but not one whose block is blank" with scenarios {
  with_tool(() => {
    write_town()
    write_file("blocks.csv", town_blocks.replace("School,east\n", ""))
    expect run_command("town.csv fixed.csv --blocks blocks.csv") == CommandResult {
      exit_code: 1,
      stderr: "helmert: blocks.csv: these marks aren't listed: School\n",
    }
  })
}

test "a block whose marks are all in another block too is reported" with scenarios {
  with_tool(() => {
    write_town()
    write_file(
      "blocks.csv",
      "mark,block\nMill,west\nChurch,west\nDepot,west\nBridge,west\nFord,west\n"
        + "Bridge,river\nFord,river\nSchool,east\nTower,east\n",
    )
    outcome = run_command("town.csv fixed.csv --blocks blocks.csv")
    expect rows_of(outcome.stdout, "Blocks") == ["west 3 7 0", "river 0 0 0", "east 2 6 1"]
    expect results(outcome.stdout) == results(report_of("town.csv fixed.csv"))
    expect_progress(outcome.stderr, ["west", "river", "east"])
  })
}

test "blocks come in the order of their first row that has an observed mark" with scenarios {
  with_tool(() => {
    write_town()
    write_file(
      "shared.csv",
      "mark,block\nQuarry,north\nFord,river\nFord,\nBridge,east\nBridge,west\n"
        + "Mill,west\nChurch,west\nDepot,west\nSchool,east\nTower,east\n",
    )
    report = report_of("town.csv fixed.csv --blocks shared.csv --sigma 1 --reject 4")
    expect rows_of(report, "Blocks") == ["river 0 0 0", "east 2 5 0", "west 3 7 0"]
    expect section(report, "Summary").has("listed but not observed Quarry")

    usual = report_of("town.csv fixed.csv --blocks blocks.csv --sigma 1 --reject 4")
    expect report.cut_text("Rejected").1 == usual.cut_text("Rejected").1
  })
}

// A is the benchmark, B to D are on spurs from it, and Z isn't observed.
type ListedMark = Int where 0 <= it < 5
type ListedBlock = Int where 0 <= it < 4
type BlockRows = List<(ListedMark, ListedBlock?)> where it.size <= 8

test "any block with an observed mark is reported once, in the order of its first such row" (
  drawn: BlockRows,
  is_rejecting: Bool,
) with scenarios {
  var rows: List<(Text, Text)> = drawn.map(((mark, block)) => {
    ("{["A", "B", "C", "D", "Z"][mark]}", block.map(number => "K{number}") else "")
  })

  for mark in ["B", "C", "D"] {
    if not rows.any(row => row.0 == mark) { rows.push((mark, "")) }
  }

  var names = List<Text>()
  for (mark, block) in rows {
    if mark != "Z" and block != "" { names.push_unique(block) }
  }

  // No spur crosses between blocks, so a mark is interior if all of its rows agree.
  expected = names.map(name => {
    interior = ["B", "C", "D"].count(mark => rows.all(row => row.0 != mark or row.1 == name))
    "{name} {interior} {interior} 0"
  })

  with_tool(() => {
    write_file("spurs.csv", "from,to,difference,length\nA,B,1,1\nA,C,2,1\nA,D,3,1\n")
    write_file("blocks.csv", "mark,block\n" + rows.map(row => "{row.0},{row.1}\n").join(""))
    options = if is_rejecting { "--reject 0" } else { "" }
    outcome = run_command("spurs.csv fixed.csv --blocks blocks.csv {options}")
    expect rows_of(outcome.stdout, "Blocks") == expected
    expect_progress(outcome.stderr, names)
  })
}
