// The refusal of a network with parts that no benchmark reaches.
import server/scenarios { CommandResult, run_command, write_file }
import ../main { with_tool }
import ../samples { SampleMark }
import ./inputs { loop_observations, town_observations, write_town }

test "a network with unreached parts is refused, and their marks are named" with scenarios {
  with_tool(() => {
    write_file("apart.csv", loop_observations + "P,Q,1,1\nX,Y,1,1\nR,Q,1,1\n")
    expect run_command("apart.csv fixed.csv") == CommandResult {
      exit_code: 1,
      stderr: "helmert: no benchmark reaches these marks: P, Q, R\n"
        + "helmert: no benchmark reaches these marks: X, Y\n",
    }
  })
}

test "one unreached part is enough, though two benchmarks hold the rest" with scenarios {
  with_tool(() => {
    write_town()
    write_file("town.csv", town_observations + "Quay,Lock,0.4120,0.6\nLock,Weir,0.2210,0.4\n")
    expect run_command("town.csv fixed.csv") == CommandResult {
      exit_code: 1,
      stderr: "helmert: no benchmark reaches these marks: Quay, Lock, Weir\n",
    }
  })
}

test "a refusal names all of a large part" with scenarios {
  with_tool(() => {
    rows = List.filled_by(999, i => "P{i},P{i + 1},1,1\n").join("")
    names = List.filled_by(1000, i => "P{i}").join(", ")
    write_file("apart.csv", loop_observations + rows)
    expect run_command("apart.csv fixed.csv") == CommandResult {
      exit_code: 1,
      stderr: "helmert: no benchmark reaches these marks: {names}\n",
    }
  })
}

// The marks of each part, all in the order of their first mention, by a walk from each mark.
fn walked_parts(pairs: [(SampleMark, SampleMark)]) -> List<List<SampleMark>> {
  var mentioned = List<SampleMark>(), parts = List<List<SampleMark>>()
  for (a, b) in pairs {
    mentioned.push_unique(a)
    mentioned.push_unique(b)
  }

  for start in mentioned {
    var walked = Set.of([start])
    for _ in mentioned {
      for (a, b) in pairs {
        if walked.has(a) or walked.has(b) { walked.extend([a, b]) }
      }
    }

    parts.push_unique(mentioned.filter(mark => walked.has(mark)))
  }

  parts
}

// With few observations, a network is usually in several parts.
type FewPairs = List<(SampleMark, SampleMark)> where it.size <= 7
type FewMarks = List<SampleMark> where it.size <= 2

test "any refusal has a line for each part that a walk finds no benchmark in" (
  lines: FewPairs,
  benchmarks: FewMarks,
) with scenarios {
  pairs = (lines + [(0, 1)]).filter(((a, b)) => a != b)
  expected = walked_parts(pairs)
    .filter(marks => not marks.any(mark => benchmarks.has(mark)))
    .map(marks => {
      "helmert: no benchmark reaches these marks: {marks.map(mark => "M{mark}").join(", ")}\n"
    })

  with_tool(() => {
    write_file(
      "lines.csv",
      "from,to,difference,length\n" + pairs.map(((a, b)) => "M{a},M{b},1,1\n").join(""),
    )
    write_file(
      "fixed.csv",
      "mark,height\n" + Set.of(benchmarks).map(mark => "M{mark},5\n").join(""),
    )
    outcome = run_command("lines.csv fixed.csv")
    if expected.is_empty() {
      expect outcome.exit_code == 0
    } else {
      expect outcome == CommandResult { exit_code: 1, stderr: expected.join("") }
    }
  })
}
