// How a list of marks is printed, so that one name can't pass for several.
import csv
import server/scenarios { CommandResult, run_command, write_file }
import ../main { with_tool }
import ./inputs { loop_observations }
import ./outputs { report_of }

test "a name with a comma isn't mistaken for two marks in a refusal" with scenarios {
  with_tool(() => {
    write_file("apart.csv", loop_observations + "\"B, C\",R,1,1\n")
    expect run_command("apart.csv fixed.csv") == CommandResult {
      exit_code: 1,
      stderr: "helmert: no benchmark reaches these marks: \"B, C\", R\n",
    }
  })
}

type Piece = letter | comma | quote | space
type Pieces = List<Piece> where it.size <= 4

table piece_text(piece: Piece) -> Str {
  :letter => "x"
  :comma  => ","
  :quote  => "\""
  :space  => " "
}

fn csv_text(header: Str, names: [Text], rest: Str) -> Text {
  "{header}\n" + names.map(name => "\"{name.replace("\"", "\"\"")}\",{rest}\n").join("")
}

// Reads the rest of the line after `label` as a row of CSV.
fn names_after(printed: Str, label: Str) -> List<Text> {
  (_, some(rest)) = printed.cut_text(label) else panic("the label is printed")
  line = csv.repair(rest.cut('\n').0, ',', csv.Leniency { trim_around_quotes: true })
  csv.rows(line, ',')[0].map(name => "{name.trim()}")
}

test "every list of names that's printed reads back as those names" (spellings: [Pieces; 3])
    with scenarios {
  spelled = spellings.map(pieces => "{pieces.map(piece => piece_text(piece)).join("").trim()}")
  names = Set.of(spelled.filter(name => not name.is_empty()) + ["last"]).keys()
  with_tool(() => {
    write_file("hub.csv", csv_text("from,to,difference,length", names, "Hub,1,1"))
    unreached = run_command("hub.csv fixed.csv").stderr
    expect names_after(unreached, "these marks: ") == [names[0], "Hub"] + names[1..]

    write_file("spurs.csv", csv_text("from,to,difference,length", names, "A,1,1"))
    write_file("blocks.csv", "mark,block\n")
    unlisted = run_command("spurs.csv fixed.csv --blocks blocks.csv").stderr
    expect names_after(unlisted, "aren't listed: ") == names

    write_file("spare.csv", csv_text("mark,height", names + ["A"], "100"))
    expect names_after(report_of("loop.csv spare.csv"), "not observed  ") == names
  })
}
