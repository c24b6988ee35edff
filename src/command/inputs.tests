// Input files that the command's tests share.
import server/scenarios { write_file }
import ../division { Proposal }
import ../network { Network }

pub const loop_observations = "from,to,difference,length\nA,B,1.000,1\nB,C,2.000,2\nC,A,-3.006,3\n"

// The example in README.md, which has a blunder of 30 mm on line 13.
pub const town_observations: Str = embed "../../examples/observations.csv"
pub const mended_town_observations = town_observations.replace("24.6313", "24.6007")
pub const town_benchmarks: Str = embed "../../examples/benchmarks.csv"
pub const town_blocks: Str = embed "../../examples/blocks.csv"
pub const town_coordinates: Str = embed "../../examples/coordinates.csv"

pub fn write_town() {
  write_file("town.csv", town_observations)
  write_file("fixed.csv", town_benchmarks)
  write_file("blocks.csv", town_blocks)
  write_file("xy.csv", town_coordinates)
}

// The town, with a second blunder of half a meter on line 4.
pub fn write_worse_town() {
  write_town()
  write_file("town.csv", town_observations.replace("8.3266", "8.8266"))
}

// Four sections from A to B, each leveled forward and back.
pub const double_run = """
  from,to,difference,length
  A,P,1.2003,1
  P,A,-1.1999,1
  P,Q,0.7996,1
  Q,P,-0.8012,1
  Q,R,1.5001,1
  R,Q,-1.4997,1
  R,B,0.4998,1
  B,R,-0.5002,1

  """

// A is at 100 m, so the sections close if B is at 104 m.
pub fn write_double_run(observations: Str = double_run, height_of_b: Str = "104.000") {
  write_file("lines.csv", observations)
  write_file("fixed.csv", "mark,height\nA,100.000\nB,{height_of_b}\n")
}

pub fn write_survey(network: Network, proposal: Proposal) {
  var lines = "from,to,difference,weight\n", fixed = "mark,height\n", blocks = "mark,block\n"
  for each in network.observations {
    lines.add("M{each.from},M{each.to},{each.difference},{each.weight}\n")
  }

  for at, mark in network.marks {
    if mark.fixed_height is some(height) { fixed.add("M{at},{height}\n") }
    blocks.add(if proposal.homes[at] is :block(block) { "M{at},B{block}\n" } else { "M{at},\n" })
  }

  write_file("lines.csv", lines)
  write_file("fixed.csv", fixed)
  write_file("blocks.csv", blocks)
}
