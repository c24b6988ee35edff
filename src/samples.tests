// Networks for the tests of several modules.
import ./division { Home, Proposal }
import ./network { Mark, Network, Observation }

// With so few marks, generated observations often repeat and form loops.
pub const mark_count = 9
pub type SampleMark = Int where 0 <= it < mark_count

// The marks are called M0, M1 and so on. The observations are on the lines below a header.
pub fn network_of(
  size: Size,
  benchmarks: [(Int, F64)],
  take observations: List<Observation>,
) -> Network {
  var marks = List.filled_by(size, mark => Mark { name: "M{mark}" })
  for (mark, height) in benchmarks { marks[mark].fixed_height = height }
  for at, edit each in observations { each.line = at + 2 }
  Network { marks, observations }
}

pub fn observe(from: Size, to: Size, difference: F64 = 0.0, weight: F64 = 1.0) -> Observation {
  Observation { from, to, difference, weight }
}

type Millimeters = Int where -50_000 <= it <= 50_000
type Tenths = Int where 1 <= it <= 200
pub data Line { from: SampleMark, to: SampleMark, difference: Millimeters, weight: Tenths }

// What a network is generated from.
pub data Survey { benchmarks: List<(SampleMark, Millimeters)>, lines: List<Line> }

// Returns a network that benchmarks reach. M0 is always one, and a mark that no line ties to an
// earlier mark gets a line from the one before it.
pub fn Survey.network(self) -> Network {
  var observations = @lines
    .filter(line => line.from != line.to)
    .map(
      line => observe(line.from, line.to, F64(line.difference) / 1000.0, F64(line.weight) / 10.0)
    )
  for mark in 1..mark_count {
    if not observations.any(each => max(each.from, each.to) == mark) {
      observations.push(observe(mark - 1, mark, 0.5))
    }
  }

  benchmarks = @benchmarks.map(((mark, height)) => (Int(mark), F64(height) / 1000.0))
  network_of(mark_count, [(0, 100.0)] + benchmarks, observations)
}

// How many times a line is leveled.
pub type Runs = Int where 1 <= it <= 3

// Repeats each line as `runs` says, in alternate directions and further down the file. One that
// `runs` leaves out is leveled forward and back.
pub fn leveled_again(network: Network, runs: [Runs]) -> Network {
  var observations = copy network.observations
  for run in 2..=3 {
    for at, each in network.observations {
      if run > (runs.get(at) else 2) { continue }
      back = observe(each.to, each.from, -each.difference, each.weight)
      observations.push(Observation {
        ..if run == 2 { back } else { each },
        line: observations.size + 2,
      })
    }
  }

  Network { ..network, observations }
}

pub fn is_close(a: F64, b: F64) -> Bool { (a - b).abs() <= 1e-9 }

const block_count = 3
type SampleBlock = Int where 0 <= it < block_count

// A block for each mark, or none to make it a junction. Marks that are left out go in runs of
// three.
pub data Layout { blocks: List<SampleBlock?> }

pub fn Layout.proposal(self) -> Proposal {
  homes = List.filled_by(mark_count, mark => {
    if mark >= @blocks.size { return Home.block(mark / 3) }
    if @blocks[mark] is some(block) { Home.block(block) } else { Home.junctions }
  })

  Proposal { block_names: List.filled_by(block_count, block => "B{block}"), homes }
}
