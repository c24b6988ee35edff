// Networks for the tests of several modules.
import ./network { Mark, Network, Observation }

// With so few marks, generated observations often repeat and form loops.
pub const mark_count = 9
pub type SampleMark = Int where 0 <= it < mark_count

// The marks are called M0, M1 and so on.
pub fn network_of(
  size: Size,
  benchmarks: [(Int, F64)],
  take observations: List<Observation>,
) -> Network {
  var marks = List.filled_by(size, mark => Mark { name: "M{mark}" })
  for (mark, height) in benchmarks { marks[mark].fixed_height = height }
  Network { marks, observations }
}

pub fn observe(from: Size, to: Size, difference: F64 = 0.0, weight: F64 = 1.0) -> Observation {
  Observation { from, to, difference, weight }
}
