// A leveling network. Heights are in meters, and a mark is known by its position in `marks`.

pub data Mark {
  name: Text,
  fixed_height: F64? = none,  // Only a benchmark has one.
}

pub data Observation {
  from: Size,
  to: Size,
  difference: F64,  // The height of `to`, less the height of `from`.
  weight: F64,
  line: Size = 0,  // Where it is in the surveyor's file.
}

pub data Network { marks: List<Mark>, observations: List<Observation> }
  where observations.all(each => each.from < marks.size and each.to < marks.size)

pub fn Mark.is_benchmark(self) -> Bool { @fixed_height is not none }

// Returns the network less the observation at `at`. It keeps every mark.
pub fn Network.without(take self, at: Size) -> Network {
  require at < @observations.size

  claim identical(result.marks, @marks)
  claim identical(result.observations, @observations[..at] + @observations[at + 1..])

  _ = @observations.remove(at)
  self
}
