import ./samples { SampleMark, mark_count, network_of, observe }

fn named_parts(network: Network) -> List<List<Text>> {
  check(network) catch e { return e.parts }
  []
}

test "each part without a benchmark is named" {
  observations = [observe(0, 1), observe(5, 2), observe(3, 4), observe(6, 5)]
  expect named_parts(network_of(7, [(1, 0.0)], observations)) == [["M2", "M5", "M6"], ["M3", "M4"]]
  expect named_parts(network_of(7, [(1, 0.0), (4, 0.0), (6, 0.0)], observations)) == []
}

test "the named marks are those that a walk from the benchmarks misses" (
  benchmarks: List<SampleMark>,
  pairs: List<(SampleMark, SampleMark)>,
) {
  var walked = Set.of(benchmarks)
  for _ in 0..mark_count {
    for (a, b) in pairs {
      if walked.has(a) or walked.has(b) { walked.extend([a, b]) }
    }
  }

  var missed = List<Text>()
  for mark in 0..mark_count {
    if not walked.has(mark) { missed.push("M{mark}") }
  }

  network = network_of(
    mark_count,
    benchmarks.map(mark => (Int(mark), 0.0)),
    pairs.map(((a, b)) => observe(a, b)),
  )
  expect named_parts(network).flatten().sorted() == missed
}
