import ./model
import ./samples { Survey, network_of, observe }

test "a spur is an only route, but not a repeated line or one between benchmarks" {
  lines = [observe(0, 1), observe(1, 2), observe(1, 3), observe(3, 4), observe(4, 3), observe(0, 2)]
  expect only_routes(network_of(5, [(0, 0.0), (2, 0.0)], lines)) == [4]
  expect only_routes(network_of(3, [(0, 0.0)], lines[..2])) == [2, 3]
  expect only_routes(network_of(3, [(0, 0.0), (2, 0.0)], lines[..2])) == []
}

test "the only routes are the lines that a walk can't do without" (survey: Survey) {
  network = survey.network()
  lines = network.observations.map(each => each.line)
  expect only_routes(network) == lines.filter(line => model.is_only_route(network, [line]))
}

test "a very long spur doesn't run out of stack" {
  size = 100_000
  spur = network_of(size + 1, [(0, 0.0)], List.filled_by(size, at => observe(at, at + 1)))
  expect only_routes(spur).size == size
}

test "a benchmark with nothing trusted is doubtful, unless it's the only one" {
  expect doubtful_marks(network_of(3, [(0, 0.0), (1, 0.0)], [observe(1, 2)]))
    == [true, false, false]
  expect doubtful_marks(network_of(3, [(0, 0.0)], [observe(1, 2)])) == [false, true, true]
}

test "the doubtful marks are the model's" (survey: Survey, picks: List<u8>) {
  network = survey.network()
  lines: List<Size> = picks.map(pick => 2 + Int(pick) % network.observations.size)
  expect doubtful_marks(model.without(network, lines))
    == List.filled_by(network.marks.size, mark => model.is_doubtful(network, lines, mark))
}
