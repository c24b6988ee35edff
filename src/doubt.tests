import ./model
import ./samples { Runs, Survey, leveled_again, network_of, observe }

// The lines of the sections that are only routes, and then those that are by themselves.
fn listed(network: Network) -> (List<Size>, List<Size>) {
  found = only_routes(network)
  (found.sections.keys(), found.observations.keys())
}

test "a spur is an only route, a repeated one as a section, but no line between benchmarks" {
  lines = [observe(0, 1), observe(1, 2), observe(1, 3), observe(3, 4), observe(4, 3), observe(0, 2)]
  expect listed(network_of(5, [(0, 0.0), (2, 0.0)], lines)) == ([4, 5, 6], [4])
  expect listed(network_of(3, [(0, 0.0)], lines[..2])) == ([2, 3], [2, 3])
  expect listed(network_of(3, [(0, 0.0), (2, 0.0)], lines[..2])) == ([], [])
}

test "the only routes are the lines that a walk can't do without" (
  survey: Survey,
  runs: List<Runs>,
) {
  network = each(survey.network(), leveled_again(survey.network(), runs))
  (sections, observations) = listed(network)
  lines = network.observations.map(each => each.line)
  expect observations == lines.filter(line => model.is_only_route(network, [line]))
  expect sections
    == network.observations
      .filter(each => model.is_only_route(network, model.section(network, each)))
      .map(each => each.line)
}

test "a very long spur doesn't run out of stack" {
  size = 100_000
  spur = network_of(size + 1, [(0, 0.0)], List.filled_by(size, at => observe(at, at + 1)))
  expect only_routes(spur).observations.size == size
}

test "a benchmark with nothing trusted is doubtful, unless it's the only one" {
  expect doubtful_marks(network_of(3, [(0, 0.0), (1, 0.0)], [observe(1, 2)]))
    == [true, false, false]
  expect doubtful_marks(network_of(3, [(0, 0.0)], [observe(1, 2)])) == [false, true, true]
}

test "the doubtful marks are the model's" (survey: Survey, picks: List<u8>) {
  network = survey.network()
  lines: List<Size> = picks.map(pick => 2 + Int(pick) % network.observations.size)
  expect doubtful_marks(model.without(network, lines))
    == List.filled_by(network.marks.size, mark => model.is_doubtful(network, lines, mark))
}
