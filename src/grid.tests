import ./network { Observation }
import ./samples { network_of, observe }

test bands {
  [-10.0, -0.1, 0.0, 10.0], 2 => [0, 0, 1, 1]
  [3.0, 9.0, 6.0], 1          => [0, 0, 0]
  [5.0, 5.0], 4               => [0, 0]
  [], 4                       => []
}

test usual_cells {
  0    => 1
  2000 => 1
  2001 => 2
  8000 => 2
  8001 => 3
}

test "any count of cells has room for every value" (count: Cells, values: List<i32>) {
  expect bands(values.map(value => F64(value)), count).all(band => 0 <= band < count)
}

test "blocks go row by row, and neither benchmarks nor unobserved marks stretch the grid" {
  places = [(900.0, 900.0), (10.0, 10.0), (0.0, 0.0), (10.0, 4.0), (4.0, 1.0), (-900.0, 0.0)]
  var points = Map<Text, Point>()
  for at, (x, y) in places { points["M{at}"] = Point { x, y } }
  expect proposal(network_of(5, [(0, 1.0)], []), points, 2) == Proposal {
    block_names: ["r1c1", "r1c2", "r2c2"],
    homes: [:junctions, :block(2), :block(0), :block(1), :block(0)],
  }
}

test "a railway gets one cell by default, and any that it asks for" {
  var points = Map<Text, Point>(), lines = List<Observation>()
  for mark in 0..3000 {
    points["M{mark}"] = Point { x: F64(mark / 2), y: F64(mark % 2) }
    if mark >= 2 { lines.push(observe(mark - 2, mark)) }
    if mark % 2 == 1 { lines.push(observe(mark - 1, mark)) }
  }

  network = network_of(3000, [(0, 1.0)], lines)
  expect proposal(network, points, none).block_names == ["r1c1"]
  expect proposal(network, points, 2).block_names == ["r1c1", "r1c2", "r2c1", "r2c2"]
}

test "a border is long beyond 357 junctions, or more for a large block, less any benchmarks" {
  (interior, border, benchmarks, is_long) = each(
    (1, 357, 0, false),
    (1, 358, 0, true),
    (1, 358, 1, false),
    (2500, 400, 0, false),
    (2500, 401, 0, true),
  )

  // Each of the junctions is leveled forward and back from the first interior mark.
  lines = List
    .filled_by(border, mark => mark)
    .flat_map(mark => [observe(mark, border), observe(border, mark)])
  network = network_of(border + interior, List.filled_by(benchmarks, mark => (mark, 1.0)), lines)
  homes = List.filled(border, Home.junctions) + List.filled(interior, Home.block(0))
  divided = division.divide(network, Proposal { block_names: ["only"], homes })
  expect has_long_border(network, divided) == is_long
}
