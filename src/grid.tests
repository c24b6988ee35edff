import ./samples { network_of }

test bands {
  [-10.0, -0.1, 0.0, 10.0], 2 => [0, 0, 1, 1]
  [3.0, 9.0, 6.0], 1          => [0, 0, 0]
  [5.0, 5.0], 4               => [0, 0]
  [], 4                       => []
}

test default_cells {
  0    => 1
  2000 => 1
  2001 => 2
  8000 => 2
  8001 => 3
}

test "any count of cells has room for every value" (count: Cells, values: List<i32>) {
  expect bands(values.map(value => F64(value)), count).all(band => 0 <= band < count)
}

test "blocks go row by row, and neither benchmarks nor unobserved marks stretch the grid" {
  places = [(900.0, 900.0), (10.0, 10.0), (0.0, 0.0), (10.0, 4.0), (4.0, 1.0), (-900.0, 0.0)]
  var points = Map<Text, Point>()
  for at, (x, y) in places { points["M{at}"] = Point { x, y } }
  names = blocks(network_of(5, [(0, 1.0)], []), points, 2)
  expect names.map((mark, block) => "{mark} {block else "-"}")
    == ["M2 r1c1", "M4 r1c1", "M3 r1c2", "M1 r2c2"]
}
