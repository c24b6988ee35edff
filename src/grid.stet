// Divides marks into blocks along a grid that just covers them.
import ./division { Division, Home, Proposal }
import ./network { Network }

// Smaller blocks leave more of the work to the junction system, which one core solves.
const marks_per_block = 2000

// A square block's border is 4 times its side, and one that's over twice that is too long. That
// leaves room for a square mesh that's askew to the grid, whose borders reach about 6.
const max_border_sides = 8.0

pub data Point { x: F64, y: F64 }
pub type Cells = Int where it >= 1, "has to be at least 1"

// The grid has `cells` rows and as many columns. By default it has the usual number for its marks,
// but if such a grid would be slow, there's one cell.
pub fn proposal(network: Network, points: Map<Text, Point>, cells: Cells?) -> Proposal {
  if cells is some(count) { return cut(network, points, count) }
  usual = cut(network, points, usual_cells(network.marks.count(mark => not mark.is_benchmark())))
  if has_long_border(network, division.divide(network, usual)) {
    cut(network, points, 1)
  } else {
    usual
  }
}

// The blocks have names such as r1c2, and go row by row from the least y and x. Benchmarks are left
// out, since they're junctions anyway.
fn cut(network: Network, points: Map<Text, Point>, count: Cells) -> Proposal {
  marks = network.marks
  placed = List.filled_by(marks.size, at => at).filter(at => not marks[at].is_benchmark())
  places = placed.map(at => {
    points.get(marks[at].name) else panic("the caller checks that each mark is listed")
  })

  rows = bands(places.map(point => point.y), count)
  columns = bands(places.map(point => point.x), count)
  in_order = List.filled_by(placed.size, at => ((rows[at], columns[at]), placed[at])).sorted()
  var blocks = Map<(Int, Int), ()>(), homes = List.filled(marks.size, Home.junctions)
  for (cell, mark) in in_order { homes[mark] = :block(blocks.position_or_insert(cell, ())) }
  Proposal { block_names: blocks.keys().map(((row, column)) => "r{row + 1}c{column + 1}"), homes }
}

// Whether some block's observations reach far more junctions than a square of its size has around
// it. Its time grows with the cube of their number. This goes by the observations, since the shape
// of a cell says little when x and y are in different units.
fn has_long_border(network: Network, divided: Division) -> Bool {
  for block, observations in divided.observations.by_block {
    var border = Set<Size>()
    for at in observations {
      for mark in [network.observations[at].from, network.observations[at].to] {
        if divided.homes[mark] is :junctions and not network.marks[mark].is_benchmark() {
          border.add(mark)
        }
      }
    }

    side = F64(max(divided.marks.by_block[block].size, marks_per_block)).sqrt()
    if F64(border.size) > max_border_sides * side { return true }
  }

  false
}

// The fewest that give a cell no more than `marks_per_block` on average.
fn usual_cells(mark_count: Size) -> Cells {
  max(mark_count - 1, 0).floor_div(marks_per_block).isqrt() + 1
}

// Cuts the range of the values into equal bands, and returns each value's. A value on a line goes
// in the band above it, except that the greatest closes the last band.
fn bands(values: [F64], count: Cells) -> List<Int> {
  low = values.min() else return []
  high = values.max() else return []
  if low == high { return List.filled(values.size, 0) }
  values.map(value => ((value - low) * F64(count) / (high - low)).to_int_clamped(0, count - 1))
}
