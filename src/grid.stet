// Divides marks into blocks along a grid that just covers them.
import ./network { Network }

// Smaller blocks leave more of the work to the junction system, which one core solves.
const marks_per_block = 2000

pub data Point { x: F64, y: F64 }
pub type Cells = Int where it >= 1, "has to be at least 1"

// Returns the name of each mark's block, such as r1c2, row by row from the least y and x. The grid
// has `cells` rows and as many columns. Benchmarks are left out, since they're junctions anyway.
pub fn blocks(network: Network, points: Map<Text, Point>, cells: Cells?) -> Map<Text, Text?> {
  placed = network.marks.filter(mark => not mark.is_benchmark()).map(mark => {
    (mark.name, points.get(mark.name) else panic("the caller checks that each mark is listed"))
  })

  count = cells else default_cells(placed.size)
  rows = bands(placed.map(((_, point)) => point.y), count)
  columns = bands(placed.map(((_, point)) => point.x), count)
  var names = Map<Text, Text?>()
  for (row, column, at) in List.filled_by(placed.size, at => (rows[at], columns[at], at)).sorted() {
    names[placed[at].0] = "r{row + 1}c{column + 1}"
  }

  names
}

// The fewest that give a cell no more than `marks_per_block` on average.
fn default_cells(mark_count: Size) -> Cells {
  max(mark_count - 1, 0).floor_div(marks_per_block).isqrt() + 1
}

// Cuts the range of the values into equal bands, and returns each value's. A value on a line goes
// in the band above it, except that the greatest closes the last band.
fn bands(values: [F64], count: Cells) -> List<Int> {
  low = values.min() else return []
  high = values.max() else return []
  if low == high { return List.filled(values.size, 0) }
  values.map(value => ((value - low) * F64(count) / (high - low)).to_int_clamped(0, count - 1))
}
