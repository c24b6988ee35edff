// Checks the tolerance of 0.001 mm on the unrounded results for large networks, on real threads.
//
// They're too large for a model to solve, so each is built from its answer. Heights are the least
// squares solution just when the weighted residuals cancel at every mark, and a flow round a loop
// does cancel. So each loop gets a flow, and the observations are worked out from those.
import random
import /src/adjustment { Adjustment }
import /src/ranking
import /src/division { Home, Proposal }
import /src/network { Mark, Network, Observation }
import /src/provisional

const tolerance = 1e-6

// Rounding each of 100,000 differences can move the answer by this much, at the very worst.
const planting_error = 2e-7

// Nodal marks on a square, each joined to the next by a line of so many sections. The weights span
// so many powers of ten on each side of 1.
data Shape { title: Str, side: Size, sections: Size, decades: F64 }

data Planted { network: Network, heights: List<F64>, places: List<(Int, Int)> }

fn planted(shape: Shape, edit rng: random.Rng) -> Planted {
  Shape { side, sections, decades, .. } = shape
  var marks = Map<(Int, Int), ()>(), observations = List<Observation>()

  // The observations round the loop at each corner, with 1 for those that run clockwise and -1 for
  // the rest.
  var loops = Map<(Int, Int), List<(Size, F64)>>()
  for line in 0..side {
    for along in 0..(side - 1) * sections {
      (across, cell) = (line * sections, along / sections)
      for (start, end, right, left) in [
        ((across, along), (across, along + 1), (line, cell), (line - 1, cell)),
        ((along, across), (along + 1, across), (cell, line - 1), (cell, line)),
      ] {
        loops.get_or_insert(right, []).push((observations.size, 1.0))
        loops.get_or_insert(left, []).push((observations.size, -1.0))
        weight = 10.0.pow(decades * signed_unit(edit rng))
        observations.push(Observation {
          from: marks.position_or_insert(start, ()),
          to: marks.position_or_insert(end, ()),
          difference: 0.0,
          weight,
        })
      }
    }
  }

  var heights = List<F64>()
  for _ in 0..marks.size { heights.push(rng.float() * 9000.0) }
  for edit each in observations { each.difference = heights[each.to] - heights[each.from] }
  for (x, y), members in loops {
    if not (0 <= x < side - 1 and 0 <= y < side - 1) { continue }

    // Its weakest observation gets a residual of up to 5 mm.
    weakest =
      members.map(((at, _)) => observations[at].weight).min() else panic("a loop has observations")
    flow = weakest * 0.005 * signed_unit(edit rng)
    for (at, sign) in members {
      observations[at].difference -= sign * flow / observations[at].weight
    }
  }

  var named = List.filled_by(marks.size, at => Mark { name: "M{at}" })
  for at in [0, marks.size / 3, marks.size - 1] { named[at].fixed_height = heights[at] }
  Planted { network: Network { marks: named, observations }, heights, places: marks.keys() }
}

fn signed_unit(edit rng: random.Rng) -> F64 { 2.0 * rng.float() - 1.0 }

// Square blocks, with `cells` to a side. One mark in a hundred is put in any block at all.
fn tiles(places: [(Int, Int)], width: Int, cells: Int, edit rng: random.Rng) -> Proposal {
  var homes = List<Home>()
  for (x, y) in places {
    is_stray = rng.below(100) == 0
    homes.push(
      :block(
        if is_stray {
          rng.below(cells * cells)
        } else {
          x * cells / width * cells + y * cells / width
        }
      )
    )
  }

  Proposal { block_names: List.filled_by(cells * cells, block => "B{block}"), homes }
}

// Returns the largest of the errors, having checked each, so that a NaN can't slip by.
fn check_within(what: Str, limit: F64, errors: [F64]) -> F64 {
  for at, error in errors {
    if not (error.abs() <= limit) { panic("{what} {at} is off by {error}") }
  }

  errors.map(error => error.abs()).max() else panic("there's something to compare")
}

fn check_adjustment(title: Str, answer: Planted, found: Adjustment, whole: Adjustment) {
  Planted { network, heights, .. } = answer
  limit = tolerance - planting_error
  worst = check_within(
    "{title}: height",
    limit,
    List.filled_by(heights.size, at => found.heights[at].value - heights[at]),
  )
  _ = check_within("{title}: residual", limit, List.filled_by(network.observations.size, at => {
    each = network.observations[at]
    found.residuals[at].value - (heights[each.to] - heights[each.from] - each.difference)
  }))

  // These are for a sigma of 1 mm.
  _ = check_within("{title}: standard error", tolerance, List.filled_by(heights.size, at => {
    0.001 * (found.heights[at].cofactor.sqrt() - whole.heights[at].cofactor.sqrt())
  }))

  // The redundancies add up to the degrees of freedom, in any network.
  shares = List.filled_by(
    network.observations.size,
    at => network.observations[at].weight * found.residuals[at].cofactor,
  )
  freedom = network.observations.size - network.marks.count(mark => mark.fixed_height is none)
  _ = check_within("{title}: total redundancy", 1e-6, [shares.sum() - F64(freedom)])
  Console.print("{title}: {heights.size} heights, within {worst} m")
}

// --reject only trusts a division's choice because they all agree this closely.
fn check_precision(title: Str, network: Network, found: Adjustment, whole: Adjustment) {
  var largest = 0.0
  for each in whole.residuals { largest = max(largest, each.value.abs()) }
  for at, start in provisional.heights(network) {
    largest = max(largest, (whole.heights[at].value - start).abs())
  }

  size = network.observations.size
  residual = check_within(
    "{title}: residual's share",
    ranking.precision,
    List.filled_by(size, at => {
      (found.residuals[at].value - whole.residuals[at].value) / largest
    }),
  )
  redundancy = check_within("{title}: redundancy", ranking.precision, List.filled_by(size, at => {
    network.observations[at].weight * (found.residuals[at].cofactor - whole.residuals[at].cofactor)
  }))

  Console.print("{title}: as undivided, to {max(residual, redundancy)}")
}

fn main() {
  var rng = random.new(1)
  for shape in [
    Shape { title: "a city", side: 220, sections: 1, decades: 1.0 },
    Shape { title: "a country", side: 40, sections: 30, decades: 1.0 },
    Shape { title: "one long loop", side: 2, sections: 25_000, decades: 1.0 },
    Shape { title: "a city with any weights", side: 120, sections: 1, decades: 12.0 },
    Shape { title: "a country with any weights", side: 20, sections: 30, decades: 12.0 },
  ] {
    answer = planted(shape, edit rng)
    network = answer.network
    whole = adjustment.adjust(network, division.divide(network, division.one_block(network)))
    check_adjustment("{shape.title}, undivided", answer, whole, whole)
    for cells in [3, 12] {
      proposal = tiles(answer.places, (shape.side - 1) * shape.sections + 1, cells, edit rng)
      found = adjustment.adjust(network, division.divide(network, proposal))
      check_adjustment("{shape.title}, in {cells * cells} blocks", answer, found, whole)
      check_precision("{shape.title}, in {cells * cells} blocks", network, found, whole)
    }
  }
}
