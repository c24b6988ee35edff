import ./equation { equation_of, node_of }
import ./model
import ./samples { SampleMark, Survey, is_close, mark_count }

test "two lines in a row reduce to one, of their total length and difference" {
  equations = [
    Equation { from: 4, to: 7, weight: 1.0, moment: 1.0 * 2.0 },
    Equation { from: 9, to: 7, weight: 1.0 / 3.0, moment: -6.0 / 3.0 },
  ]

  [only] = reduce(equations, [7]).remaining().filter(each => each.weight > 0.0)
    else panic("one equation is left")
  expect only.from == 4 and only.to == 9
  expect is_close(only.weight, 1.0 / 4.0) and is_close(only.moment / only.weight, 8.0)
}

test "reducing, solving and recovering gives the undivided solution" (
  survey: Survey,
  kept: List<SampleMark>,
) {
  network = survey.network()
  expected = model.undivided(network)
  unknowns = List<Size>
    .filled_by(mark_count, mark => mark)
    .filter(mark => not network.marks[mark].is_benchmark())
  equations = network.observations.filter_map(each => equation_of(network, each))

  inner = reduce(equations, unknowns.filter(mark => not kept.any(each => each == mark)))
  outer = reduce(inner.remaining(), unknowns.filter(mark => kept.any(each => each == mark)))
  solution = inner.recover(outer.solve())

  for mark in unknowns {
    expect is_close(solution.height(mark), expected.heights[mark])
    expect is_close(solution.cofactor(mark, datum), expected.inverse[mark][mark])
  }

  for each in network.observations {
    cofactor = solution.cofactor(node_of(network, each.from), node_of(network, each.to))
    expect is_close(cofactor, expected.cofactor(each.from, each.to))
  }
}

// In a normal matrix, 1e12 + 1e-12 would round to 1e12, which is singular.
test "the strongest lines can hang from the weakest" {
  reduction = reduce(
    [
      Equation { from: datum, to: 0, weight: 1e-12, moment: 1e-12 * 500.0 },
      Equation { from: 0, to: 1, weight: 1e12, moment: 1e12 * 2.0 },
      Equation { from: 1, to: 0, weight: 1e12, moment: 1e12 * -2.004 },
    ],
    [0, 1],
  )

  solution = reduction.solve()
  expect is_close(solution.height(0), 500.0) and is_close(solution.height(1), 502.002)
  expect is_close(solution.cofactor(0, 1) * 1e12, 0.5)
  expect is_close(solution.cofactor(1, datum) / 1e12, 1.0)
}
