import ./samples { Layout, Survey, network_of, observe }

fn proposing(blocks: [Size]) -> Proposal {
  Proposal { block_names: ["west", "east"], homes: blocks.map(block => Home.block(block)) }
}

// 0 - 1 - 2 - 3
// |   |   |   |
// 4 - 5 - 6 - 7
test "a border's junctions are on one side of it" {
  pairs = [(0, 1), (1, 2), (2, 3), (5, 4), (6, 5), (7, 6), (0, 4), (1, 5), (2, 6), (3, 7)]
  network = network_of(8, [(0, 10.0)], pairs.map(((a, b)) => observe(a, b)))
  division = divide(network, proposing([0, 0, 1, 1, 0, 0, 1, 1]))
  expect division.marks == Groups { by_block: [[1, 4, 5], [3, 7]], junctions: [0, 2, 6] }
  expect division.observations
    == Groups { by_block: [[0, 1, 3, 4, 6, 7], [2, 5, 9]], junctions: [8] }
}

test "a hub becomes a junction, and not its spokes" {
  network = network_of(4, [], [observe(0, 1), observe(2, 0), observe(0, 3)])
  expect divide(network, proposing([0, 1, 1, 1])).marks.junctions == [0]
}

test "a mark only leaves its proposed block if it's a benchmark or on a border" (
  survey: Survey,
  layout: Layout,
) {
  network = survey.network()
  proposed = layout.proposal().homes
  for mark, home in divide(network, layout.proposal()).homes {
    is_on_border = network.observations.any(each => {
      (each.from == mark or each.to == mark)
        and proposed[each.from] is :block(a)
        and proposed[each.to] is :block(b)
        and a != b
    })

    expect home == proposed[mark] or network.marks[mark].is_benchmark() or is_on_border
  }
}
