import random
import sim { always }
import ./division { Home, Proposal, divide }
import ./model
import ./samples { Layout, Survey, is_close, network_of, observe }

fn expect_undivided(network: Network, adjustment: Adjustment) {
  expected = model.undivided(network)
  expect adjustment.heights.size == network.marks.size
  for mark, height in adjustment.heights {
    expect is_close(height.value, expected.heights[mark])
    expect is_close(height.cofactor, expected.inverse[mark][mark])
    if network.marks[mark].fixed_height is some(fixed) {
      expect height == Estimate { value: fixed, cofactor: 0.0 }
    }
  }

  expect adjustment.residuals.size == network.observations.size
  for index, each in network.observations {
    residual = adjustment.residuals[index]
    difference = expected.heights[each.to] - expected.heights[each.from]
    expect is_close(residual.value, difference - each.difference)
    expect is_close(residual.cofactor, 1.0 / each.weight - expected.cofactor(each.from, each.to))
  }
}

test "any division gives the undivided solution" (survey: Survey, layout: Layout) {
  network = survey.network()
  expect_undivided(network, adjust(network, divide(network, layout.proposal())))
}

test "every order of finishing gives the undivided solution" (survey: Survey, layout: Layout) {
  network = survey.network()
  division = divide(network, layout.proposal())
  reductions = blocks_of(division).map(block => reduce_block(network, division, block))
  for order in [[0, 1, 2], [0, 2, 1], [1, 0, 2], [1, 2, 0], [2, 0, 1], [2, 1, 0]] {
    with Junctions = junctions.System.new() {
      for block in order {
        _ = junctions.add_block(block, reductions[block].remaining())
      }

      expect_undivided(network, complete(network, division, reductions))
    }
  }
}

// A ragged mesh, in which each mark is tied to a recent one, and many to one in the row above.
fn mesh(width: Size, size: Size, edit rng: random.Rng) -> Network {
  var observations = List<Observation>(), benchmarks = List<(Int, F64)>()
  for mark in 1..size {
    var others: List<Int> = [max(mark - 1 - rng.below(2), 0)]
    if mark >= width and rng.below(4) > 0 { others.push(mark - width) }
    for other in others {
      observations.push(observe(other, mark, rng.float() * 20.0 - 10.0, 0.1 + rng.float() * 5.0))
    }
  }

  for _ in 0..=rng.below(4) { benchmarks.push((rng.below(size), rng.float() * 100.0)) }
  network_of(size, benchmarks, observations)
}

type BlockCount = Int where 1 <= it <= 12

test "a mesh gives the undivided solution, with many blocks finishing in any order" (
  seed: u64,
  block_count: BlockCount,
) {
  var rng = random.new(seed)
  network = mesh(10, 120, edit rng)
  division = divide(network, Proposal {
    block_names: List.filled_by(block_count, block => "B{block}"),
    homes: List.filled_by(120, mark => Home.block((mark / 30 * 3 + mark % 10 / 4) % block_count)),
  })

  reductions = blocks_of(division).map(block => reduce_block(network, division, block))
  var order = blocks_of(division)
  rng.shuffle(edit order)
  with Junctions = junctions.System.new() {
    for block in order {
      _ = junctions.add_block(block, reductions[block].remaining())
    }

    expect_undivided(network, complete(network, division, reductions))
  }
}

test "blunders that add up along a route don't cost the heights their precision" {
  size = 20_000
  pairs = List.filled_by(size, at => {
    [observe(at, at + 1, 9999.7, 0.3), observe(at, at + 1, -9999.5, 0.3)]
  })

  network = network_of(size + 1, [(0, 0.0)], pairs.flat_map(pair => [pair[0], pair[1]]))
  for at, height in adjust(network, divide(network, division.one_block(network))).heights {
    expect (height.value - 0.1 * F64(at)).abs() <= 1e-6
  }
}

// Three blocks of two marks each, which all add to the same pairs of the junctions M0, M1 and M2.
fn contested() -> (Network, Division) {
  var observations: List<Observation> = [observe(0, 1, 1.0)]
  var homes = List.filled(3, Home.junctions)
  for block in 0..3 {
    (a, b, scale) = (3 + 2 * block, 4 + 2 * block, F64(block + 1))
    observations.extend([
      observe(0, a, 0.3 * scale, scale),
      observe(a, b, 0.1, 0.7),
      observe(1 + block % 2, a, -0.7, 1.0 / scale),
      observe(b, 2 - block % 2, 1.1, 3.0),
    ])
    homes.extend([:block(block), :block(block)])
  }

  network = network_of(9, [(0, 50.0)], observations)
  division = divide(network, Proposal { block_names: ["a", "b", "c"], homes })
  (network, division)
}

// Whether the junction system is, to the last bit, the sum of the blocks that it calls finished.
fn holds_whole_blocks(contributions: [List<Equation>]) -> Bool {
  var expected = Map<(Int, Int), (F64, F64)>()
  for block in Junctions.finished_blocks() {
    for Equation { from, to, weight, moment } in contributions[block] {
      (pair, sign) = if from < to { ((from, to), 1.0) } else { ((to, from), -1.0) }
      (weights, moments) = expected.get(pair) else (0.0, 0.0)
      expected[pair] = (weights + weight, moments + sign * moment)
    }
  }

  Map.of(Junctions.equations(), each => ((each.from, each.to), (each.weight, each.moment)))
    == expected
}

fn expect_whole_blocks_in_race(network: Network, division: Division) {
  blocks = blocks_of(division)
  contributions = blocks.map(block => reduce_block(network, division, block).remaining())
  with Junctions = junctions.System.new() {
    reductions = always(
      () => holds_whole_blocks(contributions),
      () => {
        simulate(() => cores.map(blocks, block => contribute(network, division, block)))
      },
    )

    expect Junctions.finished_blocks().sorted() == blocks
    expect_undivided(network, complete(network, division, reductions))
  }
}

test "while blocks race, the junction system is always the sum of the finished ones" {
  (network, division) = contested()
  expect_whole_blocks_in_race(network, division)
}

test "any network's blocks can race, and keep the junction system their sum" (
  survey: Survey,
  layout: Layout,
) {
  network = survey.network()
  expect_whole_blocks_in_race(network, divide(network, layout.proposal()))
}

// With so few nodes, blocks often add to the same pair, from either end.
type FewNodes = Int where -1 <= it <= 2
type Terms = List<(FewNodes, FewNodes, u8, i8)> where it.size <= 4
type Blocks = List<Terms> where it.size <= 7

test "any number of blocks can race, and each is told where it finished" (blocks: Blocks) {
  contributions = blocks.map(
    terms => terms
      .map(((from, to, weight, moment)) => {
        Equation { from, to, weight: F64(weight) / 7.0, moment: F64(moment) / 3.0 }
      })
      .filter(each => each.from != each.to)
  )

  with Junctions = junctions.System.new() {
    places = always(
      () => holds_whole_blocks(contributions),
      () => {
        simulate(() => cores.map(List<Size>.filled_by(blocks.size, block => block), block => {
          junctions.add_block(block, contributions[block])
        }))
      },
    )

    finished = Junctions.finished_blocks()
    expect finished.size == blocks.size
    for block, place in places { expect finished[place - 1] == block }
  }
}
