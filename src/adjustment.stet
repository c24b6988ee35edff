// Helmert blocking: reduce the blocks in parallel, solve the junction system, and recover the
// blocks.
import cores
import ./division { Division }
import ./equation { Equation, datum, equation_of, node_of }
import ./junctions { Junctions }
import ./network { Network, Observation }
import ./reduction { Reduction, Solution, reduce }

// A mark's adjusted height, or an observation's adjusted difference.
pub data Estimate { value: F64 = 0.0, cofactor: F64 = 0.0 }

// These are in the order of the network's marks and observations.
pub data Adjustment { heights: List<Estimate>, differences: List<Estimate> }

// Benchmarks have to reach every mark. Each block's progress is logged.
pub fn adjust(network: Network, division: Division) -> Adjustment {
  proved require division.divides(network)

  with Junctions = junctions.System.new() {
    reductions = cores.map(blocks_of(division), block => contribute(network, division, block))
    complete(network, division, reductions)
  }
}

fn blocks_of(division: Division) -> List<Size> {
  List<Size>.filled_by(division.block_names.size, block => block)
}

fn contribute(network: Network, division: Division, block: Size) -> Reduction {
  // A block adds all of its own reduced equations, and adds them once.
  claim junctions.add_block.calls.size == 1
  claim before junctions.add_block(added, equations) {
    added == block and identical(equations, reduce_block(network, division, block).remaining())
  }

  claim identical(result, reduce_block(network, division, block))

  name = division.block_names[block]
  Log.line("block {name}: reducing")
  reduction = reduce_block(network, division, block)
  finished = junctions.add_block(block, reduction.remaining())
  Log.line("block {name}: added to the junction system ({finished} of {division.block_names.size})")
  reduction
}

fn reduce_block(network: Network, division: Division, block: Size) -> Reduction {
  reduce(
    equations_of(network, division.observations.by_block[block]),
    division.marks.by_block[block],
  )
}

fn equations_of(network: Network, observations: [Size]) -> List<Equation> {
  observations.filter_map(index => equation_of(network, network.observations[index]))
}

// Solves the junction system, along with the observations that join junctions only, and then
// recovers each block.
fn complete(network: Network, division: Division, reductions: [Reduction]) -> Adjustment {
  if Junctions.finished_blocks().sorted() != blocks_of(division) {
    panic("each block is added once before the junction system is solved")
  }

  Division { marks, observations, .. } = division
  unknowns = marks.junctions.filter(mark => not network.marks[mark].is_benchmark())
  Log.line("junction system: solving for {unknowns.size} of the heights")
  reduced = reduce(Junctions.equations() + equations_of(network, observations.junctions), unknowns)
  outer = reduced.solve()

  recovered = cores.map(blocks_of(division), block => {
    solution = reductions[block].recover(outer)
    Log.line("block {division.block_names[block]}: heights recovered")
    estimates(network, solution, marks.by_block[block], observations.by_block[block])
  })

  var whole = Adjustment {
    heights: List.filled(network.marks.size, Estimate {}),
    differences: List.filled(network.observations.size, Estimate {}),
  }

  at_junctions = estimates(network, outer, marks.junctions, observations.junctions)
  whole.fill_in(at_junctions, marks.junctions, observations.junctions)
  for block, part in recovered {
    whole.fill_in(part, marks.by_block[block], observations.by_block[block])
  }

  whole
}

// Returns the estimates of just these marks and observations.
fn estimates(
  network: Network,
  solution: Solution,
  marks: [Size],
  observations: [Size],
) -> Adjustment {
  heights = marks.map(mark => Estimate {
    value: height_of(network, solution, mark),
    cofactor: solution.cofactor(node_of(network, mark), datum),
  })

  differences = observations.map(index => {
    Observation { from, to, .. } = network.observations[index]
    Estimate {
      value: height_of(network, solution, to) - height_of(network, solution, from),
      cofactor: solution.cofactor(node_of(network, from), node_of(network, to)),
    }
  })

  Adjustment { heights, differences }
}

fn height_of(network: Network, solution: Solution, mark: Size) -> F64 {
  network.marks[mark].fixed_height else solution.height(mark)
}

fn Adjustment.fill_in(edit self, part: Adjustment, marks: [Size], observations: [Size]) {
  for at, mark in marks { @heights[mark] = part.heights[at] }
  for at, index in observations { @differences[index] = part.differences[at] }
}
