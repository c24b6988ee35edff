// Helmert blocking: reduce the blocks in parallel, solve the junction system, and recover the
// blocks.
import cores
import ./division { Division, Groups, is_only_in }
import ./equation { Equation, datum, equation_of, node_of }
import ./junctions { Junctions }
import ./network { Network, Observation }
import ./provisional
import ./reduction { Reduction, Solution, reduce }

// A mark's adjusted height, or an observation's residual, which is its adjusted difference less the
// observed one.
pub data Estimate { value: F64 = 0.0, cofactor: F64 = 0.0 }

// These are in the order of the network's marks and observations.
pub data Adjustment { heights: List<Estimate>, residuals: List<Estimate> }

// Whether there's a height for each mark, and each benchmark has the one that it was given, to the
// bit and with no error.
spec fn keeps_benchmarks(adjustment: Adjustment, network: Network) -> Bool {
  adjustment.heights.size == network.marks.size and every at, mark in network.marks {
    if mark.fixed_height is some(given) {
      identical(adjustment.heights[at], Estimate { value: given, cofactor: 0.0 })
    }
  }
}

// Benchmarks have to reach every mark. Each block's progress is logged.
pub fn adjust(network: Network, division: Division) -> Adjustment {
  proved require division.divides(network)

  claim keeps_benchmarks(result, network)

  // The misclosures are adjusted in the division that was given, and each mark gets its own
  // correction.
  claim last provisional.heights(given) returned starts
    and last adjust_in_blocks(reduced, used) returned corrections
    and identical(given, network)
    and identical(reduced, provisional.misclosures(network, starts))
    and identical(used, division)
    and identical(result.residuals, corrections.residuals)
    and every at, mark in network.marks {
      if mark.fixed_height is none {
        identical(result.heights[at].value, starts[at] + corrections.heights[at].value)
          and identical(result.heights[at].cofactor, corrections.heights[at].cofactor)
      }
    }

  starts = provisional.heights(network)
  corrections = adjust_in_blocks(provisional.misclosures(network, starts), division)
  heights = List.filled_by(network.marks.size, at => {
    Estimate { value, cofactor } = corrections.heights[at]
    Estimate { value: network.marks[at].fixed_height else (starts[at] + value), cofactor }
  })

  Adjustment { heights, residuals: corrections.residuals }
}

// Works out the residuals again, from corrections to the heights that were found. The first ones
// may be meters, which can leave a very short line's residual with only four digits. These are
// tiny.
pub fn refine(network: Network, division: Division, found: Adjustment) -> Adjustment {
  proved require division.divides(network)

  starts = found.heights.map(height => height.value)
  corrections = adjust_in_blocks(provisional.misclosures(network, starts), division)
  Adjustment { ..found, residuals: corrections.residuals }
}

fn adjust_in_blocks(network: Network, division: Division) -> Adjustment {
  proved require division.divides(network)

  claim keeps_benchmarks(result, network)

  // The result is what the blocks recovered, untouched.
  claim last recover_blocks(given, used, _, _) returned whole
    and identical(given, network)
    and identical(used, division)
    and identical(whole, result)

  // Each block is recovered from its own reduction.
  claim before complete(_, _, reductions) {
    reductions.size == division.block_names.size and every block, reduction in reductions {
      identical(reduction, reduce_block(network, division, block))
    }
  }

  with Junctions = junctions.System.new() {
    reductions = cores.map(blocks_of(division), block => contribute(network, division, block))
    complete(network, division, reductions)
  }
}

fn blocks_of(division: Division) -> List<Size> {
  List<Size>.filled_by(division.block_names.size, block => block)
}

fn contribute(network: Network, division: Division, block: Size) -> Reduction {
  // A block adds all of its own reduced equations, and adds them once.
  claim junctions.add_block.calls.size == 1
  claim before junctions.add_block(added, equations) {
    added == block and identical(equations, reduce_block(network, division, block).remaining())
  }

  claim identical(result, reduce_block(network, division, block))

  name = division.block_names[block]
  Log.line("block {name}: reducing")
  reduction = reduce_block(network, division, block)
  finished = junctions.add_block(block, reduction.remaining())
  Log.line("block {name}: added to the junction system ({finished} of {division.block_names.size})")
  reduction
}

fn reduce_block(network: Network, division: Division, block: Size) -> Reduction {
  reduce(
    equations_of(network, division.observations.by_block[block]),
    division.marks.by_block[block],
  )
}

spec fn has_unknown(network: Network, observation: Size) -> Bool {
  network.observations.get(observation) is some(each)
    and each.from != each.to
    and (network.marks[each.from].fixed_height is none
      or network.marks[each.to].fixed_height is none)
}

fn equations_of(network: Network, observations: [Size]) -> List<Equation> {
  // Each observation gives one equation, unless it's between two benchmarks.
  claim result.size == observations.count(index => has_unknown(network, index))

  observations.filter_map(index => equation_of(network, network.observations[index]))
}

// Solves the junction system, along with the observations that join junctions only, and then
// recovers each block.
fn complete(network: Network, division: Division, reductions: [Reduction]) -> Adjustment {
  proved require division.divides(network)

  // The junction system isn't read until it's known to have each block once.
  claim before Junctions.equations() {
    last Junctions.finished_blocks returned finished
      and finished.size == division.block_names.size
      and every block in 0..finished.size { finished.has(block) }
  }

  // What's solved is the blocks' sum and the observations that no block has, and nothing else.
  claim before reduce(equations, _) {
    last Junctions.equations returned sums
      and identical(equations, sums + equations_of(network, division.observations.junctions))
  }

  claim before recover_blocks(_, _, given, outer) {
    identical(given, reductions)
      and last reduce returned reduced
      and last Reduction.solve(solved) returned solution
      and identical(solved, reduced)
      and identical(solution, outer)
  }

  if Junctions.finished_blocks().sorted() != blocks_of(division) {
    panic("each block is added once before the junction system is solved")
  }

  Division { marks, observations, .. } = division
  unknowns = marks.junctions.filter(mark => not network.marks[mark].is_benchmark())
  Log.line("junction system: solving for {unknowns.size} of the heights")
  reduced = reduce(Junctions.equations() + equations_of(network, observations.junctions), unknowns)
  recover_blocks(network, division, reductions, reduced.solve())
}

// Recovers each block from `outer`, the junction system's solution, and puts the estimates in the
// network's order.
fn recover_blocks(
  network: Network,
  division: Division,
  reductions: [Reduction],
  outer: Solution,
) -> Adjustment {
  require reductions.size == division.block_names.size
  proved require division.divides(network)

  claim keeps_benchmarks(result, network)

  // Each mark and each observation has its own estimate, from the solution of its own home.
  claim result.heights.size == network.marks.size
  claim every mark, home in division.homes {
    identical(result.heights[mark], match home {
      :block(block) => mark_estimate(network, reductions[block].recover(outer), mark)
      :junctions => mark_estimate(network, outer, mark)
    })
  }

  claim result.residuals.size == network.observations.size
  claim every index, each in network.observations {
    identical(result.residuals[index], match division.home_of(each) {
      :block(block) => observation_estimate(network, reductions[block].recover(outer), each)
      :junctions => observation_estimate(network, outer, each)
    })
  }

  Division { marks, observations, .. } = division
  recovered = cores.map(blocks_of(division), block => {
    solution = reductions[block].recover(outer)
    Log.line("block {division.block_names[block]}: heights recovered")
    estimates(network, solution, marks.by_block[block], observations.by_block[block])
  })

  prove every block, part in recovered {
    are_estimates(
      part,
      network,
      reductions[block].recover(outer),
      marks.by_block[block],
      observations.by_block[block],
    )
  }

  at_junctions = estimates(network, outer, marks.junctions, observations.junctions)
  Adjustment {
    heights: gathered(
      network.marks.size,
      marks,
      at_junctions.heights,
      recovered.map(part => part.heights),
    ),
    residuals: gathered(
      network.observations.size,
      observations,
      at_junctions.residuals,
      recovered.map(part => part.residuals),
    ),
  }
}

// Whether `part` has what `solution` gives for each of these marks and observations.
spec fn are_estimates(
  part: Adjustment,
  network: Network,
  solution: Solution,
  marks: [Size],
  observations: [Size],
) -> Bool {
  part.heights.size == marks.size
    and part.residuals.size == observations.size
    and (every at, mark in marks {
      identical(part.heights[at], mark_estimate(network, solution, mark))
    })
    and every at, index in observations {
      index < network.observations.size
        and identical(
          part.residuals[at],
          observation_estimate(network, solution, network.observations[index]),
        )
    }
}

// Returns the estimates of just these marks and observations.
fn estimates(
  network: Network,
  solution: Solution,
  marks: [Size],
  observations: [Size],
) -> Adjustment {
  claim are_estimates(result, network, solution, marks, observations)

  Adjustment {
    heights: marks.map(mark => mark_estimate(network, solution, mark)),
    residuals: observations.map(
      index => observation_estimate(network, solution, network.observations[index])
    ),
  }
}

fn mark_estimate(network: Network, solution: Solution, mark: Size) -> Estimate {
  Estimate {
    value: height_of(network, solution, mark),
    cofactor: solution.cofactor(node_of(network, mark), datum),
  }
}

fn observation_estimate(
  network: Network,
  solution: Solution,
  observation: Observation,
) -> Estimate {
  Observation { from, to, difference, weight, .. } = observation
  Estimate {
    value: height_of(network, solution, to) - height_of(network, solution, from) - difference,
    cofactor: 1.0 / weight - solution.cofactor(node_of(network, from), node_of(network, to)),
  }
}

fn height_of(network: Network, solution: Solution, mark: Size) -> F64 {
  network.marks[mark].fixed_height else solution.height(mark)
}

// Whether `whole` has the estimate that `part` gives for `item`, which is one of `items`.
spec fn is_taken_from(whole: [Estimate], item: Int, items: [Size], part: [Estimate]) -> Bool {
  0 <= item < whole.size and any at, each in items {
    each == item and at < part.size and identical(whole[item], part[at])
  }
}

// Merges the estimates of each home's items into one list.
fn gathered(
  size: Size,
  groups: Groups,
  at_junctions: [Estimate],
  by_block: [List<Estimate>],
) -> List<Estimate> {
  require by_block.size == groups.by_block.size

  claim result.size == size
  claim every item in 0..size {
    if is_only_in(groups, item, :junctions) {
      is_taken_from(result, item, groups.junctions, at_junctions)
    }
  }

  claim every item in 0..size {
    every block, items in groups.by_block {
      if is_only_in(groups, item, :block(block)) {
        is_taken_from(result, item, items, by_block[block])
      }
    }
  }

  var whole = List.filled(size, Estimate {})
  fill_in(edit whole, groups.junctions, at_junctions)
  for block, part in by_block {
    invariant every item in 0..size {
      every done in 0..block {
        if is_only_in(groups, item, :block(done)) {
          is_taken_from(whole, item, groups.by_block[done], by_block[done])
        }
      }
    }

    fill_in(edit whole, groups.by_block[block], part)
  }

  whole
}

fn fill_in(edit whole: List<Estimate>, items: [Size], part: [Estimate]) {
  claim whole.size == (old whole).size
  claim every item in 0..whole.size {
    if items.has(item) {
      is_taken_from(whole, item, items, part)
    } else {
      identical(whole[item], (old whole)[item])
    }
  }

  for at, item in items { whole[item] = part[at] }
}
