// The junction system, which the blocks' tasks share.
//
// The claims on System and on `add_block` together say that it's the sum of the finished blocks, as
// long as nothing comes between `add_block`'s calls. Its atomic block sees to that. A proof can't
// see a lock, so that part is left to the simulations in adjustment.tests.
import ./equation { Equation, Node }

pub type System {
  sums: Map<(Node, Node), Equation> = Map(),
  finished: List<Size> = [],  // The blocks that have been added, in order.
  // The equations that those blocks added, and any that have been added since.
  whole: ProofOnly<List<Equation>> = proof_only([]),
  partial: ProofOnly<List<Equation>> = proof_only([]),
}
  claim every pair: (Node, Node) { identical(@sums.get(pair), total(@whole + @partial, pair)) }

// The equations on a pair of nodes, added up in order, or none if there aren't any. A pair has its
// lesser node first.
spec fn total(equations: [Equation], pair: (Node, Node)) -> Equation? {
  claim if result is some(sum) { (sum.from, sum.to) == pair }

  last = equations.last() else return none
  earlier = total(equations[..equations.size - 1], pair)
  is_forward = last.from <= last.to
  if pair != (if is_forward { (last.from, last.to) } else { (last.to, last.from) }) {
    return earlier
  }

  sum = earlier else Equation { from: pair.0, to: pair.1, weight: 0.0, moment: 0.0 }
  Equation {
    ..sum,
    weight: sum.weight + last.weight,
    moment: sum.moment + if is_forward { last.moment } else { -last.moment },
  }
}

pub fn System.new() -> System {
  claim result.finished.is_empty() and result.whole.is_empty() and result.partial.is_empty()

  System {}
}

// Only `add_block` may call the two operations that edit, as package.stet and main.stet enforce.
pub locked port Junctions = System { add, mark_finished, finished_blocks, equations }

// Adds a block's reduced equations as one step. Returns how many blocks have now finished.
pub fn add_block(block: Size, equations: [Equation]) -> Size {
  // Each equation is added once, and only then is the block finished.
  claim identical(Junctions.add.calls.map(call => call.args.equation), equations)
  claim Junctions.mark_finished.calls.map(call => call.args.block) == [block]
  claim before Junctions.add(_) { Junctions.mark_finished never called }

  atomic Junctions {
    for equation in equations { Junctions.add(equation) }
    Junctions.mark_finished(block)
  }
}

fn System.add(edit self, equation: Equation) {
  claim identical(@partial, old @partial + [equation])
  claim identical(@whole, old @whole) and @finished == old @finished

  (from, to) = (min(equation.from, equation.to), max(equation.from, equation.to))
  edit sum = @sums.get_or_insert((from, to), Equation { from, to, weight: 0.0, moment: 0.0 })
  sum.weight += equation.weight
  sum.moment += if from == equation.from { equation.moment } else { -equation.moment }
  @partial = proof_only(@partial + [equation])
}

fn System.mark_finished(edit self, block: Size) -> Size {
  claim @finished == old @finished + [block] and result == @finished.size
  claim identical(@whole, old @whole + old @partial) and @partial.is_empty()

  @finished.push(block)
  @whole = proof_only(@whole + @partial)
  @partial = proof_only([])
  @finished.size
}

fn System.finished_blocks(self) -> List<Size> uses nothing {
  claim result == @finished

  @finished
}

// These are sorted, so that the order of elimination doesn't depend on which block finished first.
fn System.equations(self) -> List<Equation> uses nothing {
  // They're the sums, with none left out or repeated.
  claim result.size == @sums.size
  claim every _, sum in @sums {
    any each in result { identical(each, sum) }
  }

  @sums.values().sorted_by(equation => (equation.from, equation.to))
}
