// The junction system, which the blocks' tasks share.
import ./equation { Equation, Node }

pub type System {
  sums: Map<(Node, Node), Equation> = Map(),
  finished: List<Size> = [],  // The blocks that have been added, in order.
}

pub fn System.new() -> System { System {} }

// Only `add_block` may call the two operations that edit, as package.stet enforces.
pub locked port Junctions = System { add, mark_finished, finished_blocks, equations }

// Adds a block's reduced equations as one step. Returns how many blocks have now finished.
pub fn add_block(block: Size, equations: [Equation]) -> Size {
  atomic Junctions {
    for equation in equations { Junctions.add(equation) }
    Junctions.mark_finished(block)
  }
}

fn System.add(edit self, equation: Equation) {
  (from, to) = (min(equation.from, equation.to), max(equation.from, equation.to))
  edit sum = @sums.get_or_insert((from, to), Equation { from, to, weight: 0.0, moment: 0.0 })
  sum.weight += equation.weight
  sum.moment += if from == equation.from { equation.moment } else { -equation.moment }
}

fn System.mark_finished(edit self, block: Size) -> Size {
  @finished.push(block)
  @finished.size
}

fn System.finished_blocks(self) -> List<Size> uses nothing { @finished }

// These are sorted, so that the order of elimination doesn't depend on which block finished first.
fn System.equations(self) -> List<Equation> uses nothing {
  @sums.values().sorted_by(equation => (equation.from, equation.to))
}
