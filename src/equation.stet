// Normal equations, held as the weighted height differences that would produce them.
//
// A leveling network's normal matrix has -weight for each linked pair, and each diagonal entry is
// the sum of its mark's weights. Keeping the weights and never forming the diagonal means that
// elimination only adds and multiplies them, so a very strong line can't cancel out a weak one.
import ./network { Network, Observation }

// A mark's position in the network, or the datum.
pub type Node = Int

// The surface of height 0. It stands in for every benchmark, since their heights are known.
pub const datum: Node = -1

pub data Equation {
  from: Node,
  to: Node,
  weight: F64,
  moment: F64,  // The weight times the height difference, so that equations on a pair just add up.
}

pub fn node_of(network: Network, mark: Size) -> Node {
  if network.marks[mark].is_benchmark() { datum } else { mark }
}

// Returns none for an observation between two benchmarks, which has no unknown.
pub fn equation_of(network: Network, observation: Observation) -> Equation? {
  Observation { from, to, difference, weight, .. } = observation
  if node_of(network, from) == node_of(network, to) { return none }
  known = (network.marks[to].fixed_height else 0.0) - (network.marks[from].fixed_height else 0.0)
  Equation {
    from: node_of(network, from),
    to: node_of(network, to),
    weight,
    moment: weight * (difference - known),
  }
}
