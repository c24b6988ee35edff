// Finds what a rejection leaves unchecked. Along a line of sections the data can't say which one is
// wrong, so if a good one was rejected, the heights there are off by the whole blunder.
import graph { Graph }
import ./network { Network }
import ./reach

// Returns the lines of the observations that are each the only route from some mark to the
// benchmarks, in the network's order.
pub fn only_routes(network: Network) -> List<Size> {
  // The nodes are the observations, then the marks, and then one that leads to every benchmark. An
  // observation is a mark's only route if every path from there to the mark passes through it.
  first_mark = network.observations.size
  entry = first_mark + network.marks.size
  var edges = List<(Int, Int)>()
  for at, each in network.observations {
    for end in [first_mark + each.from, first_mark + each.to] {
      edges.extend([(end, at), (at, end)])
    }
  }

  for at, mark in network.marks {
    if mark.is_benchmark() { edges.push((entry, first_mark + at)) }
  }

  routes = Graph.from_edges(entry + 1, edges) else panic("a network has under 2^28 observations")
  dominated = routes.dominators(entry).tree
  var lines = List<Size>()
  for at, each in network.observations {
    if not dominated.successors(at).is_empty() { lines.push(each.line) }
  }

  lines
}

// Whether `flags` has just the doubtful marks, if only the observations of `trusted` may be used.
pub spec fn are_doubtful(trusted: Network, flags: [Bool]) -> Bool {
  flags.size == trusted.marks.size and every at, mark in trusted.marks {
    flags[at]
      == if mark.fixed_height is none {
        any group: List<Bool> { reach.is_cut_off(trusted, group) and group[at] }
      } else {
        trusted.marks.count(each => each.fixed_height is not none) > 1
          and every each in trusted.observations { each.from != at and each.to != at }
      }
  }
}

// Returns a flag for each mark. `trusted` has the observations that are neither rejected nor
// suspects.
pub fn doubtful_marks(trusted: Network) -> List<Bool> {
  claim are_doubtful(trusted, result)

  var is_observed = List.filled(trusted.marks.size, false)
  for at, each in trusted.observations {
    invariant every mark, flag in is_observed {
      flag == any done in trusted.observations[..at] { done.from == mark or done.to == mark }
    }

    is_observed[each.from] = true
    is_observed[each.to] = true
  }

  is_unreached = reach.unreached(trusted)
  has_several = trusted.marks.count(mark => mark.is_benchmark()) > 1
  List.filled_by(trusted.marks.size, at => {
    if trusted.marks[at].is_benchmark() {
      has_several and not is_observed[at]
    } else {
      is_unreached[at]
    }
  })
}
