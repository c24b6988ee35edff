// Finds what a rejection leaves unchecked. Along a line of sections the data can't say which one is
// wrong, so if a good one was rejected, the heights there are off by the whole blunder.
import graph { Graph }
import ./network { Network }
import ./reach

// The lines that some mark has no route to the benchmarks without, in the network's order. A
// section is all the observations between the same two marks, in either direction.
data OnlyRoutes {
  sections: Set<Size>,      // Every line of each section that's an only route.
  observations: Set<Size>,  // Those that are alone in their section, and so are one themselves.
}

fn only_routes(network: Network) -> OnlyRoutes {
  var runs = Map<(Size, Size), Int>()
  section_of = network.observations.map(each => {
    section = runs.position_or_insert((min(each.from, each.to), max(each.from, each.to)), 0)
    runs.value_at(section) += 1
    section
  })

  // The nodes are the sections, then the marks, and then one that leads to every benchmark. A
  // section is a mark's only route if every path from there to the mark passes through it.
  first_mark = runs.size
  entry = first_mark + network.marks.size
  var edges = List<(Int, Int)>()
  for section, (a, b) in runs.keys() {
    for end in [first_mark + a, first_mark + b] { edges.extend([(end, section), (section, end)]) }
  }

  for at, mark in network.marks {
    if mark.is_benchmark() { edges.push((entry, first_mark + at)) }
  }

  routes = Graph.from_edges(entry + 1, edges) else panic("a network has under 2^28 observations")
  dominated = routes.dominators(entry).tree
  var found = OnlyRoutes { sections: Set(), observations: Set() }
  for at, section in section_of {
    if dominated.successors(section).is_empty() { continue }
    line = network.observations[at].line
    found.sections.add(line)
    if runs.value_at(section) == 1 { found.observations.add(line) }
  }

  found
}

// Returns the suspects of each of `lines`, if they're rejected from `network` in that order.
pub fn suspects(take network: Network, lines: [Size]) -> List<List<Size>> {
  var before = only_routes(network), found = List<List<Size>>()
  for line in lines {
    network.observations.retain(each => each.line != line)
    after = only_routes(network)
    found.push(new_only_routes(before, after))
    before = after
  }

  found
}

// Returns the lines that have turned into an only route, with their sections or by themselves, in
// the network's order.
fn new_only_routes(before: OnlyRoutes, after: OnlyRoutes) -> List<Size> {
  after.sections.keys().filter(line => {
    not before.sections.has(line)
      or (after.observations.has(line) and not before.observations.has(line))
  })
}

// Whether `flags` has just the doubtful marks, if only the observations of `trusted` may be used.
pub spec fn are_doubtful(trusted: Network, flags: [Bool]) -> Bool {
  flags.size == trusted.marks.size and every at, mark in trusted.marks {
    flags[at]
      == if mark.fixed_height is none {
        any group: List<Bool> { reach.is_cut_off(trusted, group) and group[at] }
      } else {
        trusted.marks.count(each => each.fixed_height is not none) > 1
          and every each in trusted.observations { each.from != at and each.to != at }
      }
  }
}

// Returns a flag for each mark. `trusted` has the observations that are neither rejected nor
// suspects.
pub fn doubtful_marks(trusted: Network) -> List<Bool> {
  claim are_doubtful(trusted, result)

  var is_observed = List.filled(trusted.marks.size, false)
  for at, each in trusted.observations {
    invariant every mark, flag in is_observed {
      flag == any done in trusted.observations[..at] { done.from == mark or done.to == mark }
    }

    is_observed[each.from] = true
    is_observed[each.to] = true
  }

  is_unreached = reach.unreached(trusted)
  has_several = trusted.marks.count(mark => mark.is_benchmark()) > 1
  List.filled_by(trusted.marks.size, at => {
    if trusted.marks[at].is_benchmark() {
      has_several and not is_observed[at]
    } else {
      is_unreached[at]
    }
  })
}
