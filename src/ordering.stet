// Chooses the order in which to eliminate unknowns, by minimum degree. Eliminating a node links all
// of its neighbors to each other, so taking the node with the fewest keeps the equations sparse.

pub data Plan {
  nodes: List<Size>,  // The node at each step. Those that are kept come last, as numbered.
  // For each step, the later steps that it's linked to by then, ascending.
  links: List<List<Size>>,
}

// Plans to eliminate the first `count` nodes, and to keep the rest. Each edge has to be listed at
// both of its ends, and may be repeated.
pub fn plan(neighbors: [List<Size>], count: Size) -> Plan {
  require count <= neighbors.size

  var graph = Shrinking.new(neighbors), queue = DegreeQueue.new(count), nodes = List<Size>()
  while queue.pop() is some(node) {
    if graph.is_eliminated[node] { continue }
    linked = graph.linked_to(node)
    if linked.size > queue.bounds[node] {
      queue.set(node, linked.size)
      continue
    }

    // Each neighbor loses this node, and is linked to all of the others.
    for other in linked {
      if other < count { queue.set(other, max(queue.bounds[other], linked.size) - 1) }
    }

    graph.eliminate(node, linked)
    nodes.push(node)
  }

  for node in count..neighbors.size { nodes.push(node) }
  var step_of = List<Size>.filled(nodes.size, 0)
  for step, node in nodes { step_of[node] = step }

  var links = List<List<Size>>()
  for step, node in nodes {
    linked = if step < count { graph.cliques[node] } else { graph.linked_to(node) }
    links.push(linked.map(other => step_of[other]).filter(other => other > step).sorted())
  }

  Plan { nodes, links }
}

// A graph whose nodes are being eliminated. The links that an elimination adds are stored as one
// clique, since listing them in pairs would cost as much as the arithmetic itself.
type Shrinking {
  neighbors: [List<Size>],
  is_eliminated: List<Bool>,
  cliques: List<List<Size>>,     // What each eliminated node was linked to.
  cliques_of: List<List<Size>>,  // The cliques that each node is in.
  is_absorbed: List<Bool>,       // Whether a later clique has all that's left of this one.
  last_search: List<Int>,        // The search that last met each node.
  search: Int = 0,
}

fn Shrinking.new(neighbors: [List<Size>]) -> Shrinking {
  size = neighbors.size
  Shrinking {
    neighbors,
    is_eliminated: List.filled(size, false),
    cliques: List.filled(size, List<Size>()),
    cliques_of: List.filled(size, List<Size>()),
    is_absorbed: List.filled(size, false),
    last_search: List.filled(size, 0),
  }
}

fn Shrinking.linked_to(edit self, node: Size) -> List<Size> {
  var linked = List<Size>()
  @search += 1
  @last_search[node] = @search
  for other in @neighbors[node] {
    if not @is_eliminated[other] and replace(edit @last_search[other], @search) != @search {
      linked.push(other)
    }
  }

  @cliques_of[node].retain(clique => not @is_absorbed[clique])
  for clique in @cliques_of[node] {
    for other in @cliques[clique] {
      if replace(edit @last_search[other], @search) != @search { linked.push(other) }
    }
  }

  linked
}

fn Shrinking.eliminate(edit self, node: Size, take linked: List<Size>) {
  for clique in @cliques_of[node] { @is_absorbed[clique] = true }
  for other in linked { @cliques_of[other].push(node) }
  @is_eliminated[node] = true
  @cliques[node] = linked
}

// Nodes by a lower bound on their degree. The true degree is only worked out when a node comes up,
// so a mark with thousands of observations isn't recounted for each of them.
type DegreeQueue {
  bounds: List<Size>,
  by_bound: List<List<Size>>,  // An entry is stale if its node's bound has changed since.
  lowest: Size = 0,
}

fn DegreeQueue.new(count: Size) -> DegreeQueue {
  DegreeQueue {
    bounds: List<Size>.filled(count, 0),
    by_bound: [List<Size>.filled_by(count, node => node)],
  }
}

fn DegreeQueue.set(edit self, node: Size, bound: Size) {
  @bounds[node] = bound
  @by_bound.grow_to(bound + 1, [])
  @by_bound[bound].push(node)
  @lowest = min(@lowest, bound)
}

fn DegreeQueue.pop(edit self) -> Size? {
  while @lowest < @by_bound.size {
    match @by_bound[@lowest].pop() {
      some(node) => if @bounds[node] == @lowest { return node }
      none => @lowest += 1
    }
  }

  none
}
