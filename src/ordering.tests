import ./samples { SampleMark, mark_count }

test "the plan is that of eliminating a node of least degree from a plain matrix" (
  edges: List<(SampleMark, SampleMark)>,
  kept: SampleMark,
) {
  var neighbors = List.filled(mark_count, List<Size>())
  var is_linked = [[false; mark_count]; mark_count]
  for (a, b) in edges {
    if a == b { continue }
    neighbors[a].push(b)
    neighbors[b].push(a)
    is_linked[a][b] = true
    is_linked[b][a] = true
  }

  count = mark_count - kept
  Plan { nodes, links } = plan(neighbors, count)
  all_nodes = List<Size>.filled_by(mark_count, node => node)
  expect nodes.sorted() == all_nodes and nodes[count..] == all_nodes[count..]

  for step, node in nodes {
    linked = all_nodes[step + 1..].filter(later => is_linked[node][nodes[later]])
    expect links[step] == linked
    if step >= count { continue }

    for rival in nodes[step..count] {
      expect linked.size <= nodes[step..].count(other => is_linked[rival][other])
    }

    for a in linked {
      for b in linked { is_linked[nodes[a]][nodes[b]] = a != b }
    }
  }
}

test "a hub's spokes go first, and add no links" {
  var neighbors = List.filled(5000, List<Size>.filled(1, 0))
  neighbors[0] = List<Size>.filled_by(4999, spoke => spoke + 1)
  expect plan(neighbors, 5000).links.sum(linked => linked.size) == 4999
}
