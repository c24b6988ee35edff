// Finds the parts of a network that no benchmark reaches. Their heights can't be determined.
import graph { UnionFind }
import ./network { Network }

// Each part is the names of marks that are tied to each other, but not to a benchmark.
pub data Unreached { parts: List<List<Text>> }

// `group` has a flag for each mark. It's cut off if it has no benchmark, and no observation leads
// out of it.
pub spec fn is_cut_off(network: Network, group: [Bool]) -> Bool {
  group.size == network.marks.size
    and (every mark in 0..group.size {
      if group[mark] { network.marks[mark].fixed_height is none }
    })
    and every each in network.observations { group[each.from] == group[each.to] }
}

// Whether every mark has a route to a benchmark.
pub spec fn is_reached(network: Network) -> Bool {
  every group: List<Bool> {
    if is_cut_off(network, group) { not group.has(true) }
  }
}

spec fn is_ascending(marks: [Size]) -> Bool {
  every later in 0..marks.size {
    every earlier in 0..later { marks[earlier] < marks[later] }
  }
}

// Whether `marks` are one whole part that no benchmark reaches, each listed once and in order.
spec fn is_unreached_part(network: Network, marks: [Size]) -> Bool {
  marks.size > 0
    and (every mark in marks {
      mark < network.marks.size and network.marks[mark].fixed_height is none
    })
    and is_ascending(marks)
    // No observation leads out of it.
    and (every each in network.observations { marks.has(each.from) == marks.has(each.to) })
    // It isn't two parts together, since no cut runs through it.
    and every group: List<Bool> {
      if is_cut_off(network, group) {
        every mark in marks { group[mark] == group[marks[0]] }
      }
    }
}

// Whether `parts` has each part that no benchmark reaches once, and nothing else.
spec fn are_unreached_parts(network: Network, parts: [List<Size>]) -> Bool {
  (every marks in parts { is_unreached_part(network, marks) })
    and (every later in 0..parts.size {
      every earlier in 0..later {
        every mark in parts[earlier] { not parts[later].has(mark) }
      }
    })
    and every group: List<Bool> {
      if is_cut_off(network, group) {
        every mark in 0..group.size {
          if group[mark] {
            any marks in parts { marks.has(mark) }
          }
        }
      }
    }
}

spec fn are_names_of(names: [Text], network: Network, marks: [Size]) -> Bool {
  names.size == marks.size and every at, mark in marks {
    mark < network.marks.size and names[at] == network.marks[mark].name
  }
}

pub fn check(network: Network) {
  claim if succeeds { is_reached(network) }
  claim if fails {
    any group: List<Bool> { is_cut_off(network, group) and group.has(true) }
  }

  // A refusal names the marks of each unreached part.
  claim if fails refusal {
    any parts: List<List<Size>> {
      are_unreached_parts(network, parts)
        and refusal.parts.size == parts.size
        and every at, marks in parts { are_names_of(refusal.parts[at], network, marks) }
    }
  }

  found = unreached_parts(network)
  if found.is_empty() { return }
  fail Unreached { parts: found.map(marks => marks.map(mark => network.marks[mark].name)) }
}

fn unreached_parts(network: Network) -> List<List<Size>> {
  claim are_unreached_parts(network, result)
  claim if result.size > 0 {
    any group: List<Bool> { is_cut_off(network, group) and group.has(true) }
  }

  is_unreached = unreached(network)
  part_of = parts(network)
  var members = Map<Size, List<Size>>()
  for mark, part in part_of {
    invariant every label, marks in members {
      marks.size > 0 and is_ascending(marks) and every each in marks {
        each < mark and is_unreached[each] and part_of[each] == label
      }
    }

    invariant every done in 0..mark {
      if is_unreached[done] {
        members.get(part_of[done]) is some(marks) and marks.has(done)
      }
    }

    if is_unreached[mark] { members.get_or_insert(part, []).push(mark) }
  }

  members.values()
}

// Returns, for each mark, the first mark that observations tie it to.
fn parts(network: Network) -> List<Size> {
  claim result.size == network.marks.size
  claim every part in result { part < result.size }
  claim every each in network.observations { result[each.from] == result[each.to] }
  claim every group: List<Bool> {
    if is_cut_off(network, group) {
      every mark, part in result { group[mark] == group[part] }
    }
  }

  var sets = UnionFind.new()
  for at, each in network.observations {
    invariant every done in network.observations[..at] {
      sets.smallest_in_set(done.from) == sets.smallest_in_set(done.to)
    }

    invariant every group: List<Bool> {
      if is_cut_off(network, group) {
        every mark in 0..group.size { group[mark] == group[sets.smallest_in_set(mark)] }
      }
    }

    _ = sets.union(each.from, each.to)
  }

  sets.labels(network.marks.size)
}

// Returns a flag for each mark.
pub fn unreached(network: Network) -> List<Bool> {
  // A flagged mark has no route to a benchmark, and every such mark is flagged.
  claim is_cut_off(network, result)
  claim every group: List<Bool> {
    if is_cut_off(network, group) {
      every mark in 0..group.size {
        if group[mark] { result[mark] }
      }
    }
  }

  part_of = parts(network)
  var has_benchmark = List.filled(part_of.size, false)
  for at, mark in network.marks {
    invariant every done in 0..at {
      if network.marks[done].is_benchmark() { has_benchmark[part_of[done]] }
    }

    invariant every group: List<Bool> {
      if is_cut_off(network, group) {
        every part in 0..group.size {
          if has_benchmark[part] { not group[part] }
        }
      }
    }

    if mark.is_benchmark() { has_benchmark[part_of[at]] = true }
  }

  part_of.map(part => not has_benchmark[part])
}
