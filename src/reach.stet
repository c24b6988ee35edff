// Finds the parts of a network that no benchmark reaches. Their heights can't be determined.
import graph { UnionFind }
import ./network { Network }

// Each part is the names of marks that are tied to each other, but not to a benchmark.
pub data Unreached { parts: List<List<Text>> }

// `group` has a flag for each mark. It's cut off if it has no benchmark, and no observation leads
// out of it.
spec fn is_cut_off(network: Network, group: [Bool]) -> Bool {
  group.size == network.marks.size
    and (every mark in 0..group.size {
      if group[mark] { network.marks[mark].fixed_height is none }
    })
    and every each in network.observations { group[each.from] == group[each.to] }
}

pub fn check(network: Network) {
  claim if succeeds {
    every group: List<Bool> {
      if is_cut_off(network, group) { not group.has(true) }
    }
  }

  claim if fails {
    any group: List<Bool> { is_cut_off(network, group) and group.has(true) }
  }

  is_unreached = unreached(network)
  if not is_unreached.has(true) { return }

  var names = Map<Size, List<Text>>()
  for mark, part in parts(network) {
    if is_unreached[mark] { names.get_or_insert(part, []).push(network.marks[mark].name) }
  }

  fail Unreached { parts: names.values() }
}

// Returns, for each mark, the first mark that observations tie it to.
fn parts(network: Network) -> List<Size> {
  claim result.size == network.marks.size
  claim every part in result { part < result.size }
  claim every each in network.observations { result[each.from] == result[each.to] }
  claim every group: List<Bool> {
    if is_cut_off(network, group) {
      every mark, part in result { group[mark] == group[part] }
    }
  }

  var sets = UnionFind.new()
  for at, each in network.observations {
    invariant every done in network.observations[..at] {
      sets.smallest_in_set(done.from) == sets.smallest_in_set(done.to)
    }

    invariant every group: List<Bool> {
      if is_cut_off(network, group) {
        every mark in 0..group.size { group[mark] == group[sets.smallest_in_set(mark)] }
      }
    }

    _ = sets.union(each.from, each.to)
  }

  sets.labels(network.marks.size)
}

// Returns a flag for each mark.
fn unreached(network: Network) -> List<Bool> {
  // A flagged mark has no route to a benchmark, and every such mark is flagged.
  claim is_cut_off(network, result)
  claim every group: List<Bool> {
    if is_cut_off(network, group) {
      every mark in 0..group.size {
        if group[mark] { result[mark] }
      }
    }
  }

  part_of = parts(network)
  var has_benchmark = List.filled(part_of.size, false)
  for at, mark in network.marks {
    invariant every done in 0..at {
      if network.marks[done].is_benchmark() { has_benchmark[part_of[done]] }
    }

    invariant every group: List<Bool> {
      if is_cut_off(network, group) {
        every part in 0..group.size {
          if has_benchmark[part] { not group[part] }
        }
      }
    }

    if mark.is_benchmark() { has_benchmark[part_of[at]] = true }
  }

  part_of.map(part => not has_benchmark[part])
}
