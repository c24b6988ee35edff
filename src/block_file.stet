// Divides marks into blocks as the surveyor's file says.
import ./division { Home, Proposal }
import ./network { Network }

// A row of that file.
pub data Listing { mark: Text, block: Text? }

// Whether some row gives that block a mark of the network.
spec fn is_given(name: Text, network: Network, listings: [Listing]) -> Bool {
  any each in listings {
    each.block == name and any mark in network.marks { mark.name == each.mark }
  }
}

// Whether `names` has each such block exactly once, and no other.
pub spec fn are_given_blocks(names: [Text], network: Network, listings: [Listing]) -> Bool {
  every name: Text {
    names.count(each => each == name) == if is_given(name, network, listings) { 1 } else { 0 }
  }
}

// A mark is proposed as a junction unless all of its rows give it the same block. The blocks come
// in the order of their first row that has a mark of the network, and one with no such row is left
// out.
pub fn proposal(network: Network, listings: [Listing]) -> Proposal {
  claim are_given_blocks(result.block_names, network, listings)

  positions = Map.of_pairs(List.filled_by(network.marks.size, at => (network.marks[at].name, at)))
  var blocks = Map<Text, ()>(), homes = List<Home?>.filled(network.marks.size, none)
  prove every name: Text {
    positions.has(name) == any mark in network.marks { mark.name == name }
  }

  for row, Listing { mark, block } in listings {
    invariant every name: Text { blocks.has(name) == is_given(name, network, listings[..row]) }

    at = positions.get(mark) else continue
    home: Home = if block is some(name) {
      :block(blocks.position_or_insert(name, ()))
    } else {
      :junctions
    }

    homes[at] = if homes[at] is some(earlier) and earlier != home { Home.junctions } else { home }
  }

  Proposal { block_names: blocks.keys(), homes: homes.map(home => home else Home.junctions) }
}
