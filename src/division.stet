// Divides a network's marks and observations among blocks and the junction system.
import ./network { Network, Observation }

// Where a mark or an observation belongs. A block is known by its position in the list of names.
pub type Home = block(Size) | junctions

// The home that the surveyor or the grid proposes for each mark.
pub data Proposal { block_names: List<Text>, homes: List<Home> }

// The positions of the marks, or of the observations, that each home has.
pub data Groups { by_block: List<List<Size>>, junctions: List<Size> }

// Only `divide` makes one, and other modules can't change it.
pub type Division {
  pub readonly block_names: List<Text>,
  pub readonly homes: List<Home>,
  pub readonly marks: Groups,
  pub readonly observations: Groups,
}

pub fn one_block(network: Network) -> Proposal {
  Proposal { block_names: ["all"], homes: List.filled(network.marks.size, Home.block(0)) }
}

// Whether `groups` lists `item` once under `home`, and nowhere else.
pub spec fn is_only_in(groups: Groups, item: Int, home: Home) -> Bool {
  groups.junctions.count(each => each == item) == (if home is :junctions { 1 } else { 0 })
    and (if home is :block(block) { block < groups.by_block.size })
    and every block, members in groups.by_block {
      members.count(each => each == item) == if home is :block(b) and b == block { 1 } else { 0 }
    }
}

// Whether `groups` has a list for each block, and lists no item but the first `item_count`.
spec fn has_no_strays(groups: Groups, item_count: Int, block_count: Int) -> Bool {
  groups.by_block.size == block_count
    and (every item in groups.junctions { item < item_count })
    and every members in groups.by_block {
      every item in members { item < item_count }
    }
}

// An observation belongs to the block whose interior it touches, if there is one.
pub spec fn Division.home_of(self, observation: Observation) -> Home {
  require observation.from < @homes.size, observation.to < @homes.size

  if @homes[observation.from] is :block(_) {
    @homes[observation.from]
  } else {
    @homes[observation.to]
  }
}

// Whether dividing `network` by these homes would call for no more junctions.
pub spec fn Division.suits(self, network: Network) -> Bool {
  @homes.size == network.marks.size
    // No observation joins the interiors of two blocks.
    and (every each in network.observations {
      not are_different_blocks(@homes[each.from], @homes[each.to])
    })
    // A benchmark is never interior, so it's never eliminated.
    and every index, mark in network.marks {
      if mark.fixed_height is not none { @homes[index] is :junctions }
    }
}

// The rules for a division of this network.
pub spec fn Division.divides(self, network: Network) -> Bool {
  @suits(network)
    // Every mark is interior to exactly one block, or is a junction.
    and (every mark, home in @homes { is_only_in(@marks, mark, home) })
    and has_no_strays(@marks, network.marks.size, @block_names.size)
    // Each observation counts once.
    and (every index, each in network.observations {
      is_only_in(@observations, index, @home_of(each))
    })
    and has_no_strays(@observations, network.observations.size, @block_names.size)
}

// Whether an observation of `mark` crosses between two of the proposed blocks.
spec fn is_on_border(network: Network, proposed: [Home], mark: Int) -> Bool {
  proposed.size == network.marks.size and any each in network.observations {
    (each.from == mark or each.to == mark)
      and are_different_blocks(proposed[each.from], proposed[each.to])
  }
}

// Whether each mark is where it was proposed, or else is a junction that had reason to be one.
spec fn follows(homes: [Home], network: Network, proposed: [Home]) -> Bool {
  homes.size == network.marks.size and proposed.size == homes.size and every mark, home in homes {
    home == proposed[mark]
      or (home is :junctions
        and (network.marks[mark].fixed_height is not none or is_on_border(network, proposed, mark)))
  }
}

// Follows the proposal, but makes a junction of each benchmark, and of one end of each observation
// that would cross between blocks.
pub fn divide(network: Network, proposal: Proposal) -> Division {
  require proposal.homes.size == network.marks.size
  require proposal.homes.all(home => home is not :block(block) or block < proposal.block_names.size)

  claim result.divides(network)

  // Making a junction of every mark would keep those rules too.
  claim result.block_names == proposal.block_names
  claim follows(result.homes, network, proposal.homes)

  homes = settled_homes(network, proposal.homes)
  observation_homes = network.observations.map(each => {
    if homes[each.from] is :junctions { homes[each.to] } else { homes[each.from] }
  })

  Division {
    block_names: proposal.block_names,
    marks: grouped(homes, proposal.block_names.size),
    observations: grouped(observation_homes, proposal.block_names.size),
    homes,
  }
}

spec fn are_different_blocks(a: Home, b: Home) -> Bool {
  a is :block(first) and b is :block(second) and first != second
}

fn settled_homes(network: Network, proposed: [Home]) -> List<Home> {
  require proposed.size == network.marks.size

  claim follows(result, network, proposed)
  claim every index, mark in network.marks {
    if mark.is_benchmark() { result[index] is :junctions }
  }

  claim every each in network.observations {
    not are_different_blocks(result[each.from], result[each.to])
  }

  var homes = List.filled_by(proposed.size, mark => {
    if network.marks[mark].is_benchmark() { Home.junctions } else { proposed[mark] }
  })

  crossings = crossing_counts(network, homes)
  for at, each in network.observations {
    invariant every done in network.observations[..at] {
      not are_different_blocks(homes[done.from], homes[done.to])
    }

    (from, to) = crossed_blocks(homes, each) else continue

    // The end with more crossings settles more of them. A tie goes by block, so that a border's
    // junctions are all on one side of it.
    is_from_better = (crossings[each.from], from) > (crossings[each.to], to)
    homes[if is_from_better { each.from } else { each.to }] = :junctions
  }

  homes
}

// Returns the blocks at the observation's ends, if it crosses from one's interior to another's.
fn crossed_blocks(homes: [Home], observation: Observation) -> (Size, Size)? {
  :block(from) = homes[observation.from] else return none
  :block(to) = homes[observation.to] else return none
  if from == to { none } else { (from, to) }
}

fn crossing_counts(network: Network, homes: [Home]) -> List<Int> {
  var counts = List.filled(homes.size, 0)
  for each in network.observations {
    if crossed_blocks(homes, each) is not none {
      counts[each.from] += 1
      counts[each.to] += 1
    }
  }

  counts
}

fn grouped(homes: [Home], block_count: Size) -> Groups {
  claim every item, home in homes { is_only_in(result, item, home) }
  claim has_no_strays(result, homes.size, block_count)

  var groups = Groups { by_block: List.filled(block_count, List<Size>()), junctions: [] }
  for item, home in homes {
    invariant every done in 0..item { is_only_in(groups, done, homes[done]) }
    invariant has_no_strays(groups, item, block_count)

    match home {
      :block(block) => groups.by_block[block].push(item)
      :junctions => groups.junctions.push(item)
    }
  }

  groups
}
