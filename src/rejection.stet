// Rejects blunders one at a time, adjusting the rest again after each. An observation is known by
// its line here, since its position changes as others go.
import ./choice { Choice }
import ./division { Division, Proposal }
import ./doubt
import ./fit { Fit }
import ./network { Network, Observation }
import ./reach

pub data Policy { limit: F64, max_count: Int }

pub data Rejection {
  observation: Observation,
  standardized: F64,     // As it was when rejected.
  suspects: List<Size>,  // The lines that this made an only route, or part of one, ascending.
}

pub data Rejections {
  in_order: List<Rejection>,
  has_more: Bool,           // Whether the maximum left one that would go next.
  is_doubtful: List<Bool>,  // A flag for each mark.
}

// Whether each observation of `whole` is either kept or rejected, once, and the marks are the same.
pub spec fn accounts_for(whole: Network, kept: Network, rejected: [Rejection]) -> Bool {
  identical(kept.marks, whole.marks) and every observation: Observation {
    kept.observations.count(each => identical(each, observation))
        + rejected.count(each => identical(each.observation, observation))
      == whole.observations.count(each => identical(each, observation))
  }
}

pub spec fn has_same_homes(a: Division, b: Division) -> Bool {
  a.block_names == b.block_names and a.homes == b.homes
}

// Returns the fit of the kept observations, and what was rejected. Each rejection is logged.
pub fn reject_blunders(take whole: Fit, policy: Policy) -> (Fit, Rejections) {
  claim accounts_for(whole.network, result.0.network, result.1.in_order)
  claim has_same_homes(result.0.division, whole.division)
  claim doubt.are_doubtful(trusted(result.0.network, result.1.in_order), result.1.is_doubtful)

  var kept = whole, rejected = List<Rejection>()
  var only_routes = doubt.only_routes(kept.network)
  var next = choice.next_to_reject(kept, policy.limit)
  while rejected.size < policy.max_count and next is some(Choice { position, standardized }) {
    invariant accounts_for((old whole).network, kept.network, rejected)
    invariant has_same_homes(kept.division, (old whole).division)

    observation = kept.network.observations[position]
    Log.line("rejected line {observation.line}")
    kept = refit_without(kept, position)
    before = replace(edit only_routes, doubt.only_routes(kept.network))
    suspects = doubt.suspects(before, only_routes)
    rejected.push(Rejection { observation, standardized, suspects })
    next = choice.next_to_reject(kept, policy.limit)
  }

  is_doubtful = doubt.doubtful_marks(trusted(kept.network, rejected))
  (kept, Rejections { in_order: rejected, has_more: next is not none, is_doubtful })
}

// Every mark keeps its home, even a junction that only this observation called for.
fn refit_without(before: Fit, at: Size) -> Fit {
  require at < before.network.observations.size

  claim identical(result.network.marks, before.network.marks)
  claim identical(
    result.network.observations,
    before.network.observations[..at] + before.network.observations[at + 1..],
  )
  claim has_same_homes(result.division, before.division)

  Network { marks, observations } = before.network
  rest = Network { marks: copy marks, observations: observations[..at] + observations[at + 1..] }

  // A mark's only route has no redundancy, so it's unchecked and can't be an outlier.
  if reach.unreached(rest).has(true) { panic("an outlier isn't a mark's only route") }

  Division { block_names, homes, .. } = before.division
  proposal = Proposal { block_names: copy block_names, homes: copy homes }
  Fit(rest, division.divide(rest, proposal), before.assessment.given_sigma())
}

// Returns the kept observations that aren't suspects.
fn trusted(kept: Network, rejected: [Rejection]) -> Network {
  claim identical(result.marks, kept.marks)
  claim identical(result.observations, kept.observations.filter(observation => {
    not rejected.any(each => each.suspects.has(observation.line))
  }))

  suspects = Set.of(rejected.flat_map(each => each.suspects))
  Network { ..kept, observations: kept.observations.filter(each => not suspects.has(each.line)) }
}
