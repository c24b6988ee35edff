// Rejects blunders one at a time, adjusting the rest again after each. An observation is known by
// its line here, since its position changes as others go.
import ./choice { Choice }
import ./division { Division, Proposal }
import ./doubt { OnlyRoutes }
import ./fit { Fit }
import ./network { Network, Observation }
import ./reach

pub data Policy { limit: F64, max_count: Int }

pub data Rejection {
  observation: Observation,
  standardized: F64,     // As it was when rejected.
  suspects: List<Size>,  // The lines that this made an only route, or part of one, ascending.
}

pub data Rejections {
  in_order: List<Rejection>,
  has_more: Bool,           // Whether the maximum left one that would go next.
  is_doubtful: List<Bool>,  // A flag for each mark.
}

// Whether each observation of `whole` is either kept or rejected, once, and the marks are the same.
pub spec fn accounts_for(whole: Network, kept: Network, rejected: [Rejection]) -> Bool {
  identical(kept.marks, whole.marks) and every observation: Observation {
    kept.observations.count(each => identical(each, observation))
        + rejected.count(each => identical(each.observation, observation))
      == whole.observations.count(each => identical(each, observation))
  }
}

pub spec fn has_same_homes(a: Division, b: Division) -> Bool {
  a.block_names == b.block_names and a.homes == b.homes
}

// Returns the fit of the kept observations, and what was rejected. `divided` is the division of
// `whole`, and `sigma` is as for a Fit.
pub fn reject_blunders(
  take whole: Network,
  divided: Division,
  sigma: F64?,
  policy: Policy,
) -> (Fit, Rejections) {
  proved require reach.is_reached(whole), divided.divides(whole)

  claim accounts_for(whole, result.0.network, result.1.in_order)
  claim has_same_homes(result.0.division, divided)
  claim doubt.are_doubtful(trusted(result.0.network, result.1.in_order), result.1.is_doubtful)

  var only_routes = doubt.only_routes(whole), rejected = List<Rejection>()
  var kept = fit_in(divided, whole, sigma)
  var next = choice.next_to_reject(kept, policy.limit)
  while rejected.size < policy.max_count and next is some(Choice { position, standardized }) {
    invariant accounts_for(old whole, kept.network, rejected)
    invariant has_same_homes(kept.division, divided)

    (rest, rejection) = reject(kept.network, position, standardized, edit only_routes)
    rejected.push(rejection)
    kept = fit_in(divided, rest, sigma)
    next = choice.next_to_reject(kept, policy.limit)
  }

  is_doubtful = doubt.doubtful_marks(trusted(kept.network, rejected))
  (kept, Rejections { in_order: rejected, has_more: next is not none, is_doubtful })
}

// Returns the network without the observation at `at`, and its rejection, which is logged.
// `only_routes` are those of `network`, and become those of the rest.
fn reject(
  network: Network,
  at: Size,
  standardized: F64,
  edit only_routes: OnlyRoutes,
) -> (Network, Rejection) {
  require at < network.observations.size

  claim if succeeds {
    identical(result.0.marks, network.marks)
      and identical(
        result.0.observations,
        network.observations[..at] + network.observations[at + 1..],
      )
      and identical(result.1.observation, network.observations[at])
      and reach.is_reached(result.0)
  }

  Network { marks, observations } = network
  observation = observations[at]
  rest = Network { marks: copy marks, observations: observations[..at] + observations[at + 1..] }

  // A mark's only route has no redundancy, so it's unchecked and can't be an outlier.
  if reach.unreached(rest).has(true) { panic("an outlier isn't a mark's only route") }

  Log.line("rejected line {observation.line}")
  before = replace(edit only_routes, doubt.only_routes(rest))
  (rest, Rejection { observation, standardized, suspects: doubt.suspects(before, only_routes) })
}

// Every mark keeps its home, even a junction that only a rejected observation called for.
fn fit_in(divided: Division, take rest: Network, sigma: F64?) -> Fit {
  proved require reach.is_reached(rest)

  claim identical(result.network, rest)

  proposal = Proposal { block_names: copy divided.block_names, homes: copy divided.homes }
  redivided = division.divide(rest, proposal)
  Fit(rest, redivided, sigma)
}

// Returns the kept observations that aren't suspects.
fn trusted(kept: Network, rejected: [Rejection]) -> Network {
  claim identical(result.marks, kept.marks)
  claim identical(result.observations, kept.observations.filter(observation => {
    not rejected.any(each => each.suspects.has(observation.line))
  }))

  suspects = Set.of(rejected.flat_map(each => each.suspects))
  Network { ..kept, observations: kept.observations.filter(each => not suspects.has(each.line)) }
}
