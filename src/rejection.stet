// Rejects the lines that the surveyor listed, and then outliers one at a time, adjusting the rest
// again after each. An observation is known by its line here, since its position changes as others
// go.
import ./ranking { Outlier }
import ./division { Division, Proposal }
import ./doubt
import ./fit { Fit }
import ./network { Network, Observation }
import ./reach

pub data Policy {
  // These go first. Each has to be an observation's line, and listed once.
  listed: List<Size> = [],
  limit: F64?,     // If it's none, only the listed lines go.
  max_count: Int,  // The listed lines don't count toward this.
}

// An outlier has its standardized residual, as it was when rejected.
pub type Reason = listed | outlier(F64)

pub data Rejection { observation: Observation, reason: Reason }

pub data Rejections {
  in_order: List<Rejection>,
  residuals: List<F64>,        // For each, from the final heights.
  suspects: List<List<Size>>,  // For each, the lines that it made an only route, or part of one.
  has_more: Bool,              // Whether the maximum left one that would go next.
  is_doubtful: List<Bool>,     // A flag for each mark.
} where residuals.size == in_order.size, suspects.size == in_order.size

// A line can't be rejected if it's the only route that's left from these marks to the benchmarks.
pub data CutsOff { line: Size, marks: List<Text> }

// Whether each observation of `whole` is either kept or rejected, once, and the marks are the same.
pub spec fn accounts_for(whole: Network, kept: Network, rejected: [Rejection]) -> Bool {
  identical(kept.marks, whole.marks) and every observation: Observation {
    kept.observations.count(each => identical(each, observation))
        + rejected.count(each => identical(each.observation, observation))
      == whole.observations.count(each => identical(each, observation))
  }
}

// Whether the first rejections are of those lines, in that order, and just they are called listed.
pub spec fn starts_with_listed(rejected: [Rejection], lines: [Size]) -> Bool {
  lines.size <= rejected.size and every at, each in rejected {
    if at < lines.size {
      each.reason is :listed and each.observation.line == lines[at]
    } else {
      each.reason is :outlier(_)
    }
  }
}

// Whether there are marks with no benchmark among them, that only those lines lead out of.
spec fn would_cut_off(network: Network, lines: [Size]) -> Bool {
  any group: List<Bool> {
    group.size == network.marks.size
      and group.has(true)
      and (every at, mark in network.marks {
        if group[at] { mark.fixed_height is none }
      })
      and every each in network.observations {
        group[each.from] == group[each.to] or lines.has(each.line)
      }
  }
}

pub spec fn has_same_homes(a: Division, b: Division) -> Bool {
  a.block_names == b.block_names and a.homes == b.homes
}

// Returns the fit of the kept observations, and what was rejected. `divided` is the division of
// `whole`, and `sigma` is as for a Fit.
pub fn fit_kept(
  take whole: Network,
  divided: Division,
  sigma: F64?,
  policy: Policy,
) -> (Fit, Rejections) {
  proved require reach.is_reached(whole), divided.divides(whole)

  claim if succeeds { last Fit.new returned made and identical(result.0, made) }
  claim if succeeds { accounts_for(whole, result.0.network, result.1.in_order) }
  claim if succeeds { has_same_homes(result.0.division, divided) }
  claim if succeeds {
    doubt.are_doubtful(trusted(result.0.network, result.1.suspects), result.1.is_doubtful)
  }

  claim if succeeds { starts_with_listed(result.1.in_order, policy.listed) }
  claim if succeeds and policy.limit is none {
    result.1.in_order.size == policy.listed.size and not result.1.has_more
  }

  claim if succeeds and result.1.has_more {
    result.1.in_order.size >= policy.listed.size + policy.max_count
  }

  claim if fails { would_cut_off(whole, policy.listed) }

  (unlisted, listed) = reject_listed(whole, policy.listed)
  (kept, outliers, has_more) = reject_outliers(unlisted, divided, sigma, policy)
  in_order = listed + outliers
  residuals = in_order.map(each => kept.residual_of_rejected(each.observation))
  suspects = doubt.suspects(whole, in_order.map(each => each.observation.line))
  is_doubtful = doubt.doubtful_marks(trusted(kept.network, suspects))
  (kept, Rejections { in_order, residuals, suspects, has_more, is_doubtful })
}

// Returns the network without those lines, and their rejections. They go whatever their test says,
// so nothing is adjusted.
fn reject_listed(take whole: Network, lines: [Size]) -> (Network, List<Rejection>) {
  proved require reach.is_reached(whole)

  claim if succeeds {
    reach.is_reached(result.0) and accounts_for(whole, result.0, result.1)
  }

  claim if succeeds {
    starts_with_listed(result.1, lines) and result.1.size == lines.size
  }

  claim if fails { would_cut_off(whole, lines) }

  var kept = whole, rejected = List<Rejection>()
  for line in lines {
    invariant reach.is_reached(kept) and accounts_for(old whole, kept, rejected)
    invariant every each in (old whole).observations {
      lines.has(each.line) or any other in kept.observations { identical(other, each) }
    }

    position = kept.observations.find_where(each => each.line == line)
      else panic("a listed line has an observation, and is listed once")
    rejection = Rejection { observation: kept.observations[position], reason: :listed }
    kept = kept.without(position)
    check_cuts_nothing_off(line, kept)
    rejection.log()
    rejected.push(rejection)
  }

  (kept, rejected)
}

// Adjusts `network`, and again after each outlier that the policy rejects. Returns the last fit,
// the rejections, and whether the maximum left one that would go next.
fn reject_outliers(
  take network: Network,
  divided: Division,
  sigma: F64?,
  policy: Policy,
) -> (Fit, List<Rejection>, Bool) {
  proved require reach.is_reached(network), divided.suits(network)

  claim last Fit.new returned made and identical(result.0, made)
  claim accounts_for(network, result.0.network, result.1)
  claim has_same_homes(result.0.division, divided)
  claim every each in result.1 { each.reason is :outlier(_) }
  claim if policy.limit is none { result.1.is_empty() and not result.2 }
  claim if result.2 { result.1.size >= policy.max_count }

  var kept = fit_in(divided, network, sigma), rejected = List<Rejection>()
  var next = policy.next_to_reject(kept)
  while rejected.size < policy.max_count and next is some(Outlier { position, standardized }) {
    observation = kept.network.observations[position]
    rejection = Rejection { observation, reason: :outlier(standardized) }
    rest = kept.network.without(position)

    // A mark's only route has no redundancy, so it's unchecked and can't be an outlier.
    check_cuts_nothing_off(observation.line, rest) catch _ {
      panic("an outlier isn't a mark's only route")
    }

    rejection.log()
    rejected.push(rejection)
    kept = fit_in(divided, rest, sigma)
    next = policy.next_to_reject(kept)
  }

  (kept, rejected, next is not none)
}

fn Policy.next_to_reject(self, kept: Fit) -> Outlier? { ranking.next_to_reject(kept, try @limit) }

fn Rejection.log(self) { Log.line("rejected line {@observation.line}") }

// `rest` is the network without that line.
fn check_cuts_nothing_off(line: Size, rest: Network) {
  claim succeeds == reach.is_reached(rest)

  is_unreached = reach.unreached(rest)
  if not is_unreached.has(true) { return }
  cut_off = List.filled_by(rest.marks.size, mark => mark).filter(mark => is_unreached[mark])
  fail CutsOff { line, marks: cut_off.map(mark => rest.marks[mark].name) }
}

// Every mark keeps its home, even a junction that only a rejected observation called for.
fn fit_in(divided: Division, take rest: Network, sigma: F64?) -> Fit {
  proved require reach.is_reached(rest), divided.suits(rest)

  claim identical(result.network, rest)
  claim has_same_homes(result.division, divided)

  proposal = Proposal { block_names: copy divided.block_names, homes: copy divided.homes }
  redivided = division.divide(rest, proposal)
  Fit(rest, redivided, sigma)
}

// Returns the kept observations that aren't suspects.
fn trusted(kept: Network, suspects: [List<Size>]) -> Network {
  claim identical(result.marks, kept.marks)
  claim identical(result.observations, kept.observations.filter(observation => {
    not suspects.any(lines => lines.has(observation.line))
  }))

  suspected = Set.of(suspects.flat_map(lines => lines))
  Network { ..kept, observations: kept.observations.filter(each => not suspected.has(each.line)) }
}
