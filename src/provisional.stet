// Provisional heights, which leave the adjustment only small corrections to find.
//
// Any heights would give the same answer in exact arithmetic. But a very short line's residual can
// be smaller than the rounding of its marks' heights, and still be many times its standard error.
// As a difference of corrections, it keeps its digits.
import ./network { Mark, Network, Observation }

// Huge blunders add up along a route. Following them any further from the benchmarks than this, in
// meters, would cost the adjusted heights their precision.
const max_drift = 1e6

// Carries heights out from the benchmarks, which have to reach every mark.
pub fn heights(network: Network) -> List<F64> {
  claim result.size == network.marks.size

  var rises = List.filled(network.marks.size, List<(Size, F64)>())
  for each in network.observations {
    rises[each.from].push((each.to, each.difference))
    rises[each.to].push((each.from, -each.difference))
  }

  var found = network.marks.map(mark => mark.fixed_height), waiting = Deque<(Size, F64, F64)>()
  for mark, height in found {
    if height is some(fixed) { waiting.push_back((mark, fixed, fixed)) }
  }

  while waiting.pop_front() is some((mark, height, origin)) {
    for (other, rise) in rises[mark] {
      if found[other] is not none { continue }
      carried = (height + rise).clamp(origin - max_drift, origin + max_drift)
      found[other] = carried
      waiting.push_back((other, carried, origin))
    }
  }

  found.map(height => height else panic("benchmarks reach every mark"))
}

// Returns the network whose heights are the corrections to `provisional`. It has the same
// residuals.
pub fn misclosures(network: Network, provisional: [F64]) -> Network {
  require provisional.size == network.marks.size

  Network {
    marks: network.marks.map(mark => Mark {
      ..mark,
      fixed_height: mark.fixed_height.map(_ => 0.0),
    }),
    observations: network.observations.map(each => Observation {
      ..each,
      difference: each.difference - (provisional[each.to] - provisional[each.from]),
    }),
  }
}
