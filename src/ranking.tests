import ./division { Proposal }
import ./network { Network }
import ./samples { Layout, Survey, network_of, observe }

fn fit_of(network: Network, proposal: Proposal, sigma: F64?) -> Fit {
  Fit(network, division.divide(network, proposal), sigma)
}

// One loop from M0, which misses by 50 mm.
fn loop_of(weights: [F64]) -> Network {
  size = weights.size
  lines = List.filled_by(size, at => {
    observe(at, (at + 1) % size, if at == 0 { 0.05 } else { 0.0 }, weights[at])
  })

  network_of(size, [(0, 100.0)], lines)
}

test "a tie along an ordinary line of sections is clear, and needs no undivided fit" {
  network = loop_of(List.filled_by(50, at => 0.3 + F64(at)))
  fitted = fit_of(network, division.one_block(network), 0.001)
  expect is_clear(fitted, 5.0) and is_clear(fitted, 50.0)
  expect next_to_reject(fitted, 5.0)?.position == 0
}

test "a line whose redundancy is right at the cutoff gets one answer in every division" (
  layout: Layout,
) {
  network = loop_of([1e6, 0.008, 0.008, 0.008, 0.008, 0.008, 0.008, 0.008, 0.008])
  whole = fit_of(network, division.one_block(network), 0.0003)
  divided = fit_of(network, layout.proposal(), 0.0003)
  expect not is_clear(divided, 4.0)
  expect next_to_reject(divided, 4.0) is some(found) and next_to_reject(whole, 4.0) == found
}

type Centimeters = Int where 1000 <= it <= 9000

test "a very short section ties with the rest of its loop, beyond a weak line that's far off" (
  miss: Centimeters,
) {
  weak = [observe(0, 1, F64(miss) / 100.0, 1e-6), observe(0, 1, 0.0, 1e-6)]
  ring = [observe(2, 3, 1.0, 1e6), observe(1, 2, 1.0, 0.01), observe(3, 1, -2.9, 1e6)]
  network = network_of(4, [(0, 100.0)], ring[..] + weak)
  expect next_to_reject(fit_of(network, division.one_block(network), 0.001), 0.0)?.position == 0
}

type Decade = Int where -6 <= it <= 6

fn weighted(survey: Survey, decades: [Decade; 7]) -> Network {
  var network = survey.network()
  for at, edit each in network.observations { each.weight = 10.0.powi(decades[at % 7]) }
  network
}

test "each standardized residual is within the span that another division gives it" (
  survey: Survey,
  decades: [Decade; 7],
  layouts: [Layout; 2],
  is_sigma_given: Bool,
) {
  (network, sigma) = (weighted(survey, decades), if is_sigma_given { some(0.001) } else { none })
  spans = spans_of(fit_of(network, layouts[0].proposal(), sigma)) else return
  for at, each in fit_of(network, layouts[1].proposal(), sigma).assessment.residuals {
    if each.standardized is some(value) { expect spans[at].low <= value.abs() <= spans[at].high }
  }
}

test "a limit that's within rounding of the largest gets one answer in every division" (
  survey: Survey,
  decades: [Decade; 7],
  layout: Layout,
) {
  network = weighted(survey, decades)
  whole = fit_of(network, division.one_block(network), 0.001)
  largest = next_to_reject(whole, 0.0) else return
  limit = largest.standardized.abs() / (1.0 + limit_margin)
  expect next_to_reject(fit_of(network, layout.proposal(), 0.001), limit)?.position
    == next_to_reject(whole, limit)?.position
}
