import ./division { divide, one_block }
import ./samples { Layout, Survey, is_close, network_of, observe }

fn assessed(network: Network, sigma: F64? = none) -> Assessment {
  assess(network, adjustment.adjust(network, divide(network, one_block(network))), sigma)
}

fn repeated(differences: [F64]) -> Network {
  network_of(2, [(0, 431.7)], differences.map(difference => observe(0, 1, difference)))
}

fn verdicts(assessment: Assessment) -> List<Verdict> {
  assessment.residuals.map(residual => residual.verdict)
}

test "the tau limit agrees with a printed table of Student's t" {
  (degrees, t) =
    each((1, 636.619), (2, 31.599), (5, 6.869), (10, 4.587), (120, 3.373), (99_999, 3.291))
  tau = t * (F64(degrees + 1) / (F64(degrees) + t * t)).sqrt()
  expect tau_limit(degrees + 1) is some(limit) and (limit - tau).abs() < 0.0005
}

test "repeated measurements give the standard error of their mean" {
  assessment = assessed(repeated([1.001, 1.003, 1.005]))
  expect assessment.degrees_of_freedom == 2 and assessment.sigma_source == :estimated
  expect is_close(assessment.sigma, 0.002)
  expect assessment.standard_errors[0] == 0.0
  expect is_close(assessment.standard_errors[1], 0.002 / 3.0.sqrt())

  first = assessment.residuals[0]
  expect is_close(first.value, 0.002) and is_close(first.redundancy, 2.0 / 3.0)
  expect first.standardized is some(standardized) and is_close(standardized, 1.5.sqrt())
}

test "a blunder is flagged in a small network, though it inflates the estimated sigma" {
  assessment = assessed(repeated([1.001, 1.000, 1.101, 1.002]))
  expect verdicts(assessment) == [:passed, :passed, :outlier, :passed]
}

test "a given sigma scales the errors, and flags a residual of over 3.29 of its own" {
  // Two measurements differ with a standard error of 2.828 mm, so the limit is 9.307 mm.
  expect verdicts(assessed(repeated([1.0, 1.0093]), 0.002)) == [:passed, :passed]
  assessment = assessed(repeated([1.0, 1.0094]), 0.002)
  expect verdicts(assessment) == [:outlier, :outlier]
  expect is_close(assessment.standard_errors[1], 0.002 / 2.0.sqrt())
}

test "a network that closes exactly has no outliers" {
  assessment = assessed(repeated([0.1; 30]))
  expect assessment.sigma == 0.0
  expect assessment.residuals.all(each => each.standardized == 0.0 and each.verdict == :passed)
}

type Climb = Int where -500_000 <= it <= 500_000
type Decade = Int where -12 <= it <= 12

test "any network that closes exactly has no residuals, whatever its weights" (
  survey: Survey,
  millimeters: [Climb; 9],
  decades: [Decade; 7],
) {
  shape = survey.network()
  lines = List.filled_by(shape.observations.size, at => {
    each = shape.observations[at]
    difference = F64(millimeters[each.to] - millimeters[each.from]) / 1000.0
    observe(each.from, each.to, difference, 10.0.powi(decades[at % 7]))
  })

  benchmarks = [0, 8].map(mark => (mark, F64(8_000_000 + millimeters[mark]) / 1000.0))
  assessment = assessed(network_of(9, benchmarks, lines))
  expect assessment.sigma == 0.0 and not verdicts(assessment).has(:outlier)
}

test "a very short line in a loop that misses is flagged with the rest" {
  // The loop is 20 km long and misses by 30 mm, which is 6.71 of its standard errors.
  lines = [observe(0, 1, 1.0, 0.1), observe(1, 2, 1.0, 1e7), observe(2, 0, -2.03, 0.1)]
  assessment = assessed(network_of(3, [(0, 100.0)], lines), 0.001)
  expect verdicts(assessment) == [:outlier, :outlier, :outlier]
  expect assessment.residuals.all(
    each => each.standardized is some(w) and (w - 6.7082).abs() < 1e-4
  )
}

test "a long loop's misclosure counts, though each section's share is under a nanometer" {
  size = 12_000
  lines = List.filled_by(size, at => observe(at, (at + 1) % size, if at == 0 { 1e-5 } else { 0.0 }))
  assessment = assessed(network_of(size, [(0, 100.0)], lines))
  expect is_close(assessment.standard_errors[size / 2], 1e-5 / 2.0)
}

test "what can't be tested is called unchecked" {
  lone = assessed(repeated([1.0]))
  expect lone.sigma_source == :assumed and is_close(lone.standard_errors[1], 0.001)
  expect verdicts(lone) == [:unchecked]
  expect verdicts(assessed(repeated([1.0, 1.5]))) == [:unchecked, :unchecked]

  with_spur = network_of(3, [(0, 5.0)], [observe(0, 1), observe(0, 1), observe(1, 2, 7.0, 0.3)])
  expect verdicts(assessed(with_spur, 0.001)) == [:passed, :passed, :unchecked]
}

test "a line between benchmarks is tested against their heights" {
  assessment = assessed(network_of(2, [(0, 5.0), (1, 6.0)], [observe(0, 1, 1.01)]), 0.001)
  expect assessment.degrees_of_freedom == 1 and verdicts(assessment) == [:outlier]
  expect is_close(assessment.residuals[0].value, -0.01)
}

test "the redundancies add up to the degrees of freedom" (survey: Survey, layout: Layout) {
  network = survey.network()
  assessment = assess(network, adjustment.adjust(network, divide(network, layout.proposal())), none)
  total = assessment.residuals.sum(residual => residual.redundancy)
  expect is_close(total, F64(assessment.degrees_of_freedom))
}
