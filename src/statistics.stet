// Standard errors, residuals and the test for outliers. Lengths are in meters.
import math
import ./adjustment { Adjustment }
import ./network { Network }

// The chance that a good observation is flagged, and the normal distribution's limit for it.
const significance = 0.001
const normal_limit = 3.2905267314919

// Sigma is the standard error of an observation of weight 1. This one is for a network that has
// nothing to estimate it from.
const assumed_sigma = 0.001

// An observation with less redundancy than this is the only route between its marks, or as good as.
pub const min_redundancy = 1e-9

pub type SigmaSource = given | estimated | assumed
pub type Verdict = passed | outlier | unchecked

pub data Residual {
  value: F64,          // The adjusted difference, less the observed one.
  redundancy: F64,     // The share of a blunder in this observation that shows in its residual.
  standardized: F64?,  // The residual over its own standard error, if it can be tested.
  verdict: Verdict,
}

pub data Assessment {
  degrees_of_freedom: Int,
  estimated_sigma: F64?,
  sigma: F64,
  sigma_source: SigmaSource,
  outlier_limit: F64?,
  standard_errors: List<F64>,
  residuals: List<Residual>,
}

pub fn Assessment.given_sigma(self) -> F64? {
  if @sigma_source is :given { @sigma } else { none }
}

pub fn assess(network: Network, adjustment: Adjustment, given_sigma: F64?) -> Assessment {
  observations = network.observations
  degrees_of_freedom = observations.size - network.marks.count(mark => not mark.is_benchmark())
  redundancies = List.filled_by(
    observations.size,
    index => observations[index].weight * adjustment.residuals[index].cofactor,
  )

  values = residual_values(adjustment, redundancies)
  squares = math.sum_of_pairs(observations, values, (each, value) => each.weight * value * value)
  estimated_sigma: F64? = if degrees_of_freedom > 0 {
    (squares / F64(degrees_of_freedom)).sqrt()
  } else {
    none
  }

  (sigma, sigma_source) = match (given_sigma, estimated_sigma) {
    (some(given), _) => (given, SigmaSource.given)
    (none, some(estimate)) => (estimate, SigmaSource.estimated)
    (none, none) => (assumed_sigma, SigmaSource.assumed)
  }

  outlier_limit: F64? = if given_sigma is none {
    tau_limit(degrees_of_freedom)
  } else {
    normal_limit
  }

  residuals = List.filled_by(observations.size, index => {
    standard_error = sigma / observations[index].weight.sqrt()
    judge(values[index], redundancies[index], standard_error, outlier_limit)
  })

  Assessment {
    degrees_of_freedom,
    estimated_sigma,
    sigma,
    sigma_source,
    outlier_limit,
    standard_errors: adjustment.heights.map(height => sigma * height.cofactor.sqrt()),
    residuals,
  }
}

// An observation that differs from what the others say only by rounding gets a residual of 0.
// Otherwise a network that closes exactly would have its sigma estimated from that rounding, and
// its outliers picked from it. A residual is only the redundancy's share of that difference, so
// being tiny doesn't make it rounding.
fn residual_values(adjustment: Adjustment, redundancies: [F64]) -> List<F64> {
  rounding = negligible_length(adjustment)
  List.filled_by(redundancies.size, index => {
    value = adjustment.residuals[index].value
    if value.abs() < rounding * max(redundancies[index], min_redundancy) { 0.0 } else { value }
  })
}

// This is a nanometer, or more if the heights are too large to hold one.
pub fn negligible_length(adjustment: Adjustment) -> F64 {
  var length = 1e-9
  for height in adjustment.heights { length = max(length, 1e-13 * height.value.abs()) }
  length
}

// `standard_error` is the observation's own, before the adjustment.
fn judge(value: F64, redundancy: F64, standard_error: F64, outlier_limit: F64?) -> Residual {
  unchecked = Residual { value, redundancy, standardized: none, verdict: :unchecked }
  limit = outlier_limit else return unchecked
  if redundancy < min_redundancy { return unchecked }

  // An estimated sigma is 0 if every residual is.
  standardized = if value == 0.0 { 0.0 } else { value / (standard_error * redundancy.sqrt()) }
  verdict = if standardized.abs() > limit { Verdict.outlier } else { :passed }
  Residual { value, redundancy, standardized, verdict }
}

// The limit for a residual that's standardized by a sigma from the same residuals (Pope's tau
// test). A blunder inflates that sigma, so in a small network it could never reach the normal
// limit. With one degree of freedom every such residual is 1 or -1, and there's no test.
fn tau_limit(degrees_of_freedom: Int) -> F64? {
  if degrees_of_freedom < 2 { return none }
  root = F64(degrees_of_freedom).sqrt()
  var low = 0.0, high = min(root, normal_limit)
  for _ in 0..40 {
    middle = (low + high) / 2.0
    chance = student_within((middle / root).asin(), degrees_of_freedom - 1)
    if chance < 1.0 - significance { low = middle } else { high = middle }
  }

  high
}

// The chance that Student's t is within sqrt(degrees) * tan(angle) of 0, by Abramowitz and Stegun
// 26.7.3 and 26.7.4.
fn student_within(angle: F64, degrees: Int) -> F64 {
  (sine, cosine, is_odd) = (angle.sin(), angle.cos(), degrees % 2 == 1)
  var series = 0.0, term = if is_odd { cosine } else { 1.0 }
  for power in degrees % 2..degrees - 1 by 2 {
    series += term
    term *= cosine * cosine * F64(power + 1) / F64(power + 2)
  }

  if is_odd { (angle + sine * series) * 2.0 / math.pi } else { sine * series }
}
