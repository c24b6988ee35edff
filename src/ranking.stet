// Ranks the outliers, to find the summary's worst and the next to reject. They go by one rule, but
// only the choice of what to reject is kept from depending on the division.
import ./adjustment
import ./division
import ./fit { Fit }
import ./provisional
import ./statistics { Assessment, Residual, min_redundancy }

// Standardized residuals that are within this share of the largest tie with it.
const tie = 1e-6

// Round numbers often give a standardized residual that's exactly the surveyor's limit. That isn't
// beyond it, though its last bits may be, so it has to be over by this share.
const limit_margin = 1e-9

// A generous bound on the rounding in a redundancy, and in a residual as a share of the largest
// correction. It's thousands of times a float's own.
pub const precision = 1e-12

// A residual that's taken for 0 is under `statistics.negligible_length`, and no span allows for
// that. While every observation's standard error is this many times as long, such a residual would
// standardize to under 0.01, which is far too little to be an outlier.
const min_error_ratio = 100.0

pub data Outlier { position: Size, standardized: F64 }

// Returns the largest outlier that's beyond `limit`, or the earliest that ties with it.
//
// The last bits of a fit vary with the division, and with the order that the blocks finish in. If
// they could change the choice, it's made from an undivided fit, whose bits are always the same.
// That one is refined too, so that rounding doesn't break a true tie.
pub fn next_to_reject(fitted: Fit, limit: F64) -> Outlier? {
  outlier_limit = try fitted.assessment.outlier_limit
  floor = max(outlier_limit, limit * (1.0 + limit_margin))
  if is_clear(fitted, floor) { return choose(fitted.assessment, floor) }

  Log.line("a close call on what to reject: adjusting undivided to settle it")
  network = fitted.network
  one_block = division.divide(network, division.one_block(network))
  undivided = adjustment.refine(network, one_block, adjustment.adjust(network, one_block))
  choose(statistics.assess(network, undivided, fitted.assessment.given_sigma()), floor)
}

// Returns the largest outlier, or the earliest that ties with it. A close call isn't settled.
pub fn worst_outlier(assessment: Assessment) -> Outlier? {
  choose(assessment, try assessment.outlier_limit)
}

fn choose(assessment: Assessment, floor: F64) -> Outlier? {
  // An unchecked observation counts as 0, which is under any floor.
  values = assessment.residuals.map(each => each.standardized else 0.0)
  least = bar(values.map(value => value.abs()), floor)
  position = try values.find_where(value => value.abs() > least)
  Outlier { position, standardized: values[position] }
}

// Returns what a size has to exceed, to be beyond `floor` and to tie with the largest.
fn bar(sizes: [F64], floor: F64) -> F64 {
  if sizes.max() is some(largest) { max(floor, largest * (1.0 - tie)) } else { floor }
}

// The sizes that a standardized residual could have, in any division.
data Span { low: F64, high: F64 }

// Whether every division would give the same choice as this one.
fn is_clear(fitted: Fit, floor: F64) -> Bool {
  spans = spans_of(fitted) else return false
  lowest_bar = bar(spans.map(span => span.low), floor)
  first = spans.first_where(span => span.high > lowest_bar) else return true
  first.low > bar(spans.map(span => span.high), floor)
}

// Returns none if the observations are so precise that it matters which residuals are taken for 0.
fn spans_of(fitted: Fit) -> List<Span>? {
  Fit { network, adjustment: found, assessment, .. } = fitted
  own_errors = network.observations.map(each => assessment.sigma / each.weight.sqrt())
  negligible = statistics.negligible_length(found)
  if own_errors.any(error => error < min_error_ratio * negligible) { return none }

  var largest = 0.0
  for each in assessment.residuals { largest = max(largest, each.value.abs()) }
  for at, start in provisional.heights(network) {
    largest = max(largest, (found.heights[at].value - start).abs())
  }

  List.filled_by(own_errors.size, at => {
    span_of(assessment.residuals[at], own_errors[at], precision * largest)
  })
}

// `own_error` is the observation's standard error, and `rounding` is what its residual may be off
// by.
fn span_of(residual: Residual, own_error: F64, rounding: F64) -> Span {
  Residual { value, redundancy, .. } = residual
  if redundancy < min_redundancy - precision { return Span { low: 0.0, high: 0.0 } }
  standard_error = own_error * redundancy.sqrt()
  size = value.abs() / standard_error
  error = rounding / standard_error + size * precision / redundancy
  may_be_unchecked = redundancy < min_redundancy + precision
  Span { low: if may_be_unchecked { 0.0 } else { size - error }, high: size + error }
}
