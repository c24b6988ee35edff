// Chooses the observation to reject next.
import ./fit { Fit }

// Standardized residuals that are within this share of the largest tie with it.
const tie = 1e-6

// Returns the position of the largest outlier that's beyond `limit`, or of the earliest that ties
// with it.
pub fn next_to_reject(fitted: Fit, limit: F64) -> Size? {
  sizes = fitted.assessment.residuals.map(each => {
    if each.verdict is :outlier and each.standardized is some(value) { value.abs() } else { 0.0 }
  })

  largest = try sizes.max()
  try sizes.find_where(size => size > limit and size >= largest * (1.0 - tie))
}
