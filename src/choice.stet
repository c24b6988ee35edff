// Chooses the observation to reject next.
import ./fit { Fit }

// Standardized residuals that are within this share of the largest tie with it.
const tie = 1e-6

// Round numbers often give a standardized residual that's exactly the surveyor's limit. That isn't
// beyond it, though its last bits may be, so it has to be over by this share.
const limit_margin = 1e-9

// Returns the position of the largest outlier that's beyond `limit`, or of the earliest that ties
// with it.
pub fn next_to_reject(fitted: Fit, limit: F64) -> Size? {
  sizes = fitted.assessment.residuals.map(each => {
    if each.verdict is :outlier and each.standardized is some(value) { value.abs() } else { 0.0 }
  })

  largest = try sizes.max()
  try sizes.find_where(
    size => size > limit * (1.0 + limit_margin) and size >= largest * (1.0 - tie)
  )
}
