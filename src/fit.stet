// A network together with what adjusting it gave.
import ./adjustment { Adjustment }
import ./division { Division }
import ./network { Network, Observation }
import ./reach
import ./statistics { Assessment }

// Only `Fit.new` makes one, and other modules can't change it, so its parts belong together.
pub type Fit {
  pub readonly network: Network,
  pub readonly division: Division,
  pub readonly adjustment: Adjustment,
  pub readonly assessment: Assessment,
}
  claim reach.is_reached(@network) and @division.divides(@network)

// `sigma` is in meters, and is estimated if it's none.
pub fn Fit.new(take network: Network, take division: Division, sigma: F64?) -> Fit {
  proved require reach.is_reached(network), division.divides(network)

  claim identical(result.network, network) and identical(result.division, division)
  claim last adjustment.adjust(adjusted, used) returned found
    and identical(adjusted, network)
    and identical(used, division)
    and identical(result.adjustment, found)
  claim identical(result.assessment, statistics.assess(network, result.adjustment, sigma))

  found = adjustment.adjust(network, division)
  assessment = statistics.assess(network, found, sigma)
  Fit { network, division, adjustment: found, assessment }
}

// The adjusted difference less the observed one, for an observation that had no part in this fit.
pub fn Fit.residual_of_rejected(self, observation: Observation) -> F64 {
  heights = @adjustment.heights
  heights[observation.to].value - heights[observation.from].value - observation.difference
}
