// What a report means in the caller's own numbers. The other modules' claims are about the scaled
// dataset, and proofs/scaling.stet carries them back to the observations and to `predict`.
import ../numbers/ratio { Ratio }
import ../numbers/whole
import ./dataset { Dataset, Observation, Row }
import ./fits { Fit }
import ./plane { Plane }

part proofs/scaling

// How far the outcome is above the fit. Its sign is that of its `top`.
pub spec fn residual(fit: Fit, observation: Observation) -> Ratio {
  observation.outcome.value().minus(fit.height(observation.predictors))
}

// A distance above the fit counts by the percentile, and a distance below it by the rest.
spec fn error(fit: Fit, observation: Observation) -> Ratio {
  share = fit.percentile.value()
  miss = residual(fit, observation)
  miss.times(if miss.top >= 0 { share } else { share.minus(Ratio.of(1)) })
}

spec fn total_error(fit: Fit, observations: [Observation]) -> Ratio {
  last = observations.last() else return Ratio.of(0)
  total_error(fit, observations[..observations.size - 1]).plus(error(fit, last))
}

// The loss is the real one, the support is on the fit, and each side is within its share.
pub spec fn are_kept(fit: Fit, observations: [Observation], has_intercept: Bool) -> Bool {
  fit.loss.value().same_as(total_error(fit, observations))
    and (every row in fit.support {
      row < observations.size and residual(fit, observations[row]).top == 0
    })
    and if has_intercept { keeps_shares(fit, observations) }
}

spec fn keeps_shares(fit: Fit, observations: [Observation]) -> Bool {
  share = fit.percentile.value()
  below = observations.count(each => residual(fit, each).top < 0)
  above = observations.count(each => residual(fit, each).top > 0)
  below * share.bottom <= share.top * observations.size
    and above * share.bottom <= (share.bottom - share.top) * observations.size
}
