// Checks that the readings really respond to the loads. A regression gives a fit even if they
// don't.
import ./least_squares { term_count }
import ./passes { Pass }
import ./robust { Consensus }
import ./span { Span }

// The share of the loads' variance that a fit may leave unexplained.
const max_unexplained = 0.2

// Readings are in lockstep with temperature if it leaves less than this share of their variance
// unexplained, which is a correlation beyond 0.98.
const lockstep_share = 0.04

// The loads may depart from temperature this many times more than such readings do.
const max_departure_ratio = 10.0

// Do the readings say much more about the load than its mean does?
pub fn explains_loads(consensus: Consensus) -> Bool {
  passes = consensus.trusted_passes()
  count = F64(passes.size)
  mean = passes.sum(pass => F64(pass.load)) / count
  variance = passes.sum(pass => (pass.load - mean).powi(2)) / (count - 1.0)
  unexplained =
    passes.sum(pass => consensus.coefficients.error(pass).powi(2)) / (count - F64(term_count))

  // Taking the bias out of a fit adds its errors to the variance of the fitted loads.
  total = if consensus.was_biased { variance + unexplained } else { variance }
  unexplained / total <= max_unexplained
}

// The share of the values' variance that a straight line in temperature leaves unexplained.
fn departure(passes: [Pass], value: pure fn(Pass) -> F64) -> F64 {
  (xs, ts) = (centered(passes, value), centered(passes, pass => pass.temperature))
  var together = 0.0
  for index, x in xs { together += x * ts[index] }
  1.0 - together * together / (xs.sum(x => x * x) * ts.sum(t => t * t))
}

// Takes off the mean, and scales the values so that their squares can't overflow.
fn centered(passes: [Pass], value: pure fn(Pass) -> F64) -> List<F64> {
  span = Span.of(passes, value)
  scaled = passes.map(pass => (value(pass) - span.middle()) / span.radius())
  mean = scaled.sum() / F64(scaled.size)
  scaled.map(each => each - mean)
}

// Mistyped loads can make passes in lockstep look varied, and a fit with a huge gain can then
// explain the typos by the noise. The readings give that away, since they're still in lockstep.
pub fn hides_lockstep(passes: [Pass]) -> Bool {
  readings = departure(passes, pass => pass.reading)
  readings < lockstep_share
    and max_departure_ratio * readings < departure(passes, pass => pass.load)
}
