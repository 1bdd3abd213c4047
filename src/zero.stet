// Takes a scale's zero offset out of its readings.
//
// Readings that repeat make exact ties between one guess at a fit and another. Floating point would
// break those differently for each offset, so the ties are given the very same numbers to work on.
import ./noise
import ./passes { Pass }
import ./rounding
import ./sheet { Finite }
import ./span { Span }

// The reading to measure the others from, if they need that and it can't overflow.
pub fn of(passes: [Pass]) -> F64? {
  require not passes.is_empty()

  if not rounding.has_repeats(passes) { return none }
  if not Span.of(passes, pass => pass.reading).width().is_finite() { return none }
  noise.median(passes.map(pass => F64(pass.reading)))
}

// The difference is rounded to the digits that the two have, so 1000.3 less 1000.1 is just 0.2.
pub fn subtract(pass: Pass, zero: F64) -> Pass {
  difference = pass.reading - zero
  scale = rounding.digit_scale(max(pass.reading.abs(), zero.abs()))
  Pass { ..pass, reading: Finite.of((difference * scale).round() / scale) else Finite(difference) }
}
