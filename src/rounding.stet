// Finds how far from the fit a display's rounding alone can put a reading.
//
// This goes by the loads and by the differences between readings, so the scale's zero has no say.
import ./calibration { Coefficients }
import ./passes { Pass }

// A display can repeat one reading exactly, but the next one up isn't wild for that. This is just
// under 2, so that floating point doesn't decide about a reading that's two steps off.
const allowed_steps = 2.0 - 1e-6

// As a share of a heavy load, with some slack for the fit's gain.
const coarsest_step = 0.02 * (1.0 + 1e-6)

const sound_digits = 14.0  // of the 16 or so that an F64 has

// The power of ten that makes a whole number of all the sound digits in a reading of this size.
pub fn digit_scale(size: F64) -> F64 { 10.0.pow(sound_digits - size.log10().ceil()) }

// The differences between neighboring readings that aren't the same.
pub fn gaps(passes: [Pass]) -> List<F64> {
  require not passes.is_empty()

  var readings = passes.map(pass => F64(pass.reading)).sorted()
  readings.dedup()
  List.filled_by(readings.size - 1, at => readings[at + 1] - readings[at])
}

pub fn has_repeats(passes: [Pass]) -> Bool {
  require not passes.is_empty()

  gaps(passes).size + 1 < passes.size
}

// In units of reading. The fit only has to be right about the scale's gain.
pub fn allowance(fit: Coefficients, passes: [Pass]) -> F64 {
  require passes.size >= 4

  heavy = passes.sorted_by(pass => pass.load)[passes.size - 4]  // 3 may be mistyped.
  coarsest = coarsest_step * heavy.load / fit.gain(heavy.temperature).abs()
  if has_repeats(passes) and gaps(passes).min() is some(least) and least <= coarsest {
    return allowed_steps * least
  }

  0.0
}
