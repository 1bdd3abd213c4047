// Finds the misfit that a display's rounding alone can give a reading.
//
// This goes by the loads and by the differences between readings, so the scale's zero has no say.
import ./calibration { Coefficients }
import ./passes { Pass }

// A display can repeat one reading exactly, but the next one up isn't wild for that. This is just
// under 2, so that floating point doesn't decide about a reading that's two steps off.
const allowed_steps = 2.0 - 1e-6

// As shares of a heavy load. The coarsest has some slack for the fit's gain, and the finest covers
// readings that were cut to six digits.
const coarsest_step = 0.02 * (1.0 + 1e-6)
const finest_step = 5e-6

const sound_digits = 14.0  // of the 16 or so that an F64 has

// The power of ten that makes a whole number of all the sound digits in a reading of this size.
pub fn digit_scale(size: F64) -> F64 { 10.0.pow(sound_digits - size.log10().ceil()) }

// The differences between neighboring readings that aren't the same.
fn differences(passes: [Pass]) -> List<F64> {
  require not passes.is_empty()

  var readings = passes.map(pass => F64(pass.reading)).sorted()
  readings.dedup()
  List.filled_by(readings.size - 1, at => readings[at + 1] - readings[at])
}

// Returns none if the readings are all the same.
pub fn least_difference(passes: [Pass]) -> F64? {
  require not passes.is_empty()

  differences(passes).min()
}

pub fn has_repeats(passes: [Pass]) -> Bool {
  require not passes.is_empty()

  differences(passes).size + 1 < passes.size
}

// Readings that were converted and rounded again have no common step, but their repeats show one.
fn least_step(passes: [Pass]) -> F64? {
  require not passes.is_empty()

  if has_repeats(passes) { least_difference(passes) } else { none }
}

// The greatest step that divides every difference between the readings, if they differ.
fn common_step(passes: [Pass]) -> F64? {
  scale = digit_scale(try passes.map(pass => pass.reading.abs()).max())
  var step = 0
  for pass in passes {
    step = step.gcd(try ((pass.reading - passes[0].reading).abs() * scale).round().to_int())
  }

  if step > 0 { F64(step) / scale } else { none }
}

// The misfit that's plain without a fit, since the step is small beside most readings' range.
pub fn plain_misfit(passes: [Pass]) -> F64 {
  require passes.size >= 4

  readings = passes.map(pass => F64(pass.reading)).sorted()
  wild = max(3, passes.size / 10)
  range = readings[passes.size - 1 - wild] - readings[wild]
  if least_step(passes) is some(step) and step <= coarsest_step * range {
    allowed_steps * step
  } else {
    0.0
  }
}

// The misfit that a fit shows to be possible, by saying what a step weighs. The fit only has to be
// roughly right.
pub fn misfit_given(fit: Coefficients, passes: [Pass]) -> F64 {
  require passes.size >= 4

  heavy = passes.sorted_by(pass => pass.load)[passes.size - 4]  // 3 may be mistyped.
  full_scale = heavy.load / fit.gain(heavy.temperature).abs()
  coarsest = coarsest_step * full_scale

  // A fault's reading needn't be on a step, so those that no step could explain are left out.
  near = passes.filter(pass => fit.error(pass).abs() <= allowed_steps * coarsest_step * heavy.load)

  step = [common_step(near), least_step(passes)]
    .filter_map(each => each)
    .filter(each => each <= coarsest)
    .max()

  // With none to go by, the display could have the coarsest step, and be off by half of it.
  if step is some(found) {
    allowed_steps * max(found, finest_step * full_scale)
  } else {
    coarsest / 2.0
  }
}
