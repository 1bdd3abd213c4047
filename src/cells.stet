// Writes a pass's numbers, so that both reports and the saved table show them alike.
import printf
import ./calibration { Coefficients }
import ./passes { Pass }

// Writes a load or an error to the place of the heaviest load's sixth digit, whatever the unit is.
pub fn format_load(value: F64, heaviest: F64) -> Text {
  if not value.is_finite() { return "overflow" }
  if value.abs() >= 1e12 { return printf.format_double(value, 'g', 6) }
  places = (5.0 - heaviest.log10().floor()).to_int_clamped(0, 15)
  (value.round_to(places) + 0.0).to_fixed(places)  // Adding 0 takes the sign off -0.
}

pub fn format_weight(weight: F64) -> Text { weight.to_fixed(2) }

// A pass's line, load, reading and temperature.
pub fn logged(pass: Pass) -> List<Text> {
  ["{pass.line}", "{pass.load}", "{pass.reading}", "{pass.temperature}"]
}

// The load that the formula gives a pass, and its error.
pub fn computed(pass: Pass, fit: Coefficients, heaviest: F64) -> List<Text> {
  [
    format_load(fit.load(pass.reading, pass.temperature), heaviest),
    format_load(fit.error(pass), heaviest),
  ]
}
