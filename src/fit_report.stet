// Words the report of a fit.
import printf
import ./analysis { Analysis }
import ./calibration { Coefficients }
import ./cells { format_load, format_weight }
import ./fitting { Fit, Reason, Refusal }
import ./passes { Pass }
import ./report { count_passes, describe_span }
import ./rules { Rule }
import ./screening { are_exclusions_of }
import ./shortlist { Doubt }
import ./span { Span }
import ./variety { Corner, Gap }

table describe_doubt(doubt: Doubt) -> Str {
  :wild     => "wild: it disagrees with the other passes"
  :isolated => "isolated: it's too far from the other passes to be checked"
}

fn describe_corner(corner: Corner) -> Text { "load {corner.load} at {corner.temperature} °C" }

// What's missing, and then what to do about it.
fn explain_gap(gap: Gap) -> List<Text> {
  match gap {
    :too_few(count, needed) => [
      "There are too few usable passes: {count}.",
      "Add passes, to have at least {needed}.",
    ]
    :one_load(loads) => [
      "The passes have practically one load ({describe_span(loads)}), so the effect of load is unknown.",
      "Add cold and warm passes with another load. The lightest has to be at least {100.0 * variety.min_load_share}% below the heaviest.",
    ]
    :one_temperature(temperatures) => [
      "The passes have practically one temperature ({describe_span(temperatures)} °C), so its effect is unknown.",
      "Repeat light and heavy loads when it's at least {variety.min_temperature_span} °C colder or warmer.",
    ]
    :lockstep(correlation) => [
      "Load and temperature move in lockstep (correlation {correlation.to_fixed(3)}), so their effects can't be separated.",
      if correlation > 0.0 {
        "Add passes with heavy loads when it's cold, and light loads when it's warm."
      } else {
        "Add passes with light loads when it's cold, and heavy loads when it's warm."
      },
    ]
    :open_corners(corners) => [
      "The passes don't show how temperature affects both light and heavy loads.",
      "Add at least two passes near {corners.map(corner => describe_corner(corner)).join(", and two near ")}.",
    ]
  }
}

fn describe_pass(pass: Pass) -> Text {
  "line {pass.line} (load {pass.load}, reading {pass.reading}, {pass.temperature} °C)"
}

fn explain_reason(reason: Reason) -> List<Text> {
  match reason {
    :lacks_variety(gaps) => gaps.flat_map(gap => explain_gap(gap))
    :readings_ignore_load => [
      "The readings don't follow the known loads closely enough to calibrate.",
      "Check the sensor and the recorded loads, or add passes with loads further apart.",
    ]
    :disputed(passes) => {
      var lines: List<Text> = [
        "These passes disagree, and the others can't show which of them are wild:",
      ]
      for pass in passes { lines.push("  {describe_pass(pass)}") }
      lines + ["Repeat them, or add passes at other loads and temperatures."]
    }
  }
}

fn refusal_section(refusal: Refusal) -> Text {
  var lines = explain_reason(refusal.reason)
  if not refusal.without.is_empty() {
    lines.push("That's without these passes, which can't be relied on:")
  }

  for each in refusal.without {
    lines.push("  {describe_pass(each.pass)} is {describe_doubt(each.doubt)}")
  }

  report.refusal("fit", lines)
}

fn passes_section(fit: Fit, heaviest: F64) -> Text {
  rows = fit.standings().map(each => {
    var row = cells.logged(each.pass) + cells.computed(each.pass, fit.coefficients, heaviest)
    row.push(format_weight(each.weight))
    if each.doubt is some(doubt) { row.push(doubt.name) }
    row
  })

  report.aligned_table(
    ["line", "load", "reading", "temperature", "fitted", "error", "weight"],
    rows,
  )
}

fn coefficients_section(fit: Coefficients) -> Text {
  var text = "load = a + b * reading + c * temperature + d * reading * temperature\n"
  for (name, value) in [
    ("a", fit.intercept),
    ("b", fit.reading),
    ("c", fit.temperature),
    ("d", fit.product),
  ] {
    text.add("  {name} = {printf.format_double(value, 'g', 10)}\n")
  }

  text
}

fn errors_section(fit: Fit, heaviest: F64) -> Text {
  passes = fit.trusted_passes()
  errors = passes.map(pass => fit.coefficients.error(pass))
  root_mean_square = (errors.sum(error => error * error) / F64(errors.size)).sqrt()
  mean_size = errors.sum(error => error.abs()) / F64(errors.size)
  worst = errors.find_max_by(error => error.abs()) else panic("a fit has passes")

  var text =
    "Remaining errors (fitted minus known load) of the {count_passes(passes.size)} with weight:\n"
  text.add("  root mean square  {format_load(root_mean_square, heaviest)}\n")
  text.add("  mean absolute     {format_load(mean_size, heaviest)}\n")
  text.add(
    "  largest           {format_load(errors[worst], heaviest)} on line {passes[worst].line}\n"
  )
  if not fit.set_aside.is_empty() {
    text.add("{count_passes(fit.set_aside.size)} got no weight:\n")
  }

  for each in fit.set_aside {
    text.add("  line {each.pass.line} is {describe_doubt(each.doubt)}\n")
  }

  text
}

fn fit_section(fit: Fit) -> Text {
  loads = fit.loads()
  temperatures = Span.of(fit.trusted, each => each.pass.temperature)
  range = "Calibrated for loads of {describe_span(loads)}, at {describe_span(temperatures)} °C:\n"
  [
    passes_section(fit, loads.high),
    range + coefficients_section(fit.coefficients),
    errors_section(fit, loads.high),
  ].join("\n")
}

pub fn of(passes: [Pass], rules: [Rule], analysis: Analysis) -> Text {
  proved require are_exclusions_of(analysis.exclusions, passes, rules)

  claim report.lists_exclusions(result, passes, rules)

  verdict = match analysis.outcome {
    :fitted(fit) => fit_section(fit)
    :refused(refusal) => refusal_section(refusal)
  }

  report.after_screening(passes, rules, analysis.exclusions, verdict)
}
