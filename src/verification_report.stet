// Words the report of a verification.
import ./calibration { Calibration }
import ./cells
import ./passes { Pass }
import ./report { count_passes, describe_span }
import ./rules { Rule }
import ./screening { are_exclusions_of }
import ./variety
import ./verification { Findings, Gap, Standard, Summary, Tolerance, Verification }

// What's missing, and then what to do about it.
fn explain_gap(gap: Gap) -> List<Text> {
  match gap {
    :too_few(count) => [
      "There are too few passes with a load: {count}.",
      "Add passes, to have at least {verification.min_judged_passes}.",
    ]
    :one_load(loads) => [
      "The passes have practically one load ({describe_span(loads)}), so other loads are unchecked.",
      "Add passes with another load. The lightest has to be at least {100.0 * variety.min_load_share}% below the heaviest.",
    ]
    :one_inner_load(loads) => [
      "Apart from the lightest and the heaviest, the passes have practically one load ({describe_span(loads)}).",
      "Check those two loads, or add at least two passes with another load.",
    ]
  }
}

fn format_percent(value: F64) -> Text {
  if not value.is_finite() { return "overflow" }
  (value.round_to(2) + 0.0).to_fixed(2)  // Adding 0 takes the sign off -0.
}

expect format_percent(-0.004) == "0.00" and format_percent(-0.006) == "-0.01"
expect format_percent(F64.max_value()).to_float() == F64.max_value()

fn pass_row(pass: Pass, scale: Calibration, tolerance: Tolerance, heaviest: F64) -> List<Text> {
  var row = cells.logged(pass) + cells.computed(pass, scale.coefficients, heaviest)
  if not verification.is_judged(pass) { return row + ["-", "empty"] }

  var marks = List<Text>()
  if verification.is_miss(pass, scale, tolerance) { marks.push("miss") }
  if not (scale.readings.has(pass.reading) and scale.temperatures.has(pass.temperature)) {
    marks.push("extrapolated")
  }

  row.push(format_percent(verification.percent(pass, scale)))
  if not marks.is_empty() { row.push(marks.join(", ")) }
  row
}

fn passes_section(findings: Findings, scale: Calibration, tolerance: Tolerance) -> Text {
  report.aligned_table(
    ["line", "load", "reading", "temperature", "estimate", "error", "percent"],
    findings.survivors.map(pass => pass_row(pass, scale, tolerance, findings.loads.high)),
  )
}

fn group_row(name: Str, summary: Summary) -> List<Text> {
  mean = summary.mean_percent.map(percent => format_percent(percent)) else "-"
  [name, "{summary.count}", "{summary.misses}", mean]
}

fn groups_section(findings: Findings) -> Text {
  var rows = findings.groups.map(((group, summary)) => group_row(group.name, summary))
  rows.insert(0, group_row("all", findings.all))
  "Judged {count_passes(findings.all.count)} with loads of {describe_span(findings.loads)}, "
    + "at {describe_span(findings.temperatures)} °C:\n"
    + report.aligned_table(["group", "passes", "misses", "mean percent"], rows)
}

fn verdict_section(findings: Findings, standard: Standard) -> Text {
  claim result.ends_with(if findings.is_passed() { "Verdict: pass\n" } else { "Verdict: fail\n" })

  var text = "Within {standard.tolerance}%: {findings.all.within_tolerance().with_commas()} "
    + "of {count_passes(findings.all.count)}, "
    + "with {findings.needed.with_commas()} needed for {standard.required}%.\n"
  for (group, summary) in findings.groups {
    if summary.has_too_many_misses() {
      share = "{summary.misses.with_commas()} of {summary.count.with_commas()}"
      text.add("Too many {group.name} passes missed: {share}.\n")
    }
  }

  text + if findings.is_passed() { "Verdict: pass\n" } else { "Verdict: fail\n" }
}

pub fn of(
  passes: [Pass],
  rules: [Rule],
  scale: Calibration,
  standard: Standard,
  found: Verification,
) -> Text {
  proved require are_exclusions_of(found.exclusions, passes, rules)

  claim report.lists_exclusions(result, passes, rules)
  claim if found.outcome is :judged(findings) {
    result.ends_with(if findings.is_passed() { "Verdict: pass\n" } else { "Verdict: fail\n" })
  }

  body = match found.outcome {
    :judged(findings) => [
      passes_section(findings, scale, standard.tolerance),
      groups_section(findings),
      verdict_section(findings, standard),
    ].join("\n")
    :refused(gaps) => report.refusal("verify", gaps.flat_map(gap => explain_gap(gap)))
  }

  report.after_screening(passes, rules, found.exclusions, body)
}
