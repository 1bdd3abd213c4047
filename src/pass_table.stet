// Writes every pass, and what became of it, as CSV for the technician's spreadsheet.
import csv
import ./fitting { Outcome, SetAside }
import ./passes { Pass }
import ./report
import ./rules { Rule }
import ./screening

const header =
  "line,load,reading,temperature,speed,acceleration,fitted,error,weight,status,broken_rules\n"

// The cells from `fitted` on, for each pass in a fit, by its line. A refusal has none.
fn results_by_line(outcome: Outcome) -> Map<Int, List<Text>>? {
  :fitted(fit) = outcome else return none
  heaviest = report.calibrated_loads(fit).high
  var results = Map<Int, List<Text>>()
  for each in fit.trusted {
    results[each.pass.line] =
      report.fitted_cells(each.pass, each.weight, fit.coefficients, heaviest) + ["used", ""]
  }

  for SetAside { pass, doubt } in fit.set_aside {
    results[pass.line] =
      report.fitted_cells(pass, 0.0, fit.coefficients, heaviest) + [doubt.name, ""]
  }

  results
}

fn row(pass: Pass, rules: [Rule], results: Map<Int, List<Text>>?) -> List<Text> {
  logged = report.logged_cells(pass) + ["{pass.speed}", "{pass.acceleration}"]
  broken = screening.broken_rules(pass, rules)
  if not broken.is_empty() {
    wordings = broken.map(rule => report.describe_rule(rule))
    return logged + ["", "", "", "excluded", wordings.join("; ")]
  }

  fitted = results else return logged + ["", "", "", "unfitted", ""]
  logged + (fitted.get(pass.line) else panic("a fit accounts for every surviving pass"))
}

// `outcome` has to come from these passes and rules.
pub fn of(passes: [Pass], rules: [Rule], outcome: Outcome) -> Text {
  results = results_by_line(outcome)
  var text: Text = header
  for pass in passes {
    csv.add_exact_row(edit text, row(pass, rules, results), ',', :lf)
  }

  text
}
