// Writes every pass, and what became of it, as CSV for the technician's spreadsheet.
import csv
import printf
import ./cells { format_weight }
import ./fitting { Outcome, Standing }
import ./passes { Pass }
import ./report
import ./rules { Rule }
import ./screening { breaks, is_impossible }

const header =
  "line,load,reading,temperature,speed,acceleration,fitted,error,weight,status,broken_rules\n"

// Does the row name the pass, call it excluded just if it breaks a rule, and quote just those
// rules, in the words and the order that `report.lists_exclusions` requires of the report?
spec fn shows_screening(cells: [Text], pass: Pass, rules: [Rule]) -> Bool {
  broken = rules.filter(rule => breaks(pass, rule))
  cells.size == 11
    and cells[0] == "{pass.line}"
    and (cells[9] == "excluded") == is_impossible(pass, rules)
    and cells[10] == broken.map(rule => printf.replace_control_chars(rule.wording)).join("; ")
}

spec fn excludes_none(results: Map<Int, List<Text>>?) -> Bool {
  if results is some(fitted) {
    every _, cells in fitted {
      cells.size == 5 and cells[3] != "excluded" and cells[4] == ""
    }
  }
}

// The cells from `fitted` on, for each pass in a fit, by its line. A refusal has none.
fn results_by_line(outcome: Outcome) -> Map<Int, List<Text>>? {
  claim excludes_none(result)

  :fitted(fit) = outcome else return none
  heaviest = fit.loads().high
  var results = Map<Int, List<Text>>()
  for Standing { pass, weight, doubt } in fit.standings() {
    status = if doubt is some(named) { named.name } else { "used" }
    results[pass.line] =
      cells.computed(pass, fit.coefficients, heaviest) + [format_weight(weight), status, ""]
  }

  results
}

fn row(pass: Pass, rules: [Rule], results: Map<Int, List<Text>>?) -> List<Text> {
  claim if excludes_none(results) { shows_screening(result, pass, rules) }

  logged = cells.logged(pass) + ["{pass.speed}", "{pass.acceleration}"]
  broken = screening.broken_rules(pass, rules)
  if not broken.is_empty() {
    wordings = broken.map(rule => report.describe_rule(rule))
    return logged + ["", "", "", "excluded", wordings.join("; ")]
  }

  fitted = results else return logged + ["", "", "", "unfitted", ""]
  logged + (fitted.get(pass.line) else panic("a fit accounts for every surviving pass"))
}

fn csv_line(cells: [Text]) -> Text {
  var line = ""
  csv.add_exact_row(edit line, cells, ',', :lf)
  line
}

// `outcome` has to come from these passes and rules.
pub fn of(passes: [Pass], rules: [Rule], outcome: Outcome) -> Text {
  // After the header there's one row for each pass, in order, and nothing else.
  claim result.bytes
    == header.bytes
      + passes.flat_map(pass => csv_line(row(pass, rules, results_by_line(outcome))).bytes)
  claim every pass in passes {
    shows_screening(row(pass, rules, results_by_line(outcome)), pass, rules)
  }

  results = results_by_line(outcome)
  var text: Text = header
  for pass in passes { text.add(csv_line(row(pass, rules, results))) }

  text
}
