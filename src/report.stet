// Words the report that the technician reads.
import printf
import ./rules { Rule }
import ./screening { Exclusion }

fn count_passes(count: Int) -> Text { count.with_noun("pass", "passes") }

pub fn screening(pass_count: Int, rules: [Rule], exclusions: [Exclusion]) -> Text {
  var text = "Checked {count_passes(pass_count)} against {rules.size.with_noun("rule", "rules")}, "
  text.add("and excluded {exclusions.size}.\n")
  for exclusion in exclusions {
    for rule in exclusion.broken {
      value = "{rule.quantity.spelling} is {rule.quantity.of(exclusion.pass)}"
      wording = printf.replace_control_chars(rule.wording)
      text.add("  line {exclusion.pass.line}: {value}, which breaks \"{wording}\"\n")
    }
  }

  text
}
