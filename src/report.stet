// What the reports of a fit and of a verification share: the list of exclusions that each begins
// with, and the layout of a table and of a refusal.
part proofs/report

import printf
import unicode
import ./passes { Pass }
import ./rules { Rule }
import ./screening { Exclusion, are_exclusions_of, breaks, is_impossible }
import ./span { Span }

pub fn count_passes(count: Int) -> Text { count.with_noun("pass", "passes") }

pub fn describe_span(span: Span) -> Text {
  if span.low == span.high { "{span.low}" } else { "{span.low} to {span.high}" }
}

// A row may have more cells than the header. Those are aligned left.
pub fn aligned_table(header: List<Text>, take rows: List<List<Text>>) -> Text {
  rows.insert(0, header)
  unicode.format_table(rows, List.filled(header.size, unicode.Align.right))
}

// `job` is what was refused, such as "fit", and the lines say why.
pub fn refusal(job: Str, lines: [Text]) -> Text {
  "Refused to {job}.\n" + lines.map(line => "  {line}\n").join("")
}

fn describe_screening(pass_count: Int, rule_count: Int, excluded: Int) -> Text {
  "Checked {count_passes(pass_count)} against {rule_count.with_noun("rule", "rules")}, "
    + "and excluded {excluded.with_commas()}.\n"
}

pub fn describe_rule(rule: Rule) -> Text { printf.replace_control_chars(rule.wording) }

fn describe_breach(pass: Pass, rule: Rule) -> Text {
  // It's one line, which names the pass and quotes the rule.
  claim result.starts_with("  line {pass.line}: ")
  claim result.ends_with("\"{printf.replace_control_chars(rule.wording)}\"\n")
  claim result.bytes.count_of('\n') == 1

  value = "{rule.quantity.spelling} is {rule.quantity.of(pass)}"
  "  line {pass.line}: {value}, which breaks \"{describe_rule(rule)}\"\n"
}

spec fn breach_lines(pass: Pass, broken: [Rule]) -> [u8] {
  broken.flat_map(rule => describe_breach(pass, rule).bytes)
}

// After its first line, does the report have a line for each rule that each pass breaks, in the
// order of the two files, and no other before the blank line that ends the list?
pub spec fn lists_exclusions(report: [u8], passes: [Pass], rules: [Rule]) -> Bool {
  excluded = passes.count(pass => is_impossible(pass, rules))
  list = passes.flat_map(pass => breach_lines(pass, rules.filter(rule => breaks(pass, rule))))
  (describe_screening(passes.size, rules.size, excluded).bytes + list + ['\n']).is_prefix_of(report)
}

fn describe_exclusion(exclusion: Exclusion) -> Text {
  claim result.bytes == breach_lines(exclusion.pass, exclusion.broken)

  var text = ""
  for rule in exclusion.broken { text.add(describe_breach(exclusion.pass, rule)) }

  text
}

fn list_exclusions(exclusions: [Exclusion]) -> Text {
  claim result.bytes == exclusions.flat_map(each => breach_lines(each.pass, each.broken))

  var text = ""
  for exclusion in exclusions { text.add(describe_exclusion(exclusion)) }

  text
}

// Every report begins with what was screened out.
pub fn after_screening(passes: [Pass], rules: [Rule], exclusions: [Exclusion], body: Str) -> Text {
  proved require are_exclusions_of(exclusions, passes, rules)

  claim lists_exclusions(result, passes, rules)
  claim result.ends_with(body)

  proof exclusions_list_every_breach(passes, rules, exclusions)
  heading = describe_screening(passes.size, rules.size, exclusions.size)
  "{heading}{list_exclusions(exclusions)}\n{body}"
}
