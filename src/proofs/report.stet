// Why listing the exclusions lists every breach of a rule.
part of report

// Passes that break no rule add nothing to the list.
proof fn exclusions_list_every_breach(passes: [Pass], rules: [Rule], exclusions: [Exclusion]) {
  require are_exclusions_of(exclusions, passes, rules)

  claim exclusions.size == passes.count(pass => is_impossible(pass, rules))
  claim exclusions.flat_map(each => breach_lines(each.pass, each.broken))
    == passes.flat_map(pass => breach_lines(pass, rules.filter(rule => breaks(pass, rule))))
}
