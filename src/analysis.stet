// The whole calculation, from passes and rules to what the report says.
import ./far_rule
import ./fitting { Outcome }
import ./passes { Pass }
import ./rules { Rule }
import ./screening { Exclusion, is_impossible }

pub data Analysis { exclusions: List<Exclusion>, outcome: Outcome }

pub fn of(passes: [Pass], rules: [Rule]) -> Analysis {
  claim identical(result.exclusions, screening.exclusions(passes, rules))
  claim identical(result.outcome, fitting.fit(screening.survivors(passes, rules)))

  // No fit comes from fewer than 12 passes that break no rule and aren't far.
  claim if result.outcome is :fitted(_) {
    far_rule.near(passes.filter(pass => not is_impossible(pass, rules))).size >= 12
  }

  Analysis {
    exclusions: screening.exclusions(passes, rules),
    outcome: fitting.fit(screening.survivors(passes, rules)),
  }
}

// Adding a pass that breaks a rule, anywhere, changes no bit of the fit or of the refusal.
pub proof fn an_excluded_pass_has_no_influence(
  without: [Pass],
  with_it: [Pass],
  position: Size,
  excluded: Pass,
  rules: [Rule],
) {
  require position <= without.size, is_impossible(excluded, rules)
  require identical(with_it, without[..position] + [excluded] + without[position..])

  claim if of(with_it, rules) returns after and of(without, rules) returns before {
    identical(after.outcome, before.outcome)
  }
}
