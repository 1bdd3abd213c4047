// Sorts passes into those that may be fitted and those that break a rule.
import ./passes { Pass }
import ./rules { Rule }

pub data Exclusion { pass: Pass, broken: List<Rule> }

// What it means to break a rule, stated apart from the code that tests for it.
pub spec fn breaks(pass: Pass, rule: Rule) -> Bool {
  value: F64 = match rule.quantity {
    :speed => pass.speed
    :acceleration => pass.acceleration
    :abs_speed => if pass.speed < 0.0 { -pass.speed } else { pass.speed }
    :abs_acceleration => if pass.acceleration < 0.0 {
      -pass.acceleration
    } else {
      pass.acceleration
    }
    :temperature => pass.temperature
  }

  match rule.comparison {
    :at_most => value > rule.limit
    :at_least => value < rule.limit
    :below => value >= rule.limit
    :above => value <= rule.limit
  }
}

pub spec fn is_impossible(pass: Pass, rules: [Rule]) -> Bool {
  any rule in rules { breaks(pass, rule) }
}

fn is_possible(pass: Pass, rules: [Rule]) -> Bool {
  claim result == not is_impossible(pass, rules)

  rules.all(rule => rule.allows(pass))
}

pub fn survivors(passes: [Pass], rules: [Rule]) -> List<Pass> {
  // Just the passes that break no rule survive, unchanged and in order.
  claim identical(result, passes.filter(pass => not is_impossible(pass, rules)))

  passes.filter(pass => is_possible(pass, rules))
}

pub fn broken_rules(pass: Pass, rules: [Rule]) -> List<Rule> {
  claim identical(result, rules.filter(rule => breaks(pass, rule)))

  rules.filter(rule => not rule.allows(pass))
}

// Each of the other passes is listed, with just the rules that it broke.
pub spec fn are_exclusions_of(list: [Exclusion], passes: [Pass], rules: [Rule]) -> Bool {
  identical(list.map(listed => listed.pass), passes.filter(pass => is_impossible(pass, rules)))
    and every listed in list {
      identical(listed.broken, rules.filter(rule => breaks(listed.pass, rule)))
    }
}

pub fn exclusions(passes: [Pass], rules: [Rule]) -> List<Exclusion> {
  claim are_exclusions_of(result, passes, rules)

  passes
    .filter(pass => not is_possible(pass, rules))
    .map(pass => Exclusion { pass, broken: broken_rules(pass, rules) })
}

// No pass goes missing: each is either fitted or listed.
pub proof fn every_pass_is_accounted_for(passes: [Pass], rules: [Rule]) {
  claim survivors(passes, rules).size + exclusions(passes, rules).size == passes.size
}
