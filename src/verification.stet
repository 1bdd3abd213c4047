// Judges a saved calibration by fresh passes. Unlike a fit, this sets no surviving pass aside.
import ./calibration { Calibration }
import ./passes { Pass, load_span, temperature_span }
import ./rules { Rule }
import ./screening { Exclusion, are_exclusions_of, is_impossible }
import ./span { Span }
import ./variety
import ./verification_rule

pub const min_judged_passes = 12
const rounding_slack = 1e-9  // so that 1.1 is within 10% of 1

pub type Tolerance = F64 where 0.0 < it <= 100.0, "has to be above 0 and at most 100"
pub type RequiredPercent = Int where 1 <= it <= 100

// What the scale has to meet: `required` percent of the passes within `tolerance` percent.
pub data Standard { tolerance: Tolerance, required: RequiredPercent }

pub type Group = light | heavy | cold | warm

// `mean_percent` is none if there are no passes.
pub data Summary { count: Size, misses: Size, mean_percent: F64? }

// `survivors` includes passes of the empty scale. The rest is about just the judged passes.
pub data Findings {
  survivors: List<Pass>,
  loads: Span,
  temperatures: Span,
  all: Summary,
  groups: List<(Group, Summary)>,
  needed: Int,
}

// The inner loads are all but the lightest and the heaviest.
pub type Gap = too_few(Int) | one_load(Span) | one_inner_load(Span)
pub type Outcome = judged(Findings) | refused(List<Gap>)
pub data Verification { exclusions: List<Exclusion>, outcome: Outcome }

pub fn is_judged(pass: Pass) -> Bool { pass.load > 0.0 }

// This isn't finite if any step overflows.
pub fn percent(pass: Pass, scale: Calibration) -> F64 {
  100.0 * scale.coefficients.error(pass) / pass.load
}

pub fn is_miss(pass: Pass, scale: Calibration, tolerance: Tolerance) -> Bool {
  claim result == verification_rule.is_miss(pass, scale, tolerance)

  // An overflow can give NaN, which `>` would count as within.
  not (percent(pass, scale).abs() <= tolerance * (1.0 + rounding_slack))
}

fn reaches_middle(value: F64, span: Span) -> Bool {
  value >= span.middle() - rounding_slack * span.middle().abs()
}

fn Group.has(self, pass: Pass, loads: Span, scale: Calibration) -> Bool {
  claim result == verification_rule.is_in(pass, self, loads, scale)

  match self {
    :light => not reaches_middle(pass.load, loads)
    :heavy => reaches_middle(pass.load, loads)
    :cold => not reaches_middle(pass.temperature, scale.temperatures)
    :warm => reaches_middle(pass.temperature, scale.temperatures)
  }
}

fn summarize(passes: [Pass], scale: Calibration, tolerance: Tolerance) -> Summary {
  claim result.count == passes.size
  claim result.misses == passes.count(pass => verification_rule.is_miss(pass, scale, tolerance))

  total = passes.sum(pass => percent(pass, scale))
  Summary {
    count: passes.size,
    misses: passes.count(pass => is_miss(pass, scale, tolerance)),
    mean_percent: if passes.is_empty() { none } else { total / F64(passes.size) },
  }
}

fn Group.summary(
  self,
  judged: [Pass],
  loads: Span,
  scale: Calibration,
  tolerance: Tolerance,
) -> Summary {
  spec members = judged.filter(pass => verification_rule.is_in(pass, self, loads, scale))
  claim result.count == members.size
  claim result.has_too_many_misses() == verification_rule.is_off(members, scale, tolerance)

  summarize(judged.filter(pass => @has(pass, loads, scale)), scale, tolerance)
}

fn Standard.needed(self, count: Size) -> Int {
  claim 100 * (result - 1) < @required * count <= 100 * result

  (@required * count).ceil_div(100)
}

pub fn Summary.within_tolerance(self) -> Int { @count - @misses }

pub fn Summary.has_too_many_misses(self) -> Bool { @misses >= 2 and 2 * @misses >= @count }

pub fn Findings.is_passed(self) -> Bool {
  @all.within_tolerance() >= @needed
    and not @groups.any(((_, summary)) => summary.has_too_many_misses())
}

// From the second lightest load to the second heaviest, so that one mistyped load can't stretch it.
fn inner_loads(judged: [Pass]) -> Span {
  require judged.size >= 2

  claim identical(result, verification_rule.inner_loads(judged))

  loads = judged.map(pass => F64(pass.load)).sorted()
  Span { low: loads[1], high: loads[loads.size - 2] }
}

fn gaps(judged: [Pass]) -> List<Gap> {
  claim verification_rule.are_gaps_of(result, judged)

  var found = List<Gap>()
  if judged.size < min_judged_passes { found.push(:too_few(judged.size)) }
  if judged.is_empty() { return found }

  loads = load_span(judged)
  if variety.is_one_load(loads) { found.push(:one_load(loads)) }
  if not found.is_empty() { return found }

  inner = inner_loads(judged)
  if variety.is_one_load(inner) { found.push(:one_inner_load(inner)) }
  found
}

fn judge(take survivors: List<Pass>, scale: Calibration, standard: Standard) -> Outcome {
  spec loaded = (old survivors).filter(pass => pass.load > 0.0)
  claim match result {
    :refused(named) =>
      verification_rule.is_refused(loaded) and verification_rule.are_gaps_of(named, loaded)
    :judged(findings) => not verification_rule.is_refused(loaded)
      and findings.is_passed() == verification_rule.is_passed(loaded, scale, standard)
  }

  // One pass alone never supplies the second load, or makes up the light or the heavy group.
  claim if result is :judged(findings) {
    verification_rule.has_two_loads_twice(loaded)
      and verification_rule.has_no_lone_group(findings, loaded)
  }

  judged = survivors.filter(pass => is_judged(pass))
  missing = gaps(judged)
  if not missing.is_empty() { return :refused(missing) }

  proof verification_rule.no_pass_stands_alone(judged, scale)
  inner = inner_loads(judged)
  groups = Group.all.map(group => (group, group.summary(judged, inner, scale, standard.tolerance)))

  // The light group is first, and the heavy one second.
  prove if verification_rule.has_sane_loads(judged) { groups[0].1.count >= 2 }
  prove if verification_rule.has_sane_loads(judged) { groups[1].1.count >= 2 }
  prove identical(judged, loaded)
  :judged(Findings {
    survivors,
    loads: load_span(judged),
    temperatures: temperature_span(judged),
    all: summarize(judged, scale, standard.tolerance),
    groups,
    needed: standard.needed(judged.size),
  })
}

pub fn of(passes: [Pass], rules: [Rule], scale: Calibration, standard: Standard) -> Verification {
  spec judged = verification_rule.judged(passes, rules)
  claim are_exclusions_of(result.exclusions, passes, rules)
  claim identical(result.outcome, judge(screening.survivors(passes, rules), scale, standard))
  claim (result.outcome is :refused(_)) == verification_rule.is_refused(judged)
  claim (result.outcome is :judged(findings) and findings.is_passed())
    == verification_rule.is_passed(judged, scale, standard)

  Verification {
    exclusions: screening.exclusions(passes, rules),
    outcome: judge(screening.survivors(passes, rules), scale, standard),
  }
}

// Adding a pass that breaks a rule, anywhere, changes no bit of the findings or of the refusal.
pub proof fn an_excluded_pass_has_no_influence(
  without: [Pass],
  with_it: [Pass],
  position: Size,
  excluded: Pass,
  rules: [Rule],
  scale: Calibration,
  standard: Standard,
) {
  require position <= without.size, is_impossible(excluded, rules)
  require identical(with_it, without[..position] + [excluded] + without[position..])

  claim if of(with_it, rules, scale, standard) returns after
      and of(without, rules, scale, standard) returns before {
    identical(after.outcome, before.outcome)
  }
}
