// Turns the surviving passes into a fit, or into the reason that there can't be one.
import ./bisquare { Weighted }
import ./calibration { Calibration, Coefficients }
import ./far { without_far_passes }
import ./far_rule
import ./passes { Pass }
import ./response { explains_loads, hides_lockstep }
import ./robust { Consensus }
import ./shortlist { Doubt, SetAside, Shortlist, left_out, merged }
import ./span { Span, is_span_of }
import ./variety { Gap }
import ./variety_rule { has_some_variety, lacks_nothing }

pub data Fit { coefficients: Coefficients, trusted: List<Weighted>, set_aside: List<SetAside> }

pub type Reason = lacks_variety(List<Gap>) | readings_ignore_load | disputed(List<Pass>)

// `without` has the passes that were set aside, if the reason depends on that.
pub data Refusal { reason: Reason, without: List<SetAside> = [] }

pub type Outcome = fitted(Fit) | refused(Refusal)

pub fn Fit.trusted_passes(self) -> List<Pass> { @trusted.map(each => each.pass) }

pub fn Fit.loads(self) -> Span { Span.of(@trusted, each => each.pass.load) }

// What became of one pass in a fit. It has a doubt just if it was set aside.
pub data Standing { pass: Pass, weight: F64, doubt: Doubt? = none }

// The trusted passes and those that were set aside, together in the order of their lines.
pub fn Fit.standings(self) -> List<Standing> {
  var all = @trusted.map(each => Standing { pass: each.pass, weight: each.weight })
  for SetAside { pass, doubt } in @set_aside { all.push(Standing { pass, weight: 0.0, doubt }) }
  all.sort_by_int(each => each.pass.line)
  all
}

// A fit's calibration has its very coefficients, and the ranges of just the passes with weight.
pub spec fn is_calibration_of(scale: Calibration, fit: Fit) -> Bool {
  identical(scale.coefficients, fit.coefficients)
    and is_span_of(scale.readings, fit.trusted.map(each => F64(each.pass.reading)))
    and is_span_of(scale.temperatures, fit.trusted.map(each => F64(each.pass.temperature)))
}

pub fn Fit.calibration(self) -> Calibration {
  claim is_calibration_of(result, self)

  Calibration {
    coefficients: @coefficients,
    readings: Span.of(@trusted, each => each.pass.reading),
    temperatures: Span.of(@trusted, each => each.pass.temperature),
  }
}

// `gaps` are what the shortlist lacks. This explains by all the `passes` if they lack variety too,
// since that's the simpler account. It leaves out the strays, or it would ask for more passes at a
// mistyped load.
fn refusal_for_gaps(take gaps: List<Gap>, shortlist: Shortlist, passes: [Pass]) -> Refusal {
  strays = shortlist.strays(passes)
  overall_gaps =
    variety.gaps(passes.filter(pass => strays.all(each => each.pass.line != pass.line)))
  if not overall_gaps.is_empty() {
    return Refusal { reason: :lacks_variety(overall_gaps), without: strays }
  }

  Refusal { reason: :lacks_variety(gaps), without: shortlist.set_aside }
}

// Would there be a good fit, with variety enough, once this dispute was settled? Passes that both
// sides call wild, such as mistyped loads, may stretch the range, so a gap that only they open
// doesn't count.
fn is_worth_settling(consensus: Consensus, passes: [Pass]) -> Bool {
  if not explains_loads(consensus) { return false }

  lines = Set.of(
    consensus.trusted.map(each => each.pass.line) + consensus.disputed.map(pass => pass.line)
  )
  variety.gaps(passes).is_empty()
    or variety.gaps(passes.filter(pass => lines.has(pass.line))).is_empty()
}

// Is it a refusal that gives the count of these passes, asks for 12, and names their other plain
// gaps?
pub spec fn is_refused_as_too_few(outcome: Outcome, passes: [Pass]) -> Bool {
  outcome is :refused(Refusal { reason: :lacks_variety(gaps), .. })
    and variety_rule.are_plain_gaps_of(gaps, passes, needed: 12)
}

// Fits the passes, or refuses them, without looking for a far group.
fn judge(passes: [Pass]) -> Outcome {
  claim if passes.size < 12 { is_refused_as_too_few(result, passes) }
  claim if result is :fitted(_) { has_some_variety(passes) }
  claim if result is :fitted(found) { lacks_nothing(found.trusted_passes()) }
  claim if result is :refused(Refusal { reason: :lacks_variety(gaps), .. }) { not gaps.is_empty() }

  plain_gaps = variety.plain_gaps(passes, variety.min_usable_passes)
  if not plain_gaps.is_empty() {
    return :refused(Refusal { reason: :lacks_variety(plain_gaps) })
  }

  var shortlist = Shortlist(passes)
  ending = shortlist.narrow()
  if ending is :disputed(consensus) and is_worth_settling(consensus, shortlist.kept) {
    return :refused(Refusal { reason: :disputed(consensus.disputed.sorted_by(pass => pass.line)) })
  }

  // Missing variety can spoil any fit, so it's named before the readings are blamed.
  gaps = variety.gaps(shortlist.kept)
  if not gaps.is_empty() { return :refused(refusal_for_gaps(gaps, shortlist, passes)) }

  match ending {
    :agreed(consensus) if explains_loads(consensus) and not hides_lockstep(shortlist.kept) => {
      :fitted(Fit {
        coefficients: consensus.coefficients,
        trusted: consensus.trusted,
        set_aside: shortlist.set_aside,
      })
    }
    :agreed(_) | :disputed(_) | :no_fit => :refused(Refusal { reason: :readings_ignore_load })
  }
}

// Is this refusal of the near passes due to losing the far ones from among all the `passes`?
fn is_due_to_far_passes(refusal: Refusal, passes: [Pass]) -> Bool {
  match refusal.reason {
    :lacks_variety(gaps) => not refusal.without.is_empty() or gaps != variety.gaps(passes)
    :readings_ignore_load | :disputed(_) => judge(passes) is :fitted(_)
  }
}

// Are both a fit, with one formula and the same weights on the same passes, or both a refusal, for
// one reason?
pub spec fn is_same_verdict(one: Outcome, other: Outcome) -> Bool {
  match (one, other) {
    (:fitted(a), :fitted(b)) =>
      identical(a.coefficients, b.coefficients) and identical(a.trusted, b.trusted)
    (:refused(a), :refused(b)) => identical(a.reason, b.reason)
    else => false
  }
}

// The passes have to be on different lines.
pub fn fit(passes: [Pass]) -> Outcome {
  // Passes that are too few, or share one load or one temperature, are never fitted.
  claim if result is :fitted(_) { has_some_variety(passes) }

  // Nor can the variety come from passes that got no weight.
  claim if result is :fitted(found) { lacks_nothing(found.trusted_passes()) }

  // There have to be 12 passes that aren't far.
  claim if far_rule.near(passes).size < 12 { is_refused_as_too_few(result, far_rule.near(passes)) }

  // A refusal for lack of variety always says what's missing.
  claim if result is :refused(Refusal { reason: :lacks_variety(gaps), .. }) { not gaps.is_empty() }

  // Far passes have no say in the verdict.
  claim is_same_verdict(result, judge(far_rule.near(passes)))

  // A fit shows each of them as isolated.
  claim if result is :fitted(found) {
    every pass in passes {
      far_rule.near(passes).any(each => each.line == pass.line)
        or found.set_aside.any(each => identical(each.pass, pass) and each.doubt == :isolated)
    }
  }

  near = without_far_passes(passes)
  far = left_out(passes, near, :isolated)
  match judge(near) {
    :fitted(found) => :fitted(Fit { ..found, set_aside: merged(found.set_aside, far) })
    :refused(refusal) if not far.is_empty() and is_due_to_far_passes(refusal, passes) => {
      :refused(Refusal { ..refusal, without: merged(refusal.without, far) })
    }
    :refused(refusal) => :refused(refusal)
  }
}

// Deleting any far group changes no bit of the verdict. So far passes can't change a calibration,
// widen its range or turn a refusal into a fit.
pub proof fn a_far_group_has_no_influence(with_it: [Pass], without: [Pass], low: F64, high: F64) {
  require far_rule.has_far_group(far_rule.temperatures_of(with_it), low, high)
  require identical(without, far_rule.between(with_it, low, high))

  claim if fit(with_it) returns before and fit(without) returns after {
    is_same_verdict(before, after)
      and if before is :fitted(a) and after is :fitted(b) {
        identical(a.calibration(), b.calibration())
      }
  }

  far_rule.any_far_group_may_go_first(with_it, low, high)
}
