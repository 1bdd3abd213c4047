// README.md's rules for a verification, in the words that claims use, and with their own limits.
//
// They share two helpers with verification.stet: `load_span`, which has its own claim, and the
// formula for a load, since an estimate is by definition what `apply` computes.
part proofs/verification_rule

import ./calibration { Calibration }
import ./passes { Pass, load_span }
import ./rules { Rule }
import ./screening { is_impossible }
import ./span { Span }
import ./verification { Findings, Gap, Group, Standard }

pub spec fn judged(passes: [Pass], rules: [Rule]) -> [Pass] {
  passes.filter(pass => not is_impossible(pass, rules)).filter(pass => pass.load > 0.0)
}

pub spec fn is_miss(pass: Pass, scale: Calibration, tolerance: F64) -> Bool {
  estimate = scale.coefficients.load(pass.reading, pass.temperature)
  percent = 100.0 * (estimate - pass.load) / pass.load
  limit = tolerance * (1.0 + 1e-9)
  not percent.is_finite() or percent > limit or percent < -limit
}

spec fn is_in_upper_half(value: F64, span: Span) -> Bool {
  midpoint = span.low / 2.0 + span.high / 2.0
  value >= midpoint - 1e-9 * midpoint.abs()
}

pub spec fn is_in(pass: Pass, group: Group, loads: Span, scale: Calibration) -> Bool {
  is_heavy = is_in_upper_half(pass.load, loads)
  is_warm = is_in_upper_half(pass.temperature, scale.temperatures)
  group == (if is_heavy { :heavy } else { :light })
    or group == (if is_warm { :warm } else { :cold })
}

spec fn are_apart(low: F64, high: F64) -> Bool {
  low < high and high - low >= 0.1 * high * (1.0 - 1e-9)
}

spec fn has_one_load(passes: [Pass]) -> Bool {
  if passes.is_empty() { return false }

  Span { low, high } = load_span(passes)
  not are_apart(low, high)
}

// The second lightest load and the second heaviest, counting repeats.
pub spec fn inner_loads(passes: [Pass]) -> Span {
  require passes.size >= 2

  in_order = passes.map(pass => F64(pass.load)).sorted()
  Span { low: in_order[1], high: in_order[passes.size - 2] }
}

// This is only asked of passes that aren't refused for another reason.
spec fn has_one_inner_load(passes: [Pass]) -> Bool {
  passes.size >= 12
    and not has_one_load(passes)
    and not are_apart(inner_loads(passes).low, inner_loads(passes).high)
}

pub spec fn is_refused(passes: [Pass]) -> Bool {
  passes.size < 12 or has_one_load(passes) or has_one_inner_load(passes)
}

// Do these gaps name each of too few passes, one load and one inner load that's so, and no more?
pub spec fn are_gaps_of(gaps: [Gap], passes: [Pass]) -> Bool {
  gaps.size == Int(passes.size < 12) + Int(has_one_load(passes)) + Int(has_one_inner_load(passes))
    and (passes.size < 12) == gaps.any(gap => gap is :too_few(count) and count == passes.size)
    and has_one_load(passes) == gaps.any(gap => gap is :one_load(_))
    and has_one_inner_load(passes) == gaps.any(gap => gap is :one_inner_load(_))
}

// Are there two or more misses, which are also at least half of these passes?
pub spec fn is_off(passes: [Pass], scale: Calibration, tolerance: F64) -> Bool {
  misses = passes.count(pass => is_miss(pass, scale, tolerance))
  misses >= 2 and misses >= passes.size - misses
}

// Does the scale pass, if these are the judged passes?
pub spec fn is_passed(passes: [Pass], scale: Calibration, standard: Standard) -> Bool {
  if is_refused(passes) { return false }

  loads = inner_loads(passes)
  misses = passes.count(pass => is_miss(pass, scale, standard.tolerance))
  100 * (passes.size - misses) >= standard.required * passes.size
    and every group in [Group.light, :heavy, :cold, :warm] {
      not is_off(passes.filter(pass => is_in(pass, group, loads, scale)), scale, standard.tolerance)
    }
}

// Are two passes at least 10% lighter than two others? Then no pass alone supplies a second load.
pub spec fn has_two_loads_twice(passes: [Pass]) -> Bool {
  any light in passes {
    any heavy in passes {
      are_apart(light.load, heavy.load)
        and passes.count(pass => pass.load <= light.load) >= 2
        and passes.count(pass => pass.load >= heavy.load) >= 2
    }
  }
}

// The prover only follows the rounding of a midpoint for loads in this range.
pub spec fn has_sane_loads(passes: [Pass]) -> Bool {
  every pass in passes { 1e-30 <= pass.load <= 1e30 }
}

// Do the light and the heavy group each have two passes or more?
pub spec fn has_no_lone_group(findings: Findings, passes: [Pass]) -> Bool {
  if has_sane_loads(passes) {
    every each in findings.groups {
      if each.0 is :light | :heavy { each.1.count >= 2 }
    }
  }
}
