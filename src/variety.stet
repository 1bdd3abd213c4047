// Decides whether passes can separate the effects of load, temperature and their product.
//
// This looks at the known loads and never at the readings. Noise and drift make readings differ
// even under one load, so a fit to them would be solvable, and meaningless.
import ./conditions { Condition }
import ./least_squares { Point }
import ./passes { Pass, load_span, temperature_span }
import ./span { Span }
import ./variety_rule { are_gaps_of, has_some_variety }

pub const min_usable_passes = 12      // enough to show which are wild, so those count too
pub const min_trusted_passes = 8      // two for each coefficient
pub const min_load_share = 0.1        // how much of the heaviest load the loads have to span
pub const min_temperature_span = 5.0  // in °C
const rounding_slack = 1e-9           // so that 3.2 and 8.2 count as 5 apart
const max_correlation = 0.98
const leaning_correlation = 0.4

// A pass that's further than this share of the range from a diagonal isn't just jitter.
const max_jitter_share = 1.0 / 3.0

// How many times the noise of one pass may be magnified at a corner of the calibrated range.
const max_corner_noise = 5.0

pub data Corner { load: F64, temperature: F64 }

// Variety that's missing.
pub type Gap =
  | too_few(count: Int, needed: Int)
  | one_load(Span)
  | one_temperature(Span)
  | lockstep(correlation: F64)
  | open_corners(List<Corner>)

fn correlation(points: [Point]) -> F64 {
  claim identical(result, variety_rule.correlation(points))

  mean_load = points.sum(point => point.x) / F64(points.size)
  mean_temperature = points.sum(point => point.t) / F64(points.size)
  var together = 0.0, loads = 0.0, temperatures = 0.0
  for at, point in points {
    invariant identical(
      together,
      points[..at].sum(each => (each.x - mean_load) * (each.t - mean_temperature)),
    )
    invariant identical(
      loads,
      points[..at].sum(each => (each.x - mean_load) * (each.x - mean_load)),
    )
    invariant identical(
      temperatures,
      points[..at].sum(each => (each.t - mean_temperature) * (each.t - mean_temperature)),
    )

    load = point.x - mean_load
    temperature = point.t - mean_temperature
    together += load * temperature
    loads += load * load
    temperatures += temperature * temperature
  }

  together / loads.sqrt() / temperatures.sqrt()
}

// Do load and temperature move together enough that a majority of the passes might be in lockstep?
pub fn leans_to_lockstep(passes: [Pass]) -> Bool {
  correlation(passes.map(pass => Point { x: pass.load, t: pass.temperature })).abs()
    > leaning_correlation
}

// Rounding mustn't put a plan that's exactly at a limit beyond it in one unit, and not in another.
fn with_slack(limit: F64) -> F64 { limit * (1.0 + rounding_slack) }

fn keeps_to_diagonal(passes: [Pass], is_rising: Bool) -> Bool {
  require not passes.is_empty()

  claim result == variety_rule.keeps_to_diagonal(passes, is_rising)

  (loads, temperatures) = (load_span(passes), temperature_span(passes))
  passes.all(pass => {
    heavy = (pass.load - loads.low) / loads.width()
    warm = (pass.temperature - temperatures.low) / temperatures.width()
    (heavy - if is_rising { warm } else { 1.0 - warm }).abs() <= with_slack(max_jitter_share)
  })
}

// Returns the correlation, if load and temperature move in lockstep.
fn lockstep(passes: [Pass], groups: [Condition]) -> F64? {
  require not passes.is_empty()

  claim identical(result, variety_rule.lockstep(passes, groups))

  of_conditions = correlation(groups.map(group => Point { x: group.load, t: group.temperature }))
  if of_conditions.abs() > with_slack(max_correlation) { return of_conditions }

  // Counting each condition once makes a thermometer's rare errors count as much as its usual
  // readings. So the passes have a say too, unless some of them really were run off the diagonal.
  of_passes = correlation(passes.map(pass => Point { x: pass.load, t: pass.temperature }))
  if of_passes.abs() > with_slack(max_correlation) and keeps_to_diagonal(passes, of_passes > 0.0) {
    return of_passes
  }

  none
}

// Load and temperature both vary, but do they vary independently?
fn entanglement(passes: [Pass]) -> Gap? {
  require not passes.is_empty()

  claim variety_rule.is_entanglement_of(result, passes)

  groups = conditions.of(passes)
  if lockstep(passes, groups) is some(together) { return :lockstep(together) }

  // A fit of this shape is least certain at a corner, so the corners speak for the whole range.
  equations = conditions.design(groups)
  loads = load_span(passes)
  temperatures = temperature_span(passes)
  var open = List<Corner>()
  for load in [loads.low, loads.high] {
    for temperature in [temperatures.low, temperatures.high] {
      is_covered = equations.leverage(load, temperature).sqrt() <= with_slack(max_corner_noise)
      if not is_covered { open.push(Corner { load, temperature }) }
    }
  }

  if open.is_empty() { none } else { :open_corners(open) }
}

// The gaps that setting passes aside can't close. A false temperature can cause the others.
pub fn plain_gaps(passes: [Pass], needed: Int) -> List<Gap> {
  proved require needed >= min_trusted_passes

  claim if result.is_empty() { has_some_variety(passes) }
  claim variety_rule.are_plain_gaps_of(result, passes, needed)

  var found = List<Gap>()
  if passes.size < needed { found.push(:too_few(passes.size, needed)) }
  if passes.is_empty() { return found }

  loads = load_span(passes)
  temperatures = temperature_span(passes)
  if is_one_load(loads) { found.push(:one_load(loads)) }
  if not spans(temperatures, min_temperature_span) { found.push(:one_temperature(temperatures)) }
  found
}

// Returns what the passes lack, which is nothing if a fit may rest on them.
pub fn gaps(passes: [Pass]) -> List<Gap> {
  claim if result.is_empty() { has_some_variety(passes) }
  claim are_gaps_of(result, passes)

  var found = plain_gaps(passes, min_trusted_passes)
  if found.is_empty() and entanglement(passes) is some(gap) { found.push(gap) }
  found
}

pub fn is_one_load(loads: Span) -> Bool { not spans(loads, min_load_share * loads.high) }

fn spans(values: Span, least: F64) -> Bool {
  values.low < values.high and values.width() >= least * (1.0 - rounding_slack)
}
