// README.md's conditions for a fit, in the words that claims use, and with their own limits.
// Each limit allows one part in a billion for rounding.
//
// They share some helpers with variety.stet. The spans have their own claims. The grouping into
// conditions and the leverages are only tested.
import ./conditions { Condition }
import ./least_squares { Point }
import ./passes { Pass, load_span, temperature_span }
import ./span { Span }
import ./variety { Corner, Gap }

// The least that any calibration needs, whatever the tolerances are.
pub spec fn has_some_variety(passes: [Pass]) -> Bool {
  passes.size >= 8
    and (any pass in passes { pass.load != passes[0].load })
    and (any pass in passes { pass.temperature != passes[0].temperature })
}

spec fn is_narrow(span: Span, least: F64) -> Bool {
  not (span.low < span.high and span.high - span.low >= least * (1.0 - 1e-9))
}

// Pearson's correlation of load (x) and temperature (t).
pub spec fn correlation(points: [Point]) -> F64 {
  load = points.sum(each => each.x) / F64(points.size)
  temperature = points.sum(each => each.t) / F64(points.size)
  points.sum(each => (each.x - load) * (each.t - temperature))
    / points.sum(each => (each.x - load) * (each.x - load)).sqrt()
    / points.sum(each => (each.t - temperature) * (each.t - temperature)).sqrt()
}

spec fn is_beyond_limit(together: F64) -> Bool { max(together, -together) > 0.98 * (1.0 + 1e-9) }

// Is every pass within a third of the range of the rising diagonal, or of the falling one?
pub spec fn keeps_to_diagonal(passes: [Pass], is_rising: Bool) -> Bool {
  if passes.is_empty() { return true }

  (loads, temperatures) = (load_span(passes), temperature_span(passes))
  every pass in passes {
    heavy = (pass.load - loads.low) / (loads.high - loads.low)
    warm = (pass.temperature - temperatures.low) / (temperatures.high - temperatures.low)
    (heavy - if is_rising { warm } else { 1.0 - warm }).abs() <= 1.0 / 3.0 * (1.0 + 1e-9)
  }
}

// The correlation that shows lockstep, if any does. It's that of the conditions, or else that of
// the passes themselves, if none of them is well off the diagonal.
pub spec fn lockstep(passes: [Pass], groups: [Condition]) -> F64? {
  of_conditions = correlation(groups.map(each => Point { x: each.load, t: each.temperature }))
  if is_beyond_limit(of_conditions) { return of_conditions }

  of_passes = correlation(passes.map(each => Point { x: each.load, t: each.temperature }))
  if is_beyond_limit(of_passes) and keeps_to_diagonal(passes, of_passes > 0.0) { return of_passes }

  none
}

// The corners of the range at which noise may be magnified more than 5 times.
pub spec fn open_corners(passes: [Pass]) -> [Corner] {
  if passes.is_empty() { return [] }

  (loads, temperatures) = (load_span(passes), temperature_span(passes))
  design = conditions.design(conditions.of(passes))
  [
    Corner { load: loads.low, temperature: temperatures.low },
    Corner { load: loads.low, temperature: temperatures.high },
    Corner { load: loads.high, temperature: temperatures.low },
    Corner { load: loads.high, temperature: temperatures.high },
  ].filter(
    corner => not (design.leverage(corner.load, corner.temperature).sqrt() <= 5.0 * (1.0 + 1e-9))
  )
}

// Do these gaps name each of too few passes, one load and one temperature that's so, and no more?
pub spec fn are_plain_gaps_of(gaps: [Gap], passes: [Pass], needed: Int) -> Bool {
  if passes.is_empty() { return gaps is [:too_few(0, least)] and least == needed }

  (loads, temperatures) = (load_span(passes), temperature_span(passes))
  is_too_few = passes.size < needed
  is_one_load = is_narrow(loads, 0.1 * loads.high)
  is_one_temperature = is_narrow(temperatures, 5.0)
  gaps.size == Int(is_too_few) + Int(is_one_load) + Int(is_one_temperature)
    and is_too_few
      == gaps.any(gap => gap is :too_few(count, least) and count == passes.size and least == needed)
    and is_one_load == gaps.any(gap => gap is :one_load(span) and identical(span, loads))
    and is_one_temperature
      == gaps.any(gap => gap is :one_temperature(span) and identical(span, temperatures))
}

// Is this lockstep if the passes are in lockstep, or else their open corners if they have any?
pub spec fn is_entanglement_of(gap: Gap?, passes: [Pass]) -> Bool {
  if lockstep(passes, conditions.of(passes)) is some(together) {
    gap is some(:lockstep(named)) and identical(named, together)
  } else if open_corners(passes).is_empty() {
    gap is none
  } else {
    gap is some(:open_corners(named)) and identical(named, open_corners(passes))
  }
}

// Plain gaps come first, since the others mean little beside them.
pub spec fn are_gaps_of(gaps: [Gap], passes: [Pass]) -> Bool {
  if are_plain_gaps_of([], passes, needed: 8) {
    gaps.size <= 1 and is_entanglement_of(gaps.first(), passes)
  } else {
    are_plain_gaps_of(gaps, passes, needed: 8)
  }
}

pub spec fn lacks_nothing(passes: [Pass]) -> Bool { are_gaps_of([], passes) }
