// What follows from the rules for a verification: a scale that's plainly good or bad gets the right
// verdict, and no pass stands alone.
part of verification_rule

// However little is required, a scale that always misses isn't passed.
pub proof fn a_useless_scale_never_passes(passes: [Pass], scale: Calibration, standard: Standard) {
  require every pass in passes { is_miss(pass, scale, standard.tolerance) }

  claim not is_passed(passes, scale, standard)
}

// However much is required, and however small a group is, a scale that never misses isn't failed.
pub proof fn a_good_scale_never_fails(passes: [Pass], scale: Calibration, standard: Standard) {
  require every pass in passes { not is_miss(pass, scale, standard.tolerance) }

  claim is_refused(passes) or is_passed(passes, scale, standard)
}

// Two passes are at or beyond each end of the inner loads.
pub proof fn inner_loads_are_backed(passes: [Pass]) {
  require passes.size >= 2

  spec inner = inner_loads(passes)
  claim any pass in passes { identical(F64(pass.load), inner.low) }
  claim any pass in passes { identical(F64(pass.load), inner.high) }
  claim passes.count(pass => pass.load <= inner.low) >= 2
  claim passes.count(pass => pass.load >= inner.high) >= 2

  spec in_order = passes.map(pass => F64(pass.load)).sorted()
  prove in_order[..2].count(load => load <= inner.low) == 2
  prove in_order.count(load => load <= inner.low) >= 2
  prove in_order[passes.size - 2..].count(load => load >= inner.high) == 2
  prove in_order.count(load => load >= inner.high) >= 2
}

proof fn a_midpoint_divides(loads: Span) {
  require 1e-30 <= loads.low <= 1e30, 1e-30 <= loads.high <= 1e30, are_apart(loads.low, loads.high)

  claim not is_in_upper_half(loads.low, loads) and is_in_upper_half(loads.high, loads)
}

pub proof fn no_pass_stands_alone(passes: [Pass], scale: Calibration) {
  require not is_refused(passes)

  spec inner = inner_loads(passes)
  claim has_two_loads_twice(passes)
  claim if has_sane_loads(passes) {
    every group in [Group.light, :heavy] {
      passes.filter(pass => is_in(pass, group, inner, scale)).size >= 2
    }
  }

  inner_loads_are_backed(passes)
  if has_sane_loads(passes) { a_midpoint_divides(inner) }
}
