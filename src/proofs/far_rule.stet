// Of any two far groups one holds the other, and what's left of the larger is still far.
part of far_rule

// If two ranges overlap and each sticks out at one end, both ends can't be far from the other
// range.
proof fn no_stagger(a: F64, b: F64, c: F64, d: F64) {
  require a.is_finite(), b.is_finite(), c.is_finite(), d.is_finite()
  claim if a < c and c <= b and b < d { not (lies_far(a, c, d) and lies_far(d, a, b)) }
}

proof fn ranges_nest(temperatures: [F64], a: F64, b: F64, c: F64, d: F64) {
  require has_far_group(temperatures, a, b), has_far_group(temperatures, c, d)
  require every each in temperatures { each.is_finite() }

  claim (a <= c and d <= b) or (c <= a and b <= d)

  // Each range holds four fifths of the temperatures, so they overlap.
  counts_overlap(temperatures, each => a <= each <= b, each => c <= each <= d)

  no_stagger(a, b, c, d)
  no_stagger(c, d, a, b)
}

pub proof fn between_twice(passes: [Pass], a: F64, b: F64, c: F64, d: F64) {
  require a <= c, d <= b

  claim identical(between(between(passes, a, b), c, d), between(passes, c, d))

  if passes.size > 0 {
    before = passes[..passes.size - 1]
    between_twice(before, a, b, c, d)
  }
}

pub proof fn temperatures_between(passes: [Pass], low: F64, high: F64) {
  claim identical(
    temperatures_of(between(passes, low, high)),
    temperatures_of(passes).filter(each => low <= each <= high),
  )
}

proof fn counts_split(temperatures: [F64], a: F64, b: F64, c: F64, d: F64) {
  require a <= c, d <= b

  claim temperatures.filter(each => a <= each <= b).count(each => not (c <= each <= d))
      + temperatures.count(each => not (a <= each <= b))
    == temperatures.count(each => not (c <= each <= d))
  claim temperatures.filter(each => a <= each <= b).size
      + temperatures.count(each => not (a <= each <= b))
    == temperatures.size
}

proof fn inner_is_still_far(temperatures: [F64], a: F64, b: F64, c: F64, d: F64) {
  require has_far_group(temperatures, a, b), has_far_group(temperatures, c, d)
  require a <= c, d <= b

  claim (every each in temperatures { (a <= each <= b) == (c <= each <= d) })
    or has_far_group(temperatures.filter(each => a <= each <= b), c, d)

  counts_split(temperatures, a, b, c, d)
  rest = temperatures.filter(each => a <= each <= b)
  prove every each in rest { c <= each <= d or lies_far(each, c, d) }
}

proof fn outer_then_inner(passes: [Pass], a: F64, b: F64, c: F64, d: F64) {
  require has_far_group(temperatures_of(passes), a, b), has_far_group(temperatures_of(passes), c, d)
  require a <= c, d <= b

  claim identical(between(between(passes, a, b), c, d), between(passes, c, d))
  claim identical(between(passes, a, b), between(passes, c, d))
    or has_far_group(temperatures_of(between(passes, a, b)), c, d)
  claim between(passes, a, b).size < passes.size

  between_twice(passes, a, b, c, d)
  temperatures_between(passes, a, b)
  counts_split(temperatures_of(passes), a, b, c, d)
  inner_is_still_far(temperatures_of(passes), a, b, c, d)
}

// It doesn't matter which far group is set aside first.
pub proof fn any_far_group_may_go_first(passes: [Pass], low: F64, high: F64) {
  require has_far_group(temperatures_of(passes), low, high)
  decreases passes.size

  claim identical(near(between(passes, low, high)), near(passes))

  if some_near_range(temperatures_of(passes)) is some((a, b)) {
    ranges_nest(temperatures_of(passes), low, high, a, b)
    if low <= a and b <= high {
      outer_then_inner(passes, low, high, a, b)
      if has_far_group(temperatures_of(between(passes, low, high)), a, b) {
        any_far_group_may_go_first(between(passes, low, high), a, b)
      }
    } else {
      outer_then_inner(passes, a, b, low, high)
      if has_far_group(temperatures_of(between(passes, a, b)), low, high) {
        any_far_group_may_go_first(between(passes, a, b), low, high)
      }
    }
  }
}
