// README.md's rule for far groups, in the words that claims use. It shares nothing with the search
// in far.stet, not even its limits, so that one slip can't change both.
part proofs/far_rule

import ./passes { Pass }

pub spec fn temperatures_of(passes: [Pass]) -> [F64] { passes.map(pass => F64(pass.temperature)) }

// Is it further outside the range than the range is wide, by more than one part in a billion?
pub spec fn lies_far(temperature: F64, low: F64, high: F64) -> Bool {
  width = high - low
  (temperature < low and (low - temperature) - width > 1e-9 * width)
    or (temperature > high and (temperature - high) - width > 1e-9 * width)
}

// Are the temperatures outside low to high a far group, with that as the range of the others?
pub spec fn has_far_group(temperatures: [F64], low: F64, high: F64) -> Bool {
  size = temperatures.count(each => not (low <= each <= high))
  1 <= size <= 3
    and 5 * size <= temperatures.size
    and low <= high
    and (any each in temperatures { identical(each, low) })
    and (any each in temperatures { identical(each, high) })
    and (every each in temperatures { low <= each <= high or lies_far(each, low, high) })
}

pub spec fn between(passes: [Pass], low: F64, high: F64) -> [Pass] {
  passes.filter(pass => low <= pass.temperature <= high)
}

// The range that's left by some far group, if there is one.
pub spec fn some_near_range(temperatures: [F64]) -> (F64, F64)? {
  claim if result is some((low, high)) { has_far_group(temperatures, low, high) }
  claim if result is none {
    every low: F64 {
      every high: F64 { not has_far_group(temperatures, low, high) }
    }
  }

  low = try temperatures.first_where(each => any other in temperatures {
    has_far_group(temperatures, each, other)
  })

  high = try temperatures.first_where(each => has_far_group(temperatures, low, each))
  (low, high)
}

// What's left after far groups have been set aside until there's none.
pub spec fn near(passes: [Pass]) -> [Pass] {
  decreases passes.size

  claim result.size <= passes.size

  (low, high) = some_near_range(temperatures_of(passes)) else return passes
  near(between(passes, low, high))
}
