// Why trying just the ends of the sorted temperatures finds what the rule says.
part of far

spec fn is_ascending(temperatures: [F64]) -> Bool {
  (every each in temperatures { each.is_finite() }) and every i in 0..temperatures.size {
    every j in i..temperatures.size { temperatures[i] <= temperatures[j] }
  }
}

spec fn are_ends_far(temperatures: [F64], start: Int, end: Int) -> Bool {
  0 <= start < end <= temperatures.size and every i in 0..temperatures.size {
    start <= i < end or lies_far(temperatures[i], temperatures[start], temperatures[end - 1])
  }
}

// Have the first `starts` ways to take `count` temperatures from the ends all been ruled out?
spec fn has_no_far_ends(temperatures: [F64], count: Int, starts: Int) -> Bool {
  every start in 0..starts {
    not are_ends_far(temperatures, start, start + temperatures.size - count)
  }
}

proof fn filter_is_slice(temperatures: [F64], start: Int, end: Int, low: F64, high: F64) {
  require 0 <= start <= end <= temperatures.size
  require every i in 0..temperatures.size { (start <= i < end) == (low <= temperatures[i] <= high) }

  claim identical(temperatures.filter(each => low <= each <= high), temperatures[start..end])
  claim temperatures.count(each => not (low <= each <= high)) == temperatures.size - (end - start)

  filter_all(temperatures[start..end], each => low <= each <= high)
}

proof fn far_ends_are_a_group(temperatures: [F64], start: Int, end: Int) {
  require is_ascending(temperatures), are_ends_far(temperatures, start, end)
  require 1 <= temperatures.size - (end - start) <= min(3, temperatures.size / 5)

  claim has_far_group(temperatures, temperatures[start], temperatures[end - 1])
  claim identical(
    temperatures.filter(each => temperatures[start] <= each <= temperatures[end - 1]),
    temperatures[start..end],
  )

  filter_is_slice(temperatures, start, end, temperatures[start], temperatures[end - 1])
}

// Equal floats can differ in the sign of a zero, which doesn't change what's far.
proof fn zeros_are_alike(temperature: F64, low: F64, high: F64, same_low: F64, same_high: F64) {
  require temperature.is_finite(), low.is_finite(), high.is_finite()
  require low == same_low, high == same_high

  claim if lies_far(temperature, low, high) { lies_far(temperature, same_low, same_high) }

  prove high - low <= same_high - same_low <= high - low
  prove low - temperature <= same_low - temperature <= low - temperature
  prove temperature - high <= temperature - same_high <= temperature - high
  prove 1e-9 * (same_high - same_low) <= 1e-9 * (high - low)
}

// If no ends are far, there's no far group at all.
proof fn a_group_is_at_the_ends(temperatures: [F64], low: F64, high: F64) {
  require is_ascending(temperatures)
  require every count in 1..=min(3, temperatures.size / 5) {
    has_no_far_ends(temperatures, count, count + 1)
  }

  claim not has_far_group(temperatures, low, high)

  if has_far_group(temperatures, low, high) {
    start = temperatures.find_where(each => each >= low) else temperatures.size
    end = temperatures.find_where(each => each > high) else temperatures.size
    filter_is_slice(temperatures, start, end, low, high)
    prove every each in temperatures {
      if lies_far(each, low, high) { lies_far(each, temperatures[start], temperatures[end - 1]) }
    } by {
      zeros_are_alike(each, low, high, temperatures[start], temperatures[end - 1])
    }

    // So the group is a pair of far ends, which the search has ruled out.
    count = temperatures.size - (end - start)
    prove has_no_far_ends(temperatures, count, count + 1)
  }
}

proof fn order_is_ignored(a: [F64], b: [F64], low: F64, high: F64) {
  require is_permutation(a, b)

  claim has_far_group(a, low, high) == has_far_group(b, low, high)
}

// One round of the search, as it looks on the passes themselves.
proof fn one_group_goes(passes: [Pass], rest: [F64], others: [F64]) {
  require rest.size > 0, others.size > 0, is_ascending(rest)
  require is_permutation(rest, temperatures_of(between(passes, rest[0], rest[rest.size - 1])))
  require has_far_group(rest, others[0], others[others.size - 1])
  require identical(others, rest.filter(each => others[0] <= each <= others[others.size - 1]))

  claim is_permutation(others, temperatures_of(between(passes, others[0], others[others.size - 1])))
  claim identical(
    far_rule.near(between(passes, others[0], others[others.size - 1])),
    far_rule.near(between(passes, rest[0], rest[rest.size - 1])),
  )

  (low, high) = (others[0], others[others.size - 1])
  kept = between(passes, rest[0], rest[rest.size - 1])
  far_rule.any_far_group_may_go_first(kept, low, high)
  far_rule.between_twice(passes, rest[0], rest[rest.size - 1], low, high)
  far_rule.temperatures_between(kept, low, high)
}

proof fn none_is_left(passes: [Pass], sorted: [F64]) {
  require is_permutation(sorted, temperatures_of(passes))
  require every low: F64 {
    every high: F64 { not has_far_group(sorted, low, high) }
  }

  claim identical(far_rule.near(passes), passes)

  if far_rule.some_near_range(temperatures_of(passes)) is some((low, high)) {
    order_is_ignored(sorted, temperatures_of(passes), low, high)
  }
}
