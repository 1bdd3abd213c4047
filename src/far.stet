// Sets aside the few passes whose temperatures are far from all the others'.
part proofs/far

import ./far_rule { between, has_far_group, lies_far, temperatures_of }
import ./passes { Pass }
import ./span { Span }
import ./variety_rule { has_some_variety }

// A far group has at most this many passes, and at most one in `passes_per_far` of them all.
const max_far_passes = 3
const passes_per_far = 5

const rounding_slack = 1e-9  // so that 30.3 isn't far from 10.1 to 20.2

// Is it further outside the others' range than that range is wide? Rounding can't break a tie.
fn is_far(temperature: F64, others: Span) -> Bool {
  proved require temperature.is_finite(),
    others.low.is_finite(),
    others.high.is_finite(),
    others.low <= others.high

  claim result == lies_far(temperature, others.low, others.high)

  distance = max(others.low - temperature, temperature - others.high)
  distance - others.width() > rounding_slack * others.width()
}

// Are all the temperatures outside start..end far from those inside it?
fn ends_are_far(temperatures: [F64], start: Int, end: Int) -> Bool {
  proved require is_ascending(temperatures), 0 <= start < end <= temperatures.size

  claim result == are_ends_far(temperatures, start, end)

  others = Span { low: temperatures[start], high: temperatures[end - 1] }
  temperatures[..start].all(temperature => is_far(temperature, others))
    and temperatures[end..].all(temperature => is_far(temperature, others))
}

// If some sorted temperatures have a far group, this returns the others.
fn without_far_group(temperatures: [F64]) -> [F64]? {
  proved require is_ascending(temperatures)

  claim if result is some(others) {
    others.size > 0
      and is_ascending(others)
      and has_far_group(temperatures, others[0], others[others.size - 1])
      and identical(
        others,
        temperatures.filter(each => others[0] <= each <= others[others.size - 1]),
      )
  }

  claim if result is none {
    every low: F64 {
      every high: F64 { not has_far_group(temperatures, low, high) }
    }
  }

  most = min(max_far_passes, temperatures.size / passes_per_far)
  for count in 1..most + 1 {
    for start in 0..count + 1 {
      invariant has_no_far_ends(temperatures, count, start)

      end = start + temperatures.size - count
      if ends_are_far(temperatures, start, end) {
        proof far_ends_are_a_group(temperatures, start, end)
        return temperatures[start..end]
      }
    }
  }

  prove every low: F64 {
    every high: F64 { not has_far_group(temperatures, low, high) }
  } by {
    a_group_is_at_the_ends(temperatures, low, high)
  }

  none
}

// Leaves out a far group, then any far group among the rest, and so on. Readings have no say, since
// a fit can bend to agree with a few passes at a false temperature.
pub fn without_far_passes(passes: [Pass]) -> List<Pass> {
  // No far pass is kept, and no other is dropped, changed or moved.
  claim identical(result, far_rule.near(passes))
  claim if has_some_variety(result) { has_some_variety(passes) }

  if passes.is_empty() { return [] }

  temperatures = passes.map(pass => F64(pass.temperature)).sorted()
  var rest = temperatures[..]
  prove identical(between(passes, rest[0], rest[rest.size - 1]), passes)
  loop {
    invariant rest.size > 0 and is_ascending(rest)
    invariant is_permutation(rest, temperatures_of(between(passes, rest[0], rest[rest.size - 1])))
    invariant identical(
      far_rule.near(between(passes, rest[0], rest[rest.size - 1])),
      far_rule.near(passes),
    )

    others = without_far_group(rest) else break
    proof one_group_goes(passes, rest, others)
    rest = others
  }

  near = Span { low: rest[0], high: rest[rest.size - 1] }
  proof none_is_left(between(passes, near.low, near.high), rest)
  passes.filter(pass => near.has(pass.temperature))
}
