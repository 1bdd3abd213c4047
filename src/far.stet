// Sets aside the few passes whose temperatures are far from all the others'.
import ./passes { Pass }
import ./span { Span }
import ./variety { has_some_variety }

// A far group has at most this many passes, and at most one in `passes_per_far` of them all.
const max_far_passes = 3
const passes_per_far = 5

const rounding_slack = 1e-9  // so that 30.3 isn't far from 10.1 to 20.2

// Is it further outside the others' range than that range is wide? Rounding can't break a tie.
fn is_far(temperature: F64, others: Span) -> Bool {
  distance = max(others.low - temperature, temperature - others.high)
  distance - others.width() > rounding_slack * others.width()
}

// If some sorted temperatures have a far group, this returns the others. Of any two far groups one
// holds the other, and what's left of the larger is still far, so it doesn't matter which is found.
fn without_far_group(temperatures: [F64]) -> [F64]? {
  for count in 1..=min(max_far_passes, temperatures.size / passes_per_far) {
    for start in 0..=count {
      end = start + temperatures.size - count
      others = Span { low: temperatures[start], high: temperatures[end - 1] }
      group = temperatures[..start] + temperatures[end..]
      if group.all(temperature => is_far(temperature, others)) { return temperatures[start..end] }
    }
  }

  none
}

// Leaves out a far group, then any far group among the rest, and so on. Readings have no say, since
// a fit can bend to agree with a few passes at a false temperature.
pub fn without_far_passes(passes: [Pass]) -> List<Pass> {
  claim if has_some_variety(result) { has_some_variety(passes) }

  if passes.is_empty() { return [] }

  temperatures = passes.map(pass => F64(pass.temperature)).sorted()
  var rest = temperatures[..]
  while without_far_group(rest) is some(others) { rest = others }
  near = Span.of(rest, temperature => temperature)
  passes.filter(pass => near.has(pass.temperature))
}
