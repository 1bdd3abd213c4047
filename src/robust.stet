// Robust regression of load on reading, temperature and their product, by an MM-estimator.
//
// A wild reading is a wild predictor, which drags any fit that starts from all the passes. So this
// starts from exact fits through four passes at a time, finds the noise from the one that suits a
// majority best, and then polishes the guesses by least squares with Tukey's bisquare weights.
import random
import ./bisquare { Cutoff, Weighted }
import ./calibration { Coefficients }
import ./conditions
import ./least_squares { term_count }
import ./noise { Approach }
import ./passes { Pass }
import ./rounding
import ./sheet { Finite }
import ./span { Span }
import ./variety
import ./zero

const guess_count = 1000

// Every guess is polished for up to 500 passes. For more, only the most promising are.
const polish_budget = 500 * guess_count
const min_polished = 10

// Loads are bunched if this share of them lie within this share of their range.
const bunch_share = 0.6
const bunch_width = 0.2

// A scale whose gain changes by more than this factor with temperature is broken.
const max_gain_ratio = 3.0

// A lead in cost, which is about a count of passes, has to be more than `tie` over any other
// account of which passes are wild, and more than `close_call` over one with far less drift.
const tie = 0.5
const close_call = 2.5

// A fit, and the passes that have any weight in it. If a different fit is about as well supported,
// `disputed` has the passes that just one of the two trusts. `was_biased` says that minimizing the
// errors in the loads was tried, and wouldn't do.
pub data Consensus {
  coefficients: Coefficients,
  trusted: List<Weighted>,
  disputed: List<Pass>,
  was_biased: Bool = false,
}

type Candidate { coefficients: Coefficients, cost: F64 }

// Half of the guesses draw from all the passes alike. The others favor rare conditions, which a
// crowd of passes under one condition would hide. The seed is fixed, so a fit is repeatable.
fn guesses(passes: [Pass]) -> List<Coefficients> {
  groups = conditions.of(passes)
  design = conditions.design(groups)
  rarity = groups.map(group => design.leverage(group.load, group.temperature))
  var rng = random.new(1)
  List.filled_by(guess_count, index => {
    chosen = List.filled_by(term_count, _ => {
      pool = if index % 2 == 0 {
        passes
      } else {
        groups[rng.weighted(rarity) else panic("leverages add up to between 1 and 4")].passes[..]
      }

      Weighted { pass: pool[rng.below(pool.size)], weight: 1.0 }
    })

    bisquare.regress(chosen, :constant)
  })
}

// Could a working scale have this calibration, at the temperatures of the passes that it trusts?
fn is_believable(fit: Coefficients, passes: [Pass], cutoff: Cutoff) -> Bool {
  kept = cutoff.trusted(fit, passes)
  if 2 * kept.size <= passes.size { return false }
  temperatures = Span.of(kept, each => each.pass.temperature)
  1.0 / max_gain_ratio <= fit.gain(temperatures.high) / fit.gain(temperatures.low) <= max_gain_ratio
}

// The believable fits that the guesses lead to, best first.
fn candidates(starts: [Coefficients], passes: [Pass], cutoff: Cutoff) -> List<Candidate> {
  claim every each in result {
    2 * cutoff.trusted(each.coefficients, passes).size > passes.size
  }

  starts
    .map(start => Candidate { coefficients: start, cost: cutoff.cost(start, passes) })
    .sorted_by(candidate => candidate.cost)
    .first_items(max(min_polished, polish_budget / passes.size))
    .map(candidate => cutoff.polish(candidate.coefficients, passes))
    .filter(fit => is_believable(fit, passes, cutoff))
    .map(fit => Candidate { coefficients: fit, cost: cutoff.cost(fit, passes) })
    .sorted_by(candidate => candidate.cost)
}

// The most that a degree changes the load for any trusted reading.
fn drift(fit: Coefficients, passes: [Pass], cutoff: Cutoff) -> F64 {
  Span.of(
    cutoff.trusted(fit, passes),
    each => (fit.temperature + fit.product * each.pass.reading).abs(),
  ).high
}

// The passes that `other` trusts, and `judge` finds plainly wild.
fn disowned(
  judge: Coefficients,
  other: Coefficients,
  passes: [Pass],
  cutoff: Cutoff,
) -> List<Pass> {
  passes.filter(pass => cutoff.trusts(other, pass) and cutoff.distance(judge, pass) > 2.0)
}

fn is_rival(other: Candidate, best: Candidate, passes: [Pass], cutoff: Cutoff) -> Bool {
  (theirs, ours) = (other.coefficients, best.coefficients)
  lead = other.cost - best.cost
  if lead > close_call { return false }
  only_ours = disowned(theirs, ours, passes, cutoff)
  if only_ours.is_empty() or disowned(ours, theirs, passes, cutoff).is_empty() { return false }
  if lead <= tie { return true }

  // Wild readings that agree can outvote the good ones at one temperature, and pass for drift.
  Span.of(only_ours, pass => pass.temperature).width() < variety.min_temperature_span
    and drift(ours, passes, cutoff) > 2.0 * drift(theirs, passes, cutoff)
}

fn disputed(ranked: [Candidate], passes: [Pass], cutoff: Cutoff) -> List<Pass> {
  best = ranked[0]
  rival = ranked.first_where(other => is_rival(other, best, passes, cutoff)) else return []
  passes.filter(pass => {
    cutoff.trusts(best.coefficients, pass) != cutoff.trusts(rival.coefficients, pass)
  })
}

// Bias can also make every fit unbelievable. But where variety is missing, no method can do better.
fn may_be_biased(ranked: [Candidate], passes: [Pass], cutoff: Cutoff) -> Bool {
  best = ranked.first() else return variety.gaps(passes).is_empty()
  if not cutoff.is_biased(best.coefficients, passes) { return false }
  trusted = cutoff.trusted(best.coefficients, passes).map(each => each.pass)
  variety.gaps(passes).is_empty() or variety.gaps(trusted).is_empty()
}

// Bias and some rounding only show once there's a fit. Either spoils the cutoff and the choice of
// wild passes too, so the whole search starts again, at most once for each.
fn search(starts: [Coefficients], passes: [Pass], approach: Approach) -> Consensus? {
  require passes.size > term_count

  claim if result is some(found) { 2 * found.trusted.size > passes.size }

  cutoff = noise.find_cutoff(starts, passes, approach)
  ranked = candidates(starts, passes, cutoff)
  if approach.method == :loads and may_be_biased(ranked, passes, cutoff) {
    unbiased = try search(starts, passes, Approach { ..approach, method: :readings })
    return Consensus { ..unbiased, was_biased: true }
  }

  best = try ranked.first()
  rounding_misfit = rounding.misfit_given(best.coefficients, passes)
  is_too_narrow = passes.any(pass => cutoff.size * cutoff.shape.at(pass.load) < rounding_misfit)
  if not approach.is_widened and rounding_misfit > approach.rounding_misfit and is_too_narrow {
    return search(starts, passes, Approach { ..approach, rounding_misfit, is_widened: true })
  }

  Consensus {
    coefficients: best.coefficients,
    trusted: cutoff.trusted(best.coefficients, passes),
    disputed: disputed(ranked, passes, cutoff),
  }
}

fn are_loads_bunched(passes: [Pass]) -> Bool {
  loads = passes.map(pass => F64(pass.load)).sorted()
  width = bunch_width * (loads[loads.size - 1] - loads[0])
  count = (bunch_share * F64(loads.size)).ceil().to_int() else panic("it's at most the size")
  for first in 0..=loads.size - count {
    if loads[first + count - 1] - loads[first] <= width { return true }
  }

  false
}

fn first_approach(passes: [Pass]) -> Approach {
  require passes.size > term_count

  Approach {
    method: if are_loads_bunched(passes) { :readings } else { :loads },
    rounding_misfit: rounding.plain_misfit(passes),
  }
}

// Returns none if no believable fit suits most of the passes, which have to be on different lines.
pub fn fit(passes: [Pass]) -> Consensus? {
  require passes.size > term_count

  claim if result is some(found) { 2 * found.trusted.size > passes.size }

  offset = zero.of(passes) else return search(guesses(passes), passes, first_approach(passes))
  zeroed = passes.map(pass => zero.subtract(pass, offset))
  found = try search(guesses(zeroed), zeroed, first_approach(zeroed))

  readings = Map.of(passes, pass => (pass.line, pass.reading))
  Consensus {
    ..found,
    coefficients: found.coefficients.with_offset(offset),
    trusted: found.trusted.map(each => Weighted { ..each, pass: as_logged(each.pass, readings) }),
    disputed: found.disputed.map(pass => as_logged(pass, readings)),
  }
}

fn as_logged(pass: Pass, readings: Map<Int, Finite>) -> Pass {
  Pass { ..pass, reading: readings[pass.line] }
}
