// Robust regression of load on reading, temperature and their product, by an MM-estimator.
//
// A wild reading is a wild predictor, which drags any fit that starts from all the passes. So this
// starts from many small fits. `fit` and `find_consensus`, at the end, run these stages:
//
// 1. Take the scale's zero offset out of the readings, so that it can't break ties (zero.stet).
// 2. Guess, by exact fits through four passes at a time. Some of those will miss every wild pass.
// 3. Choose an approach: which errors to minimize, and what rounding explains (rounding.stet).
// 4. Search. Measure the noise from the guess that suits a majority best (noise.stet), polish the
//    guesses by least squares with Tukey's bisquare weights (bisquare.stet), and rank them.
// 5. If noise has biased the best fit, search again, by the errors in the readings.
// 6. If that fit shows coarser rounding than was allowed for, redo stages 4 and 5, once, with that.
// 7. Look for a rival fit, which would put the wild passes in dispute.
// 8. Put the zero offset back.
//
// Bias and some rounding only show once there's a fit. Either spoils the cutoff and the choice of
// wild passes too, which is why stages 5 and 6 search again and don't just adjust the fit.
import random
import ./bisquare { Cutoff, Weighted }
import ./calibration { Coefficients }
import ./conditions
import ./least_squares { term_count }
import ./noise { Approach }
import ./passes { Pass }
import ./rounding
import ./sheet { Finite }
import ./span { Span }
import ./variety
import ./zero

const guess_count = 1000

// Every guess is polished for up to 500 passes. For more, only the most promising are.
const polish_budget = 500 * guess_count
const min_polished = 10

// Loads are bunched if this share of them lie within this share of their range.
const bunch_share = 0.6
const bunch_width = 0.2

// A scale whose gain changes by more than this factor with temperature is broken.
const max_gain_ratio = 3.0

// A lead in cost, which is about a count of passes, has to be more than `tie` over any other
// account of which passes are wild, and more than `close_call` over one with far less drift.
const tie = 0.5
const close_call = 2.5

// A pass near the cutoff can fall on either side of it for two fits that tell the same story. So
// a fit only disowns a pass that's this many cutoffs away, well clear of that edge.
const plainly_wild = 2.0

// Any two fits differ a little in their drift. Far less means less by this factor, so that a close
// call is only disputed if the passes in question account for most of the best fit's drift.
const far_less_drift = 2.0

// A fit, and the passes that have any weight in it. If a different fit is about as well supported,
// `disputed` has the passes that just one of the two trusts. `was_biased` says that minimizing the
// errors in the loads was tried, and wouldn't do.
pub data Consensus {
  coefficients: Coefficients,
  trusted: List<Weighted>,
  disputed: List<Pass>,
  was_biased: Bool,
}

pub fn Consensus.trusted_passes(self) -> List<Pass> { @trusted.map(each => each.pass) }

// Stage 2. Half of the guesses draw from all the passes alike. The others favor rare conditions,
// which a crowd of passes under one condition would hide. The seed is fixed, so a fit is
// repeatable.
fn guesses(passes: [Pass]) -> List<Coefficients> {
  groups = conditions.of(passes)
  design = conditions.design(groups)
  rarity = groups.map(group => design.leverage(group.load, group.temperature))
  var rng = random.new(1)
  List.filled_by(guess_count, index => {
    chosen = List.filled_by(term_count, _ => {
      pool = if index % 2 == 0 {
        passes
      } else {
        groups[rng.weighted(rarity) else panic("leverages add up to between 1 and 4")].passes[..]
      }

      Weighted { pass: pool[rng.below(pool.size)], weight: 1.0 }
    })

    bisquare.regress(chosen, :constant)
  })
}

fn are_loads_bunched(passes: [Pass]) -> Bool {
  loads = passes.map(pass => F64(pass.load)).sorted()
  width = bunch_width * (loads[loads.size - 1] - loads[0])
  count = (bunch_share * F64(loads.size)).ceil().to_int() else panic("it's at most the size")
  for first in 0..=loads.size - count {
    if loads[first + count - 1] - loads[first] <= width { return true }
  }

  false
}

// Stage 3. Noise always biases a fit by the errors in the loads if those are bunched. Allowing for
// that now, and for any rounding that's plain without a fit, saves a second search.
fn first_approach(passes: [Pass]) -> Approach {
  require passes.size > term_count

  Approach {
    method: if are_loads_bunched(passes) { :readings } else { :loads },
    rounding_misfit: rounding.plain_misfit(passes),
  }
}

// Could a working scale have this calibration, at the temperatures of the passes that it trusts?
fn is_believable(fit: Coefficients, passes: [Pass], cutoff: Cutoff) -> Bool {
  kept = cutoff.trusted(fit, passes)
  if 2 * kept.size <= passes.size { return false }
  temperatures = Span.of(kept, each => each.pass.temperature)
  1.0 / max_gain_ratio <= fit.gain(temperatures.high) / fit.gain(temperatures.low) <= max_gain_ratio
}

type Candidate { coefficients: Coefficients, cost: F64 }

// The believable fits that the guesses lead to, best first.
fn candidates(starts: [Coefficients], passes: [Pass], cutoff: Cutoff) -> List<Candidate> {
  claim every each in result {
    2 * cutoff.trusted(each.coefficients, passes).size > passes.size
  }

  starts
    .map(start => Candidate { coefficients: start, cost: cutoff.cost(start, passes) })
    .sorted_by(candidate => candidate.cost)
    .first_items(max(min_polished, polish_budget / passes.size))
    .map(candidate => cutoff.polish(candidate.coefficients, passes))
    .filter(fit => is_believable(fit, passes, cutoff))
    .map(fit => Candidate { coefficients: fit, cost: cutoff.cost(fit, passes) })
    .sorted_by(candidate => candidate.cost)
}

// What one approach found. `ranked` is empty if no fit is believable.
type Search { approach: Approach, cutoff: Cutoff, ranked: List<Candidate> }

// Stage 4.
fn search(starts: [Coefficients], passes: [Pass], approach: Approach) -> Search {
  require passes.size > term_count

  cutoff = noise.find_cutoff(starts, passes, approach)
  Search { approach, cutoff, ranked: candidates(starts, passes, cutoff) }
}

// Bias can also make every fit unbelievable. But where variety is missing, no method can do better.
fn Search.may_be_biased(self, passes: [Pass]) -> Bool {
  if @approach.method == :readings { return false }
  best = @ranked.first() else return variety.gaps(passes).is_empty()
  if not @cutoff.is_biased(best.coefficients, passes) { return false }
  trusted = @cutoff.trusted(best.coefficients, passes).map(each => each.pass)
  variety.gaps(passes).is_empty() or variety.gaps(trusted).is_empty()
}

// Stages 4 and 5.
fn unbiased_search(starts: [Coefficients], passes: [Pass], approach: Approach) -> Search {
  require passes.size > term_count

  found = search(starts, passes, approach)
  if not found.may_be_biased(passes) { return found }
  search(starts, passes, Approach { ..approach, method: :readings })
}

// Stage 6. Returns the approach to try next, if mere rounding could put a pass beyond this cutoff.
fn Search.for_coarser_rounding(self, passes: [Pass]) -> Approach? {
  best = try @ranked.first()
  rounding_misfit = rounding.misfit_given(best.coefficients, passes)
  is_too_narrow = passes.any(pass => @cutoff.size * @cutoff.shape.at(pass.load) < rounding_misfit)
  if rounding_misfit > @approach.rounding_misfit and is_too_narrow {
    Approach { ..@approach, rounding_misfit }
  } else {
    none
  }
}

// The most that a degree changes the load for any trusted reading.
fn drift(fit: Coefficients, passes: [Pass], cutoff: Cutoff) -> F64 {
  Span.of(
    cutoff.trusted(fit, passes),
    each => (fit.temperature + fit.product * each.pass.reading).abs(),
  ).high
}

// The passes that `other` trusts, and `judge` finds plainly wild.
fn disowned(
  judge: Coefficients,
  other: Coefficients,
  passes: [Pass],
  cutoff: Cutoff,
) -> List<Pass> {
  passes.filter(pass => cutoff.trusts(other, pass) and cutoff.distance(judge, pass) > plainly_wild)
}

fn is_rival(other: Candidate, best: Candidate, passes: [Pass], cutoff: Cutoff) -> Bool {
  (theirs, ours) = (other.coefficients, best.coefficients)
  lead = other.cost - best.cost
  if lead > close_call { return false }
  only_ours = disowned(theirs, ours, passes, cutoff)
  if only_ours.is_empty() or disowned(ours, theirs, passes, cutoff).is_empty() { return false }
  if lead <= tie { return true }

  // Wild readings that agree can outvote the good ones at one temperature, and pass for drift.
  Span.of(only_ours, pass => pass.temperature).width() < variety.min_temperature_span
    and drift(ours, passes, cutoff) > far_less_drift * drift(theirs, passes, cutoff)
}

// Stage 7.
fn disputed(ranked: [Candidate], passes: [Pass], cutoff: Cutoff) -> List<Pass> {
  best = ranked[0]
  rival = ranked.first_where(other => is_rival(other, best, passes, cutoff)) else return []
  passes.filter(pass => {
    cutoff.trusts(best.coefficients, pass) != cutoff.trusts(rival.coefficients, pass)
  })
}

// Stages 2 to 7.
fn find_consensus(passes: [Pass]) -> Consensus? {
  require passes.size > term_count

  claim if result is some(found) { 2 * found.trusted.size > passes.size }

  starts = guesses(passes)
  approach = first_approach(passes)
  var last = unbiased_search(starts, passes, approach)
  if last.for_coarser_rounding(passes) is some(wider) {
    last = unbiased_search(starts, passes, wider)
  }

  best = try last.ranked.first()
  Consensus {
    coefficients: best.coefficients,
    trusted: last.cutoff.trusted(best.coefficients, passes),
    disputed: disputed(last.ranked, passes, last.cutoff),
    was_biased: last.approach.method != approach.method,
  }
}

// Stage 8. `logged` has the passes as they were before the offset was taken out.
fn Consensus.with_offset(self, offset: F64, logged: [Pass]) -> Consensus {
  readings = Map.of(logged, pass => (pass.line, pass.reading))
  Consensus {
    ..self,
    coefficients: @coefficients.with_offset(offset),
    trusted: @trusted.map(each => Weighted { ..each, pass: as_logged(each.pass, readings) }),
    disputed: @disputed.map(pass => as_logged(pass, readings)),
  }
}

fn as_logged(pass: Pass, readings: Map<Int, Finite>) -> Pass {
  Pass { ..pass, reading: readings[pass.line] }
}

// Returns none if no believable fit suits most of the passes, which have to be on different lines.
pub fn fit(passes: [Pass]) -> Consensus? {
  require passes.size > term_count

  claim if result is some(found) { 2 * found.trusted.size > passes.size }

  // Stage 1.
  offset = zero.of(passes) else return find_consensus(passes)
  found = try find_consensus(passes.map(pass => zero.subtract(pass, offset)))
  found.with_offset(offset, passes)
}
