// Robust regression of load on reading, temperature and their product, by an MM-estimator.
//
// A wild reading is a wild predictor, which drags any fit that starts from all the passes. So this
// starts from exact fits through four passes at a time, finds the noise from the one that suits a
// majority best, and then polishes the guesses by least squares with Tukey's bisquare weights.
import random
import sorted
import ./calibration { Coefficients }
import ./conditions
import ./least_squares { Equations, Point, term_count }
import ./passes { Pass }
import ./span { Span }
import ./variety

const guess_count = 1000
const max_polish_steps = 50
const noise_rounds = 8

// Every guess is polished for up to 500 passes. For more, only the most promising are.
const polish_budget = 500 * guess_count
const min_polished = 10

const bisquare_width = 4.685          // in standard deviations, for 95% efficiency on normal noise
const deviations_per_median = 1.4826  // for the absolute value of normal noise
const weighted_deviation = 0.91       // what bisquare weights leave of a standard deviation

// No cutoff is below this share of the readings' spread, or exact data would make rounding wild.
const min_cutoff_share = 0.02

// A scale whose gain changes by more than this factor with temperature is broken.
const max_gain_ratio = 3.0

// A lead in cost, which is about a count of passes, has to be more than `tie` over any other
// account of which passes are wild, and more than `close_call` over one with far less drift.
const tie = 0.5
const close_call = 2.5

pub data Weighted { pass: Pass, weight: F64 }

// A fit, and the passes that have any weight in it. If a different fit is about as well supported,
// `disputed` has the passes that just one of the two trusts.
pub data Consensus { coefficients: Coefficients, trusted: List<Weighted>, disputed: List<Pass> }

type Candidate { coefficients: Coefficients, cost: F64 }

// How far a pass's reading is from the one that the fit expects. If this were an error in load,
// then "the load is always 5000" would be a perfect fit whenever most passes carried 5000. Such a
// fit has no gain, so here it's infinitely bad, and the small term keeps it so when its error is 0.
fn misfit(fit: Coefficients, pass: Pass) -> F64 {
  error = fit.error(pass).abs() + 1e-12 * pass.load
  distance = error / fit.gain(pass.temperature).abs()
  if distance.is_nan() { F64.infinity() } else { distance }
}

// Falls from 1 for a perfect fit to 0 at the cutoff. Its square is the bisquare weight.
fn closeness(distance: F64, cutoff: F64) -> F64 {
  if distance < cutoff { 1.0 - (distance / cutoff).powi(2) } else { 0.0 }
}

fn weight(fit: Coefficients, pass: Pass, cutoff: F64) -> F64 {
  closeness(misfit(fit, pass), cutoff).powi(2)
}

// Each pass costs from 0 for a perfect fit up to 1, however wild it is.
fn score(fit: Coefficients, passes: [Pass], cutoff: F64) -> Candidate {
  cost = passes.sum(pass => 1.0 - closeness(misfit(fit, pass), cutoff).powi(3))
  Candidate { coefficients: fit, cost }
}

fn trusted(fit: Coefficients, passes: [Pass], cutoff: F64) -> List<Weighted> {
  passes.filter_map(pass => {
    share = weight(fit, pass, cutoff)
    if share > 0.0 { Weighted { pass, weight: share } } else { none }
  })
}

fn point(pass: Pass, share: F64) -> Point {
  Point { x: pass.reading, t: pass.temperature, y: pass.load, weight: share }
}

fn regress(points: [Point]) -> Coefficients {
  surface = Equations(points).solve()
  Coefficients {
    intercept: surface.a,
    reading: surface.b,
    temperature: surface.c,
    product: surface.d,
  }
}

// Half of the guesses draw from all the passes alike. The others favor rare conditions, which a
// crowd of passes under one condition would hide. The seed is fixed, so a fit is repeatable.
fn guesses(passes: [Pass]) -> List<Coefficients> {
  groups = conditions.of(passes)
  design = conditions.design(groups)
  rarity = groups.map(group => design.leverage(group.load, group.temperature))
  var rng = random.new(1)
  List.filled_by(guess_count, index => {
    regress(List.filled_by(term_count, _ => {
      pool = if index % 2 == 0 {
        passes
      } else {
        groups[rng.weighted(rarity) else panic("leverages add up to between 1 and 4")].passes[..]
      }

      point(pool[rng.below(pool.size)], 1.0)
    }))
  })
}

// Reweights and refits until the fit stops moving.
fn polish(start: Coefficients, passes: [Pass], cutoff: F64) -> Coefficients {
  var fit = start
  for _ in 0..max_polish_steps {
    kept = trusted(fit, passes, cutoff)
    if kept.is_empty() { break }
    last = replace(edit fit, regress(kept.map(each => point(each.pass, each.weight))))
    if kept.all(each => misfit(fit, each.pass).is_near(misfit(last, each.pass), 1e-6 * cutoff)) {
      break
    }
  }

  fit
}

fn nth_smallest(take values: List<F64>, rank: Int) -> F64 {
  sorted.select_nth(edit values, rank, (a, b) => a < b)
  values[rank]
}

fn median(take values: List<F64>) -> F64 { nth_smallest(values, (values.size - 1) / 2) }

fn min_cutoff(passes: [Pass]) -> F64 {
  readings = conditions.of(passes).map(group => median(group.passes.map(pass => F64(pass.reading))))
  middle = median(readings)
  spread = median(readings.map(reading => (reading - middle).abs()))
  max(min_cutoff_share * spread, 1e-9 * middle.abs())
}

// A few passes can agree far better than their noise by luck, so the cutoff widens for them.
fn cutoff_for(deviation: F64, pass_count: Int) -> F64 {
  bisquare_width * deviation * (1.0 + 5.0 / F64(pass_count - term_count))
}

// Returns the misfit at which a pass counts as wild.
fn find_cutoff(starts: [Coefficients], passes: [Pass]) -> F64 {
  // Any four passes fit exactly, so a majority has to be a majority of the rest.
  majority = (passes.size + term_count + 1) / 2
  reaches = starts.map(start => nth_smallest(passes.map(pass => misfit(start, pass)), majority - 1))
  best = reaches.find_min_by(reach => reach) else panic("there are guesses")

  least = min_cutoff(passes)
  var fit = starts[best]
  var cutoff = max(least, cutoff_for(deviations_per_median * reaches[best], passes.size))
  for _ in 0..noise_rounds {
    fit = polish(fit, passes, cutoff)
    kept = trusted(fit, passes, cutoff)
    if kept.size < majority { break }
    mean_square =
      kept.sum(each => each.weight * misfit(fit, each.pass).powi(2)) / kept.sum(each => each.weight)
    deviation =
      (mean_square * F64(kept.size) / F64(kept.size - term_count)).sqrt() / weighted_deviation
    cutoff = max(least, cutoff_for(deviation, kept.size))
  }

  cutoff
}

// Could a working scale have this calibration, at the temperatures of the passes that it trusts?
fn is_believable(fit: Coefficients, passes: [Pass], cutoff: F64) -> Bool {
  kept = trusted(fit, passes, cutoff)
  if 2 * kept.size <= passes.size { return false }
  temperatures = Span.of(kept, each => each.pass.temperature)
  1.0 / max_gain_ratio <= fit.gain(temperatures.high) / fit.gain(temperatures.low) <= max_gain_ratio
}

// The believable fits that the guesses lead to, best first.
fn candidates(starts: [Coefficients], passes: [Pass], cutoff: F64) -> List<Candidate> {
  starts
    .map(start => score(start, passes, cutoff))
    .sorted_by(candidate => candidate.cost)
    .first_items(max(min_polished, polish_budget / passes.size))
    .map(candidate => polish(candidate.coefficients, passes, cutoff))
    .filter(fit => is_believable(fit, passes, cutoff))
    .map(fit => score(fit, passes, cutoff))
    .sorted_by(candidate => candidate.cost)
}

// The most that a degree changes the load for any trusted reading.
fn drift(fit: Coefficients, passes: [Pass], cutoff: F64) -> F64 {
  Span.of(
    trusted(fit, passes, cutoff),
    each => (fit.temperature + fit.product * each.pass.reading).abs(),
  ).high
}

// The passes that `other` trusts, and `judge` finds plainly wild.
fn disowned(judge: Coefficients, other: Coefficients, passes: [Pass], cutoff: F64) -> List<Pass> {
  passes.filter(pass => misfit(other, pass) < cutoff and misfit(judge, pass) > 2.0 * cutoff)
}

fn is_rival(other: Candidate, best: Candidate, passes: [Pass], cutoff: F64) -> Bool {
  (theirs, ours) = (other.coefficients, best.coefficients)
  lead = other.cost - best.cost
  if lead > close_call { return false }
  only_ours = disowned(theirs, ours, passes, cutoff)
  if only_ours.is_empty() or disowned(ours, theirs, passes, cutoff).is_empty() { return false }
  if lead <= tie { return true }

  // Wild readings that agree can outvote the good ones at one temperature, and pass for drift.
  Span.of(only_ours, pass => pass.temperature).width() < variety.min_temperature_span
    and drift(ours, passes, cutoff) > 2.0 * drift(theirs, passes, cutoff)
}

fn disputed(ranked: [Candidate], passes: [Pass], cutoff: F64) -> List<Pass> {
  best = ranked[0]
  rival = ranked.first_where(other => is_rival(other, best, passes, cutoff)) else return []
  passes.filter(pass => {
    (misfit(best.coefficients, pass) < cutoff) != (misfit(rival.coefficients, pass) < cutoff)
  })
}

// Returns none if no believable fit suits most of the passes.
pub fn fit(passes: [Pass]) -> Consensus? {
  require passes.size > term_count

  starts = guesses(passes)
  cutoff = find_cutoff(starts, passes)
  ranked = candidates(starts, passes, cutoff)
  best = try ranked.first()
  Consensus {
    coefficients: best.coefficients,
    trusted: trusted(best.coefficients, passes, cutoff),
    disputed: disputed(ranked, passes, cutoff),
  }
}
