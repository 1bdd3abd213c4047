// Measures a scale's ordinary noise, without letting wild readings inflate it.
import sorted
import ./bisquare { Cutoff, Method, Shape }
import ./calibration { Coefficients }
import ./least_squares { term_count }
import ./passes { Pass }
import ./rounding
import ./span { Span }
import ./variety

const rounds = 8

const bisquare_width = 4.685          // in standard deviations, for 95% efficiency on normal noise
const deviations_per_median = 1.4826  // for the absolute value of normal noise
const weighted_deviation = 0.91       // what bisquare weights leave of a standard deviation

// The cutoff starts this narrow, in standard deviations, and widens until it meets a gap in the
// misfits. One that started wide would take in the nearer wild passes, and widen further for them.
const first_width = 2.5

// A few passes can agree far better than their noise by luck, so the cutoff is wider for them.
// In simulations of 8 to 40 passes, less made good passes wild, and more let wild ones in.
const small_sample_widening = 4.0

// No cutoff is usually below this share of the readings' spread, so that a lucky majority or a
// slight curve doesn't make the other passes wild.
const min_cutoff_share = 0.02

// That gives way on a scale that's quiet in all but one pass in this many. It shelters a wild pass
// if that's within this many of its cutoffs, since the fit can move to meet it.
const passes_per_wild = 5
const shelter = 3.0

// Nor is any cutoff below this share of the least gap between readings, since the noise may be 0.
const min_gap_share = 1e-6

// Noise is taken to be constant unless the other shape has this much more log-likelihood.
const min_evidence = 2.5
const wild_surprise = 7.0  // what a wild pass takes off the log-likelihood

// Empty passes with less than this share of the misfit that the noise's shape predicts are quiet.
const quiet_share = 1.0 / 3.0

// Loads are bunched if this share of them lie within this share of their range.
const bunch_share = 0.6
const bunch_width = 0.2

// How fits are polished, and the misfit in readings that's allowed for a display's rounding.
// `is_widened` says that the allowance came from a fit.
pub data Approach { method: Method, allowance: F64, is_widened: Bool = false }

// `surprise` is the negative log-likelihood of the passes, give or take a constant.
type Estimate { fit: Coefficients, cutoff: Cutoff, surprise: F64 }

fn Estimate.beats(self, other: Estimate) -> Bool { @surprise + min_evidence < other.surprise }

fn nth_smallest(take values: List<F64>, rank: Int) -> F64 {
  sorted.select_nth(edit values, rank, (a, b) => a < b)
  values[rank]
}

pub fn median(take values: List<F64>) -> F64 { nth_smallest(values, values.size / 2) }

fn usual_floor(passes: [Pass]) -> F64 {
  middle = median(passes.map(pass => F64(pass.reading)))
  min_cutoff_share * median(passes.map(pass => (pass.reading - middle).abs()))
}

fn rounding_floor(passes: [Pass], shape: Shape, allowance: F64) -> F64 {
  least_gap = rounding.gaps(passes).min() else 0.0
  quietest = Span.of(passes, pass => shape.at(pass.load)).low
  max(min_gap_share * least_gap, allowance / quietest)
}

pub fn are_loads_bunched(passes: [Pass]) -> Bool {
  loads = passes.map(pass => F64(pass.load)).sorted()
  width = bunch_width * (loads[loads.size - 1] - loads[0])
  count = (bunch_share * F64(loads.size)).ceil().to_int() else panic("it's at most the size")
  for first in 0..=loads.size - count {
    if loads[first + count - 1] - loads[first] <= width { return true }
  }

  false
}

fn cutoff_size(deviation: F64, pass_count: Int) -> F64 {
  bisquare_width * deviation * (1.0 + small_sample_widening / F64(pass_count - term_count))
}

// Any four passes fit exactly, so a majority has to be a majority of the rest.
fn majority(passes: [Pass]) -> Int { (passes.size + term_count + 1) / 2 }

// The misfit that this many of the passes are within.
fn reach(fit: Coefficients, passes: [Pass], shape: Shape, count: Int) -> F64 {
  nth_smallest(passes.map(pass => shape.misfit(fit, pass)), count - 1)
}

// The guess that comes closest to a majority, and how close that is. No cutoff is below `floor`.
type Start { fit: Coefficients, shape: Shape, reach: F64, floor: F64 }

// The floor is the usual one, or less if some guess comes far closer than that to nearly all
// passes.
fn Start.new(guesses: [Coefficients], passes: [Pass], shape: Shape) -> Start {
  reaches = guesses.map(guess => reach(guess, passes, shape, majority(passes)))
  best = reaches.find_min_by(each => each) else panic("there are guesses")

  nearly_all = passes.size - passes.size / passes_per_wild
  var floor = usual_floor(passes)
  for index, guess in guesses {
    if cutoff_size(reaches[index], passes.size) >= floor { continue }  // It can't do better.
    floor = min(floor, cutoff_size(reach(guess, passes, shape, nearly_all), passes.size))
  }

  Start { fit: guesses[best], shape, reach: reaches[best], floor }
}

// Refits and remeasures in turn.
fn estimate(start: Start, passes: [Pass], approach: Approach) -> Estimate {
  shape = start.shape
  least = max(start.floor, rounding_floor(passes, shape, approach.allowance))
  var fit = start.fit
  var cutoff = Cutoff {
    size: max(least, first_width * deviations_per_median * start.reach),
    shape,
    method: approach.method,
  }

  for _ in 0..rounds {
    fit = cutoff.polish(fit, passes)
    kept = cutoff.trusted(fit, passes)
    if kept.size < majority(passes) { break }
    squares = kept.sum(each => each.weight * shape.misfit(fit, each.pass).powi(2))
    freedom = kept.sum(each => each.weight) * F64(kept.size - term_count) / F64(kept.size)
    cutoff.size =
      max(least, cutoff_size((squares / freedom).sqrt() / weighted_deviation, kept.size))
  }

  misfits = cutoff.cost(fit, passes) * wild_surprise
  Estimate {
    fit,
    cutoff,
    surprise: misfits + passes.sum(pass => (cutoff.size * shape.at(pass.load)).ln()),
  }
}

// Many scales are noisier under heavy loads. One cutoff for all would call those passes wild.
fn better_shape(flat: Start, sloped: Start, sample: [Pass], approach: Approach) -> Estimate {
  constant = estimate(flat, sample, approach)
  proportional = estimate(sloped, sample, approach)
  if not proportional.beats(constant) { return constant }

  // A crowd or a ramp is a majority by itself, so `constant` may have lost only by starting from a
  // guess that missed the other passes. It gets another start, from the passes that `proportional`
  // trusts.
  kept = proportional.cutoff.trusted(proportional.fit, sample)
  is_uneven = approach.method == :readings or variety.leans_to_lockstep(sample)
  if is_uneven and not kept.is_empty() {
    fit = bisquare.correct(proportional.fit, kept, :constant)
    start = Start { ..flat, fit, reach: reach(fit, sample, :constant, majority(sample)) }
    retried = estimate(start, sample, approach)
    if not proportional.beats(retried) { return retried }
  }

  proportional
}

// Does this estimate shelter a pass that the `strict` one finds wild, or disown one that it trusts?
fn Estimate.misjudges(self, pass: Pass, strict: Estimate) -> Bool {
  if strict.cutoff.trusts(strict.fit, pass) {
    not @cutoff.trusts(@fit, pass)
  } else {
    @cutoff.distance(strict.fit, pass) < shelter
  }
}

// Keeps the usual floor, unless the scale is so quiet that the floor would misjudge some pass.
fn best_estimate(
  guesses: [Coefficients],
  sample: [Pass],
  typical_load: F64,
  approach: Approach,
) -> Estimate {
  flat = Start(guesses, sample, :constant)
  sloped = Start(guesses, sample, :proportional(typical_load))
  floor = usual_floor(sample)
  usual = better_shape(Start { ..flat, floor }, Start { ..sloped, floor }, sample, approach)
  if flat.floor == floor and sloped.floor == floor { return usual }

  strict = better_shape(flat, sloped, sample, approach)
  if sample.any(pass => usual.misjudges(pass, strict)) { strict } else { usual }
}

// The first and the last of some empty passes are enough to anchor a fit.
fn anchors(empty: [Pass]) -> List<Pass> {
  if empty.size <= 2 { copy empty } else { [empty[0], empty[empty.size - 1]] }
}

// An empty scale may read exactly 0 every time, and many such passes would hide the noise.
fn without_repeats(empty: [Pass]) -> List<Pass> {
  empty.group_by(pass => pass.reading.bits()).values().flat_map(same => anchors(same))
}

fn Estimate.typical_misfit(self, passes: [Pass]) -> F64 {
  median(passes.map(pass => @cutoff.shape.misfit(@fit, pass)))
}

pub fn find_cutoff(guesses: [Coefficients], passes: [Pass], approach: Approach) -> Cutoff {
  require passes.size > term_count

  loaded = passes.filter(pass => pass.load > 0.0)
  if loaded.size <= term_count {
    return estimate(Start(guesses, passes, :constant), passes, approach).cutoff
  }

  typical_load = median(loaded.map(pass => F64(pass.load)))
  empty = without_repeats(passes.filter(pass => pass.load == 0.0))
  found = best_estimate(guesses, empty + loaded, typical_load, approach)

  // Empty passes that drift or flicker hide the noise too, if they're far quieter than the rest.
  if empty.size > 2 and found.typical_misfit(empty) < quiet_share * found.typical_misfit(loaded) {
    return best_estimate(guesses, anchors(empty) + loaded, typical_load, approach).cutoff
  }

  found.cutoff
}
