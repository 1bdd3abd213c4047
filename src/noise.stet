// Measures a scale's ordinary noise, without letting wild readings inflate it, and so finds the
// cutoff beyond which a pass is wild.
//
// Most passes may agree exactly, so a cutoff has a floor. That's the higher of two:
// - The noise floor is for a lucky majority or a slight curve. It's `usual_floor`, unless that
//   would misjudge a pass on a quiet scale, and then it's `quiet_floor`.
// - `rounding_floor` is for the steps of the display.
import sorted
import ./bisquare { Cutoff, Method, Shape }
import ./calibration { Coefficients }
import ./least_squares { term_count }
import ./passes { Pass }
import ./rounding
import ./span { Span }
import ./variety

const rounds = 8

const bisquare_width = 4.685          // in standard deviations, for 95% efficiency on normal noise
const deviations_per_median = 1.4826  // for the absolute value of normal noise
const weighted_deviation = 0.91       // what bisquare weights leave of a standard deviation

// The cutoff starts this narrow, in standard deviations, and widens until it meets a break in the
// misfits. One that started wide would take in the nearer wild passes, and widen further for them.
const first_width = 2.5

// A few passes can agree far better than their noise by luck, so the cutoff is wider for them.
// In simulations of 8 to 40 passes, less made good passes wild, and more let wild ones in.
const small_sample_widening = 4.0

const usual_floor_share = 0.02  // of the readings' spread

// A scale counts as quiet if it's so in all but one pass in this many.
const passes_per_wild = 5

// A cutoff shelters a wild pass that's within this many times it, since the fit can move to meet
// it.
const shelter = 3.0

// Even exact readings get a floor, of this share of the least difference between two.
const exact_floor_share = 1e-6

// Noise is taken to be constant unless the other shape has this much more log-likelihood.
const min_evidence = 2.5
const wild_surprise = 7.0  // what a wild pass takes off the log-likelihood

// Empty passes with less than this share of the misfit that the noise's shape predicts are quiet.
const quiet_share = 1.0 / 3.0

// How fits are polished, and the misfit that the display's rounding is taken to explain.
pub data Approach { method: Method, rounding_misfit: F64 }

// `surprise` is the negative log-likelihood of the passes, give or take a constant.
type Estimate { fit: Coefficients, cutoff: Cutoff, surprise: F64 }

fn Estimate.beats(self, other: Estimate) -> Bool { @surprise + min_evidence < other.surprise }

fn nth_smallest(take values: List<F64>, rank: Int) -> F64 {
  sorted.select_nth(edit values, rank, (a, b) => a < b)
  values[rank]
}

pub fn median(take values: List<F64>) -> F64 { nth_smallest(values, values.size / 2) }

fn cutoff_size(deviation: F64, pass_count: Int) -> F64 {
  bisquare_width * deviation * (1.0 + small_sample_widening / F64(pass_count - term_count))
}

// Any four passes fit exactly, so a majority has to be a majority of the rest.
fn majority(passes: [Pass]) -> Int { (passes.size + term_count + 1) / 2 }

// The misfit that this many of the passes are within.
fn reach(fit: Coefficients, passes: [Pass], shape: Shape, count: Int) -> F64 {
  nth_smallest(passes.map(pass => shape.misfit(fit, pass)), count - 1)
}

// A guess at the fit, and its reach for a majority if the noise has this shape.
type Guess { fit: Coefficients, shape: Shape, reach: F64 }

fn Guess.new(fit: Coefficients, passes: [Pass], shape: Shape) -> Guess {
  Guess { fit, shape, reach: reach(fit, passes, shape, majority(passes)) }
}

fn usual_floor(passes: [Pass]) -> F64 {
  middle = median(passes.map(pass => F64(pass.reading)))
  usual_floor_share * median(passes.map(pass => (pass.reading - middle).abs()))
}

// This is below the `usual` floor only if some guess comes far closer than that to nearly all
// passes.
fn quiet_floor(guesses: [Guess], passes: [Pass], usual: F64) -> F64 {
  nearly_all = passes.size - passes.size / passes_per_wild
  var floor = usual
  for guess in guesses {
    if cutoff_size(guess.reach, passes.size) >= floor { continue }  // It can't do better.
    floor = min(floor, cutoff_size(reach(guess.fit, passes, guess.shape, nearly_all), passes.size))
  }

  floor
}

// Rounding is the same at every load, so the cutoff has to cover it where the shape is lowest.
fn rounding_floor(passes: [Pass], shape: Shape, rounding_misfit: F64) -> F64 {
  least_difference = rounding.least_difference(passes) else 0.0
  quietest = Span.of(passes, pass => shape.at(pass.load)).low
  max(exact_floor_share * least_difference, rounding_misfit / quietest)
}

// An estimate starts from the guess with the least reach, and keeps its cutoff at or above `floor`.
type Start { guess: Guess, floor: F64 }

fn Start.new(guesses: [Guess], noise_floor: F64, passes: [Pass], approach: Approach) -> Start {
  guess = guesses.min_by(each => each.reach) else panic("there are guesses")
  floor = max(noise_floor, rounding_floor(passes, guess.shape, approach.rounding_misfit))
  Start { guess, floor }
}

// Refits and remeasures in turn.
fn estimate(start: Start, passes: [Pass], method: Method) -> Estimate {
  shape = start.guess.shape
  var fit = start.guess.fit
  var cutoff = Cutoff {
    size: max(start.floor, first_width * deviations_per_median * start.guess.reach),
    shape,
    method,
  }

  for _ in 0..rounds {
    fit = cutoff.polish(fit, passes)
    kept = cutoff.trusted(fit, passes)
    if kept.size < majority(passes) { break }
    squares = kept.sum(each => each.weight * shape.misfit(fit, each.pass).powi(2))
    freedom = kept.sum(each => each.weight) * F64(kept.size - term_count) / F64(kept.size)
    cutoff.size =
      max(start.floor, cutoff_size((squares / freedom).sqrt() / weighted_deviation, kept.size))
  }

  misfits = cutoff.cost(fit, passes) * wild_surprise
  Estimate {
    fit,
    cutoff,
    surprise: misfits + passes.sum(pass => (cutoff.size * shape.at(pass.load)).ln()),
  }
}

// Many scales are noisier under heavy loads. One cutoff for all would call those passes wild.
fn better_shape(flat: Start, sloped: Start, sample: [Pass], method: Method) -> Estimate {
  constant = estimate(flat, sample, method)
  proportional = estimate(sloped, sample, method)
  if not proportional.beats(constant) { return constant }

  // A crowd or a ramp is a majority by itself, so `constant` may have lost only by starting from a
  // guess that missed the other passes. It gets another start, from the passes that `proportional`
  // trusts.
  kept = proportional.cutoff.trusted(proportional.fit, sample)
  is_uneven = method == :readings or variety.leans_to_lockstep(sample)
  if is_uneven and not kept.is_empty() {
    fit = bisquare.correct(proportional.fit, kept, :constant)
    retried = estimate(Start { ..flat, guess: Guess(fit, sample, :constant) }, sample, method)
    if not proportional.beats(retried) { return retried }
  }

  proportional
}

// Does this estimate shelter a pass that the `strict` one finds wild, or disown one that it trusts?
fn Estimate.misjudges(self, pass: Pass, strict: Estimate) -> Bool {
  if strict.cutoff.trusts(strict.fit, pass) {
    not @cutoff.trusts(@fit, pass)
  } else {
    @cutoff.distance(strict.fit, pass) < shelter
  }
}

// Keeps the usual floor, unless the scale is so quiet that the floor would misjudge some pass.
fn best_estimate(
  guesses: [Coefficients],
  sample: [Pass],
  typical_load: F64,
  approach: Approach,
) -> Estimate {
  flat = guesses.map(fit => Guess(fit, sample, :constant))
  sloped = guesses.map(fit => Guess(fit, sample, :proportional(typical_load)))
  floor = usual_floor(sample)
  usual = better_shape(
    Start(flat, floor, sample, approach),
    Start(sloped, floor, sample, approach),
    sample,
    approach.method,
  )

  (flat_floor, sloped_floor) =
    (quiet_floor(flat, sample, floor), quiet_floor(sloped, sample, floor))
  if flat_floor == floor and sloped_floor == floor { return usual }

  strict = better_shape(
    Start(flat, flat_floor, sample, approach),
    Start(sloped, sloped_floor, sample, approach),
    sample,
    approach.method,
  )

  if sample.any(pass => usual.misjudges(pass, strict)) { strict } else { usual }
}

// The first and the last of some empty passes are enough to anchor a fit.
fn anchors(empty: [Pass]) -> List<Pass> {
  if empty.size <= 2 { copy empty } else { [empty[0], empty[empty.size - 1]] }
}

// An empty scale may read exactly 0 every time, and many such passes would hide the noise.
fn without_repeats(empty: [Pass]) -> List<Pass> {
  empty.group_by(pass => pass.reading.bits()).values().flat_map(same => anchors(same))
}

fn Estimate.typical_misfit(self, passes: [Pass]) -> F64 {
  median(passes.map(pass => @cutoff.shape.misfit(@fit, pass)))
}

pub fn find_cutoff(guesses: [Coefficients], passes: [Pass], approach: Approach) -> Cutoff {
  require passes.size > term_count

  // With so few loaded passes, there's no telling whether the noise grows with the load.
  loaded = passes.filter(pass => pass.load > 0.0)
  if loaded.size <= term_count {
    flat = guesses.map(fit => Guess(fit, passes, :constant))
    start = Start(flat, quiet_floor(flat, passes, usual_floor(passes)), passes, approach)
    return estimate(start, passes, approach.method).cutoff
  }

  typical_load = median(loaded.map(pass => F64(pass.load)))
  empty = without_repeats(passes.filter(pass => pass.load == 0.0))
  found = best_estimate(guesses, empty + loaded, typical_load, approach)

  // Empty passes that drift or flicker hide the noise too, if they're far quieter than the rest.
  if empty.size > 2 and found.typical_misfit(empty) < quiet_share * found.typical_misfit(loaded) {
    return best_estimate(guesses, anchors(empty) + loaded, typical_load, approach).cutoff
  }

  found.cutoff
}
