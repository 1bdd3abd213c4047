// Helpers for the tests in tests/fitting/, and the tests that hold for passes of any kind.
import random
import ./made_up { at, grid, recommended, true_reading, with_noise, worst_error }
import ./passes { Load }
import ./sheet { Finite }

pub fn square(repeats: Size) -> List<Pass> { at(grid([2000.0, 12_000.0], [0.0, 30.0], repeats)) }

pub fn four_by_three() -> List<Pass> {
  at(grid([2000.0, 5000.0, 8000.0, 12_000.0], [0.0, 15.0, 30.0], 2))
}

// The heavy, warm corner has just the passes on lines 14 and 15, and they disagree.
pub fn disputed_square() -> List<Pass> {
  var passes = copy square(4)[..14]
  passes[13].reading = 18_000.0
  passes
}

// Most passes carry one of the `common` loads, and each rare load is run twice at each temperature.
pub fn lopsided(common: [F64], repeats: Size, rare: [F64]) -> List<Pass> {
  temperatures = [0.0, 15.0, 30.0]
  at(grid(common, temperatures, repeats) + grid(rare, temperatures, 2))
}

pub fn fitted(passes: [Pass]) -> Fit {
  :fitted(found) = fit(passes) else panic("there should be a fit")
  found
}

pub fn refused(passes: [Pass]) -> Refusal {
  :refused(refusal) = fit(passes) else panic("there should be a refusal")
  refusal
}

pub fn doubts(set_aside: [SetAside]) -> List<(Int, Doubt)> {
  set_aside.map(each => (each.pass.line, each.doubt))
}

test "the order of the passes doesn't matter" {
  var rng = random.new(each(0..3))
  var passes = with_noise(four_by_three(), 50.0, edit rng)
  passes[3].reading = 0.0
  before = fitted(passes)
  rng.shuffle(edit passes)
  expect fitted(passes) == before
}

test "noise that grows with the load isn't taken for wild readings" {
  var rng = random.new(each(0..10))
  temperatures = [0.0, 15.0, 30.0]
  var passes = at(grid([2000.0], temperatures, 20) + grid([12_000.0], temperatures, 10))
  for edit pass in passes {
    pass.reading = Finite(true_reading(pass.load * (1.0 + 0.02 * rng.normal()), pass.temperature))
  }

  passes[0].reading = Finite(true_reading(2600.0, 0.0))  // This would be ordinary for a heavy load.
  found = fitted(passes)
  expect doubts(found.set_aside) == [(2, :wild)]
  expect worst_error(found.coefficients, passes) < 240.0
}

test "a display that rounds doesn't make readings wild" {
  var passes = square(5)
  for index in [0, 6, 7, 12, 19] { passes[index].reading = Finite(passes[index].reading + 40.0) }
  expect fitted(passes).set_aside.is_empty()
}

test "a majority of empty passes that read exactly 0 doesn't hide the noise" {
  var rng = random.new(each(0..5))
  temperatures = [0.0, 15.0, 30.0]
  var passes = at(grid([0.0], temperatures, 15) + grid([5000.0, 10_000.0], temperatures, 3))
  for edit pass in passes {
    pass.reading = Finite(2.0 * pass.load * (1.0 + 0.01 * rng.normal()))
  }

  passes[50].reading = 0.0
  found = fitted(passes)
  expect doubts(found.set_aside) == [(52, :wild)]
  expect found.coefficients.load(20_000.0, 15.0).is_near(10_000.0, 100.0)
}

test "a rare load is weighed as well as a common one" {
  set_time_limit(120s)
  exact = each(
    lopsided([1000.0], 6, [11_000.0]),
    lopsided([1000.0], 10, [11_000.0]),
    lopsided([0.0], 8, [11_000.0]),
    lopsided([11_000.0], 10, [1000.0]),
    lopsided([900.0, 1100.0, 1400.0], 5, [11_000.0]),
    lopsided([7000.0], 40, [11_000.0]),
    lopsided([7000.0], 20, [3000.0, 11_000.0]),
  )
  var rng = random.new(exact.size)
  for noise in [20.0, 100.0, 200.0] {
    for _ in 0..4 {
      found = fitted(with_noise(exact, noise, edit rng))
      expect worst_error(found.coefficients, exact) < 3.0 * noise
    }
  }
}

test "rounding makes no pass wild and hides no wild one, whichever load is the commonest" {
  set_time_limit(120s)
  exact = each(
    lopsided([3000.0], 5, [11_000.0]),
    lopsided([11_000.0], 5, [3000.0]),
    lopsided([7000.0], 15, [3000.0, 11_000.0]),
    lopsided([0.0], 2, [5000.0, 10_000.0]),
  )
  var rng = random.new(exact.size)
  for step in [10.0, 40.0, 100.0] {
    for wild in [none, some(9.9e37), some(-1000.0)] {
      // The noise is about a fifth of a step, so most readings repeat.
      var passes = with_noise(exact, step / 10.0, edit rng)
        .map(pass => Pass { ..pass, reading: Finite(step * (pass.reading / step).round()) })
      if wild is some(reading) { passes[0].reading = Finite(reading) }
      found = fitted(passes)
      expect doubts(found.set_aside) == if wild is none { [] } else { [(2, :wild)] }
      expect worst_error(found.coefficients, exact) < step
    }
  }
}

test "empty passes, however many and however quiet, don't make the loaded ones wild" {
  set_time_limit(120s)
  exact = lopsided([0.0], each(5, 10, 30), [5000.0, 8000.0, 11_000.0])
  var rng = random.new(exact.size), good_set_aside = 0
  for flicker in [0.0, 0.5, 2.0] {
    for share in [0.005, 0.01, 0.02] {
      var passes = exact.flat_map(pass => {
        warmed = at([(pass.load, pass.temperature + 0.3 * rng.normal())])[0]
        with_noise([Pass { ..warmed, line: pass.line }], flicker + share * pass.load, edit rng)
      })

      passes[passes.size - 1].reading = 0.0
      found = fitted(passes)
      expect doubts(found.set_aside).has((passes.size + 1, :wild))
      expect worst_error(found.coefficients, exact) < 3.0 * share * 11_000.0
      good_set_aside += found.set_aside.size - 1
    }
  }

  // Even with no empty passes, noise makes a good pass wild in about one such file in 50.
  expect good_set_aside <= 1
}

// A scale that rounds to `step`, and may be too steady to show any noise or drift.
fn rounding_scale(step: F64, edit rng: random.Rng) -> List<Pass> {
  loads = [[3000.0, 7000.0, 11_000.0], [10_000.0, 11_000.0, 12_000.0], [3010.0, 8470.0, 11_130.0]]
  places = grid(loads[rng.below(3)], [0.0, 7.0, 15.5, 22.0, 30.0], 1 + rng.below(2))
  (drift, noise) = ([0.0, 0.1, 1.0, 3.5][rng.below(4)], [0.0, 0.1, 0.2][rng.below(3)] * step)
  at(places).map(pass => {
    weighed = pass.load + drift * pass.temperature + noise * rng.normal()
    Pass { ..pass, reading: Finite(step * (weighed / step).round()) }
  })
}

test "mere rounding makes no pass wild, whether or not any readings repeat" {
  set_time_limit(120s)
  var rng = random.new(each(0..80))
  passes = rounding_scale([1.0, 10.0, 50.0, 200.0][rng.below(4)], edit rng)
  unit = [1.0, 0.001, 2.20462][rng.below(3)]
  found = fitted(passes.map(pass => Pass { ..pass, reading: Finite(unit * pass.reading) }))
  expect found.set_aside.is_empty()
}

test "one reading that's rounded isn't wild for all the others being exact" {
  step = each(0.1, 1.0, 20.0, 200.0)
  var passes = at(grid([3000.0, 7000.0, 11_000.0], [0.0, 3.0, 10.0, 20.0, 30.0]))
  passes[each(0, 7, 14)].temperature = 15.5
  for edit pass in passes {
    pass.reading = Finite(pass.load + step * pass.temperature.round())
  }

  expect fitted(passes).set_aside.is_empty()
}

test "a quiet scale's passes aren't wild for a slight curve that a third of them show" {
  var rng = random.new(each(0..5))
  var passes = with_noise(at(recommended), 1.0, edit rng)
  for edit pass in passes[6..12] { pass.reading = Finite(pass.reading + 40.0) }
  expect fitted(passes).set_aside.is_empty()
}

test "a few readings that are off by many times the noise are wild, however quiet the scale is" {
  set_time_limit(120s)
  var rng = random.new(each(0..20))
  noise = each(0.05, 0.5, 2.0, 10.0)
  loads = [[2000.0, 20_000.0, 40_000.0], [3000.0, 5000.0, 8000.0, 11_000.0]][rng.below(2)]
  exact = at(grid(loads, [0.0, 15.0, 30.0], 2))
  var passes = with_noise(exact, noise, edit rng)
  rng.shuffle(edit passes)
  wild_count = 1 + rng.below(3)
  for edit pass in passes[..wild_count] {
    error = ((40.0 + 100.0 * rng.float()) * noise).copysign(rng.normal())
    pass.reading = Finite(true_reading(pass.load + error, pass.temperature))
  }

  found = fitted(passes)
  expect doubts(found.set_aside)
    == passes[..wild_count].map(pass => pass.line).sorted().map(line => (line, Doubt.wild))
  expect worst_error(found.coefficients, exact) < 4.0 * noise
}

test "adding a constant to every reading changes neither the wild passes nor the fitted loads" {
  set_time_limit(120s)
  var rng = random.new(each(0..80))
  step = [1.0, 10.0, 50.0, 200.0][rng.below(4)]
  var passes = rounding_scale(step, edit rng)
  for _ in 0..rng.below(3) {
    edit pass = passes[rng.below(passes.size)]
    pass.reading = Finite([0.0, pass.reading + 2.0 * step, pass.reading + 400.0][rng.below(3)])
  }

  offset = [1e6, 8_388_600.0, -7000.0, 12_345.678, 1e10][rng.below(5)]
  moved = passes.map(pass => Pass { ..pass, reading: Finite(pass.reading + offset) })
  (before, after) = (fitted(passes), fitted(moved))
  expect doubts(after.set_aside) == doubts(before.set_aside)
  for index, pass in passes {
    expect after.coefficients.error(moved[index]).is_near(before.coefficients.error(pass), 0.01)
  }
}

test "a plan that's nearly in lockstep is still fitted" {
  var rng = random.new(each(0..5))
  places = grid([2000.0], [0.0], 300)
    + grid([12_000.0], [30.0], 300)
    + grid([2000.0], [30.0], 2)
    + grid([12_000.0], [0.0], 2)
  passes = with_noise(at(places), 20.0, edit rng)
  expect worst_error(fitted(passes).coefficients, passes) < 80.0
}

fn jittered(places: [(F64, F64)], jitter: F64, edit rng: random.Rng) -> List<(F64, F64)> {
  places.map(((load, temperature)) => (load, temperature + jitter * (2.0 * rng.float() - 1.0)))
}

// Loads of 3,000 to 11,000 in step with temperatures of 0 to 30 °C.
fn ramp(count: Size) -> List<(F64, F64)> {
  List.filled_by(count, index => {
    share = F64(index) / F64(count - 1)
    (3000.0 + 8000.0 * share, 30.0 * share)
  })
}

// One exact pass at each corner of the range. No pass need have been run there.
fn corners_of(passes: [Pass]) -> List<Pass> {
  loads = Span.of(passes, pass => pass.load)
  temperatures = Span.of(passes, pass => pass.temperature)
  at(grid([loads.low, loads.high], [temperatures.low, temperatures.high]))
}

test "plans near lockstep are fitted to within their random noise at every corner" {
  set_time_limit(120s)
  var rng = random.new(each(0..3))
  crowds = grid([3000.0], [0.0], 500) + grid([11_000.0], [30.0], 500)
  two_days = grid([8000.0], [5.0], 150) + grid([11_000.0], [25.0], 150)
  out_of_step = grid([11_000.0], [0.0], 2) + grid([3000.0], [30.0], 2)
  (places, noise) = each(
    (jittered(recommended + crowds, 2.0, edit rng), 150.0),
    (jittered(recommended + crowds, 0.5, edit rng), 150.0),
    (jittered(two_days, 4.0, edit rng), 400.0),
    (ramp(300) + out_of_step, 300.0),
    (ramp(1000) + out_of_step, 100.0),
  )
  passes = with_noise(at(places), noise, edit rng)
  found = fitted(passes)
  expect found.set_aside.is_empty()
  expect worst_error(found.coefficients, corners_of(passes)) < 3.0 * noise
}

type Unevenness = two_days | opposite_crowds | long_ramp | crowds_anywhere

// Each place is given as shares of the ranges of load and temperature.
fn uneven_shares(kind: Unevenness, edit rng: random.Rng) -> List<(F64, F64)> {
  count = [10, 40, 150][rng.below(3)]
  even = grid([0.0, 0.5, 1.0], [0.0, 0.5, 1.0])
  match kind {
    :two_days => {
      day = grid([0.0], [0.0, 0.08, 0.16, 0.24, 0.32], count / 5)
      day + day.map(((_, warm)) => (1.0, 1.0 - warm))
    }
    :opposite_crowds =>
      even + jittered(grid([0.0], [0.0], count) + grid([1.0], [1.0], count), 0.07, edit rng)
    :long_ramp => even + List.filled_by(count, at => (F64(at) / F64(count), F64(at) / F64(count)))
    :crowds_anywhere => {
      crowds = List.filled_by(3, _ => grid([rng.float()], [rng.float()], 1 + rng.below(40)))
      even + jittered(crowds.flat_map(crowd => crowd), 0.07, edit rng)
    }
  }
}

// Each place is run twice, once `noise` low and once as much high. That noise cancels exactly, so
// any error in the calibration is bias.
fn expect_no_bias(places: [(F64, F64)], noise: F64) {
  passes = at(places.flat_map(place => List.filled(2, place))).map(pass => {
    error = if pass.line % 2 == 0 { -noise } else { noise }
    Pass { ..pass, reading: Finite(true_reading(pass.load + error, pass.temperature)) }
  })

  found = fitted(passes)
  expect found.set_aside.is_empty()
  expect worst_error(found.coefficients, corners_of(passes)) < 0.5 * noise
}

test "a ramp over a wide range of loads isn't fitted through just its high readings" {
  count = each(22, 34, 54, 94)
  places = List.filled_by(count, step => {
    share = F64(step) / F64(count - 1)
    ((2000.0 + 38_000.0 * share).round(), (30.0 * share).round_to(1))
  })

  expect_no_bias(places + grid([2000.0, 40_000.0], [0.0, 30.0]), each(50.0, 150.0))
}

test "however unevenly good passes are spread, their noise doesn't bias the calibration" {
  set_time_limit(120s)
  var rng = random.new(each(0..20))
  kind = each(Unevenness.all)
  (lightest, is_falling) = ([500.0, 3000.0, 5000.0, 8000.0][rng.below(4)], rng.below(2) == 0)
  range = 11_000.0 - lightest
  noise = [0.001, 0.01, 0.03, 0.06][rng.below(4)] * range
  places = uneven_shares(kind, edit rng).map(((heavy, warm)) => {
    (lightest + range * heavy, 30.0 * if is_falling { 1.0 - warm } else { warm })
  })

  expect_no_bias(places, noise)
}

// Few values are used, so that passes often share one, and the extremes can overflow a product.
table Value | number: F64 {
  zero      | 0.0
  tiny      | 1e-300
  small     | 10.0
  middling  | 30.0
  large     | 9000.0
  huge      | 1.7e308
}

test "whatever the numbers are, a fit accounts for each pass once and has finite errors" (
  rows: [(Value, Value, Value, Bool); 14],
  has_good_passes: Bool,
) {
  set_time_limit(120s)
  var passes = if has_good_passes { four_by_three() } else { List<Pass>() }
  for (load, reading, temperature, is_negative) in rows {
    sign = if is_negative { -1.0 } else { 1.0 }
    passes.push(Pass {
      line: passes.size + 2,
      load: Load(load.number),
      reading: Finite(sign * reading.number),
      temperature: Finite(sign * temperature.number),
      speed: 40.0,
      acceleration: 0.0,
    })
  }

  if fit(passes) is :fitted(found) {
    accounted = found.trusted_passes() + found.set_aside.map(each => each.pass)
    expect accounted.sorted_by(pass => pass.line) == passes
    expect found.trusted.all(each => found.coefficients.error(each.pass).is_finite())
  }
}
