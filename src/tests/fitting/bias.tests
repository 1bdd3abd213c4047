// Uneven plans, whose noise mustn't bias the calibration.
import random
import /src/fitting { fitted, lopsided }
import /src/made_up { at, grid, recommended, true_reading, with_noise, worst_error }
import /src/passes { Pass }
import /src/sheet { Finite }
import /src/span { Span }

test "a rare load is weighed as well as a common one" {
  set_time_limit(120s)
  exact = each(
    lopsided([1000.0], 6, [11_000.0]),
    lopsided([1000.0], 10, [11_000.0]),
    lopsided([0.0], 8, [11_000.0]),
    lopsided([11_000.0], 10, [1000.0]),
    lopsided([900.0, 1100.0, 1400.0], 5, [11_000.0]),
    lopsided([7000.0], 40, [11_000.0]),
    lopsided([7000.0], 20, [3000.0, 11_000.0]),
  )
  var rng = random.new(exact.size)
  for noise in [20.0, 100.0, 200.0] {
    for _ in 0..4 {
      found = fitted(with_noise(exact, noise, edit rng))
      expect worst_error(found.coefficients, exact) < 3.0 * noise
    }
  }
}

test "a plan that's nearly in lockstep is still fitted" {
  var rng = random.new(each(0..5))
  places = grid([2000.0], [0.0], 300)
    + grid([12_000.0], [30.0], 300)
    + grid([2000.0], [30.0], 2)
    + grid([12_000.0], [0.0], 2)
  passes = with_noise(at(places), 20.0, edit rng)
  expect worst_error(fitted(passes).coefficients, passes) < 80.0
}

fn jittered(places: [(F64, F64)], jitter: F64, edit rng: random.Rng) -> List<(F64, F64)> {
  places.map(((load, temperature)) => (load, temperature + jitter * (2.0 * rng.float() - 1.0)))
}

// Loads of 3,000 to 11,000 in step with temperatures of 0 to 30 °C.
fn ramp(count: Size) -> List<(F64, F64)> {
  List.filled_by(count, index => {
    share = F64(index) / F64(count - 1)
    (3000.0 + 8000.0 * share, 30.0 * share)
  })
}

// One exact pass at each corner of the range. No pass need have been run there.
fn corners_of(passes: [Pass]) -> List<Pass> {
  loads = Span.of(passes, pass => pass.load)
  temperatures = Span.of(passes, pass => pass.temperature)
  at(grid([loads.low, loads.high], [temperatures.low, temperatures.high]))
}

test "plans near lockstep are fitted to within their random noise at every corner" {
  set_time_limit(120s)
  var rng = random.new(each(0..3))
  crowds = grid([3000.0], [0.0], 500) + grid([11_000.0], [30.0], 500)
  two_days = grid([8000.0], [5.0], 150) + grid([11_000.0], [25.0], 150)
  out_of_step = grid([11_000.0], [0.0], 2) + grid([3000.0], [30.0], 2)
  (places, noise) = each(
    (jittered(recommended + crowds, 2.0, edit rng), 150.0),
    (jittered(recommended + crowds, 0.5, edit rng), 150.0),
    (jittered(two_days, 4.0, edit rng), 400.0),
    (ramp(300) + out_of_step, 300.0),
    (ramp(1000) + out_of_step, 100.0),
  )
  passes = with_noise(at(places), noise, edit rng)
  found = fitted(passes)
  expect found.set_aside.is_empty()
  expect worst_error(found.coefficients, corners_of(passes)) < 3.0 * noise
}

type Unevenness = two_days | opposite_crowds | long_ramp | crowds_anywhere

// Each place is given as shares of the ranges of load and temperature.
fn uneven_shares(kind: Unevenness, edit rng: random.Rng) -> List<(F64, F64)> {
  count = [10, 40, 150][rng.below(3)]
  even = grid([0.0, 0.5, 1.0], [0.0, 0.5, 1.0])
  match kind {
    :two_days => {
      day = grid([0.0], [0.0, 0.08, 0.16, 0.24, 0.32], count / 5)
      day + day.map(((_, warm)) => (1.0, 1.0 - warm))
    }
    :opposite_crowds =>
      even + jittered(grid([0.0], [0.0], count) + grid([1.0], [1.0], count), 0.07, edit rng)
    :long_ramp => even + List.filled_by(count, at => (F64(at) / F64(count), F64(at) / F64(count)))
    :crowds_anywhere => {
      crowds = List.filled_by(3, _ => grid([rng.float()], [rng.float()], 1 + rng.below(40)))
      even + jittered(crowds.flat_map(crowd => crowd), 0.07, edit rng)
    }
  }
}

// Each place is run twice, once `noise` low and once as much high. That noise cancels exactly, so
// any error in the calibration is bias.
fn expect_no_bias(places: [(F64, F64)], noise: F64) {
  passes = at(places.flat_map(place => List.filled(2, place))).map(pass => {
    error = if pass.line % 2 == 0 { -noise } else { noise }
    Pass { ..pass, reading: Finite(true_reading(pass.load + error, pass.temperature)) }
  })

  found = fitted(passes)
  expect found.set_aside.is_empty()
  expect worst_error(found.coefficients, corners_of(passes)) < 0.5 * noise
}

test "a ramp over a wide range of loads isn't fitted through just its high readings" {
  count = each(22, 34, 54, 94)
  places = List.filled_by(count, step => {
    share = F64(step) / F64(count - 1)
    ((2000.0 + 38_000.0 * share).round(), (30.0 * share).round_to(1))
  })

  expect_no_bias(places + grid([2000.0, 40_000.0], [0.0, 30.0]), each(50.0, 150.0))
}

test "however unevenly good passes are spread, their noise doesn't bias the calibration" {
  set_time_limit(120s)
  var rng = random.new(each(0..20))
  kind = each(Unevenness.all)
  (lightest, is_falling) = ([500.0, 3000.0, 5000.0, 8000.0][rng.below(4)], rng.below(2) == 0)
  range = 11_000.0 - lightest
  noise = [0.001, 0.01, 0.03, 0.06][rng.below(4)] * range
  places = uneven_shares(kind, edit rng).map(((heavy, warm)) => {
    (lightest + range * heavy, 30.0 * if is_falling { 1.0 - warm } else { warm })
  })

  expect_no_bias(places, noise)
}
