// Telling wild readings from a scale's own noise and from its display's rounding.
import random
import /src/fitting { doubts, fitted, lopsided, square }
import /src/made_up { at, grid, recommended, true_reading, with_noise, worst_error }
import /src/passes { Pass }
import /src/sheet { Finite }
import /src/shortlist { Doubt }

test "noise that grows with the load isn't taken for wild readings" {
  var rng = random.new(each(0..10))
  temperatures = [0.0, 15.0, 30.0]
  var passes = at(grid([2000.0], temperatures, 20) + grid([12_000.0], temperatures, 10))
  for edit pass in passes {
    pass.reading = Finite(true_reading(pass.load * (1.0 + 0.02 * rng.normal()), pass.temperature))
  }

  passes[0].reading = Finite(true_reading(2600.0, 0.0))  // This would be ordinary for a heavy load.
  found = fitted(passes)
  expect doubts(found.set_aside) == [(2, :wild)]
  expect worst_error(found.coefficients, passes) < 240.0
}

test "a majority of empty passes that read exactly 0 doesn't hide the noise" {
  var rng = random.new(each(0..5))
  temperatures = [0.0, 15.0, 30.0]
  var passes = at(grid([0.0], temperatures, 15) + grid([5000.0, 10_000.0], temperatures, 3))
  for edit pass in passes {
    pass.reading = Finite(2.0 * pass.load * (1.0 + 0.01 * rng.normal()))
  }

  passes[50].reading = 0.0
  found = fitted(passes)
  expect doubts(found.set_aside) == [(52, :wild)]
  expect found.coefficients.load(20_000.0, 15.0).is_near(10_000.0, 100.0)
}

test "empty passes, however many and however quiet, don't make the loaded ones wild" {
  set_time_limit(120s)
  exact = lopsided([0.0], each(5, 10, 30), [5000.0, 8000.0, 11_000.0])
  var rng = random.new(exact.size), good_set_aside = 0
  for flicker in [0.0, 0.5, 2.0] {
    for share in [0.005, 0.01, 0.02] {
      var passes = exact.flat_map(pass => {
        warmed = at([(pass.load, pass.temperature + 0.3 * rng.normal())])[0]
        with_noise([Pass { ..warmed, line: pass.line }], flicker + share * pass.load, edit rng)
      })

      passes[passes.size - 1].reading = 0.0
      found = fitted(passes)
      expect doubts(found.set_aside).has((passes.size + 1, :wild))
      expect worst_error(found.coefficients, exact) < 3.0 * share * 11_000.0
      good_set_aside += found.set_aside.size - 1
    }
  }

  // Even with no empty passes, noise makes a good pass wild in about one such file in 50.
  expect good_set_aside <= 1
}

test "a quiet scale's passes aren't wild for a slight curve that a third of them show" {
  var rng = random.new(each(0..5))
  var passes = with_noise(at(recommended), 1.0, edit rng)
  for edit pass in passes[6..12] { pass.reading = Finite(pass.reading + 40.0) }
  expect fitted(passes).set_aside.is_empty()
}

test "a few readings that are off by many times the noise are wild, however quiet the scale is" {
  set_time_limit(120s)
  var rng = random.new(each(0..20))
  noise = each(0.05, 0.5, 2.0, 10.0)
  loads = [[2000.0, 20_000.0, 40_000.0], [3000.0, 5000.0, 8000.0, 11_000.0]][rng.below(2)]
  exact = at(grid(loads, [0.0, 15.0, 30.0], 2))
  var passes = with_noise(exact, noise, edit rng)
  rng.shuffle(edit passes)
  wild_count = 1 + rng.below(3)
  for edit pass in passes[..wild_count] {
    error = ((40.0 + 100.0 * rng.float()) * noise).copysign(rng.normal())
    pass.reading = Finite(true_reading(pass.load + error, pass.temperature))
  }

  found = fitted(passes)
  expect doubts(found.set_aside)
    == passes[..wild_count].map(pass => pass.line).sorted().map(line => (line, Doubt.wild))
  expect worst_error(found.coefficients, exact) < 4.0 * noise
}

test "a display that rounds doesn't make readings wild" {
  var passes = square(5)
  for index in [0, 6, 7, 12, 19] { passes[index].reading = Finite(passes[index].reading + 40.0) }
  expect fitted(passes).set_aside.is_empty()
}

test "rounding makes no pass wild and hides no wild one, whichever load is the commonest" {
  set_time_limit(120s)
  exact = each(
    lopsided([3000.0], 5, [11_000.0]),
    lopsided([11_000.0], 5, [3000.0]),
    lopsided([7000.0], 15, [3000.0, 11_000.0]),
    lopsided([0.0], 2, [5000.0, 10_000.0]),
  )
  var rng = random.new(exact.size)
  for step in [10.0, 40.0, 100.0] {
    for wild in [none, some(9.9e37), some(-1000.0)] {
      // The noise is about a fifth of a step, so most readings repeat.
      var passes = with_noise(exact, step / 10.0, edit rng)
        .map(pass => Pass { ..pass, reading: Finite(step * (pass.reading / step).round()) })
      if wild is some(reading) { passes[0].reading = Finite(reading) }
      found = fitted(passes)
      expect doubts(found.set_aside) == if wild is none { [] } else { [(2, :wild)] }
      expect worst_error(found.coefficients, exact) < step
    }
  }
}

// A scale that rounds to `step`, and may be too steady to show any noise or drift.
fn rounding_scale(step: F64, edit rng: random.Rng) -> List<Pass> {
  loads = [[3000.0, 7000.0, 11_000.0], [10_000.0, 11_000.0, 12_000.0], [3010.0, 8470.0, 11_130.0]]
  places = grid(loads[rng.below(3)], [0.0, 7.0, 15.5, 22.0, 30.0], 1 + rng.below(2))
  (drift, noise) = ([0.0, 0.1, 1.0, 3.5][rng.below(4)], [0.0, 0.1, 0.2][rng.below(3)] * step)
  at(places).map(pass => {
    weighed = pass.load + drift * pass.temperature + noise * rng.normal()
    Pass { ..pass, reading: Finite(step * (weighed / step).round()) }
  })
}

test "mere rounding makes no pass wild, whether or not any readings repeat" {
  set_time_limit(120s)
  var rng = random.new(each(0..80))
  passes = rounding_scale([1.0, 10.0, 50.0, 200.0][rng.below(4)], edit rng)
  unit = [1.0, 0.001, 2.20462][rng.below(3)]
  found = fitted(passes.map(pass => Pass { ..pass, reading: Finite(unit * pass.reading) }))
  expect found.set_aside.is_empty()
}

test "one reading that's rounded isn't wild for all the others being exact" {
  step = each(0.1, 1.0, 20.0, 200.0)
  var passes = at(grid([3000.0, 7000.0, 11_000.0], [0.0, 3.0, 10.0, 20.0, 30.0]))
  passes[each(0, 7, 14)].temperature = 15.5
  for edit pass in passes {
    pass.reading = Finite(pass.load + step * pass.temperature.round())
  }

  expect fitted(passes).set_aside.is_empty()
}

test "adding a constant to every reading changes neither the wild passes nor the fitted loads" {
  set_time_limit(120s)
  var rng = random.new(each(0..80))
  step = [1.0, 10.0, 50.0, 200.0][rng.below(4)]
  var passes = rounding_scale(step, edit rng)
  for _ in 0..rng.below(3) {
    edit pass = passes[rng.below(passes.size)]
    pass.reading = Finite([0.0, pass.reading + 2.0 * step, pass.reading + 400.0][rng.below(3)])
  }

  offset = [1e6, 8_388_600.0, -7000.0, 12_345.678, 1e10][rng.below(5)]
  moved = passes.map(pass => Pass { ..pass, reading: Finite(pass.reading + offset) })
  (before, after) = (fitted(passes), fitted(moved))
  expect doubts(after.set_aside) == doubts(before.set_aside)
  for index, pass in passes {
    expect after.coefficients.error(moved[index]).is_near(before.coefficients.error(pass), 0.01)
  }
}
