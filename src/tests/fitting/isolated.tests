// Passes that nothing can check: lone ones, remote ones and far groups.
import random
import /src/fitting {
  Fit, Refusal, disputed_square, doubts, fit, fitted, four_by_three, refused, square,
}
import /src/made_up { Plan, at, grid, places_in, true_reading, with_noise }
import /src/passes { Pass }
import /src/sheet { Finite }
import /src/shortlist { Doubt, SetAside }
import /src/span { Span }
import /src/variety { Corner }

test "a fit never rests on one pass that nothing checks" {
  expect refused(square(5)[..16]) is Refusal { reason: :lacks_variety([:open_corners(_)]), without }
    and doubts(without) == [(17, :isolated)]
}

// Expects these passes, which come last, to be set aside and to leave no trace in the fit.
fn expect_no_say(passes: [Pass], expected: [(Int, Doubt)]) {
  found = fitted(passes)
  expect doubts(found.set_aside) == expected

  // The refit may add up the others in another order, which rounds differently.
  (saved, alone) =
    (found.calibration(), fitted(passes[..passes.size - expected.size]).calibration())
  expect saved.readings == alone.readings and saved.temperatures == alone.temperatures
  expect found.trusted_passes().all(pass => {
    saved.coefficients.error(pass).is_near(alone.coefficients.error(pass), 1e-6)
  })
}

fn with_heavy_passes(count: Size) -> List<Pass> {
  var rng = random.new(1)
  places = four_by_three().map(pass => (F64(pass.load), F64(pass.temperature)))
  with_noise(at(places + grid([60_000.0], [15.0], count)), 20.0, edit rng)
}

test "a lone pass at a far load has no say, whether or not its reading agrees" {
  var passes = with_heavy_passes(1)
  passes[24].reading = Finite(passes[24].reading * each(1.0, 1.01, 0.0))
  expect_no_say(passes, [(26, :isolated)])
}

test "nor has a pass whose only check turns out to be wild" {
  var passes = with_heavy_passes(2)
  passes[25].reading = 0.0
  expect_no_say(passes, [(26, :isolated), (27, :wild)])
}

test "up to a quarter of the passes are given up to close the corners, and no more" {
  var rng = random.new(each(0..3))
  places = grid([2000.0, 12_000.0], [0.0, 30.0], 3) + grid([2000.0], [200.0], 5)
  passes = with_noise(at(places), 20.0, edit rng)
  expect_no_say(passes[..16], [(14, :isolated), (15, :isolated), (16, :isolated), (17, :isolated)])
  expect refused(passes).reason
    == :lacks_variety([:open_corners([Corner { load: 12_000.0, temperature: 200.0 }])])
}

// A pass that's logged further outside the range than the range is wide. Its reading suits that
// temperature, or the one that it was really made at, or neither.
fn far_pass(passes: [Pass], line: Int, edit rng: random.Rng) -> Pass {
  range = Span.of(passes, pass => pass.temperature)
  distance = range.width() + [0.1, 10.0, 25.0, 100.0, 1e300][rng.below(5)]
  temperature = if rng.below(2) == 0 { range.low - distance } else { range.high + distance }
  real = passes[rng.below(passes.size)]
  reading = [true_reading(real.load, temperature), real.reading, 0.0][rng.below(3)]
  Pass { ..real, line, temperature: Finite(temperature), reading: Finite(reading) }
}

test "far passes never change a calibration, widen its range or supply its variety" {
  set_time_limit(120s)
  var rng = random.new(each(0..24))
  var near = with_noise(at(places_in(each(Plan.all), edit rng)), 50.0, edit rng)
  for _ in 0..rng.below(3) { near[rng.below(near.size)].reading = 0.0 }
  far = List.filled_by(1 + rng.below(3), index => far_pass(near, 100 + index, edit rng))
  isolated = far.map(pass => SetAside { pass, doubt: :isolated })

  match fit(near) {
    :fitted(found) => {
      expect fit(far + near) == :fitted(Fit { ..found, set_aside: found.set_aside + isolated })
    }
    :refused(refusal) => expect refused(far + near).reason == refusal.reason
  }
}

test "a refusal that far passes have no part in is the same as without them" {
  near = each(
    at(grid([5000.0], [0.0, 30.0], 6)),
    square(3).map(pass => Pass { ..pass, reading: 777.0 }),
    disputed_square(),
  )
  expect refused(near + [Pass { ..near[0], line: 99, temperature: 85.0 }]) == refused(near)
}

test "a far pass that leaves too few is named" {
  passes = at(grid([2000.0, 12_000.0], [0.0, 30.0], 2)[..7] + [(12_000.0, 85.0)])
  expect refused(passes) is Refusal { reason: :lacks_variety([:too_few(7, 12)]), without }
    and doubts(without) == [(9, :isolated)]
}

test "far passes are named along with wild ones, in the order of their lines" {
  var passes = at([(2000.0, -127.0)] + grid([2000.0, 12_000.0], [0.0, 30.0], 5)[..17])
  passes[16].reading = 0.0
  passes[17].reading = 900_000.0
  expect refused(passes).without.map(each => each.pass.line) == [2, 18, 19]
}

test "far passes that would have settled a dispute are named" {
  far = at(grid([12_000.0], [65.0], 2)).map(pass => Pass { ..pass, line: pass.line + 14 })
  expect refused(disputed_square() + far) is Refusal { reason: :disputed(named), without }
    and named.map(pass => pass.line) == [14, 15]
    and doubts(without) == [(16, :isolated), (17, :isolated)]
}
