// Helpers for the tests in tests/fitting/, and the tests that hold for passes of any kind.
import random
import ./made_up { at, grid, with_noise }
import ./passes { Load }
import ./sheet { Finite }

pub fn square(repeats: Size) -> List<Pass> { at(grid([2000.0, 12_000.0], [0.0, 30.0], repeats)) }

pub fn four_by_three() -> List<Pass> {
  at(grid([2000.0, 5000.0, 8000.0, 12_000.0], [0.0, 15.0, 30.0], 2))
}

// The heavy, warm corner has just the passes on lines 14 and 15, and they disagree.
pub fn disputed_square() -> List<Pass> {
  var passes = copy square(4)[..14]
  passes[13].reading = 18_000.0
  passes
}

// Most passes carry one of the `common` loads, and each rare load is run twice at each temperature.
pub fn lopsided(common: [F64], repeats: Size, rare: [F64]) -> List<Pass> {
  temperatures = [0.0, 15.0, 30.0]
  at(grid(common, temperatures, repeats) + grid(rare, temperatures, 2))
}

pub fn fitted(passes: [Pass]) -> Fit {
  :fitted(found) = fit(passes) else panic("there should be a fit")
  found
}

pub fn refused(passes: [Pass]) -> Refusal {
  :refused(refusal) = fit(passes) else panic("there should be a refusal")
  refusal
}

pub fn doubts(set_aside: [SetAside]) -> List<(Int, Doubt)> {
  set_aside.map(each => (each.pass.line, each.doubt))
}

test "the order of the passes doesn't matter" {
  var rng = random.new(each(0..3))
  var passes = with_noise(four_by_three(), 50.0, edit rng)
  passes[3].reading = 0.0
  before = fitted(passes)
  rng.shuffle(edit passes)
  expect fitted(passes) == before
}

// Few values are used, so that passes often share one, and the extremes can overflow a product.
table Value | number: F64 {
  zero      | 0.0
  tiny      | 1e-300
  small     | 10.0
  middling  | 30.0
  large     | 9000.0
  huge      | 1.7e308
}

test "whatever the numbers are, a fit accounts for each pass once and has finite errors" (
  rows: [(Value, Value, Value, Bool); 14],
  has_good_passes: Bool,
) {
  set_time_limit(120s)
  var passes = if has_good_passes { four_by_three() } else { List<Pass>() }
  for (load, reading, temperature, is_negative) in rows {
    sign = if is_negative { -1.0 } else { 1.0 }
    passes.push(Pass {
      line: passes.size + 2,
      load: Load(load.number),
      reading: Finite(sign * reading.number),
      temperature: Finite(sign * temperature.number),
      speed: 40.0,
      acceleration: 0.0,
    })
  }

  if fit(passes) is :fitted(found) {
    accounted = found.trusted_passes() + found.set_aside.map(each => each.pass)
    expect accounted.sorted_by(pass => pass.line) == passes
    expect found.trusted.all(each => found.coefficients.error(each.pass).is_finite())
  }
}
