// Wild readings, and disputes over which they are.
import random
import /src/fitting { Refusal, disputed_square, doubts, fitted, refused, square }
import /src/made_up { Plan, at, grid, places_in, with_noise, worst_error }
import /src/sheet { Finite }

test "one wild reading is outvoted by the two beside it" {
  var passes = square(3)
  passes[each(0..12)].reading = Finite(each(0.0, 65_535.0))
  expect worst_error(fitted(passes).coefficients, passes) < 1e-6
}

test "two passes that disagree, where nothing else checks them, are both named" {
  expect refused(disputed_square()) is Refusal { reason: :disputed(named), without: [] }
    and named.map(pass => pass.line) == [14, 15]
}

test "two dropouts that outvote one good pass don't make the calibration" {
  var passes = square(3)
  passes[0].reading = 0.0
  passes[1].reading = 0.0
  expect refused(passes) is Refusal { reason: :disputed(named), without: [] }
    and named.map(pass => pass.line) == [2, 3, 4]
}

test "two dropouts at different temperatures are no rival to four good passes" {
  var passes = at(grid([2000.0, 12_000.0], [0.0, 15.0, 30.0], 2))
  passes[6].reading = 0.0
  passes[10].reading = 0.0
  expect doubts(fitted(passes).set_aside) == [(8, :wild), (12, :wild)]
}

type Fault = dropout | saturated | doubled | random_jump

fn spoiled(reading: F64, fault: Fault, edit rng: random.Rng) -> F64 {
  match fault {
    :dropout => 0.0
    :saturated => 65_535.0
    :doubled => 2.0 * reading
    :random_jump => reading + (3000.0 + 20_000.0 * rng.float()).copysign(rng.normal())
  }
}

test "with a fifth of the readings wild, the calibration is still within 4 deviations of the truth" {
  set_time_limit(120s)
  var rng = random.new(each(0..8))
  plan = each(Plan.five_by_four, Plan.two_loads, Plan.scattered)
  var passes = with_noise(at(places_in(plan, edit rng)), 50.0, edit rng)
  rng.shuffle(edit passes)
  fault = each(Fault.all)
  wild_count = passes.size / 5
  for edit pass in passes[..wild_count] {
    pass.reading = Finite(spoiled(pass.reading, fault, edit rng))
  }

  found = fitted(passes)
  expect worst_error(found.coefficients, passes) < 200.0
  expect passes[..wild_count].all(pass => not found.trusted_passes().has(pass))
}
