// Passes that lack variety or are too few, and readings that don't follow the loads.
import random
import /src/fitting { Refusal, fitted, four_by_three, refused, square }
import /src/made_up { at, grid, recommended, with_noise }
import /src/passes { Pass }
import /src/sheet { Finite }

test "one load is refused, though noise and drift make its readings differ" {
  var rng = random.new(1)
  passes = with_noise(at(grid([5000.0], [0.0, 10.0, 20.0, 30.0], 5)), 50.0, edit rng)
  expect refused(passes) is Refusal { reason: :lacks_variety([:one_load(_)]), without: [] }
}

test "lockstep is refused, with or without noise" {
  var rng = random.new(each(0..5))
  places = List.filled_by(20, step => (2000.0 + 500.0 * F64(step), 2.0 * F64(step)))
  passes = with_noise(at(places), each(0.0, 50.0), edit rng)
  expect refused(passes) is Refusal { reason: :lacks_variety([:lockstep(_)]), without: [] }
}

// Along each of these, some mix of load, temperature and their product never changes. So two
// different calibrations give the same readings, and no method could tell which is right.
type Curve = line | cross | hyperbola

fn along(curve: Curve, edit rng: random.Rng) -> List<(F64, F64)> {
  (is_falling, hub_x, hub_t, bend) = (rng.below(2) == 0, rng.float(), rng.float(), rng.float())
  (repeats, count) = (1 + rng.below(4), 8 + rng.below(8))
  List
    .filled_by(count, index => {
      step = rng.float()
      (x, t) = match curve {
        :line => (step, step)
        :cross => if index % 2 == 0 { (step, hub_t) } else { (hub_x, step) }
        :hyperbola => (step, step * (1.01 + bend) / (step + 0.01 + bend))
      }

      (2000.0 + 10_000.0 * x, if is_falling { 35.0 - 40.0 * t } else { 40.0 * t - 5.0 })
    })
    .flat_map(place => List.filled(max(repeats, 12.ceil_div(count)), place))
}

test "passes that no method could fit are refused, whatever the noise and the thermometer's jitter" {
  set_time_limit(120s)
  var rng = random.new(each(0..10))
  exact = at(along(each(Curve.all), edit rng))
  var passes = with_noise(exact, each(0.0, 100.0), edit rng)
  for edit pass in passes {
    pass.temperature = Finite(pass.temperature + 0.2 * rng.normal())
  }

  // Losing an isolated pass may leave a plainer gap, such as too few.
  refusal = refused(passes)
  expect refusal.reason is :lacks_variety(gaps)
    and (gaps is [:lockstep(_) | :open_corners(_)] or not refusal.without.is_empty())
}

// Over all the passes, as a spreadsheet would show it.
fn plain_correlation(passes: [Pass]) -> F64 {
  count = F64(passes.size)
  (xs, ts) = (passes.sum(pass => F64(pass.load)), passes.sum(pass => F64(pass.temperature)))
  (count * passes.sum(pass => pass.load * pass.temperature) - xs * ts)
    / (count * passes.sum(pass => pass.load * pass.load) - xs * xs).sqrt()
    / (count * passes.sum(pass => pass.temperature * pass.temperature) - ts * ts).sqrt()
}

test "a thermometer's jitter never gets lockstep fitted, however many passes there are" {
  set_time_limit(120s)
  (count, load_count) = each((20, 20), (40, 40), (90, 3), (200, 5), (200, 200))
  var rng = random.new(count + load_count), tried = 0
  for _ in 0..12 {
    (coldest, width, is_falling) = (15.0 * rng.float(), 6.0 + 24.0 * rng.float(), rng.below(2) == 0)
    jitter = (0.03 + 0.03 * rng.float()) * width
    places = List.filled_by(count, index => {
      step = F64(index % load_count) / F64(load_count - 1)
      (2000.0 + 10_000.0 * step, coldest + width * if is_falling { 1.0 - step } else { step })
    })

    var passes = with_noise(at(places), 30.0, edit rng)
    for edit pass in passes {
      pass.temperature = Finite(pass.temperature + jitter * rng.normal())
    }

    if plain_correlation(passes).abs() <= 0.98 { continue }
    tried += 1
    expect refused(passes).reason is :lacks_variety([:lockstep(_)])
  }

  expect tried >= 8
}

test "variety that comes only from wild readings doesn't count" {
  var passes = copy square(5)[..17]
  passes[15].reading = 0.0
  passes[16].reading = 900_000.0
  expect refused(passes) is Refusal { reason: :lacks_variety([:open_corners(_)]), without }
    and without.map(each => each.pass.line) == [17, 18]
}

test "of twelve passes, eight have to keep their weight" {
  var passes = at(grid([2000.0, 5000.0, 8000.0, 12_000.0], [0.0, 15.0, 30.0]))
  for index in [1, 4, 7, 10] { passes[index].reading = Finite(1e6 * F64(index * index)) }
  expect fitted(passes).trusted.size == 8

  passes[3].reading = -1e6
  expect refused(passes) is Refusal { reason: :lacks_variety([:too_few(count, 8)]), without }
    and count < 8
    and count + without.size == 12
}

// Each reading is the load, off by this much in one direction or the other.
fn off_by(error: F64) -> List<Pass> {
  square(10).map(pass => {
    Pass { ..pass, reading: Finite(pass.load + if pass.line % 2 == 0 { error } else { -error }) }
  })
}

// These leave about 18% and 22% of the loads' variance unexplained.
test "the readings have to explain 80% of the loads" {
  expect fitted(off_by(2230.0)).set_aside.is_empty()
  expect refused(off_by(2530.0)) == Refusal { reason: :readings_ignore_load }
}

// Passes over a scale whose gain at 30 °C is `ratio` times that at 0 °C.
fn with_gain_ratio(ratio: F64) -> List<Pass> {
  square(3).map(pass => {
    Pass { ..pass, reading: Finite(pass.load / if pass.temperature > 0.0 { ratio } else { 1.0 }) }
  })
}

test "the gain may change threefold, but no more, and it may not change sign" {
  for ratio in [2.9, 1.0 / 2.9] { expect fitted(with_gain_ratio(ratio)).set_aside.is_empty() }

  // A smaller change may fit if one corner is wild, so the refusal can be a dispute over which.
  for ratio in [3.1, 1.0 / 3.1, -1.0] {
    expect refused(with_gain_ratio(ratio)).reason is :disputed(_) | :readings_ignore_load
  }
}

test "readings that are only noise are refused" {
  var rng = random.new(each(0..10))
  passes =
    four_by_three().map(pass => Pass { ..pass, reading: Finite(9000.0 + 500.0 * rng.normal()) })
  expect refused(passes) == Refusal { reason: :readings_ignore_load }
}

test "a scale may drift by four times the range of its loads, and readings may fall with load" {
  (sign, drift) = (each(1.0, -1.0), each(1.0, -1.0) * 4.0 * 8000.0 / 30.0)
  passes = at(recommended)
    .map(pass => Pass { ..pass, reading: Finite(sign * (pass.load + drift * pass.temperature)) })
  found = fitted(passes)
  expect passes.all(pass => found.coefficients.error(pass).abs() < 1e-6)
}
