// Mistyped loads, and stray temperatures.
import random
import /src/fitting { Fit, Reason, Refusal, fit, fitted, four_by_three, refused }
import /src/made_up { Plan, at, grid, places_in, with_noise, worst_error }
import /src/passes { Load, Pass }
import /src/sheet { Finite }
import /src/variety { Corner }

test "stray temperatures and mistyped loads don't spoil a fit" {
  var rng = random.new(each(0..3))
  clean = with_noise(four_by_three(), 20.0, edit rng)
  var passes = copy clean
  passes[0].temperature = -127.0
  passes[1].temperature = -127.0
  passes[9].temperature = Finite(each(999.0, F64.max_value()))
  passes[20].load = 120_000.0
  found = fitted(passes)
  expect found.set_aside.map(each => each.pass.line) == [2, 3, 11, 22]
  expect worst_error(found.coefficients, clean) < 60.0
}

// A standard deviation in units of load, as a constant part and a share of the load.
table Noise   | constant: F64 | share: F64 {
  low         | 20.0          | 0.0
  high        | 150.0         | 0.0
  one_percent | 0.0           | 0.01
  mixed       | 30.0          | 0.02
}

fn Noise.at(self, load: F64) -> F64 { @constant + @share * load }

// The passes are shuffled, so any may be the first few.
fn noisy_passes(plan: Plan, noise: Noise, edit rng: random.Rng) -> List<Pass> {
  var passes = at(places_in(plan, edit rng))
    .flat_map(pass => with_noise([pass], noise.at(pass.load), edit rng))
  rng.shuffle(edit passes)
  passes
}

// Is the calibration within 4 deviations of the truth at each pass? Below a middling load, it's
// that load's deviation, since the heavy passes' noise reaches the light end too.
fn is_accurate(found: Fit, truth: [Pass], noise: Noise) -> Bool {
  truth.all(
    pass => worst_error(found.coefficients, [pass]) < 4.0 * noise.at(max(pass.load, 7000.0))
  )
}

const good_plans: List<Plan> = [:recommended, :five_by_four, :two_loads, :scattered]

type Typo = extra_digit | missing_digit | zero | pounds | other_truck

fn mistyped(load: F64, typo: Typo) -> F64 {
  match typo {
    :extra_digit => 10.0 * load
    :missing_digit => load / 10.0
    :zero => 0.0
    :pounds => 2.2046 * load
    :other_truck => if load < 7000.0 { load + 4000.0 } else { load - 4000.0 }
  }
}

test "up to three mistyped loads get no weight and don't spoil a fit, whatever the noise" {
  set_time_limit(120s)
  (plan, noise) = (each(good_plans), each(Noise.all))
  var rng = random.new(1)
  for typo in Typo.all {
    for count in 1..=3 {
      truth = noisy_passes(plan, noise, edit rng)
      var passes = copy truth
      for edit pass in passes[..count] { pass.load = Load(mistyped(pass.load, typo)) }
      found = fitted(passes)
      expect passes[..count].all(pass => not found.trusted_passes().has(pass))
      expect is_accurate(found, truth, noise)
    }
  }
}

type Slip = fahrenheit | wrong_sign | stuck_at_zero | too_warm | too_cold

// None of these is far from a range of 0 to 30 °C, except Fahrenheit above 15 °C.
fn slipped(temperature: F64, slip: Slip) -> F64 {
  match slip {
    :fahrenheit => 1.8 * temperature + 32.0
    :wrong_sign => -temperature
    :stuck_at_zero => 0.0
    :too_warm => 55.0
    :too_cold => -25.0
  }
}

// Such a pass may keep its weight, since a few degrees can change a reading by less than the noise.
test "up to three stray temperatures that aren't far don't spoil a fit, but for one known draw" {
  set_time_limit(120s)
  (plan, noise) = (each(good_plans), each(Noise.all))
  var rng = random.new(1)
  for slip in Slip.all {
    for count in 1..=3 {
      truth = noisy_passes(plan, noise, edit rng)
      var passes = copy truth
      for edit pass in passes[..count] {
        pass.temperature = Finite(slipped(pass.temperature, slip))
      }

      // This is README.md's limit. The draw logs three heavy passes at -25 °C, among them both of
      // the warm ones, so they pass for real and leave an error of 4.1 deviations.
      is_known_miss = plan == :recommended and noise == :high and slip == :too_cold and count == 3
      found = fitted(passes)
      expect is_accurate(found, truth, noise) != is_known_miss
      if is_known_miss { expect worst_error(found.coefficients, truth) < 620.0 }
    }
  }
}

test "mistyped loads never supply a second load" {
  set_time_limit(120s)
  (noise, typo) = (each(Noise.all), each(Typo.all))
  var rng = random.new(1)
  for count in 1..=4 {
    var passes = noisy_passes(:one_load, noise, edit rng)
    for edit pass in passes[..count] { pass.load = Load(mistyped(pass.load, typo)) }
    expect fit(passes) is :refused(_)
  }
}

test "mistyped loads never supply the variety that lockstep lacks" {
  set_time_limit(120s)
  (noise, count) = (each(Noise.all), each(2, 3))
  var rng = random.new(count + 10 * Int(noise))
  for _ in 0..12 {
    for typo in Typo.all {
      var passes = noisy_passes(:lockstep, noise, edit rng)
      for edit pass in passes[..count] { pass.load = Load(mistyped(pass.load, typo)) }
      expect fit(passes) is :refused(_)
    }
  }
}

test "a refusal names what's really missing, despite a mistyped load or a stray temperature" {
  set_time_limit(120s)
  var rng = random.new(1)
  plan = each(Plan.one_load, Plan.one_temperature, Plan.lockstep)
  truth = with_noise(at(places_in(plan, edit rng)), 20.0, edit rng)
  for index, pass in truth {
    for slip in [
      Pass { ..pass, load: Load(mistyped(pass.load, :extra_digit)) },
      Pass { ..pass, load: Load(mistyped(pass.load, :missing_digit)) },
      Pass { ..pass, temperature: 40.0 },
    ] {
      var passes = copy truth
      passes[index] = slip

      // Beside a single temperature, 40 °C is far, which also leaves too few.
      expect (plan, slip.temperature == 40.0, refused(passes).reason) is (
        :one_load,
        _,
        :lacks_variety([:one_load(_)]),
      )
        | (:one_temperature, false, :lacks_variety([:one_temperature(_)]))
        | (:one_temperature, true, :lacks_variety([:too_few(11, 12), :one_temperature(_)]))
        | (:lockstep, _, :lacks_variety([:lockstep(_)]))
    }
  }
}

test "the corner that a plan lacks is the one that's named, with or without a mistyped load" {
  var rng = random.new(1)
  places = grid([2000.0], [0.0, 15.0, 30.0], 3) + grid([5000.0, 9000.0], [0.0], 3)
  var passes = with_noise(at(places), 20.0, edit rng)
  lack: Reason = :lacks_variety([:open_corners([Corner { load: 9000.0, temperature: 30.0 }])])
  expect refused(passes) == Refusal { reason: lack }

  edit typo = passes[each(0..15)]
  typo.load = Load(mistyped(typo.load, :extra_digit))
  line = typo.line
  expect refused(passes) is Refusal { reason, without }
    and reason == lack
    and without.map(each => each.pass.line) == [line]
}
