// Passes for tests. Most are over a made-up scale whose true calibration is known.
import random
import ./calibration { Coefficients }
import ./passes { Load, Pass }
import ./sheet { Finite }

// What the scale reads, if load = -150 + 0.5 reading - 4 temperature + 0.001 reading temperature.
pub fn true_reading(load: F64, temperature: F64) -> F64 {
  (load + 150.0 + 4.0 * temperature) / (0.5 + 0.001 * temperature)
}

// One exact pass at each (load, temperature), on lines 2, 3 and so on.
pub fn at(places: [(F64, F64)]) -> List<Pass> {
  List.filled_by(places.size, index => {
    (load, temperature) = places[index]
    Pass {
      line: index + 2,
      load: Load(load),
      reading: Finite(true_reading(load, temperature)),
      temperature: Finite(temperature),
      speed: 40.0,
      acceleration: 0.0,
    }
  })
}

// Every load at every temperature. The repeats of each are next to each other.
pub fn grid(loads: [F64], temperatures: [F64], repeats: Size = 1) -> List<(F64, F64)> {
  loads.flat_map(
    load => temperatures.flat_map(temperature => List.filled(repeats, (load, temperature)))
  )
}

// The plan that README.md recommends.
pub const recommended: List<(F64, F64)> = grid([3000.0, 7000.0, 11_000.0], [0.0, 15.0, 30.0], 2)

pub const five_by_four: List<(F64, F64)> =
  grid([2000.0, 4000.0, 6000.0, 9000.0, 12_000.0], [-5.0, 8.0, 21.0, 35.0])

// For tests that try several plans. Each has at least 12 passes, so that three more are at most a
// fifth of them all. The last three lack variety.
pub type Plan =
  | recommended
  | five_by_four
  | two_loads
  | two_by_two
  | scattered
  | one_temperature
  | one_load
  | lockstep

pub fn places_in(plan: Plan, edit rng: random.Rng) -> List<(F64, F64)> {
  match plan {
    :recommended => recommended
    :five_by_four => five_by_four
    :two_loads => grid([2000.0, 12_000.0], [0.0, 10.0, 20.0, 30.0], 4)
    :two_by_two => grid([2000.0, 12_000.0], [10.0, 20.0], 3)
    :scattered => List.filled_by(40, _ => (2000.0 + 10_000.0 * rng.float(), 30.0 * rng.float()))
    :one_temperature => grid([3000.0, 7000.0, 11_000.0], [15.0], 4)
    :one_load => grid([5000.0], [0.0, 15.0, 30.0], 4)
    :lockstep => List.filled_by(12, step => (2000.0 + 800.0 * F64(step), 2.0 * F64(step)))
  }
}

// Adds normal noise to the readings. Its standard deviation is `noise`, in units of load.
pub fn with_noise(passes: [Pass], noise: F64, edit rng: random.Rng) -> List<Pass> {
  passes.map(pass => {
    Pass {
      ..pass,
      reading: Finite(true_reading(pass.load + noise * rng.normal(), pass.temperature)),
    }
  })
}

// Two passes at each place, over a scale that reads in kilograms: `noise` low, and as much high.
pub fn in_pairs(places: [(F64, F64)], noise: F64) -> List<Pass> {
  at(places.flat_map(place => List.filled(2, place))).map(pass => {
    Pass { ..pass, reading: Finite(pass.load + if pass.line % 2 == 0 { -noise } else { noise }) }
  })
}

pub fn number(text: Str) -> F64 { text.to_float() else panic("{text} isn't a number") }

// Passes as a technician logged them. Each word is load,reading,temperature,speed,acceleration, and
// may leave out the last two.
pub fn logged(list: Str) -> List<Pass> {
  words = list.words().list()
  List.filled_by(words.size, index => {
    cells = words[index].split(',').map(cell => number(cell))
    Pass {
      line: index + 2,
      load: Load(cells[0]),
      reading: Finite(cells[1]),
      temperature: Finite(cells[2]),
      speed: Finite(cells.get(3) else 50.0),
      acceleration: Finite(cells.get(4) else 0.0),
    }
  })
}

// The largest error of a calibration at the true loads and temperatures of these passes.
pub fn worst_error(fit: Coefficients, passes: [Pass]) -> F64 {
  errors = passes.map(pass => {
    (fit.load(true_reading(pass.load, pass.temperature), pass.temperature) - pass.load).abs()
  })

  errors.max() else panic("there are passes")
}
