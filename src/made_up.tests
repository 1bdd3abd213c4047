// Passes over a made-up scale whose true calibration is known.
import random
import ./calibration { Coefficients }
import ./passes { Load, Pass }
import ./sheet { Finite }

// What the scale reads, if load = -150 + 0.5 reading - 4 temperature + 0.001 reading temperature.
pub fn true_reading(load: F64, temperature: F64) -> F64 {
  (load + 150.0 + 4.0 * temperature) / (0.5 + 0.001 * temperature)
}

// One exact pass at each (load, temperature), on lines 2, 3 and so on.
pub fn at(places: [(F64, F64)]) -> List<Pass> {
  List.filled_by(places.size, index => {
    (load, temperature) = places[index]
    Pass {
      line: index + 2,
      load: Load(load),
      reading: Finite(true_reading(load, temperature)),
      temperature: Finite(temperature),
      speed: 40.0,
      acceleration: 0.0,
    }
  })
}

// Every load at every temperature. The repeats of each are next to each other.
pub fn grid(loads: [F64], temperatures: [F64], repeats: Size = 1) -> List<(F64, F64)> {
  loads.flat_map(
    load => temperatures.flat_map(temperature => List.filled(repeats, (load, temperature)))
  )
}

// Adds normal noise to the readings. Its standard deviation is `noise`, in units of load.
pub fn with_noise(passes: [Pass], noise: F64, edit rng: random.Rng) -> List<Pass> {
  passes.map(pass => {
    Pass {
      ..pass,
      reading: Finite(true_reading(pass.load + noise * rng.normal(), pass.temperature)),
    }
  })
}

// The largest error of a calibration at the true loads and temperatures of these passes.
pub fn worst_error(fit: Coefficients, passes: [Pass]) -> F64 {
  errors = passes.map(pass => {
    (fit.load(true_reading(pass.load, pass.temperature), pass.temperature) - pass.load).abs()
  })

  errors.max() else panic("there are passes")
}
