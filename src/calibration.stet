// The formula that turns a reading into a load, and the file that keeps it.
import json { Json }
import ./passes { Pass }
import ./span { Span }

// Each field but the intercept multiplies the term that it's named for.
pub data Coefficients { intercept: F64, reading: F64, temperature: F64, product: F64 }

// The load that one more unit of reading stands for, at this temperature.
pub fn Coefficients.gain(self, temperature: F64) -> F64 { @reading + @product * temperature }

pub fn Coefficients.load(self, reading: F64, temperature: F64) -> F64 {
  @intercept + @temperature * temperature + @gain(temperature) * reading
}

// The reading that would be weighed as this load.
pub fn Coefficients.reading_for(self, load: F64, temperature: F64) -> F64 {
  (load - @load(0.0, temperature)) / @gain(temperature)
}

// The same formula, for readings that are all this much higher.
pub fn Coefficients.with_offset(self, offset: F64) -> Coefficients {
  Coefficients {
    ..self,
    intercept: @intercept - @reading * offset,
    temperature: @temperature - @product * offset,
  }
}

// Positive if the pass would be weighed as too heavy.
pub fn Coefficients.error(self, pass: Pass) -> F64 {
  @load(pass.reading, pass.temperature) - pass.load
}

expect Coefficients { intercept: 1.0, reading: 2.0, temperature: 3.0, product: 4.0 }.load(
  10.0,
  100.0,
) == 4321.0

// A formula, with the readings and temperatures of the passes that it rests on.
pub data Calibration { coefficients: Coefficients, readings: Span, temperatures: Span }

Calibration is Json { is_saved = true }

pub fn Calibration.encode(self) -> Text {
  claim json.means(result, self)

  json.pretty(json.encode(self)) + "\n"
}

pub fn decode(text: Str) -> Calibration {
  json.decode_strict<Calibration>(text, accepts_non_finite: false)
}

test "a calibration reads back exactly" (saved: Calibration) {
  Coefficients { intercept, reading, temperature, product } = saved.coefficients
  numbers = [
    intercept,
    reading,
    temperature,
    product,
    saved.readings.low,
    saved.readings.high,
    saved.temperatures.low,
    saved.temperatures.high,
  ]
  if numbers.all(number => number.is_finite()) {
    expect decode(saved.encode()) == saved
  } else {
    expect decode(saved.encode()) fails json.Error { .. }
  }
}
