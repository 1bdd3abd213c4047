fn reading(value: F64) -> Pass {
  Pass {
    line: 2,
    load: 0.0,
    reading: Finite(value),
    temperature: 0.0,
    speed: 0.0,
    acceleration: 0.0,
  }
}

test "a difference has the same bits, whatever offset its readings have" {
  offset = each(0.0, 1000.0, -12_345.678, 1e10)
  expect subtract(reading(0.3 + offset), 0.1 + offset).reading == 0.2
}

test "the tiniest readings keep their difference" {
  expect subtract(reading(0.0), 0.0).reading == 0.0
  expect subtract(reading(2e-300), 1e-300).reading == 1e-300
  expect subtract(reading(3e-20), 1e-20).reading.is_near(2e-20, 1e-32)
}

test "readings whose difference would overflow are left as they are" {
  expect of([reading(-1.7e308), reading(1.7e308), reading(1.7e308)]) is none
}
