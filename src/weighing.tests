import ./calibration { Coefficients }
import ./span { Span }

const scale = Calibration {
  coefficients: Coefficients { intercept: 1.0, reading: 2.0, temperature: 3.0, product: 4.0 },
  readings: Span { low: 10.0, high: 100.0 },
  temperatures: Span { low: -5.0, high: 30.0 },
}

test "other columns are kept as they were" {
  expect apply(scale, "Truck,Temperature,reading\r\n\"red, long\", 0.5,10\r\n")
    == "Truck,Temperature,reading,estimated_load,warning\n\"red, long\", 0.5,10,42.5,\n"
}

test "a row beyond either end of either range gets a warning" {
  expect apply(scale, "reading,temperature\n10,-5\n100,30\n9,0\n101,0\n10,-6\n0,31\n") == """
    reading,temperature,estimated_load,warning
    10,-5,-194,
    100,30,12291,
    9,0,19,reading outside the calibrated range
    101,0,203,reading outside the calibrated range
    10,-6,-237,temperature outside the calibrated range
    0,31,94,reading and temperature outside the calibrated range

    """
}

test "a row with no load to give is a mistake" {
  expect apply(scale, "reading,temperature\n1,1\n1e308,9\n") fails BadLine {
    line: 3,
    problem: "the load is too large to compute",
  }

  expect apply(scale, "reading,temperature\n1,\n") fails BadLine { line: 2, .. }
}

test "an added column never repeats a name" {
  expect apply(scale, "reading,temperature,Warning\n") fails BadLine {
    line: 1,
    problem: "there's already a column called warning",
  }
}
