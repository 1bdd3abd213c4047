// Applies a calibration to a CSV file of new readings.
import csv
import printf
import ./calibration { Calibration }
import ./sheet { BadLine, Sheet }

const added_columns: List<Text> = ["estimated_load", "warning"]

// A load from outside the calibrated range is an extrapolation, which no test pass has checked.
table warning(is_reading_covered: Bool, is_temperature_covered: Bool) -> Str {
  true  | true  => ""
  false | true  => "reading outside the calibrated range"
  true  | false => "temperature outside the calibrated range"
  false | false => "reading and temperature outside the calibrated range"
}

// Returns the same rows, each with its load and any warning added.
pub fn apply(scale: Calibration, text: Str) -> Text {
  var rows = Sheet(text, ["reading", "temperature"])
  if added_columns.first_where(column => rows.has_column(column)) is some(column) {
    fail BadLine { line: rows.line(), problem: "there's already a column called {column}" }
  }

  var output = csv.Writer.for_programs(',', line_ending: :lf)
  output.write_row(rows.header + added_columns)
  while rows.next() {
    (reading, temperature) = (rows.number("reading"), rows.number("temperature"))
    load = scale.coefficients.load(reading, temperature)
    if not load.is_finite() {
      fail BadLine { line: rows.line(), problem: "the load is too large to compute" }
    }

    for cell in rows.cells() { output.write_cell(cell) }
    output.write_cell(printf.format_double(load, 'g', 10))
    output.write_cell(warning(scale.readings.has(reading), scale.temperatures.has(temperature)))
    output.end_row()
  }

  output.take_text()
}
