const header = "load,reading,temperature,speed,acceleration\n"

test "columns are found by name, and other columns and blank lines are skipped" {
  text = "\u{feff}Truck, Speed ,acceleration,LOAD,temperature,reading\r\n\r\nred,40, -0.5 ,8e3,-3,16100\r\n"
  expect parse(text) == [
    Pass {
      line: 3,
      load: 8000.0,
      reading: 16100.0,
      temperature: -3.0,
      speed: 40.0,
      acceleration: -0.5,
    },
  ]
}

test "a header alone has no passes" { expect parse(header).is_empty() }

test "missing columns are named" {
  expect parse("load,temperature,speed\n") fails BadLine {
    line: 1,
    problem: "the header lacks reading, acceleration",
  }

  expect parse("") fails BadLine { line: 1, .. }
}

test "a cell that isn't a finite number is named" {
  cell = each("", "heavy", "NaN", "inf", "1e999")
  expect parse("{header}1,2,3,4,5\n1,{cell},3,4,5\n") fails BadLine {
    line: 3,
    problem: "reading has to be a number, but is \"{cell}\"",
  }
}

test "a negative load, a short row and a repeated column are mistakes" {
  expect parse("{header}-1,2,3,4,5\n") fails BadLine { line: 2, problem: "load can't be negative" }
  expect parse("{header}1,2,3,4\n") fails BadLine { line: 2, .. }
  expect parse("Load,{header}") fails BadLine { line: 1, .. }
}
