fn allows(rule: Str, speed: Finite, acceleration: Finite) -> Bool {
  pass = Pass { line: 2, load: 1.0, reading: 1.0, temperature: 1.0, speed, acceleration }
  parse(rule)[0].allows(pass)
}

test "rules may have names, comments and any spacing" {
  expect parse("\u{feff}# Site 12\r\n\r\n forward: speed>0 # no reversing\r\nacceleration >= -4.5")
    == [
      Rule { wording: "forward: speed>0", quantity: :speed, comparison: :above, limit: 0.0 },
      Rule {
        wording: "acceleration >= -4.5",
        quantity: :acceleration,
        comparison: :at_least,
        limit: -4.5,
      },
    ]
}

test "a line that isn't a rule is never skipped" {
  line = each(
    "sped < 3",
    "speed = 3",
    "speed <",
    "speed < nan",
    "speed < 3 km/h",
    "load > 0",
    "abs(temperature) <= 60",
    "temperature <= 60 °C",
    "0 < speed < 9",
    "speed > 0: speed < 9",
    "name:",
  )
  expect parse("speed > 0\n{line}\n") fails BadLine { line: 2, .. }
}

test "a comment can't hide the rules in a file whose lines end with a CR alone" {
  text = each("# Site 12\rspeed > 0\r", "speed > 0 # no reversing\rspeed <= 130\r")
  expect parse(text) fails BadLine { line: 1, problem: "a CR isn't followed by an LF" }
}

test "each sign, below, at and above its limit" {
  (sign, expected) = each(
    ("<", [true, false, false]),
    ("<=", [true, true, false]),
    (">=", [false, true, true]),
    (">", [false, false, true]),
  )
  rule = "speed {sign} 80.1"
  expect [allows(rule, 80.0, 0.0), allows(rule, 80.1, 0.0), allows(rule, 80.2, 0.0)] == expected
}

test "abs limits both directions, and a plain quantity just one" {
  expect allows("acceleration <= 2", 50.0, -9.0) and not allows("acceleration <= 2", 1.0, 9.0)
  expect allows("abs(acceleration) <= 2", 50.0, -2.0)
  expect not allows("abs(acceleration) <= 2", 1.0, -9.0)
  expect allows("abs(speed) >= 5", -6.0, 0.0) and not allows("abs(speed) >= 5", -4.0, 9.0)
}
