// `fit`: reading the passes and the rules, and excluding the passes that break one.
import random
import server/scenarios { CommandResult, read_file, run_command, write_file }
import /src/made_up { at, grid, logged, recommended, with_noise }
import /src/main { bad_input, csv_of, fit_command, steady_passes, with_tool, write_passes }
import /src/passes { Pass }
import /src/sheet { Finite }

test "the rules have to be given, and readable" with scenarios {
  with_tool(() => {
    write_passes([])
    expect run_command("fit passes.csv").exit_code == 2
    write_file("rules.txt", "speed > 0\n{each("not too fast", "abs(temperature) <= 60")}\n")
    expect run_command(fit_command) == bad_input(
      "rules.txt: line 2: a rule is one of speed, acceleration, abs(speed), abs(acceleration), "
        + "temperature, then one of <= >= < >, then a number"
    )
  })
}

test "a missing or damaged file of passes is named" with scenarios {
  with_tool(() => {
    expect run_command(fit_command) == bad_input("passes.csv: no such file or folder")
    write_file("passes.csv", csv_of([]) + "2000,4100,warm,40,0\n")
    expect run_command(fit_command)
      == bad_input("passes.csv: line 2: temperature has to be a number, but is \"warm\"")
  })
}

test "an excluded pass is listed with each rule that it broke" with scenarios {
  with_tool(() => {
    write_passes(logged("1,1,1,130,3  1,1,1,0,0  1,1,1,212,-3.5"))
    expect run_command(fit_command).stdout.starts_with("""
      Checked 3 passes against 3 rules, and excluded 2.
        line 3: speed is 0, which breaks "forward: speed > 0"
        line 4: speed is 212, which breaks "speed <= 130"
        line 4: abs(acceleration) is 3.5, which breaks "abs(acceleration) <= 3"
      """)
  })
}

test "excluded passes change nothing after their own list, even as a majority" with scenarios {
  with_tool(() => {
    write_passes(steady_passes)
    without = run_command(fit_command).stdout
    write_passes(steady_passes + logged("5000,12000,15,200,0 ".repeat(30)))
    with_them = run_command(fit_command).stdout
    expect with_them.starts_with("Checked 43 passes against 3 rules, and excluded 30.")
    expect with_them.cut_text("\n\n").1 == without.cut_text("\n\n").1
  })
}

// Values on both sides of each limit in `rules_text`, and on it.
const speeds = [-5, 0, 1, 130, 131]

const accelerations = [-4, -3, 0, 3, 4]

// What the report should say of a pass under `rules_text`.
fn breach_lines(line: Int, speed: Int, acceleration: Int) -> Text {
  [
    (speed <= 0, "speed is {speed}", "forward: speed > 0"),
    (speed > 130, "speed is {speed}", "speed <= 130"),
    (acceleration.abs() > 3, "abs(acceleration) is {acceleration.abs()}", "abs(acceleration) <= 3"),
  ]
    .filter(((is_broken, _, _)) => is_broken)
    .map(((_, value, rule)) => "  line {line}: {value}, which breaks \"{rule}\"\n")
    .join("")
}

test "excluded rows anywhere in a file are listed, and change no byte of the saved one"
    with scenarios {
  set_time_limit(120s)
  var rng = random.new(each(0..6))
  passes = with_noise(at(recommended), 50.0, edit rng)
  var all = List<Pass>(), possible = List<Pass>(), list = ""
  for pass in passes {
    // Each pass is tried until it breaks no rule. A failed try reads a little high.
    loop {
      (speed, acceleration) = (speeds[rng.below(5)], accelerations[rng.below(5)])
      tried = Pass { ..pass, speed: Finite(F64(speed)), acceleration: Finite(F64(acceleration)) }
      broken = breach_lines(all.size + 2, speed, acceleration)
      if broken.is_empty() {
        all.push(tried)
        possible.push(tried)
        break
      }

      all.push(Pass { ..tried, reading: Finite(pass.reading + 100.0) })
      list.add(broken)
    }
  }

  excluded = all.size - possible.size
  with_tool(() => {
    write_passes(all)
    expect run_command("{fit_command} --out with.json").stdout
      .starts_with("Checked {all.size} passes against 3 rules, and excluded {excluded}.\n{list}\n")
    write_passes(possible)
    expect run_command("{fit_command} --out without.json").exit_code == 0
    expect read_file("with.json") == read_file("without.json")
  })
}

test "a refusal lists the exclusions, and says what's missing without them" with scenarios {
  with_tool(() => {
    write_passes(logged("9000,18000,0,-5,0") + at(grid([5000.0], [0.0, 30.0], 6)))
    expect run_command(fit_command) == CommandResult {
      exit_code: 1,
      stdout: """
        Checked 13 passes against 3 rules, and excluded 1.
          line 2: speed is -5, which breaks "forward: speed > 0"

        Refused to fit.
          The passes have practically one load (5000), so the effect of load is unknown.
          Add cold and warm passes with another load. The lightest has to be at least 10% below the heaviest.

        """,
      stderr: "axlecal: these passes can't support a fit, for the reason in the report\n",
    }
  })
}

// All 18 passes ran at 15 °C.
test "a rule keeps a stuck thermometer from supplying a second temperature" with scenarios {
  passes = logged("""
    3000,6268,15  3000,6335,85  3000,6208,15  3000,6320,15  3000,6247,85  3000,6247,15
    7000,14140,15  7000,14038,15  7000,14027,15  7000,14072,15  7000,14095,15  7000,14027,15
    11000,21830,15  11000,21739,85  11000,21775,15  11000,21771,15  11000,21719,85  11000,21708,15
    """)
  with_tool(() => {
    write_passes(passes)
    write_file("rules.txt", "speed > 0\nspeed <= 130\ntemperature <= 60\n")
    ended = run_command(fit_command)
    expect ended.exit_code == 1
    expect ended.stdout == """
      Checked 18 passes against 3 rules, and excluded 4.
        line 3: temperature is 85, which breaks "temperature <= 60"
        line 6: temperature is 85, which breaks "temperature <= 60"
        line 15: temperature is 85, which breaks "temperature <= 60"
        line 18: temperature is 85, which breaks "temperature <= 60"

      Refused to fit.
        The passes have practically one temperature (15 °C), so its effect is unknown.
        Repeat light and heavy loads when it's at least 5 °C colder or warmer.

      """
  })
}

test "temperature rules work as others do, and apply doesn't use them" with scenarios {
  passes = logged("""
    3000,6431,-10  3000,6457,-10  3000,6267,50  3000,6315,10  3000,6222,30  3000,6193,30
    7000,14687,-10  7000,14538,-10  7000,14141,50,212,0  7000,14096,40  7000,13673,30  7000,13707,30
    11000,22769,-10  11000,22781,-10  11000,22010,-10.5  11000,22112,10  11000,21313,30  11000,21174,30
    """)
  with_tool(() => {
    write_passes(passes)
    write_file(
      "rules.txt",
      """
        thermometer: temperature < 40  # it was never that warm
        speed <= 130
        temperature >= -10
        """,
    )
    ended = run_command("{fit_command} --out scale.json")
    expect ended.exit_code == 0
    expect ended.stdout == """
      Checked 18 passes against 3 rules, and excluded 4.
        line 4: temperature is 50, which breaks "thermometer: temperature < 40"
        line 10: temperature is 50, which breaks "thermometer: temperature < 40"
        line 10: speed is 212, which breaks "speed <= 130"
        line 11: temperature is 40, which breaks "thermometer: temperature < 40"
        line 16: temperature is -10.5, which breaks "temperature >= -10"

      line   load  reading  temperature   fitted  error  weight
         2   3000     6431          -10   2994.3   -5.7    0.99
         3   3000     6457          -10   3007.1    7.1    0.99
         5   3000     6315           10   2998.6   -1.4    1.00
         6   3000     6222           30   3010.2   10.2    0.98
         7   3000     6193           30   2994.7   -5.3    0.99
         8   7000    14687          -10   7032.7   32.7    0.94
         9   7000    14538          -10   6959.8  -40.2    0.91
        12   7000    13673           30   6974.6  -25.4    0.97
        13   7000    13707           30   6992.7   -7.3    1.00
        14  11000    22769          -10  10985.9  -14.1    0.99
        15  11000    22781          -10  10991.8   -8.2    1.00
        17  11000    22112           10  11064.7   64.7    0.91
        18  11000    21313           30  11039.7   39.7    0.97
        19  11000    21174           30  10965.7  -34.3    0.98

      Calibrated for loads of 3000 to 11000, at -10 to 30 °C:
      load = a + b * reading + c * temperature + d * reading * temperature
        a = -188.5935546
        b = 0.49987312
        c = -3.727025014
        d = 0.001073319826

      Remaining errors (fitted minus known load) of the 14 passes with weight:
        root mean square  27.8
        mean absolute     21.1
        largest           64.7 on line 17

      """

    write_file("new.csv", "reading,temperature\n14000,-10\n14000,35\n14000,50\n")
    expect run_command("apply scale.json new.csv").stdout == """
      reading,temperature,estimated_load,warning
      14000,-10,6696.6356,
      14000,35,7205.110965,temperature outside the calibrated range
      14000,50,7374.602753,temperature outside the calibrated range

      """
  })
}

// The limits may be met exactly. Without them, the passes at -20 and 50 °C would get weight.
test "any number of passes outside my temperature limits are listed, and have no influence"
    with scenarios {
  set_time_limit(120s)
  (above, below) = each((">", "<"), (">", "<="), (">=", "<"), (">=", "<="))
  var rng = random.new(each(0..3))
  (lower, upper) = ("cold: temperature {above} -10", "temperature {below} 40.5")
  strays = List.filled_by(rng.below(30), _ => {
    [-127.0, -20.0, -10.1, -10.0, 40.5, 40.6, 50.0, 85.0][rng.below(8)]
  })

  // Excluded passes mustn't change whether the two at 35 °C are far.
  temperatures = [8.0, 14.0, 20.0, 8.0, 14.0, 20.0, 35.0] + strays
  var passes = with_noise(at(grid([3000.0, 11_000.0], temperatures)), 20.0, edit rng)
  rng.shuffle(edit passes)

  var possible = List<Pass>(), list = ""
  for index, pass in passes {
    is_too_cold = pass.temperature < -10.0 or (pass.temperature == -10.0 and above == ">")
    is_too_warm = pass.temperature > 40.5 or (pass.temperature == 40.5 and below == "<")
    if is_too_cold or is_too_warm {
      rule = if is_too_cold { lower } else { upper }
      list.add("  line {index + 2}: temperature is {pass.temperature}, which breaks \"{rule}\"\n")
    } else {
      possible.push(pass)
    }
  }

  with_tool(() => {
    write_passes(possible)
    expect run_command("{fit_command} --out without.json").exit_code == 0
    write_passes(passes)
    write_file("rules.txt", "{lower}  # a comment\n{upper}\n")
    ended = run_command("{fit_command} --out with.json")
    expect ended.exit_code == 0 and ended.stdout.contains(".\n{list}\nline ")
    expect read_file("with.json") == read_file("without.json")
  })
}
