// These tests run the real main on a simulated machine.
import random
import server/scenarios {
  CommandResult, check_all_or_nothing, read_file, main_host, run_command, start_command, write_file,
}
import ./calibration
import ./made_up { at, grid, in_pairs, logged, number, recommended, true_reading, with_noise }
import ./passes { Pass }
import ./sheet { Finite }
import ./span { Span }

const rules_text = "forward: speed > 0\nspeed <= 130\nabs(acceleration) <= 3\n"
const fit_command = "fit passes.csv --rules rules.txt"

fn with_tool(scene: fn()) {
  scenarios.run(main, autostart: false, files: [("rules.txt", rules_text)], scene)
}

fn csv_of(passes: [Pass]) -> Text {
  rows = passes.map(
    pass => "{pass.load},{pass.reading},{pass.temperature},{pass.speed},{pass.acceleration}\n"
  )
  "load,reading,temperature,speed,acceleration\n" + rows.join("")
}

fn write_passes(passes: [Pass]) { write_file("passes.csv", csv_of(passes)) }

fn saved_calibration() -> Calibration {
  calibration.decode(read_file("scale.json") else panic("it was saved"))
}

fn no_weight_line(line: Int, is_wild: Bool) -> Text {
  if is_wild {
    return "  line {line} is wild: it disagrees with the other passes"
  }

  "  line {line} is isolated: it's too far from the other passes to be checked"
}

// Expects a fit with this many breaches of the rules, in which just these lines get no weight.
// It's saved to scale.json, and this returns its report.
fn report_of_fit(
  passes: [Pass],
  wild: [Int] = [],
  isolated: [Int] = [],
  breaches: Int = 0,
) -> Text {
  write_passes(passes)
  ended = run_command("{fit_command} --out scale.json")
  expect ended.exit_code == 0 and ended.stdout.count("which breaks") == breaches

  expected = (wild + isolated).sorted().map(line => no_weight_line(line, is_wild: wild.has(line)))
  named = ended.stdout.lines().filter(line => line.starts_with("  line "))
  expect named[breaches..].join("\n") == expected.join("\n")
  ended.stdout
}

// Expects a refusal to fit, and returns the lines that explain it.
fn refusal_for(passes: [Pass]) -> Text {
  write_passes(passes)
  ended = run_command(fit_command)
  expect ended.exit_code == 1
  ended.stdout.cut_text("\n\nRefused to fit.\n").1 else panic("it was refused")
}

fn bad_input(message: Str) -> CommandResult {
  CommandResult { exit_code: 2, stderr: "axlecal: {message}\n" }
}

test "an excluded pass is listed with each rule that it broke" with scenarios {
  with_tool(() => {
    write_passes(logged("1,1,1,130,3  1,1,1,0,0  1,1,1,212,-3.5"))
    expect run_command(fit_command).stdout.starts_with("""
      Checked 3 passes against 3 rules, and excluded 2.
        line 3: speed is 0, which breaks "forward: speed > 0"
        line 4: speed is 212, which breaks "speed <= 130"
        line 4: abs(acceleration) is 3.5, which breaks "abs(acceleration) <= 3"
      """)
  })
}

test "the rules have to be given, and readable" with scenarios {
  with_tool(() => {
    write_passes([])
    expect run_command("fit passes.csv").exit_code == 2
    write_file("rules.txt", "speed > 0\n{each("not too fast", "abs(temperature) <= 60")}\n")
    expect run_command(fit_command) == bad_input(
      "rules.txt: line 2: a rule is one of speed, acceleration, abs(speed), abs(acceleration), "
        + "temperature, then one of <= >= < >, then a number"
    )
  })
}

test "a missing or damaged file of passes is named" with scenarios {
  with_tool(() => {
    expect run_command(fit_command) == bad_input("passes.csv: no such file or folder")
    write_file("passes.csv", csv_of([]) + "2000,4100,warm,40,0\n")
    expect run_command(fit_command)
      == bad_input("passes.csv: line 2: temperature has to be a number, but is \"warm\"")
  })
}

// Readings are twice the load, and off by 20 either way. The one on line 6 is wild.
const steady_passes: List<Pass> = logged("""
  2000,4020,0  2000,3980,0  2000,4020,30  2000,3980,30  2000,65535,30
  9000,18020,0  9000,17980,0  9000,18020,30  9000,17980,30
  2000,4020,15  2000,3980,15  9000,18020,15  9000,17980,15
  """)

test "a fit reports each pass, the coefficients and the remaining errors" with scenarios {
  with_tool(() => {
    write_passes(steady_passes)
    ended = run_command(fit_command)
    expect ended.exit_code == 0 and ended.stderr == ""
    for part in [
      "   2  2000     4020            0   2010.03     10.03    0.99\n",
      "   6  2000    65535           30  32767.27  30767.27    0.00  wild\n",
      "Calibrated for loads of 2000 to 9000, at 0 to 30 °C:\n",
      "  b = 0.49999",
      "of the 12 passes with weight:\n  root mean square  10.00\n  mean absolute     10.00\n",
      "1 pass got no weight:\n  line 6 is wild",
    ] {
      expect ended.stdout.contains(part)
    }
  })
}

test "excluded passes change nothing after their own list, even as a majority" with scenarios {
  with_tool(() => {
    write_passes(steady_passes)
    without = run_command(fit_command).stdout
    write_passes(steady_passes + logged("5000,12000,15,200,0 ".repeat(30)))
    with_them = run_command(fit_command).stdout
    expect with_them.starts_with("Checked 43 passes against 3 rules, and excluded 30.")
    expect with_them.cut_text("\n\n").1 == without.cut_text("\n\n").1
  })
}

// Values on both sides of each limit in `rules_text`, and on it.
const speeds = [-5, 0, 1, 130, 131]
const accelerations = [-4, -3, 0, 3, 4]

// What the report should say of a pass under `rules_text`.
fn breach_lines(line: Int, speed: Int, acceleration: Int) -> Text {
  [
    (speed <= 0, "speed is {speed}", "forward: speed > 0"),
    (speed > 130, "speed is {speed}", "speed <= 130"),
    (acceleration.abs() > 3, "abs(acceleration) is {acceleration.abs()}", "abs(acceleration) <= 3"),
  ]
    .filter(((is_broken, _, _)) => is_broken)
    .map(((_, value, rule)) => "  line {line}: {value}, which breaks \"{rule}\"\n")
    .join("")
}

test "excluded rows anywhere in a file are listed, and change no byte of the saved one"
    with scenarios {
  set_time_limit(120s)
  var rng = random.new(each(0..6))
  passes = with_noise(at(recommended), 50.0, edit rng)
  var all = List<Pass>(), possible = List<Pass>(), list = ""
  for pass in passes {
    // Each pass is tried until it breaks no rule. A failed try reads a little high.
    loop {
      (speed, acceleration) = (speeds[rng.below(5)], accelerations[rng.below(5)])
      tried = Pass { ..pass, speed: Finite(F64(speed)), acceleration: Finite(F64(acceleration)) }
      broken = breach_lines(all.size + 2, speed, acceleration)
      if broken.is_empty() {
        all.push(tried)
        possible.push(tried)
        break
      }

      all.push(Pass { ..tried, reading: Finite(pass.reading + 100.0) })
      list.add(broken)
    }
  }

  excluded = all.size - possible.size
  with_tool(() => {
    write_passes(all)
    expect run_command("{fit_command} --out with.json").stdout
      .starts_with("Checked {all.size} passes against 3 rules, and excluded {excluded}.\n{list}\n")
    write_passes(possible)
    expect run_command("{fit_command} --out without.json").exit_code == 0
    expect read_file("with.json") == read_file("without.json")
  })
}

test "a refusal lists the exclusions, and says what's missing without them" with scenarios {
  with_tool(() => {
    write_passes(logged("9000,18000,0,-5,0") + at(grid([5000.0], [0.0, 30.0], 6)))
    expect run_command(fit_command) == CommandResult {
      exit_code: 1,
      stdout: """
        Checked 13 passes against 3 rules, and excluded 1.
          line 2: speed is -5, which breaks "forward: speed > 0"

        Refused to fit.
          The passes have practically one load (5000), so the effect of load is unknown.
          Add cold and warm passes with another load. The lightest has to be at least 10% below the heaviest.

        """,
      stderr: "axlecal: these passes can't support a fit, for the reason in the report\n",
    }
  })
}

test "each kind of refusal says what to do" with scenarios {
  square = grid([2000.0, 9000.0], [0.0, 30.0], 4)
  (passes, advice) = each(
    (at([]), "Add passes, to have at least 12."),
    (at(grid([2000.0, 9000.0], [20.0], 5)), "at least 12.\n  The passes have practically one temp"),
    (at(grid([2000.0, 9000.0], [20.0], 6)), "at least 5 °C colder or warmer"),
    (at(square[..4] + square[12..] + square[12..]), "heavy loads when it's cold"),
    (at(square[4..12] + square[4..12]), "light loads when it's cold"),
    (at(square[..12]), "two passes near load 9000 at 30 °C."),
    (
      at(square[..12]) + logged("9000,17000,30"),
      "line 14 (load 9000, reading 17000, 30 °C) is isolated",
    ),
    (
      at(square[..13]) + logged("9000,14000,30"),
      "line 15 (load 9000, reading 14000, 30 °C)\n  Repeat them",
    ),
    (at(square).map(pass => Pass { ..pass, reading: 777.0 }), "Check the sensor"),
  )
  with_tool(() => { expect refusal_for(passes).contains(advice) })
}

test "the saved calibration is the fit, and its ranges leave out wild readings" with scenarios {
  with_tool(() => {
    write_passes(steady_passes)
    expect run_command("{fit_command} --out scale.json") == run_command(fit_command)
    saved = saved_calibration()
    expect saved.coefficients.load(10_000.0, 15.0).is_near(5000.0, 0.01)
    expect saved.readings == Span { low: 3980.0, high: 18_020.0 }
    expect saved.temperatures == Span { low: 0.0, high: 30.0 }
  })
}

test "a refusal leaves the last calibration alone" with scenarios {
  with_tool(() => {
    write_passes(at(grid([5000.0], [0.0, 30.0], 6)))
    write_file("scale.json", "the last one")
    expect run_command("{fit_command} --out scale.json").exit_code == 1
    expect read_file("scale.json") == "the last one"
  })
}

test "an input is never overwritten, and a failed save is reported" with scenarios {
  with_tool(() => {
    write_passes(steady_passes)
    expect run_command("{fit_command} -o ./passes.csv")
      == bad_input("--out would overwrite passes.csv")
    expect run_command("{fit_command} -o rules.txt") == bad_input("--out would overwrite rules.txt")
    expect read_file("passes.csv") == csv_of(steady_passes) and read_file("rules.txt") == rules_text
    expect run_command("{fit_command} -o nowhere/scale.json").exit_code == 3
  })
}

test "whatever fails, the calibration is the old one or the new one" with scenarios {
  set_time_limit(120s)
  with_tool(() => {
    write_passes(steady_passes)
    write_file("scale.json", "the last one")
    check_all_or_nothing("{fit_command} --out scale.json")
  })
}

test "a saved calibration turns new readings into their true loads" with scenarios {
  with_tool(() => {
    write_passes(at(grid([2000.0, 5000.0, 9000.0], [0.0, 15.0, 30.0], 2)))
    expect run_command("{fit_command} --out scale.json").exit_code == 0
    write_file("new.csv", "reading,temperature\n10000,20\n10000,-10\n")
    expect run_command("apply scale.json new.csv") == CommandResult {
      stdout: """
        reading,temperature,estimated_load,warning
        10000,20,4970,
        10000,-10,4790,temperature outside the calibrated range

        """,
    }
  })
}

test "the report, the saved file and apply agree on every pass" with scenarios {
  set_time_limit(120s)
  var rng = random.new(each(0..4))
  var passes = with_noise(at(recommended), 50.0, edit rng)
  rng.shuffle(edit passes)
  passes[5].reading = 65_535.0
  passes[11].temperature = -127.0
  with_tool(() => {
    write_passes(passes)
    printed = run_command("{fit_command} --out scale.json").stdout
    saved = saved_calibration().coefficients
    for (name, value) in [
      ("a", saved.intercept),
      ("b", saved.reading),
      ("c", saved.temperature),
      ("d", saved.product),
    ] {
      shown = printed.cut_text("\n  {name} = ").1 else panic("each coefficient is printed")
      expect number(shown.cut('\n').0).is_near(value, 1e-9 * value.abs())
    }

    // The table shows loads to a tenth. Just the passes that were set aside are out of range.
    weighed = run_command("apply scale.json passes.csv").stdout
    for index in 0..passes.size {
      shown = printed.lines()[3 + index].words().list()
      applied = weighed.lines()[1 + index].split(',').list()
      expect shown[0] == "{index + 2}" and shown[1..4] == applied[..3]
      expect number(shown[4]).is_near(number(applied[5]), 0.0501)
      expect number(shown[5]).is_near(number(applied[5]) - passes[index].load, 0.0501)
      expect applied[6].is_empty() == (index != 5 and index != 11)
    }
  })
}

test "a damaged calibration gives no loads" with scenarios {
  ranges = `"readings":{"low":0,"high":9},"temperatures":{"low":0,"high":9}`
  with_tool(() => {
    write_file("new.csv", "reading,temperature\n1,2\n")
    for product in [
      `,"product":4`,
      "",
      `,"product":"NaN"`,
      `,"product":1e999`,
      `,"product":4,"e":5`,
    ] {
      write_file(
        "scale.json",
        `{"coefficients":{"intercept":1,"reading":2,"temperature":3` + "{product}},{ranges}}",
      )
      ended = run_command("apply scale.json new.csv")
      if product == `,"product":4` {
        expect ended.stdout.ends_with("1,2,17,\n")
      } else {
        expect ended.exit_code == 2 and ended.stdout == ""
        expect ended.stderr.starts_with("axlecal: scale.json isn't a saved calibration: ")
      }
    }
  })
}

test "two thermometer glitches get no weight, and leave the calibration as it was" with scenarios {
  passes = logged("""
    3000,6280,-0.3  3000,6329,-0.3  3000,6203,14.8
    3000,6286,15.2  3000,6188,30.2  3000,6162,30.3
    7000,14206,0.2  7000,14199,0.6  7000,14057,85
    7000,14103,14.3  7000,13811,30.2  7000,13608,29.6
    11000,22253,85  11000,22067,0.4  11000,22013,15.4
    11000,21792,15.6  11000,21374,29.5  11000,20802,30.1
    """)
  with_tool(() => {
    expect report_of_fit(passes, isolated: [10, 14]) == """
      Checked 18 passes against 3 rules, and excluded 0.

      line   load  reading  temperature   fitted   error  weight
         2   3000     6280         -0.3   2987.8   -12.2    0.99
         3   3000     6329         -0.3   3012.5    12.5    0.99
         4   3000     6203         14.8   2980.8   -19.2    0.98
         5   3000     6286         15.2   3024.5    24.5    0.97
         6   3000     6188         30.2   3005.1     5.1    1.00
         7   3000     6162         30.3   2991.5    -8.5    1.00
         8   7000    14206          0.2   6974.7   -25.3    0.99
         9   7000    14199          0.6   6975.0   -25.0    0.99
        10   7000    14057           85   7699.9   699.9    0.00  isolated
        11   7000    14103         14.3   7056.5    56.5    0.97
        12   7000    13811         30.2   7052.2    52.2    0.97
        13   7000    13608         29.6   6939.0   -61.0    0.96
        14  11000    22253           85  12471.1  1471.1    0.00  isolated
        15  11000    22067          0.4  10931.1   -68.9    0.98
        16  11000    22013         15.4  11157.0   157.0    0.89
        17  11000    21792         15.6  11046.1    46.1    0.99
        18  11000    21374         29.5  11056.1    56.1    0.99
        19  11000    20802         30.1  10762.2  -237.8    0.78

      Calibrated for loads of 3000 to 11000, at -0.3 to 30.3 °C:
      load = a + b * reading + c * temperature + d * reading * temperature
        a = -168.3632496
        b = 0.5026836789
        c = -3.703565056
        d = 0.0009347175586

      Remaining errors (fitted minus known load) of the 16 passes with weight:
        root mean square  80.4
        mean absolute     54.2
        largest           -237.8 on line 19
      2 passes got no weight:
        line 10 is isolated: it's too far from the other passes to be checked
        line 14 is isolated: it's too far from the other passes to be checked

      """

    write_file("new.csv", "reading,temperature\n22100,0\n21264,30\n14000,60\n")
    expect run_command("apply scale.json new.csv").stdout == """
      reading,temperature,estimated_load,warning
      22100,0,10940.94605,reading outside the calibrated range
      21264,30,11005.87057,
      14000,60,7432.1571,temperature outside the calibrated range

      """

    // This file's last line has no line end.
    write_file("passes.csv", csv_of(passes.filter(pass => pass.temperature != 85.0)).trim_end())
    expect run_command("{fit_command} --out without.json").exit_code == 0
    expect read_file("scale.json") == read_file("without.json")
  })
}

test "far passes can't supply a second temperature, and the refusal names them" with scenarios {
  passes = logged("""
    3000,6301,15  3000,6214,0  3000,6245,15
    3000,6237,15  3000,6257,15  7000,13905,15
    7000,13972,15  7000,13949,0  7000,13927,15
    7000,13943,15  11000,21712,15  11000,21736,15
    11000,21670,15  11000,21812,0  11000,21709,15
    """)
  with_tool(() => {
    write_passes(passes)
    ended = run_command(fit_command)
    expect ended.exit_code == 1
    expect ended.stdout == """
      Checked 15 passes against 3 rules, and excluded 0.

      Refused to fit.
        The passes have practically one temperature (15 °C), so its effect is unknown.
        Repeat light and heavy loads when it's at least 5 °C colder or warmer.
        That's without these passes, which can't be relied on:
          line 3 (load 3000, reading 6214, 0 °C) is isolated: it's too far from the other passes to be checked
          line 9 (load 7000, reading 13949, 0 °C) is isolated: it's too far from the other passes to be checked
          line 15 (load 11000, reading 21812, 0 °C) is isolated: it's too far from the other passes to be checked

      """
  })
}

test "a far group may be at both ends, and an excluded pass doesn't bridge the gap" with scenarios {
  passes = logged("""
    3000,6229,0  3000,6231,0  3000,6272,-40
    3000,6099,15  3000,6162,30  3000,6042,30
    7000,14454,0  7000,14328,0  7000,14184,85
    7000,13931,15  7000,13770,30  7000,13679,30
    11000,22138,0  11000,22332,85  11000,21498,15
    11000,21691,15  11000,21409,30  11000,21276,30
    7000,13100,58,212,0
    """)
  with_tool(() => {
    expect report_of_fit(passes, isolated: [4, 10, 15], breaches: 1).contains("""
      Calibrated for loads of 3000 to 11000, at 0 to 30 °C:
      load = a + b * reading + c * temperature + d * reading * temperature
        a = -157.9123346
        b = 0.5032224705
        c = -1.616785743
        d = 0.0007660955329
      """)
  })
}

test "passes exactly as far out as the others' range is wide aren't far" with scenarios {
  passes = logged("""
    3000,6258,10  3000,6292,10  3000,6185,20
    3000,6240,20  7000,14080,10  7000,14080,10
    7000,14032,20  7000,13914,20  11000,21937,10
    11000,22020,10  11000,21715,20  11000,21593,20
    3000,6186,30  7000,13653,30  11000,21226,30
    """)
  with_tool(() => {
    expect report_of_fit(passes).contains("""
      Calibrated for loads of 3000 to 11000, at 10 to 30 °C:
      load = a + b * reading + c * temperature + d * reading * temperature
        a = -142.711048
        b = 0.497982821
        c = -4.384619996
        d = 0.001080446751
      """)
  })
}

test "passes a little further out are far, however well their readings agree" with scenarios {
  passes = logged("""
    3000,6258,10  3000,6292,10  3000,6185,20
    3000,6240,20  7000,14080,10  7000,14080,10
    7000,14032,20  7000,13914,20  11000,21937,10
    11000,22020,10  11000,21715,20  11000,21593,20
    3000,6184,30.5  7000,13644,30.5  11000,21210,30.5
    """)
  with_tool(() => {
    expect report_of_fit(passes, isolated: [14, 15, 16]).contains("""
      Calibrated for loads of 3000 to 11000, at 10 to 20 °C:
      load = a + b * reading + c * temperature + d * reading * temperature
        a = -153.548825
        b = 0.5009026999
        c = -3.526190418
        d = 0.0008548394426
      """)
  })
}

test "four passes are too many to be far" with scenarios {
  passes = logged("""
    3000,6213,20  3000,6225,20  3000,6198,20
    3000,6188,28  3000,6204,28  3000,6190,28
    7000,14009,20  7000,13844,20  7000,13908,20
    7000,13707,28  7000,13702,28  7000,13742,28
    11000,21620,20  11000,21640,20  11000,21650,20
    11000,21562,28  11000,21419,28  11000,21163,28
    3000,6306,0  3000,6281,0  11000,22243,0
    11000,22444,0
    """)
  with_tool(() => {
    expect report_of_fit(passes).contains("""
      Calibrated for loads of 3000 to 11000, at 0 to 28 °C:
      load = a + b * reading + c * temperature + d * reading * temperature
        a = -133.4403629
        b = 0.4979990494
        c = -4.748020826
        d = 0.001071275081
      """)
  })
}

test "three passes in fourteen are too large a share to be far" with scenarios {
  passes = logged("""
    3000,6270,10  3000,6160,20  3000,6189,20
    7000,14103,10  7000,14199,10  7000,13904,20
    7000,13792,20  11000,21975,10  11000,21812,10
    11000,21726,20  11000,21569,20  3000,6199,35
    7000,13618,35  11000,20997,35
    """)
  with_tool(() => {
    expect report_of_fit(passes).contains("""
      Calibrated for loads of 3000 to 11000, at 10 to 35 °C:
      load = a + b * reading + c * temperature + d * reading * temperature
        a = -129.5526243
        b = 0.4980622212
        c = -5.224842491
        d = 0.001131247194
      """)
  })
}

test "a dispute isn't blamed on a corner that only mistyped loads have opened" with scenarios {
  passes = logged("""
    30000,6231,0  3000,6370,0  3000,6256,15
    3000,6272,15  3000,6117,30  3000,6268,30
    70000,14529,0  7000,14200,0  7000,13576,15
    7000,14201,15  7000,13617,30  7000,13692,30
    11000,21584,0  11000,23318,0  11000,21520,15
    11000,22190,15  11000,20430,30  11000,21034,30
    """)
  with_tool(() => {
    refusal = refusal_for(passes)
    expect not refusal.contains("load 70000")
    expect refusal.contains("  line 14 (load 11000, reading 21584, 0 °C)\n")
    expect refusal.contains("  line 15 (load 11000, reading 23318, 0 °C)\n")
  })
}

test "two mistyped loads can't hide lockstep" with scenarios {
  passes = logged("""
    2000,4338,0  2800,5934,2  3600,7518,4
    4400,9114,6  0,10563,8  6000,12138,10
    0,13629,12  7600,15199,14  8400,16718,16
    9200,18205,18  10000,19667,20  10800,21126,22
    """)
  with_tool(() => {
    expect refusal_for(passes).contains("Check the sensor and the recorded loads")
  })
}

test "lockstep isn't fitted by cutting off its ends" with scenarios {
  passes = logged("""
    2000,4299,5.5  2500,5257,6.4  3000,6323,7.4  3500,7340,7.1
    4000,8228,8.3  4500,9150,9.8  5000,10177,11.4  5500,11159,14.2
    6000,12140,11.4  6500,13059,13.4  7000,13970,16.3  7500,14937,14.0
    8000,15914,16.7  8500,16770,17.1  9000,17740,19.0  9500,18687,20.1
    10000,19749,20.2  10500,20524,21.8  11000,21558,22.3  11500,22498,22.7
    """)
  with_tool(() => { expect refusal_for(passes).contains("move in lockstep") })
}

// Each load was run at one temperature. One reading of the thermometer in ten is 3 °C off.
test "lockstep isn't hidden by a thermometer's rare errors" with scenarios {
  passes = at([(2000.0, 5.0), (7000.0, 15.0), (12_000.0, 25.0)]).flat_map(pass => {
    errors = [-3.0, 3.0] + List.filled(18, 0.0)
    errors.map(error => Pass { ..pass, temperature: Finite(pass.temperature + error) })
  })

  with_tool(() => {
    expect refusal_for(passes).contains("move in lockstep (correlation 0.993)")
  })
}

test "many light passes don't make the heavy loads weigh too little" with scenarios {
  passes = logged("""
    1000,2165,0.3  1000,2372,14.6  1000,2039,29.8  1000,2466,0.1  1000,2998,14.7  1000,2013,30.0
    1000,1706,0.1  1000,2433,14.8  1000,2361,29.6  1000,2842,0.1  1000,2304,15.3  1000,2381,29.8
    1000,2242,-0.1  1000,2063,15.5  1000,2586,29.8  1000,1902,-0.2  1000,2691,15.7  1000,2397,29.5
    11000,22444,0.2  11000,21627,14.4  11000,21010,29.8  11000,22821,0.5  11000,21890,15.4  11000,21616,29.7
    """)
  with_tool(() => {
    write_passes(passes)
    expect run_command("{fit_command} --out scale.json").exit_code == 0
    saved = saved_calibration().coefficients
    expect saved.load(true_reading(11_000.0, 15.0), 15.0).is_near(11_000.0, 150.0)
  })
}

test "readings one step apart on a rounding display aren't in dispute" with scenarios {
  light = logged("3000,6280,0  3000,6240,15  3000,6160,30 ".repeat(5))
  heavy = logged("""
    11000,22280,0  11000,22280,0  11000,21760,15
    11000,21760,15  11000,21280,30  11000,21240,30
    """)
  with_tool(() => {
    expect report_of_fit(light + heavy).contains("of the 21 passes with weight")
  })
}

test "an empty scale that flickers doesn't put the loaded passes in dispute" with scenarios {
  passes = logged("""
    0,298,0.3  0,298,-0.4  0,298,-0.2  0,304,0.1  0,297,-0.3
    0,300,-0.0  0,408,15.1  0,404,14.8  0,406,14.6  0,406,15.1
    0,412,15.3  0,406,14.8  0,510,29.9  0,512,30.5  0,506,29.8
    0,512,29.8  0,515,30.7  0,508,29.5  5000,10317,0.2  5000,10574,-0.6
    5000,10154,14.8  5000,10009,15.5  5000,10013,30.4  5000,9988,29.7  11000,21788,-0.1
    11000,22274,0.0  11000,21992,14.6  11000,21933,15.2  11000,21170,30.7  11000,21023,29.6
    """)
  with_tool(() => {
    expect report_of_fit(passes).contains("of the 30 passes with weight")
  })
}

test "a mistyped load isn't taken for the load that's missing" with scenarios {
  passes = logged("""
    5000,10310,0  5000,10270,0  5000,10330,0  5000,10290,0
    5000,10140,15  50000,10110,15  5000,10090,15  5000,10120,15
    5000,9960,30  5000,9920,30  5000,9950,30  5000,9940,30
    """)
  with_tool(() => {
    refusal = refusal_for(passes)
    expect not refusal.contains("near load 50000")
    expect refusal.contains("The passes have practically one load (5000)")
    expect refusal.contains("line 7 (load 50000, reading 10110, 15 °C) is isolated")
  })
}

test "one truck on a cool day and another on a warm one give a true calibration" with scenarios {
  places =
    grid([8000.0], [1.0, 3.0, 5.0, 7.0, 9.0]) + grid([11_000.0], [21.0, 23.0, 25.0, 27.0, 29.0])
  with_tool(() => {
    _ = report_of_fit(in_pairs(places, 300.0))
    expect saved_calibration().coefficients.load(11_000.0, 1.0).is_near(11_000.0, 150.0)
  })
}

test "many more good passes at two corners don't spoil a good calibration" with scenarios {
  places = grid([3000.0, 7000.0, 11_000.0], [0.0, 15.0, 30.0])
    + grid([3000.0], [-2.0, -1.0, 0.0, 1.0, 2.0], 50)
    + grid([11_000.0], [28.0, 29.0, 30.0, 31.0, 32.0], 50)
  with_tool(() => {
    _ = report_of_fit(in_pairs(places, 150.0))
    expect saved_calibration().coefficients.load(11_000.0, 0.0).is_near(11_000.0, 150.0)
  })
}

test "on a quiet scale, a plainly wild reading gets no weight" with scenarios {
  (loads, wild, reading) = each(
    ([2000.0, 20_000.0, 40_000.0], [3][..], 2180.0),
    ([2000.0, 20_000.0, 40_000.0], [2, 3][..], 2300.0),
    ([3000.0, 7000.0, 11_000.0], [3][..], 3050.0),
  )
  var passes = in_pairs(grid(loads, [0.0, 15.0, 30.0]), 2.0)
  for line in wild { passes[line - 2].reading = Finite(reading) }
  with_tool(() => {
    _ = report_of_fit(passes, wild)
    expect saved_calibration().coefficients.load(loads[0], 0.0).is_near(loads[0], 4.0)
  })
}

// The readings on lines 6, 8 and 10 are 15% high.
test "nine passes are too few to show which readings are wild" with scenarios {
  passes = logged("""
    3000,6437,0  3000,6347,15  3000,6174,30
    7000,14314,0  7000,16061,15  7000,13719,30
    11000,25644,0  11000,21712,15  11000,24466,30
    """)
  with_tool(() => {
    expect refusal_for(passes)
      == "  There are too few usable passes: 9.\n  Add passes, to have at least 12.\n"
  })
}

fn twelve_passes(line_6: Str) -> List<Pass> {
  logged("""
    3000,6345,0  3000,6292,15  3000,6157,30
    5500,11341,0  {line_6}  5500,10875,30
    8500,17427,0  8500,16966,15  8500,16606,30
    11000,22375,0  11000,21819,15  11000,21275,30
    """)
}

test "a wild pass counts toward the twelve" with scenarios {
  with_tool(() => {
    expect report_of_fit(twelve_passes(line_6: "5500,0,15"), wild: [6]).contains("""
      Calibrated for loads of 3000 to 11000, at 0 to 30 °C:
      load = a + b * reading + c * temperature + d * reading * temperature
        a = -170.7551674
        b = 0.4988379966
        c = -3.109940364
        d = 0.001006104092

      Remaining errors (fitted minus known load) of the 11 passes with weight:
        root mean square  12.7
        mean absolute     11.0
        largest           22.5 on line 8
      1 pass got no weight:
        line 6 is wild: it disagrees with the other passes
      """)
  })
}

test "a far pass doesn't count toward the twelve, and is named" with scenarios {
  with_tool(() => {
    expect refusal_for(twelve_passes(line_6: "5500,11062,85")).lines() == [
      "  There are too few usable passes: 11.",
      "  Add passes, to have at least 12.",
      "  That's without these passes, which can't be relied on:",
      "    line 6 (load 5500, reading 11062, 85 °C) is isolated: it's too far from the other passes to be checked",
    ]
  })
}

test "a fit needs twelve passes, which may be wild but not excluded or far" with scenarios {
  set_time_limit(120s)
  count = each(4..15)
  var rng = random.new(count)
  places =
    List.filled_by(count, index => { (2000.0 + 4000.0 * F64(index % 3), 30.0 * F64(index % 2)) })

  with_tool(() => {
    for far_count in 0..=count / 4 {
      var passes = with_noise(at(places), 20.0, edit rng)
      if rng.below(2) == 0 { passes[4 % count].reading = 0.0 }
      far = at(grid([6000.0], [85.0], far_count))
      write_passes(passes + far + logged("6000,12000,15,200,0 ".repeat(rng.below(13))))
      write_file("scale.json", "the last one")
      ended = run_command("{fit_command} --out scale.json")
      expect ended.exit_code == if count < 12 { 1 } else { 0 }
      expect (read_file("scale.json") == "the last one") == (count < 12)
      expect ended.stdout.count(" is isolated: ") == far_count
      expect ended.stdout.contains("passes: {count}.\n  Add passes, to have at least 12.\n")
        == (count < 12)
    }
  })
}

// All 18 passes ran at 15 °C.
test "a rule keeps a stuck thermometer from supplying a second temperature" with scenarios {
  passes = logged("""
    3000,6268,15  3000,6335,85  3000,6208,15  3000,6320,15  3000,6247,85  3000,6247,15
    7000,14140,15  7000,14038,15  7000,14027,15  7000,14072,15  7000,14095,15  7000,14027,15
    11000,21830,15  11000,21739,85  11000,21775,15  11000,21771,15  11000,21719,85  11000,21708,15
    """)
  with_tool(() => {
    write_passes(passes)
    write_file("rules.txt", "speed > 0\nspeed <= 130\ntemperature <= 60\n")
    ended = run_command(fit_command)
    expect ended.exit_code == 1
    expect ended.stdout == """
      Checked 18 passes against 3 rules, and excluded 4.
        line 3: temperature is 85, which breaks "temperature <= 60"
        line 6: temperature is 85, which breaks "temperature <= 60"
        line 15: temperature is 85, which breaks "temperature <= 60"
        line 18: temperature is 85, which breaks "temperature <= 60"

      Refused to fit.
        The passes have practically one temperature (15 °C), so its effect is unknown.
        Repeat light and heavy loads when it's at least 5 °C colder or warmer.

      """
  })
}

test "temperature rules work as others do, and apply doesn't use them" with scenarios {
  passes = logged("""
    3000,6431,-10  3000,6457,-10  3000,6267,50  3000,6315,10  3000,6222,30  3000,6193,30
    7000,14687,-10  7000,14538,-10  7000,14141,50,212,0  7000,14096,40  7000,13673,30  7000,13707,30
    11000,22769,-10  11000,22781,-10  11000,22010,-10.5  11000,22112,10  11000,21313,30  11000,21174,30
    """)
  with_tool(() => {
    write_passes(passes)
    write_file(
      "rules.txt",
      """
        thermometer: temperature < 40  # it was never that warm
        speed <= 130
        temperature >= -10
        """,
    )
    ended = run_command("{fit_command} --out scale.json")
    expect ended.exit_code == 0
    expect ended.stdout == """
      Checked 18 passes against 3 rules, and excluded 4.
        line 4: temperature is 50, which breaks "thermometer: temperature < 40"
        line 10: temperature is 50, which breaks "thermometer: temperature < 40"
        line 10: speed is 212, which breaks "speed <= 130"
        line 11: temperature is 40, which breaks "thermometer: temperature < 40"
        line 16: temperature is -10.5, which breaks "temperature >= -10"

      line   load  reading  temperature   fitted  error  weight
         2   3000     6431          -10   2994.3   -5.7    0.99
         3   3000     6457          -10   3007.1    7.1    0.99
         5   3000     6315           10   2998.6   -1.4    1.00
         6   3000     6222           30   3010.2   10.2    0.98
         7   3000     6193           30   2994.7   -5.3    0.99
         8   7000    14687          -10   7032.7   32.7    0.94
         9   7000    14538          -10   6959.8  -40.2    0.91
        12   7000    13673           30   6974.6  -25.4    0.97
        13   7000    13707           30   6992.7   -7.3    1.00
        14  11000    22769          -10  10985.9  -14.1    0.99
        15  11000    22781          -10  10991.8   -8.2    1.00
        17  11000    22112           10  11064.7   64.7    0.91
        18  11000    21313           30  11039.7   39.7    0.97
        19  11000    21174           30  10965.7  -34.3    0.98

      Calibrated for loads of 3000 to 11000, at -10 to 30 °C:
      load = a + b * reading + c * temperature + d * reading * temperature
        a = -188.5935546
        b = 0.49987312
        c = -3.727025014
        d = 0.001073319826

      Remaining errors (fitted minus known load) of the 14 passes with weight:
        root mean square  27.8
        mean absolute     21.1
        largest           64.7 on line 17

      """

    write_file("new.csv", "reading,temperature\n14000,-10\n14000,35\n14000,50\n")
    expect run_command("apply scale.json new.csv").stdout == """
      reading,temperature,estimated_load,warning
      14000,-10,6696.6356,
      14000,35,7205.110965,temperature outside the calibrated range
      14000,50,7374.602753,temperature outside the calibrated range

      """
  })
}

// The limits may be met exactly. Without them, the passes at -20 and 50 °C would get weight.
test "any number of passes outside my temperature limits are listed, and have no influence"
    with scenarios {
  set_time_limit(120s)
  (above, below) = each((">", "<"), (">", "<="), (">=", "<"), (">=", "<="))
  var rng = random.new(each(0..3))
  (lower, upper) = ("cold: temperature {above} -10", "temperature {below} 40.5")
  strays = List.filled_by(rng.below(30), _ => {
    [-127.0, -20.0, -10.1, -10.0, 40.5, 40.6, 50.0, 85.0][rng.below(8)]
  })

  // Excluded passes mustn't change whether the two at 35 °C are far.
  temperatures = [8.0, 14.0, 20.0, 8.0, 14.0, 20.0, 35.0] + strays
  var passes = with_noise(at(grid([3000.0, 11_000.0], temperatures)), 20.0, edit rng)
  rng.shuffle(edit passes)

  var possible = List<Pass>(), list = ""
  for index, pass in passes {
    is_too_cold = pass.temperature < -10.0 or (pass.temperature == -10.0 and above == ">")
    is_too_warm = pass.temperature > 40.5 or (pass.temperature == 40.5 and below == "<")
    if is_too_cold or is_too_warm {
      rule = if is_too_cold { lower } else { upper }
      list.add("  line {index + 2}: temperature is {pass.temperature}, which breaks \"{rule}\"\n")
    } else {
      possible.push(pass)
    }
  }

  with_tool(() => {
    write_passes(possible)
    expect run_command("{fit_command} --out without.json").exit_code == 0
    write_passes(passes)
    write_file("rules.txt", "{lower}  # a comment\n{upper}\n")
    ended = run_command("{fit_command} --out with.json")
    expect ended.exit_code == 0 and ended.stdout.contains(".\n{list}\nline ")
    expect read_file("with.json") == read_file("without.json")
  })
}

test "a pager that's closed early gets no message, and the calibration is saved" with scenarios {
  with_tool(() => {
    write_passes(steady_passes)
    expect run_command("{fit_command} --out good.json").exit_code == 0
    paged = start_command("{fit_command} --out scale.json")
    paged.close_output()
    expect paged.wait_for_exit(10s) == 141 and paged.stderr() == ""
    expect read_file("scale.json") == read_file("good.json")
  })
}

// The first sync is of the new file, and the second is of its folder, after the rename.
test "a save that fails after it has replaced the calibration says so" with scenarios {
  with_tool(() => {
    write_passes(steady_passes)
    write_file("scale.json", "the last one")
    main_host().set_disk_fault(:error_after(1))
    ended = run_command("{fit_command} --out scale.json")
    expect ended.exit_code == 3 and read_file("scale.json") != "the last one"
    expect ended.stderr.ends_with("; the new calibration was saved to scale.json\n")
  })
}

test "whichever call fails, an error says that the calibration was saved just if it was"
    with scenarios {
  set_time_limit(120s)
  (had_one, is_output_lost) = (each(true, false), each(true, false))
  with_tool(() => {
    write_passes(steady_passes)
    expect run_command("{fit_command} --out good.json").exit_code == 0
    var calls = 0
    loop {
      out = "scale{calls}.json"
      if had_one { write_file(out, "the last one") }
      before = read_file(out)
      main_host().edit_disk(disk => disk.failing_calls = [calls])
      if is_output_lost { Stdout.flush.answer_next(:failed(:full)) }
      ended = run_command("{fit_command} --out {out}")
      has_failed = main_host().edit_disk(disk => replace(edit disk.failing_calls, []).is_empty())

      is_saved = read_file(out) == read_file("good.json")
      expect is_saved or read_file(out) == before
      expect ended.stderr.ends_with("; the new calibration was saved to {out}\n")
        == (is_saved and ended.exit_code != 0)
      if not has_failed {
        expect is_saved and ended.exit_code == if is_output_lost { 3 } else { 0 }
        break
      }

      calls += 1
    }

    expect calls > 10
  })
}

test "a disk that dies during the save never hides that the calibration was replaced"
    with scenarios {
  set_time_limit(120s)
  with_tool(() => {
    write_passes(steady_passes)
    var calls = 0, doubtful_saves = 0
    loop {
      out = "scale{calls}.json"
      write_file(out, "the last one")
      main_host().edit_disk(disk => disk.failing_calls = [calls] + List.filled(100, 0))
      ended = run_command("{fit_command} --out {out}")
      main_host().edit_disk(disk => disk.failing_calls = [])
      if ended.exit_code == 0 { break }
      if read_file(out) != "the last one" {
        expect ended.exit_code == 3
        expect ended.stderr.ends_with("; the new calibration may have been saved to {out}\n")
        doubtful_saves += 1
      }

      calls += 1
    }

    expect doubtful_saves > 0
  })
}

const verify_command = "verify scale.json passes.csv --rules rules.txt"
const failed_verification = "axlecal: the scale failed verification\n"

const refused_verification =
  "axlecal: these passes can't support a verification, for the reason in the report\n"

// Writes the files that `verify_command` names.
fn write_verification(passes: [Pass]) {
  write_file(
    "scale.json",
    `{"coefficients":{"intercept":-100,"reading":0.5,"temperature":-2,"product":0.001},`
      + `"readings":{"low":5500,"high":23000},"temperatures":{"low":0,"high":30}}`,
  )
  write_passes(passes)
  write_file("rules.txt", "speed > 0\nspeed <= 130\nabs(acceleration) <= 3\ntemperature <= 45\n")
}

test "a verification reports its exclusions, passes, groups and verdict" with scenarios {
  passes = logged("""
    3000,6214,4,50,0.2 7000,13923,4,50,0.2 11000,22498,4,50,0.2 20000,9000,4,212,-6.5
    3000,6054,15,50,0.2 7000,14062,15,50,0.2 11000,21142,15,50,0.2 0,260,15,50,0.2
    3000,6025,24,50,0.2 7000,13521,24,50,0.2 11000,21506,24,50,0.2 3000,5837,34,50,0.2
    7000,13764,34,50,0.2 11000,20790,34,50,0.2 7000,14000,85,50,0.2
    """)
  with_tool(() => {
    write_verification(passes)
    expect run_command("{verify_command} --tolerance 5") == CommandResult {
      exit_code: 0,
      stdout: """
        Checked 15 passes against 4 rules, and excluded 2.
          line 5: speed is 212, which breaks "speed <= 130"
          line 5: abs(acceleration) is 6.5, which breaks "abs(acceleration) <= 3"
          line 16: temperature is 85, which breaks "temperature <= 45"

        line   load  reading  temperature  estimate   error  percent
           2   3000     6214            4    3023.9    23.9     0.80
           3   7000    13923            4    6909.2   -90.8    -1.30
           4  11000    22498            4   11231.0   231.0     2.10
           6   3000     6054           15    2987.8   -12.2    -0.41
           7   7000    14062           15    7111.9   111.9     1.60
           8  11000    21142           15   10758.1  -241.9    -2.20
           9      0      260           15       3.9     3.9        -  empty
          10   3000     6025           24    3009.1     9.1     0.30
          11   7000    13521           24    6937.0   -63.0    -0.90
          12  11000    21506           24   11121.1   121.1     1.10
          13   3000     5837           34    2949.0   -51.0    -1.70  extrapolated
          14   7000    13764           34    7182.0   182.0     2.60  extrapolated
          15  11000    20790           34   10933.9   -66.1    -0.60  extrapolated

        Judged 12 passes with loads of 3000 to 11000, at 4 to 34 °C:
        group  passes  misses  mean percent
          all      12       0          0.12
        light       4       0         -0.25
        heavy       8       0          0.30
         cold       3       0          0.53
         warm       9       0         -0.02

        Within 5%: 12 of 12 passes, with 12 needed for 95%.
        Verdict: pass

        """,
    }
  })
}

test "a failed verification names each group that's off" with scenarios {
  passes = logged("""
    3000,6231,2,50,0.2 11000,21834,2,50,0.2 3000,6274,6,50,0.2 11000,21873,6,50,0.2
    3000,6196,12,50,0.2 11000,21255,12,50,0.2 3000,6471,22,50,0.2 11000,22740,22,50,0.2
    3000,6484,26,50,0.2 11000,22414,26,50,0.2 3000,6551,28,50,0.2 11000,22566,28,50,0.2
    """)
  with_tool(() => {
    write_verification(passes)
    expect run_command("{verify_command} --tolerance 5") == CommandResult {
      exit_code: 4,
      stdout: """
        Checked 12 passes against 4 rules, and excluded 0.

        line   load  reading  temperature  estimate   error  percent
           2   3000     6231            2    3024.0    24.0     0.80
           3  11000    21834            2   10856.7  -143.3    -1.30
           4   3000     6274            6    3062.6    62.6     2.09
           5  11000    21873            6   10955.7   -44.3    -0.40
           6   3000     6196           12    3048.4    48.4     1.61
           7  11000    21255           12   10758.6  -241.4    -2.19
           8   3000     6471           22    3233.9   233.9     7.80  miss
           9  11000    22740           22   11726.3   726.3     6.60  miss
          10   3000     6484           26    3258.6   258.6     8.62  miss
          11  11000    22414           26   11637.8   637.8     5.80  miss
          12   3000     6551           28    3302.9   302.9    10.10  miss
          13  11000    22566           28   11758.8   758.8     6.90  miss

        Judged 12 passes with loads of 3000 to 11000, at 2 to 28 °C:
        group  passes  misses  mean percent
          all      12       6          3.87
        light       6       3          5.17
        heavy       6       3          2.57
         cold       6       0          0.10
         warm       6       6          7.64

        Within 5%: 6 of 12 passes, with 12 needed for 95%.
        Too many light passes missed: 3 of 6.
        Too many heavy passes missed: 3 of 6.
        Too many warm passes missed: 6 of 6.
        Verdict: fail

        """,
      stderr: failed_verification,
    }
  })
}

test "a refusal to verify names each gap" with scenarios {
  passes = logged("""
    10000,20214,4,50,0.2 11000,21756,4,50,0.2 10000,20327,8,50,0.2 11000,21795,8,50,0.2
    10000,19946,16,50,0.2 11000,21105,16,0,0.2 10000,19490,22,50,0.2 11000,21159,22,50,0.2
    10000,19510,26,50,0.2 11000,20846,26,50,0.2 10000,19727,28,50,0.2 11000,21004,28,50,0.2
    0,260,16,50,0.2
    """)
  with_tool(() => {
    write_verification(passes)
    expect run_command("{verify_command} --tolerance 5") == CommandResult {
      exit_code: 1,
      stdout: """
        Checked 13 passes against 4 rules, and excluded 1.
          line 7: speed is 0, which breaks "speed > 0"

        Refused to verify.
          There are too few passes with a load: 11.
          Add passes, to have at least 12.
          The passes have practically one load (10000 to 11000), so other loads are unchecked.
          Add passes with another load. The lightest has to be at least 10% below the heaviest.

        """,
      stderr: refused_verification,
    }
  })
}

test "a mistyped load doesn't hide bad heavy passes among the light ones" with scenarios {
  passes = logged("""
    3000,6214,4,50,0 3000,6049,9,50,0 3000,6176,18,50,0 3000,5970,26,50,0
    3000,6262,4,50,0 3000,5996,9,50,0 3000,6071,18,50,0 3000,5941,26,50,0
    3000,6232,4,50,0 3000,6026,9,50,0 3000,6164,18,50,0 3000,5958,26,50,0
    11000,17933,9,50,0 11000,17190,26,50,0 30000,6077,18,50,0
    """)
  with_tool(() => {
    write_verification(passes)
    expect run_command("{verify_command} --tolerance 5 --require 80") == CommandResult {
      exit_code: 4,
      stdout: """
        Checked 15 passes against 4 rules, and excluded 0.

        line   load  reading  temperature  estimate     error  percent
           2   3000     6214            4    3023.9      23.9     0.80
           3   3000     6049            9    2960.9     -39.1    -1.30
           4   3000     6176           18    3063.2      63.2     2.11
           5   3000     5970           26    2988.2     -11.8    -0.39
           6   3000     6262            4    3048.0      48.0     1.60
           7   3000     5996            9    2934.0     -66.0    -2.20
           8   3000     6071           18    3008.8       8.8     0.29
           9   3000     5941           26    2973.0     -27.0    -0.90
          10   3000     6232            4    3032.9      32.9     1.10
          11   3000     6026            9    2949.2     -50.8    -1.69
          12   3000     6164           18    3057.0      57.0     1.90
          13   3000     5958           26    2981.9     -18.1    -0.60
          14  11000    17933            9    9009.9   -1990.1   -18.09  miss
          15  11000    17190           26    8889.9   -2110.1   -19.18  miss
          16  30000     6077           18    3011.9  -26988.1   -89.96  miss

        Judged 15 passes with loads of 3000 to 30000, at 4 to 26 °C:
        group  passes  misses  mean percent
          all      15       3         -8.44
        light      12       0          0.06
        heavy       3       3        -42.41
         cold       7       1         -2.83
         warm       8       2        -13.34

        Within 5%: 12 of 15 passes, with 12 needed for 80%.
        Too many heavy passes missed: 3 of 3.
        Verdict: fail

        """,
      stderr: failed_verification,
    }
  })
}

test "a mistyped load doesn't supply a verification's second load" with scenarios {
  passes = logged("""
    3000,6214,4,50,0 3000,6049,9,50,0 3000,6176,18,50,0 3000,5970,26,50,0
    3000,6262,4,50,0 3000,5996,9,50,0 3000,6071,18,50,0 3000,5941,26,50,0
    3000,6232,4,50,0 3000,6026,9,50,0 3000,6164,18,50,0 3000,5958,26,50,0
    3000,6214,4,50,0 3000,6049,9,50,0 3000,6176,18,50,0 3000,5970,26,50,0
    3000,6262,4,50,0 3000,5996,9,50,0 3000,6071,18,50,0 30000,6015,26,50,0
    """)
  with_tool(() => {
    write_verification(passes)
    expect run_command("{verify_command} --tolerance 5") == CommandResult {
      exit_code: 1,
      stdout: """
        Checked 20 passes against 4 rules, and excluded 0.

        Refused to verify.
          Apart from the lightest and the heaviest, the passes have practically one load (3000).
          Check those two loads, or add at least two passes with another load.

        """,
      stderr: refused_verification,
    }
  })
}

test "the second lightest and second heaviest loads may be exactly 10% apart" with scenarios {
  passes = logged("""
    10000,20212,4,50,0 10000,19624,9,50,0 10000,19976,18,50,0 10000,19227,26,50,0
    10000,20376,4,50,0 10000,19443,9,50,0 10000,19624,18,50,0 10000,19126,26,50,0
    10000,20274,4,50,0 10000,19547,9,50,0 9000,18053,9,50,0 9000,17213,26,50,0
    1000,19647,18,50,0
    """)
  with_tool(() => {
    write_verification(passes)
    expect run_command("{verify_command} --tolerance 5 --require 90") == CommandResult {
      exit_code: 0,
      stdout: """
        Checked 13 passes against 4 rules, and excluded 0.

        line   load  reading  temperature  estimate   error  percent
           2  10000    20212            4   10078.8    78.8     0.79
           3  10000    19624            9    9870.6  -129.4    -1.29
           4  10000    19976           18   10211.6   211.6     2.12
           5  10000    19227           26    9961.4   -38.6    -0.39
           6  10000    20376            4   10161.5   161.5     1.62
           7  10000    19443            9    9778.5  -221.5    -2.22
           8  10000    19624           18   10029.2    29.2     0.29
           9  10000    19126           26    9908.3   -91.7    -0.92
          10  10000    20274            4   10110.1   110.1     1.10
          11  10000    19547            9    9831.4  -168.6    -1.69
          12   9000    18053            9    9071.0    71.0     0.79
          13   9000    17213           26    8902.0   -98.0    -1.09
          14   1000    19647           18   10041.1  9041.1   904.11  miss

        Judged 13 passes with loads of 1000 to 10000, at 4 to 26 °C:
        group  passes  misses  mean percent
          all      13       1         69.48
        light       3       1        301.27
        heavy      10       0         -0.06
         cold       7       0         -0.13
         warm       6       1        150.69

        Within 5%: 12 of 13 passes, with 12 needed for 90%.
        Verdict: pass

        """,
    }
  })
}

test "a refusal of too few passes doesn't go on to their second load" with scenarios {
  passes = logged("""
    3000,6214,4,50,0 3000,6049,9,50,0 3000,6176,18,50,0 3000,5970,26,50,0
    3000,6262,4,50,0 3000,5996,9,50,0 3000,6071,18,50,0 3000,5941,26,50,0
    3000,6232,4,50,0 3000,6026,9,50,0 30000,6015,26,50,0
    """)
  with_tool(() => {
    write_verification(passes)
    expect run_command("{verify_command} --tolerance 5") == CommandResult {
      exit_code: 1,
      stdout: """
        Checked 11 passes against 4 rules, and excluded 0.

        Refused to verify.
          There are too few passes with a load: 11.
          Add passes, to have at least 12.

        """,
      stderr: refused_verification,
    }
  })
}

// Twelve passes that the scale in `write_verification` weighs exactly.
const exact_passes: List<Pass> = logged("3000,6200,0  11000,22200,0 ".repeat(6))

test "verify takes just the tolerances and shares that make sense" with scenarios {
  with_tool(() => {
    write_verification(exact_passes)
    for options in ["100", "0.001", "5 --require 1", "5 --require 100"] {
      expect run_command("{verify_command} --tolerance {options}").exit_code == 0
    }

    for value in ["0", "-5", "100.01", "NaN", "inf", "1e999", "5%", ""] {
      ended = run_command("{verify_command} --tolerance={value}")
      expect ended.exit_code == 2 and ended.stdout == "" and ended.stderr.contains("tolerance")
    }

    for value in ["95.5", "0", "-1", "101", "most", ""] {
      ended = run_command("{verify_command} --tolerance 5 --require={value}")
      expect ended.exit_code == 2 and ended.stdout == "" and ended.stderr.contains("require")
    }

    for command in [verify_command, "verify scale.json passes.csv --tolerance 5"] {
      ended = run_command(command)
      expect ended.exit_code == 2 and ended.stdout == ""
    }
  })
}

test "verify names a damaged file, and prints no report" with scenarios {
  with_tool(() => {
    write_verification(exact_passes)
    name = each("scale.json", "passes.csv", "rules.txt")
    write_file(name, "{read_file(name) else panic("it was written")}oops\n")
    ended = run_command("{verify_command} --tolerance 5")
    expect ended.exit_code == 2 and ended.stdout == ""
    expect ended.stderr.starts_with("axlecal: {name}")
  })
}

test "a dropout counts as a miss, and passes exactly at the tolerance don't" with scenarios {
  passes = logged("""
    3000,6620,0,50,0.2 5000,9500,0,50,0.2 9000,18578,0,50,0.2 11000,22112,0,50,0.2
    3000,6228,8,50,0.2 5000,9854,8,50,0.2 9000,17998,8,50,0.2 11000,21687,8,50,0.2
    3000,6134,16,50,0.2 5000,9781,16,50,0.2 9000,0,16,50,0.2 11000,21446,16,50,0.2
    3000,6052,22,50,0.2 5000,9749,22,50,0.2 9000,17845,22,50,0.2 11000,20843,22,50,0.2
    3000,6017,28,50,0.2 5000,9746,28,50,0.2 9000,17580,28,50,0.2 11000,20816,28,50,0.2
    """)
  with_tool(() => {
    write_verification(passes)
    expect run_command("{verify_command} --tolerance 7") == CommandResult {
      exit_code: 0,
      stdout: """
        Checked 20 passes against 4 rules, and excluded 0.

        line   load  reading  temperature  estimate    error  percent
           2   3000     6620            0    3210.0    210.0     7.00
           3   5000     9500            0    4650.0   -350.0    -7.00
           4   9000    18578            0    9189.0    189.0     2.10
           5  11000    22112            0   10956.0    -44.0    -0.40
           6   3000     6228            8    3047.8     47.8     1.59
           7   5000     9854            8    4889.8   -110.2    -2.20
           8   9000    17998            8    9027.0     27.0     0.30
           9  11000    21687            8   10901.0    -99.0    -0.90
          10   3000     6134           16    3033.1     33.1     1.10
          11   5000     9781           16    4915.0    -85.0    -1.70
          12   9000        0           16    -132.0  -9132.0  -101.47  miss, extrapolated
          13  11000    21446           16   10934.1    -65.9    -0.60
          14   3000     6052           22    3015.1     15.1     0.50
          15   5000     9749           22    4945.0    -55.0    -1.10
          16   9000    17845           22    9171.1    171.1     1.90
          17  11000    20843           22   10736.0   -264.0    -2.40
          18   3000     6017           28    3021.0     21.0     0.70
          19   5000     9746           28    4989.9    -10.1    -0.20
          20   9000    17580           28    9126.2    126.2     1.40
          21  11000    20816           28   10834.8   -165.2    -1.50

        Judged 20 passes with loads of 3000 to 11000, at 0 to 28 °C:
        group  passes  misses  mean percent
          all      20       1         -5.14
        light      10       0         -0.13
        heavy      10       1        -10.16
         cold       8       0          0.06
         warm      12       1         -8.61

        Within 7%: 19 of 20 passes, with 19 needed for 95%.
        Verdict: pass

        """,
    }
  })
}

test "a far pass is judged, and a miss goes by its unrounded percent" with scenarios {
  passes = logged("""
    3000,6249,0,50,0.2 7000,14018,0,50,0.2 11000,19999.6,0,50,0.2 3000,6108,8,50,0.2
    7000,14226,8,50,0.2 11000,21406,8,50,0.2 3000,6087,16,50,0.2 7000,13700,16,50,0.2
    11000,21808,16,50,0.2 3000,5926,22,50,0.2 7000,14033,22,50,0.2 11000,21221,22,50,0.2
    3000,6021,26,50,0.2 7000,13450,26,50,0.2 11000,21599,26,50,0.2 3000,5840,28,50,0.2
    7000,13647,28,50,0.2 11000,21088,28,50,0.2 7000,12548,85,50,0.2
    """)
  with_tool(() => {
    write_verification(passes)
    write_file("rules.txt", "")
    expect run_command("{verify_command} --tolerance 10") == CommandResult {
      exit_code: 4,
      stdout: """
        Checked 19 passes against 0 rules, and excluded 0.

        line   load  reading  temperature  estimate    error  percent
           2   3000     6249            0    3024.5     24.5     0.82
           3   7000    14018            0    6909.0    -91.0    -1.30
           4  11000  19999.6            0    9899.8  -1100.2   -10.00  miss
           5   3000     6108            8    2986.9    -13.1    -0.44
           6   7000    14226            8    7110.8    110.8     1.58
           7  11000    21406            8   10758.2   -241.8    -2.20
           8   3000     6087           16    3008.9      8.9     0.30
           9   7000    13700           16    6937.2    -62.8    -0.90
          10  11000    21808           16   11120.9    120.9     1.10
          11   3000     5926           22    2949.4    -50.6    -1.69
          12   7000    14033           22    7181.2    181.2     2.59
          13  11000    21221           22   10933.4    -66.6    -0.61
          14   3000     6021           26    3015.0     15.0     0.50
          15   7000    13450           26    6922.7    -77.3    -1.10
          16  11000    21599           26   11209.1    209.1     1.90
          17   3000     5840           28    2927.5    -72.5    -2.42
          18   7000    13647           28    7049.6     49.6     0.71
          19  11000    21088           28   10978.5    -21.5    -0.20
          20   7000    12548           85    7070.6     70.6     1.01  extrapolated

        Judged 19 passes with loads of 3000 to 11000, at 0 to 85 °C:
        group  passes  misses  mean percent
          all      19       1         -0.54
        light       6       0         -0.49
        heavy      13       1         -0.57
         cold       6       1         -1.92
         warm      13       0          0.09

        Within 10%: 18 of 19 passes, with 19 needed for 95%.
        Verdict: fail

        """,
      stderr: failed_verification,
    }
  })
}

test "bad heavy passes fail a scale that has enough within the tolerance" with scenarios {
  passes = logged("""
    3000,6100,18,50,0.2 4000,7884,18,50,0.2 5000,10118,18,50,0.2 6000,11799,18,50,0.2
    3000,6147,18,50,0.2 4000,7815,18,50,0.2 5000,9944,18,50,0.2 6000,11741,18,50,0.2
    11000,20224,18,50,0.2 11000,21073,18,50,0.2 11000,20394,18,50,0.2 11000,20861,18,50,0.2
    """)
  with_tool(() => {
    write_verification(passes)
    expect run_command("{verify_command} --tolerance 4.5 --require 80") == CommandResult {
      exit_code: 4,
      stdout: """
        Checked 12 passes against 4 rules, and excluded 0.

        line   load  reading  temperature  estimate   error  percent
           2   3000     6100           18    3023.8    23.8     0.79
           3   4000     7884           18    3947.9   -52.1    -1.30
           4   5000    10118           18    5105.1   105.1     2.10
           5   6000    11799           18    5975.9   -24.1    -0.40
           6   3000     6147           18    3048.1    48.1     1.60
           7   4000     7815           18    3912.2   -87.8    -2.20
           8   5000     9944           18    5015.0    15.0     0.30
           9   6000    11741           18    5945.8   -54.2    -0.90
          10  11000    20224           18   10340.0  -660.0    -6.00  miss
          11  11000    21073           18   10779.8  -220.2    -2.00
          12  11000    20394           18   10428.1  -571.9    -5.20  miss
          13  11000    20861           18   10670.0  -330.0    -3.00

        Judged 12 passes with loads of 3000 to 11000, at 18 °C:
        group  passes  misses  mean percent
          all      12       2         -1.35
        light       8       0          0.00
        heavy       4       2         -4.05
         cold       0       0             -
         warm      12       2         -1.35

        Within 4.5%: 10 of 12 passes, with 10 needed for 80%.
        Too many heavy passes missed: 2 of 4.
        Verdict: fail

        """,
      stderr: failed_verification,
    }
  })
}

// The lines that were printed, without the padding that lines up their columns.
fn unpadded(report: Str) -> List<Text> { report.lines().map(line => line.words().list().join(" ")) }

test "verify shows what it can't compute as overflow, and counts it as a miss" with scenarios {
  with_tool(() => {
    write_verification(exact_passes + logged("3000,1e308,1e308  0,1e308,1e9  1e-308,6200,0"))
    write_file("rules.txt", "")
    ended = run_command("{verify_command} --tolerance 100")
    expect ended.exit_code == 4
    for line in [
      "14 3000 1e+308 1e+308 overflow overflow overflow miss, extrapolated",
      "15 0 1e+308 1000000000 overflow overflow - empty",
      "16 1e-308 6200 0 3000.0 3000.0 overflow miss",
      "all 14 2 overflow",
      "heavy 6 0 0.00",
    ] {
      expect unpadded(ended.stdout).has(line)
    }
  })
}

test "verify's estimates and extrapolations are apply's" with scenarios {
  places = grid([5499.0, 5500.0, 23_000.0, 23_001.0], [-0.1, 0.0, 30.0, 30.1])
  passes = at(places.map(((reading, temperature)) => (reading / 2.0, temperature)))
    .map(pass => Pass { ..pass, reading: Finite(2.0 * pass.load) })
  with_tool(() => {
    write_verification(passes)
    verified = run_command("{verify_command} --tolerance 5").stdout.lines()
    applied = run_command("apply scale.json passes.csv").stdout.lines()
    for index in 0..passes.size {
      (cells, columns) = (verified[index + 3].words().list(), applied[index + 1].split(',').list())
      expect (number(cells[4]) - number(columns[5])).abs() <= 0.0501
      expect cells.has("extrapolated") == not columns[6].is_empty()
    }
  })
}

// Were they judged, these would supply a load, move a midpoint, and sway the verdict either way.
test "excluded passes change nothing in a verification but their own list" with scenarios {
  (passes, exit_code) = each(
    (exact_passes, 0),
    (exact_passes + logged("3000,0,0"), 4),
    (logged("5000,10200,0 ".repeat(11)), 1),
  )
  excluded = logged(each("3000,6200,0,0,0 ", "900000,5,85,50,0 ").repeat(30))
  with_tool(() => {
    write_verification(passes)
    without = run_command("{verify_command} --tolerance 5")
    write_passes(passes + excluded)
    with_them = run_command("{verify_command} --tolerance 5")
    expect without.exit_code == exit_code and with_them.exit_code == exit_code
    expect with_them.stdout.count("which breaks") == 30
    expect with_them.stdout.cut_text("\n\n").1 == without.stdout.cut_text("\n\n").1

    // At the top of the file they renumber the table's rows, and change nothing after it.
    write_passes(excluded + passes)
    renumbered = run_command("{verify_command} --tolerance 5")
    heading = if exit_code == 1 { "Refused" } else { "Judged" }
    expect renumbered.exit_code == exit_code and renumbered.stdout.contains(heading)
    expect renumbered.stdout.cut_text(heading).1 == without.stdout.cut_text(heading).1
  })
}

const table_command = "fit passes.csv --rules rules.txt --table table.csv"
const named_rules = "moving forward: speed > 0   # not parked\ntop speed, km/h: speed <= 130\n"

test "a fit's table has every pass, with its error or the rules that it broke" with scenarios {
  passes_text = """
    load,reading,temperature,speed,acceleration
    3000,6341,2.2,62,0.1
    3000,6270,1.9,63,-0.2
    7000,14275,2.1,56,-0.2
    7000,14284,2.1,212,-6.5
    7000,14273,2.5,36,-0.2
    11000,22318,2.4,34,0.1
    11000,22290,1.6,59,0.4
    3000,6275,15.4,31,0
    3000,6267,15.1,57,0.4
    7000,65535,14.9,62,0.1
    7000,14014,15.3,56,0.1
    11000,21760,15.3,43,0.4
    11000,21840,85,58,-0.2
    11000,21791,14.7,38,0.8
    3000,6134,29.0,59,0.4
    3000,6169,29.1,63,0.4
    7000,13690,29.3,64,0.1
    7000,13740,29.4,45,0
    11000,21307,28.5,75,0.8
    11000,21330,28.8,38,0.4
    3000,6153,29.4,0,0.1

    """
  with_tool(() => {
    write_file("passes.csv", passes_text)
    write_file("rules.txt", "{named_rules}abs(acceleration) <= 3\n")
    ended = run_command("{table_command} --out scale.json")
    expect ended.exit_code == 0 and ended.stderr == ""
    expect ended.stdout == """
      Checked 21 passes against 3 rules, and excluded 2.
        line 5: speed is 212, which breaks "top speed, km/h: speed <= 130"
        line 5: abs(acceleration) is 6.5, which breaks "abs(acceleration) <= 3"
        line 22: speed is 0, which breaks "moving forward: speed > 0"

      line   load  reading  temperature   fitted    error  weight
         2   3000     6341          2.2   3013.9     13.9    0.96
         3   3000     6270          1.9   2977.4    -22.6    0.90
         4   7000    14275          2.1   6989.2    -10.8    0.98
         6   7000    14273          2.5   6992.6     -7.4    0.99
         7  11000    22318          2.4  11025.2     25.2    0.88
         8  11000    22290          1.6  10995.7     -4.3    1.00
         9   3000     6275         15.4   3019.1     19.1    0.93
        10   3000     6267         15.1   3014.1     14.1    0.96
        11   7000    65535         14.9  33491.7  26491.7    0.00  wild
        12   7000    14014         15.3   7001.7      1.7    1.00
        13  11000    21760         15.3  10988.2    -11.8    0.97
        14  11000    21840           85  12347.0   1347.0    0.00  isolated
        15  11000    21791         14.7  10992.9     -7.1    0.99
        16   3000     6134           29   2984.0    -16.0    0.96
        17   3000     6169         29.1   3002.8      2.8    1.00
        18   7000    13690         29.3   6982.3    -17.7    0.95
        19   7000    13740         29.4   7009.8      9.8    0.98
        20  11000    21307         28.5  10997.4     -2.6    1.00
        21  11000    21330         28.8  11015.1     15.1    0.96

      Calibrated for loads of 3000 to 11000, at 1.6 to 29.4 °C:
      load = a + b * reading + c * temperature + d * reading * temperature
        a = -156.3310061
        b = 0.4989241737
        c = -3.549021676
        d = 0.001028069806

      Remaining errors (fitted minus known load) of the 17 passes with weight:
        root mean square  13.7
        mean absolute     11.9
        largest           25.2 on line 7
      2 passes got no weight:
        line 11 is wild: it disagrees with the other passes
        line 14 is isolated: it's too far from the other passes to be checked

      """
    expect read_file("table.csv") == """
      line,load,reading,temperature,speed,acceleration,fitted,error,weight,status,broken_rules
      2,3000,6341,2.2,62,0.1,3013.9,13.9,0.96,used,
      3,3000,6270,1.9,63,-0.2,2977.4,-22.6,0.90,used,
      4,7000,14275,2.1,56,-0.2,6989.2,-10.8,0.98,used,
      5,7000,14284,2.1,212,-6.5,,,,excluded,"top speed, km/h: speed <= 130; abs(acceleration) <= 3"
      6,7000,14273,2.5,36,-0.2,6992.6,-7.4,0.99,used,
      7,11000,22318,2.4,34,0.1,11025.2,25.2,0.88,used,
      8,11000,22290,1.6,59,0.4,10995.7,-4.3,1.00,used,
      9,3000,6275,15.4,31,0,3019.1,19.1,0.93,used,
      10,3000,6267,15.1,57,0.4,3014.1,14.1,0.96,used,
      11,7000,65535,14.9,62,0.1,33491.7,26491.7,0.00,wild,
      12,7000,14014,15.3,56,0.1,7001.7,1.7,1.00,used,
      13,11000,21760,15.3,43,0.4,10988.2,-11.8,0.97,used,
      14,11000,21840,85,58,-0.2,12347.0,1347.0,0.00,isolated,
      15,11000,21791,14.7,38,0.8,10992.9,-7.1,0.99,used,
      16,3000,6134,29,59,0.4,2984.0,-16.0,0.96,used,
      17,3000,6169,29.1,63,0.4,3002.8,2.8,1.00,used,
      18,7000,13690,29.3,64,0.1,6982.3,-17.7,0.95,used,
      19,7000,13740,29.4,45,0,7009.8,9.8,0.98,used,
      20,11000,21307,28.5,75,0.8,10997.4,-2.6,1.00,used,
      21,11000,21330,28.8,38,0.4,11015.1,15.1,0.96,used,
      22,3000,6153,29.4,0,0.1,,,,excluded,moving forward: speed > 0

      """

    // It's written just as `apply` would write it.
    applied = run_command("apply scale.json table.csv").stdout.lines()
    expect read_file("table.csv")
      == applied.map(line => "{line.cut_last(',').0.cut_last(',').0}\n").join("")
  })
}

const seven_passes = """
  speed,acceleration,temperature,load,reading
  49,0.8,5,3000,6391
  59,0,5,7000,14283
  47.5,3.25,5.5,7000,14234
  59,-0.6,5,11000,22142
  41,0.4,25,3000,6091
  71,-0.2,25,7000,13860
  57,-0.2,25,11000,21465

  """

test "a refusal replaces the table too" with scenarios {
  with_tool(() => {
    write_file("passes.csv", seven_passes)
    write_file("rules.txt", "{named_rules}\"steady\": abs(acceleration) <= 3\n")
    write_file("table.csv", "the last table")
    ended = run_command(table_command)
    expect ended.exit_code == 1
    expect ended.stdout == """
      Checked 7 passes against 3 rules, and excluded 1.
        line 4: abs(acceleration) is 3.25, which breaks ""steady": abs(acceleration) <= 3"

      Refused to fit.
        There are too few usable passes: 6.
        Add passes, to have at least 12.

      """
    expect read_file("table.csv") == """
      line,load,reading,temperature,speed,acceleration,fitted,error,weight,status,broken_rules
      2,3000,6391,5,49,0.8,,,,unfitted,
      3,7000,14283,5,59,0,,,,unfitted,
      4,7000,14234,5.5,47.5,3.25,,,,excluded,\"\"\"steady"": abs(acceleration) <= 3"
      5,11000,22142,5,59,-0.6,,,,unfitted,
      6,3000,6091,25,41,0.4,,,,unfitted,
      7,7000,13860,25,71,-0.2,,,,unfitted,
      8,11000,21465,25,57,-0.2,,,,unfitted,

      """

    write_passes([])
    expect run_command(table_command).exit_code == 1
    expect read_file("table.csv")
      == "line,load,reading,temperature,speed,acceleration,fitted,error,weight,status,broken_rules\n"
  })
}

test "asking for a table changes nothing in the fit or the refusal" with scenarios {
  with_tool(() => {
    write_file(
      "passes.csv",
      each(csv_of(steady_passes + logged("5000,9,15,200,0")), seven_passes, csv_of([])),
    )
    expect run_command("{table_command} --out with.json")
      == run_command("{fit_command} --out without.json")
    expect read_file("with.json") == read_file("without.json")
  })
}

test "a mistake in the command or a file saves no table" with scenarios {
  (last_pass, last_rule, options, named) = each(
    ("3000,ERR,25,41,0.4\n", "", "", "reading"),
    ("", "not too fast\n", "", "rules.txt"),
    ("", "", "--out passes.csv", "--out"),
    ("", "", "--table other.csv", "--table"),
  )
  with_tool(() => {
    write_file("passes.csv", csv_of(steady_passes) + last_pass)
    write_file("rules.txt", rules_text + last_rule)
    write_file("table.csv", "the last table")
    ended = run_command("{table_command} {options}")
    expect ended.exit_code == 2 and ended.stdout == "" and ended.stderr.contains(named)
    expect read_file("table.csv") == "the last table"
  })
}

test "a table that can't be saved stops the report, and leaves the calibration alone"
    with scenarios {
  with_tool(() => {
    write_passes(each(steady_passes, []))
    write_file("scale.json", "the last one")
    expect run_command("{fit_command} --out scale.json --table no_such_folder/table.csv")
      == CommandResult {
        exit_code: 3,
        stderr: "axlecal: couldn't save the table: no_such_folder/table.csv: no such file or folder\n",
      }

    expect read_file("scale.json") == "the last one"
  })
}

test "the table never overwrites an input or --out, even a new one" with scenarios {
  passes = each(steady_passes, [])
  with_tool(() => {
    write_passes(passes)
    if each(true, false) { write_file("scale.json", "the last one") }
    before = read_file("scale.json")
    for name in ["passes.csv", "rules.txt", "scale.json"] {
      expect run_command("{fit_command} --out scale.json --table ./{name}")
        == bad_input("--table would overwrite {name}")
    }

    expect read_file("passes.csv") == csv_of(passes) and read_file("rules.txt") == rules_text
    expect read_file("scale.json") == before
  })
}

test "the table replaces any other file but a saved calibration" with scenarios {
  with_tool(() => {
    write_passes(steady_passes)
    expect run_command("{fit_command} --out scale.json").exit_code == 0
    before = read_file("scale.json")
    write_passes(each(steady_passes, []))
    expect run_command("{fit_command} --table scale.json {each("", "--out new.json")}")
      == bad_input("--table would overwrite the calibration in scale.json")
    expect read_file("scale.json") == before and read_file("new.json") is none

    others: List<List<u8>> = [[], [0xff, 0xfe], copy `{"site": 4}`.bytes]
    for contents in others {
      write_file("table.csv", contents)
      expect run_command(table_command) == run_command(fit_command)
      expect read_file("table.csv") is some(saved) and saved.starts_with("line,load,")
    }
  })
}

test "whatever fails, the table is the old one or the new one" with scenarios {
  set_time_limit(120s)
  with_tool(() => {
    write_passes(steady_passes)
    write_file("table.csv", "the last table")
    check_all_or_nothing(table_command)
  })
}

test "whichever call fails, there's no report or new calibration without the table" with scenarios {
  set_time_limit(120s)
  with_tool(() => {
    write_passes(steady_passes)
    expect run_command("{fit_command} --out good.json --table good.csv").exit_code == 0
    var calls = 0, unsaved_tables = 0
    loop {
      write_file("scale.json", "the last one")
      write_file("table.csv", "the last table")
      main_host().edit_disk(disk => disk.failing_calls = [calls])
      ended = run_command("{table_command} --out scale.json")
      has_failed = main_host().edit_disk(disk => replace(edit disk.failing_calls, []).is_empty())

      has_table = read_file("table.csv") == read_file("good.csv")
      has_calibration = read_file("scale.json") == read_file("good.json")
      expect has_table or read_file("table.csv") == "the last table"
      expect has_calibration or read_file("scale.json") == "the last one"
      expect ended.stderr.ends_with("; the new calibration was saved to scale.json\n")
        == (has_calibration and ended.exit_code != 0)
      if has_calibration or ended.stdout != "" or ended.exit_code == 0 { expect has_table }
      if ended.exit_code == 2 { expect not has_table }
      if ended.stderr.contains("couldn't save the table") {
        expect ended.exit_code == 3 and ended.stdout == "" and not has_calibration
        unsaved_tables += 1
      }

      if not has_failed { break }
      calls += 1
    }

    expect unsaved_tables > 0
  })
}

test "the table is saved even if a pager is closed early" with scenarios {
  with_tool(() => {
    write_passes(each(steady_passes, []))
    paged = start_command(table_command)
    paged.close_output()
    expect paged.wait_for_exit(10s) == 141 and read_file("table.csv") is not none
  })
}

// `--out` is in a missing folder, so only the table is saved.
fn table_for(passes: [Pass]) -> Text {
  write_passes(passes)
  ended = run_command("{table_command} --out no_such_folder/scale.json")
  expect ended.exit_code == 3 and ended.stdout == ""
  expect ended.stderr.contains("couldn't save the calibration")
  read_file("table.csv") else panic("it was saved")
}

test "a dropout is wild beside a large zero offset" with scenarios {
  passes = logged("""
    3000,1000000,0  3000,1006000,15  3000,1006000,30
    7000,1014000,0  7000,1014000,15  7000,1014000,30
    11000,1022000,0  11000,1022000,15  11000,1022000,30
    3000,1006000,0  3000,1006000,15  3000,1006000,30
    7000,1014000,0  7000,1014000,15  7000,1014000,30
    11000,1022000,0  11000,1022000,15  11000,1022000,30
    """)
  with_tool(() => {
    expect table_for(passes) == """
      line,load,reading,temperature,speed,acceleration,fitted,error,weight,status,broken_rules
      2,3000,1000000,0,50,0,0.0,-3000.0,0.00,wild,
      3,3000,1006000,15,50,0,3000.0,0.0,1.00,used,
      4,3000,1006000,30,50,0,3000.0,0.0,1.00,used,
      5,7000,1014000,0,50,0,7000.0,0.0,1.00,used,
      6,7000,1014000,15,50,0,7000.0,0.0,1.00,used,
      7,7000,1014000,30,50,0,7000.0,0.0,1.00,used,
      8,11000,1022000,0,50,0,11000.0,0.0,1.00,used,
      9,11000,1022000,15,50,0,11000.0,0.0,1.00,used,
      10,11000,1022000,30,50,0,11000.0,0.0,1.00,used,
      11,3000,1006000,0,50,0,3000.0,0.0,1.00,used,
      12,3000,1006000,15,50,0,3000.0,0.0,1.00,used,
      13,3000,1006000,30,50,0,3000.0,0.0,1.00,used,
      14,7000,1014000,0,50,0,7000.0,0.0,1.00,used,
      15,7000,1014000,15,50,0,7000.0,0.0,1.00,used,
      16,7000,1014000,30,50,0,7000.0,0.0,1.00,used,
      17,11000,1022000,0,50,0,11000.0,0.0,1.00,used,
      18,11000,1022000,15,50,0,11000.0,0.0,1.00,used,
      19,11000,1022000,30,50,0,11000.0,0.0,1.00,used,

      """
  })
}

test "on a scale with no noise, a reading that's 9% high is wild" with scenarios {
  passes = logged("""
    2000,2180,0  2000,2001,1  2000,2015,15
    2000,2016,16  2000,2029,29  2000,2030,30
    20000,20000,0  20000,20001,1  20000,20015,15
    20000,20016,16  20000,20029,29  20000,20030,30
    40000,40000,0  40000,40001,1  40000,40015,15
    40000,40016,16  40000,40029,29  40000,40030,30
    """)
  with_tool(() => {
    expect table_for(passes) == """
      line,load,reading,temperature,speed,acceleration,fitted,error,weight,status,broken_rules
      2,2000,2180,0,50,0,2180.0,180.0,0.00,wild,
      3,2000,2001,1,50,0,2000.0,0.0,1.00,used,
      4,2000,2015,15,50,0,2000.0,0.0,1.00,used,
      5,2000,2016,16,50,0,2000.0,0.0,1.00,used,
      6,2000,2029,29,50,0,2000.0,0.0,1.00,used,
      7,2000,2030,30,50,0,2000.0,0.0,1.00,used,
      8,20000,20000,0,50,0,20000.0,0.0,1.00,used,
      9,20000,20001,1,50,0,20000.0,0.0,1.00,used,
      10,20000,20015,15,50,0,20000.0,0.0,1.00,used,
      11,20000,20016,16,50,0,20000.0,0.0,1.00,used,
      12,20000,20029,29,50,0,20000.0,0.0,1.00,used,
      13,20000,20030,30,50,0,20000.0,0.0,1.00,used,
      14,40000,40000,0,50,0,40000.0,0.0,1.00,used,
      15,40000,40001,1,50,0,40000.0,0.0,1.00,used,
      16,40000,40015,15,50,0,40000.0,0.0,1.00,used,
      17,40000,40016,16,50,0,40000.0,0.0,1.00,used,
      18,40000,40029,29,50,0,40000.0,0.0,1.00,used,
      19,40000,40030,30,50,0,40000.0,0.0,1.00,used,

      """
  })
}
