// Helpers for the tests in tests/command/, which run the real main on a simulated machine. Each
// test opens its own scenario by `with_tool`, and the other helpers are called inside that.
import random
import server/scenarios { CommandResult, read_file, run_command, write_file }
import ./calibration
import ./made_up { at, grid, in_pairs, logged, true_reading, with_noise }
import ./passes { Pass }
import ./sheet { Finite }

pub const rules_text = "forward: speed > 0\nspeed <= 130\nabs(acceleration) <= 3\n"
pub const fit_command = "fit passes.csv --rules rules.txt"

pub fn with_tool(scene: fn()) {
  scenarios.run(main, autostart: false, files: [("rules.txt", rules_text)], scene)
}

pub fn csv_of(passes: [Pass]) -> Text {
  rows = passes.map(
    pass => "{pass.load},{pass.reading},{pass.temperature},{pass.speed},{pass.acceleration}\n"
  )
  "load,reading,temperature,speed,acceleration\n" + rows.join("")
}

pub fn write_passes(passes: [Pass]) { write_file("passes.csv", csv_of(passes)) }

pub fn saved_calibration() -> Calibration {
  calibration.decode(read_file("scale.json") else panic("it was saved"))
}

fn no_weight_line(line: Int, is_wild: Bool) -> Text {
  if is_wild {
    return "  line {line} is wild: it disagrees with the other passes"
  }

  "  line {line} is isolated: it's too far from the other passes to be checked"
}

// Expects a fit with this many breaches of the rules, in which just these lines get no weight.
// It's saved to scale.json, and this returns its report.
pub fn report_of_fit(
  passes: [Pass],
  wild: [Int] = [],
  isolated: [Int] = [],
  breaches: Int = 0,
) -> Text {
  write_passes(passes)
  ended = run_command("{fit_command} --out scale.json")
  expect ended.exit_code == 0 and ended.stdout.count("which breaks") == breaches

  expected = (wild + isolated).sorted().map(line => no_weight_line(line, is_wild: wild.has(line)))
  named = ended.stdout.lines().filter(line => line.starts_with("  line "))
  expect named[breaches..].join("\n") == expected.join("\n")
  ended.stdout
}

// Expects a refusal to fit, and returns the lines that explain it.
pub fn refusal_for(passes: [Pass]) -> Text {
  write_passes(passes)
  ended = run_command(fit_command)
  expect ended.exit_code == 1
  ended.stdout.cut_text("\n\nRefused to fit.\n").1 else panic("it was refused")
}

pub fn bad_input(message: Str) -> CommandResult {
  CommandResult { exit_code: 2, stderr: "axlecal: {message}\n" }
}

// Readings are twice the load, and off by 20 either way. The one on line 6 is wild.
pub const steady_passes: List<Pass> = logged("""
  2000,4020,0  2000,3980,0  2000,4020,30  2000,3980,30  2000,65535,30
  9000,18020,0  9000,17980,0  9000,18020,30  9000,17980,30
  2000,4020,15  2000,3980,15  9000,18020,15  9000,17980,15
  """)

test "a fit reports each pass, the coefficients and the remaining errors" with scenarios {
  with_tool(() => {
    write_passes(steady_passes)
    ended = run_command(fit_command)
    expect ended.exit_code == 0 and ended.stderr == ""
    for part in [
      "   2  2000     4020            0   2010.03     10.03    0.99\n",
      "   6  2000    65535           30  32767.27  30767.27    0.00  wild\n",
      "Calibrated for loads of 2000 to 9000, at 0 to 30 °C:\n",
      "  b = 0.49999",
      "of the 12 passes with weight:\n  root mean square  10.00\n  mean absolute     10.00\n",
      "1 pass got no weight:\n  line 6 is wild",
    ] {
      expect ended.stdout.contains(part)
    }
  })
}

test "each kind of refusal says what to do" with scenarios {
  square = grid([2000.0, 9000.0], [0.0, 30.0], 4)
  (passes, advice) = each(
    (at([]), "Add passes, to have at least 12."),
    (at(grid([2000.0, 9000.0], [20.0], 5)), "at least 12.\n  The passes have practically one temp"),
    (at(grid([2000.0, 9000.0], [20.0], 6)), "at least 5 °C colder or warmer"),
    (at(square[..4] + square[12..] + square[12..]), "heavy loads when it's cold"),
    (at(square[4..12] + square[4..12]), "light loads when it's cold"),
    (at(square[..12]), "two passes near load 9000 at 30 °C."),
    (
      at(square[..12]) + logged("9000,17000,30"),
      "line 14 (load 9000, reading 17000, 30 °C) is isolated",
    ),
    (
      at(square[..13]) + logged("9000,14000,30"),
      "line 15 (load 9000, reading 14000, 30 °C)\n  Repeat them",
    ),
    (at(square).map(pass => Pass { ..pass, reading: 777.0 }), "Check the sensor"),
  )
  with_tool(() => { expect refusal_for(passes).contains(advice) })
}

test "two thermometer glitches get no weight, and leave the calibration as it was" with scenarios {
  passes = logged("""
    3000,6280,-0.3  3000,6329,-0.3  3000,6203,14.8
    3000,6286,15.2  3000,6188,30.2  3000,6162,30.3
    7000,14206,0.2  7000,14199,0.6  7000,14057,85
    7000,14103,14.3  7000,13811,30.2  7000,13608,29.6
    11000,22253,85  11000,22067,0.4  11000,22013,15.4
    11000,21792,15.6  11000,21374,29.5  11000,20802,30.1
    """)
  with_tool(() => {
    expect report_of_fit(passes, isolated: [10, 14]) == """
      Checked 18 passes against 3 rules, and excluded 0.

      line   load  reading  temperature   fitted   error  weight
         2   3000     6280         -0.3   2987.8   -12.2    0.99
         3   3000     6329         -0.3   3012.5    12.5    0.99
         4   3000     6203         14.8   2980.8   -19.2    0.98
         5   3000     6286         15.2   3024.5    24.5    0.97
         6   3000     6188         30.2   3005.1     5.1    1.00
         7   3000     6162         30.3   2991.5    -8.5    1.00
         8   7000    14206          0.2   6974.7   -25.3    0.99
         9   7000    14199          0.6   6975.0   -25.0    0.99
        10   7000    14057           85   7699.9   699.9    0.00  isolated
        11   7000    14103         14.3   7056.5    56.5    0.97
        12   7000    13811         30.2   7052.2    52.2    0.97
        13   7000    13608         29.6   6939.0   -61.0    0.96
        14  11000    22253           85  12471.1  1471.1    0.00  isolated
        15  11000    22067          0.4  10931.1   -68.9    0.98
        16  11000    22013         15.4  11157.0   157.0    0.89
        17  11000    21792         15.6  11046.1    46.1    0.99
        18  11000    21374         29.5  11056.1    56.1    0.99
        19  11000    20802         30.1  10762.2  -237.8    0.78

      Calibrated for loads of 3000 to 11000, at -0.3 to 30.3 °C:
      load = a + b * reading + c * temperature + d * reading * temperature
        a = -168.3632496
        b = 0.5026836789
        c = -3.703565056
        d = 0.0009347175586

      Remaining errors (fitted minus known load) of the 16 passes with weight:
        root mean square  80.4
        mean absolute     54.2
        largest           -237.8 on line 19
      2 passes got no weight:
        line 10 is isolated: it's too far from the other passes to be checked
        line 14 is isolated: it's too far from the other passes to be checked

      """

    write_file("new.csv", "reading,temperature\n22100,0\n21264,30\n14000,60\n")
    expect run_command("apply scale.json new.csv").stdout == """
      reading,temperature,estimated_load,warning
      22100,0,10940.94605,reading outside the calibrated range
      21264,30,11005.87057,
      14000,60,7432.1571,temperature outside the calibrated range

      """

    // This file's last line has no line end.
    write_file("passes.csv", csv_of(passes.filter(pass => pass.temperature != 85.0)).trim_end())
    expect run_command("{fit_command} --out without.json").exit_code == 0
    expect read_file("scale.json") == read_file("without.json")
  })
}

test "far passes can't supply a second temperature, and the refusal names them" with scenarios {
  passes = logged("""
    3000,6301,15  3000,6214,0  3000,6245,15
    3000,6237,15  3000,6257,15  7000,13905,15
    7000,13972,15  7000,13949,0  7000,13927,15
    7000,13943,15  11000,21712,15  11000,21736,15
    11000,21670,15  11000,21812,0  11000,21709,15
    """)
  with_tool(() => {
    write_passes(passes)
    ended = run_command(fit_command)
    expect ended.exit_code == 1
    expect ended.stdout == """
      Checked 15 passes against 3 rules, and excluded 0.

      Refused to fit.
        The passes have practically one temperature (15 °C), so its effect is unknown.
        Repeat light and heavy loads when it's at least 5 °C colder or warmer.
        That's without these passes, which can't be relied on:
          line 3 (load 3000, reading 6214, 0 °C) is isolated: it's too far from the other passes to be checked
          line 9 (load 7000, reading 13949, 0 °C) is isolated: it's too far from the other passes to be checked
          line 15 (load 11000, reading 21812, 0 °C) is isolated: it's too far from the other passes to be checked

      """
  })
}

test "a far group may be at both ends, and an excluded pass doesn't bridge the gap" with scenarios {
  passes = logged("""
    3000,6229,0  3000,6231,0  3000,6272,-40
    3000,6099,15  3000,6162,30  3000,6042,30
    7000,14454,0  7000,14328,0  7000,14184,85
    7000,13931,15  7000,13770,30  7000,13679,30
    11000,22138,0  11000,22332,85  11000,21498,15
    11000,21691,15  11000,21409,30  11000,21276,30
    7000,13100,58,212,0
    """)
  with_tool(() => {
    expect report_of_fit(passes, isolated: [4, 10, 15], breaches: 1).contains("""
      Calibrated for loads of 3000 to 11000, at 0 to 30 °C:
      load = a + b * reading + c * temperature + d * reading * temperature
        a = -157.9123346
        b = 0.5032224705
        c = -1.616785743
        d = 0.0007660955329
      """)
  })
}

test "passes exactly as far out as the others' range is wide aren't far" with scenarios {
  passes = logged("""
    3000,6258,10  3000,6292,10  3000,6185,20
    3000,6240,20  7000,14080,10  7000,14080,10
    7000,14032,20  7000,13914,20  11000,21937,10
    11000,22020,10  11000,21715,20  11000,21593,20
    3000,6186,30  7000,13653,30  11000,21226,30
    """)
  with_tool(() => {
    expect report_of_fit(passes).contains("""
      Calibrated for loads of 3000 to 11000, at 10 to 30 °C:
      load = a + b * reading + c * temperature + d * reading * temperature
        a = -142.711048
        b = 0.497982821
        c = -4.384619996
        d = 0.001080446751
      """)
  })
}

test "passes a little further out are far, however well their readings agree" with scenarios {
  passes = logged("""
    3000,6258,10  3000,6292,10  3000,6185,20
    3000,6240,20  7000,14080,10  7000,14080,10
    7000,14032,20  7000,13914,20  11000,21937,10
    11000,22020,10  11000,21715,20  11000,21593,20
    3000,6184,30.5  7000,13644,30.5  11000,21210,30.5
    """)
  with_tool(() => {
    expect report_of_fit(passes, isolated: [14, 15, 16]).contains("""
      Calibrated for loads of 3000 to 11000, at 10 to 20 °C:
      load = a + b * reading + c * temperature + d * reading * temperature
        a = -153.548825
        b = 0.5009026999
        c = -3.526190418
        d = 0.0008548394426
      """)
  })
}

test "four passes are too many to be far" with scenarios {
  passes = logged("""
    3000,6213,20  3000,6225,20  3000,6198,20
    3000,6188,28  3000,6204,28  3000,6190,28
    7000,14009,20  7000,13844,20  7000,13908,20
    7000,13707,28  7000,13702,28  7000,13742,28
    11000,21620,20  11000,21640,20  11000,21650,20
    11000,21562,28  11000,21419,28  11000,21163,28
    3000,6306,0  3000,6281,0  11000,22243,0
    11000,22444,0
    """)
  with_tool(() => {
    expect report_of_fit(passes).contains("""
      Calibrated for loads of 3000 to 11000, at 0 to 28 °C:
      load = a + b * reading + c * temperature + d * reading * temperature
        a = -133.4403629
        b = 0.4979990494
        c = -4.748020826
        d = 0.001071275081
      """)
  })
}

test "three passes in fourteen are too large a share to be far" with scenarios {
  passes = logged("""
    3000,6270,10  3000,6160,20  3000,6189,20
    7000,14103,10  7000,14199,10  7000,13904,20
    7000,13792,20  11000,21975,10  11000,21812,10
    11000,21726,20  11000,21569,20  3000,6199,35
    7000,13618,35  11000,20997,35
    """)
  with_tool(() => {
    expect report_of_fit(passes).contains("""
      Calibrated for loads of 3000 to 11000, at 10 to 35 °C:
      load = a + b * reading + c * temperature + d * reading * temperature
        a = -129.5526243
        b = 0.4980622212
        c = -5.224842491
        d = 0.001131247194
      """)
  })
}

test "a dispute isn't blamed on a corner that only mistyped loads have opened" with scenarios {
  passes = logged("""
    30000,6231,0  3000,6370,0  3000,6256,15
    3000,6272,15  3000,6117,30  3000,6268,30
    70000,14529,0  7000,14200,0  7000,13576,15
    7000,14201,15  7000,13617,30  7000,13692,30
    11000,21584,0  11000,23318,0  11000,21520,15
    11000,22190,15  11000,20430,30  11000,21034,30
    """)
  with_tool(() => {
    refusal = refusal_for(passes)
    expect not refusal.contains("load 70000")
    expect refusal.contains("  line 14 (load 11000, reading 21584, 0 °C)\n")
    expect refusal.contains("  line 15 (load 11000, reading 23318, 0 °C)\n")
  })
}

test "two mistyped loads can't hide lockstep" with scenarios {
  passes = logged("""
    2000,4338,0  2800,5934,2  3600,7518,4
    4400,9114,6  0,10563,8  6000,12138,10
    0,13629,12  7600,15199,14  8400,16718,16
    9200,18205,18  10000,19667,20  10800,21126,22
    """)
  with_tool(() => {
    expect refusal_for(passes).contains("Check the sensor and the recorded loads")
  })
}

test "lockstep isn't fitted by cutting off its ends" with scenarios {
  passes = logged("""
    2000,4299,5.5  2500,5257,6.4  3000,6323,7.4  3500,7340,7.1
    4000,8228,8.3  4500,9150,9.8  5000,10177,11.4  5500,11159,14.2
    6000,12140,11.4  6500,13059,13.4  7000,13970,16.3  7500,14937,14.0
    8000,15914,16.7  8500,16770,17.1  9000,17740,19.0  9500,18687,20.1
    10000,19749,20.2  10500,20524,21.8  11000,21558,22.3  11500,22498,22.7
    """)
  with_tool(() => { expect refusal_for(passes).contains("move in lockstep") })
}

// Each load was run at one temperature. One reading of the thermometer in ten is 3 °C off.
test "lockstep isn't hidden by a thermometer's rare errors" with scenarios {
  passes = at([(2000.0, 5.0), (7000.0, 15.0), (12_000.0, 25.0)]).flat_map(pass => {
    errors = [-3.0, 3.0] + List.filled(18, 0.0)
    errors.map(error => Pass { ..pass, temperature: Finite(pass.temperature + error) })
  })

  with_tool(() => {
    expect refusal_for(passes).contains("move in lockstep (correlation 0.993)")
  })
}

test "many light passes don't make the heavy loads weigh too little" with scenarios {
  passes = logged("""
    1000,2165,0.3  1000,2372,14.6  1000,2039,29.8  1000,2466,0.1  1000,2998,14.7  1000,2013,30.0
    1000,1706,0.1  1000,2433,14.8  1000,2361,29.6  1000,2842,0.1  1000,2304,15.3  1000,2381,29.8
    1000,2242,-0.1  1000,2063,15.5  1000,2586,29.8  1000,1902,-0.2  1000,2691,15.7  1000,2397,29.5
    11000,22444,0.2  11000,21627,14.4  11000,21010,29.8  11000,22821,0.5  11000,21890,15.4  11000,21616,29.7
    """)
  with_tool(() => {
    write_passes(passes)
    expect run_command("{fit_command} --out scale.json").exit_code == 0
    saved = saved_calibration().coefficients
    expect saved.load(true_reading(11_000.0, 15.0), 15.0).is_near(11_000.0, 150.0)
  })
}

test "readings one step apart on a rounding display aren't in dispute" with scenarios {
  light = logged("3000,6280,0  3000,6240,15  3000,6160,30 ".repeat(5))
  heavy = logged("""
    11000,22280,0  11000,22280,0  11000,21760,15
    11000,21760,15  11000,21280,30  11000,21240,30
    """)
  with_tool(() => {
    expect report_of_fit(light + heavy).contains("of the 21 passes with weight")
  })
}

test "an empty scale that flickers doesn't put the loaded passes in dispute" with scenarios {
  passes = logged("""
    0,298,0.3  0,298,-0.4  0,298,-0.2  0,304,0.1  0,297,-0.3
    0,300,-0.0  0,408,15.1  0,404,14.8  0,406,14.6  0,406,15.1
    0,412,15.3  0,406,14.8  0,510,29.9  0,512,30.5  0,506,29.8
    0,512,29.8  0,515,30.7  0,508,29.5  5000,10317,0.2  5000,10574,-0.6
    5000,10154,14.8  5000,10009,15.5  5000,10013,30.4  5000,9988,29.7  11000,21788,-0.1
    11000,22274,0.0  11000,21992,14.6  11000,21933,15.2  11000,21170,30.7  11000,21023,29.6
    """)
  with_tool(() => {
    expect report_of_fit(passes).contains("of the 30 passes with weight")
  })
}

test "a mistyped load isn't taken for the load that's missing" with scenarios {
  passes = logged("""
    5000,10310,0  5000,10270,0  5000,10330,0  5000,10290,0
    5000,10140,15  50000,10110,15  5000,10090,15  5000,10120,15
    5000,9960,30  5000,9920,30  5000,9950,30  5000,9940,30
    """)
  with_tool(() => {
    refusal = refusal_for(passes)
    expect not refusal.contains("near load 50000")
    expect refusal.contains("The passes have practically one load (5000)")
    expect refusal.contains("line 7 (load 50000, reading 10110, 15 °C) is isolated")
  })
}

test "one truck on a cool day and another on a warm one give a true calibration" with scenarios {
  places =
    grid([8000.0], [1.0, 3.0, 5.0, 7.0, 9.0]) + grid([11_000.0], [21.0, 23.0, 25.0, 27.0, 29.0])
  with_tool(() => {
    _ = report_of_fit(in_pairs(places, 300.0))
    expect saved_calibration().coefficients.load(11_000.0, 1.0).is_near(11_000.0, 150.0)
  })
}

test "many more good passes at two corners don't spoil a good calibration" with scenarios {
  places = grid([3000.0, 7000.0, 11_000.0], [0.0, 15.0, 30.0])
    + grid([3000.0], [-2.0, -1.0, 0.0, 1.0, 2.0], 50)
    + grid([11_000.0], [28.0, 29.0, 30.0, 31.0, 32.0], 50)
  with_tool(() => {
    _ = report_of_fit(in_pairs(places, 150.0))
    expect saved_calibration().coefficients.load(11_000.0, 0.0).is_near(11_000.0, 150.0)
  })
}

test "on a quiet scale, a plainly wild reading gets no weight" with scenarios {
  (loads, wild, reading) = each(
    ([2000.0, 20_000.0, 40_000.0], [3][..], 2180.0),
    ([2000.0, 20_000.0, 40_000.0], [2, 3][..], 2300.0),
    ([3000.0, 7000.0, 11_000.0], [3][..], 3050.0),
  )
  var passes = in_pairs(grid(loads, [0.0, 15.0, 30.0]), 2.0)
  for line in wild { passes[line - 2].reading = Finite(reading) }
  with_tool(() => {
    _ = report_of_fit(passes, wild)
    expect saved_calibration().coefficients.load(loads[0], 0.0).is_near(loads[0], 4.0)
  })
}

// The readings on lines 6, 8 and 10 are 15% high.
test "nine passes are too few to show which readings are wild" with scenarios {
  passes = logged("""
    3000,6437,0  3000,6347,15  3000,6174,30
    7000,14314,0  7000,16061,15  7000,13719,30
    11000,25644,0  11000,21712,15  11000,24466,30
    """)
  with_tool(() => {
    expect refusal_for(passes)
      == "  There are too few usable passes: 9.\n  Add passes, to have at least 12.\n"
  })
}

fn twelve_passes(line_6: Str) -> List<Pass> {
  logged("""
    3000,6345,0  3000,6292,15  3000,6157,30
    5500,11341,0  {line_6}  5500,10875,30
    8500,17427,0  8500,16966,15  8500,16606,30
    11000,22375,0  11000,21819,15  11000,21275,30
    """)
}

test "a wild pass counts toward the twelve" with scenarios {
  with_tool(() => {
    expect report_of_fit(twelve_passes(line_6: "5500,0,15"), wild: [6]).contains("""
      Calibrated for loads of 3000 to 11000, at 0 to 30 °C:
      load = a + b * reading + c * temperature + d * reading * temperature
        a = -170.7551674
        b = 0.4988379966
        c = -3.109940364
        d = 0.001006104092

      Remaining errors (fitted minus known load) of the 11 passes with weight:
        root mean square  12.7
        mean absolute     11.0
        largest           22.5 on line 8
      1 pass got no weight:
        line 6 is wild: it disagrees with the other passes
      """)
  })
}

test "a far pass doesn't count toward the twelve, and is named" with scenarios {
  with_tool(() => {
    expect refusal_for(twelve_passes(line_6: "5500,11062,85")).lines() == [
      "  There are too few usable passes: 11.",
      "  Add passes, to have at least 12.",
      "  That's without these passes, which can't be relied on:",
      "    line 6 (load 5500, reading 11062, 85 °C) is isolated: it's too far from the other passes to be checked",
    ]
  })
}

test "a fit needs twelve passes, which may be wild but not excluded or far" with scenarios {
  set_time_limit(120s)
  count = each(4..15)
  var rng = random.new(count)
  places =
    List.filled_by(count, index => { (2000.0 + 4000.0 * F64(index % 3), 30.0 * F64(index % 2)) })

  with_tool(() => {
    for far_count in 0..=count / 4 {
      var passes = with_noise(at(places), 20.0, edit rng)
      if rng.below(2) == 0 { passes[4 % count].reading = 0.0 }
      far = at(grid([6000.0], [85.0], far_count))
      write_passes(passes + far + logged("6000,12000,15,200,0 ".repeat(rng.below(13))))
      write_file("scale.json", "the last one")
      ended = run_command("{fit_command} --out scale.json")
      expect ended.exit_code == if count < 12 { 1 } else { 0 }
      expect (read_file("scale.json") == "the last one") == (count < 12)
      expect ended.stdout.count(" is isolated: ") == far_count
      expect ended.stdout.contains("passes: {count}.\n  Add passes, to have at least 12.\n")
        == (count < 12)
    }
  })
}

// `--out` is in a missing folder, so only the table is saved.
fn table_for(passes: [Pass]) -> Text {
  write_passes(passes)
  ended = run_command("{fit_command} --table table.csv --out no_such_folder/scale.json")
  expect ended.exit_code == 3 and ended.stdout == ""
  expect ended.stderr.contains("couldn't save the calibration")
  read_file("table.csv") else panic("it was saved")
}

test "a dropout is wild beside a large zero offset" with scenarios {
  passes = logged("""
    3000,1000000,0  3000,1006000,15  3000,1006000,30
    7000,1014000,0  7000,1014000,15  7000,1014000,30
    11000,1022000,0  11000,1022000,15  11000,1022000,30
    3000,1006000,0  3000,1006000,15  3000,1006000,30
    7000,1014000,0  7000,1014000,15  7000,1014000,30
    11000,1022000,0  11000,1022000,15  11000,1022000,30
    """)
  with_tool(() => {
    expect table_for(passes) == """
      line,load,reading,temperature,speed,acceleration,fitted,error,weight,status,broken_rules
      2,3000,1000000,0,50,0,0.0,-3000.0,0.00,wild,
      3,3000,1006000,15,50,0,3000.0,0.0,1.00,used,
      4,3000,1006000,30,50,0,3000.0,0.0,1.00,used,
      5,7000,1014000,0,50,0,7000.0,0.0,1.00,used,
      6,7000,1014000,15,50,0,7000.0,0.0,1.00,used,
      7,7000,1014000,30,50,0,7000.0,0.0,1.00,used,
      8,11000,1022000,0,50,0,11000.0,0.0,1.00,used,
      9,11000,1022000,15,50,0,11000.0,0.0,1.00,used,
      10,11000,1022000,30,50,0,11000.0,0.0,1.00,used,
      11,3000,1006000,0,50,0,3000.0,0.0,1.00,used,
      12,3000,1006000,15,50,0,3000.0,0.0,1.00,used,
      13,3000,1006000,30,50,0,3000.0,0.0,1.00,used,
      14,7000,1014000,0,50,0,7000.0,0.0,1.00,used,
      15,7000,1014000,15,50,0,7000.0,0.0,1.00,used,
      16,7000,1014000,30,50,0,7000.0,0.0,1.00,used,
      17,11000,1022000,0,50,0,11000.0,0.0,1.00,used,
      18,11000,1022000,15,50,0,11000.0,0.0,1.00,used,
      19,11000,1022000,30,50,0,11000.0,0.0,1.00,used,

      """
  })
}

test "on a scale with no noise, a reading that's 9% high is wild" with scenarios {
  passes = logged("""
    2000,2180,0  2000,2001,1  2000,2015,15
    2000,2016,16  2000,2029,29  2000,2030,30
    20000,20000,0  20000,20001,1  20000,20015,15
    20000,20016,16  20000,20029,29  20000,20030,30
    40000,40000,0  40000,40001,1  40000,40015,15
    40000,40016,16  40000,40029,29  40000,40030,30
    """)
  with_tool(() => {
    expect table_for(passes) == """
      line,load,reading,temperature,speed,acceleration,fitted,error,weight,status,broken_rules
      2,2000,2180,0,50,0,2180.0,180.0,0.00,wild,
      3,2000,2001,1,50,0,2000.0,0.0,1.00,used,
      4,2000,2015,15,50,0,2000.0,0.0,1.00,used,
      5,2000,2016,16,50,0,2000.0,0.0,1.00,used,
      6,2000,2029,29,50,0,2000.0,0.0,1.00,used,
      7,2000,2030,30,50,0,2000.0,0.0,1.00,used,
      8,20000,20000,0,50,0,20000.0,0.0,1.00,used,
      9,20000,20001,1,50,0,20000.0,0.0,1.00,used,
      10,20000,20015,15,50,0,20000.0,0.0,1.00,used,
      11,20000,20016,16,50,0,20000.0,0.0,1.00,used,
      12,20000,20029,29,50,0,20000.0,0.0,1.00,used,
      13,20000,20030,30,50,0,20000.0,0.0,1.00,used,
      14,40000,40000,0,50,0,40000.0,0.0,1.00,used,
      15,40000,40001,1,50,0,40000.0,0.0,1.00,used,
      16,40000,40015,15,50,0,40000.0,0.0,1.00,used,
      17,40000,40016,16,50,0,40000.0,0.0,1.00,used,
      18,40000,40029,29,50,0,40000.0,0.0,1.00,used,
      19,40000,40030,30,50,0,40000.0,0.0,1.00,used,

      """
  })
}
