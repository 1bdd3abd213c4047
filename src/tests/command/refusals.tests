// `fit`: passes that can't support a fit, and what the refusal says.
import random
import server/scenarios { read_file, run_command, write_file }
import /src/made_up { at, grid, logged, with_noise }
import /src/main { fit_command, refusal_for, report_of_fit, with_tool, write_passes }
import /src/passes { Pass }
import /src/sheet { Finite }

test "each kind of refusal says what to do" with scenarios {
  square = grid([2000.0, 9000.0], [0.0, 30.0], 4)
  (passes, advice) = each(
    (at([]), "Add passes, to have at least 12."),
    (at(grid([2000.0, 9000.0], [20.0], 5)), "at least 12.\n  The passes have practically one temp"),
    (at(grid([2000.0, 9000.0], [20.0], 6)), "at least 5 °C colder or warmer"),
    (at(square[..4] + square[12..] + square[12..]), "heavy loads when it's cold"),
    (at(square[4..12] + square[4..12]), "light loads when it's cold"),
    (at(square[..12]), "two passes near load 9000 at 30 °C."),
    (
      at(square[..12]) + logged("9000,17000,30"),
      "line 14 (load 9000, reading 17000, 30 °C) is isolated",
    ),
    (
      at(square[..13]) + logged("9000,14000,30"),
      "line 15 (load 9000, reading 14000, 30 °C)\n  Repeat them",
    ),
    (at(square).map(pass => Pass { ..pass, reading: 777.0 }), "Check the sensor"),
  )
  with_tool(() => { expect refusal_for(passes).contains(advice) })
}

// The readings on lines 6, 8 and 10 are 15% high.
test "nine passes are too few to show which readings are wild" with scenarios {
  passes = logged("""
    3000,6437,0  3000,6347,15  3000,6174,30
    7000,14314,0  7000,16061,15  7000,13719,30
    11000,25644,0  11000,21712,15  11000,24466,30
    """)
  with_tool(() => {
    expect refusal_for(passes)
      == "  There are too few usable passes: 9.\n  Add passes, to have at least 12.\n"
  })
}

fn twelve_passes(line_6: Str) -> List<Pass> {
  logged("""
    3000,6345,0  3000,6292,15  3000,6157,30
    5500,11341,0  {line_6}  5500,10875,30
    8500,17427,0  8500,16966,15  8500,16606,30
    11000,22375,0  11000,21819,15  11000,21275,30
    """)
}

test "a wild pass counts toward the twelve" with scenarios {
  with_tool(() => {
    expect report_of_fit(twelve_passes(line_6: "5500,0,15"), wild: [6]).contains("""
      Calibrated for loads of 3000 to 11000, at 0 to 30 °C:
      load = a + b * reading + c * temperature + d * reading * temperature
        a = -170.7551674
        b = 0.4988379966
        c = -3.109940364
        d = 0.001006104092

      Remaining errors (fitted minus known load) of the 11 passes with weight:
        root mean square  12.7
        mean absolute     11.0
        largest           22.5 on line 8
      1 pass got no weight:
        line 6 is wild: it disagrees with the other passes
      """)
  })
}

test "a far pass doesn't count toward the twelve, and is named" with scenarios {
  with_tool(() => {
    expect refusal_for(twelve_passes(line_6: "5500,11062,85")).lines() == [
      "  There are too few usable passes: 11.",
      "  Add passes, to have at least 12.",
      "  That's without these passes, which can't be relied on:",
      "    line 6 (load 5500, reading 11062, 85 °C) is isolated: it's too far from the other passes to be checked",
    ]
  })
}

test "a fit needs twelve passes, which may be wild but not excluded or far" with scenarios {
  set_time_limit(120s)
  count = each(4..15)
  var rng = random.new(count)
  places =
    List.filled_by(count, index => { (2000.0 + 4000.0 * F64(index % 3), 30.0 * F64(index % 2)) })

  with_tool(() => {
    for far_count in 0..=count / 4 {
      var passes = with_noise(at(places), 20.0, edit rng)
      if rng.below(2) == 0 { passes[4 % count].reading = 0.0 }
      far = at(grid([6000.0], [85.0], far_count))
      write_passes(passes + far + logged("6000,12000,15,200,0 ".repeat(rng.below(13))))
      write_file("scale.json", "the last one")
      ended = run_command("{fit_command} --out scale.json")
      expect ended.exit_code == if count < 12 { 1 } else { 0 }
      expect (read_file("scale.json") == "the last one") == (count < 12)
      expect ended.stdout.count(" is isolated: ") == far_count
      expect ended.stdout.contains("passes: {count}.\n  Add passes, to have at least 12.\n")
        == (count < 12)
    }
  })
}

test "a corner that no pass is near is named" with scenarios {
  passes = logged("""
    3000,6273,0  3000,6374,0  3000,6360,0
    3000,6277,15  3000,6192,15  3000,6190,15
    3000,6146,30  3000,6162,30  3000,6191,30
    7000,14338,0  7000,14361,0  7000,14314,0
    11000,22352,0  11000,22356,0  11000,22314,0
    """)
  with_tool(() => {
    expect refusal_for(passes).lines() == [
      "  The passes don't show how temperature affects both light and heavy loads.",
      "  Add at least two passes near load 11000 at 30 °C.",
    ]
  })
}

test "loads that fall as it warms are in lockstep too" with scenarios {
  passes = logged("""
    11000,22292,1  11000,22323,1  9500,19112,7  9500,19109,7
    8000,16027,11  8000,16055,11  6000,12059,19  6000,12033,19
    4500,9123,23  4500,9093,23  3000,6189,31  3000,6181,31
    """)
  with_tool(() => {
    expect refusal_for(passes).lines() == [
      "  Load and temperature move in lockstep (correlation -0.996), so their effects can't be separated.",
      "  Add passes with light loads when it's cold, and heavy loads when it's warm.",
    ]
  })
}

test "lockstep isn't fitted by cutting off its ends" with scenarios {
  passes = logged("""
    2000,4299,5.5  2500,5257,6.4  3000,6323,7.4  3500,7340,7.1
    4000,8228,8.3  4500,9150,9.8  5000,10177,11.4  5500,11159,14.2
    6000,12140,11.4  6500,13059,13.4  7000,13970,16.3  7500,14937,14.0
    8000,15914,16.7  8500,16770,17.1  9000,17740,19.0  9500,18687,20.1
    10000,19749,20.2  10500,20524,21.8  11000,21558,22.3  11500,22498,22.7
    """)
  with_tool(() => { expect refusal_for(passes).contains("move in lockstep") })
}

// Each load was run at one temperature. One reading of the thermometer in ten is 3 °C off.
test "lockstep isn't hidden by a thermometer's rare errors" with scenarios {
  passes = at([(2000.0, 5.0), (7000.0, 15.0), (12_000.0, 25.0)]).flat_map(pass => {
    errors = [-3.0, 3.0] + List.filled(18, 0.0)
    errors.map(error => Pass { ..pass, temperature: Finite(pass.temperature + error) })
  })

  with_tool(() => {
    expect refusal_for(passes).contains("move in lockstep (correlation 0.993)")
  })
}

test "two mistyped loads can't hide lockstep" with scenarios {
  passes = logged("""
    2000,4338,0  2800,5934,2  3600,7518,4
    4400,9114,6  0,10563,8  6000,12138,10
    0,13629,12  7600,15199,14  8400,16718,16
    9200,18205,18  10000,19667,20  10800,21126,22
    """)
  with_tool(() => {
    expect refusal_for(passes).contains("Check the sensor and the recorded loads")
  })
}

test "a mistyped load isn't taken for the load that's missing" with scenarios {
  passes = logged("""
    5000,10310,0  5000,10270,0  5000,10330,0  5000,10290,0
    5000,10140,15  50000,10110,15  5000,10090,15  5000,10120,15
    5000,9960,30  5000,9920,30  5000,9950,30  5000,9940,30
    """)
  with_tool(() => {
    refusal = refusal_for(passes)
    expect not refusal.contains("near load 50000")
    expect refusal.contains("The passes have practically one load (5000)")
    expect refusal.contains("line 7 (load 50000, reading 10110, 15 °C) is isolated")
  })
}

test "a mistyped load among thirteen passes of one load is named as isolated" with scenarios {
  passes = logged("""
    7000,14350,0  7000,14357,0  7000,14280,0  7000,14342,0
    7000,14075,15  70000,13946,15  7000,14012,15  7000,14020,15
    7000,13696,30  7000,13745,30  7000,13724,30  7000,13671,30
    7000,14056,15
    """)
  with_tool(() => {
    expect refusal_for(passes).lines() == [
      "  The passes have practically one load (7000), so the effect of load is unknown.",
      "  Add cold and warm passes with another load. The lightest has to be at least 10% below the heaviest.",
      "  That's without these passes, which can't be relied on:",
      "    line 7 (load 70000, reading 13946, 15 °C) is isolated: it's too far from the other passes to be checked",
    ]
  })
}

test "two passes that disagree at a corner are named, to be repeated" with scenarios {
  passes = logged("""
    3000,6409,0  3000,6362,0  3000,6388,0  3000,6315,0
    3000,6151,30  3000,6166,30  3000,6175,30  3000,6203,30
    11000,22350,0  11000,22322,0  11000,22302,0  11000,22319,0
    11000,21320,30  11000,17500,30
    """)
  with_tool(() => {
    expect refusal_for(passes).lines() == [
      "  These passes disagree, and the others can't show which of them are wild:",
      "    line 14 (load 11000, reading 21320, 30 °C)",
      "    line 15 (load 11000, reading 17500, 30 °C)",
      "  Repeat them, or add passes at other loads and temperatures.",
    ]
  })
}

test "a dispute isn't blamed on a corner that only mistyped loads have opened" with scenarios {
  passes = logged("""
    30000,6231,0  3000,6370,0  3000,6256,15
    3000,6272,15  3000,6117,30  3000,6268,30
    70000,14529,0  7000,14200,0  7000,13576,15
    7000,14201,15  7000,13617,30  7000,13692,30
    11000,21584,0  11000,23318,0  11000,21520,15
    11000,22190,15  11000,20430,30  11000,21034,30
    """)
  with_tool(() => {
    refusal = refusal_for(passes)
    expect not refusal.contains("load 70000")
    expect refusal.contains("  line 14 (load 11000, reading 21584, 0 °C)\n")
    expect refusal.contains("  line 15 (load 11000, reading 23318, 0 °C)\n")
  })
}

test "a saturated sensor's readings don't follow the loads" with scenarios {
  passes = logged("""
    3000,4095,0  3000,4095,15  3000,4095,30
    7000,4095,0  7000,4095,15  7000,4095,30
    11000,4095,0  11000,4095,15  11000,4095,30
    3000,4095,0  3000,4095,15  3000,4095,30
    7000,4095,0  7000,4095,15  7000,4095,30
    11000,4095,0  11000,4095,15  11000,4095,30
    """)
  with_tool(() => {
    expect refusal_for(passes).lines() == [
      "  The readings don't follow the known loads closely enough to calibrate.",
      "  Check the sensor and the recorded loads, or add passes with loads further apart.",
    ]
  })
}
