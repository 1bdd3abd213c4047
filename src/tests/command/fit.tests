// `fit`: its report, then uneven plans, then telling wild readings from noise and rounding.
import server/scenarios { CommandResult, read_file, run_command, write_file }
import /src/made_up { grid, in_pairs, logged, true_reading }
import /src/main {
  bad_input, fit_command, report_of_fit, saved_calibration, steady_passes, with_tool, write_passes,
}
import /src/passes { Pass }
import /src/sheet { Finite }

test "a fit reports each pass, the coefficients and the remaining errors" with scenarios {
  with_tool(() => {
    write_passes(steady_passes)
    ended = run_command(fit_command)
    expect ended.exit_code == 0 and ended.stderr == ""
    for part in [
      "   2  2000     4020            0   2010.03     10.03    0.99\n",
      "   6  2000    65535           30  32767.27  30767.27    0.00  wild\n",
      "Calibrated for loads of 2000 to 9000, at 0 to 30 °C:\n",
      "  b = 0.49999",
      "of the 12 passes with weight:\n  root mean square  10.00\n  mean absolute     10.00\n",
      "1 pass got no weight:\n  line 6 is wild",
    ] {
      expect ended.stdout.contains(part)
    }
  })
}

test "many light passes don't make the heavy loads weigh too little" with scenarios {
  passes = logged("""
    1000,2165,0.3  1000,2372,14.6  1000,2039,29.8  1000,2466,0.1  1000,2998,14.7  1000,2013,30.0
    1000,1706,0.1  1000,2433,14.8  1000,2361,29.6  1000,2842,0.1  1000,2304,15.3  1000,2381,29.8
    1000,2242,-0.1  1000,2063,15.5  1000,2586,29.8  1000,1902,-0.2  1000,2691,15.7  1000,2397,29.5
    11000,22444,0.2  11000,21627,14.4  11000,21010,29.8  11000,22821,0.5  11000,21890,15.4  11000,21616,29.7
    """)
  with_tool(() => {
    write_passes(passes)
    expect run_command("{fit_command} --out scale.json").exit_code == 0
    saved = saved_calibration().coefficients
    expect saved.load(true_reading(11_000.0, 15.0), 15.0).is_near(11_000.0, 150.0)
  })
}

test "one truck on a cool day and another on a warm one give a true calibration" with scenarios {
  places =
    grid([8000.0], [1.0, 3.0, 5.0, 7.0, 9.0]) + grid([11_000.0], [21.0, 23.0, 25.0, 27.0, 29.0])
  with_tool(() => {
    _ = report_of_fit(in_pairs(places, 300.0))
    expect saved_calibration().coefficients.load(11_000.0, 1.0).is_near(11_000.0, 150.0)
  })
}

test "two days with an offset and a dropout give a calibration that no table replaces"
    with scenarios {
  passes = logged("""
    8000,515920,1  8000,516720,1  8000,515860,3  8000,516660,3
    8000,515820,5  8000,516600,5  8000,515760,7  8000,500000,7
    8000,516560,7  8000,515720,9  8000,516500,9  11000,521200,21
    11000,521960,21  11000,521120,23  11000,521900,23  11000,521060,25
    11000,521820,25  11000,521000,27  11000,521760,27  11000,520920,29
    11000,521680,29  11000,521680,29  11000,520920,29
    """)
  with_tool(() => {
    write_file("rules.txt", "speed > 0\nspeed <= 130\n")
    expect report_of_fit(passes, wild: [9]) == """
      Checked 23 passes against 2 rules, and excluded 0.

      line   load  reading  temperature   fitted    error  weight
         2   8000   515920            1   7801.7   -198.3    0.96
         3   8000   516720            1   8201.9    201.9    0.96
         4   8000   515860            3   7797.3   -202.7    0.96
         5   8000   516660            3   8198.9    198.9    0.96
         6   8000   515820            5   7802.6   -197.4    0.96
         7   8000   516600            5   8195.8    195.8    0.96
         8   8000   515760            7   7797.7   -202.3    0.96
         9   8000   500000            7   -176.8  -8176.8    0.00  wild
        10   8000   516560            7   8202.5    202.5    0.96
        11   8000   515720            9   7802.7   -197.3    0.96
        12   8000   516500            9   8198.9    198.9    0.96
        13  11000   521200           21  10802.0   -198.0    0.96
        14  11000   521960           21  11196.9    196.9    0.96
        15  11000   521120           23  10796.2   -203.8    0.96
        16  11000   521900           23  11203.0    203.0    0.96
        17  11000   521060           25  10800.6   -199.4    0.96
        18  11000   521820           25  11198.5    198.5    0.96
        19  11000   521000           27  10804.7   -195.3    0.96
        20  11000   521760           27  11204.1    204.1    0.96
        21  11000   520920           29  10798.1   -201.9    0.96
        22  11000   521680           29  11198.9    198.9    0.96
        23  11000   521680           29  11198.9    198.9    0.96
        24  11000   520920           29  10798.1   -201.9    0.96

      Calibrated for loads of 8000 to 11000, at 1 to 29 °C:
      load = a + b * reading + c * temperature + d * reading * temperature
        a = -249739.1776
        b = 0.499162853
        c = -490.8228048
        d = 0.0009762035578

      Remaining errors (fitted minus known load) of the 22 passes with weight:
        root mean square  199.9
        mean absolute     199.9
        largest           204.1 on line 20
      1 pass got no weight:
        line 9 is wild: it disagrees with the other passes

      """

    before = read_file("scale.json")
    expect run_command("{fit_command} --table scale.json")
      == bad_input("--table would overwrite the calibration in scale.json")
    expect read_file("scale.json") == before

    write_file(
      "new.csv",
      "Truck,Temperature,Reading\nA1,2,521000\nB2,15,505000\nC3,35,518000\nD4,-5,530000\n",
    )
    expect run_command("apply scale.json new.csv") == CommandResult {
      stdout: """
        Truck,Temperature,Reading,estimated_load,warning
        A1,2,521000,10360.22735,
        B2,15,505000,2370.463081,reading outside the calibrated range
        C3,35,518000,9346.952627,temperature outside the calibrated range
        D4,-5,530000,14684.30912,reading and temperature outside the calibrated range

        """,
    }
  })
}

test "many more good passes at two corners don't spoil a good calibration" with scenarios {
  places = grid([3000.0, 7000.0, 11_000.0], [0.0, 15.0, 30.0])
    + grid([3000.0], [-2.0, -1.0, 0.0, 1.0, 2.0], 50)
    + grid([11_000.0], [28.0, 29.0, 30.0, 31.0, 32.0], 50)
  with_tool(() => {
    _ = report_of_fit(in_pairs(places, 150.0))
    expect saved_calibration().coefficients.load(11_000.0, 0.0).is_near(11_000.0, 150.0)
  })
}

test "readings one step apart on a rounding display aren't in dispute" with scenarios {
  light = logged("3000,6280,0  3000,6240,15  3000,6160,30 ".repeat(5))
  heavy = logged("""
    11000,22280,0  11000,22280,0  11000,21760,15
    11000,21760,15  11000,21280,30  11000,21240,30
    """)
  with_tool(() => {
    expect report_of_fit(light + heavy).contains("of the 21 passes with weight")
  })
}

test "an empty scale that flickers doesn't put the loaded passes in dispute" with scenarios {
  passes = logged("""
    0,298,0.3  0,298,-0.4  0,298,-0.2  0,304,0.1  0,297,-0.3
    0,300,-0.0  0,408,15.1  0,404,14.8  0,406,14.6  0,406,15.1
    0,412,15.3  0,406,14.8  0,510,29.9  0,512,30.5  0,506,29.8
    0,512,29.8  0,515,30.7  0,508,29.5  5000,10317,0.2  5000,10574,-0.6
    5000,10154,14.8  5000,10009,15.5  5000,10013,30.4  5000,9988,29.7  11000,21788,-0.1
    11000,22274,0.0  11000,21992,14.6  11000,21933,15.2  11000,21170,30.7  11000,21023,29.6
    """)
  with_tool(() => {
    expect report_of_fit(passes).contains("of the 30 passes with weight")
  })
}

test "on a quiet scale, a plainly wild reading gets no weight" with scenarios {
  (loads, wild, reading) = each(
    ([2000.0, 20_000.0, 40_000.0], [3][..], 2180.0),
    ([2000.0, 20_000.0, 40_000.0], [2, 3][..], 2300.0),
    ([3000.0, 7000.0, 11_000.0], [3][..], 3050.0),
  )
  var passes = in_pairs(grid(loads, [0.0, 15.0, 30.0]), 2.0)
  for line in wild { passes[line - 2].reading = Finite(reading) }
  with_tool(() => {
    _ = report_of_fit(passes, wild)
    expect saved_calibration().coefficients.load(loads[0], 0.0).is_near(loads[0], 4.0)
  })
}

// `--out` is in a missing folder, so only the table is saved.
fn table_for(passes: [Pass]) -> Text {
  write_passes(passes)
  ended = run_command("{fit_command} --table table.csv --out no_such_folder/scale.json")
  expect ended.exit_code == 3 and ended.stdout == ""
  expect ended.stderr.contains("couldn't save the calibration")
  read_file("table.csv") else panic("it was saved")
}

test "a dropout is wild beside a large zero offset" with scenarios {
  passes = logged("""
    3000,1000000,0  3000,1006000,15  3000,1006000,30
    7000,1014000,0  7000,1014000,15  7000,1014000,30
    11000,1022000,0  11000,1022000,15  11000,1022000,30
    3000,1006000,0  3000,1006000,15  3000,1006000,30
    7000,1014000,0  7000,1014000,15  7000,1014000,30
    11000,1022000,0  11000,1022000,15  11000,1022000,30
    """)
  with_tool(() => {
    expect table_for(passes) == """
      line,load,reading,temperature,speed,acceleration,fitted,error,weight,status,broken_rules
      2,3000,1000000,0,50,0,0.0,-3000.0,0.00,wild,
      3,3000,1006000,15,50,0,3000.0,0.0,1.00,used,
      4,3000,1006000,30,50,0,3000.0,0.0,1.00,used,
      5,7000,1014000,0,50,0,7000.0,0.0,1.00,used,
      6,7000,1014000,15,50,0,7000.0,0.0,1.00,used,
      7,7000,1014000,30,50,0,7000.0,0.0,1.00,used,
      8,11000,1022000,0,50,0,11000.0,0.0,1.00,used,
      9,11000,1022000,15,50,0,11000.0,0.0,1.00,used,
      10,11000,1022000,30,50,0,11000.0,0.0,1.00,used,
      11,3000,1006000,0,50,0,3000.0,0.0,1.00,used,
      12,3000,1006000,15,50,0,3000.0,0.0,1.00,used,
      13,3000,1006000,30,50,0,3000.0,0.0,1.00,used,
      14,7000,1014000,0,50,0,7000.0,0.0,1.00,used,
      15,7000,1014000,15,50,0,7000.0,0.0,1.00,used,
      16,7000,1014000,30,50,0,7000.0,0.0,1.00,used,
      17,11000,1022000,0,50,0,11000.0,0.0,1.00,used,
      18,11000,1022000,15,50,0,11000.0,0.0,1.00,used,
      19,11000,1022000,30,50,0,11000.0,0.0,1.00,used,

      """
  })
}

test "on a scale with no noise, a reading that's 9% high is wild" with scenarios {
  passes = logged("""
    2000,2180,0  2000,2001,1  2000,2015,15
    2000,2016,16  2000,2029,29  2000,2030,30
    20000,20000,0  20000,20001,1  20000,20015,15
    20000,20016,16  20000,20029,29  20000,20030,30
    40000,40000,0  40000,40001,1  40000,40015,15
    40000,40016,16  40000,40029,29  40000,40030,30
    """)
  with_tool(() => {
    expect table_for(passes) == """
      line,load,reading,temperature,speed,acceleration,fitted,error,weight,status,broken_rules
      2,2000,2180,0,50,0,2180.0,180.0,0.00,wild,
      3,2000,2001,1,50,0,2000.0,0.0,1.00,used,
      4,2000,2015,15,50,0,2000.0,0.0,1.00,used,
      5,2000,2016,16,50,0,2000.0,0.0,1.00,used,
      6,2000,2029,29,50,0,2000.0,0.0,1.00,used,
      7,2000,2030,30,50,0,2000.0,0.0,1.00,used,
      8,20000,20000,0,50,0,20000.0,0.0,1.00,used,
      9,20000,20001,1,50,0,20000.0,0.0,1.00,used,
      10,20000,20015,15,50,0,20000.0,0.0,1.00,used,
      11,20000,20016,16,50,0,20000.0,0.0,1.00,used,
      12,20000,20029,29,50,0,20000.0,0.0,1.00,used,
      13,20000,20030,30,50,0,20000.0,0.0,1.00,used,
      14,40000,40000,0,50,0,40000.0,0.0,1.00,used,
      15,40000,40001,1,50,0,40000.0,0.0,1.00,used,
      16,40000,40015,15,50,0,40000.0,0.0,1.00,used,
      17,40000,40016,16,50,0,40000.0,0.0,1.00,used,
      18,40000,40029,29,50,0,40000.0,0.0,1.00,used,
      19,40000,40030,30,50,0,40000.0,0.0,1.00,used,

      """
  })
}
