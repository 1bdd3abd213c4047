// `fit`: passes at far temperatures.
import server/scenarios { read_file, run_command, write_file }
import /src/made_up { logged }
import /src/main { csv_of, fit_command, report_of_fit, with_tool, write_passes }

test "two thermometer glitches get no weight, and leave the calibration as it was" with scenarios {
  passes = logged("""
    3000,6280,-0.3  3000,6329,-0.3  3000,6203,14.8
    3000,6286,15.2  3000,6188,30.2  3000,6162,30.3
    7000,14206,0.2  7000,14199,0.6  7000,14057,85
    7000,14103,14.3  7000,13811,30.2  7000,13608,29.6
    11000,22253,85  11000,22067,0.4  11000,22013,15.4
    11000,21792,15.6  11000,21374,29.5  11000,20802,30.1
    """)
  with_tool(() => {
    expect report_of_fit(passes, isolated: [10, 14]) == """
      Checked 18 passes against 3 rules, and excluded 0.

      line   load  reading  temperature   fitted   error  weight
         2   3000     6280         -0.3   2987.8   -12.2    0.99
         3   3000     6329         -0.3   3012.5    12.5    0.99
         4   3000     6203         14.8   2980.8   -19.2    0.98
         5   3000     6286         15.2   3024.5    24.5    0.97
         6   3000     6188         30.2   3005.1     5.1    1.00
         7   3000     6162         30.3   2991.5    -8.5    1.00
         8   7000    14206          0.2   6974.7   -25.3    0.99
         9   7000    14199          0.6   6975.0   -25.0    0.99
        10   7000    14057           85   7699.9   699.9    0.00  isolated
        11   7000    14103         14.3   7056.5    56.5    0.97
        12   7000    13811         30.2   7052.2    52.2    0.97
        13   7000    13608         29.6   6939.0   -61.0    0.96
        14  11000    22253           85  12471.1  1471.1    0.00  isolated
        15  11000    22067          0.4  10931.1   -68.9    0.98
        16  11000    22013         15.4  11157.0   157.0    0.89
        17  11000    21792         15.6  11046.1    46.1    0.99
        18  11000    21374         29.5  11056.1    56.1    0.99
        19  11000    20802         30.1  10762.2  -237.8    0.78

      Calibrated for loads of 3000 to 11000, at -0.3 to 30.3 °C:
      load = a + b * reading + c * temperature + d * reading * temperature
        a = -168.3632496
        b = 0.5026836789
        c = -3.703565056
        d = 0.0009347175586

      Remaining errors (fitted minus known load) of the 16 passes with weight:
        root mean square  80.4
        mean absolute     54.2
        largest           -237.8 on line 19
      2 passes got no weight:
        line 10 is isolated: it's too far from the other passes to be checked
        line 14 is isolated: it's too far from the other passes to be checked

      """

    write_file("new.csv", "reading,temperature\n22100,0\n21264,30\n14000,60\n")
    expect run_command("apply scale.json new.csv").stdout == """
      reading,temperature,estimated_load,warning
      22100,0,10940.94605,reading outside the calibrated range
      21264,30,11005.87057,
      14000,60,7432.1571,temperature outside the calibrated range

      """

    // This file's last line has no line end.
    write_file("passes.csv", csv_of(passes.filter(pass => pass.temperature != 85.0)).trim_end())
    expect run_command("{fit_command} --out without.json").exit_code == 0
    expect read_file("scale.json") == read_file("without.json")
  })
}

test "far passes can't supply a second temperature, and the refusal names them" with scenarios {
  passes = logged("""
    3000,6301,15  3000,6214,0  3000,6245,15
    3000,6237,15  3000,6257,15  7000,13905,15
    7000,13972,15  7000,13949,0  7000,13927,15
    7000,13943,15  11000,21712,15  11000,21736,15
    11000,21670,15  11000,21812,0  11000,21709,15
    """)
  with_tool(() => {
    write_passes(passes)
    ended = run_command(fit_command)
    expect ended.exit_code == 1
    expect ended.stdout == """
      Checked 15 passes against 3 rules, and excluded 0.

      Refused to fit.
        The passes have practically one temperature (15 °C), so its effect is unknown.
        Repeat light and heavy loads when it's at least 5 °C colder or warmer.
        That's without these passes, which can't be relied on:
          line 3 (load 3000, reading 6214, 0 °C) is isolated: it's too far from the other passes to be checked
          line 9 (load 7000, reading 13949, 0 °C) is isolated: it's too far from the other passes to be checked
          line 15 (load 11000, reading 21812, 0 °C) is isolated: it's too far from the other passes to be checked

      """
  })
}

test "a far group may be at both ends, and an excluded pass doesn't bridge the gap" with scenarios {
  passes = logged("""
    3000,6229,0  3000,6231,0  3000,6272,-40
    3000,6099,15  3000,6162,30  3000,6042,30
    7000,14454,0  7000,14328,0  7000,14184,85
    7000,13931,15  7000,13770,30  7000,13679,30
    11000,22138,0  11000,22332,85  11000,21498,15
    11000,21691,15  11000,21409,30  11000,21276,30
    7000,13100,58,212,0
    """)
  with_tool(() => {
    expect report_of_fit(passes, isolated: [4, 10, 15], breaches: 1).contains("""
      Calibrated for loads of 3000 to 11000, at 0 to 30 °C:
      load = a + b * reading + c * temperature + d * reading * temperature
        a = -157.9123346
        b = 0.5032224705
        c = -1.616785743
        d = 0.0007660955329
      """)
  })
}

test "passes exactly as far out as the others' range is wide aren't far" with scenarios {
  passes = logged("""
    3000,6258,10  3000,6292,10  3000,6185,20
    3000,6240,20  7000,14080,10  7000,14080,10
    7000,14032,20  7000,13914,20  11000,21937,10
    11000,22020,10  11000,21715,20  11000,21593,20
    3000,6186,30  7000,13653,30  11000,21226,30
    """)
  with_tool(() => {
    expect report_of_fit(passes).contains("""
      Calibrated for loads of 3000 to 11000, at 10 to 30 °C:
      load = a + b * reading + c * temperature + d * reading * temperature
        a = -142.711048
        b = 0.497982821
        c = -4.384619996
        d = 0.001080446751
      """)
  })
}

test "passes a little further out are far, however well their readings agree" with scenarios {
  passes = logged("""
    3000,6258,10  3000,6292,10  3000,6185,20
    3000,6240,20  7000,14080,10  7000,14080,10
    7000,14032,20  7000,13914,20  11000,21937,10
    11000,22020,10  11000,21715,20  11000,21593,20
    3000,6184,30.5  7000,13644,30.5  11000,21210,30.5
    """)
  with_tool(() => {
    expect report_of_fit(passes, isolated: [14, 15, 16]).contains("""
      Calibrated for loads of 3000 to 11000, at 10 to 20 °C:
      load = a + b * reading + c * temperature + d * reading * temperature
        a = -153.548825
        b = 0.5009026999
        c = -3.526190418
        d = 0.0008548394426
      """)
  })
}

test "four passes are too many to be far" with scenarios {
  passes = logged("""
    3000,6213,20  3000,6225,20  3000,6198,20
    3000,6188,28  3000,6204,28  3000,6190,28
    7000,14009,20  7000,13844,20  7000,13908,20
    7000,13707,28  7000,13702,28  7000,13742,28
    11000,21620,20  11000,21640,20  11000,21650,20
    11000,21562,28  11000,21419,28  11000,21163,28
    3000,6306,0  3000,6281,0  11000,22243,0
    11000,22444,0
    """)
  with_tool(() => {
    expect report_of_fit(passes).contains("""
      Calibrated for loads of 3000 to 11000, at 0 to 28 °C:
      load = a + b * reading + c * temperature + d * reading * temperature
        a = -133.4403629
        b = 0.4979990494
        c = -4.748020826
        d = 0.001071275081
      """)
  })
}

test "three passes in fourteen are too large a share to be far" with scenarios {
  passes = logged("""
    3000,6270,10  3000,6160,20  3000,6189,20
    7000,14103,10  7000,14199,10  7000,13904,20
    7000,13792,20  11000,21975,10  11000,21812,10
    11000,21726,20  11000,21569,20  3000,6199,35
    7000,13618,35  11000,20997,35
    """)
  with_tool(() => {
    expect report_of_fit(passes).contains("""
      Calibrated for loads of 3000 to 11000, at 10 to 35 °C:
      load = a + b * reading + c * temperature + d * reading * temperature
        a = -129.5526243
        b = 0.4980622212
        c = -5.224842491
        d = 0.001131247194
      """)
  })
}
