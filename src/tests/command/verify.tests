// `verify`: its report and verdict, then its refusals, then mistakes in the command or a file.
import server/scenarios { CommandResult, read_file, run_command, write_file }
import /src/made_up { at, grid, logged, number }
import /src/main { with_tool, write_passes }
import /src/passes { Pass }
import /src/sheet { Finite }

const verify_command = "verify scale.json passes.csv --rules rules.txt"
const failed_verification = "axlecal: the scale failed verification\n"

const refused_verification =
  "axlecal: these passes can't support a verification, for the reason in the report\n"

// Writes the files that `verify_command` names.
fn write_verification(passes: [Pass]) {
  write_file(
    "scale.json",
    `{"coefficients":{"intercept":-100,"reading":0.5,"temperature":-2,"product":0.001},`
      + `"readings":{"low":5500,"high":23000},"temperatures":{"low":0,"high":30}}`,
  )
  write_passes(passes)
  write_file("rules.txt", "speed > 0\nspeed <= 130\nabs(acceleration) <= 3\ntemperature <= 45\n")
}

// Twelve passes that the scale in `write_verification` weighs exactly.
const exact_passes: List<Pass> = logged("3000,6200,0  11000,22200,0 ".repeat(6))

test "a verification reports its exclusions, passes, groups and verdict" with scenarios {
  passes = logged("""
    3000,6214,4,50,0.2 7000,13923,4,50,0.2 11000,22498,4,50,0.2 20000,9000,4,212,-6.5
    3000,6054,15,50,0.2 7000,14062,15,50,0.2 11000,21142,15,50,0.2 0,260,15,50,0.2
    3000,6025,24,50,0.2 7000,13521,24,50,0.2 11000,21506,24,50,0.2 3000,5837,34,50,0.2
    7000,13764,34,50,0.2 11000,20790,34,50,0.2 7000,14000,85,50,0.2
    """)
  with_tool(() => {
    write_verification(passes)
    expect run_command("{verify_command} --tolerance 5") == CommandResult {
      exit_code: 0,
      stdout: """
        Checked 15 passes against 4 rules, and excluded 2.
          line 5: speed is 212, which breaks "speed <= 130"
          line 5: abs(acceleration) is 6.5, which breaks "abs(acceleration) <= 3"
          line 16: temperature is 85, which breaks "temperature <= 45"

        line   load  reading  temperature  estimate   error  percent
           2   3000     6214            4    3023.9    23.9     0.80
           3   7000    13923            4    6909.2   -90.8    -1.30
           4  11000    22498            4   11231.0   231.0     2.10
           6   3000     6054           15    2987.8   -12.2    -0.41
           7   7000    14062           15    7111.9   111.9     1.60
           8  11000    21142           15   10758.1  -241.9    -2.20
           9      0      260           15       3.9     3.9        -  empty
          10   3000     6025           24    3009.1     9.1     0.30
          11   7000    13521           24    6937.0   -63.0    -0.90
          12  11000    21506           24   11121.1   121.1     1.10
          13   3000     5837           34    2949.0   -51.0    -1.70  extrapolated
          14   7000    13764           34    7182.0   182.0     2.60  extrapolated
          15  11000    20790           34   10933.9   -66.1    -0.60  extrapolated

        Judged 12 passes with loads of 3000 to 11000, at 4 to 34 °C:
        group  passes  misses  mean percent
          all      12       0          0.12
        light       4       0         -0.25
        heavy       8       0          0.30
         cold       3       0          0.53
         warm       9       0         -0.02

        Within 5%: 12 of 12 passes, with 12 needed for 95%.
        Verdict: pass

        """,
    }
  })
}

test "a failed verification names each group that's off" with scenarios {
  passes = logged("""
    3000,6231,2,50,0.2 11000,21834,2,50,0.2 3000,6274,6,50,0.2 11000,21873,6,50,0.2
    3000,6196,12,50,0.2 11000,21255,12,50,0.2 3000,6471,22,50,0.2 11000,22740,22,50,0.2
    3000,6484,26,50,0.2 11000,22414,26,50,0.2 3000,6551,28,50,0.2 11000,22566,28,50,0.2
    """)
  with_tool(() => {
    write_verification(passes)
    expect run_command("{verify_command} --tolerance 5") == CommandResult {
      exit_code: 4,
      stdout: """
        Checked 12 passes against 4 rules, and excluded 0.

        line   load  reading  temperature  estimate   error  percent
           2   3000     6231            2    3024.0    24.0     0.80
           3  11000    21834            2   10856.7  -143.3    -1.30
           4   3000     6274            6    3062.6    62.6     2.09
           5  11000    21873            6   10955.7   -44.3    -0.40
           6   3000     6196           12    3048.4    48.4     1.61
           7  11000    21255           12   10758.6  -241.4    -2.19
           8   3000     6471           22    3233.9   233.9     7.80  miss
           9  11000    22740           22   11726.3   726.3     6.60  miss
          10   3000     6484           26    3258.6   258.6     8.62  miss
          11  11000    22414           26   11637.8   637.8     5.80  miss
          12   3000     6551           28    3302.9   302.9    10.10  miss
          13  11000    22566           28   11758.8   758.8     6.90  miss

        Judged 12 passes with loads of 3000 to 11000, at 2 to 28 °C:
        group  passes  misses  mean percent
          all      12       6          3.87
        light       6       3          5.17
        heavy       6       3          2.57
         cold       6       0          0.10
         warm       6       6          7.64

        Within 5%: 6 of 12 passes, with 12 needed for 95%.
        Too many light passes missed: 3 of 6.
        Too many heavy passes missed: 3 of 6.
        Too many warm passes missed: 6 of 6.
        Verdict: fail

        """,
      stderr: failed_verification,
    }
  })
}

test "a dropout counts as a miss, and passes exactly at the tolerance don't" with scenarios {
  passes = logged("""
    3000,6620,0,50,0.2 5000,9500,0,50,0.2 9000,18578,0,50,0.2 11000,22112,0,50,0.2
    3000,6228,8,50,0.2 5000,9854,8,50,0.2 9000,17998,8,50,0.2 11000,21687,8,50,0.2
    3000,6134,16,50,0.2 5000,9781,16,50,0.2 9000,0,16,50,0.2 11000,21446,16,50,0.2
    3000,6052,22,50,0.2 5000,9749,22,50,0.2 9000,17845,22,50,0.2 11000,20843,22,50,0.2
    3000,6017,28,50,0.2 5000,9746,28,50,0.2 9000,17580,28,50,0.2 11000,20816,28,50,0.2
    """)
  with_tool(() => {
    write_verification(passes)
    expect run_command("{verify_command} --tolerance 7") == CommandResult {
      exit_code: 0,
      stdout: """
        Checked 20 passes against 4 rules, and excluded 0.

        line   load  reading  temperature  estimate    error  percent
           2   3000     6620            0    3210.0    210.0     7.00
           3   5000     9500            0    4650.0   -350.0    -7.00
           4   9000    18578            0    9189.0    189.0     2.10
           5  11000    22112            0   10956.0    -44.0    -0.40
           6   3000     6228            8    3047.8     47.8     1.59
           7   5000     9854            8    4889.8   -110.2    -2.20
           8   9000    17998            8    9027.0     27.0     0.30
           9  11000    21687            8   10901.0    -99.0    -0.90
          10   3000     6134           16    3033.1     33.1     1.10
          11   5000     9781           16    4915.0    -85.0    -1.70
          12   9000        0           16    -132.0  -9132.0  -101.47  miss, extrapolated
          13  11000    21446           16   10934.1    -65.9    -0.60
          14   3000     6052           22    3015.1     15.1     0.50
          15   5000     9749           22    4945.0    -55.0    -1.10
          16   9000    17845           22    9171.1    171.1     1.90
          17  11000    20843           22   10736.0   -264.0    -2.40
          18   3000     6017           28    3021.0     21.0     0.70
          19   5000     9746           28    4989.9    -10.1    -0.20
          20   9000    17580           28    9126.2    126.2     1.40
          21  11000    20816           28   10834.8   -165.2    -1.50

        Judged 20 passes with loads of 3000 to 11000, at 0 to 28 °C:
        group  passes  misses  mean percent
          all      20       1         -5.14
        light      10       0         -0.13
        heavy      10       1        -10.16
         cold       8       0          0.06
         warm      12       1         -8.61

        Within 7%: 19 of 20 passes, with 19 needed for 95%.
        Verdict: pass

        """,
    }
  })
}

test "a far pass is judged, and a miss goes by its unrounded percent" with scenarios {
  passes = logged("""
    3000,6249,0,50,0.2 7000,14018,0,50,0.2 11000,19999.6,0,50,0.2 3000,6108,8,50,0.2
    7000,14226,8,50,0.2 11000,21406,8,50,0.2 3000,6087,16,50,0.2 7000,13700,16,50,0.2
    11000,21808,16,50,0.2 3000,5926,22,50,0.2 7000,14033,22,50,0.2 11000,21221,22,50,0.2
    3000,6021,26,50,0.2 7000,13450,26,50,0.2 11000,21599,26,50,0.2 3000,5840,28,50,0.2
    7000,13647,28,50,0.2 11000,21088,28,50,0.2 7000,12548,85,50,0.2
    """)
  with_tool(() => {
    write_verification(passes)
    write_file("rules.txt", "")
    expect run_command("{verify_command} --tolerance 10") == CommandResult {
      exit_code: 4,
      stdout: """
        Checked 19 passes against 0 rules, and excluded 0.

        line   load  reading  temperature  estimate    error  percent
           2   3000     6249            0    3024.5     24.5     0.82
           3   7000    14018            0    6909.0    -91.0    -1.30
           4  11000  19999.6            0    9899.8  -1100.2   -10.00  miss
           5   3000     6108            8    2986.9    -13.1    -0.44
           6   7000    14226            8    7110.8    110.8     1.58
           7  11000    21406            8   10758.2   -241.8    -2.20
           8   3000     6087           16    3008.9      8.9     0.30
           9   7000    13700           16    6937.2    -62.8    -0.90
          10  11000    21808           16   11120.9    120.9     1.10
          11   3000     5926           22    2949.4    -50.6    -1.69
          12   7000    14033           22    7181.2    181.2     2.59
          13  11000    21221           22   10933.4    -66.6    -0.61
          14   3000     6021           26    3015.0     15.0     0.50
          15   7000    13450           26    6922.7    -77.3    -1.10
          16  11000    21599           26   11209.1    209.1     1.90
          17   3000     5840           28    2927.5    -72.5    -2.42
          18   7000    13647           28    7049.6     49.6     0.71
          19  11000    21088           28   10978.5    -21.5    -0.20
          20   7000    12548           85    7070.6     70.6     1.01  extrapolated

        Judged 19 passes with loads of 3000 to 11000, at 0 to 85 °C:
        group  passes  misses  mean percent
          all      19       1         -0.54
        light       6       0         -0.49
        heavy      13       1         -0.57
         cold       6       1         -1.92
         warm      13       0          0.09

        Within 10%: 18 of 19 passes, with 19 needed for 95%.
        Verdict: fail

        """,
      stderr: failed_verification,
    }
  })
}

test "bad heavy passes fail a scale that has enough within the tolerance" with scenarios {
  passes = logged("""
    3000,6100,18,50,0.2 4000,7884,18,50,0.2 5000,10118,18,50,0.2 6000,11799,18,50,0.2
    3000,6147,18,50,0.2 4000,7815,18,50,0.2 5000,9944,18,50,0.2 6000,11741,18,50,0.2
    11000,20224,18,50,0.2 11000,21073,18,50,0.2 11000,20394,18,50,0.2 11000,20861,18,50,0.2
    """)
  with_tool(() => {
    write_verification(passes)
    expect run_command("{verify_command} --tolerance 4.5 --require 80") == CommandResult {
      exit_code: 4,
      stdout: """
        Checked 12 passes against 4 rules, and excluded 0.

        line   load  reading  temperature  estimate   error  percent
           2   3000     6100           18    3023.8    23.8     0.79
           3   4000     7884           18    3947.9   -52.1    -1.30
           4   5000    10118           18    5105.1   105.1     2.10
           5   6000    11799           18    5975.9   -24.1    -0.40
           6   3000     6147           18    3048.1    48.1     1.60
           7   4000     7815           18    3912.2   -87.8    -2.20
           8   5000     9944           18    5015.0    15.0     0.30
           9   6000    11741           18    5945.8   -54.2    -0.90
          10  11000    20224           18   10340.0  -660.0    -6.00  miss
          11  11000    21073           18   10779.8  -220.2    -2.00
          12  11000    20394           18   10428.1  -571.9    -5.20  miss
          13  11000    20861           18   10670.0  -330.0    -3.00

        Judged 12 passes with loads of 3000 to 11000, at 18 °C:
        group  passes  misses  mean percent
          all      12       2         -1.35
        light       8       0          0.00
        heavy       4       2         -4.05
         cold       0       0             -
         warm      12       2         -1.35

        Within 4.5%: 10 of 12 passes, with 10 needed for 80%.
        Too many heavy passes missed: 2 of 4.
        Verdict: fail

        """,
      stderr: failed_verification,
    }
  })
}

test "a mistyped load doesn't hide bad heavy passes among the light ones" with scenarios {
  passes = logged("""
    3000,6214,4,50,0 3000,6049,9,50,0 3000,6176,18,50,0 3000,5970,26,50,0
    3000,6262,4,50,0 3000,5996,9,50,0 3000,6071,18,50,0 3000,5941,26,50,0
    3000,6232,4,50,0 3000,6026,9,50,0 3000,6164,18,50,0 3000,5958,26,50,0
    11000,17933,9,50,0 11000,17190,26,50,0 30000,6077,18,50,0
    """)
  with_tool(() => {
    write_verification(passes)
    expect run_command("{verify_command} --tolerance 5 --require 80") == CommandResult {
      exit_code: 4,
      stdout: """
        Checked 15 passes against 4 rules, and excluded 0.

        line   load  reading  temperature  estimate     error  percent
           2   3000     6214            4    3023.9      23.9     0.80
           3   3000     6049            9    2960.9     -39.1    -1.30
           4   3000     6176           18    3063.2      63.2     2.11
           5   3000     5970           26    2988.2     -11.8    -0.39
           6   3000     6262            4    3048.0      48.0     1.60
           7   3000     5996            9    2934.0     -66.0    -2.20
           8   3000     6071           18    3008.8       8.8     0.29
           9   3000     5941           26    2973.0     -27.0    -0.90
          10   3000     6232            4    3032.9      32.9     1.10
          11   3000     6026            9    2949.2     -50.8    -1.69
          12   3000     6164           18    3057.0      57.0     1.90
          13   3000     5958           26    2981.9     -18.1    -0.60
          14  11000    17933            9    9009.9   -1990.1   -18.09  miss
          15  11000    17190           26    8889.9   -2110.1   -19.18  miss
          16  30000     6077           18    3011.9  -26988.1   -89.96  miss

        Judged 15 passes with loads of 3000 to 30000, at 4 to 26 °C:
        group  passes  misses  mean percent
          all      15       3         -8.44
        light      12       0          0.06
        heavy       3       3        -42.41
         cold       7       1         -2.83
         warm       8       2        -13.34

        Within 5%: 12 of 15 passes, with 12 needed for 80%.
        Too many heavy passes missed: 3 of 3.
        Verdict: fail

        """,
      stderr: failed_verification,
    }
  })
}

// The lines that were printed, without the padding that lines up their columns.
fn unpadded(report: Str) -> List<Text> { report.lines().map(line => line.words().list().join(" ")) }

test "verify shows what it can't compute as overflow, and counts it as a miss" with scenarios {
  with_tool(() => {
    write_verification(exact_passes + logged("3000,1e308,1e308  0,1e308,1e9  1e-308,6200,0"))
    write_file("rules.txt", "")
    ended = run_command("{verify_command} --tolerance 100")
    expect ended.exit_code == 4
    for line in [
      "14 3000 1e+308 1e+308 overflow overflow overflow miss, extrapolated",
      "15 0 1e+308 1000000000 overflow overflow - empty",
      "16 1e-308 6200 0 3000.0 3000.0 overflow miss",
      "all 14 2 overflow",
      "heavy 6 0 0.00",
    ] {
      expect unpadded(ended.stdout).has(line)
    }
  })
}

test "verify's estimates and extrapolations are apply's" with scenarios {
  places = grid([5499.0, 5500.0, 23_000.0, 23_001.0], [-0.1, 0.0, 30.0, 30.1])
  passes = at(places.map(((reading, temperature)) => (reading / 2.0, temperature)))
    .map(pass => Pass { ..pass, reading: Finite(2.0 * pass.load) })
  with_tool(() => {
    write_verification(passes)
    verified = run_command("{verify_command} --tolerance 5").stdout.lines()
    applied = run_command("apply scale.json passes.csv").stdout.lines()
    for index in 0..passes.size {
      (cells, columns) = (verified[index + 3].words().list(), applied[index + 1].split(',').list())
      expect (number(cells[4]) - number(columns[5])).abs() <= 0.0501
      expect cells.has("extrapolated") == not columns[6].is_empty()
    }
  })
}

// Were they judged, these would supply a load, move a midpoint, and sway the verdict either way.
test "excluded passes change nothing in a verification but their own list" with scenarios {
  (passes, exit_code) = each(
    (exact_passes, 0),
    (exact_passes + logged("3000,0,0"), 4),
    (logged("5000,10200,0 ".repeat(11)), 1),
  )
  excluded = logged(each("3000,6200,0,0,0 ", "900000,5,85,50,0 ").repeat(30))
  with_tool(() => {
    write_verification(passes)
    without = run_command("{verify_command} --tolerance 5")
    write_passes(passes + excluded)
    with_them = run_command("{verify_command} --tolerance 5")
    expect without.exit_code == exit_code and with_them.exit_code == exit_code
    expect with_them.stdout.count("which breaks") == 30
    expect with_them.stdout.cut_text("\n\n").1 == without.stdout.cut_text("\n\n").1

    // At the top of the file they renumber the table's rows, and change nothing after it.
    write_passes(excluded + passes)
    renumbered = run_command("{verify_command} --tolerance 5")
    heading = if exit_code == 1 { "Refused" } else { "Judged" }
    expect renumbered.exit_code == exit_code and renumbered.stdout.contains(heading)
    expect renumbered.stdout.cut_text(heading).1 == without.stdout.cut_text(heading).1
  })
}

test "a refusal to verify names each gap" with scenarios {
  passes = logged("""
    10000,20214,4,50,0.2 11000,21756,4,50,0.2 10000,20327,8,50,0.2 11000,21795,8,50,0.2
    10000,19946,16,50,0.2 11000,21105,16,0,0.2 10000,19490,22,50,0.2 11000,21159,22,50,0.2
    10000,19510,26,50,0.2 11000,20846,26,50,0.2 10000,19727,28,50,0.2 11000,21004,28,50,0.2
    0,260,16,50,0.2
    """)
  with_tool(() => {
    write_verification(passes)
    expect run_command("{verify_command} --tolerance 5") == CommandResult {
      exit_code: 1,
      stdout: """
        Checked 13 passes against 4 rules, and excluded 1.
          line 7: speed is 0, which breaks "speed > 0"

        Refused to verify.
          There are too few passes with a load: 11.
          Add passes, to have at least 12.
          The passes have practically one load (10000 to 11000), so other loads are unchecked.
          Add passes with another load. The lightest has to be at least 10% below the heaviest.

        """,
      stderr: refused_verification,
    }
  })
}

test "a mistyped load doesn't supply a verification's second load" with scenarios {
  passes = logged("""
    3000,6214,4,50,0 3000,6049,9,50,0 3000,6176,18,50,0 3000,5970,26,50,0
    3000,6262,4,50,0 3000,5996,9,50,0 3000,6071,18,50,0 3000,5941,26,50,0
    3000,6232,4,50,0 3000,6026,9,50,0 3000,6164,18,50,0 3000,5958,26,50,0
    3000,6214,4,50,0 3000,6049,9,50,0 3000,6176,18,50,0 3000,5970,26,50,0
    3000,6262,4,50,0 3000,5996,9,50,0 3000,6071,18,50,0 30000,6015,26,50,0
    """)
  with_tool(() => {
    write_verification(passes)
    expect run_command("{verify_command} --tolerance 5") == CommandResult {
      exit_code: 1,
      stdout: """
        Checked 20 passes against 4 rules, and excluded 0.

        Refused to verify.
          Apart from the lightest and the heaviest, the passes have practically one load (3000).
          Check those two loads, or add at least two passes with another load.

        """,
      stderr: refused_verification,
    }
  })
}

test "the second lightest and second heaviest loads may be exactly 10% apart" with scenarios {
  passes = logged("""
    10000,20212,4,50,0 10000,19624,9,50,0 10000,19976,18,50,0 10000,19227,26,50,0
    10000,20376,4,50,0 10000,19443,9,50,0 10000,19624,18,50,0 10000,19126,26,50,0
    10000,20274,4,50,0 10000,19547,9,50,0 9000,18053,9,50,0 9000,17213,26,50,0
    1000,19647,18,50,0
    """)
  with_tool(() => {
    write_verification(passes)
    expect run_command("{verify_command} --tolerance 5 --require 90") == CommandResult {
      exit_code: 0,
      stdout: """
        Checked 13 passes against 4 rules, and excluded 0.

        line   load  reading  temperature  estimate   error  percent
           2  10000    20212            4   10078.8    78.8     0.79
           3  10000    19624            9    9870.6  -129.4    -1.29
           4  10000    19976           18   10211.6   211.6     2.12
           5  10000    19227           26    9961.4   -38.6    -0.39
           6  10000    20376            4   10161.5   161.5     1.62
           7  10000    19443            9    9778.5  -221.5    -2.22
           8  10000    19624           18   10029.2    29.2     0.29
           9  10000    19126           26    9908.3   -91.7    -0.92
          10  10000    20274            4   10110.1   110.1     1.10
          11  10000    19547            9    9831.4  -168.6    -1.69
          12   9000    18053            9    9071.0    71.0     0.79
          13   9000    17213           26    8902.0   -98.0    -1.09
          14   1000    19647           18   10041.1  9041.1   904.11  miss

        Judged 13 passes with loads of 1000 to 10000, at 4 to 26 °C:
        group  passes  misses  mean percent
          all      13       1         69.48
        light       3       1        301.27
        heavy      10       0         -0.06
         cold       7       0         -0.13
         warm       6       1        150.69

        Within 5%: 12 of 13 passes, with 12 needed for 90%.
        Verdict: pass

        """,
    }
  })
}

test "a refusal of too few passes doesn't go on to their second load" with scenarios {
  passes = logged("""
    3000,6214,4,50,0 3000,6049,9,50,0 3000,6176,18,50,0 3000,5970,26,50,0
    3000,6262,4,50,0 3000,5996,9,50,0 3000,6071,18,50,0 3000,5941,26,50,0
    3000,6232,4,50,0 3000,6026,9,50,0 30000,6015,26,50,0
    """)
  with_tool(() => {
    write_verification(passes)
    expect run_command("{verify_command} --tolerance 5") == CommandResult {
      exit_code: 1,
      stdout: """
        Checked 11 passes against 4 rules, and excluded 0.

        Refused to verify.
          There are too few passes with a load: 11.
          Add passes, to have at least 12.

        """,
      stderr: refused_verification,
    }
  })
}

test "verify takes just the tolerances and shares that make sense" with scenarios {
  with_tool(() => {
    write_verification(exact_passes)
    for options in ["100", "0.001", "5 --require 1", "5 --require 100"] {
      expect run_command("{verify_command} --tolerance {options}").exit_code == 0
    }

    for value in ["0", "-5", "100.01", "NaN", "inf", "1e999", "5%", ""] {
      ended = run_command("{verify_command} --tolerance={value}")
      expect ended.exit_code == 2 and ended.stdout == "" and ended.stderr.contains("tolerance")
    }

    for value in ["95.5", "0", "-1", "101", "most", ""] {
      ended = run_command("{verify_command} --tolerance 5 --require={value}")
      expect ended.exit_code == 2 and ended.stdout == "" and ended.stderr.contains("require")
    }

    for command in [verify_command, "verify scale.json passes.csv --tolerance 5"] {
      ended = run_command(command)
      expect ended.exit_code == 2 and ended.stdout == ""
    }
  })
}

test "verify names a damaged file, and prints no report" with scenarios {
  with_tool(() => {
    write_verification(exact_passes)
    name = each("scale.json", "passes.csv", "rules.txt")
    write_file(name, "{read_file(name) else panic("it was written")}oops\n")
    ended = run_command("{verify_command} --tolerance 5")
    expect ended.exit_code == 2 and ended.stdout == ""
    expect ended.stderr.starts_with("axlecal: {name}")
  })
}
