// `fit --table`: what the table holds, and how it's saved.
import server/scenarios {
  CommandResult, check_all_or_nothing, main_host, read_file, run_command, start_command, write_file,
}
import /src/made_up { logged }
import /src/main {
  bad_input, csv_of, fit_command, rules_text, steady_passes, with_tool, write_passes,
}

const table_command = "fit passes.csv --rules rules.txt --table table.csv"
const named_rules = "moving forward: speed > 0   # not parked\ntop speed, km/h: speed <= 130\n"

test "a fit's table has every pass, with its error or the rules that it broke" with scenarios {
  passes_text = """
    load,reading,temperature,speed,acceleration
    3000,6341,2.2,62,0.1
    3000,6270,1.9,63,-0.2
    7000,14275,2.1,56,-0.2
    7000,14284,2.1,212,-6.5
    7000,14273,2.5,36,-0.2
    11000,22318,2.4,34,0.1
    11000,22290,1.6,59,0.4
    3000,6275,15.4,31,0
    3000,6267,15.1,57,0.4
    7000,65535,14.9,62,0.1
    7000,14014,15.3,56,0.1
    11000,21760,15.3,43,0.4
    11000,21840,85,58,-0.2
    11000,21791,14.7,38,0.8
    3000,6134,29.0,59,0.4
    3000,6169,29.1,63,0.4
    7000,13690,29.3,64,0.1
    7000,13740,29.4,45,0
    11000,21307,28.5,75,0.8
    11000,21330,28.8,38,0.4
    3000,6153,29.4,0,0.1

    """
  with_tool(() => {
    write_file("passes.csv", passes_text)
    write_file("rules.txt", "{named_rules}abs(acceleration) <= 3\n")
    ended = run_command("{table_command} --out scale.json")
    expect ended.exit_code == 0 and ended.stderr == ""
    expect ended.stdout == """
      Checked 21 passes against 3 rules, and excluded 2.
        line 5: speed is 212, which breaks "top speed, km/h: speed <= 130"
        line 5: abs(acceleration) is 6.5, which breaks "abs(acceleration) <= 3"
        line 22: speed is 0, which breaks "moving forward: speed > 0"

      line   load  reading  temperature   fitted    error  weight
         2   3000     6341          2.2   3013.9     13.9    0.96
         3   3000     6270          1.9   2977.4    -22.6    0.90
         4   7000    14275          2.1   6989.2    -10.8    0.98
         6   7000    14273          2.5   6992.6     -7.4    0.99
         7  11000    22318          2.4  11025.2     25.2    0.88
         8  11000    22290          1.6  10995.7     -4.3    1.00
         9   3000     6275         15.4   3019.1     19.1    0.93
        10   3000     6267         15.1   3014.1     14.1    0.96
        11   7000    65535         14.9  33491.7  26491.7    0.00  wild
        12   7000    14014         15.3   7001.7      1.7    1.00
        13  11000    21760         15.3  10988.2    -11.8    0.97
        14  11000    21840           85  12347.0   1347.0    0.00  isolated
        15  11000    21791         14.7  10992.9     -7.1    0.99
        16   3000     6134           29   2984.0    -16.0    0.96
        17   3000     6169         29.1   3002.8      2.8    1.00
        18   7000    13690         29.3   6982.3    -17.7    0.95
        19   7000    13740         29.4   7009.8      9.8    0.98
        20  11000    21307         28.5  10997.4     -2.6    1.00
        21  11000    21330         28.8  11015.1     15.1    0.96

      Calibrated for loads of 3000 to 11000, at 1.6 to 29.4 °C:
      load = a + b * reading + c * temperature + d * reading * temperature
        a = -156.3310061
        b = 0.4989241737
        c = -3.549021676
        d = 0.001028069806

      Remaining errors (fitted minus known load) of the 17 passes with weight:
        root mean square  13.7
        mean absolute     11.9
        largest           25.2 on line 7
      2 passes got no weight:
        line 11 is wild: it disagrees with the other passes
        line 14 is isolated: it's too far from the other passes to be checked

      """
    expect read_file("table.csv") == """
      line,load,reading,temperature,speed,acceleration,fitted,error,weight,status,broken_rules
      2,3000,6341,2.2,62,0.1,3013.9,13.9,0.96,used,
      3,3000,6270,1.9,63,-0.2,2977.4,-22.6,0.90,used,
      4,7000,14275,2.1,56,-0.2,6989.2,-10.8,0.98,used,
      5,7000,14284,2.1,212,-6.5,,,,excluded,"top speed, km/h: speed <= 130; abs(acceleration) <= 3"
      6,7000,14273,2.5,36,-0.2,6992.6,-7.4,0.99,used,
      7,11000,22318,2.4,34,0.1,11025.2,25.2,0.88,used,
      8,11000,22290,1.6,59,0.4,10995.7,-4.3,1.00,used,
      9,3000,6275,15.4,31,0,3019.1,19.1,0.93,used,
      10,3000,6267,15.1,57,0.4,3014.1,14.1,0.96,used,
      11,7000,65535,14.9,62,0.1,33491.7,26491.7,0.00,wild,
      12,7000,14014,15.3,56,0.1,7001.7,1.7,1.00,used,
      13,11000,21760,15.3,43,0.4,10988.2,-11.8,0.97,used,
      14,11000,21840,85,58,-0.2,12347.0,1347.0,0.00,isolated,
      15,11000,21791,14.7,38,0.8,10992.9,-7.1,0.99,used,
      16,3000,6134,29,59,0.4,2984.0,-16.0,0.96,used,
      17,3000,6169,29.1,63,0.4,3002.8,2.8,1.00,used,
      18,7000,13690,29.3,64,0.1,6982.3,-17.7,0.95,used,
      19,7000,13740,29.4,45,0,7009.8,9.8,0.98,used,
      20,11000,21307,28.5,75,0.8,10997.4,-2.6,1.00,used,
      21,11000,21330,28.8,38,0.4,11015.1,15.1,0.96,used,
      22,3000,6153,29.4,0,0.1,,,,excluded,moving forward: speed > 0

      """

    // It's written just as `apply` would write it.
    applied = run_command("apply scale.json table.csv").stdout.lines()
    expect read_file("table.csv")
      == applied.map(line => "{line.cut_last(',').0.cut_last(',').0}\n").join("")
  })
}

const seven_passes = """
  speed,acceleration,temperature,load,reading
  49,0.8,5,3000,6391
  59,0,5,7000,14283
  47.5,3.25,5.5,7000,14234
  59,-0.6,5,11000,22142
  41,0.4,25,3000,6091
  71,-0.2,25,7000,13860
  57,-0.2,25,11000,21465

  """

test "a refusal replaces the table too" with scenarios {
  with_tool(() => {
    write_file("passes.csv", seven_passes)
    write_file("rules.txt", "{named_rules}\"steady\": abs(acceleration) <= 3\n")
    write_file("table.csv", "the last table")
    ended = run_command(table_command)
    expect ended.exit_code == 1
    expect ended.stdout == """
      Checked 7 passes against 3 rules, and excluded 1.
        line 4: abs(acceleration) is 3.25, which breaks ""steady": abs(acceleration) <= 3"

      Refused to fit.
        There are too few usable passes: 6.
        Add passes, to have at least 12.

      """
    expect read_file("table.csv") == """
      line,load,reading,temperature,speed,acceleration,fitted,error,weight,status,broken_rules
      2,3000,6391,5,49,0.8,,,,unfitted,
      3,7000,14283,5,59,0,,,,unfitted,
      4,7000,14234,5.5,47.5,3.25,,,,excluded,\"\"\"steady"": abs(acceleration) <= 3"
      5,11000,22142,5,59,-0.6,,,,unfitted,
      6,3000,6091,25,41,0.4,,,,unfitted,
      7,7000,13860,25,71,-0.2,,,,unfitted,
      8,11000,21465,25,57,-0.2,,,,unfitted,

      """

    write_passes([])
    expect run_command(table_command).exit_code == 1
    expect read_file("table.csv")
      == "line,load,reading,temperature,speed,acceleration,fitted,error,weight,status,broken_rules\n"
  })
}

test "asking for a table changes nothing in the fit or the refusal" with scenarios {
  with_tool(() => {
    write_file(
      "passes.csv",
      each(csv_of(steady_passes + logged("5000,9,15,200,0")), seven_passes, csv_of([])),
    )
    expect run_command("{table_command} --out with.json")
      == run_command("{fit_command} --out without.json")
    expect read_file("with.json") == read_file("without.json")
  })
}

test "a mistake in the command or a file saves no table" with scenarios {
  (last_pass, last_rule, options, named) = each(
    ("3000,ERR,25,41,0.4\n", "", "", "reading"),
    ("", "not too fast\n", "", "rules.txt"),
    ("", "", "--out passes.csv", "--out"),
    ("", "", "--table other.csv", "--table"),
  )
  with_tool(() => {
    write_file("passes.csv", csv_of(steady_passes) + last_pass)
    write_file("rules.txt", rules_text + last_rule)
    write_file("table.csv", "the last table")
    ended = run_command("{table_command} {options}")
    expect ended.exit_code == 2 and ended.stdout == "" and ended.stderr.contains(named)
    expect read_file("table.csv") == "the last table"
  })
}

test "a table that can't be saved stops the report, and leaves the calibration alone"
    with scenarios {
  with_tool(() => {
    write_passes(each(steady_passes, []))
    write_file("scale.json", "the last one")
    expect run_command("{fit_command} --out scale.json --table no_such_folder/table.csv")
      == CommandResult {
        exit_code: 3,
        stderr: "axlecal: couldn't save the table: no_such_folder/table.csv: no such file or folder\n",
      }

    expect read_file("scale.json") == "the last one"
  })
}

test "the table never overwrites an input or --out, even a new one" with scenarios {
  passes = each(steady_passes, [])
  with_tool(() => {
    write_passes(passes)
    if each(true, false) { write_file("scale.json", "the last one") }
    before = read_file("scale.json")
    for name in ["passes.csv", "rules.txt", "scale.json"] {
      expect run_command("{fit_command} --out scale.json --table ./{name}")
        == bad_input("--table would overwrite {name}")
    }

    expect read_file("passes.csv") == csv_of(passes) and read_file("rules.txt") == rules_text
    expect read_file("scale.json") == before
  })
}

test "the table replaces any other file but a saved calibration" with scenarios {
  with_tool(() => {
    write_passes(steady_passes)
    expect run_command("{fit_command} --out scale.json").exit_code == 0
    before = read_file("scale.json")
    write_passes(each(steady_passes, []))
    expect run_command("{fit_command} --table scale.json {each("", "--out new.json")}")
      == bad_input("--table would overwrite the calibration in scale.json")
    expect read_file("scale.json") == before and read_file("new.json") is none

    others: List<List<u8>> = [[], [0xff, 0xfe], copy `{"site": 4}`.bytes]
    for contents in others {
      write_file("table.csv", contents)
      expect run_command(table_command) == run_command(fit_command)
      expect read_file("table.csv") is some(saved) and saved.starts_with("line,load,")
    }
  })
}

test "whatever fails, the table is the old one or the new one" with scenarios {
  set_time_limit(120s)
  with_tool(() => {
    write_passes(steady_passes)
    write_file("table.csv", "the last table")
    check_all_or_nothing(table_command)
  })
}

test "whichever call fails, there's no report or new calibration without the table" with scenarios {
  set_time_limit(120s)
  with_tool(() => {
    write_passes(steady_passes)
    expect run_command("{fit_command} --out good.json --table good.csv").exit_code == 0
    var calls = 0, unsaved_tables = 0
    loop {
      write_file("scale.json", "the last one")
      write_file("table.csv", "the last table")
      main_host().edit_disk(disk => disk.failing_calls = [calls])
      ended = run_command("{table_command} --out scale.json")
      has_failed = main_host().edit_disk(disk => replace(edit disk.failing_calls, []).is_empty())

      has_table = read_file("table.csv") == read_file("good.csv")
      has_calibration = read_file("scale.json") == read_file("good.json")
      expect has_table or read_file("table.csv") == "the last table"
      expect has_calibration or read_file("scale.json") == "the last one"
      expect ended.stderr.ends_with("; the new calibration was saved to scale.json\n")
        == (has_calibration and ended.exit_code != 0)
      if has_calibration or ended.stdout != "" or ended.exit_code == 0 { expect has_table }
      if ended.exit_code == 2 { expect not has_table }
      if ended.stderr.contains("couldn't save the table") {
        expect ended.exit_code == 3 and ended.stdout == "" and not has_calibration
        unsaved_tables += 1
      }

      if not has_failed { break }
      calls += 1
    }

    expect unsaved_tables > 0
  })
}

test "the table is saved even if a pager is closed early" with scenarios {
  with_tool(() => {
    write_passes(each(steady_passes, []))
    paged = start_command(table_command)
    paged.close_output()
    expect paged.wait_for_exit(10s) == 141 and read_file("table.csv") is not none
  })
}
