// `apply`: the loads that a saved calibration gives.
import random
import server/scenarios { CommandResult, run_command, write_file }
import /src/made_up { at, grid, number, recommended, with_noise }
import /src/main { fit_command, saved_calibration, with_tool, write_passes }

test "a saved calibration turns new readings into their true loads" with scenarios {
  with_tool(() => {
    write_passes(at(grid([2000.0, 5000.0, 9000.0], [0.0, 15.0, 30.0], 2)))
    expect run_command("{fit_command} --out scale.json").exit_code == 0
    write_file("new.csv", "reading,temperature\n10000,20\n10000,-10\n")
    expect run_command("apply scale.json new.csv") == CommandResult {
      stdout: """
        reading,temperature,estimated_load,warning
        10000,20,4970,
        10000,-10,4790,temperature outside the calibrated range

        """,
    }
  })
}

test "the report, the saved file and apply agree on every pass" with scenarios {
  set_time_limit(120s)
  var rng = random.new(each(0..4))
  var passes = with_noise(at(recommended), 50.0, edit rng)
  rng.shuffle(edit passes)
  passes[5].reading = 65_535.0
  passes[11].temperature = -127.0
  with_tool(() => {
    write_passes(passes)
    printed = run_command("{fit_command} --out scale.json").stdout
    saved = saved_calibration().coefficients
    for (name, value) in [
      ("a", saved.intercept),
      ("b", saved.reading),
      ("c", saved.temperature),
      ("d", saved.product),
    ] {
      shown = printed.cut_text("\n  {name} = ").1 else panic("each coefficient is printed")
      expect number(shown.cut('\n').0).is_near(value, 1e-9 * value.abs())
    }

    // The table shows loads to a tenth. Just the passes that were set aside are out of range.
    weighed = run_command("apply scale.json passes.csv").stdout
    for index in 0..passes.size {
      shown = printed.lines()[3 + index].words().list()
      applied = weighed.lines()[1 + index].split(',').list()
      expect shown[0] == "{index + 2}" and shown[1..4] == applied[..3]
      expect number(shown[4]).is_near(number(applied[5]), 0.0501)
      expect number(shown[5]).is_near(number(applied[5]) - passes[index].load, 0.0501)
      expect applied[6].is_empty() == (index != 5 and index != 11)
    }
  })
}

test "a damaged calibration gives no loads" with scenarios {
  ranges = `"readings":{"low":0,"high":9},"temperatures":{"low":0,"high":9}`
  with_tool(() => {
    write_file("new.csv", "reading,temperature\n1,2\n")
    for product in [
      `,"product":4`,
      "",
      `,"product":"NaN"`,
      `,"product":1e999`,
      `,"product":4,"e":5`,
    ] {
      write_file(
        "scale.json",
        `{"coefficients":{"intercept":1,"reading":2,"temperature":3` + "{product}},{ranges}}",
      )
      ended = run_command("apply scale.json new.csv")
      if product == `,"product":4` {
        expect ended.stdout.ends_with("1,2,17,\n")
      } else {
        expect ended.exit_code == 2 and ended.stdout == ""
        expect ended.stderr.starts_with("axlecal: scale.json isn't a saved calibration: ")
      }
    }
  })
}
