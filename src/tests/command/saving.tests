// `fit --out`: what it saves, and what becomes of the old calibration when something fails.
import server/scenarios {
  check_all_or_nothing, main_host, read_file, run_command, start_command, write_file,
}
import /src/made_up { at, grid }
import /src/main {
  bad_input, csv_of, fit_command, rules_text, saved_calibration, steady_passes, with_tool,
  write_passes,
}
import /src/span { Span }

test "the saved calibration is the fit, and its ranges leave out wild readings" with scenarios {
  with_tool(() => {
    write_passes(steady_passes)
    expect run_command("{fit_command} --out scale.json") == run_command(fit_command)
    saved = saved_calibration()
    expect saved.coefficients.load(10_000.0, 15.0).is_near(5000.0, 0.01)
    expect saved.readings == Span { low: 3980.0, high: 18_020.0 }
    expect saved.temperatures == Span { low: 0.0, high: 30.0 }
  })
}

test "a refusal leaves the last calibration alone" with scenarios {
  with_tool(() => {
    write_passes(at(grid([5000.0], [0.0, 30.0], 6)))
    write_file("scale.json", "the last one")
    expect run_command("{fit_command} --out scale.json").exit_code == 1
    expect read_file("scale.json") == "the last one"
  })
}

test "an input is never overwritten, and a failed save is reported" with scenarios {
  with_tool(() => {
    write_passes(steady_passes)
    expect run_command("{fit_command} -o ./passes.csv")
      == bad_input("--out would overwrite passes.csv")
    expect run_command("{fit_command} -o rules.txt") == bad_input("--out would overwrite rules.txt")
    expect read_file("passes.csv") == csv_of(steady_passes) and read_file("rules.txt") == rules_text
    expect run_command("{fit_command} -o nowhere/scale.json").exit_code == 3
  })
}

test "whatever fails, the calibration is the old one or the new one" with scenarios {
  set_time_limit(120s)
  with_tool(() => {
    write_passes(steady_passes)
    write_file("scale.json", "the last one")
    check_all_or_nothing("{fit_command} --out scale.json")
  })
}

test "a pager that's closed early gets no message, and the calibration is saved" with scenarios {
  with_tool(() => {
    write_passes(steady_passes)
    expect run_command("{fit_command} --out good.json").exit_code == 0
    paged = start_command("{fit_command} --out scale.json")
    paged.close_output()
    expect paged.wait_for_exit(10s) == 141 and paged.stderr() == ""
    expect read_file("scale.json") == read_file("good.json")
  })
}

// The first sync is of the new file, and the second is of its folder, after the rename.
test "a save that fails after it has replaced the calibration says so" with scenarios {
  with_tool(() => {
    write_passes(steady_passes)
    write_file("scale.json", "the last one")
    main_host().set_disk_fault(:error_after(1))
    ended = run_command("{fit_command} --out scale.json")
    expect ended.exit_code == 3 and read_file("scale.json") != "the last one"
    expect ended.stderr.ends_with("; the new calibration was saved to scale.json\n")
  })
}

test "whichever call fails, an error says that the calibration was saved just if it was"
    with scenarios {
  set_time_limit(120s)
  (had_one, is_output_lost) = (each(true, false), each(true, false))
  with_tool(() => {
    write_passes(steady_passes)
    expect run_command("{fit_command} --out good.json").exit_code == 0
    var calls = 0
    loop {
      out = "scale{calls}.json"
      if had_one { write_file(out, "the last one") }
      before = read_file(out)
      main_host().edit_disk(disk => disk.failing_calls = [calls])
      if is_output_lost { Stdout.flush.answer_next(:failed(:full)) }
      ended = run_command("{fit_command} --out {out}")
      has_failed = main_host().edit_disk(disk => replace(edit disk.failing_calls, []).is_empty())

      is_saved = read_file(out) == read_file("good.json")
      expect is_saved or read_file(out) == before
      expect ended.stderr.ends_with("; the new calibration was saved to {out}\n")
        == (is_saved and ended.exit_code != 0)
      if not has_failed {
        expect is_saved and ended.exit_code == if is_output_lost { 3 } else { 0 }
        break
      }

      calls += 1
    }

    expect calls > 10
  })
}

test "a disk that dies during the save never hides that the calibration was replaced"
    with scenarios {
  set_time_limit(120s)
  with_tool(() => {
    write_passes(steady_passes)
    var calls = 0, doubtful_saves = 0
    loop {
      out = "scale{calls}.json"
      write_file(out, "the last one")
      main_host().edit_disk(disk => disk.failing_calls = [calls] + List.filled(100, 0))
      ended = run_command("{fit_command} --out {out}")
      main_host().edit_disk(disk => disk.failing_calls = [])
      if ended.exit_code == 0 { break }
      if read_file(out) != "the last one" {
        expect ended.exit_code == 3
        expect ended.stderr.ends_with("; the new calibration may have been saved to {out}\n")
        doubtful_saves += 1
      }

      calls += 1
    }

    expect doubtful_saves > 0
  })
}
