// Reads the commands' files, and saves fit's two outputs without losing any other file.
part of main

fn read_text(file: cli.File) -> Text {
  io.read_text(file.path()) catch e { fail Failure.bad_input(e.unquoted()) }
}

// Reads and parses a file, and names it in any failure.
fn read_input<T: Owned>(file: cli.File, parse: fn(Str) -> T fails BadLine) -> T {
  text = read_text(file)
  parse(text) catch e {
    fail Failure.bad_input("{file.text()}: line {e.line}: {e.problem}")
  }
}

fn read_calibration(file: cli.File) -> Calibration {
  saved = read_text(file)
  calibration.decode(saved) catch e {
    fail Failure.bad_input("{file.text()} isn't a saved calibration: {e}")
  }
}

table Output  | option: Str | noun: Str {
  calibration | "--out"     | "calibration"
  pass_table  | "--table"   | "table"
}

// A clash that's found before anything is saved is a mistake in the command.
fn Output.would_overwrite(self, what: Str) -> Failure {
  :bad_input("{@option} would overwrite {what}")
}

fn Output.not_saved(self, why: Str) -> Failure { :write_failed("couldn't save the {@noun}: {why}") }

// Would saving this output at `path` replace the `other` file? The table is also compared with
// --out, and neither has to exist yet. Paths that are within each other lead to the same place.
fn Output.would_replace(self, path: Path, other: Path) -> Bool {
  io.is_same_file(path, other)
    or (self == :pass_table and io.is_within(path, other) and io.is_within(other, path))
}

// Protects another file that the command names from `output`, which is to be saved in `target`.
fn protect_named_file(protected: cli.File, output: Output, target: cli.File) {
  claim if succeeds {
    io.is_same_file(target.path(), protected.path()) returned false
  }

  claim never fails Failure.refused

  // If the system can't compare the names, that's a mistake in the command for --out, as it is for
  // an input. But README.md promises exit code 3 whenever the table can't be saved.
  is_replaced = output.would_replace(target.path(), protected.path()) catch e {
    fail match output {
      :calibration => Failure.bad_input(e.unquoted())
      :pass_table => output.not_saved(e.unquoted())
    }
  }

  if is_replaced { fail output.would_overwrite(protected.text()) }
}

// Protects a calibration that --out doesn't name from the table.
fn protect_unnamed_calibration(table_file: cli.File) {
  claim never fails Failure.refused

  contents = {
    // Reading a pipe could wait forever.
    if io.stat(table_file.path())?.kind != :file { return }
    io.read(table_file.path())
  } catch e {
    fail Output.pass_table.not_saved(e.unquoted())
  }

  text = contents.utf8() else return
  _ = calibration.decode(text) catch _ { return }
  fail Output.pass_table.would_overwrite("the calibration in {table_file.text()}")
}

// This comes before anything is saved.
fn protect_other_files(passes_file: cli.File, options: FitOptions) {
  if options.out is some(out) {
    protect_named_file(passes_file, :calibration, out)
    protect_named_file(options.rules, :calibration, out)
  }

  if options.table_file is some(table_file) {
    protect_named_file(passes_file, :pass_table, table_file)
    protect_named_file(options.rules, :pass_table, table_file)
    if options.out is some(out) { protect_named_file(out, :pass_table, table_file) }
    protect_unnamed_calibration(table_file)
  }
}

fn save_table(table_file: cli.File, contents: [u8]) {
  io.save(table_file.path(), contents) catch e { fail Output.pass_table.not_saved(e.unquoted()) }
}

// Protects the table that was just saved from the calibration. Two names for a new file, such as a
// link and its missing target, may only show once it exists. That's too late to call a mistake in
// the command, which promises that nothing was saved.
fn protect_saved_table(table_file: cli.File, out: cli.File) {
  claim succeeds or fails Failure.write_failed(_)

  is_replaced = Output.calibration.would_replace(out.path(), table_file.path()) catch e {
    fail Output.calibration.not_saved(e.unquoted())
  }

  if is_replaced {
    fail Output.calibration.not_saved("{out.text()} holds the table")
  }
}

fn saved_note(out: cli.File) -> Text { "; the new calibration was saved to {out.text()}" }

// A failing disk can stop a save after the file has been replaced, so this looks at what's there.
fn failed_save(out: cli.File, contents: [u8], failure: io.Error) -> Failure {
  why = failure.unquoted()
  if failure.reason is not :other { return Output.calibration.not_saved(why) }

  found = io.read(out.path(), max_bytes: contents.size) catch e {
    if e.reason is :missing | :too_large { return Output.calibration.not_saved(why) }
    return Output.calibration.not_saved(
      "{why}; the new calibration may have been saved to {out.text()}"
    )
  }

  if found != contents { return Output.calibration.not_saved(why) }
  :write_failed("the save may not survive a power cut: {why}{saved_note(out)}")
}

fn save_calibration(out: cli.File, contents: [u8]) {
  io.save(out.path(), contents) catch e { fail failed_save(out, contents, e) }
}
