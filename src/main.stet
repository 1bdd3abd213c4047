// The commands. Their files are read, guarded and saved in files.stet, which is part of this
// module. Every other module only computes.
part files

import cli
import io
import json
import system
import ./analysis
import ./calibration { Calibration }
import ./fit_report
import ./fitting
import ./pass_table
import ./passes
import ./report
import ./rules
import ./sheet { BadLine }
import ./verification { RequiredPercent, Standard, Tolerance }
import ./verification_report
import ./verification_rule
import ./weighing

// Were the passes fitted, and is this JSON that stands for that fit's calibration, to the last bit?
spec fn is_the_calibration(saved: [u8]) -> Bool {
  last analysis.of(_, _) returned found
    and found.outcome is :fitted(fitted)
    and any scale: Calibration {
      json.means(saved, scale) and fitting.is_calibration_of(scale, fitted)
    }
}

spec fn is_the_table(saved: [u8]) -> Bool {
  last pass_table.of(_, _, _) returned text and saved == text.bytes
}

// Nothing else is saved, and in no other way is a file changed.
claim before io.save(_, saved, _) { is_the_calibration(saved) or is_the_table(saved) }
claim never uses files except [files.read, io.save]

// Calibrates a roll-over axle scale for temperature.
type Command =
  | fit(passes: cli.File, FitOptions)  // fit a calibration to a CSV file of test passes
  | apply(calibration: cli.File, readings: cli.File)  // turn a CSV file of readings into loads
  // check a saved calibration against a CSV file of fresh passes
  | verify(calibration: cli.File, passes: cli.File, VerifyOptions)

data FitOptions {
  rules: cli.File,  // the rules for motion and temperature, one on each line, such as: speed > 0
  out: cli.File?,  // where to save the calibration
  table_file: cli.File?,  // where to save every pass, with its error and status, as CSV
}

data VerifyOptions {
  rules: cli.File,                 // the rules for motion and temperature, as for fit
  tolerance: Tolerance,            // how far an estimate may be from the known load
  required: RequiredPercent = 95,  // how many of the passes have to be within the tolerance
}

Command is cli.Cli

FitOptions is cli.Cli {
  rules as "--rules FILE", out as "-o --out FILE", table_file as "--table FILE"
}

VerifyOptions is cli.Cli {
  rules as "--rules FILE", tolerance as "--tolerance PERCENT", required as "--require PERCENT"
}

type Failure =
  | refused
  | refused_to_verify
  | failed_verification
  | bad_input(Text)
  | write_failed(Text)

// If the output is lost, the message ends with `note`.
fn print(text: Str, note: Str = "") {
  io.with_stdout(add => add(text)) catch e {
    fail Failure.write_failed("output was lost: {e}{note}")
  }
}

fn fit(passes_file: cli.File, options: FitOptions) {
  // There's one analysis, of the passes and the rules in the two files that were named.
  claim analysis.of.calls.size <= 1
  claim before analysis.of(analyzed, applied) {
    (any io.read_text(path, _) returned text {
      path == passes_file.path()
        and passes.parse(text) returns parsed
        and identical(analyzed, parsed)
    })
      and (any io.read_text(path, _) returned text {
        path == options.rules.path()
          and rules.parse(text) returns parsed
          and identical(applied, parsed)
      })
  }

  // The table is of those passes and rules, and of what that analysis found.
  claim before pass_table.of(listed, screened_by, outcome) {
    any analysis.of(analyzed, applied) returned found {
      identical(listed, analyzed)
        and identical(screened_by, applied)
        and identical(outcome, found.outcome)
    }
  }

  // A file is only written once it's known to be neither input.
  claim before io.save(path, _, durable) {
    durable
      and io.is_same_file(path, passes_file.path()) returned false
      and io.is_same_file(path, options.rules.path()) returned false
  }

  // The calibration goes to --out, and the table to --table, once that's known not to be --out.
  claim before io.save(path, saved, _) {
    (options.out is some(out) and path == out.path() and is_the_calibration(saved))
      or (options.table_file is some(table_file)
        and path == table_file.path()
        and is_the_table(saved)
        and if options.out is some(out) { io.is_same_file(path, out.path()) returned false })
  }

  // A mistake in the command or a file saves nothing.
  claim if fails Failure.bad_input(_) { io.save never called }

  // If a table was asked for, no report is printed until it has been saved.
  claim before print(_, _) {
    if options.table_file is some(table_file) {
      any io.save(path, saved, _) returned _ { path == table_file.path() and is_the_table(saved) }
    }
  }

  // Success means that there was a fit, and that it was saved if that was asked for.
  claim if succeeds {
    last analysis.of(_, _) returned found and found.outcome is :fitted(_)
  }

  claim if succeeds and options.out is some(out) {
    any io.save(path, saved, _) returned _ { path == out.path() and is_the_calibration(saved) }
  }

  // Any failure after a save, other than the table's, says that it was made.
  claim if options.out is some(out)
      and (any io.save(_, saved, _) returned _ { not is_the_table(saved) }) {
    succeeds
      or (fails Failure.write_failed(message)
        and message.ends_with("; the new calibration was saved to {out.text()}"))
  }

  // A fit and a refusal both print the report of that analysis, which begins with its exclusions.
  claim if succeeds or fails Failure.refused {
    any analysis.of(analyzed, applied) returned found {
      io.printed() is some(printed)
        and report.lists_exclusions(printed, analyzed, applied)
        and printed == fit_report.of(analyzed, applied, found).bytes
    }
  }

  all = read_input(passes_file, text => passes.parse(text))
  pass_rules = read_input(options.rules, text => rules.parse(text))
  protect_other_files(passes_file, options)

  found = analysis.of(all, pass_rules)

  // This is worded before the save, so that running out of memory here can't follow one.
  worded = fit_report.of(all, pass_rules, found)

  // The table is saved before the calibration, so that a failure here leaves the old one alone.
  if options.table_file is some(table_file) {
    save_table(table_file, pass_table.of(all, pass_rules, found.outcome))
  }

  // Saving comes first, so that a pager that's closed early can't leave an old calibration there.
  var note = ""
  if found.outcome is :fitted(fitted) and options.out is some(out) {
    if options.table_file is some(table_file) { protect_saved_table(table_file, out) }
    save_calibration(out, fitted.calibration().encode())
    note = saved_note(out)
  }

  print(worded, note)
  if found.outcome is :refused(_) { fail Failure.refused }
}

fn apply(calibration_file: cli.File, readings_file: cli.File) {
  claim never uses files except [files.read]

  scale = read_calibration(calibration_file)
  print(read_input(readings_file, text => weighing.apply(scale, text)))
}

fn verify(calibration_file: cli.File, passes_file: cli.File, options: VerifyOptions) {
  claim never uses files except [files.read]

  // There's one verification, of what's in the three files, to the standard that was asked for.
  claim verification.of.calls.size <= 1
  claim before verification.of(checked, applied, saved, asked) {
    asked.tolerance == options.tolerance
      and asked.required == options.required
      and (any io.read_text(path, _) returned text {
        path == calibration_file.path()
          and calibration.decode(text) returns parsed
          and identical(saved, parsed)
      })
      and (any io.read_text(path, _) returned text {
        path == passes_file.path()
          and passes.parse(text) returns parsed
          and identical(checked, parsed)
      })
      and (any io.read_text(path, _) returned text {
        path == options.rules.path()
          and rules.parse(text) returns parsed
          and identical(applied, parsed)
      })
  }

  // Unless a file is bad or output is lost, it ends as the rules say, and its report agrees.
  claim if succeeds or fails Failure.failed_verification or fails Failure.refused_to_verify {
    any verification.of(checked, applied, saved, asked) returned _ {
      judged = verification_rule.judged(checked, applied)
      succeeds == verification_rule.is_passed(judged, saved, asked)
        and (fails Failure.refused_to_verify) == verification_rule.is_refused(judged)
        and io.printed() is some(printed)
        and report.lists_exclusions(printed, checked, applied)
        and (fails Failure.refused_to_verify
          or printed.ends_with(if succeeds { "Verdict: pass\n" } else { "Verdict: fail\n" }))
    }
  }

  scale = read_calibration(calibration_file)
  all = read_input(passes_file, text => passes.parse(text))
  pass_rules = read_input(options.rules, text => rules.parse(text))
  standard = Standard { tolerance: options.tolerance, required: options.required }

  found = verification.of(all, pass_rules, scale, standard)
  print(verification_report.of(all, pass_rules, scale, standard, found))
  :judged(findings) = found.outcome else fail Failure.refused_to_verify
  if not findings.is_passed() { fail Failure.failed_verification }
}

fn run(command: Command) {
  match command {
    :fit(passes_file, options) => fit(passes_file, options)
    :apply(calibration_file, readings_file) => apply(calibration_file, readings_file)
    :verify(calibration_file, passes_file, options) =>
      verify(calibration_file, passes_file, options)
  }
}

fn complain(exit_code: u8, message: Str) -> u8 {
  io.report(exit_code, "axlecal: {system.unquoted_line(message)}")
}

fn main() -> u8 {
  command = cli.read<Command>("axlecal", reject_repeats: true) catch e { return cli.report(e) }
  run(command) catch failure {
    return match failure {
      :refused => complain(1, "these passes can't support a fit, for the reason in the report")
      :refused_to_verify =>
        complain(1, "these passes can't support a verification, for the reason in the report")
      :bad_input(message) => complain(2, message)
      :write_failed(message) => complain(3, message)
      :failed_verification => complain(4, "the scale failed verification")
    }
  }

  0
}
