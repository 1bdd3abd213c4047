// The command line and the files. Every other module only computes.
import cli
import io
import system
import ./passes
import ./sheet { BadLine }

// Calibrates a roll-over axle scale for temperature.
type Command =
  | fit(passes: cli.File)  // fit a calibration to a CSV file of test passes

Command is cli.Cli

type Failure = bad_input(Text) | write_failed(Text)

// Reads and parses a file, and names it in any failure.
fn read_input<T: Owned>(file: cli.File, parse: fn(Str) -> T fails BadLine) -> T {
  text = io.read_text(file.path()) catch e { fail Failure.bad_input(e.unquoted()) }
  parse(text) catch e {
    fail Failure.bad_input("{file.text()}: line {e.line}: {e.problem}")
  }
}

fn print(text: Str) {
  io.with_stdout(add => add(text)) catch e { fail Failure.write_failed("output was lost: {e}") }
}

fn fit(passes_file: cli.File) -> u8 {
  all = read_input(passes_file, text => passes.parse(text))
  print("Read {all.size.with_noun("pass", "passes")}.\n")
  0
}

fn run(command: Command) -> u8 {
  match command {
    :fit(passes_file) => fit(passes_file)
  }
}

fn complain(exit_code: u8, message: Str) -> u8 {
  io.report(exit_code, "axlecal: {system.unquoted_line(message)}")
}

fn main() -> u8 {
  command = cli.read<Command>("axlecal") catch e { return cli.report(e) }
  run(command) catch failure {
    match failure {
      :bad_input(message) => complain(2, message)
      :write_failed(message) => complain(3, message)
    }
  }
}
