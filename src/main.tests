// Helpers for the tests in tests/command/, which run the real main on a simulated machine. Each
// test opens its own scenario by `with_tool`, and the other helpers are called inside that.
import server/scenarios { CommandResult, read_file, run_command, write_file }
import ./calibration
import ./made_up { logged }
import ./passes { Pass }

pub const rules_text = "forward: speed > 0\nspeed <= 130\nabs(acceleration) <= 3\n"
pub const fit_command = "fit passes.csv --rules rules.txt"

pub fn with_tool(scene: fn()) {
  scenarios.run(main, autostart: false, files: [("rules.txt", rules_text)], scene)
}

pub fn csv_of(passes: [Pass]) -> Text {
  rows = passes.map(
    pass => "{pass.load},{pass.reading},{pass.temperature},{pass.speed},{pass.acceleration}\n"
  )
  "load,reading,temperature,speed,acceleration\n" + rows.join("")
}

pub fn write_passes(passes: [Pass]) { write_file("passes.csv", csv_of(passes)) }

pub fn saved_calibration() -> Calibration {
  calibration.decode(read_file("scale.json") else panic("it was saved"))
}

fn no_weight_line(line: Int, is_wild: Bool) -> Text {
  if is_wild {
    return "  line {line} is wild: it disagrees with the other passes"
  }

  "  line {line} is isolated: it's too far from the other passes to be checked"
}

// Expects a fit with this many breaches of the rules, in which just these lines get no weight.
// It's saved to scale.json, and this returns its report.
pub fn report_of_fit(
  passes: [Pass],
  wild: [Int] = [],
  isolated: [Int] = [],
  breaches: Int = 0,
) -> Text {
  write_passes(passes)
  ended = run_command("{fit_command} --out scale.json")
  expect ended.exit_code == 0 and ended.stdout.count("which breaks") == breaches

  expected = (wild + isolated).sorted().map(line => no_weight_line(line, is_wild: wild.has(line)))
  named = ended.stdout.lines().filter(line => line.starts_with("  line "))
  expect named[breaches..].join("\n") == expected.join("\n")
  ended.stdout
}

// Expects a refusal to fit, and returns the lines that explain it.
pub fn refusal_for(passes: [Pass]) -> Text {
  write_passes(passes)
  ended = run_command(fit_command)
  expect ended.exit_code == 1
  ended.stdout.cut_text("\n\nRefused to fit.\n").1 else panic("it was refused")
}

pub fn bad_input(message: Str) -> CommandResult {
  CommandResult { exit_code: 2, stderr: "axlecal: {message}\n" }
}

// Readings are twice the load, and off by 20 either way. The one on line 6 is wild.
pub const steady_passes: List<Pass> = logged("""
  2000,4020,0  2000,3980,0  2000,4020,30  2000,3980,30  2000,65535,30
  9000,18020,0  9000,17980,0  9000,18020,30  9000,17980,30
  2000,4020,15  2000,3980,15  9000,18020,15  9000,17980,15
  """)
