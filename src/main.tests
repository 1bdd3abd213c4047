// These tests run the real main on a simulated machine.
import server/scenarios { CommandResult, run_command, write_file }

const header = "load,reading,temperature,speed,acceleration\n"
const rules_text = "forward: speed > 0\nspeed <= 130\nabs(acceleration) <= 3\n"
const fit_command = "fit passes.csv --rules rules.txt"

fn with_tool(scene: fn()) {
  scenarios.run(main, autostart: false, files: [("rules.txt", rules_text)], scene)
}

fn bad_input(message: Str) -> CommandResult {
  CommandResult { exit_code: 2, stderr: "axlecal: {message}\n" }
}

test "an excluded pass is listed with each rule that it broke" with scenarios {
  with_tool(() => {
    write_file("passes.csv", "{header}1,1,1,130,3\n1,1,1,0,0\n1,1,1,212,-3.5\n")
    expect run_command(fit_command).stdout.starts_with("""
      Checked 3 passes against 3 rules, and excluded 2.
        line 3: speed is 0, which breaks "forward: speed > 0"
        line 4: speed is 212, which breaks "speed <= 130"
        line 4: abs(acceleration) is 3.5, which breaks "abs(acceleration) <= 3"
      """)
  })
}

test "the rules have to be given, and readable" with scenarios {
  with_tool(() => {
    write_file("passes.csv", header)
    expect run_command("fit passes.csv").exit_code == 2
    write_file("rules.txt", "speed > 0\nnot too fast\n")
    expect run_command(fit_command) == bad_input(
      "rules.txt: line 2: a rule is one of speed, acceleration, abs(speed), abs(acceleration), "
        + "then one of <= >= < >, then a number"
    )
  })
}

test "a missing or damaged file of passes is named" with scenarios {
  with_tool(() => {
    expect run_command(fit_command) == bad_input("passes.csv: no such file or folder")
    write_file("passes.csv", "{header}2000,4100,warm,40,0\n")
    expect run_command(fit_command)
      == bad_input("passes.csv: line 2: temperature has to be a number, but is \"warm\"")
  })
}
