// These tests run the real main on a simulated machine.
import server/scenarios { CommandResult, run_command, write_file }

const header = "load,reading,temperature,speed,acceleration\n"

fn with_tool(scene: fn()) { scenarios.run(main, autostart: false, scene) }

fn bad_input(message: Str) -> CommandResult {
  CommandResult { exit_code: 2, stderr: "axlecal: {message}\n" }
}

test "passes are counted" with scenarios {
  with_tool(() => {
    write_file("passes.csv", "{header}2000,4100,5,40,0\n")
    expect run_command("fit passes.csv") == CommandResult { stdout: "Read 1 pass.\n" }
  })
}

test "a missing or damaged file of passes is named" with scenarios {
  with_tool(() => {
    expect run_command("fit passes.csv") == bad_input("passes.csv: no such file or folder")
    write_file("passes.csv", "{header}2000,4100,warm,40,0\n")
    expect run_command("fit passes.csv")
      == bad_input("passes.csv: line 2: temperature has to be a number, but is \"warm\"")
  })
}
