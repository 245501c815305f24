// Helpers for the tests that run the real main on a simulated machine.
import server/scenarios { CommandResult, run_command, write_file }
import ./main

pub fn with_tool(scene: fn()) { scenarios.run(main.main, autostart: false, scene) }

// Runs the command on some files, each of which is given as its name and its text.
pub fn expect_result(files: [(Str, Str)], expected: CommandResult, options: Str = "") {
  with_tool(() => {
    for (name, text) in files { write_file(name, text) }
    expect run_command("{options} {files.map(file => file.0).join(" ")}") == expected
  })
}
