// What the tests in scenes/ share. They run the real main on a simulated machine.
import server/scenarios { CommandResult, run_command, write_file }

// Runs a test's commands on a machine that has no files.
pub fn with_machine(scene: fn()) { scenarios.run(main, autostart: false, scene) }

// Runs them where the file "winter" is an archive of three flakes, of radius 6.
pub fn with_archive(scene: fn()) {
  with_machine(() => {
    expect run_command("pack winter -n 3 -r 6 -s 5").exit_code == 0
    scene()
  })
}

pub fn add_drawings(name: Str, text: Str) -> CommandResult {
  write_file("drawn", text)
  run_command("add {name} drawn")
}

pub fn ranking_of(rows: [Str]) -> CommandResult {
  heading = "rank  flake  flaw bytes  flaws  wedge bytes  symmetry"
  CommandResult { stdout: "{heading}\n{rows.map(row => "{row}\n").join("")}" }
}

pub fn failure(exit_code: Int, message: Str) -> CommandResult {
  CommandResult { exit_code, stderr: "snowflake: {message}\n" }
}
