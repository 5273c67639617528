// The tests in scenarios/ run the real main on a simulated machine, with a file for each subject.
// They reach it through this file, since only this one can see `main`.
import server/scenarios

// Runs a test on a machine that has the program and these files.
pub fn with_machine(files: [(Str, [u8])], scene: fn()) {
  scenarios.run(main, autostart: false, files: files, scene)
}
