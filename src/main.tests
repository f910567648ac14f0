// The tests that run main are in commands/, which has a file for each subject.
import server/scenarios

// Runs a scene on a simulated machine that has the real main, and these files.
pub fn with_files(files: [(Str, [u8])], scene: fn()) {
  scenarios.run(main, autostart: false, files: files, scene)
}
