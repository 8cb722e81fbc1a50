// The tests in scenes/ run the real main on a simulated machine, with a file for each subject. They
// share scenes/samples.tests and scenes/helpers.tests. Only this file can name main itself.
import server/scenarios

// Runs a test's commands on a machine that has no files.
pub fn with_no_bank(scene: fn()) { scenarios.run(main, autostart: false, scene) }
