// The tests in this folder run the real main on a simulated machine.
import server/scenarios
import ../main

// The machine has one file, which is named "level".
pub fn with_level(level: Str, scene: fn()) {
  scenarios.run(main.main, autostart: false, files: [("level", level)], scene)
}

pub fn with_no_files(scene: fn()) { scenarios.run(main.main, autostart: false, scene) }
