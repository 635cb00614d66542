// The tests that call the server are in scenes/, with a file for each subject.
import server/scenarios

// Runs the real server on a simulated network, disk and clock.
pub fn with_server(
  autostart: Bool = true,
  settings: [Str] = [],
  files: [(Str, [u8])] = [],
  scene: fn(),
) {
  scenarios.run(main, autostart, settings, files, scene: scene)
}
