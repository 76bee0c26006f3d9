// Scenes run the real main on a simulated network, disk and clock.
import server/scenarios
import ./account { signed_up }  // so that stet eval has it

// Starts the server, with no settings and no data, and runs a scene.
pub fn play(scene: fn()) { scenarios.run(main, scene) }
