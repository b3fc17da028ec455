// The tests of the whole server are in scenes/. Only this file can name `main` for them.
import server/scenarios

pub fn with_server(scene: fn()) { scenarios.run(main, scene) }
