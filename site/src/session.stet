// What the page knows, and every way to change it.
import ./world { World }

pub var world = World(:meadow)

// Called for each frame, with the real time that has passed.
pub fn advance(seconds: F64) { @world.run(seconds) }
