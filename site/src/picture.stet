// Draws one frame of the world, from the ground up.
import browser
import graphics { Frame }
import shading { rgb, vec2 }
import ./draw_links
import ./draw_stops
import ./lens { Lens }
import ./world { World }

pub fn draw(world: World, canvas: HTMLCanvasElement) {
  var frame = Frame.new(canvas)
  camera = world.camera(vec2(F32(frame.width), F32(frame.height)))
  seen = Lens { camera, pixel: camera.size.y / F32(frame.height), time: world.seconds() }
  frame.render_to_screen(rgb(0.004, 0.006, 0.014), (edit pass) => {
    pass.camera = camera
    draw_links.wires(edit pass, world.network, seen)
    draw_stops.piles(edit pass, world.network, seen)
    draw_links.parcels(edit pass, world.network, F32(world.early), seen)
    draw_stops.stops(edit pass, world.network, seen)
  })
}
