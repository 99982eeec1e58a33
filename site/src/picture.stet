// Draws one frame of the world, from the ground up.
import browser
import graphics { Frame }
import shading { black, vec2 }
import ./colors { Color }
import ./draw_currents
import ./draw_hills
import ./draw_links
import ./draw_stops
import ./hand { Hand }
import ./lens { Lens }
import ./marks
import ./overlay
import ./world { World }

pub fn draw(world: World, hand: Hand, focus: Color?, canvas: HTMLCanvasElement) {
  var frame = Frame.new(canvas)
  camera = world.camera(vec2(F32(frame.width), F32(frame.height)))
  seen = Lens { camera, pixel: camera.size.y / F32(frame.height), time: world.seconds(), focus }
  survey = draw_hills.survey(edit frame, world.terrain, seen)
  frame.render_to_screen(black, (edit pass) => {
    pass.camera = camera
    draw_hills.hills(edit pass, survey, seen)
    draw_links.wires(edit pass, world.network, seen)
    draw_currents.currents(edit pass, world.network, world.currents, seen)
    marks.draw(edit pass, overlay.of_traces(world.traces, world.network, seen), seen)
    if world.tracking is :following(journey) {
      marks.draw(edit pass, overlay.of_journey(journey, world.network, F32(world.early)), seen)
    }

    draw_stops.piles(edit pass, world.network, seen)
    draw_links.parcels(edit pass, world.network, F32(world.early), seen)
    draw_stops.stops(edit pass, world.network, seen)
    marks.draw(edit pass, overlay.of_bars(world.traces, world.network, seen), seen)
    marks.draw(edit pass, overlay.of_hand(hand, world.network, seen), seen)
    if hand.cursor() is some(at) { marks.draw(edit pass, overlay.of_cursor(at), seen) }
  })
}
