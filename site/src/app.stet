// The page: it runs the world, and draws it on each frame.
import browser
import gpu
import graphics
import widgets/toasts
import widgets/tooltips
import ./editing
import ./hand { Hand }
import ./keys
import ./link_card { LinkCard }
import ./network { Network }
import ./outline { Outline }
import ./panel { Panel }
import ./picture
import ./pointer
import ./scenes { Scene, suggestion }
import ./session
import ./toolbar { Playback, ScenePicker, Toolbox }
import ./traffic
import ./turns
import ./world { World }

// Whatever is added to the page, only the clock, these tools and taking back can make, move or take
// a parcel.
claim never uses Network.make except [traffic.tick, editing.pour]
claim never uses Network.turn_away except [traffic.tick]
claim never uses Network.begin_tick except [traffic.tick]
claim never uses Network.advance except [traffic.tick]
claim never uses Network.deliver except [traffic.tick]
claim never uses Network.serve except [turns.take_turn]
claim never uses turns.take_turn except [traffic.tick]
claim never uses Network.cut except [editing.slash, editing.snip, Outline.restore, Scene.build]
claim never uses Network.remove_stop except [editing.snip, Outline.restore]
claim never uses Network.clear except [Outline.restore]

// Nor can it get round those lines by running the clock or a tool from somewhere else.
claim never uses traffic.tick except [World.run]
claim never uses World.run except [session.advance, session.first_world]
claim never uses editing.pour except [Hand.press, Hand.hold]
claim never uses editing.slash except [Hand.move]
claim never uses editing.snip except [Hand.release]
claim never uses Outline.restore except [World.take_back]
claim never uses World.take_back except [session.take_back]

// A new ledger only comes from starting again, or from choosing a web.
claim never uses Network.emptied except [World.start_again]
claim never uses World.start_again except [session.start_again]
claim never uses Network.new except [Scene.build]
claim never uses Scene.build except [World.new]
claim never uses World.new except [session.open, session.first_world]

// Nothing makes a parcel on a full pile, and no tool gets round the limit on stops.
claim before Network.make(network, id, color) {
  network.stops.get(id) is some(stop) and stop.pile(color) < 55
}

// A parcel is only turned away where a source of its color is full.
claim before Network.turn_away(network, color) {
  any _, stop in network.stops { stop.role == :source(color) and stop.pile(color) >= 55 }
}

claim never uses Network.add_stop except [editing.add_stop, Scene.build]
claim never uses Network.put_back_stop except [Outline.restore]

var screen: HTMLCanvasElement? = none
var has_gpu: Bool? = none

// A browser may take its GPU away, as after a long sleep, and then have none for a while.
task find_gpu {
  loop {
    @has_gpu = await gpu.start()
    if @has_gpu == true {
      await gpu.lost()
      @has_gpu = none
    }

    await sleep(2s)
  }
}

task play {
  var last_frame = await Window.next_frame()
  loop {
    now = await Window.next_frame()

    // A hidden tab gets no frames, so the gap is limited.
    session.advance(min(now - last_frame, 250.0) / 1000.0)
    last_frame = now
    if @has_gpu == true and @screen is some(canvas) {
      graphics.resize_to_display(canvas)
      picture.draw(session.world, session.hand, session.focus, canvas)
    }
  }
}

view Page() {
  <main class="dark" on.keydown={keys.press(event)}>
    <div class="stage">
      <div class="bar">
        <ScenePicker/>
        <Playback/>
        <p class="suggestion">{suggestion(session.world.scene)}</p>
      </div>
      <div class="picture">
        <canvas
          role="application"
          tabindex="0"
          aria-describedby="key-advice"
          aria-label="A web of links, along which colored parcels move from taller piles to smaller ones."
          on.mount={@screen = element}
          on.pointerdown={pointer.press(event)}
          on.pointermove={pointer.move(event)}
          on.pointerup={pointer.release(event)}
          on.pointercancel={pointer.withdraw(event)}
          on.pointerleave={pointer.withdraw(event)}
          on.keydown={keys.press_on_picture(event)}
          on.keyup={keys.release_on_picture(event)}
          on.blur={session.withdraw(:keys)}
        ></canvas>
        <p id="key-advice">"Arrows move, further with Shift. Space taps, or hold it to drag."</p>
        <LinkCard/>
        if @has_gpu == false { <p class="no-gpu">"This page needs WebGPU."</p> }
      </div>
      <div class="bar toolbox"><Toolbox/></div>
    </div>
    <Panel/>
    <tooltips.Tooltips/>
    <toasts.ToastList/>
  </main>
}
