// The buttons around the picture.
import icons { Icon }
import ./colors { Color }
import ./hand { Tool }
import ./help { Help }
import ./scenes { Scene }
import ./session { Speed }

pub view ScenePicker() {
  <div class="segmented scenes" role="group" aria-label="Web">
    for scene in Scene.all {
      <button aria-pressed={session.world.scene == scene} on.click={session.open(scene)}>
        {scene.label}
      </button>
    }
  </div>
}

pub view Playback() {
  <div class="row">
    <button
      class="icon"
      aria-label={if session.is_paused { "Play" } else { "Pause" }}
      on.click={session.toggle_pause()}
    >
      <Icon name={if session.is_paused { icons.play } else { icons.pause }}/>
    </button>
    <div class="segmented" role="group" aria-label="Speed">
      for speed in Speed.all {
        <button aria-pressed={session.speed == speed} on.click={session.set_speed(speed)}>
          {speed.label}
        </button>
      }
    </div>
    <button
      class="icon"
      aria-label="Start again"
      data-tip="Start this web again, with no parcels"
      on.click={session.start_again()}
    >
      <Icon name={icons.rotate_ccw}/>
    </button>
    <Help/>
  </div>
}

pub view Toolbox() {
  live tool = session.hand.tool

  <div class="row">
    <div class="segmented tools" role="group" aria-label="Tool">
      for each_tool in Tool.all {
        <button aria-pressed={@tool == each_tool} on.click={session.pick_up(each_tool)}>
          <ToolIcon tool={each_tool}/>
          {each_tool.label}
        </button>
      }
    </div>
    <div
      class="segmented inks"
      class.idle={not @tool.is_colored}
      role="group"
      aria-label="Color to add"
    >
      for color in Color.all {
        <button
          class="ink-{color.name}"
          aria-label="Add {color.name}"
          aria-pressed={session.hand.color == color}
          on.click={session.choose_color(color)}
        >
          <span class="swatch"></span>
        </button>
      }
    </div>
    <button disabled={not session.can_take_back} on.click={session.take_back()}>
      <Icon name={icons.undo_2}/>
      "Take back"
    </button>
  </div>
  <p class="advice">{@tool.advice}</p>
}

view ToolIcon(tool: Tool) {
  <Icon
    name={match tool {
      :cut => icons.scissors
      :draw => icons.pencil
      :source => icons.sun
      :sink => icons.circle_dot
      :pour => icons.paint_bucket
      :look => icons.search
    }}
  />
}
