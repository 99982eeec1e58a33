// The buttons around the picture.
import icons { Icon }
import ./session { Speed }

pub view Playback() {
  <div class="row">
    <button
      class="icon"
      aria-label={if session.is_paused { "Play" } else { "Pause" }}
      on.click={session.toggle_pause()}
    >
      <Icon name={if session.is_paused { icons.play } else { icons.pause }}/>
    </button>
    <div class="segmented" role="group" aria-label="Speed">
      for speed in Speed.all {
        <button aria-pressed={session.speed == speed} on.click={session.set_speed(speed)}>
          {speed.label}
        </button>
      }
    </div>
    <button
      class="icon"
      aria-label="Start again"
      data-tip="Start this web again, with no parcels"
      on.click={session.empty_piles()}
    >
      <Icon name={icons.rotate_ccw}/>
    </button>
  </div>
}
