// The button that explains the world, and its dialog.
import icons { Icon }
import widgets/dialog
import widgets/shortcuts
import ./keys

pub view Help() {
  var is_open = false

  <button class="icon" aria-label="How it works" data-tip="How it works" on.click={@is_open = true}>
    <Icon name={icons.circle_help}/>
  </button>
  if @is_open {
    <dialog.Dialog class="help" aria-label="Backpressure routing" on.close={@is_open = false}>
      // The focus would otherwise go to "Keys", and on a phone that scrolls past the start.
      <h2 tabindex="-1" autofocus>"Backpressure routing"</h2>
      <Explanation/>
      <details>
        <summary>"Keys"</summary>
        <shortcuts.Sheet commands={keys.commands}/>
        <p>
          "To use a tool, Tab to the picture. The arrows move, and Space taps or drags. On the chart, the arrows choose a step."
        </p>
      </details>
      <footer><button class="primary" on.click={@is_open = false}>"Close"</button></footer>
    </dialog.Dialog>
  }
}

view Explanation() {
  <p>
    "Every stop keeps a pile for each color. Whenever a link is free, it compares the piles at its two ends, and carries one parcel of the color that differs most, toward the smaller pile. If nothing differs, it rests."
  </p>
  <p>
    "A source (a sun) keeps adding to its pile, and a sink (a well) keeps its own color's pile empty. So a slope forms between them, and parcels slide down it. The hills show the piles, with a step for each parcel, and the wide bands show where parcels are really getting through."
  </p>
  <p>
    "The hint raises each pile a little for every link between it and its nearest sink. That's a slope for free, so fewer parcels have to lie around to make one, and they wander less."
  </p>
  <p>
    "But where the short way can't carry everything, a strong hint makes piles taller and trips slower, since it holds parcels back from the long way. Try it on Two roads."
  </p>
  <p>
    "A source whose pile has 55 turns new parcels away, and is struck out on the map. The verdict goes by the last minute, and one minute can't tell hills that are still building from an overload. So give it a few minutes, and see on the chart whether the deliveries catch up."
  </p>
}
