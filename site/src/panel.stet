// The panel beside the picture, which has the sliders and the figures.
import widgets/tabs
import ./chart { Chart }
import ./follower { Follower }
import ./ledger { Ledger }
import ./minute { LastMinute, Verdict }
import ./session
import ./side_view { SideView }
import ./wording { per_link, per_second }

// There's only room for one of these at a time.
table Detail | label: Str {
  chart      | "Chart"
  ledger     | "Ledger"
  hills      | "Hills"
}

pub view Panel() {
  <aside>
    <header>
      <h1>"Downhill Without a Map"</h1>
      <p>
        "No parcel has a route. Each link just carries the color whose piles differ most between its ends."
      </p>
    </header>
    <Sliders/>
    <Verdict/>
    <LastMinute/>
    <Details/>
    <Follower/>
  </aside>
}

view Details() {
  var shown = Detail.chart

  <div class="details">
    <tabs.Tabs
      id="details"
      aria-label="Details"
      items={Detail.all}
      selected={@shown}
      on.select={@shown = value}
    >
      view label(detail) { {detail.label} }
    </tabs.Tabs>
    <tabs.Panel id="details">
      match @shown {
        :chart => <Chart/>
        :ledger => <Ledger/>
        :hills => <SideView/>
      }
    </tabs.Panel>
  </div>
}

view Sliders() {
  live hint = session.world.network.hint
  live supply = session.world.supply

  <section class="sliders">
    <div class="slider">
      <label for="hint">"Hint of distance"</label>
      <span id="hint-value">
        if @hint == 0 { "none" } else { "{per_link(@hint)} a link" }
      </span>
      <input
        id="hint"
        type="range"
        min="0"
        max="20"
        value={@hint}
        on.input={session.set_hint(value)}
      />
    </div>
    <div class="slider">
      <label for="supply">"Each source makes"</label>
      <span id="supply-value">"{per_second(@supply)} a second"</span>
      <input
        id="supply"
        type="range"
        min="0"
        max="600"
        step="30"
        value={@supply}
        on.input={session.set_supply(value)}
      />
    </div>
  </section>
}
