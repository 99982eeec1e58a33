// The chart of the hills from the side. They run down to their sinks, which are on the right.
import ./colors { Color }
import ./profile { Profile }
import ./session

const width = 296.0
const height = 104.0

pub view SideView() {
  live profiles = Color.all
    .filter(color => session.focus is none or session.focus == color)
    .map(color => profile.of(session.world.network, session.world.terrain, color))
    .filter(found => found.tiers.size > 1)
  live farthest = @profiles.map(found => found.tiers.size - 1).max() else 1
  live ceiling = profile.ceiling(@profiles)

  <div class="side-view">
    <h2>"The hills from the side"</h2>
    if @profiles.is_empty() {
      <p>"Link a sink to some stops, and its slope will show here."</p>
    } else {
      <svg
        viewBox="0 0 {width} {height}"
        role="img"
        aria-label="Average height by distance from the sink"
      >
        for found in @profiles {
          <Hill hill={found} across={width / F64(@farthest)} up={height / F64(@ceiling)}/>
        }
        <text x={width} y="11" text-anchor="end">"{@ceiling} parcels high"</text>
      </svg>
      <p class="axis">
        <span>"{@farthest.with_noun("link", "links")} away"</span>
        if session.world.network.hint > 0 { <span>"dashed: the hint"</span> }
        <span>"sink"</span>
      </p>
    }
  </div>
}

// `across` is the room for one link, and `up` is the room for one parcel.
view Hill(hill: Profile, across: F64, up: F64) {
  live tops = points(hill.tiers.map(tier => tier.top), across, up)
  live grounds = points(hill.tiers.map(tier => tier.ground), across, up)

  <g class="ink-{hill.color.name}">
    <polygon points={(@tops + @grounds.reversed()).join(" ")}/>
    <polyline class="ground" points={@grounds.join(" ")}/>
    <polyline class="top" points={@tops.join(" ")}/>
  </g>
}

fn points(heights: [F64], across: F64, up: F64) -> List<Text> {
  List.filled_by(heights.size, hops => {
    (x, y) = (width - F64(hops) * across, height - heights[hops] * up)
    "{x.to_fixed(1)},{y.to_fixed(1)}"
  })
}
