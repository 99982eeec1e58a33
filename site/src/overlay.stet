// Works out the marks that are drawn on top of the world.
import shading { Vec2, black, rgb, vec2, white }
import ./editing { scissors_reach, stop_meant }
import ./geometry { link_near, span, stop_near }
import ./hand { Hand, Tool }
import ./journey { Journey }
import ./lens { Lens }
import ./marks { Mark, dashes, line, ring }
import ./network { Network }
import ./scenes { spacing }
import ./traces { Scar, Traces, ripple_seconds }

const pale = white.with_alpha(0.8)
const spark = rgb(1, 0.85, 0.7)

pub fn of_traces(traces: Traces, network: Network, lens: Lens) -> List<Mark> {
  ripples = traces.ripples.map(ripple => {
    left = 1 - ripple.age / ripple_seconds
    ring(
      ripple.at,
      7.5 - 4.6 * left * left,
      0.3,
      lens.ink(ripple.color).with_alpha(left * left * 0.8),
    )
  })

  ripples + traces.scars.flat_map(scar => of_scar(scar, network))
}

// The two halves of a cut link spring back to their stops, and leave a dashed line.
fn of_scar(scar: Scar, network: Network) -> List<Mark> {
  (a, b) = (network.stops[scar.a].at, network.stops[scar.b].at)
  trace = dashes(a, b, 0.2, spark.with_alpha(0.22))
  left = 1 - scar.age / 0.7
  if left <= 0 { return [trace] }
  [
    trace,
    line(a, a.mix(b, left * left * 0.5), 0.45, spark.with_alpha(left)),
    line(b, b.mix(a, left * left * 0.5), 0.45, spark.with_alpha(left)),
    ring(a.mix(b, 0.5), 4 * (1 - left * left), 0.25, spark.with_alpha(left * left)),
  ]
}

// A source that's turning parcels away is struck out, like a road sign, in white on a dark casing.
pub fn of_bars(traces: Traces, network: Network, lens: Lens) -> List<Mark> {
  traces.bars.keys().flat_map(((id, color)) => {
    (at, arm) = (network.stops[id].at, vec2(1.9, 1.9))
    (casing, paint) =
      (black.opaque(), (if lens.shows(color) { white } else { white * 0.1 }).opaque())
    [
      ring(at, 2.7, 1.1, casing),
      line(at - arm, at + arm, 1.7, casing),
      ring(at, 2.7, 0.55, paint),
      line(at - arm, at + arm, 0.7, paint),
    ]
  })
}

// The path is drawn faintly enough that a link looks brighter each time it's crossed again.
pub fn of_journey(journey: Journey, network: Network, early: F32) -> List<Mark> {
  now = journey.position(network, early)
  path = journey.path + [now]
  var found =
    List.filled_by(path.size - 1, k => line(path[k], path[k + 1], 0.8, white.with_alpha(0.5)))
  found.push(ring(now, 1.7, 0.9, black.with_alpha(0.6)))
  found.push(ring(now, 1.7, 0.45, white.opaque()))
  found
}

// A white cross in a dark casing, which shows against the ground and against a summit.
pub fn of_cursor(at: Vec2) -> List<Mark> {
  arms = [vec2(1.8, 0), vec2(0, 1.8)]
  arms.map(arm => line(at - arm, at + arm, 1, black.with_alpha(0.6)))
    + arms.map(arm => line(at - arm, at + arm, 0.5, white.opaque()))
}

// Shows what the tool would act on.
pub fn of_hand(hand: Hand, network: Network, lens: Lens) -> List<Mark> {
  if hand.watched_link(network) is some(link) {
    (a, b) = span(network, link)
    return [Mark { from: a, to: b, radius: 2.2, width: 0.3, color: pale }]
  }

  at = hand.at else return []
  match (hand.tool, hand.grip) {
    (_, some(:drawing(anchor))) => [line(network.stops[anchor].at, at, 0.35, pale)]
    (_, some(:slashing)) => [ring(at, 0.4, 0.8, spark.opaque())]
    (:look, _) => []
    (:cut, _) => of_scissors(network, at)
    (:draw, _) => [ring(aim(hand.tool, network, at), 2, 0.3, pale)]
    (:source | :sink | :pour, _) => [
      ring(aim(hand.tool, network, at), 3.6, 0.4, lens.ink(hand.color).opaque()),
    ]
  }
}

fn aim(tool: Tool, network: Network, at: Vec2) -> Vec2 {
  stop = if tool == :pour { stop_near(network, at, spacing) } else { stop_meant(network, at) }
  if stop is some(id) { network.stops[id].at } else { at }
}

fn of_scissors(network: Network, at: Vec2) -> List<Mark> {
  if stop_near(network, at, scissors_reach) is some(id) {
    return [ring(network.stops[id].at, 3.4, 0.3, spark.opaque())]
  }

  index = link_near(network, at, scissors_reach) else return []
  (a, b) = span(network, network.links[index])
  [line(a, b, 0.5, spark.with_alpha(0.8))]
}
