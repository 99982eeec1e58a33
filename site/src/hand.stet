// Turns presses and drags into edits, according to the tool that's held.
import shading { Vec2 }
import ./colors { Color }
import ./editing
import ./geometry { link_near }
import ./network { Network }
import ./parts { Link, StopId }

pub table Tool | label: Str | is_colored: Bool | adds_stops: Bool | advice: Str {
  cut          | "Cut"      | false            | false            | "Drag across links to cut them, or tap a stop to remove it."
  draw         | "Draw"     | false            | true             | "Drag to lay links, or tap open ground to add a stop."
  source       | "Source"   | true             | true             | "Tap a stop to make it a source. Tap it again to make it plain."
  sink         | "Sink"     | true             | true             | "Tap a stop to make it a sink. Tap it again to make it plain."
  pour         | "Pour"     | true             | false            | "Hold over a stop to heap parcels on it, and watch them spread."
  look         | "Look"     | false            | false            | "Point at a link to see how it chooses. Pause, or slow down, to keep up."
}

// A mouse's or a key's press that moves no further than this is a tap.
const tap_slack: F32 = 1.5

const pour_interval = 1.0 / 32.0

// What a pointer that's down is doing.
pub type Grip =
  | about_to_cut(start: Vec2)
  | slashing
  | about_to_draw(start: Vec2)
  | drawing(anchor: StopId)
  | pouring(until_next: F64)

// `at` is none while the pointer is off the picture. A tool that acts at once has no grip, even
// while it `is_down`.
pub type Hand {
  pub readonly tool: Tool = :cut,
  pub color: Color = :violet,
  pub readonly at: Vec2? = none,
  pub readonly grip: Grip? = none,
  pub readonly is_down: Bool = false,
  watched: (StopId, StopId)? = none,
}

pub fn Hand.new() -> Hand { Hand {} }

pub fn Hand.pick_up(edit self, tool: Tool) {
  (@tool, @grip, @is_down, @watched) = (tool, none, false, none)
}

// Ends any gesture without finishing it.
pub fn Hand.withdraw(edit self) { (@at, @grip, @is_down) = (none, none, false) }

pub fn Hand.press(edit self, edit network: Network, at: Vec2) {
  (@at, @is_down) = (at, true)
  match @tool {
    :look => @watch(network, at)
    :cut => @grip = :about_to_cut(at)
    :draw => @grip = :about_to_draw(at)
    :source => editing.toggle_role(edit network, at, :source(@color))
    :sink => editing.toggle_role(edit network, at, :sink(@color))
    :pour => {
      editing.pour(edit network, at, @color)
      @grip = :pouring(pour_interval)
    }
  }
}

pub fn Hand.move(edit self, edit network: Network, to: Vec2) {
  var from = replace(edit @at, to) else to
  if @tool == :look { @watch(network, to) }
  if @grip is some(:about_to_cut(start) | :about_to_draw(start))
      and (to - start).length() > tap_slack {
    from = start
    @begin_drag(edit network)
  }

  match @grip else return {
    :slashing => editing.slash(edit network, from, to)
    :drawing(anchor) => @draw(edit network, anchor, from, to)
    else => {}
  }
}

// From here on, the press isn't a tap, however little the hand moves.
pub fn Hand.begin_drag(edit self, edit network: Network) {
  match @grip else return {
    :about_to_cut(_) => @grip = :slashing
    :about_to_draw(start) => @grip = :drawing(editing.start_stroke(edit network, start))
    else => {}
  }
}

// A link stays watched when the pointer leaves, so that a slider can be tried on it.
fn Hand.watch(edit self, network: Network, at: Vec2) {
  index = link_near(network, at, editing.elbow_room) else return
  @watched = (network.links[index].a, network.links[index].b)
}

pub fn Hand.watched_link(self, network: Network) -> Link? {
  (a, b) = try @watched
  network.links.first_where(link => link.joins(a, b))
}

fn Hand.draw(edit self, edit network: Network, anchor: StopId, from: Vec2, to: Vec2) {
  var reached = anchor
  editing.extend_stroke(edit network, edit reached, from, to)
  @grip = :drawing(reached)
}

// Returns how many parcels had to jump, as `editing.snip` does.
pub fn Hand.release(edit self, edit network: Network) -> ignorable Size {
  @is_down = false
  (some(grip), some(at)) = (@grip.take(), @at) else return 0
  match grip {
    :about_to_cut(start) => return editing.snip(edit network, start)
    :about_to_draw(start) => _ = editing.settle(edit network, start)
    :drawing(anchor) => editing.finish_stroke(edit network, anchor, at)
    :slashing | :pouring(_) => {}
  }

  0
}

// Called for each frame, since pouring goes on while the pointer is still.
pub fn Hand.hold(edit self, edit network: Network, seconds: F64) {
  (some(:pouring(until_next)), some(at)) = (@grip, @at) else return
  var left = until_next - seconds
  while left <= 0.0 {
    editing.pour(edit network, at, @color)
    left += pour_interval
  }

  @grip = :pouring(left)
}
