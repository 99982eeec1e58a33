// A press on the picture, from start to end: whose it is, whether it's a tap or a drag, and what
// the tool that's held makes of it. It begins in `press`, goes on in `move` and `hold`, and ends in
// `release` or `withdraw`.
import shading { Camera2d, Vec2 }
import ./colors { Color }
import ./editing { Refusal }
import ./geometry { link_near }
import ./lens
import ./network { Network }
import ./parts { Link, StopId }
import ./world { World }

pub table Tool | label: Str | is_colored: Bool | adds_stops: Bool | advice: Str {
  cut          | "Cut"      | false            | false            | "Drag across links to cut them, or tap a stop to remove it."
  draw         | "Draw"     | false            | true             | "Drag to lay links, or tap open ground to add a stop."
  source       | "Source"   | true             | true             | "Tap a stop to make it a source. Tap it again to make it plain."
  sink         | "Sink"     | true             | true             | "Tap a stop to make it a sink. Tap it again to make it plain."
  pour         | "Pour"     | true             | false            | "Hold over a stop to heap parcels on it, and watch them spread."
  look         | "Look"     | false            | false            | "Point at a link to see how it chooses. Pause, or slow down, to keep up."
}

// A press that gets no further than this from where it began is a tap. For a mouse, a pen or the
// keys, that's in the world's units.
const tap_slack: F32 = 1.5

// A finger slides as many pixels whatever the picture's scale, so its tap is measured in those.
// A browser rounds its places, which can make a slide of 10 seem a hair longer.
const finger_slack = 10.001

const pour_interval = 1.0 / 32.0

// The hand can be moved by the keys, or by any of several pointers.
pub type Mover = keys | pointer(id: Int)

// Where a mover is in the world. Only a finger has a `pixel`, which is its place in the window.
pub data Point { mover: Mover, at: Vec2, pixel: (F64, F64)? = none }

// A finger that's down and may still be tapping. It doesn't move the hand yet, and `path` has the
// places that it has slid through.
data Finger { came_down: (F64, F64), path: List<Vec2> = [] }

// What a hand that's down is doing. Source, Sink and Look act at once, and then have a `loose`
// grip.
pub type Grip =
  | loose
  | about_to_cut(start: Vec2)
  | slashing
  | about_to_draw(start: Vec2)
  | drawing(anchor: StopId)
  | pouring(until_next: F64)

// What a person has to be told of a press. `jumped` counts parcels, as `editing.snip` does.
pub type Notice = refused(Refusal) | jumped(count: Size)

// `at` is none while the hand is off the picture, and `grip` is none while it's up. `mover` is what
// moved it last.
pub type Hand {
  pub readonly tool: Tool = :cut,
  pub color: Color = :violet,
  pub readonly at: Vec2? = none,
  pub readonly grip: Grip? = none,
  mover: Mover = :pointer(0),
  fingers: Map<Mover, Finger> = Map(),
  watched: (StopId, StopId)? = none,
}

pub fn Hand.new() -> Hand { Hand {} }

pub fn Hand.pick_up(edit self, tool: Tool) { (@tool, @grip, @watched) = (tool, none, none) }

pub fn Hand.is_down(self) -> Bool { @grip is not none }

// A busy hand takes no other press, and follows only its own mover. One with a loose grip is down
// but not busy, so a second finger can place a second sink.
pub fn Hand.is_busy(self) -> Bool { @is_down() and @grip is not some(:loose) }

fn Hand.ignores(self, mover: Mover) -> Bool { @is_busy() and mover != @mover }

// The keys have no pointer on the screen, so the picture draws one here.
pub fn Hand.cursor(self) -> Vec2? {
  if @mover == :keys { @at } else { none }
}

// A drag can leave the picture, but what it draws has to stay in sight.
pub fn Hand.in_sight(self, camera: Camera2d, at: Vec2) -> Vec2 {
  lens.keep_in_sight(camera, at, @tool.adds_stops)
}

// ## A press

pub fn Hand.press(edit self, edit world: World, point: Point) -> Notice? {
  if point.pixel is some(came_down) { @fingers[point.mover] = Finger { came_down } }
  if @is_busy() { return none }
  @mover = point.mover
  world.begin_gesture()
  @use_tool(edit world, (edit hand, edit network) => hand.come_down(edit network, point.at))
}

pub fn Hand.move(edit self, edit world: World, point: Point) -> Notice? {
  is_drag = @becomes_drag(point)
  if not is_drag and edit @fingers.get(point.mover) is some(finger) {
    finger.path.push(point.at)
    return none
  }

  // The hand catches up along the way that a finger really went.
  slid = @fingers.swap_remove(point.mover)?.path else []
  if @ignores(point.mover) { return none }
  @mover = point.mover

  var notice: Notice? = none
  if is_drag {
    notice = @use_tool(edit world, (edit hand, edit network) => hand.begin_drag(edit network))

    // A refusal hides the hand until its next move, which a finger has made already.
    if notice is not none and point.pixel is none { return notice }
  }

  for at in slid + [point.at] {
    notice =
      @use_tool(edit world, (edit hand, edit network) => hand.follow(edit network, at)) else notice
  }

  notice
}

// Whether this move takes a press too far for it to be a tap.
fn Hand.becomes_drag(self, point: Point) -> Bool {
  if @fingers.get(point.mover) is some(finger) and point.pixel is some((x, y)) {
    return (x - finger.came_down.0).hypot(y - finger.came_down.1) > finger_slack
  }

  @grip is some(:about_to_cut(start) | :about_to_draw(start))
    and (point.at - start).length() > tap_slack
}

// Called for each frame, since pouring goes on while the hand is still.
pub fn Hand.hold(edit self, edit world: World, seconds: F64) {
  (some(:pouring(until_next)), some(at)) = (@grip, @at) else return
  var left = until_next - seconds
  world.use_tool((edit network) => {
    while left <= 0.0 {
      editing.pour(edit network, at, @color)
      left += pour_interval
    }
  })

  @grip = :pouring(left)
}

pub fn Hand.release(edit self, edit world: World, mover: Mover) -> Notice? {
  _ = @fingers.swap_remove(mover)
  if @ignores(mover) { return none }
  var jumped: Size = 0
  refused = @use_tool(edit world, (edit hand, edit network) => jumped = hand.lift(edit network))
  if jumped > 0 { :jumped(jumped) } else { refused }
}

// The mover has left the picture, or been taken away, so its press ends unfinished.
pub fn Hand.withdraw(edit self, mover: Mover) {
  _ = @fingers.swap_remove(mover)
  if not @ignores(mover) { @break_off() }
}

fn Hand.break_off(edit self) { (@at, @grip) = (none, none) }

// Whatever can be refused goes through here, and a refusal ends the press.
fn Hand.use_tool(
  edit self,
  edit world: World,
  work: fn(edit Hand, edit Network) fails Refusal,
) -> Notice? {
  world.use_tool((edit network) => work(edit self, edit network)) catch refusal {
    @break_off()
    return :refused(refusal)
  }

  none
}

// ## What each tool does with it

fn Hand.come_down(edit self, edit network: Network, at: Vec2) {
  (@at, @grip) = (at, :loose)
  match @tool {
    :look => @watch(network, at)
    :cut => @grip = :about_to_cut(at)
    :draw => @grip = :about_to_draw(at)
    :source => editing.toggle_role(edit network, at, :source(@color))
    :sink => editing.toggle_role(edit network, at, :sink(@color))
    :pour => {
      editing.pour(edit network, at, @color)
      @grip = :pouring(pour_interval)
    }
  }
}

// A drag sets out from where its press began.
fn Hand.begin_drag(edit self, edit network: Network) {
  match @grip else return {
    :about_to_cut(start) => (@at, @grip) = (start, :slashing)
    :about_to_draw(start) =>
      (@at, @grip) = (start, :drawing(editing.start_stroke(edit network, start)))
    else => {}
  }
}

fn Hand.follow(edit self, edit network: Network, to: Vec2) {
  from = replace(edit @at, to) else to
  if @tool == :look { @watch(network, to) }
  match @grip else return {
    :slashing => editing.slash(edit network, from, to)
    :drawing(anchor) => @draw(edit network, anchor, from, to)
    else => {}
  }
}

fn Hand.draw(edit self, edit network: Network, anchor: StopId, from: Vec2, to: Vec2) {
  var reached = anchor
  editing.extend_stroke(edit network, edit reached, from, to)
  @grip = :drawing(reached)
}

// A press that never became a drag is a tap. Returns how many parcels had to jump.
fn Hand.lift(edit self, edit network: Network) -> Size {
  (some(grip), some(at)) = (@grip.take(), @at) else return 0
  match grip {
    :about_to_cut(start) => return editing.snip(edit network, start)
    :about_to_draw(start) => _ = editing.settle(edit network, start)
    :drawing(anchor) => editing.finish_stroke(edit network, anchor, at)
    :loose | :slashing | :pouring(_) => {}
  }

  0
}

// A link stays watched when the pointer leaves, so that a slider can be tried on it.
fn Hand.watch(edit self, network: Network, at: Vec2) {
  index = link_near(network, at, editing.elbow_room) else return
  @watched = (network.links[index].a, network.links[index].b)
}

pub fn Hand.watched_link(self, network: Network) -> Link? {
  (a, b) = try @watched
  network.links.first_where(link => link.joins(a, b))
}
