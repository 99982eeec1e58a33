// The network with its clock, and all that watches it. A World holds nothing on the GPU, so it
// carries on if the browser takes that away.
import random { Rng }
import shading { Camera2d, Vec2 }
import ./colors { Color, Counts }
import ./currents { Currents }
import ./history { History, same_past }
import ./journey { Journey }
import ./lens
import ./network { Network, same_figures }
import ./outline { Outline }
import ./scenes { Scene }
import ./slope { Hint }
import ./terrain { Terrain }
import ./traces { Traces }
import ./traffic { Supply, ticks_per_second }

// Whether one parcel is being followed. `awaited` is for the next one to be made, of any color if
// it names none.
pub type Tracking = off | awaited(Color?) | following(Journey)

// A change is one tap or one whole drag that altered the web. This many can be taken back.
const most_kept = 50

// `early` is the part of a tick that has passed since the last whole one. `earlier` has the web as
// it was before each change that can be taken back, with the latest last, and `is_gesture_kept`
// says whether the tap or drag that's under way has its entry there yet.
pub type World {
  pub readonly scene: Scene,
  pub network: Network,
  pub supply: Supply,
  pub readonly terrain: Terrain = Terrain(),
  pub readonly currents: Currents = Currents(),
  pub readonly history: History = History(),
  pub tracking: Tracking = :off,
  pub readonly traces: Traces = Traces(),
  pub readonly early: F64 = 0.0,
  is_upright: Bool,
  as_built: Outline,
  earlier: List<Outline> = [],
  is_gesture_kept: Bool = false,
  rng: Rng,
}

pub fn World.new(scene: Scene, is_upright: Bool = false) -> World {
  built = scene.build(is_upright)
  World {
    scene,
    as_built: Outline.of(built),
    network: built,
    supply: scene.supply,
    is_upright,
    rng: random.new(1),
  }
}

// Whether a person has changed the scene's stops, links, sources or sinks, and not taken that back.
// Neither test is enough alone. A link that's cut and drawn again leaves the web as it was built,
// with changes to take back, and a change that's too old to be kept leaves it altered, with none.
pub fn World.is_edited(self) -> Bool { @has_changes() or Outline.of(@network) != @as_built }

// Whether there's a change to take back.
pub fn World.has_changes(self) -> Bool { not @earlier.is_empty() }

// All that the tools do from here to the next call is one change.
pub fn World.begin_gesture(edit self) { @is_gesture_kept = false }

// A tool gets at the network through here, so that the history hears what it did. That goes for
// one that's refused partway, too.
pub fn World.use_tool<E>(edit self, work: fn(edit Network) fails E) fails E {
  (outline, made) = (Outline.of(@network), @network.made)
  work(edit @network) catch refusal {
    @note_edit(outline, made)
    fail refusal
  }

  @note_edit(outline, made)
}

fn World.note_edit(edit self, outline: Outline, made: Counts) {
  after = Outline.of(@network)
  edit activity = @history.latest_activity()
  activity.add_edit(outline, after)
  for k, count in made { activity.poured[k] += @network.made[k] - count }

  if @is_gesture_kept or after == outline { return }
  @is_gesture_kept = true
  if @earlier.size == most_kept { _ = @earlier.remove(0) }
  @earlier.push(outline)
}

// Takes back the latest change that's left, if any. Returns how many parcels had to jump, as
// `Outline.restore` does.
pub fn World.take_back(edit self) -> ignorable Size {
  // The latest change goes whole or not at all.
  claim if succeeds and (old @earlier).last() is some(wanted) {
    wanted.describes(@network)
      and identical(@earlier[..], (old @earlier)[..(old @earlier).size - 1])
  } else {
    identical(self, old self)
  }

  // Nothing else is wound back.
  claim same_past(@history, old @history) and same_figures(@network, old @network)
  claim @supply == old @supply

  outline = @earlier.last() else return 0

  // allow(slow-guard): it looks at each stop once for a press.
  jumped = outline.restore(edit @network)
  _ = @earlier.pop()
  @history.latest_activity().taken_back += 1
  @traces.leave_no_scars(@network)
  jumped
}

pub fn World.set_hint(edit self, hint: Hint) {
  if hint != @network.hint { @history.latest_activity().hint = hint }
  @network.hint = hint
}

pub fn World.set_supply(edit self, supply: Supply) {
  if supply != @supply { @history.latest_activity().supply = supply }
  @supply = supply
}

pub fn World.camera(self, picture: Vec2) -> Camera2d { lens.frame(@network, @is_upright, picture) }

// The time, for shaders. It starts again every hour, since an F32 has few digits.
pub fn World.seconds(self) -> F32 {
  (F32(@network.now % (3600 * ticks_per_second)) + F32(@early)) / F32(ticks_per_second)
}

// `seconds` are real ones. The hills go on settling toward the piles even at a speed of zero.
pub fn World.run(edit self, seconds: F64, speed: F64 = 1.0) {
  if edit @tracking is :following(journey) { journey.catch_up_with_edits(@network) }

  @early += seconds * speed * F64(ticks_per_second)
  while @early >= 1.0 {
    @early -= 1.0
    @tick()
  }

  @terrain.follow(@network, F32(seconds * max(speed, 1.0)))
  @traces.follow(@network, F32(seconds))
}

fn World.tick(edit self) {
  events = traffic.tick(edit @network, @supply, edit @rng)
  @currents.watch(events)
  @history.watch(@network)
  @traces.watch(@network, events)
  if edit @tracking is :following(journey) {
    journey.watch(@network, events)
  } else if @tracking is :awaited(wanted)
      and Journey.begin(@network, events, wanted) is some(begun) {
    @tracking = :following(begun)
  }
}

// Drops every parcel, and begins a new ledger, clock and history. The web, the sliders and the
// changes that can be taken back all stay, and the hills are left to sink by themselves.
pub fn World.start_again(edit self) {
  (@network, @currents, @history) = (@network.emptied(), Currents(), History())
  @tracking = :off
  @traces.lift_bars()
}
