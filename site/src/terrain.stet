// Turns the piles, which only exist at stops, into a smooth hill for each color. The hills are just
// for looking at, and no link reads them.
//
// Each stop has a mound, and a hill's height at a place is a weighted average of the mounds that
// reach it, which fades to the ground outside the web. No weight is negative, so a hill can't
// ripple or overshoot. A mound's weight ends at its neighbors, so a hill passes through the top of
// each pile.
import shading { Vec2, Vec4, exp, saturate, sqrt, vec4 }
import ./colors { Color }
import ./network { Network }
import ./parts { StopId }
import ./scenes { spacing }

// How far a mound spreads, if no neighbor is in the way.
const reach: F32 = 1.5 * spacing

// The most that the mounds' tilts can add to a hill, in parcels.
const most_lift: F32 = 0.5

// A pile changes several times a second, so a hill follows its average over about this long.
const easing_seconds: F32 = 2.5

// Each Vec4 has a number for each color. `level` is the pile's recent average. The tilts lean the
// mound along the hillside, which would otherwise go flat at every stop.
pub data Mound {
  at: Vec2,
  level: Vec4 = Vec4.zero(),
  x_tilt: Vec4 = Vec4.zero(),
  y_tilt: Vec4 = Vec4.zero(),
  first_limit: u32 = 0,
  end_limit: u32 = 0,
}

// A mound has a limit for each neighbor, at `first_limit..end_limit` in `limits`. They're all in
// one list, since that's what a shader can read.
pub type Terrain {
  pub readonly mounds: Map<StopId, Mound> = Map(),
  pub readonly limits: List<Limit> = [],
}

// A line through a neighbor, square to the way there, at which a mound ends.
pub data Limit { toward: Vec2 }

fn Limit.at(offset: Vec2) -> Limit { Limit { toward: offset / offset.length_squared() } }

// It's 0 at the mound's own stop, and 1 on the line.
fn Limit.progress(self, offset: Vec2) -> F32 { offset.dot(@toward) }

pub fn Terrain.new() -> Terrain { Terrain {} }

pub fn Terrain.follow(edit self, network: Network, seconds: F32) {
  @mounds.retain((id, _) => network.stops.has(id))
  for id, stop in network.stops {
    edit mound = @mounds.get_or_insert(id, Mound { at: stop.at })
    piles = per_color(color => F32(stop.pile(color)))
    mound.level = mound.level.mix(piles, 1 - exp(-seconds / easing_seconds))
  }

  @fit()
}

// The height of each color's summit.
pub fn Terrain.peaks(self) -> Vec4 {
  var peaks = Vec4.zero()
  for _, mound in @mounds { peaks = peaks.max(mound.level) }
  peaks
}

pub fn per_color(f: fn(Color) -> F32) -> Vec4 { vec4(f(:coral), f(:gold), f(:aqua), f(:violet)) }

// Shapes each mound to suit its neighbors.
fn Terrain.fit(edit self) {
  all = @mounds.values()
  @limits.clear()
  for _, edit mound in @mounds {
    neighbors = mound.neighbors(all)
    mound.lean(neighbors)
    mound.first_limit = u32(@limits.size)
    for other in neighbors { @limits.push(Limit.at(other.at - mound.at)) }
    mound.end_limit = u32(@limits.size)
  }
}

fn Mound.reaches(self, at: Vec2) -> Bool { (at - @at).length_squared() < reach * reach }

// The mounds within reach, linked or not, apart from those that a nearer one hides.
fn Mound.neighbors(self, all: [Mound]) -> List<Mound> {
  within_reach = all.filter(other => @reaches(other.at) and other.at != @at)
  var found = List<Mound>()
  for other in within_reach.sorted_by(other => (other.at - @at).length_squared()) {
    is_hidden = found.any(nearer => Limit.at(nearer.at - @at).progress(other.at - @at) >= 1)
    if not is_hidden { found.push(other) }
  }

  found
}

// A mound leans as its neighbors do, but by the time it reaches one, it has climbed no higher than
// the tallest and fallen no lower than the lowest. So a summit is level, and so is an empty pile.
fn Mound.lean(edit self, neighbors: [Mound]) {
  (@x_tilt, @y_tilt) = (Vec4.zero(), Vec4.zero())
  var lowest = @level, tallest = @level
  for other in neighbors {
    // A neighbor tells the slope in just one of the plane's two directions, so it counts twice.
    share = Limit.at(other.at - @at).toward * (2 / F32(neighbors.size))
    @x_tilt += (other.level - @level) * share.x
    @y_tilt += (other.level - @level) * share.y
    (lowest, tallest) = (lowest.min(other.level), tallest.max(other.level))
  }

  var climb = per_color(_ => 1e-6)
  for other in neighbors { climb = climb.max(@lift(other.at - @at).abs()) }
  kept = (tallest - @level).min(@level - lowest).over(climb).map(saturate)
  (@x_tilt, @y_tilt) = (@x_tilt.times(kept), @y_tilt.times(kept))
}

fn Mound.lift(self, offset: Vec2) -> Vec4 { @x_tilt * offset.x + @y_tilt * offset.y }

pub fn height_at(mounds: [Mound], limits: [Limit], at: Vec2) -> Vec4 {
  var level = Vec4.zero(), lift = Vec4.zero(), total: F32 = 0, cover: F32 = 0
  var next = 0
  loop {
    // A GPU may pay for a branch that it skips, so far mounds are passed in a loop of their own.
    while next < mounds.size and not mounds[next].reaches(at) { next += 1 }
    mound = mounds.get(next) else break
    next += 1

    offset = at - mound.at
    out_squared = offset.length_squared() / (reach * reach)
    var weight = fade(out_squared)
    for k in mound.first_limit..mound.end_limit { weight *= fade(limits[k].progress(offset)) }
    level += mound.level * weight
    lift += mound.lift(offset) * weight
    total += weight
    cover += max(1 - sqrt(out_squared), 0).pow(2.4)
  }

  if total == 0 { return Vec4.zero() }

  // The cover is whole at a stop and between close ones. Outside the web it thins to nothing, by
  // powers that were chosen to give a gentle skirt.
  bare = max(1 - cover, 0).powi(3)
  (level / total + (lift / total).map(ease_lift)) * (1 - bare)
}

// Goes smoothly from 1 to 0 as `share` goes from 0 to 1.
fn fade(share: F32) -> F32 { (1 - saturate(share).powi(2)).powi(2) }

// Leaves a small lift as it is, and bends a large one to stay within `most_lift`, with no crease.
fn ease_lift(lift: F32) -> F32 { lift / sqrt(1 + (lift / most_lift).powi(2)) }
