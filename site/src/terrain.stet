// Turns the piles, which only exist at stops, into a smooth hill for each color. The hills are just
// for looking at, and no link reads them.
//
// Each stop has a round mound, and a hill is the sum of the mounds. They overlap, so their sizes
// are worked out together, until each hill passes through the top of each pile.
import shading { Vec2, Vec4, exp, vec4 }
import ./colors { Color }
import ./network { Network }
import ./parts { StopId }

// How far a mound spreads.
const reach: F32 = 32

// A pile changes several times a second, so a hill follows its average over about this long.
const easing_seconds: F32 = 2.5

// Each Vec4 has a number for each color. `level` is the pile's recent average.
pub data Mound { at: Vec2, level: Vec4 = Vec4.zero(), size: Vec4 = Vec4.zero() }

pub type Terrain { pub readonly mounds: Map<StopId, Mound> = Map() }

pub fn Terrain.new() -> Terrain { Terrain {} }

pub fn Terrain.follow(edit self, network: Network, seconds: F32) {
  @mounds.retain((id, _) => network.stops.has(id))
  for id, stop in network.stops {
    edit mound = @mounds.get_or_insert(id, Mound { at: stop.at })
    piles = per_color(color => F32(stop.pile(color)))
    mound.level = mound.level.mix(piles, 1 - exp(-seconds / easing_seconds))
  }

  @fit()
}

// The height of each color's summit.
pub fn Terrain.peaks(self) -> Vec4 {
  var peaks = Vec4.zero()
  for _, mound in @mounds { peaks = peaks.max(mound.level) }
  peaks
}

pub fn per_color(f: fn(Color) -> F32) -> Vec4 { vec4(f(:coral), f(:gold), f(:aqua), f(:violet)) }

// Each mound makes up for whatever the hills miss its own stop by. One round is enough, since the
// piles have hardly changed since the last frame's.
fn Terrain.fit(edit self) {
  var mounds = @mounds.values()
  for k in 0..mounds.size {
    mounds[k].size += mounds[k].level - height_at(mounds, mounds[k].at)
  }

  for k, id in @mounds.keys() { @mounds[id] = mounds[k] }
}

pub fn height_at(mounds: [Mound], at: Vec2) -> Vec4 {
  var height = Vec4.zero()
  for mound in mounds {
    share = mound.share_at(at)
    if share > 0 { height += mound.size * share }
  }

  height
}

// This is Wendland's function, for which that way of fitting is known to settle.
pub fn Mound.share_at(self, at: Vec2) -> F32 {
  out = min((at - @at).length() / reach, 1)
  (1 - out).powi(4) * (4 * out + 1)
}

// How fast `share_at` changes along x and along y.
pub fn Mound.tilt_at(self, at: Vec2) -> Vec2 {
  out = min((at - @at).length() / reach, 1)
  (at - @at) * (-20 * (1 - out).powi(3) / (reach * reach))
}
