// What a network is made of.
import shading { Vec2 }
import ./colors { Color, Counts, color_count }

// A stop keeps its id for as long as it exists.
pub type StopId = Int

pub type Role = plain | source(Color) | sink(Color)

// One parcel's way so far. `number` is how many of its color were made before it, `began` is the
// clock's reading when it was made, and `links` is how many it has crossed.
pub data Trip { number: Size, began: Size, links: Size = 0 }

// A queue for each color, with the parcel that has waited longest first.
pub type Queues = [List<Trip>; color_count]

pub const no_queues: Queues = [[], [], [], []]

pub fn one_behind_other(front: Queues, back: Queues) -> Queues {
  [front[0] + back[0], front[1] + back[1], front[2] + back[2], front[3] + back[3]]
}

// A place where links meet, and where parcels wait in a pile for each color.
pub data Stop { at: Vec2, role: Role = :plain, queues: Queues = no_queues }

pub fn Stop.queue(self, color: Color) -> [Trip] { @queues[Int(color)] }

pub fn Stop.pile(self, color: Color) -> Size { @queues[Int(color)].size }

pub fn Stop.piles(self) -> Counts {
  claim every color: Color { result[Int(color)] == @pile(color) }

  [@pile(:coral), @pile(:gold), @pile(:aqua), @pile(:violet)]
}

// A link takes this many ticks to cross, however long it's drawn.
pub const crossing_ticks = 24

// A parcel that's carried straight back takes up to this many ticks more or fewer, by chance. If it
// kept perfect time, it could find the link that it needs busy at every landing, forever.
pub const crossing_spread = 3

pub type CrossingTicks = Int where 21 <= it <= 27

// A parcel that's crossing a link, from `a` to `b` if `is_forward`. It lands when its `progress`
// reaches its `ticks`.
pub data Parcel {
  color: Color,
  is_forward: Bool,
  trip: Trip,
  ticks: CrossingTicks = crossing_ticks,
  progress: Size = 0,
} where progress < ticks

// `early` is the part of a tick that has passed since the last one, which keeps slow motion smooth.
pub fn Parcel.share_crossed(self, early: F32) -> F32 { (F32(@progress) + early) / F32(@ticks) }

// A link works both ways, but carries one parcel at a time.
pub data Link { a: StopId, b: StopId, parcel: Parcel? = none }

pub fn Link.carries(self, color: Color) -> Bool {
  @parcel is some(parcel) and parcel.color == color
}

pub fn Link.touches(self, stop: StopId) -> Bool { @a == stop or @b == stop }

pub fn Link.joins(self, one: StopId, other: StopId) -> Bool {
  (@a == one and @b == other) or (@a == other and @b == one)
}

// The stop that a parcel set out from, and the one that it's heading for.
pub fn Link.origin(self, parcel: Parcel) -> StopId {
  if parcel.is_forward { @a } else { @b }
}

pub fn Link.target(self, parcel: Parcel) -> StopId {
  claim @joins(@origin(parcel), result)

  if parcel.is_forward { @b } else { @a }
}
