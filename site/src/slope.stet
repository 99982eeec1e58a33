// The one decision that's ever made in this world: which color a link serves. A link sees nothing
// but its own two ends.
import ./colors { Color, Counts }

// Heights are measured in tenths of a parcel, so that a hint can be gentle.
pub const parcel_height = 10

// How much a pile is raised for each link between it and the nearest sink of its color.
pub type Hint = Int where 0 <= it <= 2 * parcel_height

// What a link can see at one end. `hops` has the distance to each color's nearest sink.
pub data End { piles: Counts, hops: Counts }

pub fn End.pile(self, color: Color) -> Size { @piles[Int(color)] }

pub fn End.height(self, color: Color, hint: Hint) -> Int {
  claim result == 10 * @piles[Int(color)] + hint * @hops[Int(color)]

  parcel_height * @pile(color) + hint * @hops[Int(color)]
}

// One color's slope along a link. It runs from the first end down to the second if `is_forward`.
// A hint can raise an empty pile, so the higher end may have no parcel to send.
pub data Slope { color: Color, is_forward: Bool, drop: Int, has_parcel: Bool }

pub fn slope_of(color: Color, a: End, b: End, hint: Hint) -> Slope {
  difference = a.height(color, hint) - b.height(color, hint)
  is_forward = difference > 0
  waiting = if is_forward { a.pile(color) } else { b.pile(color) }
  Slope { color, is_forward, drop: difference.abs(), has_parcel: waiting > 0 }
}

spec fn difference(color: Color, from: End, to: End, hint: Hint) -> Int {
  10 * (from.piles[Int(color)] - to.piles[Int(color)])
    + hint * from.hops[Int(color)]
    - hint * to.hops[Int(color)]
}

// No color has a larger difference than this one has from `high` to `low`, in either direction.
pub spec fn is_steepest(color: Color, high: End, low: End, hint: Hint) -> Bool {
  drop = difference(color, high, low, hint)
  drop > 0 and every other: Color {
    difference(other, high, low, hint) <= drop and difference(other, low, high, hint) <= drop
  }
}

// A throw of a die settles a tie. Its faces can be shared evenly among two, three or four colors.
pub const die_faces = 12

pub type Luck = Int where 0 <= it < die_faces

// The slope that a link serves, or none if it rests. A tie goes to a color that has a parcel to
// send, and then by `luck`.
pub fn steepest(a: End, b: End, hint: Hint, luck: Luck) -> Slope? {
  claim (result is none) == every color: Color { difference(color, a, b, hint) == 0 }
  claim if result is some(slope) {
    (high, low) = if slope.is_forward { (a, b) } else { (b, a) }
    is_steepest(slope.color, high, low, hint)
      and slope.drop == difference(slope.color, high, low, hint)
      and slope.has_parcel == (high.pile(slope.color) > 0)
  }

  // An empty pile never wins a tie against a parcel that's waiting.
  claim every color: Color {
    if (is_steepest(color, a, b, hint) and a.pile(color) > 0)
        or (is_steepest(color, b, a, hint) and b.pile(color) > 0) {
      result is some(slope) and slope.has_parcel
    }
  }

  tied = unbeaten(a, b, hint)
  if tied.is_empty() { none } else { tied[luck % tied.size] }
}

// The difference by which a link would carry a parcel, or 0 if it would carry none.
pub fn pull(a: End, b: End, hint: Hint) -> Int {
  claim result >= 0 and (result > 0) == any color: Color { contends(color, a, b, hint) }
  claim every color: Color {
    if contends(color, a, b, hint) { result == difference(color, a, b, hint).abs() }
  }

  best = steepest(a, b, hint, 0) else return 0
  if best.has_parcel { best.drop } else { 0 }
}

// The slopes that only luck can choose between. There are none if the link is level.
pub fn unbeaten(a: End, b: End, hint: Hint) -> List<Slope> {
  slopes = Color.all.map(color => slope_of(color, a, b, hint))
  slopes.filter(slope => slope.drop > 0 and not slopes.any(rival => rival.beats(slope)))
}

fn Slope.beats(self, other: Slope) -> Bool {
  @drop > other.drop or (@drop == other.drop and @has_parcel and not other.has_parcel)
}

// The color has the largest difference, one way or the other, and a parcel to send that way.
pub spec fn contends(color: Color, a: End, b: End, hint: Hint) -> Bool {
  (is_steepest(color, a, b, hint) and a.pile(color) > 0)
    or (is_steepest(color, b, a, hint) and b.pile(color) > 0)
}

// On how many of the die's first `faces` the link serves this color.
spec fn wins(color: Color, a: End, b: End, hint: Hint, faces: Int) -> Int {
  require 0 <= faces <= die_faces

  if faces == 0 { return 0 }
  is_served = steepest(a, b, hint, faces - 1)?.color == color
  wins(color, a, b, hint, faces - 1) + (if is_served { 1 } else { 0 })
}

// No color has an advantage because of which color it is.
pub proof fn ties_are_fair(a: End, b: End, hint: Hint, one: Color, other: Color) {
  require contends(one, a, b, hint) and contends(other, a, b, hint)
  claim wins(one, a, b, hint, die_faces) == wins(other, a, b, hint, die_faces)

  wins_in_turn(one, a, b, hint, die_faces)
  wins_in_turn(other, a, b, hint, die_faces)
}

// The faces are dealt round the tied colors like cards.
proof fn wins_in_turn(color: Color, a: End, b: End, hint: Hint, faces: Int) {
  require contends(color, a, b, hint) and 0 <= faces <= die_faces

  spec tied = unbeaten(a, b, hint)
  spec place = tied.find_where(slope => slope.color == color) else -1
  claim 0 <= place < tied.size <= 4
  claim wins(color, a, b, hint, faces) == (faces + tied.size - 1 - place) / tied.size

  prove every k in 0..tied.size { (tied[k].color == color) == (k == place) }
  if faces > 0 {
    wins_in_turn(color, a, b, hint, faces - 1)
    prove steepest(a, b, hint, faces - 1) == tied[(faces - 1) % tied.size]
  }
}

// Without a hint, a link only ever sends a real parcel, and only toward a smaller pile.
pub proof fn runs_downhill(a: End, b: End, luck: Luck) {
  claim if steepest(a, b, 0, luck) is some(slope) {
    (high, low) = if slope.is_forward { (a, b) } else { (b, a) }
    slope.has_parcel and high.pile(slope.color) > low.pile(slope.color)
  }
}

// However strong the hint, a link doesn't waste its turn on an empty pile while some parcel could
// step onto a smaller pile that's nearer its sink. Neighbors' distances differ by one at most.
pub proof fn hint_never_jams(a: End, b: End, hint: Hint, luck: Luck, waiting: Color) {
  require every color: Color { -1 <= a.hops[Int(color)] - b.hops[Int(color)] <= 1 }
  require a.pile(waiting) > b.pile(waiting) and a.hops[Int(waiting)] > b.hops[Int(waiting)]
  claim steepest(a, b, hint, luck) is some(slope) and slope.has_parcel
  claim steepest(b, a, hint, luck) is some(slope) and slope.has_parcel

  // The waiting color's difference is more than the hint.
  prove difference(waiting, a, b, hint) > hint

  // An empty pile at this end can't have so large a difference.
  prove every color: Color { a.pile(color) > 0 or difference(color, a, b, hint) <= hint }

  // Nor can one at the other end.
  prove every color: Color { b.pile(color) > 0 or difference(color, b, a, hint) <= hint }
}
