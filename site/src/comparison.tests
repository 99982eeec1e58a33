import ./helpers/webs { linked_pair }
import ./parts { Role }
import ./slope { Hint }

// This puts stop 0, which is the link's first end, on the right.
const leftward: F32 = -10

test "a level link is said to rest" {
  network = linked_pair(second_x: leftward)
  expect compare(network, network.links[0])
    == Comparison { rows: [], summary: "Every color is level, so it rests." }
}

test "the rows go from left to right, and a tie names both colors" {
  var network = linked_pair(second_x: leftward)
  for color in [Color.coral, :coral, :gold] { network.make(0, color) }
  for _ in 0..2 { network.make(1, :violet) }
  seen = compare(network, network.links[0])
  expect seen.summary == "As things stand, it would carry coral or violet."
  expect seen.rows == [
    Row { color: :coral, left: 0, right: 20, is_steepest: true },
    Row { color: :gold, left: 0, right: 10, is_steepest: false },
    Row { color: :violet, left: 20, right: 0, is_steepest: true },
  ]
}

test "a hint counts toward a height, even with no parcel on it" {
  var network = linked_pair(second_x: leftward)
  network.set_role(0, :sink(:aqua))
  network.hint = 15
  seen = compare(network, network.links[0])
  expect seen.rows == [Row { color: :aqua, left: 15, right: 0, is_steepest: true }]
  expect seen.summary == "It would serve aqua, but there's no parcel to send."
}

type Pile = Int where 0 <= it <= 3

test "the card names just the colors that the link could carry" (
  piles: [[Pile; 4]; 2],
  roles: [Role; 2],
  hint: Hint,
) {
  var network = linked_pair(second_x: leftward)
  network.hint = hint
  for id in 0..2 {
    network.set_role(id, roles[id])
    for color in Color.all {
      for _ in 0..piles[id][Int(color)] { network.make(id, color) }
    }
  }

  var carried = Set<Color>()
  for luck in 0..12 {
    var served = copy network
    served.serve(0, luck)
    if served.links[0].parcel is some(parcel) { carried.add(parcel.color) }
  }

  summary = compare(network, network.links[0]).summary
  for color in Color.all {
    expect carried.has(color) == (summary.contains("would carry") and summary.contains(color.name))
  }
}
