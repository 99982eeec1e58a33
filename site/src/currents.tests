import ./parts { Parcel, Trip }

const link = Link { a: 4, b: 9 }
const trip = Trip { number: 0, began: 0 }

// The gold current after a minute of crossings, which take their directions from `ways` in turn.
fn after_crossings(ways: [Bool]) -> Currents {
  var currents = Currents()
  for k in 0..150 {
    currents.watch([:landed(link, Parcel { color: :gold, is_forward: ways[k % ways.size], trip })])
    for _ in 1..crossing_ticks { currents.watch([]) }
  }

  currents
}

test "a link that's always busy one way has a full current of that color alone" {
  expect 0.9 < after_crossings([true]).along(link, :gold) < 1.1
  expect -1.1 < after_crossings([false]).along(link, :gold) < -0.9
  expect after_crossings([true]).along(link, :coral) == 0
}

test "wandering back and forth makes no current" {
  expect after_crossings([true, false]).along(link, :gold).abs() < 0.05
}

test "a current dries up" {
  var currents = after_crossings([true])
  for _ in 0..3600 { currents.watch([]) }
  expect currents.flows.is_empty()
}
