import shading { vec2 }
import ./wording { in_seconds }

// Returns how many parcels were made and how many were delivered.
fn run_minutes(edit world: World, minutes: Int) -> (Int, Int) {
  (made, delivered) = (world.network.made.sum(), world.network.delivered.sum())
  for _ in 0..minutes * 6 { world.run(10.0) }
  (world.network.made.sum() - made, world.network.delivered.sum() - delivered)
}

test "with no hint, every scene comes to deliver what it makes" {
  set_time_limit(120s)

  var world = World(each(Scene.meadow, :roads, :bridges, :ring, :maze))
  _ = run_minutes(edit world, 5)
  (made, delivered) = run_minutes(edit world, 2)
  expect delivered * 10 > made * 9 and made * 10 > world.supply * 2 * 8
}

test "the two roads both come into use" {
  var world = World(:roads)
  _ = run_minutes(edit world, 3)
  expect world.network.links.all(link => world.currents.along(link, :violet).abs() > 0.2)
}

// How many are out after ten minutes on Two roads, and the last minute's average trip in ticks.
fn settled_roads(supply: Supply, hint: Hint) -> (Int, Size) {
  var world = World(:roads)
  world.set_supply(supply)
  world.set_hint(hint)
  _ = run_minutes(edit world, 10)
  minute = world.history.last_minute(none)
  (world.network.count_out(:violet), minute.trip_ticks / minute.delivered)
}

// This is what the help says of the hint. A road carries 150 a minute at most, and two carry 300.
test "a strong hint helps where the short way can carry everything, and harms where it can't" {
  set_time_limit(120s)

  supply = each(30, 60, 90, 120, 180, 210, 240, 270)
  (blind, hinted) = (settled_roads(supply, 0), settled_roads(supply, 20))
  if supply < 150 {
    expect hinted.0 < blind.0 and hinted.1 < blind.1
  } else {
    expect hinted.0 > blind.0 and hinted.1 > blind.1
  }
}

test "Two roads has the figures that the README gives, with no hint and with 2.0" {
  set_time_limit(120s)

  (hint, out, seconds) = each((0, 28, "8.1"), (20, 65, "15.1"))
  settled = settled_roads(Scene.roads.supply, hint)
  expect settled.0 == out and in_seconds(settled.1) == seconds
}

test "a web counts as edited once a stop, a link or a role changes, and not as parcels move" {
  var world = World(:roads)
  world.network.hint = 10
  world.network.make(0, :gold)
  world.run(5.0)
  expect not world.is_edited()

  match each(0..4) {
    0 => _ = world.network.add_stop(vec2(0, 0))
    1 => world.network.connect(0, 9)
    2 => world.network.cut(0)
    else => world.network.set_role(0, :sink(:gold))
  }

  expect world.is_edited()
}

// A number that depends on where every parcel was, at each second of a run with edits in it.
fn fingerprint(scene: Scene) -> Int {
  var world = World(scene), digest = 0
  for second in 0..90 {
    link = world.network.links[second % world.network.links.size]
    match second {
      20 | 50 => world.network.cut(second % world.network.links.size)
      30 => world.supply = 600
      40 | 70 => world.network.remove_stop(link.a, link.b)
      45 => for _ in 0..9 { world.network.make(link.a, :gold) }
      60 => world.network.hint = 5
      else => {}
    }

    world.run(1.0)
    var seen = world.network.links.map(other => other.parcel?.progress else -1)
    for _, stop in world.network.stops { seen += Color.all.map(color => Int(stop.pile(color))) }
    for number in seen { digest = (digest * 31 + number + 1) % 1_000_000_007 }
  }

  digest
}

// These were recorded from a world that kept no history and timed no trips, so they also show that
// measuring doesn't change what any parcel does.
test "with the same dice and the same edits, every parcel goes just as it was recorded" {
  expect [Scene.meadow, :roads, :bridges, :ring, :maze].map(fingerprint)
    == [276131149, 74319075, 219424394, 664130463, 655353274]
}

test "starting again lifts the bar from a source that was turning parcels away" {
  var world = World(:maze)
  world.supply = 600
  world.run(30.0)
  expect world.traces.bars.size == 1
  world.start_again()
  expect world.traces.bars.is_empty() and world.network.turned_away.sum() == 0
}
