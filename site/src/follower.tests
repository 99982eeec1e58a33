import random
import ./parts { Role }
import ./scenes { Scene }
import ./world { World }

test "whatever is changed on its way, a parcel's report gives the shortest way as of setting out" {
  set_time_limit(120s)

  var world = World(each(Scene.meadow, :roads, :maze)), rng = random.new(each(1..=4))
  world.set_hint(20)
  for _ in 0..5 {
    world.tracking = :awaited(none)
    while world.tracking is :awaited(_) { world.run(0.05) }
    :following(begun) = copy world.tracking else panic("a parcel was made")
    source = world.network.stops.keys()
        .first_where(id => world.network.stops[id].role == :source(begun.color))
      else panic("it has a source")
    ending = match world.network.hops_to_sink(source, begun.color) {
      some(links) => " seconds. When it set out, the shortest way was {links}."
      none => " seconds. It set out with no way to a sink."
    }

    for _ in 0..6 {
      link = copy world.network.links[rng.below(world.network.links.size)]
      if rng.chance(0.2) {
        world.network.cut(rng.below(world.network.links.size))
      } else if link.a != source and world.network.stops[link.a].role is not :source(_) {
        world.network.set_role(
          link.a,
          if rng.chance(0.5) { Role.sink(begun.color) } else { :plain },
        )
      }

      world.run(1.0)
      expect world.tracking is :following(journey) and report(journey).ends_with(ending)
    }
  }
}
