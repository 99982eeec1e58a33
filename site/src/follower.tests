import random
import test_tabs { becomes_true, css, wait }
import ./helpers/reading { is_in_view }
import ./helpers/using { choose_paused, drag, open_page }
import ./parts { Role }
import ./scenes { Scene }
import ./world { World }

test "a parcel that's followed takes the short road when the hint is strong" with test_tabs {
  tab = open_page()
  tab.click("Two roads")
  tab.type("Hint of distance", "20")
  tab.click("Pause")
  tab.click("Follow a parcel")
  expect tab.texts(css(".follower p")) == ["Waiting for a source to make one…"]

  tab.click("Play")
  wait(6s)
  expect tab.texts(css(".follower p"))
    == ["Delivered after crossing 5 links in 2.0 seconds. When it set out, the shortest way was 5."]
  tab.click("Stop following")
  expect tab.texts(css(".follower p")) == ["See how far one wanders on its way."]
}

test "the follower says which color it's waiting for, even once all the colors show again"
    with test_tabs {
  tab = open_page(showing: "Ledger")
  for button in ["Violet", "Follow a parcel", "Violet"] { tab.click(button) }
  wait(5s)
  expect tab.texts(css(".follower p")) == ["Waiting for a source of violet to make one…"]
}

test "the shortest way is from when the parcel set out, even if a nearer sink is placed"
    with test_tabs {
  set_time_limit(240s)

  tab = open_page(size: (1100, 700), has_touch: each(false, true))
  choose_paused(tab, :maze)
  tab.type("Hint of distance", "10")
  for button in ["Follow a parcel", "Slow"] { tab.click(button) }
  expect becomes_true(30s, () => tab.has_text(css(".follower p"), "has crossed 0 links"))
  tab.click("Pause")

  is_edited = each(false, true)
  if is_edited {
    for button in ["Add aqua", "Sink"] { tab.click(button) }
    drag(tab, [Scene.maze.build(false).stops[3].at])
  }

  tab.click("Normal")
  wait(10s)
  trip = if is_edited { "3 links in 1.2" } else { "16 links in 6.4" }
  expect tab.texts(css(".follower p"))
    == ["Delivered after crossing {trip} seconds. When it set out, the shortest way was 16."]
  for part in ["#hint", "#supply", ".chart svg", ".follower p"] {
    expect is_in_view(tab, part, 1100.0, 700.0)
  }
}

test "whatever is changed on its way, a parcel's report gives the shortest way as of setting out" {
  set_time_limit(120s)

  var world = World(each(Scene.meadow, :roads, :maze)), rng = random.new(each(1..=4))
  world.set_hint(20)
  for _ in 0..5 {
    world.tracking = :awaited(none)
    while world.tracking is :awaited(_) { world.run(0.05) }
    :following(begun) = copy world.tracking else panic("a parcel was made")
    source = world.network.stops.keys()
        .first_where(id => world.network.stops[id].role == :source(begun.color))
      else panic("it has a source")
    ending = match world.network.hops_to_sink(source, begun.color) {
      some(links) => " seconds. When it set out, the shortest way was {links}."
      none => " seconds. It set out with no way to a sink."
    }

    for _ in 0..6 {
      link = copy world.network.links[rng.below(world.network.links.size)]
      if rng.chance(0.2) {
        world.network.cut(rng.below(world.network.links.size))
      } else if link.a != source and world.network.stops[link.a].role is not :source(_) {
        world.network.set_role(
          link.a,
          if rng.chance(0.5) { Role.sink(begun.color) } else { :plain },
        )
      }

      world.run(1.0)
      expect world.tracking is :following(journey) and report(journey).ends_with(ending)
    }
  }
}
