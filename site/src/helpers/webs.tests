// Helpers for tests that build a web, or find a place or a parcel in one.
import shading { Vec2, vec2 }
import ../colors { Color }
import ../geometry { span }
import ../network { Network }
import ../parts { Role, StopId, Trip }
import ../scenes { Scene }
import ../world { World }

// Stop 0 is at the origin, and is linked to stop 1. Each has a parcel of each color that's listed
// for it.
pub fn linked_pair(first: [Color] = [], second: [Color] = [], second_x: F32 = 15) -> Network {
  var network = Network()
  network.connect(network.add_stop(vec2(0, 0)), network.add_stop(vec2(second_x, 0)))
  for color in first { network.make(0, color) }
  for color in second { network.make(1, color) }
  network
}

pub fn heap(edit network: Network, id: StopId, color: Color, count: Int) {
  for _ in 0..count { network.make(id, color) }
}

pub fn place_of(scene: Scene, role: Role) -> Vec2 {
  scene.build(false).stops.values().first_where(stop => stop.role == role)?.at
    else panic("the scene has no such stop")
}

pub fn middle_of_link(scene: Scene, index: Int) -> Vec2 {
  network = scene.build(false)
  (a, b) = span(network, network.links[index])
  a.mix(b, 0.5)
}

// The followed parcel, which has to be violet, is where its journey says.
pub fn expect_really_there(world: World) {
  :following(journey) = world.tracking else return
  ours = Trip {
    number: journey.number,
    began: world.network.now - journey.ticks,
    links: journey.crossings,
  }

  match journey.place {
    :waiting(at) => expect world.network.stops[at].queue(:violet).has(ours)
    :crossing(from, to) => expect world.network.links.any(
      link => link.parcel is some(parcel)
        and parcel.trip == ours
        and link.origin(parcel) == from
        and link.target(parcel) == to
    )
    :delivered => expect world.network.delivered[Int(Color.violet)] > 0
  }
}
