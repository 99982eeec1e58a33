// Helpers for tests that build a web, or find a place in one.
import shading { Vec2 }
import ../parts { Role }
import ../scenes { Scene }

pub fn place_of(scene: Scene, role: Role) -> Vec2 {
  scene.build(false).stops.values().first_where(stop => stop.role == role)?.at
    else panic("the scene has no such stop")
}

pub fn middle_of_link(scene: Scene, index: Int) -> Vec2 {
  network = scene.build(false)
  network.stops[network.links[index].a].at.mix(network.stops[network.links[index].b].at, 0.5)
}
