// Helpers for tests that open the page with a GPU, and look at what it draws.
import shading { Vec2 }
import test_tabs { BrowserTab, TestColor, css, open_blank_tab, wait }
import ./colors { Color }
import ./parts { Role }
import ./scenes { Scene }

pub fn open_with_gpu() -> BrowserTab {
  tab = open_blank_tab()
  tab.add_gpu()
  tab.resize(1100, 700)
  tab.set_frame_rate(4)
  tab.set_gpu_drawing(false)
  tab.visit("/")
  tab.click("Ledger")
  tab
}

// Drawing in software is slow, so it's only turned on for the frames that a test looks at.
pub fn draw(tab: BrowserTab) {
  tab.set_gpu_drawing(true)
  wait(500ms)
  tab.set_gpu_drawing(false)
}

pub fn run_for(tab: BrowserTab, time: Duration) {
  wait(time)
  draw(tab)
}

// Where a place in the world should be on the canvas, which shows at least 178 by 138 units.
pub fn on_canvas(tab: BrowserTab, at: Vec2, is_upright: Bool = false) -> (F64, F64) {
  box = tab.bounding_box(css("canvas"))
  (across, down) = if is_upright { (138.0, 178.0) } else { (178.0, 138.0) }
  scale = min(box.width / across, box.height / down)
  (box.width / 2.0 + F64(at.x) * scale, box.height / 2.0 + F64(at.y) * scale)
}

pub fn color_at(tab: BrowserTab, at: Vec2) -> TestColor {
  (x, y) = on_canvas(tab, at)
  tab.color_at(css("canvas"), x, y)
}

pub fn brightness(seen: TestColor) -> Int { max(seen.r, max(seen.g, seen.b)) }

// Which of the four colors a pixel is, or none if it's gray or as dark as the ground.
pub fn hue(seen: TestColor) -> Color? {
  (r, g, b) = (seen.r, seen.g, seen.b)
  if brightness(seen) < 45 or (brightness(seen) - min(r, min(g, b))) * 4 < brightness(seen) {
    return none
  }

  if r < g and r < b {
    return if g * 10 > b * 9 { :aqua } else { none }
  }

  if b > r { return :violet }
  if g * 2 > r + b { :gold } else { :coral }
}

pub fn place_of(scene: Scene, role: Role) -> Vec2 {
  scene.build(false).stops.values().first_where(stop => stop.role == role)?.at
    else panic("the scene has no such stop")
}

// Presses at the first place, drags through the others, and lets go.
pub fn drag(tab: BrowserTab, path: [Vec2]) {
  point_at(tab, path[0])
  tab.pointer_down()
  for at in path[1..] { point_at(tab, at) }
  tab.pointer_up()
}

pub fn point_at(tab: BrowserTab, at: Vec2) {
  (x, y) = on_canvas(tab, at)
  tab.point_at(css("canvas"), x, y)
}
