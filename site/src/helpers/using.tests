// Helpers for tests that open the page, and use the pointer on its picture.
import shading { Vec2 }
import test_tabs { BrowserTab, css, open_blank_tab }
import ../scenes { Scene }

// A tab with no GPU is quicker, and the world runs in it all the same. One with a GPU only draws
// when `looking.draw` asks. `showing` is the panel's tab to press, if the chart isn't wanted.
pub fn open_page(
  size: (Int, Int)? = none,
  has_touch: Bool = false,
  has_gpu: Bool = false,
  showing: Str? = none,
) -> BrowserTab {
  tab = open_blank_tab()
  if has_touch { tab.add_touch_screen() }
  if has_gpu {
    tab.add_gpu()
    tab.set_gpu_drawing(false)
  }

  if size is some((width, height)) { tab.resize(width, height) }
  tab.set_frame_rate(4)
  tab.visit("/")
  if showing is some(detail) { tab.click(detail) }
  tab
}

// Leaves this web showing, paused and with no parcels.
pub fn choose_paused(tab: BrowserTab, scene: Scene) {
  for button in [scene.label, "Pause", "Start again"] { tab.click(button) }
}

// Where a place in the world should be on the canvas, which shows at least 178 by 138 units.
pub fn on_canvas(tab: BrowserTab, at: Vec2, is_upright: Bool = false) -> (F64, F64) {
  box = tab.bounding_box(css("canvas"))
  (across, down) = if is_upright { (138.0, 178.0) } else { (178.0, 138.0) }
  scale = min(box.width / across, box.height / down)
  (box.width / 2.0 + F64(at.x) * scale, box.height / 2.0 + F64(at.y) * scale)
}

pub fn point_at(tab: BrowserTab, at: Vec2) {
  (x, y) = on_canvas(tab, at)
  tab.point_at(css("canvas"), x, y)
}

// Presses at the first place, drags through the others, and lets go.
pub fn drag(tab: BrowserTab, path: [Vec2]) {
  point_at(tab, path[0])
  tab.pointer_down()
  for at in path[1..] { point_at(tab, at) }
  tab.pointer_up()
}
