// Helpers for tests that look at what the page draws, in a tab that has a GPU.
import shading { Vec2 }
import test_tabs { BrowserTab, TestColor, css, wait }
import ../colors { Color }
import ./using { on_canvas }

// Drawing in software is slow, so it's only turned on for the frames that a test looks at.
pub fn draw(tab: BrowserTab) {
  tab.set_gpu_drawing(true)
  wait(500ms)
  tab.set_gpu_drawing(false)
}

pub fn run_for(tab: BrowserTab, time: Duration) {
  wait(time)
  draw(tab)
}

pub fn color_at(tab: BrowserTab, at: Vec2) -> TestColor {
  (x, y) = on_canvas(tab, at)
  tab.color_at(css("canvas"), x, y)
}

pub fn brightness(seen: TestColor) -> Int { max(seen.r, max(seen.g, seen.b)) }

// Which of the four colors a pixel is, or none if it's gray or as dark as the ground.
pub fn hue(seen: TestColor) -> Color? {
  (r, g, b) = (seen.r, seen.g, seen.b)
  if brightness(seen) < 45 or (brightness(seen) - min(r, min(g, b))) * 4 < brightness(seen) {
    return none
  }

  if r < g and r < b {
    return if g * 10 > b * 9 { :aqua } else { none }
  }

  if b > r { return :violet }
  if g * 2 > r + b { :gold } else { :coral }
}
