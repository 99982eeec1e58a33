import shading { vec2 }
import test_tabs { open_tab, wait }
import ./colors { Color }
import ./looking { brightness, color_at, draw, hue, open_with_gpu, place_of }

with test_tabs

test "a source is a bright sun, and a sink is a dark well with a rim, each in its own color" {
  tab = open_with_gpu()
  draw(tab)
  for color in [Color.coral, :gold, :aqua] {
    (source, sink) = (place_of(:meadow, :source(color)), place_of(:meadow, :sink(color)))
    expect brightness(color_at(tab, source)) > 220
    expect hue(color_at(tab, source + vec2(1.5, 0))) == color
    expect brightness(color_at(tab, sink)) < 40
    expect hue(color_at(tab, sink + vec2(2.45, 0))) == color
  }
}

test "a browser with no GPU is told so" {
  tab = open_tab("/")
  wait(100ms)
  expect tab.is_visible("This page needs WebGPU.")
}
