import shading { vec2 }
import test_tabs { open_tab, wait }
import ./colors { Color }
import ./looking { brightness, color_at, draw, hue, open_with_gpu, place_of, run_for }

with test_tabs

test "a source is a bright sun, and a sink is a dark well with a rim, each in its own color" {
  set_time_limit(120s)

  tab = open_with_gpu()
  draw(tab)
  for color in [Color.coral, :gold, :aqua] {
    (source, sink) = (place_of(:meadow, :source(color)), place_of(:meadow, :sink(color)))
    expect brightness(color_at(tab, source)) > 220
    expect hue(color_at(tab, source + vec2(1.5, 0))) == color
    expect brightness(color_at(tab, sink)) < 40
    expect hue(color_at(tab, sink + vec2(2.45, 0))) == color
  }
}

test "the ground starts bare, and a hill of each color grows around its source" {
  set_time_limit(120s)

  tab = open_with_gpu()
  colors = [Color.coral, :gold, :aqua]
  flanks = colors.map(color => place_of(:meadow, :source(color)) + vec2(0, -8.5))
  draw(tab)
  expect flanks.all(at => brightness(color_at(tab, at)) < 60)

  run_for(tab, 40s)
  for k, at in flanks {
    expect hue(color_at(tab, at)) == colors[k] and brightness(color_at(tab, at)) > 80
  }

  expect brightness(color_at(tab, vec2(-85, -65))) < 40
}

test "looking at one color hides the others' hills, until it's pressed again" {
  set_time_limit(120s)

  tab = open_with_gpu()
  coral_flank = place_of(:meadow, :source(:coral)) + vec2(0, -8.5)
  aqua_flank = place_of(:meadow, :source(:aqua)) + vec2(0, -8.5)
  tab.click("Aqua")
  run_for(tab, 20s)
  expect brightness(color_at(tab, coral_flank)) < 50 and hue(color_at(tab, aqua_flank)) == :aqua

  tab.click("Aqua")
  draw(tab)
  expect hue(color_at(tab, coral_flank)) == :coral
}

test "the world carries on where it was after the GPU is lost" {
  set_time_limit(120s)

  tab = open_with_gpu()
  wait(20s)
  tab.click("Pause")
  tab.lose_gpu()
  run_for(tab, 10s)
  expect hue(color_at(tab, place_of(:meadow, :source(:coral)) + vec2(0, -8.5))) == :coral
}

test "a browser with no GPU is told so" {
  tab = open_tab("/")
  wait(100ms)
  expect tab.is_visible("This page needs WebGPU.")
}
