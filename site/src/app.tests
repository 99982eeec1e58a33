// What the GPU draws, which these read back a pixel at a time.
import shading { Vec2, direction, vec2 }
import test_tabs { BrowserTab, css, wait }
import ./colors { Color }
import ./helpers/looking { brightness, color_at, draw, hue, run_for }
import ./helpers/reading { Figures, figures }
import ./helpers/using { drag, open_page, point_at }
import ./helpers/webs { place_of }

with test_tabs

fn open_picture() -> BrowserTab {
  open_page(size: (1100, 700), has_gpu: true, showing: "Ledger")
}

test "a source is a bright sun, and a sink is a dark well with a rim, each in its own color" {
  set_time_limit(480s)

  tab = open_picture()
  draw(tab)
  for color in [Color.coral, :gold, :aqua] {
    (source, sink) = (place_of(:meadow, :source(color)), place_of(:meadow, :sink(color)))
    expect brightness(color_at(tab, source)) > 220
    expect hue(color_at(tab, source + vec2(1.5, 0))) == color
    expect brightness(color_at(tab, sink)) < 40
    expect hue(color_at(tab, sink + vec2(2.45, 0))) == color
  }
}

test "the ground starts bare, and a hill of each color grows around its source" {
  set_time_limit(1920s)

  tab = open_picture()
  colors = [Color.coral, :gold, :aqua]
  flanks = colors.map(color => place_of(:meadow, :source(color)) + vec2(0, -8.5))
  tab.click("Meadow")
  draw(tab)
  expect flanks.all(at => brightness(color_at(tab, at)) < 60)

  run_for(tab, 40s)
  for k, at in flanks {
    expect hue(color_at(tab, at)) == colors[k] and brightness(color_at(tab, at)) > 80
  }

  expect brightness(color_at(tab, vec2(-85, -65))) < 40
}

test "a source that's cut off has the only hill of its color in the picture" {
  set_time_limit(1920s)

  tab = open_picture()
  source = place_of(:meadow, :source(:gold))
  tab.click("Pause")
  tab.click("Start again")
  drag(tab, List.filled_by(9, k => source + direction(F32(k) * 0.8) * 6))
  tab.click("Play")
  tab.click("Gold")
  run_for(tab, 40s)
  expect figures(tab, :gold) == Figures { made: 55, delivered: 0, out: 55 }
  expect hue(color_at(tab, source + vec2(0, 4.5))) == :gold

  // An outline is about a pixel thick, so this looks at each pixel on a line out from the hill.
  for angle in [0.6, 1.6, 2.6] {
    for k in 0..90 {
      expect hue(color_at(tab, source + direction(F32(angle)) * (22.5 + F32(k) * 0.2))) != :gold
    }
  }
}

// A paused world with one link, from (0, 0) to (14, 0).
fn open_one_link() -> BrowserTab {
  tab = open_picture()
  tab.click("Blank")
  tab.click("Pause")
  drag(tab, [vec2(0, 0), vec2(14, 0)])
  tab
}

fn place(tab: BrowserTab, color: Color, tool: Str, at: Vec2) {
  tab.click("Add {color.name}")
  tab.click(tool)
  drag(tab, [at])
}

// The brightest pixel in a short upright line, for things that are about a pixel thick.
fn brightest_across(tab: BrowserTab, at: Vec2) -> Int {
  [-0.2, 0.0, 0.2].map(y => brightness(color_at(tab, at + vec2(0, F32(y))))).max() else 0
}

test "a link and its stops show where they're drawn, and the link goes when it's cut" {
  set_time_limit(480s)

  tab = open_one_link()
  draw(tab)
  expect brightness(color_at(tab, vec2(0, 0))) > 200
    and brightness(color_at(tab, vec2(14, 0))) > 200
  expect brightest_across(tab, vec2(7, 0)) > 100 and brightest_across(tab, vec2(7, 3)) < 40

  tab.click("Cut")
  drag(tab, [vec2(4, -5), vec2(4, 5)])
  run_for(tab, 2s)

  // Its scar has a gap at 7, and a dash just beyond.
  expect brightest_across(tab, vec2(7, 0)) < 80 and brightest_across(tab, vec2(7.7, 0)) > 80
}

fn bead_at(tab: BrowserTab, angle: F32, radius: F32) -> Color? {
  seen = color_at(tab, direction(angle) * radius)
  if brightness(seen) > 200 { hue(seen) } else { none }
}

test "a pile has a bead for each parcel, on its color's side of the stop" {
  set_time_limit(480s)

  tab = open_one_link()
  for _ in 0..3 { place(tab, :gold, "Pour", vec2(0, 0)) }
  place(tab, :violet, "Pour", vec2(0, 0))
  draw(tab)

  // Gold fans up and to the right, in rows of one and two, and violet down and to the left.
  expect bead_at(tab, -0.785, 1.5) == :gold
  expect bead_at(tab, -0.785 - 0.18, 2.36) == :gold and bead_at(tab, -0.785 + 0.18, 2.36) == :gold
  expect bead_at(tab, -0.785, 3.22) is none
  expect bead_at(tab, 2.356, 1.5) == :violet and bead_at(tab, 2.356 + 0.18, 2.36) is none
}

test "a hill has a step for each parcel of height" {
  set_time_limit(480s)

  tab = open_one_link()
  pile = each(1, 4)
  for _ in 0..pile { place(tab, :violet, "Pour", vec2(0, 0)) }
  tab.click("Look")
  run_for(tab, 20s)

  // Going down the lit side of the hill, the picture darkens sharply just after each step's edge.
  line = List.filled_by(80, k => brightness(color_at(tab, vec2(0, -1.5 - F32(k) / 4))))
  darkens = List.filled_by(79, k => line[k] - line[k + 1] > 10)
  expect darkens.chunks_by(is_dark => is_dark).count(run => run[0]) == pile
}

// The square is tilted so that its edge cuts across the pixels, and clear of the violet beads.
fn in_square(across: F32, along: F32) -> Vec2 {
  direction(0.7) * across + direction(0.7).perpendicular() * along
}

test "a tall hill that's nearly level has a clean edge to its step" {
  set_time_limit(480s)

  tab = open_picture()
  tab.click("Blank")
  tab.click("Pause")
  (high, low) =
    ([in_square(-6.5, -6.5), in_square(-6.5, 6.5)], [in_square(6.5, -6.5), in_square(6.5, 6.5)])
  for side in [high, low] { drag(tab, side) }
  tab.click("Pour")
  for at in high[..] + low {
    point_at(tab, at)
    tab.pointer_down()
    wait(1500ms)
    tab.pointer_up()
  }

  // Each pile goes from 49 to 50, but one side has a head start. So when the picture is drawn, the
  // sides average 49.55 and 49.45, and the last step's edge runs between them.
  wait(30s)
  for at in high { drag(tab, [at]) }
  wait(500ms)
  for at in low { drag(tab, [at]) }
  run_for(tab, 1s)
  expect figures(tab, :violet).out == 200

  // Each line of pixels crosses an even step, then a thin bright edge, and then a fading shadow.
  for along in -4..=4 {
    line = List.filled_by(15, k => brightness(color_at(tab, in_square(F32(k - 8) / 4, F32(along)))))
    step = line[0]
    darkest = line.find_min_by(seen => seen) else 0
    expect line[..6].all(seen => (seen - step).abs() <= 1)
    expect 1 <= line.count(seen => seen > step + 3) <= 3
    expect 8 <= darkest <= 12 and line[darkest] < step - 15 and line[darkest..].is_sorted()
  }
}

test "a parcel is drawn on its way from the taller pile" {
  set_time_limit(480s)

  tab = open_one_link()
  place(tab, :coral, "Pour", vec2(14, 0))
  tab.click("Slow")

  // It sets out in the first tick, and 8 more take it a third of the way.
  wait(250ms)
  draw(tab)
  (here, mirrored) = (color_at(tab, vec2(9.4, 0.3)), color_at(tab, vec2(4.6, 0.3)))
  expect hue(here) == :coral and brightness(here) > 220
  expect brightness(mirrored) < 120
}

test "a busy link gets a wide current of its color" {
  set_time_limit(480s)

  tab = open_one_link()
  place(tab, :aqua, "Sink", vec2(14, 0))

  // A source works by chance, and may leave the link idle. A full pile keeps it busy for 22
  // seconds.
  tab.click("Pour")
  point_at(tab, vec2(0, 0))
  tab.pointer_down()
  wait(2s)
  tab.pointer_up()
  tab.click("Play")
  run_for(tab, 20s)
  expect figures(tab, :aqua) == Figures { made: 55, delivered: 51, out: 4 }
  for x in [6, 7, 8] {
    (inside, outside) = (color_at(tab, vec2(F32(x), 0.4)), color_at(tab, vec2(F32(x), 3)))
    expect hue(inside) == :aqua and brightness(inside) > brightness(outside) + 20
  }
}

test "the stop that a tool would act on is ringed" {
  set_time_limit(480s)

  tab = open_one_link()
  tab.click("Add gold")
  point_at(tab, vec2(17, 5))
  draw(tab)
  expect hue(color_at(tab, vec2(14, -3.6))) == :gold and hue(color_at(tab, vec2(0, -3.6))) is none
}

test "the keys have a cursor, until the focus leaves the picture" {
  set_time_limit(480s)

  tab = open_one_link()
  tab.click("Look")
  tab.press_in(css("canvas"), "shift+down")
  draw(tab)
  expect brightest_across(tab, vec2(1, 15)) > 220

  tab.press("tab")
  draw(tab)
  expect brightest_across(tab, vec2(1, 15)) < 40
}

test "a parcel that's followed leaves a white path" {
  set_time_limit(480s)

  tab = open_one_link()
  place(tab, :aqua, "Source", vec2(0, 0))
  place(tab, :aqua, "Sink", vec2(14, 0))
  tab.click("Follow a parcel")
  tab.click("Play")
  wait(3s)

  // Parcels are drawn over the path, so the link is left to empty.
  tab.type("Each source makes", "0")
  run_for(tab, 5s)
  expect [6, 7, 8].all(x => color_at(tab, vec2(F32(x), 0.25)).r > 150)

  tab.click("Stop following")
  draw(tab)
  expect [6, 7, 8].all(x => color_at(tab, vec2(F32(x), 0.25)).r < 120)
}

test "a source that's placed at the edge of the picture is seen whole" {
  set_time_limit(480s)

  tab = open_one_link()
  place(tab, :gold, "Source", vec2(0, -68.5))
  tab.click("Look")
  draw(tab)
  column = List.filled_by(20, k => brightness(color_at(tab, vec2(0, F32(k) - 68.5))))
  expect column[0] < 40 and column.any(seen => seen > 220)
}

// The bar's dark casing lies across the sun's face.
fn is_struck_out(tab: BrowserTab) -> Bool { brightness(color_at(tab, vec2(0.42, -0.42))) < 90 }

test "a source is struck out while it turns parcels away, and looks as usual 4 seconds later" {
  set_time_limit(480s)

  tab = open_picture()
  tab.click("Blank")
  place(tab, :violet, "Source", vec2(0, 0))
  tab.click("Look")
  tab.type("Each source makes", "600")
  run_for(tab, 2s)
  expect not is_struck_out(tab)

  run_for(tab, 8s)
  expect is_struck_out(tab)
  tab.type("Each source makes", "0")
  run_for(tab, 3500ms)
  expect not is_struck_out(tab)
}

test "a blank world is bare ground" {
  set_time_limit(480s)

  tab = open_picture()
  tab.click("Blank")
  draw(tab)
  expect 20 < brightness(color_at(tab, vec2(0, 0))) < 40
}

test "the link that's looked at is outlined" {
  set_time_limit(480s)

  tab = open_one_link()
  tab.click("Look")
  point_at(tab, vec2(7, 5))
  draw(tab)
  expect brightest_across(tab, vec2(7, -2.2)) > 180 and brightest_across(tab, vec2(7, -1.2)) < 40
}

test "a delivery sends a ripple out from its sink" {
  set_time_limit(480s)

  tab = open_one_link()
  place(tab, :gold, "Sink", vec2(14, 0))
  place(tab, :gold, "Pour", vec2(14, 0))
  tab.click("Play")

  // Half a second on, the ring's radius is 6.6.
  draw(tab)
  expect brightest_across(tab, vec2(14, -6.6)) > brightest_across(tab, vec2(14, -5.6)) + 15
}

test "looking at one color hides the others' hills, until it's pressed again" {
  set_time_limit(480s)

  tab = open_picture()
  coral_flank = place_of(:meadow, :source(:coral)) + vec2(0, -8.5)
  aqua_flank = place_of(:meadow, :source(:aqua)) + vec2(0, -8.5)
  tab.click("Aqua")
  run_for(tab, 20s)
  expect brightness(color_at(tab, coral_flank)) < 50 and hue(color_at(tab, aqua_flank)) == :aqua

  tab.click("Aqua")
  draw(tab)
  expect hue(color_at(tab, coral_flank)) == :coral
}

test "the world carries on where it was after the GPU is lost" {
  set_time_limit(480s)

  tab = open_picture()
  wait(20s)
  tab.click("Pause")
  tab.lose_gpu()
  run_for(tab, 10s)
  expect hue(color_at(tab, place_of(:meadow, :source(:coral)) + vec2(0, -8.5))) == :coral
}

test "on a phone, a web stands upright" {
  set_time_limit(480s)

  tab = open_picture()
  tab.resize(360, 740)
  tab.reload()
  if each(false, true) { tab.click("Meadow") }
  draw(tab)
  box = tab.bounding_box(css("canvas"))
  scale = min(box.width / 138.0, box.height / 178.0)
  source = place_of(:meadow, :source(:coral)).to_f64() * scale
  seen = tab.color_at(css("canvas"), box.width / 2.0 + source.y, box.height / 2.0 + source.x)
  expect seen.r > 240 and seen.g > 180
}

test "a browser with no GPU is told so" {
  tab = open_page()
  wait(100ms)
  expect tab.is_visible("This page needs WebGPU.")
}
