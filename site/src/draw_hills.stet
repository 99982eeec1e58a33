// Draws the hills as they'd look from above if they were cut from sheets of colored glass, with one
// sheet for each parcel of height.
import gpu
import graphics { Frame, Output, RenderPass, Texture }
import shading {
  Rgb, Rgba, Vec2, Vec4, abs, black, exp, floor, fract, mix, rgba, saturate, smoothstep, srgb,
  transparent, vec2, white,
}
import ./lens { Lens }
import ./terrain { Terrain, height_at, per_color }

const ground = srgb(0x0b101e)  // The page's style sheet has the same color.

// The light comes from the top left, as on a map.
const toward_light = vec2(-0.6, -0.8)

// The hills' heights and slopes across the picture, and their summits, with a channel for each
// color.
pub data Survey { heights: Texture, x_slopes: Texture, y_slopes: Texture, peaks: Vec4 }

// Each pixel of a survey visits every mound, so it's done coarsely. The hills are smooth enough.
const survey_size = 320

pub fn survey(edit frame: Frame, terrain: Terrain, lens: Lens) -> Survey {
  shown = per_color(color => if lens.shows(color) { 1 } else { 0 })
  (mounds, limits) = (gpu.Buffer.of(terrain.mounds.values()), gpu.Buffer.of(terrain.limits))

  // With only 16 bits, a step's edge would be ragged where a tall hill is nearly level.
  heights = frame.render_to_texture(
    survey_size,
    survey_size,
    transparent,
    format: :rgba32_float,
    (edit pass) => {
      pass.camera = lens.camera
      pass.fill_with_output(:replace, pixel => {
        height = height_at(mounds.items(), limits.items(), pixel.position_2d())
        Output { color: channels(height.times(shown)) }
      })
    },
  )

  two_pixels = lens.camera.size * (2 / F32(survey_size))
  slopes = frame.render_to_textures(
    survey_size,
    survey_size,
    [:rgba16_float, :rgba16_float],
    (edit pass) => pass.fill_with_output(:replace, pixel => {
      (x, y) = (pixel.column(), pixel.row())
      Output {
        color: (heights.load(x + 1, y) - heights.load(x - 1, y)) / two_pixels.x,
        second: (heights.load(x, y + 1) - heights.load(x, y - 1)) / two_pixels.y,
      }
    }),
  )

  Survey { heights, x_slopes: slopes[0], y_slopes: slopes[1], peaks: terrain.peaks() }
}

// Many phones can't sample a 32-bit texture, so this blends the four nearest pixels itself.
fn sample_heights(heights: Texture, uv: Vec2) -> Rgba {
  at = uv * F32(survey_size) - vec2(0.5, 0.5)
  (x, y) =
    (floor(at.x).to_int_clamped(-1, survey_size), floor(at.y).to_int_clamped(-1, survey_size))
  above = heights.load(x, y).mix(heights.load(x + 1, y), fract(at.x))
  below = heights.load(x, y + 1).mix(heights.load(x + 1, y + 1), fract(at.x))
  above.mix(below, fract(at.y))
}

fn channels(v: Vec4) -> Rgba { rgba(v.x, v.y, v.z, v.w) }

// One color's hill, at one pixel.
data Hill { height: F32, slope: Vec2, peak: F32, ink: Rgb }

pub fn hills(edit pass: RenderPass, survey: Survey, lens: Lens) {
  (coral, gold, aqua, violet) =
    (lens.ink(:coral), lens.ink(:gold), lens.ink(:aqua), lens.ink(:violet))
  peaks = survey.peaks
  pass.fill(pixel => {
    heights = sample_heights(survey.heights, pixel.uv)
    (x, y) = (pixel.sample(survey.x_slopes, pixel.uv), pixel.sample(survey.y_slopes, pixel.uv))
    here = [
      Hill { height: heights.r, slope: vec2(x.r, y.r), peak: peaks.x, ink: coral },
      Hill { height: heights.g, slope: vec2(x.g, y.g), peak: peaks.y, ink: gold },
      Hill { height: heights.b, slope: vec2(x.b, y.b), peak: peaks.z, ink: aqua },
      Hill { height: heights.a, slope: vec2(x.a, y.a), peak: peaks.w, ink: violet },
    ]

    // A hill that runs off the picture fades out, and isn't cut off against the buttons.
    margin = pixel.uv.min(vec2(1, 1) - pixel.uv) * lens.camera.size
    ground + blend(here, lens) * smoothstep(0, 7, min(margin.x, margin.y))
  })
}

// Mixing the colors evenly would give gray. So the tallest hill is seen clearly, and the others
// show faintly through it.
fn blend(hills: [Hill; 4], lens: Lens) -> Rgb {
  var top: F32 = 0
  for hill in hills { top = max(top, hill.height) }

  var glass = black, edges = black, total: F32 = 1e-4
  for hill in hills {
    clarity = exp((hill.height - top) * 4)
    glass += hill.glass() * clarity
    edges += hill.ink * (hill.edge(lens) * mix(0.05, 0.4, clarity))
    total += clarity
  }

  glass / total + edges
}

// The first sheet begins at half a parcel, so that a pile of whole parcels stands in the middle of
// a sheet and not on its edge.
fn Hill.sheets(self) -> F32 { max(@height + 0.5, 0) }

// A hill brightens toward its own summit, so that its shape shows whether it's low or tall.
fn Hill.glass(self) -> Rgb {
  share = min(floor(@sheets()) / (@peak * 1.15 + 1.2), 1)
  glow = share * (0.1 + 0.9 * share * share)
  facing = -@slope.dot(toward_light) / (@slope.length() + 0.3)

  // Each sheet casts a short shadow on the one below, on the side away from the light.
  to_next = (1 - fract(@sheets())) / (@slope.length() + 1e-3)
  shadow = exp(-to_next / (0.6 + saturate(-facing) * 2.5)) * 0.5
  @ink * @ink.mix(white, glow) * (glow * 0.75 * (1 + facing * 0.5) * (1 - shadow))
}

// How much of the pixel a sheet's edge covers. Edges fade where they're too close to tell apart.
fn Hill.edge(self, lens: Lens) -> F32 {
  steepness = @slope.length() + 1e-3
  off_edge = abs(fract(@sheets() + 0.5) - 0.5) / steepness
  lens.cover(off_edge - 0.08) * smoothstep(0.5, 0.6, @sheets()) / (1 + steepness * steepness * 14)
}
