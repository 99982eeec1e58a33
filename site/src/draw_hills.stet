// Draws the hills as they'd look from above if they were cut from sheets of colored glass, with one
// sheet for each parcel of height.
import gpu
import graphics { Frame, Output, RenderPass, Texture }
import shading {
  Rgb, Rgba, Vec2, Vec4, abs, black, exp, floor, fract, mix, rgba, saturate, smoothstep, srgb, vec2,
  white,
}
import ./lens { Lens }
import ./terrain { Mound, Terrain, per_color }

const ground = srgb(0x0b101e)  // The page's style sheet has the same color.

// The light comes from the top left, as on a map.
const toward_light = vec2(-0.6, -0.8)

// The hills' heights and slopes across the picture, and their summits, with a channel for each
// color.
pub data Survey { heights: Texture, x_slopes: Texture, y_slopes: Texture, peaks: Vec4 }

// Each pixel here visits every mound, so this is done coarsely. The hills are smooth enough.
pub fn survey(edit frame: Frame, terrain: Terrain, lens: Lens) -> Survey {
  shown = per_color(color => if lens.shows(color) { 1 } else { 0 })
  mounds =
    gpu.Buffer.of(terrain.mounds.map((_, mound) => Mound { ..mound, size: mound.size * shown }))
  textures = frame.render_to_textures(
    320,
    320,
    [:rgba16_float, :rgba16_float, :rgba16_float],
    (edit pass) => {
      pass.camera = lens.camera
      pass.fill_with_output(:replace, pixel => {
        at = pixel.position_2d()
        var height = Vec4.zero(), x_slope = Vec4.zero(), y_slope = Vec4.zero()
        for mound in mounds.items() {
          share = mound.share_at(at)
          if share == 0 { continue }
          tilt = mound.tilt_at(at)
          height += mound.size * share
          x_slope += mound.size * tilt.x
          y_slope += mound.size * tilt.y
        }

        Output { color: channels(height), second: channels(x_slope), third: channels(y_slope) }
      })
    },
  )

  Survey {
    heights: textures[0],
    x_slopes: textures[1],
    y_slopes: textures[2],
    peaks: terrain.peaks(),
  }
}

fn channels(v: Vec4) -> Rgba { rgba(v.x, v.y, v.z, v.w) }

// One color's hill, at one pixel.
data Hill { height: F32, slope: Vec2, peak: F32, ink: Rgb }

pub fn hills(edit pass: RenderPass, survey: Survey, lens: Lens) {
  (coral, gold, aqua, violet) =
    (lens.ink(:coral), lens.ink(:gold), lens.ink(:aqua), lens.ink(:violet))
  peaks = survey.peaks
  pass.fill(pixel => {
    heights = pixel.sample(survey.heights, pixel.uv)
    (x, y) = (pixel.sample(survey.x_slopes, pixel.uv), pixel.sample(survey.y_slopes, pixel.uv))
    here = [
      Hill { height: heights.r, slope: vec2(x.r, y.r), peak: peaks.x, ink: coral },
      Hill { height: heights.g, slope: vec2(x.g, y.g), peak: peaks.y, ink: gold },
      Hill { height: heights.b, slope: vec2(x.b, y.b), peak: peaks.z, ink: aqua },
      Hill { height: heights.a, slope: vec2(x.a, y.a), peak: peaks.w, ink: violet },
    ]

    // A hill that runs off the picture fades out, and isn't cut off against the buttons.
    margin = pixel.uv.min(vec2(1, 1) - pixel.uv) * lens.camera.size
    ground + blend(here, lens) * smoothstep(0, 7, min(margin.x, margin.y))
  })
}

// Mixing the colors evenly would give gray. So the tallest hill is seen clearly, and the others
// show faintly through it.
fn blend(hills: [Hill; 4], lens: Lens) -> Rgb {
  var top: F32 = 0
  for hill in hills { top = max(top, hill.height) }

  var glass = black, edges = black, total: F32 = 1e-4
  for hill in hills {
    clarity = exp((hill.height - top) * 4)
    glass += hill.glass() * clarity
    edges += hill.ink * (hill.edge(lens) * mix(0.05, 0.4, clarity))
    total += clarity
  }

  glass / total + edges
}

// The first sheet begins at half a parcel, so that a pile of whole parcels stands in the middle of
// a sheet and not on its edge.
fn Hill.sheets(self) -> F32 { max(@height + 0.5, 0) }

// A hill brightens toward its own summit, so that its shape shows whether it's low or tall.
fn Hill.glass(self) -> Rgb {
  share = min(floor(@sheets()) / (@peak * 1.15 + 1.2), 1)
  glow = share * (0.1 + 0.9 * share * share)
  facing = -@slope.dot(toward_light) / (@slope.length() + 0.3)

  // Each sheet casts a short shadow on the one below, on the side away from the light.
  to_next = (1 - fract(@sheets())) / (@slope.length() + 1e-3)
  shadow = exp(-to_next / (0.6 + saturate(-facing) * 2.5)) * 0.5
  @ink * @ink.mix(white, glow) * (glow * 0.75 * (1 + facing * 0.5) * (1 - shadow))
}

// How much of the pixel a sheet's edge covers. Edges fade where they're too close to tell apart.
fn Hill.edge(self, lens: Lens) -> F32 {
  steepness = @slope.length() + 1e-3
  off_edge = abs(fract(@sheets() + 0.5) - 0.5) / steepness
  lens.cover(off_edge - 0.08) * smoothstep(0.5, 0.6, @sheets()) / (1 + steepness * steepness * 14)
}
