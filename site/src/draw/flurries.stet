// Sugar that's in the air. It's drawn as specks, since a white haze would look gray or mauve.
import gpu
import graphics { RenderPass }
import shading { Quad, Rgba, Vec2, smoothstep }
import ./land { grain_at, lit_snow, speckle }

// `thickness` is 1 where it hides what's below, and `pattern` gives each flurry its own specks.
pub data Flurry { center: Vec2, radius: F32, thickness: F32, pattern: F32 }

pub fn draw_flurries(edit pass: RenderPass, flurries: gpu.Buffer<Flurry>) {
  pass.draw_quads(
    flurries,
    :premultiplied,
    flurry => Quad.square(flurry.center, flurry.radius),
    (pixel, flurry) => flurry.color_at(pixel.uv * 2 - 1),
  )
}

// `at` is in units of its radius, so that its specks drift apart as it grows.
fn Flurry.color_at(self, at: Vec2) -> Rgba {
  speckle(lit_snow, @thickness * smoothstep(1, 0.1, at.length()), grain_at(at * 0.14 + @pattern))
}
