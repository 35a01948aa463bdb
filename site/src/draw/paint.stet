// The lamp that lights the galley, and a few brushes that all of its shaders share.
import gpu
import graphics { RenderPass }
import shading { Quad, Rgb, Rgba, Vec2, Vec3, noise, rgb, saturate, smoothstep, sqrt, vec2, vec3 }

pub const to_lamp = vec3(-0.45, -0.52, 0.726)
const halfway_to_lamp = vec3(-0.242, -0.28, 0.929)
const lamplight = rgb(0.92, 0.88, 0.8)
const roomlight = rgb(0.36, 0.3, 0.27)

// Shadows fall this way, by this much for each unit of height.
pub const shadow_cast = vec2(0.62, 0.72)

// Draws on the square around `center`. `color` is given each pixel's offset from there, and returns
// a premultiplied color, as `coat` does.
pub inline fn stamp(
  edit pass: RenderPass,
  center: Vec2,
  radius: F32,
  color: pure fn(Vec2) -> Rgba,
) {
  pass.draw_quads(
    gpu.Buffer.of([Quad.square(center, radius)]),
    :premultiplied,
    quad => quad,
    (pixel, quad) => color(pixel.position_2d() - quad.center),
  )
}

// Paints a color over what's there.
pub fn coat(under: Rgba, color: Rgb, cover: F32) -> Rgba { under.mix(color.opaque(), cover) }

// The shadow of a shape, from how far outside that shape a pixel is. A black one would turn any
// snow there gray, so on that it's golden.
pub fn shadow(distance: F32, blur: F32, strength: F32, snow: F32 = 0) -> Rgba {
  color = rgb(0.035, 0.014, 0.005).mix(rgb(0.65, 0.3, 0), smoothstep(0, 0.1, snow))
  color.opaque() * (smoothstep(blur, -blur, distance) * strength)
}

// How much of a pixel a shape covers, from how far outside the shape it is.
pub fn inside(distance: F32) -> F32 { smoothstep(0.0022, -0.0022, distance) }

// The normal of a surface that climbs along `slope`.
pub fn normal_of(slope: Vec2) -> Vec3 { Vec3.of(-slope, 1) / sqrt(slope.length_squared() + 1) }

// The normal of a ball whose radius is 1, at an offset from its center.
pub fn ball_normal(at: Vec2) -> Vec3 {
  Vec3.of(at, sqrt(max(1 - at.length_squared(), 0.01))).normalize_or_zero()
}

pub fn lit(color: Rgb, normal: Vec3) -> Rgb {
  color * (roomlight + lamplight * saturate(normal.dot(to_lamp)))
}

// The lamp's reflection, which is smaller on a surface with more polish.
pub fn gleam(normal: Vec3, polish: F32) -> Rgb {
  lamplight * max(normal.dot(halfway_to_lamp), 0.001).pow(polish)
}

// Noise from 0 to 1, with finer detail on top of its broad bumps.
pub fn billows(at: Vec2) -> F32 {
  turned = at.rotate(vec2(0.8, 0.6))
  noise(at) * 0.55 + noise(turned * 2.1 + 7) * 0.3 + noise(turned.perpendicular() * 4.3) * 0.15
}

// The offset of a point from the nearest place on a line between two ends.
pub fn from_line(at: Vec2, start: Vec2, end: Vec2) -> Vec2 {
  along = end - start
  at - start - along * saturate((at - start).dot(along) / max(along.length_squared(), 1e-9))
}

// How far a point is outside a box that has rounded corners and is centered on the origin.
pub fn outside_box(at: Vec2, half_size: Vec2, corner: F32) -> F32 {
  past = at.abs() - half_size + corner
  past.max(Vec2.zero()).length() + min(max(past.x, past.y), 0) - corner
}
