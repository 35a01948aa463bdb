// The things that stand around the pan, and the ladle that goes between the bowl and the sea.
import gpu
import graphics { RenderPass }
import shading {
  Quad, Rgb, Rgba, Vec2, Vec3, direction, gray, mix, rgb, sin, smoothstep, srgb, transparent, vec2,
}
import ../berries { Berry, berry_radius }
import ../world { World }
import ./batter { wet_batter }
import ./chart { Chart }
import ./layout { Layout }
import ./paint {
  ball_normal, coat, from_line, gleam, inside, lit, normal_of, shadow, shadow_cast, stamp,
}
import ./pats { block_of_butter }

const china = srgb(0xf2eee4)
const china_band = srgb(0x2f5f94)
pub const enamel = srgb(0xc8402e)
const bowl_radius = 0.35
const cup_radius = 0.15

pub fn draw_crockery(edit pass: RenderPass, layout: Layout, tilt: Vec2) {
  stamp(edit pass, layout.bowl(), 0.5, at => mixing_bowl(at, tilt))
  stamp(edit pass, layout.butter_dish(), 0.35, at => {
    butter = block_of_butter(at - tilt * 0.06, vec2(0.125, 0.075), 0.015, direction(-0.6))
    butter + saucer(at) * (1 - butter.a)
  })
}

pub fn draw_berries(edit pass: RenderPass, center: Vec2, fruit: [Berry]) {
  stamp(edit pass, center, 0.35, at => saucer(at))
  pass.draw_quads(
    gpu.Buffer.of(fruit),
    :premultiplied,
    berry => Quad.square(center + berry.at, berry_radius * 1.8),
    (pixel, berry) => blueberry(pixel.position_2d() - center - berry.at, berry),
  )
}

// Its crown goes round as it rolls.
fn blueberry(at: Vec2, berry: Berry) -> Rgba {
  normal = ball_normal(at / berry_radius)
  crown = inside((at - (berry.at * 30).map(sin) * 0.018).length() - 0.008)
  color = lit(rgb(0.07, 0.1, 0.3) * (1 - crown * 0.75), normal) + gleam(normal, 14) * 0.1
  coat(
    shadow((at - shadow_cast * 0.012).length() - berry_radius, 0.012, 0.5),
    color,
    inside(at.length() - berry_radius),
  )
}

fn saucer(at: Vec2) -> Rgba { dish(at, 0.22, china_band, 0.03) }

fn dish(at: Vec2, radius: F32, band: Rgb, height: F32) -> Rgba {
  out = at.length() / radius
  normal =
    normal_of(at / radius * (smoothstep(0.6, 0.8, out) * 0.7 - smoothstep(0.88, 1, out) * 1.5))
  color = china.mix(band, inside(radius * 0.9 - at.length()))
  below = shadow((at - shadow_cast * height).length() - radius, height, 0.6)
  coat(below, lit(color, normal) * 0.9 + gleam(normal, 80) * 0.4, inside(at.length() - radius))
}

// The batter in the bowl leans downhill too.
fn mixing_bowl(at: Vec2, tilt: Vec2) -> Rgba {
  pool = at - tilt * 0.17
  past_edge = pool.length() - bowl_radius * 0.72
  whisked = sin(pool.length() * 75 + pool.y.atan2(pool.x + 1e-6) * 2) * 0.9
  normal = normal_of(pool * (whisked - smoothstep(-0.03, 0, past_edge) * 3))
  bowl = coat(
    dish(at, bowl_radius, enamel, 0.07),
    rgb(0.3, 0.18, 0.08),
    smoothstep(0.03, -0.02, past_edge),
  )
  coat(bowl, wet_batter(normal), inside(past_edge))
}

pub fn draw_ladle(edit pass: RenderPass, layout: Layout, world: World, chart: Chart) {
  (ladle, pan_center) = (world.cook.ladle, world.cook.pan_shift)
  (nearness, poured) = (smoothstep(0, 1, ladle.nearness), ladle.poured())
  target = pan_center + ladle.target()
  center = (layout.bowl() + vec2(0.04, -0.03)).mix(target + vec2(0.2, -0.13), nearness)
  if ladle.is_pouring() {
    stamp(edit pass, target, 0.3, at => stream(at, center - target, poured))
  }

  // It looks larger once it's lifted toward the eye.
  scale = 1 + nearness * 0.2
  stamp(edit pass, center, 1.1, at => {
    snow = chart.snow_at(center + at - pan_center)
    ladle_at(at / scale, nearness, poured * nearness, snow)
  })
}

fn stream(at: Vec2, lip: Vec2, poured: F32) -> Rgba {
  offset = from_line(at, Vec2.zero(), lip)
  width = (0.022 + at.length() * 0.2 + sin(at.length() * 70 + poured * 110) * 0.002)
    * smoothstep(1.08, 0.85, poured)
  rings = normal_of(at.normalize_or_zero() * sin(at.length() * 150 - poured * 70) * 0.45)
  splash = coat(transparent, wet_batter(rings), smoothstep(0.1, 0.04, at.length()))
  coat(splash, wet_batter(ball_normal(offset / width * 0.9)), inside(offset.length() - width))
}

fn ladle_at(at: Vec2, tipped: F32, emptied: F32, snow: F32) -> Rgba {
  from_handle = from_line(at, vec2(0.1, -0.065), vec2(0.8, -0.52))
  fall = at - shadow_cast * mix(0.015, 0.08, tipped)
  below = shadow(fall.length() - cup_radius, 0.04, 0.45, snow: snow)
  handle =
    coat(below, steel(ball_normal(from_handle / 0.028)), inside(from_handle.length() - 0.022))

  hollow =
    ball_normal(at / cup_radius * mix(-0.85, 0.5, smoothstep(0.86, 0.96, at.length() / cup_radius)))
  cup = coat(handle, steel(hollow), inside(at.length() - cup_radius))
  radius = cup_radius * mix(0.8, 0.3, emptied)
  pool = at - vec2(-0.84, 0.54) * ((cup_radius * 1.04 - radius) * tipped)
  coat(
    cup,
    wet_batter(normal_of(-pool / radius * (pool.length() / radius).powi(4))),
    inside(pool.length() - radius),
  )
}

pub fn steel(normal: Vec3) -> Rgb {
  lit(gray(0.36 + sin(normal.x * 5 + normal.y * 3) * 0.16) * rgb(0.9, 1, 1.15), normal)
    + gleam(normal, 40) * 0.6
}
