// The cast-iron pan, and the cook's hand on it.
import graphics { RenderPass }
import shading { Rgb, Rgba, Vec2, exp, noise, rgb, sin, smoothstep, transparent, vec2 }
import ./paint {
  ball_normal, billows, coat, from_line, gleam, inside, lit, normal_of, shadow, shadow_cast, stamp,
}

const iron = rgb(0.026, 0.022, 0.021)
const walnut = rgb(0.3, 0.105, 0.035)
pub const rim_radius = 1.1
pub const handle_way = vec2(0.77, 0.638)

pub fn draw_pan(edit pass: RenderPass, center: Vec2) {
  stamp(edit pass, center + handle_way * 1.6, 0.7, at => handle(at))
  stamp(edit pass, center + handle_way * 2.6, 1.15, at => cooks_arm(at + handle_way * 0.92))
  stamp(edit pass, center, 1.3, at => {
    below = shadow((at - shadow_cast * 0.08).length() - rim_radius, 0.09, 0.7)
    if at.length() > rim_radius + 0.01 { return below }
    coat(below, pan_color(at), inside(at.length() - rim_radius))
  })
}

pub fn pan_color(at: Vec2) -> Rgb {
  (radius, outward) = (at.length(), at.normalize_or_zero())
  climb = smoothstep(0.975, 1.03, radius) * 1.1
    - smoothstep(1.05, 1.068, radius) * 1.1
    - smoothstep(1.082, rim_radius, radius) * 1.4
  grit = noise(at * 190) - 0.5
  normal = normal_of(outward * (climb + radius * 0.1) + grit * 0.07)

  // Years of butter have left a sheen on the iron, in rings where it has been wiped.
  oil = billows(at * 3) * (0.7 + noise(vec2(radius * 70, at.x * 2)) * 0.5)
  lit(iron + rgb(0.035, 0.013, 0.002) * oil, normal)
    + gleam(normal, 26) * (0.035 + oil * 0.07 + smoothstep(1, 1.06, radius) * 0.16)
}

fn handle(at: Vec2) -> Rgba {
  (start, end) = (handle_way * -0.55, handle_way * 0.5)
  along = at.dot(handle_way)
  width = 0.06 + smoothstep(-0.36, -0.32, along) * 0.025 + smoothstep(-0.4, -0.56, along) * 0.07
  offset = from_line(at, start, end)
  normal = ball_normal(offset / width * 0.92)

  grain = noise(vec2(along * 5, at.cross(handle_way) * 130))
  color = if along < -0.35 {
    iron * 1.5
  } else if along < -0.28 {
    rgb(0.7, 0.44, 0.12)
  } else {
    walnut * (0.65 + grain * 0.6)
  }

  below = shadow(from_line(at - shadow_cast * 0.1, start, end).length() - width, 0.07, 0.6)
  coat(below, lit(color, normal) + gleam(normal, 30) * 0.16, inside(offset.length() - width))
}

// A gingham mitt, and a white sleeve that leaves the picture. `at` is measured from the knuckles.
fn cooks_arm(at: Vec2) -> Rgba {
  (along, across) = (at.dot(handle_way), at.cross(handle_way))
  if across.abs() > 0.45 { return transparent }
  width = 0.175 - smoothstep(0.2, 0.42, along) * 0.025 + smoothstep(0.5, 0.53, along) * 0.04
  hand = from_line(at, Vec2.zero(), handle_way * 3) / width
  side = handle_way.perpendicular()
  thumb = from_line(at, side * 0.2 + handle_way * 0.04, side * 0.09 + handle_way * 0.24) / 0.07
  nearer = if hand.length() < thumb.length() { hand } else { thumb }

  normal = ball_normal(nearer * 0.92)
  weave = (vec2(along, across) * 62 + vec2(nearer.dot(handle_way), 0) * (1 - normal.z) * 3).map(sin)
  dye = (smoothstep(-0.2, 0.2, weave.x) + smoothstep(-0.2, 0.2, weave.y))
    * smoothstep(0.51, 0.5, along)
  cloth = rgb(0.8, 0.74, 0.66) * (rgb(-0.25, -1.5, -1.6) * dye).map(exp)
  below = shadow(
    from_line(at - shadow_cast * 0.07, Vec2.zero(), handle_way * 3).length() - width,
    0.08,
    0.6,
  )
  coat(below, lit(cloth, normal), inside((nearer.length() - 1) * 0.12))
}
