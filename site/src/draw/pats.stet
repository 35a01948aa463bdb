// Pats of butter.
import graphics { RenderPass }
import shading { Rgba, Vec2, direction, mix, sin, smoothstep, sqrt, vec2 }
import ../butter { Pat }
import ../pan { Pan }
import ./chart { Chart }
import ./land { fresh_butter }
import ./paint { coat, inside, normal_of, outside_box, shadow, shadow_cast, stamp }

// A pat falls from above, and then shrinks and rounds as it melts.
pub fn draw_pat(edit pass: RenderPass, pat: Pat, pan: Pan, chart: Chart, pan_center: Vec2) {
  height = 1 - min(pat.melted * 50, 1).powi(2)
  size = 0.055 * sqrt(max(1 - pat.melted, 0.001)) * (1 + height * 2)
  turn = direction(pat.angle - pan.heading + height)
  place = pan.to_picture(pat.spot)
  stamp(edit pass, pan_center + place, size * 2.2, at => {
    snow = chart.snow_at(place + at)
    block_of_butter(at, vec2(size, size), size * mix(0.2, 1, pat.melted), turn, snow: snow)
      * smoothstep(1, 0.85, height)
  })
}

pub fn block_of_butter(at: Vec2, half_size: Vec2, corner: F32, turn: Vec2, snow: F32 = 0) -> Rgba {
  local = at.rotate(turn)
  distance = outside_box(local, half_size, corner)
  core = (half_size - corner - 0.01).max(Vec2.zero())
  outward = (local - local.max(-core).min(core)).normalize_or_zero()
  knife_marks = vec2(sin(local.x * 330 + local.y * 60) * 0.06, 0)
  slope =
    (knife_marks - outward * smoothstep(-0.016, 0, distance) * 1.3).rotate(vec2(turn.x, -turn.y))

  cast = outside_box((at - shadow_cast * half_size.y * 0.35).rotate(turn), half_size, corner)
  coat(
    shadow(cast, half_size.y * 0.25, 0.5, snow: snow),
    fresh_butter(normal_of(slope)),
    inside(distance),
  )
}
