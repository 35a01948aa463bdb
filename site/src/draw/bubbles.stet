// The blister that a bubble raises before it bursts.
import graphics { RenderPass }
import shading { Vec2, sin, sqrt, transparent }
import ../bubble { Bubble }
import ../pan { Pan }
import ./chart { Chart }
import ./land { crust_color }
import ./paint { ball_normal, coat, gleam, inside, lit, shadow, shadow_cast, stamp }

pub fn draw_bubble(
  edit pass: RenderPass,
  bubble: Bubble,
  pan: Pan,
  chart: Chart,
  pan_center: Vec2,
) {
  swelling = bubble.swelling()
  radius = bubble.radius * (sqrt(swelling) + sin(swelling * 70) * swelling.powi(4) * 0.05) + 0.001
  place = pan.to_picture(bubble.spot)
  stamp(edit pass, pan_center + place, radius * 2, at => {
    if not bubble.can_rise(pan.cells) { return transparent }
    normal = ball_normal(at / radius * 0.9)
    past_shadow = (at - shadow_cast * radius * 0.35).length() - radius
    below = shadow(past_shadow, radius * 0.35, 0.55, snow: chart.snow_at(place + at))
    coat(
      below,
      lit(crust_color(0.3), normal) + gleam(normal, 50) * 0.6,
      inside(at.length() - radius),
    )
  })
}
