// Draws the land and the sea where they are. The sea stays in the pan while the land is tossed.
import graphics { RenderPass }
import shading { direction, smoothstep, vec2 }
import ../world { World }
import ./batter { sea_color }
import ./chart { Chart, Survey }
import ./land { land_color }
import ./paint { inside, shadow, shadow_cast, stamp }
import ./pose { Pose, pan_center, pan_change }

pub fn draw_pancake(edit pass: RenderPass, world: World, chart: Chart, pose: Pose) {
  is_airborne = world.cook.flight is not none
  if is_airborne { draw_sea(edit pass, world, chart) }
  draw_land(edit pass, world, chart, pose)
  if not is_airborne { draw_sea(edit pass, world, chart) }
}

fn draw_land(edit pass: RenderPass, world: World, chart: Chart, pose: Pose) {
  (heart, side) = (world.pan.heart(), world.pan.side)
  stamp(edit pass, pose.center + shadow_cast * (0.014 + pose.lift * 0.5), 1, at => {
    cover = chart.blurred_cover(heart + pose.part_at(at * (1 + pose.lift * 0.5)))
    shadow(0.5 - cover, 0.5, 0.6 - pose.lift * 0.25)
  })

  stamp(edit pass, pose.center, pose.scale, at => {
    part = pose.part_at(at)
    survey = chart.survey(heart + part)
    land_color(
      Survey {
        ..survey,
        land_slope: pose.to_picture(survey.land_slope),
        liquid_slope: pose.to_picture(survey.liquid_slope),
      },
      part * vec2(1, side),
    )
  })
}

fn draw_sea(edit pass: RenderPass, world: World, chart: Chart) {
  // A new pan comes in empty.
  if pan_change(world.pan, world.cook) > 0.5 { return }
  (heading, back) = (direction(world.pan.heading), direction(-world.pan.heading))
  (time, has_land) = (F32(world.ship.seconds()), world.cook.flight is none)
  stamp(edit pass, pan_center(world.pan, world.cook), 1, at => {
    survey = chart.survey(at.rotate(back))

    // Land that's in the air doesn't show through the sea.
    cover = if has_land { survey.cover } else { 0 }
    sea_color(
      Survey { ..survey, cover, liquid_slope: survey.liquid_slope.rotate(heading) },
      at,
      time,
    ) * inside(at.length() - 0.985)
  })
}
