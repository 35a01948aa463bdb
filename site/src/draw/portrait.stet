// The picture of an age: the land and its lakes as they lie in the pan, and nothing over them.
import gpu
import shading { Rgb, Vec2, direction, saturate, vec2 }
import ../pan { Pan }
import ./chart { DryChart, Survey }
import ./iron { pan_color, rim_radius }
import ./land { land_color }
import ./paint { to_lamp }

// This gives a cell nearly three pixels, so that a shoreline can be read.
pub const portrait_size = 896

// The rows of pixels, as Rgba.to_packed gives them. The pan's rim touches each side.
pub fn portrait_of(pan: Pan, size: Int = portrait_size) -> gpu.Buffer<u32> {
  chart = DryChart(pan.cells, pan.from_picture(to_lamp.xy()))
  (heart, side, heading) = (pan.heart(), pan.side, direction(pan.heading))
  gpu.Buffer.filled_by(size * size, k => {
    at = ((vec2(F32(k % size), F32(k / size)) + 0.5) / F32(size) * 2 - 1) * rim_radius
    spot = at.rotate(vec2(heading.x, -heading.y))
    survey = chart.survey(spot)
    land = land_color(
      Survey { ..survey, land_slope: survey.land_slope.rotate(heading) },
      (spot - heart) * vec2(1, side),
    )

    (land.rgb() + pan_color(at) * (1 - land.a)).map(saturate).opaque().to_packed()
  })
}
