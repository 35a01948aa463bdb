// Surveys the cells once in each frame, into textures that the other shaders can read smoothly.
import graphics { Frame, Output, Texture }
import shading { Rgba, Vec2, exp, floor, rgba, saturate, smoothstep, vec2 }
import ../cell { Cell, Face, max_toast }
import ../grid { Cells, cells_across, uv_of }

pub type Chart { land: Texture, liquids: Texture, slopes: Texture }

// What the chart shows at one spot. Heights and depths are in millimeters. `cover` passes 0.5 at
// the coast, and `shade` is 1 where a hill hides the lamp.
pub data Survey {
  height: F32,
  toast: F32,
  cover: F32,
  lake: F32,
  batter: F32,
  butter: F32,
  shade: F32,
  land_slope: Vec2,
  liquid_slope: Vec2,
}

pub fn Chart.new(edit frame: Frame, cells: Cells) -> Chart {
  textures = frame.render_to_textures(
    cells_across,
    cells_across,
    [:rgba16_float, :rgba16_float, :rgba16_float],
    (edit pass) => pass.fill_with_output(
      :replace,
      pixel => measure(cells, pixel.column(), pixel.row()),
    ),
  )
  Chart { land: textures[0], liquids: textures[1], slopes: textures[2] }
}

fn millimeters(microns: i32) -> F32 { F32(microns) / 1000 }

// Liquid bulges at its edge, and that is what catches the light.
fn bulge(cell: Cell) -> F32 {
  batter = millimeters(cell.batter)
  batter * 0.25 - exp(-batter * 0.9) * 2 - exp(-millimeters(cell.butter) * 0.4) * 4
}

inline fn measure(cells: Cells, x: Int, y: Int) -> Output {
  cell = cells.at(x, y)
  (left, right) = (cells.at(x -% 1, y), cells.at(x +% 1, y))
  (above, below) = (cells.at(x, y -% 1), cells.at(x, y +% 1))
  height = millimeters(cell.up.height)

  var shade: F32 = 0
  for k in 1..=4 {
    toward_lamp = millimeters(cells.at(x -% 2 * k, y -% 2 * k).up.height)
    shade = max(shade, smoothstep(0, 4, toward_lamp - height - F32(k) * 1.3))
  }

  Output {
    color: rgba(
      height,
      F32(cell.up.toast) / max_toast,
      saturate(height / 0.7),
      millimeters(cell.up.lake),
    ),
    second: rgba(millimeters(cell.batter), millimeters(cell.butter), shade, 0),
    third: rgba(
      millimeters(right.up.height - left.up.height),
      millimeters(below.up.height - above.up.height),
      bulge(right) - bulge(left),
      bulge(below) - bulge(above),
    ) / 2,
  }
}

pub inline fn Chart.survey(self, spot: Vec2) -> Survey {
  uv = uv_of(spot)
  (land, liquids, slopes) = (smoothly(@land, uv), smoothly(@liquids, uv), smoothly(@slopes, uv))
  Survey {
    height: land.r,
    toast: land.g,
    cover: land.b,
    lake: land.a,
    batter: liquids.r,
    butter: liquids.g,
    shade: liquids.b,
    land_slope: slopes.rg(),
    liquid_slope: slopes.ba(),
  }
}

// Four samples a little apart round off the corners of the cells.
inline fn smoothly(texture: Texture, uv: Vec2) -> Rgba {
  apart = vec2(0.42, 0.18) / cells_across
  (
    texture.sample(uv + apart) + texture.sample(uv - apart)
      + texture.sample(uv + apart.perpendicular()) + texture.sample(uv - apart.perpendicular())
  ) / 4
}
