// Surveys the cells once in each frame, into textures that the other shaders can read smoothly.
import gpu
import graphics { Frame, Grid, Output, Texture }
import shading { Rgba, Vec2, direction, exp, floor, rgba, saturate, smoothstep, transparent, vec2 }
import ../cell { Cell, Face, max_toast, solid_height }
import ../flow { Depth }
import ../grid { Cells, cell_at, cells_across, spot_of, uv_of }
import ../pan { Pan }
import ../sugar { Snow, full_snow }

// The world's limits, in a survey's units.
pub const snow_line_mm = millimeters(sugar.snow_line)
pub const thinnest_batter_mm = millimeters(sugar.thinnest_batter)
pub const thinnest_lake_mm = millimeters(sugar.thinnest_lake)

// The textures lie as the cells do, and `heading` is their angle in the picture.
pub type Chart { land: Texture, liquids: Texture, slopes: Texture, heading: F32 }

// What the chart shows at one spot. Heights and depths are in millimeters. `cover` passes 0.5 at
// the coast, `shade` is 1 where a hill hides the lamp, and `snow` is 1 where it lies thickest.
pub data Survey {
  height: F32,
  toast: F32,
  cover: F32,
  lake: F32,
  batter: F32,
  butter: F32,
  shade: F32,
  snow: F32 = 0,
  land_slope: Vec2,
  liquid_slope: Vec2,
}

pub Survey is vector

// This is 1 where there's no batter, and 0 where it's deep enough to hide what's below.
pub fn Survey.clearness(self) -> F32 { smoothstep(2.6, 0.2, @batter) }

// This is 1 on dry land, and 0 on the iron or under deep batter.
pub fn Survey.land_shown(self) -> F32 { @clearness() * smoothstep(0.35, 0.5, @cover) }

// Which face is seen, and which way the lamp lies across the cells.
pub data Outlook { is_underside: Bool, to_lamp: Vec2 }

pub fn Chart.new(edit frame: Frame, pan: Pan, outlook: Outlook, snow: Snow) -> Chart {
  summit = summit_under(snow, pan)
  textures = frame.render_to_textures(
    cells_across,
    cells_across,
    [:rgba16_float, :rgba16_float, :rgba16_float],
    (edit pass) => pass.fill_with_output(:replace, pixel => {
      (x, y) = (pixel.column(), pixel.row())
      measure(pan.cells, x, y, outlook, snow.on(pan.cells.at(x, y), summit.items()[0]))
    }),
  )
  Chart { land: textures[0], liquids: textures[1], slopes: textures[2], heading: pan.heading }
}

// With no snow, there's no need to look for it.
pub fn summit_under(snow: Snow, pan: Pan) -> gpu.Buffer<Depth> {
  if snow.is_gone() { gpu.Buffer.of([Depth(0)]) } else { pan.summit() }
}

fn millimeters(microns: i32) -> F32 { F32(microns) / 1000 }

// Liquid bulges at its edge, and that is what catches the light.
fn bulge(cell: Cell) -> F32 {
  batter = millimeters(cell.batter)
  batter * 0.25 - exp(-batter * 0.9) * 2 - exp(-millimeters(cell.butter) * 0.4) * 4
}

inline fn Outlook.face_of(self, cell: Cell) -> Face {
  if @is_underside { cell.down } else { cell.up }
}

inline fn Outlook.height_of(self, cell: Cell) -> F32 { millimeters(@face_of(cell).height) }

inline fn measure(cells: Cells, x: Int, y: Int, outlook: Outlook, snow: i32) -> Output {
  cell = cells.at(x, y)
  (left, right) = (cells.at(x -% 1, y), cells.at(x +% 1, y))
  (above, below) = (cells.at(x, y -% 1), cells.at(x, y +% 1))
  (face, height) = (outlook.face_of(cell), outlook.height_of(cell))

  var shade: F32 = 0
  for k in 1..=4 {
    hill = outlook.height_of(cell_at(cells, spot_of(x, y) + outlook.to_lamp * (F32(k) * 0.024)))
    shade = max(shade, smoothstep(0, 5, hill - height - F32(k) * 1.1))
  }

  Output {
    color: rgba(
      height,
      F32(face.toast) / max_toast,
      saturate(height / millimeters(2 * solid_height)),
      millimeters(face.lake),
    ),
    second: rgba(
      millimeters(cell.batter),
      if outlook.is_underside { 0 } else { millimeters(cell.butter) },
      shade,
      F32(snow) / full_snow,
    ),
    third: rgba(
      outlook.height_of(right) - outlook.height_of(left),
      outlook.height_of(below) - outlook.height_of(above),
      bulge(right) - bulge(left),
      bulge(below) - bulge(above),
    ) / 2,
  }
}

pub inline fn Chart.blurred_cover(self, spot: Vec2) -> F32 {
  smoothly(@land, uv_of(spot), blur: 4).b
}

// The snow at an offset in the picture from the middle of the pan.
pub inline fn Chart.snow_at(self, offset: Vec2) -> F32 {
  @liquids.sample(uv_of(offset.rotate(direction(-@heading)))).a
}

pub inline fn Chart.survey(self, spot: Vec2) -> Survey {
  uv = uv_of(spot)
  survey_of(smoothly(@land, uv), smoothly(@liquids, uv), smoothly(@slopes, uv))
}

inline fn survey_of(land: Rgba, liquids: Rgba, slopes: Rgba) -> Survey {
  Survey {
    height: land.r,
    toast: land.g,
    cover: land.b,
    lake: land.a,
    batter: liquids.r,
    butter: liquids.g,
    shade: liquids.b,
    snow: liquids.a,
    land_slope: slopes.rg(),
    liquid_slope: slopes.ba(),
  }
}

// Four samples that are this far apart round off the corners of the cells.
const rounding = vec2(0.42, 0.18) / cells_across

inline fn smoothly(texture: Texture, uv: Vec2, blur: F32 = 1) -> Rgba {
  apart = rounding * blur
  (
    texture.sample(uv + apart) + texture.sample(uv - apart)
      + texture.sample(uv + apart.perpendicular()) + texture.sample(uv - apart.perpendicular())
  ) / 4
}

// A chart of the upper face with no batter, butter or snow on it. It's made by a loop, and needs no
// frame.
pub type DryChart { surveys: Grid<Survey> }

pub fn DryChart.new(cells: Cells, to_lamp: Vec2) -> DryChart {
  var surveys =
    Grid.filled(cells_across, cells_across, survey_of(transparent, transparent, transparent))
  surveys.update((x, y, edit survey) => {
    measured = measure(cells, x, y, Outlook { is_underside: false, to_lamp }, 0)
    wet = survey_of(measured.color, measured.second, measured.third)
    survey = Survey { ..wet, batter: 0, butter: 0, liquid_slope: Vec2.zero() }
  })

  DryChart { surveys }
}

pub inline fn DryChart.survey(self, spot: Vec2) -> Survey {
  var sum = survey_of(transparent, transparent, transparent), apart = rounding
  for _ in 0..4 {
    sum += @surveys.sample(uv_of(spot) + apart, (a, b, t) => a + (b - a) * t)
    apart = apart.perpendicular()
  }

  sum / 4
}
