// Where batter sets, and how the land browns. Batter slides over buttered iron without sticking, so
// new land only grows out from the old.
import shading { Vec2, exp, ln, mix, noise, saturate, sin, smoothstep, vec2 }
import ./cell { Cell, Face, Toast, keeps_land, max_toast }
import ./flow { depth_of }
import ./grid { Cells, spot_of }
import ./ranges { Range }

// A shoreline sets where the batter is this deep.
const edge_depth: F32 = 600

// What the coast depends on. `heart` and `reach` are the pancake's Lie, as a spot and a radius.
// `side` is -1 while it's upside down, and `pattern` gives each voyage its own capes.
pub data Climate { heart: Vec2, reach: F32, wind: F32, side: F32 = 1, pattern: Vec2 }

// A place on the pancake, which stays the same when it's turned over.
fn Climate.place_of(self, spot: Vec2) -> Vec2 { (spot - @heart) * vec2(1, @side) }

// How high the tides can build the land at a place. Calm water fills in every bay with low ground.
// A gale throws out steep headlands, and scours the channels between them so that nothing sets.
fn Climate.ceiling(self, place: Vec2) -> F32 {
  storm = smoothstep(0.05, 0.7, @wind)
  wander =
    vec2(noise(place * 8 + 3), noise(place * 8 - 8)) * 0.11 + noise(place * 23) * 0.04 - 0.075
  bearing = (place + wander).normalize_or_zero()

  // The pattern drifts outward, so that no cape lasts forever.
  pattern = @pattern + vec2(ln(place.length() + 0.001), 0) * 0.7
  bay = noise(bearing * 1.7 + pattern) * 0.7 + noise(place * 13) * 0.3
  from_channel = sin(bearing.y.atan2(bearing.x) * 5.5 + noise(bearing * 1.9 - pattern) * 6).abs()
  scour = smoothstep(0.8 - storm, 1.3 - storm * 0.6, noise(bearing * 2.6 + pattern)) * storm
  edge =
    mix(0.9, 1, storm) - smoothstep(0.2, 0.9, bay) * 0.13 - exp(-from_channel * 2.6) * scour * 0.6

  inland = edge * @reach - place.length()
  min(inland * 140_000, 1400 + inland * mix(26_000, 130_000, storm * storm))
}

// The island that the first ladleful has left when the voyage begins.
pub fn first_land(spot: Vec2, climate: Climate, range: Range) -> Cell {
  place = climate.place_of(spot)
  hills = 5000 + noise(place * 6 + climate.pattern) * 7000 + (climate.reach - place.length()) * 9000
  height = depth_of(hills * (climate.ceiling(place) / max(hills, 1)).clamp(0, 4).tanh())

  var cell = Cell.bare_iron()
  cell.set_batter(height)
  cell.cook(height)
  range.lift(edit cell, spot, 1)
  cell.brown(
    toast_of(shade_in_air(cell.up, place)),
    toast_of(shade_on_iron(cell.down, place) * 1.35),
  )
  cell
}

// A cell after another sixth of a second on the stove.
pub inline fn baked(cells: Cells, x: Int, y: Int, climate: Climate) -> Cell {
  claim keeps_land(cells.at(x, y), result)
  claim result.batter + result.up.height == cells.at(x, y).batter + cells.at(x, y).up.height

  var cell = cells.at(x, y)
  beside = cells.at(x -% 1, y).up.height
    + cells.at(x +% 1, y).up.height
    + cells.at(x, y -% 1).up.height
    + cells.at(x, y +% 1).up.height
  if beside < 200 and not cell.is_land() { return cell }

  place = climate.place_of(spot_of(x, y))
  heat = mix(50, 130, climate.wind) * (0.45 + noise(place * 8 + 20))
  cell.cook(depth_of(min(heat, climate.ceiling(place) - F32(cell.up.height))))

  // Whatever stands proud of its neighbors catches the heat, so every crest and ledge is outlined.
  crest = smoothstep(0, 1500, F32(4 * cell.up.height - beside)) * 0.16
  cell.brown(
    toast_of(mix(shade_of(cell.up), shade_in_air(cell.up, place) + crest, 0.012)),
    toast_of(mix(shade_of(cell.down), shade_on_iron(cell.down, place), 0.003)),
  )
  cell
}

// The shade that a face tends to while it's uppermost, from 0 to 1. Its mountains toast most.
fn shade_in_air(face: Face, place: Vec2) -> F32 {
  0.07 + noise(place * 7) * 0.08 + loftiness(face) * 0.7
}

// The iron browns a face further, in patches.
fn shade_on_iron(face: Face, place: Vec2) -> F32 {
  patches = noise(place * 10) * 0.6 + noise(place * 31) * 0.4
  0.12 + smoothstep(0.25, 0.8, patches) * 0.22 + loftiness(face) * 0.5
}

fn loftiness(face: Face) -> F32 { smoothstep(-8000, 44_000, F32(face.height)) }

// A cell as the tide turns, when the thin edge of the batter sets in a line along the shore.
pub inline fn with_shoreline(cells: Cells, x: Int, y: Int) -> Cell {
  claim keeps_land(cells.at(x, y), result)
  claim result.batter + result.up.height == cells.at(x, y).batter + cells.at(x, y).up.height

  var cell = cells.at(x, y)
  if not cell.is_land() { return cell }
  deepening = vec2(
    F32(cells.at(x +% 1, y).batter - cells.at(x -% 1, y).batter),
    F32(cells.at(x, y +% 1).batter - cells.at(x, y -% 1).batter),
  ).length() / 2

  cells_from_edge = (F32(cell.batter) - edge_depth).abs() / deepening.clamp(1, edge_depth * 0.9)
  line = saturate(1 - cells_from_edge / 1.1)
  cell.cook(depth_of(line * 200))
  cell.brown(toast_of(mix(shade_of(cell.up), 0.66, line * 0.75)), 0)
  cell
}

fn shade_of(face: Face) -> F32 { F32(face.toast) / max_toast }

pub fn toast_of(shade: F32) -> Toast { i32((shade * max_toast).to_int_clamped(0, max_toast)) }
