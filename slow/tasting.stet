// What "delicious" means, in figures. Each is a percentage, and is taken as an age ends.
import /site/src/cell { Cell, Face, max_toast }
import /site/src/grid { cells_across, pan_radius }

// These are about where the picture begins to show batter, butter and syrup, in microns.
const visible_batter = 400
pub const visible_butter = 300
const visible_lake = 700

// `land` is a share of the pan, `sea` of the bare iron, and `lines_kept` of the lines that the
// lower face had when the age began. The rest are shares of the land.
pub table Measure | least: F64 | most: F64 {
  land            | 25.0       | 75.0
  sea             | 25.0       | 100.0
  flooded         | 0.0        | 30.0
  golden          | 35.0       | 100.0
  toasted         | 0.5        | 50.0
  burnt           | 0.0        | 5.0
  lowland         | 40.0       | 100.0
  highland        | 1.0        | 35.0
  lakes           | 0.2        | 10.0
  butter          | 0.1        | 10.0
  lines           | 5.0        | 35.0
  lines_kept      | 80.0       | 100.0
}

pub type Viewer = watching | meddling | tapping

// A viewer's lean heaps the sea on one side, and three times the tosses raise and toast more peaks.
// One who taps at any other pace is only promised those three limits.
pub fn Measure.allows(self, value: F64, viewer: Viewer) -> Bool {
  match self {
    :sea if viewer != :watching => value >= 15.0
    :burnt if viewer != :watching => value <= 10.0
    :highland if viewer == :meddling => @least <= value <= 50.0
    :highland if viewer == :tapping => value <= 50.0
    else => viewer == :tapping or @least <= value <= @most
  }
}

// `first` and `last` are the pan's cells at the two ends of an age.
pub fn Measure.of_age(self, first: [Cell], last: [Cell]) -> F64 {
  land = last.filter(cell => cell.is_land())
  pan_area = pan_radius * pan_radius * 355 / 113
  match self {
    :land => percent(land.size, pan_area)
    :sea => percent(
      last.count(cell => not cell.is_land() and cell.batter > visible_batter),
      pan_area - land.size,
    ).clamp(0.0, 100.0)
    :flooded => share(land, cell => cell.batter > visible_batter)
    :golden => share(land, cell => cell.up.toast < max_toast / 2)
    :toasted => share(land, cell => cell.up.toast > max_toast * 6 / 10)
    :burnt => share(land, cell => cell.up.toast > max_toast * 9 / 10)
    :lowland => share(land, cell => cell.up.height < 15_000)
    :highland => share(land, cell => cell.up.height > 18_000)
    :lakes => share(land, cell => cell.up.lake > visible_lake)
    :butter => share(land, cell => cell.butter > visible_butter)
    :lines => percent(lines_on(last.map(cell => cell.up)).size, land.size)
    :lines_kept => {
      (lines, lower) = (lines_on(first.map(cell => cell.down)), last.map(cell => cell.down))
      percent(lines.count(k => is_line(lower, k)), lines.size)
    }
  }
}

fn percent(part: Int, whole: Int) -> F64 { 100.0 * F64(part) / F64(whole) }

fn share(cells: [Cell], counts: fn(Cell) -> Bool) -> F64 {
  percent(cells.count(counts), cells.size)
}

fn lines_on(faces: [Face]) -> List<Int> {
  List.filled_by(faces.size, k => k).filter(k => is_line(faces, k))
}

// A shoreline or a crest is land that's plainly browner than the land on both sides of it.
fn is_line(faces: [Face], k: Int) -> Bool {
  faces[k].height > 0 and [2, 2 * cells_across].any(apart => {
    [faces[k - apart], faces[k + apart]].all(
      side => side.height > 0 and faces[k].toast > side.toast + 3000
    )
  })
}
