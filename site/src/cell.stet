// One small square of the pan, with the batter in it and both faces of the pancake. Other modules
// can only change a Cell through these methods, so the rules here hold whatever they ask for.
import ./flow { Depth, max_depth }

pub const max_toast = 60_000

// How brown the land is, from barely set to mahogany.
pub type Toast = i32 where 0 <= it <= max_toast

// `lake` is the depth of the syrup in a crater.
pub data Face { height: Depth = 0, toast: Toast = 0, lake: Depth = 0 }

// The two faces have one coastline.
pub type Cell {
  pub readonly batter: Depth = 0,
  pub readonly butter: Depth = 0,
  pub readonly up: Face = Face {},
  pub readonly down: Face = Face {},
} where (up.height > 0) == (down.height > 0)

// The rule of the land: it never sinks, never grows paler and never loses a lake.
pub spec fn endures(before: Face, after: Face) -> Bool {
  after.height >= before.height and after.toast >= before.toast and after.lake >= before.lake
}

// Both faces endure, and the lower one keeps its shape. Only batter that sets can thicken it, and
// only where it's thin.
pub spec fn keeps_land(before: Cell, after: Cell) -> Bool {
  endures(before.up, after.up)
    and endures(before.down, after.down)
    and after.down.lake == before.down.lake
    and after.down.height <= max(before.down.height, base_thickness)
    and after.down.height - before.down.height <= max(before.batter - after.batter, 0)
}

pub fn Cell.bare_iron() -> Cell { Cell {} }

pub fn Cell.is_land(self) -> Bool { @up.height > 0 }

// Land that's this thick hides the iron, and the picture fades out any that's thinner.
pub const solid_height = 750

pub fn Cell.set_batter(edit self, depth: Depth) {
  claim identical(self, Cell { ..old self, batter: depth })

  @batter = depth
}

pub fn Cell.set_butter(edit self, depth: Depth) {
  claim identical(self, Cell { ..old self, butter: depth })

  @butter = depth
}

// The first batter to set on the iron makes the lowland of both faces.
const base_thickness = 6000

// Turns as much as `amount` of the batter into land.
pub fn Cell.cook(edit self, amount: Depth) {
  claim keeps_land(old self, self)
  claim @batter + @up.height == old @batter + old @up.height
  claim @up.height == min(old @up.height + min(amount, old @batter), max_depth)
  claim @up == Face { ..old @up, height: @up.height }
  claim @down == Face { ..old @down, height: @down.height }
  claim @down.height <= max(old @down.height, base_thickness)

  cooked = min(min(amount, @batter), max_depth - @up.height)
  @batter -= cooked
  @up.height += cooked
  @down.height += (min(@up.height, base_thickness) - @down.height).clamp(0, cooked)
}

// Browns each face to a shade, unless it's darker already.
pub fn Cell.brown(edit self, up_shade: Toast, down_shade: Toast) {
  claim keeps_land(old self, self) and @batter == old @batter
  claim if @is_land() { @up.toast >= up_shade and @down.toast >= down_shade }
  claim is_only_browned(old @up, @up, up_shade) and is_only_browned(old @down, @down, down_shade)

  if not @is_land() { return }
  @up.toast = max(@up.toast, up_shade)
  @down.toast = max(@down.toast, down_shade)
}

spec fn is_only_browned(before: Face, after: Face, shade: Toast) -> Bool {
  after.toast <= max(before.toast, shade) and after == Face { ..before, toast: after.toast }
}

// Pushes the land up, as a fold or a crater's rim does.
pub fn Cell.raise(edit self, amount: Depth) {
  claim keeps_land(old self, self) and @down == old @down

  if @is_land() { @up.height = min(@up.height + amount, max_depth) }
}

pub fn Cell.fill_lake(edit self, depth: Depth) {
  claim keeps_land(old self, self) and @down == old @down

  if @is_land() { @up.lake = max(@up.lake, depth) }
}

// This piece of the pancake after it has come down on its other face, where the pan held `sea`.
// Its butter soaks in, and so does any batter that it lands on.
pub fn Cell.turned_onto(self, sea: Depth) -> Cell {
  claim result.up == @down and result.down == @up
  claim result.batter == (if @is_land() { 0 } else { sea })

  Cell { up: @down, down: @up, batter: if @is_land() { 0 } else { sea } }
}

// How far to go from one cell toward another.
pub type Thirds = i32 where 0 <= it <= 2

// One coarser cell that stands for this one and some of the next. It has the darker toast of the
// two, so that a thin shoreline isn't averaged away.
pub fn Cell.merged_with(self, next: Cell, thirds: Thirds) -> Cell {
  claim shows_in(self, result) and (thirds == 0 or shows_in(next, result))
  claim if result.is_land() { @is_land() or next.is_land() }
  claim is_between(@up, result.up, next.up) and is_between(@down, result.down, next.down)

  if thirds == 0 { return Cell { up: @up, down: @down } }
  Cell { up: @up.merged_with(next.up, thirds), down: @down.merged_with(next.down, thirds) }
}

pub spec fn shows_in(part: Cell, whole: Cell) -> Bool {
  leaves_its_mark(part.up, whole.up) and leaves_its_mark(part.down, whole.down)
}

// Land is still land, a lake is still a lake, and nothing is paler.
spec fn leaves_its_mark(part: Face, whole: Face) -> Bool {
  (whole.height > 0 or part.height == 0)
    and (whole.lake > 0 or part.lake == 0)
    and whole.toast >= part.toast
}

spec fn is_between(a: Face, merged: Face, b: Face) -> Bool {
  min(a.height, b.height) <= merged.height <= max(a.height, b.height)
    and min(a.toast, b.toast) <= merged.toast <= max(a.toast, b.toast)
    and min(a.lake, b.lake) <= merged.lake <= max(a.lake, b.lake)
}

fn Face.merged_with(self, next: Face, thirds: Thirds) -> Face {
  Face {
    height: (@height * (3 - thirds) + next.height * thirds + 2) / 3,
    toast: max(@toast, next.toast),
    lake: (@lake * (3 - thirds) + next.lake * thirds + 2) / 3,
  }
}

// The same land, measured in the units of a pan that's a third wider. The thinnest is spared, or
// the oldest land would fade out of the picture.
pub fn Cell.in_larger_units(self) -> Cell {
  claim shows_in(self, result) and result.is_land() == @is_land()
  claim is_only_rescaled(@up, result.up) and is_only_rescaled(@down, result.down)

  Cell { up: @up.in_larger_units(), down: @down.in_larger_units() }
}

fn Face.in_larger_units(self) -> Face {
  Face { ..self, height: max((@height * 3 + 3) / 4, min(@height, solid_height)) }
}

spec fn is_only_rescaled(before: Face, after: Face) -> Bool {
  is_three_quarters = 0 <= 4 * after.height - 3 * before.height < 4
  is_spared = after.height == min(before.height, solid_height)
  (if 3 * before.height >= 4 * solid_height { is_three_quarters } else { is_spared })
    and after == Face { ..before, height: after.height }
}

// A cell is kept as four words, since none of its eight numbers needs more than half of one.
pub const words_per_cell = 4

pub inline fn Cell.word(self, place: Int) -> u32 {
  match place {
    0 => pair(@batter, @butter)
    1 => pair(@up.height, @down.height)
    2 => pair(@up.toast, @down.toast)
    else => pair(@up.lake, @down.lake)
  }
}

inline fn pair(low: Depth, high: Depth) -> u32 { u32(low) + u32(high) * 0x10000 }

// This is none if no cell has those words.
pub fn Cell.from_words(liquids: u32, heights: u32, toasts: u32, lakes: u32) -> Cell? {
  (batter, butter) = try halves(liquids)
  (height, toast, lake) = (try halves(heights), try halves(toasts), try halves(lakes))
  if (height.0 > 0) != (height.1 > 0) { return none }
  Cell {
    batter,
    butter,
    up: Face { height: height.0, toast: toast.0, lake: lake.0 },
    down: Face { height: height.1, toast: toast.1, lake: lake.1 },
  }
}

fn halves(word: u32) -> (Depth, Depth)? {
  (try Depth.of(word % 0x10000), try Depth.of(word / 0x10000))
}

// Any cell comes back with the sea, the butter and both faces that it was kept with.
pub proof fn comes_back_exactly(cell: Cell) {
  claim Cell.from_words(cell.word(0), cell.word(1), cell.word(2), cell.word(3)) == some(cell)
}
