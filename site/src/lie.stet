// Where the pancake lies in the pan, in whole cells. However it lies, it's inside the pan.
import bytes { Bytes }
import ./grid { Cells, cells_across, is_full_size, middle, pan_radius }

pub const most_skew = 11
pub const most_reach = pan_radius - 16
const first_reach = 100

pub type Skew = Int where -most_skew <= it <= most_skew
pub type Reach = Int where first_reach <= it <= most_reach

// The pancake's heart is at (x, y) from the middle of the pan, and no batter sets further than
// `reach` from there.
pub type Lie {
  pub readonly x: Skew = 0,
  pub readonly y: Skew = 0,
  pub readonly reach: Reach = first_reach,
}

pub Lie is Bytes

pub fn Lie.new() -> Lie { Lie {} }

pub spec fn Lie.reaches(self, x: Int, y: Int) -> Bool {
  (across, down) = (x - middle - @x, y - middle - @y)
  across * across + down * down <= @reach * @reach
}

pub spec fn Lie.holds_all_land(self, cells: Cells) -> Bool {
  is_full_size(cells) and every y in 0..cells_across {
    every x in 0..cells_across { @reaches(x, y) or not cells.at(x, y).is_land() }
  }
}

// Reading past the grid's edge gives a cell of that edge, and none of those is land.
pub proof fn land_is_within_reach(lie: Lie, cells: Cells, x: Int, y: Int) {
  require lie.holds_all_land(cells), x.abs() <= 1000, y.abs() <= 1000

  claim if cells.at(x, y).is_land() {
    lie.reaches(x, y)
      and (x - middle - lie.x).abs() <= lie.reach
      and (y - middle - lie.y).abs() <= lie.reach
  }

  (column, row) = (x.clamp(0, cells_across - 1), y.clamp(0, cells_across - 1))
  prove lie.reaches(column, row) or not cells.at(column, row).is_land()
  circle_is_within_square(column - middle - lie.x, row - middle - lie.y, lie.reach)
}

proof fn circle_is_within_square(across: Int, down: Int, radius: Reach) {
  claim if across * across + down * down <= radius * radius {
    across.abs() <= radius and down.abs() <= radius
  }
}

// However the pancake lies, every cell within its reach is in the pan.
pub proof fn nothing_hangs_over(lie: Lie, across: Int, down: Int) {
  claim if across * across + down * down <= lie.reach * lie.reach {
    (lie.x + across) * (lie.x + across) + (lie.y + down) * (lie.y + down) <= pan_radius * pan_radius
  }
}

// Each tide lets the coast come out by a cell, until the pan is full.
pub fn Lie.spread(edit self) {
  claim self == Lie { ..old self, reach: min(old @reach + 1, most_reach) }

  if not @fills_pan() { @reach += 1 }
}

pub fn Lie.fills_pan(self) -> Bool { @reach == most_reach }

// The pancake comes down at (x, y). If that's too far off, the cook moves the pan to meet it.
pub fn Lie.catch_at(edit self, x: Int, y: Int) {
  claim @reach == old @reach
  claim if x.abs() <= most_skew and y.abs() <= most_skew { (@x, @y) == (x, y) }

  @x = x.clamp(-most_skew, most_skew)
  @y = y.clamp(-most_skew, most_skew)
}

// In a pan that's a third wider, the same land covers fewer cells. Two more allow for rounding.
pub fn Lie.in_larger_pan(self) -> Lie {
  Lie { ..self, reach: max(@reach * 3 / 4 + 2, first_reach) }
}
