// The pan and all that's in it. Its cells stay on the GPU, where each of these loops runs.
import shading { Vec2, smoothstep }
import ./flow { max_depth }
import ./grid { Cells, bare_cells, is_in_pan, spot_of }
import ./tide { Slope, next_batter }

// A cell's next state depends on its neighbors, so the two grids take turns.
pub type Pan { pub readonly cells: Cells, spare: Cells }

pub fn Pan.new() -> Pan { Pan { cells: bare_cells(), spare: bare_cells() } }

pub fn Pan.flow(edit self, tilt: Vec2) {
  slope = Slope.of_tilt(tilt)
  @spare.update((x, y, edit cell) => {
    cell = @cells.at(x, y)
    cell.set_batter(next_batter(@cells, x, y, slope))
  })

  swap(edit @cells, edit @spare)
}

pub fn Pan.pour(edit self, at: Vec2) {
  @cells.update((x, y, edit cell) => {
    if not is_in_pan(x, y) { return }
    added = smoothstep(0.12, 0, (spot_of(x, y) - at).length()) * 1500
    cell.set_batter(i32((F32(cell.batter) + added).to_int_clamped(0, max_depth)))
  })
}
