fn wet_iron() -> Cell {
  var cell = Cell.bare_iron()
  cell.set_batter(500)
  cell
}

test "batter cooks into land until there's none left" {
  var cell = wet_iron()
  cell.cook(300)
  expect cell.is_land() and (cell.batter, cell.up.height) == (200, 300)
  cell.cook(300)
  expect (cell.batter, cell.up.height) == (0, 500)
}

test "each face browns to its own shade, and stays there when a paler one is asked for" {
  var cell = wet_iron()
  cell.cook(500)
  cell.brown(250, 500)
  expect (cell.up.toast, cell.down.toast) == (250, 500)
  cell.brown(0, 0)
  expect (cell.up.toast, cell.down.toast) == (250, 500)
}

test "only land can be browned, raised or given a lake" {
  var cell = wet_iron()
  cell.brown(250, 250)
  cell.raise(100)
  cell.fill_lake(100)
  expect cell == wet_iron()

  cell.cook(500)
  cell.raise(100)
  cell.fill_lake(70)
  expect cell.up == Face { height: 600, lake: 70 }
}

test "words that no cell has aren't read as one" {
  expect Cell.from_words(0, 0, 0, 0) == Cell.bare_iron()
  expect Cell.from_words(60_001, 0, 0, 0) is none
  expect Cell.from_words(0, 0, 0, 60_001 * 0x10000) is none

  // Only one of the faces is land.
  expect Cell.from_words(0, 5, 0, 0) is none
}
