// The sieve, the snow and its puff, as the page draws them.
import shading { direction, vec2 }
import test_tabs { BrowserTab, TestColor, css, wait }
import ../sugar { Sugar }
import ../testing/canvas { color_at, is_crust, is_iron, watch, window_layout }
import ../testing/cells { land_of_height }
import ../testing/page { kept_world, resume }
import ../testing/worlds { sail_to }
import ../world { tiny_world }
import ./sieve { Sieve }

with test_tabs

fn is_snow(color: TestColor) -> Bool { color.r >= color.g >= color.b > 225 }

// Voyage 7 at this time, in a pan of one cell. That's 30 mm high, and is drawn as a wide plateau.
fn open_plateau(seconds: F64) -> BrowserTab {
  var world = tiny_world()
  sail_to(edit world, seconds - 0.3)
  var kept = world.kept()
  kept.pan.cells.words = List.filled_by(4, place => land_of_height(30_000).word(place))
  resume(kept.resumed() else panic("a plateau is a cell"))
}

// How many of nine places on the plateau are white.
fn white_places(tab: BrowserTab) -> Int {
  List
    .filled_by(9, k => vec2(F32(k % 3 - 2), F32(k / 3 - 1)) * 0.05)
    .count(at => is_snow(color_at(tab, at)))
}

test "Sugar whitens high land, which is brown again 40 seconds on, or ten when it's hurried" {
  set_time_limit(60m)
  pace = each(1, 4)
  tab = open_plateau(39.8)
  watch(tab, 200ms)
  expect white_places(tab) == 0
  if pace == 4 { tab.click("Hurry") }
  tab.click("Sugar")

  // This second press comes while the sieve is out.
  wait(1200ms / pace)
  tab.click("Sugar")
  for (time, white) in [(4s, 9), (24800ms, 9), (10s, 0)] {
    watch(tab, time / pace)
    expect white_places(tab) == white
  }

  expect is_crust(color_at(tab, vec2(0, 0)))
}

test "a press after the sieve has left brings fresh snow, which a reload keeps" {
  set_time_limit(60m)
  tab = open_plateau(40.0)
  tab.click("Sugar")
  wait(5s)
  tab.click("Sugar")
  watch(tab, 200ms)
  expect white_places(tab) == 9

  tab.set_gpu_drawing(false)
  wait(20s)
  tab.reload()
  watch(tab, 1s)
  expect white_places(tab) == 9
}

test "the cook's toss shakes whole snow off in a puff, and a press in the air brings no more" {
  set_time_limit(60m)
  tab = open_plateau(20.0)
  tab.click("Sugar")
  watch(tab, 13900ms)
  over_wall = List.filled_by(9, k => vec2(-1.45, F32(k) * 0.05))
  expect white_places(tab) == 9 and not over_wall.any(at => is_snow(color_at(tab, at)))
  watch(tab, 500ms)
  expect over_wall.any(at => is_snow(color_at(tab, at)))

  tab.set_gpu_drawing(false)
  wait(600ms)
  tab.click("Sugar")
  watch(tab, 600ms)
  expect is_crust(color_at(tab, vec2(0, 0))) and white_places(tab) == 0
  tab.set_gpu_drawing(false)
  wait(1s)
  tab.hide()
  wait(100ms)
  expect kept_world(tab, 7).ages.size == 2 and kept_world(tab, 7).sugar == Sugar()
}

fn is_enamel(color: TestColor) -> Bool { color.r > 160 and color.g < 110 and 30 < color.b < 100 }

test "a second after a press the sieve is over the pancake, and a tap sends it away" {
  set_time_limit(60m)
  var twin = tiny_world()
  sail_to(edit twin, 40.0)
  twin.add_sugar()
  sail_to(edit twin, 41.0)
  sieve = Sieve.in_galley(window_layout, twin) else panic("the sieve is out")
  (grip, below) = (sieve.center + vec2(0.96, 0.28) * 0.5, sieve.center + vec2(-0.1, 0.2))

  // This pan is bare, so all that's bright in it is the sieve and its sugar.
  var world = tiny_world()
  sail_to(edit world, 39.7)
  tab = resume(world)
  tab.click("Sugar")
  watch(tab, 1s)
  expect is_enamel(color_at(tab, grip)) and color_at(tab, sieve.center).b > 190
  around = List.filled_by(30, k => below + direction(F32(k)) * (F32(k) * 0.003))
  expect around.count(at => color_at(tab, at).r > 200) >= 3

  tab.click(css("canvas"))
  watch(tab, 400ms)
  expect not is_enamel(color_at(tab, grip)) and is_iron(color_at(tab, sieve.center))
}
