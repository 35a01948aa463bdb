import shading { vec2 }
import test_tabs { css, wait }
import ./testing/canvas { color_at, is_batter, is_iron, is_sea_outside, watch }
import ./testing/page { open_page, present_world, sail_tiny_voyage }
import ./testing/worlds { sail_to }
import ./world { tiny_world }

with test_tabs

test "a drag or an arrow key leans the ship against the swell, and tosses nothing" {
  set_time_limit(60m)
  tab = open_page("/?seed=1")
  if each(true, false) {
    tab.point_at(css("canvas"), 500.0, 200.0)
    tab.pointer_down()
    tab.point_at(css("canvas"), 300.0, 200.0)
  } else {
    tab.point_at(css("canvas"), 300.0, 200.0)
    tab.pointer_down()
    tab.point_at(css("canvas"), 500.0, 200.0)
    tab.pointer_up()
    tab.key_down("left")
  }

  watch(tab, 2500ms)
  expect is_sea_outside(tab, vec2(-0.8, -0.05)) and not is_sea_outside(tab, vec2(0.8, -0.05))
  expect is_batter(color_at(tab, vec2(-0.9, 0))) and is_iron(color_at(tab, vec2(0.85, 0)))
  expect tab.is_visible("The Pancambrian")
}

test "a second finger on the glass doesn't turn a drag round" {
  set_time_limit(60m)
  tab = open_page("/?seed=1")
  tab.finger_down(css("canvas"), 500.0, 200.0)
  tab.finger_move(css("canvas"), 380.0, 200.0)
  tab.finger_down(css("canvas"), 220.0, 200.0, finger: 2)
  tab.finger_move(css("canvas"), 370.0, 200.0)

  watch(tab, 1s)
  expect is_sea_outside(tab, vec2(-0.8, -0.05)) and not is_sea_outside(tab, vec2(0.8, -0.05))
}

test "the left and right arrow keys, held together, tilt the ship just as no key does" {
  set_time_limit(20m)
  tab = sail_tiny_voyage()
  tab.key_down("left")
  tab.key_down("right")
  wait(3s)
  ship = present_world(tab, 7).ship
  var twin = tiny_world()
  sail_to(edit twin, ship.seconds())
  expect ship.seconds() >= 3.0 and (ship.tilt - twin.ship.tilt).length() < 1e-5
}
