import shading { Vec2 }
import test_tabs { BrowserTab, css, wait }
import ./album { ages_shown }
import ./keeper { file_of, is_in_age, kept_world, sail_tiny_voyage, with_kept }
import ./seal { sealed }
import ./world { tap_every, tiny_world }

with test_tabs

fn age_in_viewer(tab: BrowserTab) -> Int? { tab.texts(css(".viewer h2"))[0].cut('.').0.to_int() }

test "with a tap every 7 seconds, four ages have pictures to step through, which a reload keeps" {
  set_time_limit(30m)
  tab = sail_tiny_voyage()
  wait(6700ms)
  for tap in 1..=16 {
    tab.click("Toss")
    wait(if tap < 16 { 7s } else { 3s })
  }

  tab.click("Log")
  expect tab.count(css("dialog small")) == 17 and ages_shown(tab) == [16, 11, 6, 1]
  tab.click("The land as age 6 ended")
  expect age_in_viewer(tab) == 6 and tab.texts(css(".viewer p")) == ["In the skillet, 28 cm"]
  for (button, age) in [("Later", 11), ("Earlier", 6), ("Earlier", 1)] {
    tab.click(button)
    expect age_in_viewer(tab) == age
  }

  expect tab.is_disabled("Earlier") and not tab.is_disabled("Later")
  tab.press("enter")
  expect age_in_viewer(tab) == 1

  pictures = [1, 6, 11].map(age => file_of(tab, "picture/7/{age}"))
  tab.reload()
  wait(300ms)
  tab.click("Log")
  expect ages_shown(tab) == [16, 11, 6, 1]
  expect [1, 6, 11].map(age => file_of(tab, "picture/7/{age}")) == pictures
}

test "the arrow keys step through the pictures and stop at each end, while the ship sails on level" {
  set_time_limit(20m)
  var world = tiny_world()
  tap_every(edit world, 7, 115 * 60)
  tab = with_kept([world])
  for age in [1, 6, 11, 16] { tab.store_file("picture/7/{age}", sealed("a picture")) }
  tab.visit("/?seed=7")
  wait(300ms)
  tab.click("Log")
  tab.click("The land as age 11 ended")
  tab.focus(each("Back to the log", "Later", "Earlier", css(".viewer [tabindex='0']")))
  for (key, age) in [
    ("right", 16), ("right", 16), ("left", 11), ("left", 6), ("left", 1), ("left", 1),
  ] {
    tab.key_down(key)
    wait(200ms)
    tab.key_up(key)
    expect age_in_viewer(tab) == age
  }

  tab.hide()
  wait(100ms)
  ship = kept_world(tab, 7).ship
  expect ship.seconds() > 116.0
  while world.ship.steps < ship.steps { world.step(Vec2.zero()) }
  expect (ship.tilt - world.ship.tilt).length() < 1e-5

  tab.show()
  tab.press("escape")
  expect tab.count(css(".viewer")) == 0 and tab.is_visible("The log of voyage 7")
}
