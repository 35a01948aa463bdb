import shading { Vec2 }
import test_tabs { BrowserTab, css, wait }
import ./testing/page { ages_shown, file_of, is_in_window, present_world, resume, sail_tiny_voyage }
import ./testing/worlds { tap_every }
import ./world { World, long_voyage, tiny_world }

with test_tabs

fn age_enlarged(tab: BrowserTab) -> Int? {
  tab.texts(css(".large-picture h2"))[0].cut('.').0.to_int()
}

test "with a tap every 7 seconds, four ages have pictures to step through, which a reload keeps" {
  set_time_limit(30m)
  tab = sail_tiny_voyage()
  wait(6700ms)
  for tap in 1..=16 {
    tab.click("Toss")
    wait(if tap < 16 { 7s } else { 3s })
  }

  tab.click("Log")
  expect tab.count(css("dialog small")) == 17 and ages_shown(tab) == [16, 11, 6, 1]
  tab.click("The land as age 6 ended")
  expect age_enlarged(tab) == 6 and tab.texts(css(".large-picture p")) == ["In the skillet, 28 cm"]
  for (button, age) in [("Later", 11), ("Earlier", 6), ("Earlier", 1)] {
    tab.click(button)
    expect age_enlarged(tab) == age
  }

  expect tab.is_disabled("Earlier") and not tab.is_disabled("Later")
  tab.press("enter")
  expect age_enlarged(tab) == 1

  pictures = [1, 6, 11].map(age => file_of(tab, "picture/7/{age}"))
  tab.reload()
  wait(300ms)
  tab.click("Log")
  expect ages_shown(tab) == [16, 11, 6, 1]
  expect [1, 6, 11].map(age => file_of(tab, "picture/7/{age}")) == pictures
}

fn tossed_world() -> World {
  var world = tiny_world()
  tap_every(edit world, 7, 115 * 60)
  world
}

fn open_its_log() -> BrowserTab {
  tab = resume(tossed_world())
  tab.click("Log")
  tab
}

// Compares the ship with one that nobody leaned.
fn has_sailed_on_level(tab: BrowserTab) -> Bool {
  ship = present_world(tab, 7).ship
  var twin = tossed_world()
  while twin.ship.steps < ship.steps { twin.step(Vec2.zero()) }
  ship.seconds() > 115.5 and (ship.tilt - twin.ship.tilt).length() < 1e-5
}

test "the arrow keys step through the pictures and stop at each end, while the ship sails on level" {
  set_time_limit(20m)
  tab = open_its_log()
  tab.click("The land as age 11 ended")
  tab.focus(each("Back to the log", "Later", "Earlier", css(".large-picture [tabindex='0']")))
  for (key, age) in [
    ("right", 16), ("right", 16), ("left", 11), ("left", 6), ("left", 1), ("left", 1),
  ] {
    tab.key_down(key)
    wait(200ms)
    tab.key_up(key)
    expect age_enlarged(tab) == age
  }

  expect has_sailed_on_level(tab)
  tab.press("escape")
  expect tab.count(css(".large-picture")) == 0 and tab.is_visible("The log of voyage 7")
}

test "the arrow keys still step after a picture has been zoomed" {
  set_time_limit(20m)
  tab = open_its_log()
  tab.click("The land as age 11 ended")
  tab.click("Zoom in")
  if each(false, true) { tab.click("Zoom out") }
  tab.key_down("left")
  wait(500ms)
  expect age_enlarged(tab) == 6 and has_sailed_on_level(tab)
}

test "the log and a large picture fit a phone that's held either way" {
  set_time_limit(20m)
  tab = sail_tiny_voyage()
  tab.click("Toss")
  wait(200ms)
  tab.click("Log")
  for (width, height) in [(320, 480), (390, 660), (568, 280), (844, 340), (1280, 800)] {
    tab.resize(width, height)
    expect not tab.overflows_horizontally(css(".log, .entries li"))
    tab.click("The land as age 1 ended")
    expect tab.bounding_box(css(".large-picture img")).width >= 0.75 * F64(min(width, height))
    expect tab.bounding_boxes(css(".large-picture img, .large-picture > .row button"))
      .all(box => is_in_window(box, width, height))
    tab.click("Back to the log")
  }
}

// Whether the picture, its words and its three buttons are all in the window and in their frame,
// with none on top of another.
fn is_whole(tab: BrowserTab, width: Int, height: Int) -> Bool {
  tab.resize(width, height)
  frame = tab.bounding_box(css(".large-picture"))
  parts = tab.bounding_boxes(css(".large-picture :is(img, h2, p), .large-picture > .row button"))
  is_in_frame = parts.all(
    part => frame.x <= part.x <= frame.x + frame.width - part.width
      and frame.y <= part.y <= frame.y + frame.height - part.height
  )

  parts.size == 6
    and is_in_window(frame, width, height)
    and is_in_frame
    and parts.all(part => parts.count(other => other.overlaps(part)) == 1)
    and not tab.overflows_horizontally(
      css(".large-picture, .large-picture > header *, .large-picture > .row button")
    )
}

test "a large picture's name and buttons are whole in a low window that's nearly square" {
  set_time_limit(20m)
  tab = sail_tiny_voyage()
  tab.click("Toss")
  wait(200ms)
  tab.click("Log")
  tab.click("The land as age 1 ended")
  expect [
    (600, 550), (683, 550), (640, 520), (568, 480), (480, 400), (320, 320), (640, 561), (568, 320),
    (390, 844),
  ].filter(((width, height)) => not is_whole(tab, width, height)) == []
}

// These make the tightest windows of each layout.
const sides = [320, 384, 401, 482, 560, 672]

test "with the longest name and caption, all of it is whole in any window of 320 by 320 or more" {
  set_time_limit(30m)
  (has_touch, is_warning) = each((false, false), (true, false), (true, true))
  tab = resume(long_voyage(829, 100), has_touch: has_touch)
  tab.click("Toss")
  wait(200ms)
  if is_warning {
    tab.set_storage_full(true)
    wait(6s)
  }

  tab.resize(320, 568)
  tab.click("Log")
  expect not tab.overflows_horizontally(css(".log, .entries li, figcaption"))
  tab.click("The land as age 100 ended")

  var spoiled = List<(Int, Int)>()
  for width in sides {
    for height in sides {
      is_good = is_whole(tab, width, height)
        and if is_warning {
          warning = tab.bounding_box(css(".keeping-warning"))
          not tab.bounding_box(css(".large-picture")).overlaps(warning)
        } else {
          tab.bounding_box(css(".large-picture img")).width >= F64(min(width, height)) / 3.0
        }

      if not is_good { spoiled.push((width, height)) }
    }
  }

  expect spoiled == []
}
