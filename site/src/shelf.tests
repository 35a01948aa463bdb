import test_tabs { BoundingBox, BrowserTab, css, in_row, wait }
import ./testing/page {
  answer, file_of, is_in_age, is_in_window, kept_seconds, kept_world, open_page, sail_tiny_voyage,
  toasts_of, with_kept,
}
import ./testing/worlds { record_for, tap_every }
import ./world { tiny_world }

with test_tabs

fn shelved(tab: BrowserTab) -> List<Text> {
  if tab.count(css(".shelf")) == 0 { tab.click("Log") }
  tab.texts(css(".shelf strong"))
}

fn choose(tab: BrowserTab, seed: u32) {
  tab.click(css(".shelf a", showing: "Voyage {seed}"))
  wait(300ms)
}

test "a new voyage takes the next free number, and Back returns to the moment that I left" {
  set_time_limit(20m)
  tab = with_kept([tiny_world(), tiny_world(seed: 8)])
  tab.visit("/?seed=8")
  wait(1s)
  tab.visit("/?seed=7")
  wait(3s)
  tab.click("Log")
  tab.click("Sail a new voyage")
  wait(200ms)
  expect tab.address() == "/?seed=9" and shelved(tab) == ["Voyage 9", "Voyage 7", "Voyage 8"]
  left = kept_world(tab, 7)
  expect 2.7 <= left.ship.seconds() <= 3.0

  tab.back()
  wait(100ms)
  expect tab.address() == "/?seed=7" and kept_world(tab, 7) == left
  wait(300ms)
  expect toasts_of(tab).last() == "Voyage 7, resumed in minute 1"
  expect shelved(tab) == ["Voyage 7", "Voyage 9", "Voyage 8"]
}

test "the shelf shows each voyage's age, minute and picture, and choosing one resumes it" {
  set_time_limit(20m)
  var older = tiny_world(seed: 8)
  tap_every(edit older, 7, 130 * 60)
  tab = with_kept([tiny_world(), older])
  tab.visit("/?seed=7")
  wait(300ms)
  tab.click("Toss")
  wait(2s)
  tab.click("Log")
  expect tab.texts(css(".shelf a > span:not(.plate)")) == ["Age 2, minute 1", "Age 19, minute 3"]
  expect tab.texts(css(".shelf em"))[1] == older.ages[18].name
  expect tab.count(css(".shelf li:first-child img")) == 1 and tab.count(css(".shelf img")) == 1

  choose(tab, 8)
  expect tab.address() == "/?seed=8" and is_in_age(tab, 19)
  expect shelved(tab) == ["Voyage 8", "Voyage 7"]
  expect tab.count(css(".shelf li:last-child img")) == 1 and tab.count(css(".shelf img")) == 1

  // Choosing the present voyage only closes the log.
  choose(tab, 8)
  expect tab.count(css(".shelf")) == 0 and is_in_age(tab, 19)
}

test "Hurry stays on for a voyage that's chosen on the shelf, and a reload turns it off" {
  set_time_limit(20m)
  tab = with_kept([tiny_world(), tiny_world(seed: 8)])
  tab.visit("/?seed=7")
  wait(300ms)
  tab.click("Hurry")
  tab.click("Log")
  choose(tab, 8)
  expect tab.address() == "/?seed=8" and tab.attribute("Hurry", "aria-pressed") == "true"
  tab.reload()
  wait(300ms)
  expect tab.attribute("Hurry", "aria-pressed") == "false"
}

test "Escape or Enter closes the question, and leaves the log open and the voyage kept" {
  set_time_limit(20m)
  tab = open_shelf(2, 640)
  for key in ["escape", "enter"] {
    tab.click(in_row("Voyage 8", "Eat it"))
    wait(1s)
    expect tab.is_visible("Eat voyage 8?")
    tab.press(key)
    wait(300ms)
    expect not tab.is_visible("Eat voyage 8?") and tab.is_visible("The log of voyage 7")
    expect shelved(tab) == ["Voyage 7", "Voyage 8"] and tab.stored_file("voyage/8") is not none
  }
}

test "a voyage is only eaten if I agree, and then begins afresh with the same weather" {
  set_time_limit(20m)
  tab = with_kept([tiny_world(), tiny_world(seed: 8)])
  tab.visit("/?seed=8")
  wait(300ms)
  weather = tab.texts(css(".conditions"))
  tab.click("Toss")
  wait(6s)
  tab.visit("/?seed=7")
  wait(300ms)
  tab.click("Log")
  tab.click(in_row("Voyage 8", "Eat it"))
  answer(tab, "Keep it")
  expect shelved(tab) == ["Voyage 7", "Voyage 8"] and tab.stored_file("picture/8/1") is not none

  tab.click(in_row("Voyage 8", "Eat it"))
  answer(tab, "Eat it")
  expect shelved(tab) == ["Voyage 7"] and tab.stored_file("picture/8/1") is none
  tab.reload()
  wait(300ms)
  expect shelved(tab) == ["Voyage 7"]

  tab.visit("/?seed=8")
  wait(200ms)
  expect tab.texts(css("h1")) == ["The Pancambrian"] and toasts_of(tab) == []
  expect tab.texts(css(".conditions")) == weather
}

test "eating the voyage that I'm sailing begins that number afresh, even if storage is full" {
  set_time_limit(20m)
  tab = sail_tiny_voyage()
  tab.click("Toss")
  wait(6s)
  is_full = each(false, true)
  tab.set_storage_full(is_full)
  tab.click("Log")
  tab.click("Eat it")
  answer(tab, "Eat it")
  expect tab.address() == "/?seed=7" and is_in_age(tab, 1) and toasts_of(tab) == []
  expect tab.stored_file("picture/7/1") is none
  if is_full {
    expect tab.stored_file("voyage/7") is none
  } else {
    expect kept_seconds(tab, 7) == 0.0
  }
}

test "a voyage that's eaten in one tab stops in another, which can only begin it afresh" {
  set_time_limit(20m)
  first = with_kept([tiny_world(), tiny_world(seed: 8)])
  first.visit("/?seed=8")
  wait(300ms)
  first.click("Toss")
  wait(2s)
  expect is_in_age(first, 2) and first.stored_file("picture/8/1") is not none

  second = open_page("/?seed=7")
  wait(300ms)
  second.click("Log")
  second.click(in_row("Voyage 8", "Eat it"))
  answer(second, "Eat it")
  wait(10s)
  expect first.is_visible("Voyage 8 has stopped here") and first.stored_file("voyage/8") is none

  first.click("Sail it here")
  wait(300ms)
  expect is_in_age(first, 1)
  first.click("Log")
  expect first.count(css(".entries li")) == 1 and first.count(css(".log img")) == 0
  expect first.stored_file("picture/8/1") is none
}

test "a voyage that can't be read can be eaten, or left on the shelf for a new one" {
  set_time_limit(20m)
  tab = with_kept([])
  damaged = record_for(tiny_world())[..100]
  tab.store_file("voyage/7", damaged)
  tab.visit("/")
  expect tab.address() == "/?seed=7" and tab.is_visible("Voyage 7 can't be read")

  tab.click("Sail a new voyage")
  wait(200ms)
  expect shelved(tab) == ["Voyage 8", "Voyage 7"] and tab.is_visible("It can't be read.")
  choose(tab, 7)
  tab.click("Eat it")
  answer(tab, "Keep it")
  expect file_of(tab, "voyage/7") == damaged

  tab.click("Eat it")
  answer(tab, "Eat it")
  expect is_in_age(tab, 1) and kept_seconds(tab, 7) == 0.0
}

fn open_shelf(voyages: Int, width: Int) -> BrowserTab {
  tab = with_kept(List.filled_by(voyages, k => tiny_world(seed: u32(7 + k))))
  tab.set_reduced_motion(true)
  tab.resize(width, 660)
  tab.visit("/?seed=7")
  wait(300ms)
  tab.click("Log")
  wait(300ms)
  tab
}

fn signs(tab: BrowserTab) -> List<Text> { tab.texts(css(".more button")) }

// The places on the shelf of the voyages that are wholly in sight.
fn in_sight(tab: BrowserTab) -> List<Int> {
  (shelf, plates) = (tab.bounding_box(css(".shelf")), tab.bounding_boxes(css(".shelf li")))
  List
    .filled_by(plates.size, k => k)
    .filter(k => shelf.x <= plates[k].x <= shelf.x + shelf.width - plates[k].width)
}

test "a shelf of fourteen says how many are out of sight, and slides past each of them and back" {
  set_time_limit(20m)
  (width, at_once) = each((320, 2), (390, 3), (1280, 3))
  tab = open_shelf(14, width)
  expect signs(tab) == ["{14 - at_once} more"] and in_sight(tab).size == at_once

  var seen = Set.of(in_sight(tab))
  for _ in 0..(14 - at_once).ceil_div(at_once) {
    tab.click("{13 - (in_sight(tab).last() else panic("some are in sight"))} more to the right")
    wait(200ms)
    for place in in_sight(tab) { seen.add(place) }
  }

  expect seen.size == 14 and in_sight(tab).last() == 13 and signs(tab) == ["{14 - at_once} more"]
  tab.click("{14 - at_once} more to the left")
  wait(200ms)
  expect in_sight(tab).last() == 13 - at_once
  expect signs(tab) == ["{14 - 2 * at_once} more", "{at_once} more"]
}

test "a shelf that's all in sight shows no sign of more, as the window and the shelf change" {
  set_time_limit(20m)
  tab = open_shelf(3, 390)
  expect signs(tab) == []
  tab.resize(320, 568)
  wait(200ms)
  expect signs(tab) == ["1 more"]
  tab.scroll_by(css(".shelf"), 500.0, 0.0)
  wait(200ms)
  expect tab.is_visible("1 more to the left") and signs(tab).size == 1

  tab.click(in_row("Voyage 8", "Eat it"))
  answer(tab, "Eat it")
  for width in [320, 390, 1280] {
    tab.resize(width, 660)
    wait(200ms)
    expect in_sight(tab) == [0, 1] and signs(tab) == []
  }
}

test "two taps on one spot eat nothing, however far apart, and the question's own button does" {
  set_time_limit(20m)
  tab = open_shelf(3, 375)
  tab.resize(375, 667)
  third = css(".shelf li:nth-child(3) > button")
  (name, button) = (shelved(tab)[2], tab.bounding_box(third))
  for pause in [200ms, 1s, 5s] {
    tab.point_at(third, 320.0 - button.x, 394.0 - button.y)
    for _ in 0..2 {
      tab.pointer_down()
      tab.pointer_up()
      wait(pause)
    }

    expect [7, 8, 9].all(seed => tab.stored_file("voyage/{seed}") is not none)
    answer(tab, "Keep it")
  }

  tab.click(third)
  answer(tab, "Eat it")
  expect shelved(tab).size == 2 and not shelved(tab).has(name)
}

// A phone gives a tap to a button that's within 16 pixels of it, so one spot can reach two buttons
// that are 32 apart.
fn within_one_tap(box: BoundingBox) -> BoundingBox {
  BoundingBox {
    x: box.x - 32.0,
    y: box.y - 32.0,
    width: box.width + 64.0,
    height: box.height + 64.0,
  }
}

const yes = "dialog.confirm button.danger"

// Whether the question's yes is wholly in the window, and out of reach of any tap on the button.
fn is_safely_asked(tab: BrowserTab, button: BoundingBox, width: Int, height: Int) -> Bool {
  box = tab.bounding_box(css(yes))
  not box.overlaps(within_one_tap(button)) and is_in_window(box, width, height)
}

fn asks_safely(tab: BrowserTab, button: Str, width: Int, height: Int) -> Bool {
  tab.click(css(button))
  is_safe = is_safely_asked(tab, tab.bounding_box(css(button)), width, height)
  tab.click("Keep it")
  is_safe
}

const windows = [
  (320, 320), (320, 568), (375, 667), (390, 664), (393, 727), (480, 400), (540, 240), (568, 320),
  (600, 550), (844, 390), (1280, 800),
]

// Three voyages, of which 9 can't be read.
fn with_three_kept(has_touch: Bool) -> BrowserTab {
  tab = with_kept([tiny_world(), tiny_world(seed: 8)], has_touch: has_touch)
  tab.set_reduced_motion(true)
  tab.store_file("voyage/9", "damaged")
  tab
}

test "no spot on any plate's button is near the question's yes, in any window, scrolled or not" {
  set_time_limit(20m)
  tab = with_three_kept(each(false, true))
  tab.visit("/?seed=7")
  wait(300ms)
  tab.click("Log")
  var unsafe = List<(Int, Int, Int)>()
  for (width, height) in windows {
    tab.resize(width, height)
    for (plate, scroll) in [(1, -999.0), (2, 0.0), (3, 0.0), (3, 60.0), (2, 60.0)] {
      tab.scroll_by(css(".log > .row"), 0.0, scroll)
      button = ".shelf li:nth-child({plate}) > button"
      if not asks_safely(tab, button, width, height) { unsafe.push((width, height, plate)) }
    }
  }

  expect unsafe == []
}

test "no spot on an unreadable voyage's button is near the question's yes, even after a resize" {
  set_time_limit(20m)
  tab = with_three_kept(each(false, true))
  tab.visit("/?seed=9")
  button = ".stopped button:not(.primary)"
  expect windows.filter(((width, height)) => {
    tab.resize(width, height)
    not asks_safely(tab, button, width, height)
  }) == []

  tab.resize(375, 667)
  tapped = tab.bounding_box(css(button))
  tab.click(css(button))
  expect windows.filter(((width, height)) => {
    tab.resize(width, height)
    not is_safely_asked(tab, tapped, width, height)
  }) == []
}
