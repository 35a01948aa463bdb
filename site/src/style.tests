// How style.css fits the heading and the buttons into a window.
import test_tabs { BrowserTab, css, wait }
import ./testing/page { is_in_window, open_page, sail_tiny_voyage }

with test_tabs

test "the hint isn't printed over the heading on a phone that's held sideways" {
  set_time_limit(60m)
  tab = open_page("/?seed=1")
  tab.resize(568, 280)
  wait(200ms)
  expect not tab.bounding_box(css(".age")).overlaps(tab.bounding_box(css(".controls")))
}

// Phones both ways up, with their browsers' bars showing, then larger windows, and phones with no
// bars.
const window_sizes = [
  (320, 480), (360, 560), (390, 660), (540, 240), (568, 280), (640, 280), (667, 330), (740, 290),
  (844, 340), (932, 380), (640, 400), (540, 420), (901, 481), (600, 600), (620, 600), (768, 950),
  (1024, 700), (1280, 500), (1920, 950), (320, 568), (568, 320), (667, 375), (540, 401),
]

test "a long name of an age and the controls all fit in any window, clear of each other" {
  set_time_limit(60m)
  tab = open_page("/?seed=64")
  wait(200ms)
  tab.click("Toss")
  wait(2s)
  expect tab.texts(css("h1"))[0].ends_with("Carbohydriferous")

  expect window_sizes.filter(((width, height)) => not has_room(tab, width, height)) == []
}

fn has_room(tab: BrowserTab, width: Int, height: Int) -> Bool {
  tab.resize(width, height)
  (heading, controls) = (tab.bounding_box(css(".age")), tab.bounding_box(css(".controls")))

  // A later pan's name can take another line.
  spare_line = 14.0
  heading.y + heading.height + spare_line <= controls.y
    and not tab.overflows_horizontally(css(".age, .controls"))
    and tab.bounding_boxes(css(".age > *, .controls button"))
      .all(box => is_in_window(box, width, height))
}

test "on a phone that's 320 pixels wide, held either way, the five buttons are whole in one row" {
  set_time_limit(20m)
  tab = sail_tiny_voyage()
  for (width, height) in [(320, 568), (568, 320)] {
    expect has_room(tab, width, height) and not tab.overflows_horizontally(css(".controls button"))
    expect tab.texts(css(".controls button")) == ["Toss", "Butter", "Sugar", "Hurry", "Log"]
    boxes = tab.bounding_boxes(css(".controls button"))
    expect boxes.all(box => box.y == boxes[0].y and min(box.width, box.height) >= 24.0)
    for k in 1..5 { expect not boxes[k].overlaps(boxes[k - 1]) }
  }
}
