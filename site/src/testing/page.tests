// Ways to open the page, to work it and to read it, which the page's tests share.
import test_tabs { BoundingBox, BrowserTab, css, open_blank_tab, wait }
import ../ages { pictured }
import ../record { voyage_in }
import ../seal { sealed }
import ../world { KeptWorld, World, tiny_world }
import ./worlds { record_for }

pub const window_width = 640
pub const window_height = 400

// Drawing is slow without a real GPU, so it's off until a test asks for it. A touch screen has
// larger buttons.
pub fn open_page(address: Str, has_touch: Bool = false) -> BrowserTab {
  tab = open_blank_tab()
  tab.add_gpu()
  if has_touch { tab.add_touch_screen() }
  tab.resize(window_width, window_height)
  tab.set_frame_rate(10)
  tab.set_gpu_drawing(false)
  tab.visit(address)
  tab
}

// Storage can only be filled while the page is open, and this address sails nothing.
pub fn with_kept(worlds: [World], has_touch: Bool = false) -> BrowserTab {
  tab = open_page("/nowhere", has_touch: has_touch)
  for world in worlds {
    tab.store_file("voyage/{world.ship.seed}", record_for(world))
  }

  tab
}

// Keeps a world, with a stand-in for each picture in its log, and sails it for 0.3 seconds.
pub fn resume(world: World, has_touch: Bool = false) -> BrowserTab {
  tab = with_kept([world], has_touch: has_touch)
  for age in pictured(world.ages) {
    tab.store_file("picture/{world.ship.seed}/{age}", sealed("a picture"))
  }

  tab.visit("/?seed={world.ship.seed}")
  wait(300ms)
  tab
}

// The software GPU takes most of a minute over a second of a real pan, so most of the page's tests
// sail voyage 7 in a pan of one cell. Real ones are sailed on the CPU.
pub fn sail_tiny_voyage() -> BrowserTab { resume(tiny_world()) }

// Presses one of the buttons of the question about eating.
pub fn answer(tab: BrowserTab, button: Str) {
  tab.click(css("dialog.confirm button", text: button))
  wait(300ms)
}

pub fn file_of(tab: BrowserTab, key: Str) -> List<u8> {
  (tab.stored_file(key) else panic("nothing is stored as {key}")).body
}

pub fn kept_world(tab: BrowserTab, seed: u32) -> KeptWorld {
  (voyage_in(file_of(tab, "voyage/{seed}"), seed) else panic("voyage {seed} can't be read")).1
}

// The world as it is now, which hiding the tab has it keep at once.
pub fn present_world(tab: BrowserTab, seed: u32) -> KeptWorld {
  tab.hide()
  wait(100ms)
  tab.show()
  kept_world(tab, seed)
}

pub fn kept_seconds(tab: BrowserTab, seed: u32) -> F64 { kept_world(tab, seed).ship.seconds() }

pub fn is_in_age(tab: BrowserTab, number: Int) -> Bool {
  tab.texts(css(".eyebrow")) == ["Pancake Tides · Age {number}"]
}

pub fn toasts_of(tab: BrowserTab) -> List<Text> {
  tab.texts(css(".toast")).map(text => text.replace("×", "").trim())
}

pub fn is_warning(tab: BrowserTab) -> Bool { tab.count(css(".keeping-warning")) > 0 }

// The ages that the open log shows pictures of, from the newest.
pub fn ages_shown(tab: BrowserTab) -> List<Int> {
  List
    .filled_by(20, k => 20 - k)
    .filter(age => tab.count(css("img[alt='The land as age {age} ended']")) == 1)
}

pub fn is_in_window(box: BoundingBox, width: Int, height: Int) -> Bool {
  0.0 <= box.x <= F64(width) - box.width and 0.0 <= box.y <= F64(height) - box.height
}
