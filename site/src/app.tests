import shading { Vec2, direction, vec2 }
import test_tabs { BrowserTab, TestColor, css, open_tab, wait }
import ./cook { Cook }
import ./draw/layout { Layout }
import ./draw/porthole { glass_radius }
import ./draw/pose { Pose }
import ./draw/sieve { Sieve }
import ./pan { Pan }
import ./ship { Ship }
import ./sugar { Sugar }
import ./testing/cells { land_of_height }
import ./testing/page {
  is_in_window, kept_world, open_page, resume, sail_tiny_voyage, window_height, window_width,
}
import ./testing/worlds { sail_to }
import ./world { World, tiny_world }

with test_tabs

const window_size = vec2(window_width, window_height)

// Waits, and draws only the last frames.
fn watch(tab: BrowserTab, time: Duration) {
  tab.set_gpu_drawing(false)
  wait(time - 200ms)
  tab.set_gpu_drawing(true)
  wait(200ms)
}

const window_layout = Layout(window_size.x / window_size.y)

// `at` is measured from the middle of the pan, in units of its radius.
fn color_at(tab: BrowserTab, at: Vec2) -> TestColor {
  pixel = (at - window_layout.camera.top_left) / window_layout.camera.size * window_size
  tab.color_at(css("canvas"), pixel.x, pixel.y)
}

// The page's world, worked out again so that a test knows where to look.
fn world_after(steps: Int) -> World {
  var twin = World(1)
  for _ in 0..steps { twin.step(Vec2.zero()) }
  twin
}

fn is_iron(color: TestColor) -> Bool { color.b <= color.r and 20 < color.r < 100 }
fn is_batter(color: TestColor) -> Bool { color.r > 230 and color.g > 210 and 160 < color.b < 220 }

fn is_butter(color: TestColor) -> Bool { color.r > 240 and color.g > 210 and color.b < 150 }

fn is_glacier(color: TestColor) -> Bool { color.g > 200 and color.g - color.b > 75 }
fn is_syrup(color: TestColor) -> Bool { color.r > 120 and color.g < 120 and color.b < 60 }

fn is_crust(color: TestColor) -> Bool {
  color.r > 120 and color.r > color.g > color.b and color.r - color.b > 90
}

test "the first screen shows an island in a sea of batter, on the iron" {
  set_time_limit(60m)
  tab = open_page("/?seed=1")
  watch(tab, 300ms)
  expect is_crust(color_at(tab, vec2(0, 0)))
  expect is_batter(color_at(tab, vec2(-0.75, 0)))
  expect is_iron(color_at(tab, vec2(0.9, 0)))
  expect is_batter(color_at(tab, window_layout.bowl() - vec2(0.17, 0)))
  expect is_butter(color_at(tab, window_layout.butter_dish()))

  mitt = color_at(tab, vec2(1.3, 1.1))
  expect mitt.r > 180 and mitt.r > mitt.g + 40
  berry = color_at(tab, window_layout.berry_dish() + world_after(6).berries[0].at)
  expect berry.r < 120 and berry.b > berry.r + 10
}

// `at` is measured from the middle of the glass, in units of its radius.
fn color_outside(tab: BrowserTab, at: Vec2) -> TestColor {
  color_at(tab, window_layout.porthole + at * window_layout.porthole_radius * glass_radius)
}

fn is_sea_outside(tab: BrowserTab, at: Vec2) -> Bool {
  color = color_outside(tab, at)

  // The top of the sky is blue too, but brighter.
  color.r < 130 and color.r + 30 < color.b < 200
}

test "the batter runs to the side where the sea stands higher in the porthole" {
  set_time_limit(60m)
  tab = open_page("/?seed=1")
  watch(tab, 3500ms)
  expect is_sea_outside(tab, vec2(0.8, -0.2)) and not is_sea_outside(tab, vec2(-0.8, -0.2))
  expect is_batter(color_at(tab, vec2(0.9, 0))) and is_iron(color_at(tab, vec2(-0.85, 0)))
}

test "the batter runs to the bow when the horizon rises, and to the stern when it sinks" {
  set_time_limit(60m)
  (key, is_bow_down) = each(("up", true), ("down", false))
  tab = open_page("/?seed=1")
  tab.key_down(key)
  watch(tab, 2500ms)

  downhill = vec2(0, if is_bow_down { -0.9 } else { 0.9 })
  expect is_batter(color_at(tab, downhill)) and is_iron(color_at(tab, -downhill))
  expect is_sea_outside(tab, vec2(0, -0.2)) == is_bow_down
  expect is_sea_outside(tab, vec2(0, 0.2)) == is_bow_down
}

test "the porthole shows the weather of the voyage in the address" {
  set_time_limit(60m)
  (seed, weather, is_fair) = each((6, "Fresh breeze", true), (10, "Heavy swell", false))
  tab = open_page("/?seed={seed}")
  watch(tab, 300ms)
  expect tab.texts(css(".conditions"))[0].starts_with(weather)

  // Only fair weather has any clear blue sky.
  sky = [-0.4, 0.0, 0.4].map(x => color_outside(tab, vec2(F32(x), -0.65)))
  expect sky.any(color => color.b > color.r + 100) == is_fair
}

test "a tap tosses the pancake into a new age, which the log records and the ladle waters" {
  set_time_limit(60m)
  tab = open_page("/?seed=1")
  watch(tab, 300ms)
  expect tab.texts(css(".age p, h1")) == [
    "Pancake Tides · Age 1",
    "The Pancambrian",
    "Heavy swell. Frying in the skillet, 28 cm across.",
  ]
  expect not is_crust(color_at(tab, vec2(0.68, 0.05)))

  // It looks larger in the air.
  tab.click(css("canvas"))
  watch(tab, 400ms)
  expect is_crust(color_at(tab, vec2(0.68, 0.05)))

  watch(tab, 2400ms)
  expect tab.texts(css(".eyebrow, h1")) == ["Pancake Tides · Age 2", "The Heaving Maplestocene"]
  expect is_batter(color_at(tab, vec2(-0.53, -0.7)))

  // The pancake has twisted, but the sea is still on the downhill side.
  expect is_batter(color_at(tab, vec2(0.9, 0))) and is_iron(color_at(tab, vec2(-0.9, 0.1)))

  // The back of the ladle shows its steel as it tips.
  ladle = color_at(tab, vec2(-0.265, -0.865))
  expect ladle.r > 100 and (ladle.b - ladle.r).abs() < 25

  tab.set_gpu_drawing(false)
  tab.click("Log")
  expect tab.texts(css("dialog h2, dialog small")) == [
    "The log of voyage 1",
    "Tossed by you, in minute 1. Heavy swell.",
    "The first ladleful, in minute 1. Heavy swell.",
  ]

  tab.click("Sail a new voyage")
  wait(300ms)
  expect tab.address() == "/?seed=2" and tab.texts(css("h1")) == ["The Pancambrian"]
  tab.click("Log")
  expect tab.is_visible("The log of voyage 2")
}

test "a drag or an arrow key leans the ship against the swell, and tosses nothing" {
  set_time_limit(60m)
  tab = open_page("/?seed=1")
  if each(true, false) {
    tab.point_at(css("canvas"), 500.0, 200.0)
    tab.pointer_down()
    tab.point_at(css("canvas"), 300.0, 200.0)
  } else {
    tab.point_at(css("canvas"), 300.0, 200.0)
    tab.pointer_down()
    tab.point_at(css("canvas"), 500.0, 200.0)
    tab.pointer_up()
    tab.key_down("left")
  }

  watch(tab, 2500ms)
  expect is_sea_outside(tab, vec2(-0.8, -0.05)) and not is_sea_outside(tab, vec2(0.8, -0.05))
  expect is_batter(color_at(tab, vec2(-0.9, 0))) and is_iron(color_at(tab, vec2(0.85, 0)))
  expect tab.is_visible("The Pancambrian")
}

test "a second finger on the glass doesn't turn a drag round" {
  set_time_limit(60m)
  tab = open_page("/?seed=1")
  tab.finger_down(css("canvas"), 500.0, 200.0)
  tab.finger_move(css("canvas"), 380.0, 200.0)
  tab.finger_down(css("canvas"), 220.0, 200.0, finger: 2)
  tab.finger_move(css("canvas"), 370.0, 200.0)

  watch(tab, 1s)
  expect is_sea_outside(tab, vec2(-0.8, -0.05)) and not is_sea_outside(tab, vec2(0.8, -0.05))
}

test "a bubble leaves a lake, and a pat of butter leaves a glacier on a toasted mountain" {
  set_time_limit(60m)
  twin = world_after(1)
  bubble = twin.bubble else panic("a voyage begins with a bubble")
  (pat, summit) = (twin.pats[0].spot, twin.pan.ranges[0].summit)
  tab = open_page("/?seed=1")
  watch(tab, 800ms)
  expect is_butter(color_at(tab, pat))
  expect color_at(tab, summit + vec2(0.02, 0.03)).g < color_at(tab, vec2(-0.1, 0.3)).g - 40

  // The blister casts a shadow.
  beside_bubble = bubble.spot + vec2(0.65, 0.75) * bubble.radius
  flat = color_at(tab, beside_bubble)
  watch(tab, 3s)
  expect color_at(tab, beside_bubble).g < flat.g - 20
  expect not is_syrup(color_at(tab, bubble.spot))

  // Hurrying makes ten seconds of this.
  tab.click("Hurry")
  around_pat = List.filled_by(12, k => pat + direction(F32(k) * 0.5236) * 0.075)
  expect not around_pat.any(at => is_glacier(color_at(tab, at)))
  watch(tab, 2500ms)
  expect is_syrup(color_at(tab, bubble.spot))
  expect around_pat.any(at => is_glacier(color_at(tab, at)))
}

// Follows the page's pancake through its tosses, without working out its tides.
data Follower { ship: Ship, pan: Pan, cook: Cook = Cook() }

fn Follower.watch_until(edit self, tab: BrowserTab, steps: Int) {
  watch(tab, 1s * (steps - @ship.steps) / 60)
  while @ship.steps < steps {
    @ship.step(Vec2.zero())
    _ = @cook.step(edit @pan, @ship)
  }
}

fn Follower.toss(edit self, tab: BrowserTab) {
  tab.click("Toss")
  @cook.ask_for_toss(:viewer)
}

// The color of the pancake at a place that's measured from its heart, as it first lay.
fn Follower.color_of(self, tab: BrowserTab, place: Vec2) -> TestColor {
  (pose, part) = (Pose(@pan, @cook), place * vec2(1, @pan.side))
  offsets = List.filled_by(200 * 200, k => vec2(F32(k % 200), F32(k / 200)) / 100 - 1)
  offset = offsets.min_by(at => (pose.part_at(at) - part).length()) else panic("there are offsets")
  color_at(tab, pose.center + offset)
}

test "a lake turns out of sight halfway through a toss, and comes back halfway through the next" {
  set_time_limit(60m)
  lake = (world_after(1).bubble else panic("a voyage begins with a bubble")).spot
  var follower = Follower { ship: Ship(1), pan: Pan(1) }
  tab = open_page("/?seed=1")
  follower.watch_until(tab, 246)
  for is_lake_up in [true, false] {
    start = copy follower.ship.steps
    follower.toss(tab)
    for (steps, has_turned) in [(18, false), (84, true), (120, true)] {
      follower.watch_until(tab, start + steps)
      expect is_crust(follower.color_of(tab, lake))
      expect is_syrup(follower.color_of(tab, lake)) == (is_lake_up != has_turned)
    }
  }
}

test "a tap while the ladle is out tosses again, and the ladle is pouring just after the catch" {
  set_time_limit(60m)
  var follower = Follower { ship: Ship(1), pan: Pan(1) }
  tab = open_page("/?seed=1")
  for step in [18, 180] {
    follower.watch_until(tab, step)
    follower.toss(tab)
  }

  follower.watch_until(tab, 288)
  expect tab.is_visible("Pancake Tides · Age 3") and follower.cook.since_catch < 10
  splash = follower.cook.pan_shift + follower.cook.ladle.target()
  steel = color_at(tab, splash + vec2(0.32, -0.21))
  expect steel.r > 100 and (steel.b - steel.r).abs() < 25
  expect is_batter(color_at(tab, splash + vec2(-0.06, 0.04)))

  tab.set_gpu_drawing(false)
  tab.click("Log")
  expect tab.texts(css("dialog small")).count(entry => entry.starts_with("Tossed by you")) == 2
}

test "the buttons drop butter and toss the pancake" {
  set_time_limit(60m)
  range = world_after(0).pan.ranges[1]
  ridge =
    List.filled_by(9, k => range.summit + range.along * (range.half_length * (F32(k) / 8 - 0.5)))
  tab = open_page("/?seed=1")
  watch(tab, 300ms)
  expect not ridge.any(at => is_butter(color_at(tab, at)))

  tab.click("Butter")
  watch(tab, 700ms)
  expect ridge.any(at => is_butter(color_at(tab, at)))

  tab.click("Toss")
  watch(tab, 2s)
  expect tab.is_visible("Pancake Tides · Age 2")
}

fn is_snow(color: TestColor) -> Bool { color.r >= color.g >= color.b > 225 }

// Voyage 7 at this time, in a pan of one cell. That's 30 mm high, and is drawn as a wide plateau.
fn open_plateau(seconds: F64) -> BrowserTab {
  var world = tiny_world()
  sail_to(edit world, seconds - 0.3)
  var kept = world.kept()
  kept.pan.cells.words = List.filled_by(4, place => land_of_height(30_000).word(place))
  resume(kept.resumed() else panic("a plateau is a cell"))
}

// How many of nine places on the plateau are white.
fn white_places(tab: BrowserTab) -> Int {
  List
    .filled_by(9, k => vec2(F32(k % 3 - 2), F32(k / 3 - 1)) * 0.05)
    .count(at => is_snow(color_at(tab, at)))
}

test "Sugar whitens high land, which is brown again 40 seconds on, or ten when it's hurried" {
  set_time_limit(60m)
  pace = each(1, 4)
  tab = open_plateau(39.8)
  watch(tab, 200ms)
  expect white_places(tab) == 0
  if pace == 4 { tab.click("Hurry") }
  tab.click("Sugar")

  // This second press comes while the sieve is out.
  wait(1200ms / pace)
  tab.click("Sugar")
  for (time, white) in [(4s, 9), (24800ms, 9), (10s, 0)] {
    watch(tab, time / pace)
    expect white_places(tab) == white
  }

  expect is_crust(color_at(tab, vec2(0, 0)))
}

test "a press after the sieve has left brings fresh snow, which a reload keeps" {
  set_time_limit(60m)
  tab = open_plateau(40.0)
  tab.click("Sugar")
  wait(5s)
  tab.click("Sugar")
  watch(tab, 200ms)
  expect white_places(tab) == 9

  tab.set_gpu_drawing(false)
  wait(20s)
  tab.reload()
  watch(tab, 1s)
  expect white_places(tab) == 9
}

test "the cook's toss shakes whole snow off in a puff, and a press in the air brings no more" {
  set_time_limit(60m)
  tab = open_plateau(20.0)
  tab.click("Sugar")
  watch(tab, 13900ms)
  over_wall = List.filled_by(9, k => vec2(-1.45, F32(k) * 0.05))
  expect white_places(tab) == 9 and not over_wall.any(at => is_snow(color_at(tab, at)))
  watch(tab, 500ms)
  expect over_wall.any(at => is_snow(color_at(tab, at)))

  tab.set_gpu_drawing(false)
  wait(600ms)
  tab.click("Sugar")
  watch(tab, 600ms)
  expect is_crust(color_at(tab, vec2(0, 0))) and white_places(tab) == 0
  tab.set_gpu_drawing(false)
  wait(1s)
  tab.hide()
  wait(100ms)
  expect kept_world(tab, 7).ages.size == 2 and kept_world(tab, 7).sugar == Sugar()
}

fn is_enamel(color: TestColor) -> Bool { color.r > 160 and color.g < 110 and 30 < color.b < 100 }

test "a second after a press the sieve is over the pancake, and a tap sends it away" {
  set_time_limit(60m)
  var twin = tiny_world()
  sail_to(edit twin, 40.0)
  twin.add_sugar()
  sail_to(edit twin, 41.0)
  sieve = Sieve.in_galley(window_layout, twin) else panic("the sieve is out")
  (grip, below) = (sieve.center + vec2(0.96, 0.28) * 0.5, sieve.center + vec2(-0.1, 0.2))

  // This pan is bare, so all that's bright in it is the sieve and its sugar.
  var world = tiny_world()
  sail_to(edit world, 39.7)
  tab = resume(world)
  tab.click("Sugar")
  watch(tab, 1s)
  expect is_enamel(color_at(tab, grip)) and color_at(tab, sieve.center).b > 190
  around = List.filled_by(30, k => below + direction(F32(k)) * (F32(k) * 0.003))
  expect around.count(at => color_at(tab, at).r > 200) >= 3

  tab.click(css("canvas"))
  watch(tab, 400ms)
  expect not is_enamel(color_at(tab, grip)) and is_iron(color_at(tab, sieve.center))
}

test "a voyage with no seed stops when the GPU is taken away, and resumes when it's back" {
  set_time_limit(60m)
  tab = open_page("/")
  watch(tab, 300ms)
  expect tab.is_visible("The Pancambrian") and is_iron(color_at(tab, vec2(0.9, 0)))
  tab.lose_gpu()
  wait(2500ms)
  expect tab.is_visible("This page needs WebGPU.")
  watch(tab, 4s)
  expect tab.is_visible("The Pancambrian") and is_iron(color_at(tab, vec2(1.04, 0)))
  expect tab.has_text(
    css(".toast"),
    "Voyage {tab.address()["/?seed=".size..]}, resumed in minute 1",
  )
}

test "the hint isn't printed over the heading on a phone that's held sideways" {
  set_time_limit(60m)
  tab = open_page("/?seed=1")
  tab.resize(568, 280)
  wait(200ms)
  expect not tab.bounding_box(css(".age")).overlaps(tab.bounding_box(css(".controls")))
}

// Phones both ways up, with their browsers' bars showing, then larger windows, and phones with no
// bars.
const window_sizes = [
  (320, 480), (360, 560), (390, 660), (540, 240), (568, 280), (640, 280), (667, 330), (740, 290),
  (844, 340), (932, 380), (640, 400), (540, 420), (901, 481), (600, 600), (620, 600), (768, 950),
  (1024, 700), (1280, 500), (1920, 950), (320, 568), (568, 320), (667, 375), (540, 401),
]

test "a long name of an age and the controls all fit in any window, clear of each other" {
  set_time_limit(60m)
  tab = open_page("/?seed=64")
  wait(200ms)
  tab.click("Toss")
  wait(2s)
  expect tab.texts(css("h1"))[0].ends_with("Carbohydriferous")

  expect window_sizes.filter(((width, height)) => not has_room(tab, width, height)) == []
}

fn has_room(tab: BrowserTab, width: Int, height: Int) -> Bool {
  tab.resize(width, height)
  (heading, controls) = (tab.bounding_box(css(".age")), tab.bounding_box(css(".controls")))

  // A later pan's name can take another line.
  spare_line = 14.0
  heading.y + heading.height + spare_line <= controls.y
    and not tab.overflows_horizontally(css(".age, .controls"))
    and tab.bounding_boxes(css(".age > *, .controls button"))
      .all(box => is_in_window(box, width, height))
}

test "on a phone that's 320 pixels wide, held either way, the five buttons are whole in one row" {
  set_time_limit(20m)
  tab = sail_tiny_voyage()
  for (width, height) in [(320, 568), (568, 320)] {
    expect has_room(tab, width, height) and not tab.overflows_horizontally(css(".controls button"))
    expect tab.texts(css(".controls button")) == ["Toss", "Butter", "Sugar", "Hurry", "Log"]
    boxes = tab.bounding_boxes(css(".controls button"))
    expect boxes.all(box => box.y == boxes[0].y and min(box.width, box.height) >= 24.0)
    for k in 1..5 { expect not boxes[k].overlaps(boxes[k - 1]) }
  }
}

test "a browser without a GPU is told what it needs" {
  expect open_tab("/").is_visible("This page needs WebGPU.")
}
