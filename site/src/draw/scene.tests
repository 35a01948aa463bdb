import shading { Vec2, direction, vec2 }
import test_tabs { BrowserTab, TestColor, css, wait }
import ../cook { Cook }
import ../pan { Pan }
import ../ship { Ship }
import ../testing/canvas {
  color_at, color_outside, is_batter, is_crust, is_iron, is_sea_outside, watch, window_layout,
}
import ../testing/page { open_page }

with test_tabs

// The page's world, worked out again so that a test knows where to look.
fn world_after(steps: Int) -> World {
  var twin = World(1)
  for _ in 0..steps { twin.step(Vec2.zero()) }
  twin
}

fn is_butter(color: TestColor) -> Bool { color.r > 240 and color.g > 210 and color.b < 150 }

fn is_glacier(color: TestColor) -> Bool { color.g > 200 and color.g - color.b > 75 }
fn is_syrup(color: TestColor) -> Bool { color.r > 120 and color.g < 120 and color.b < 60 }

test "the first screen shows an island in a sea of batter, on the iron" {
  set_time_limit(60m)
  tab = open_page("/?seed=1")
  watch(tab, 300ms)
  expect is_crust(color_at(tab, vec2(0, 0)))
  expect is_batter(color_at(tab, vec2(-0.75, 0)))
  expect is_iron(color_at(tab, vec2(0.9, 0)))
  expect is_batter(color_at(tab, window_layout.bowl() - vec2(0.17, 0)))
  expect is_butter(color_at(tab, window_layout.butter_dish()))

  mitt = color_at(tab, vec2(1.3, 1.1))
  expect mitt.r > 180 and mitt.r > mitt.g + 40
  berry = color_at(tab, window_layout.berry_dish() + world_after(6).berries[0].at)
  expect berry.r < 120 and berry.b > berry.r + 10
}

test "the batter runs to the side where the sea stands higher in the porthole" {
  set_time_limit(60m)
  tab = open_page("/?seed=1")
  watch(tab, 3500ms)
  expect is_sea_outside(tab, vec2(0.8, -0.2)) and not is_sea_outside(tab, vec2(-0.8, -0.2))
  expect is_batter(color_at(tab, vec2(0.9, 0))) and is_iron(color_at(tab, vec2(-0.85, 0)))
}

test "the batter runs to the bow when the horizon rises, and to the stern when it sinks" {
  set_time_limit(60m)
  (key, is_bow_down) = each(("up", true), ("down", false))
  tab = open_page("/?seed=1")
  tab.key_down(key)
  watch(tab, 2500ms)

  downhill = vec2(0, if is_bow_down { -0.9 } else { 0.9 })
  expect is_batter(color_at(tab, downhill)) and is_iron(color_at(tab, -downhill))
  expect is_sea_outside(tab, vec2(0, -0.2)) == is_bow_down
  expect is_sea_outside(tab, vec2(0, 0.2)) == is_bow_down
}

test "the porthole shows the weather of the voyage in the address" {
  set_time_limit(60m)
  (seed, weather, is_fair) = each((6, "Fresh breeze", true), (10, "Heavy swell", false))
  tab = open_page("/?seed={seed}")
  watch(tab, 300ms)
  expect tab.texts(css(".conditions"))[0].starts_with(weather)

  // Only fair weather has any clear blue sky.
  sky = [-0.4, 0.0, 0.4].map(x => color_outside(tab, vec2(F32(x), -0.65)))
  expect sky.any(color => color.b > color.r + 100) == is_fair
}

test "a tap tosses the pancake into a new age, which the log records and the ladle waters" {
  set_time_limit(60m)
  tab = open_page("/?seed=1")
  watch(tab, 300ms)
  expect tab.texts(css(".age p, h1")) == [
    "Pancake Tides · Age 1",
    "The Pancambrian",
    "Heavy swell. Frying in the skillet, 28 cm across.",
  ]
  expect not is_crust(color_at(tab, vec2(0.68, 0.05)))

  // It looks larger in the air.
  tab.click(css("canvas"))
  watch(tab, 400ms)
  expect is_crust(color_at(tab, vec2(0.68, 0.05)))

  watch(tab, 2400ms)
  expect tab.texts(css(".eyebrow, h1")) == ["Pancake Tides · Age 2", "The Heaving Maplestocene"]
  expect is_batter(color_at(tab, vec2(-0.53, -0.7)))

  // The pancake has twisted, but the sea is still on the downhill side.
  expect is_batter(color_at(tab, vec2(0.9, 0))) and is_iron(color_at(tab, vec2(-0.9, 0.1)))

  // The back of the ladle shows its steel as it tips.
  ladle = color_at(tab, vec2(-0.265, -0.865))
  expect ladle.r > 100 and (ladle.b - ladle.r).abs() < 25

  tab.set_gpu_drawing(false)
  tab.click("Log")
  expect tab.texts(css("dialog h2, dialog small")) == [
    "The log of voyage 1",
    "Tossed by you, in minute 1. Heavy swell.",
    "The first ladleful, in minute 1. Heavy swell.",
  ]

  tab.click("Sail a new voyage")
  wait(300ms)
  expect tab.address() == "/?seed=2" and tab.texts(css("h1")) == ["The Pancambrian"]
  tab.click("Log")
  expect tab.is_visible("The log of voyage 2")
}

test "a bubble leaves a lake, and a pat of butter leaves a glacier on a toasted mountain" {
  set_time_limit(60m)
  twin = world_after(1)
  bubble = twin.bubble else panic("a voyage begins with a bubble")
  (pat, summit) = (twin.pats[0].spot, twin.pan.ranges[0].summit)
  tab = open_page("/?seed=1")
  watch(tab, 800ms)
  expect is_butter(color_at(tab, pat))
  expect color_at(tab, summit + vec2(0.02, 0.03)).g < color_at(tab, vec2(-0.1, 0.3)).g - 40

  // The blister casts a shadow.
  beside_bubble = bubble.spot + vec2(0.65, 0.75) * bubble.radius
  flat = color_at(tab, beside_bubble)
  watch(tab, 3s)
  expect color_at(tab, beside_bubble).g < flat.g - 20
  expect not is_syrup(color_at(tab, bubble.spot))

  // Hurrying makes ten seconds of this.
  tab.click("Hurry")
  around_pat = List.filled_by(12, k => pat + direction(F32(k) * 0.5236) * 0.075)
  expect not around_pat.any(at => is_glacier(color_at(tab, at)))
  watch(tab, 2500ms)
  expect is_syrup(color_at(tab, bubble.spot))
  expect around_pat.any(at => is_glacier(color_at(tab, at)))
}

// Follows the page's pancake through its tosses, without working out its tides.
data Follower { ship: Ship, pan: Pan, cook: Cook = Cook() }

fn Follower.watch_until(edit self, tab: BrowserTab, steps: Int) {
  watch(tab, 1s * (steps - @ship.steps) / 60)
  while @ship.steps < steps {
    @ship.step(Vec2.zero())
    _ = @cook.step(edit @pan, @ship)
  }
}

fn Follower.toss(edit self, tab: BrowserTab) {
  tab.click("Toss")
  @cook.ask_for_toss(:viewer)
}

// The color of the pancake at a place that's measured from its heart, as it first lay.
fn Follower.color_of(self, tab: BrowserTab, place: Vec2) -> TestColor {
  (pose, part) = (Pose(@pan, @cook), place * vec2(1, @pan.side))
  offsets = List.filled_by(200 * 200, k => vec2(F32(k % 200), F32(k / 200)) / 100 - 1)
  offset = offsets.min_by(at => (pose.part_at(at) - part).length()) else panic("there are offsets")
  color_at(tab, pose.center + offset)
}

test "a lake turns out of sight halfway through a toss, and comes back halfway through the next" {
  set_time_limit(60m)
  lake = (world_after(1).bubble else panic("a voyage begins with a bubble")).spot
  var follower = Follower { ship: Ship(1), pan: Pan(1) }
  tab = open_page("/?seed=1")
  follower.watch_until(tab, 246)
  for is_lake_up in [true, false] {
    start = copy follower.ship.steps
    follower.toss(tab)
    for (steps, has_turned) in [(18, false), (84, true), (120, true)] {
      follower.watch_until(tab, start + steps)
      expect is_crust(follower.color_of(tab, lake))
      expect is_syrup(follower.color_of(tab, lake)) == (is_lake_up != has_turned)
    }
  }
}

test "a tap while the ladle is out tosses again, and the ladle is pouring just after the catch" {
  set_time_limit(60m)
  var follower = Follower { ship: Ship(1), pan: Pan(1) }
  tab = open_page("/?seed=1")
  for step in [18, 180] {
    follower.watch_until(tab, step)
    follower.toss(tab)
  }

  follower.watch_until(tab, 288)
  expect tab.is_visible("Pancake Tides · Age 3") and follower.cook.since_catch < 10
  splash = follower.cook.pan_shift + follower.cook.ladle.target()
  steel = color_at(tab, splash + vec2(0.32, -0.21))
  expect steel.r > 100 and (steel.b - steel.r).abs() < 25
  expect is_batter(color_at(tab, splash + vec2(-0.06, 0.04)))

  tab.set_gpu_drawing(false)
  tab.click("Log")
  expect tab.texts(css("dialog small")).count(entry => entry.starts_with("Tossed by you")) == 2
}

test "the buttons drop butter and toss the pancake" {
  set_time_limit(60m)
  range = world_after(0).pan.ranges[1]
  ridge =
    List.filled_by(9, k => range.summit + range.along * (range.half_length * (F32(k) / 8 - 0.5)))
  tab = open_page("/?seed=1")
  watch(tab, 300ms)
  expect not ridge.any(at => is_butter(color_at(tab, at)))

  tab.click("Butter")
  watch(tab, 700ms)
  expect ridge.any(at => is_butter(color_at(tab, at)))

  tab.click("Toss")
  watch(tab, 2s)
  expect tab.is_visible("Pancake Tides · Age 2")
}
