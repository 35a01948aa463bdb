// The ferry and its galley. The page steps this, and draw/scene.stet draws it.
import bytes { Bytes }
import shading { Vec2 }
import ./ages { Age, Picture, end_age, name_of_age }
import ./berries { Berry, handful, roll }
import ./bubble { Bubble }
import ./butter { Pat }
import ./cook { Cook, Tosser }
import ./pan { KeptPan, Pan }
import ./ship { Ship, minute_at, steps_per_second, steps_per_tide }
import ./sugar { Sugar }
import ./weather { Weather, chance }

// The land changes slowly, so it needn't be worked out as often as the sea.
const steps_per_bake = 10
const steps_per_bubble = 480

const melting_steps = 24 * steps_per_second
const most_pats = 4

// The coast and the bubbles go by `cooking_steps`, a clock that stops while a viewer's toss is in
// the air. So no rhythm of taps can keep making them miss their turn.
pub type World {
  pub readonly ship: Ship,
  pub readonly pan: Pan,
  pub readonly cook: Cook = Cook(),
  pub readonly bubble: Bubble? = none,
  pub readonly pats: List<Pat> = [],
  pub readonly ages: List<Age> = [],
  pub readonly berries: List<Berry> = handful(),
  pub readonly sugar: Sugar = Sugar(),
  cooking_steps: Int = 0,
  is_bubble_due: Bool = false,
}

pub fn World.new(seed: u32) -> World {
  var world = World { ship: Ship(seed), pan: Pan(seed) }
  world.begin_age(none)
  world.add_butter()
  world
}

pub fn World.toss(edit self) { @cook.ask_for_toss(:viewer) }

// Drops a pat somewhere along one of the newest ranges.
pub fn World.add_butter(edit self) {
  if @pats.size == most_pats or @cook.flight is not none { return }
  range = @pan.ranges[@pats.size % @pan.ranges.size]
  luck = chance(@ship.seed, :butter, @ship.steps)
  @pats.push(Pat {
    spot: range.summit + range.along * (range.half_length * (luck - 0.5)),
    angle: luck * 40,
  })
}

pub fn World.add_sugar(edit self) {
  // A press does nothing in the air or while the sieve is out, and otherwise starts again.
  spec was = old @sugar.lying
  spec is_ignored = (old @cook).flight is not none or was.steps < 2 * 60
  claim if is_ignored { identical(self, old self) }
  claim if not is_ignored { @sugar.lying.steps == 0 and @sugar.lying.older == was.steps }
  claim identical(self, World { ..old self, sugar: @sugar })

  if @cook.flight is none { @sugar.sift() }
}

pub fn World.step(edit self, helm: Vec2) {
  // The batter runs in every step, by the very tilt that the porthole is then drawn from.
  claim Pan.flow called
  claim every Pan.flow(_, tilt, _) returned _ { identical(tilt, @ship.tilt) }

  // The coast is shaped by the ship's own weather, and each tide in the pan leaves a shoreline.
  claim every Pan.bake(_, wind) returned _ { identical(wind, @ship.wind) }
  claim if @ship.is_tide_turning() and @cook.flight is none { Pan.turn_tide called }

  // The snow keeps the ship's time, no toss leaves any, and no step brings the sieve.
  claim @ship.steps == old @ship.steps + 1
  claim if @cook.flight is none {
    @sugar.lying.steps == min(old @sugar.lying.steps + 1, 40 * 60)
  }

  claim if @cook.flight is none { @sugar.lying.older == old @sugar.lying.older }
  claim if @cook.flight is not none { @sugar.lying.steps == 40 * 60 }

  @ship.step(helm)
  roll(edit @berries, @ship.tilt)
  was_in_pan = @cook.flight is none
  if @cook.step(edit @pan, @ship) is some(tosser) { @begin_age(tosser) }
  if was_in_pan and @cook.flight is not none { end_age(edit @ages, @picture()) }
  @sugar.step(is_in_pan: @cook.flight is none)

  @pan.flow(@ship.tilt, has_land: @cook.flight is none)
  if not @cook.is_tossing_for_viewer() { @cooking_steps += 1 }
  if @cook.flight is not none {
    // A bubble that a viewer's toss flattens rises again after the catch.
    if @bubble is not none and @cook.is_tossing_for_viewer() { @is_bubble_due = true }
    (@bubble, @pats) = (none, [])
    return
  }

  if @ship.steps % steps_per_bake == 0 { @pan.bake(@ship.wind) }
  if @ship.is_tide_turning() { @pan.turn_tide() }
  @spread_coast()
  @swell_bubble()
  @melt_butter()
}

// After the cook's own toss, the coast waits for its new sea. It can't wait after a viewer's, since
// another may come first, and only new land keeps the mountains from filling the country.
fn World.spread_coast(edit self) {
  if @cooking_steps % steps_per_tide != 0 { return }
  if @cook.has_poured_sea() or @ages.last()?.tosser == some(:viewer) { @pan.let_coast_spread() }
}

fn World.begin_age(edit self, tosser: Tosser?) {
  (number, weather) = (@ages.size + 1, Weather.of_wind(@ship.wind))
  minute = minute_at(@ship.steps)
  @ages.push(Age {
    number,
    name: name_of_age(@ship.seed, number, weather),
    weather,
    tosser,
    minute,
  })
}

fn World.picture(self) -> Picture {
  Picture {
    step: @ship.steps,
    pans_outgrown: @pan.pans_outgrown,
    meters_across: @pan.meters_across(),
  }
}

// Whether the latest step ended an age that gets a picture. The land still lies as it did.
pub fn World.is_posing(self) -> Bool { @ages.last()?.picture?.step == some(@ship.steps) }

fn World.melt_butter(edit self) {
  if @cook.is_buttering() { @add_butter() }
  for edit pat in @pats { pat.melted += 1 / F32(melting_steps) }
  @pats.retain(pat => pat.melted < 1)

  // This falls between two bakes, to spread the work over the frames.
  if @ship.steps % steps_per_bake == steps_per_bake / 2 { @pan.creep(@pats, @ship.tilt) }
}

fn World.swell_bubble(edit self) {
  if replace(edit @is_bubble_due, false) or @cooking_steps % steps_per_bubble == 1 {
    @bubble = Bubble(@ship.seed, @cooking_steps / steps_per_bubble, @pan.heart(), @pan.reach())
  }

  var bubble = @bubble.take() else return
  bubble.steps += 1
  if bubble.swelling() < 1 { @bubble = bubble } else { @pan.burst(bubble) }
}

// A world as plain values, which can be stored, and which outlast the GPU.
pub data KeptWorld {
  ship: Ship,
  pan: KeptPan,
  cook: Cook,
  bubble: Bubble?,
  pats: List<Pat>,
  ages: List<Age>,
  berries: List<Berry>,
  cooking_steps: Int,
  is_bubble_due: Bool,
  sugar: Sugar = Sugar(),
}

pub KeptWorld is Bytes

pub fn World.kept(self) -> KeptWorld {
  // Nothing around the pan is left out, even a field that's added later.
  claim identical(result.around(@pan), self)

  KeptWorld {
    ship: @ship,
    pan: await @pan.kept(),
    cook: @cook,
    bubble: @bubble,
    pats: @pats,
    ages: @ages,
    berries: @berries,
    cooking_steps: @cooking_steps,
    is_bubble_due: @is_bubble_due,
    sugar: @sugar,
  }
}

// This is none if its cells aren't those of any pan.
pub fn KeptWorld.resumed(self) -> World? { @around(try @pan.resumed()) }

fn KeptWorld.around(self, take pan: Pan) -> World {
  World {
    ship: @ship,
    pan,
    cook: @cook,
    bubble: @bubble,
    pats: @pats,
    ages: @ages,
    berries: @berries,
    cooking_steps: @cooking_steps,
    is_bubble_due: @is_bubble_due,
    sugar: @sugar,
  }
}
