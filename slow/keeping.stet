// Leaves voyage 7 alone for 570 seconds in a real pan, and checks its keeping and its pictures. It
// exits with 1 if a check fails. README.md says how to run it.
import shading { Vec2, direction, vec2 }
import /site/src/draw/iron { rim_radius }
import /site/src/draw/portrait { portrait_of, portrait_size }
import /site/src/grid { cell_at }
import /site/src/record { Label, record_of, voyage_in }
import /site/src/ship { steps_per_second }
import /site/src/world { World }

type Juncture = top_of_toss | change_of_pan | ladle_pouring | bubble_swelling | butter_melting

fn is_at(juncture: Juncture, world: World) -> Bool {
  match juncture {
    :top_of_toss => world.cook.flight?.progress() == some(0.5)
    :change_of_pan => world.cook.flight?.progress() == some(0.5) and world.pan.lie.fills_pan()
    :ladle_pouring => world.cook.ladle.is_pouring() and world.cook.ladle.poured() > 0.5
    :bubble_swelling => world.bubble is some(bubble) and bubble.swelling() > 0.5
    :butter_melting => world.pats.any(pat => pat.melted > 0.5)
  }
}

// `lakes` are the places of age 2's, measured from the pancake's heart.
type Voyage {
  world: World,
  untried: List<Juncture> = Juncture.all,
  lakes: List<Vec2> = [],
  pictures: Int = 0,
  has_failed: Bool = false,
}

fn main() -> u8 {
  var voyage = Voyage { world: World(7) }
  while voyage.world.ship.seconds() < 570.0 { voyage.step() }
  (ages, pans) = (voyage.world.ages.size, voyage.world.pan.pans_outgrown)
  voyage.check("it was kept at all five moments", voyage.untried.is_empty())
  voyage.check("it's in age 11, in the griddle", ages == 11 and pans == 2)
  voyage.check("ten ages have pictures", voyage.pictures == 10)
  if voyage.has_failed { 1 } else { 0 }
}

fn Voyage.check(edit self, what: Str, holds: Bool) {
  Console.print("{if holds { "ok" } else { "FAILED" }}: {what}")
  if not holds { @has_failed = true }
}

fn Voyage.step(edit self) {
  @world.step(Vec2.zero())
  if @untried.find_where(juncture => is_at(juncture, @world)) is some(k) {
    juncture = @untried.remove(k)
    @check("kept at {juncture.name}, it has the same future", has_same_future(@world))
  }

  if @world.bubble is some(bubble) and bubble.steps == 1 and @world.ages.size == 2 {
    @lakes.push(bubble.spot - @world.pan.heart())
  }

  if @world.is_posing() { @look_at_picture() }
}

fn has_same_future(world: World) -> Bool {
  kept = world.kept()
  (_, read_back) = voyage_in(record_of(Label(kept, Clock.now()), kept), 7) else return false
  resumed = read_back.resumed() else return false
  (one, other) = (after_meddling(world), after_meddling(resumed))
  one.pan.cells.cells.items() == other.pan.cells.cells.items() and one.kept() == other.kept()
}

fn after_meddling(take world: World) -> World {
  for step in 0..20 * steps_per_second {
    if step % 500 == 499 { world.toss() }
    world.step(direction(F32(step / 90)))
  }

  world
}

fn Voyage.look_at_picture(edit self) {
  @pictures += 1
  (pan, age) = (copy @world.pan, @world.ages.size)
  pixels = portrait_of(pan).items()
  if age == 1 {
    is_small =
      [vec2(0.7, 0), vec2(-0.7, 0), vec2(0, 0.7), vec2(0, -0.7)].all(at => is_iron(pixels, at))
    @check("age 1's picture is of a small island", is_small and not is_iron(pixels, Vec2.zero()))
  }

  // Not every bubble can rise.
  if age == 2 {
    @lakes.retain(lake => cell_at(pan.cells, pan.heart() + lake).up.lake > 2000)
  }

  if age is 2 | 4 {
    are_shown = @lakes.all(lake => is_syrup(pixels, pan.to_picture(pan.heart() + lake)))
    @check("age {age}'s picture has age 2's {@lakes.size} lakes", are_shown and @lakes.size > 0)
  }
}

fn color_at(pixels: [u32], at: Vec2) -> (u32, u32, u32) {
  place = (at / rim_radius + 1) / 2 * portrait_size
  pixel = pixels[place.y.to_int_clamped() * portrait_size + place.x.to_int_clamped()]
  (pixel & 255, (pixel >> 8) & 255, (pixel >> 16) & 255)
}

fn is_iron(pixels: [u32], at: Vec2) -> Bool { color_at(pixels, at).0 < 100 }

fn is_syrup(pixels: [u32], at: Vec2) -> Bool {
  (red, green, blue) = color_at(pixels, at)
  red > 120 and green < 120 and blue < 60
}
