// Leaves voyage 7 alone for 570 seconds in a real pan, and checks its keeping and its pictures. It
// exits with 1 if a check fails. README.md says how to run it.
import shading { Vec2, direction, vec2 }
import /site/src/draw/portrait { portrait_of }
import /site/src/grid { cell_at }
import /site/src/ship { steps_per_second }
import /site/src/testing/cells { cells_of }
import /site/src/testing/junctures { Juncture, is_at }
import /site/src/testing/portraits { shows_iron, shows_syrup }
import /site/src/testing/worlds { brought_back }
import /site/src/world { World }
import ./checks { Checks }

// `lakes` are the places of age 2's, measured from the pancake's heart.
type Voyage {
  world: World,
  untried: List<Juncture> = Juncture.all,
  lakes: List<Vec2> = [],
  pictures: Int = 0,
  checks: Checks = Checks(),
}

fn main() -> u8 {
  var voyage = Voyage { world: World(7) }
  while voyage.world.ship.seconds() < 570.0 { voyage.step() }
  (ages, pans) = (voyage.world.ages.size, voyage.world.pan.pans_outgrown)
  voyage.checks.check("it was kept at all five moments", voyage.untried.is_empty())
  voyage.checks.check("it's in age 11, in the griddle", ages == 11 and pans == 2)
  voyage.checks.check("ten ages have pictures", voyage.pictures == 10)
  voyage.checks.exit_code()
}

fn Voyage.step(edit self) {
  @world.step(Vec2.zero())
  if @untried.find_where(juncture => is_at(@world, juncture, :halfway)) is some(k) {
    juncture = @untried.remove(k)
    @checks.check("kept at {juncture.name}, it has the same future", has_same_future(@world))
  }

  if @world.bubble is some(bubble) and bubble.steps == 1 and @world.ages.size == 2 {
    @lakes.push(bubble.spot - @world.pan.heart())
  }

  if @world.is_posing() { @look_at_picture() }
}

fn has_same_future(world: World) -> Bool {
  (one, other) = (after_meddling(world), after_meddling(brought_back(world)))
  cells_of(one.pan) == cells_of(other.pan) and one.kept() == other.kept()
}

fn after_meddling(take world: World) -> World {
  for step in 0..20 * steps_per_second {
    if step % 500 == 499 { world.toss() }
    world.step(direction(F32(step / 90)))
  }

  world
}

fn Voyage.look_at_picture(edit self) {
  @pictures += 1
  (pan, age) = (copy @world.pan, @world.ages.size)
  pixels = portrait_of(pan).items()
  if age == 1 {
    is_small =
      [vec2(0.7, 0), vec2(-0.7, 0), vec2(0, 0.7), vec2(0, -0.7)].all(at => shows_iron(pixels, at))
    @checks.check(
      "age 1's picture is of a small island",
      is_small and not shows_iron(pixels, Vec2.zero()),
    )
  }

  // Not every bubble can rise.
  if age == 2 {
    @lakes.retain(lake => cell_at(pan.cells, pan.heart() + lake).up.lake > 2000)
  }

  if age is 2 | 4 {
    are_shown = @lakes.all(lake => shows_syrup(pixels, pan.to_picture(pan.heart() + lake)))
    @checks.check(
      "age {age}'s picture has age 2's {@lakes.size} lakes",
      are_shown and @lakes.size > 0,
    )
  }
}
