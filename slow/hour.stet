// Sails a whole voyage on the CPU, and prints how each age turned out. It exits with 1 if a rule
// was broken, or if an age didn't look delicious. README.md says how to run it.
import cli
import shading { Vec2, direction }
import /site/src/cell { Cell }
import /site/src/pan { Pan }
import /site/src/ship { steps_per_second }
import /site/src/testing/cells { cells_of, has_endured, is_within_reach, land_area }
import /site/src/world { World }
import ./tasting { Measure, Viewer, visible_butter }

// Checks an hour of Pancake Tides.
data Options {
  seed: u32 = 1,            // which voyage to sail
  meddle: Bool,             // tap every twenty seconds, add butter and lean the ship
  tap_every: Duration?,     // tap at this interval, such as 7s or 500ms
  tap_for: Duration?,       // stop those taps after this long, and see that the country recovers
  sail_for: Duration = 1h,  // how long the voyage lasts
}

Options is cli.Cli

// `new_pan_at` is the step at which the latest larger pan came in, and `buttered` has each minute
// in which there was butter on the land.
type Voyage {
  options: Options,
  world: World,
  faults: List<Text> = [],
  new_pan_at: Int? = none,
  buttered: Set<Int> = Set(),
}

fn main() -> u8 {
  options = cli.read<Options>("hour") catch e { return cli.report(e) }
  var voyage = Voyage { options, world: World(options.seed) }
  voyage.sail()
  for fault in voyage.faults { Console.print("FAILED: {fault}") }
  if not voyage.faults.is_empty() { return 1 }
  Console.print("The voyage passed.")
  0
}

fn steps_in(time: Duration) -> Int { max(time.ms() * steps_per_second / 1000, 1) }

fn Voyage.sail(edit self) {
  Console.print("age" + Measure.all.map(measure => measure.name.pad_start(11)).join(""))
  @sail_until(min(@options.tap_for else @options.sail_for, @options.sail_for))
  if @world.ship.steps < steps_in(@options.sail_for) {
    @ease_off()
  } else {
    @check_that_it_formed()
  }

  (ages, pans) = (@world.ages.size, @world.pan.pans_outgrown)
  Console.print("There were {ages} ages, and it outgrew {pans} pans.")
  if ages < @options.sail_for.ms() / 60_000 { @faults.push("there were only {ages} ages") }
}

fn Voyage.sail_until(edit self, time: Duration) {
  while @world.ship.steps < steps_in(time) { @live_an_age() }
}

// Taps that are 6.7 seconds apart leave the pancake five in the pan.
fn Options.taps_quickly(self) -> Bool {
  @tap_every is some(interval) and steps_in(interval) < steps_in(6.667s)
}

fn Voyage.check_that_it_formed(edit self) {
  if @options.taps_quickly() { return }
  (minutes, pans) = (@options.sail_for.ms() / 60_000, @world.pan.pans_outgrown)
  pans_an_hour = if @options.tap_every is none { 10 } else { 8 }
  if pans < pans_an_hour * minutes / 60 { @faults.push("it outgrew only {pans} pans") }
  if @options.tap_every is none { return }

  cells = cells_of(@world.pan)
  lakes = Measure.lakes.of_age(cells, cells)
  if lakes < 1.0 {
    @faults.push("lakes were only {lakes.to_fixed(1)}% at the end")
  }

  for minute in 1..minutes {
    if not @buttered.has(minute) { @faults.push("there was no butter in minute {minute + 1}") }
  }
}

// Sails the rest of the voyage, after the last tap. The coarser cells of a larger pan add a little
// to any area, so only a gain of a quarter counts.
fn Voyage.ease_off(edit self) {
  tapped = copy @world.pan
  @sail_until(@options.sail_for)
  if in_real_size(@world.pan, cell => cell.is_land())
      <= in_real_size(tapped, cell => cell.is_land()) * 1.25 {
    @faults.push("the land didn't spread once the taps had stopped")
  }

  if in_real_size(@world.pan, has_lake) <= in_real_size(tapped, has_lake) * 1.25 {
    @faults.push("there were no new lakes once the taps had stopped")
  }
}

fn has_lake(cell: Cell) -> Bool { cell.up.lake > 0 or cell.down.lake > 0 }

// The area of some cells, in a unit that's the same for every pan.
fn in_real_size(pan: Pan, counts: fn(Cell) -> Bool) -> F64 {
  F64(cells_of(pan).count(counts)) * pan.meters_across().powi(2)
}

// Steps the world from one catch to the next.
fn Voyage.live_an_age(edit self) {
  (age, pans, first) = (@world.ages.size, copy @world.pan.pans_outgrown, cells_of(@world.pan))
  while @world.cook.flight is none { @step() }
  (last, area) = (cells_of(@world.pan), land_area(@world.pan))
  var faults = @taste(first, last)
  if not has_all_endured(first, last) { faults.push("some land sank, grew paler or lost its lake") }
  if not is_within_reach(@world.pan) { faults.push("the land spread beyond its reach") }

  while @world.cook.flight is not none { @step() }
  if @world.pan.pans_outgrown != pans {
    @new_pan_at = @world.ship.steps
  } else if land_area(@world.pan) < area {
    faults.push("the catch lost some land")
  }

  for fault in faults { @faults.push("in age {age}, {fault}") }
}

fn Voyage.step(edit self) {
  now = copy @world.ship.steps
  if now > steps_in(@options.sail_for + 100s) { panic("an age never ended") }
  if @is_tap_due() { @world.toss() }
  if @options.meddle { meddle(edit @world) } else { @world.step(Vec2.zero()) }
  if now % steps_per_second == 0
      and cells_of(@world.pan).any(cell => cell.butter > visible_butter) {
    @buttered.add(now / steps_in(1m))
  }
}

fn Voyage.is_tap_due(self) -> Bool {
  interval = @options.tap_every else return false
  now = @world.ship.steps + 1
  if @options.tap_for is some(time) and now > steps_in(time) { return false }
  now % steps_in(interval) == 0
}

fn meddle(edit world: World) {
  (round, steps) = (world.ship.steps / steps_in(20s), world.ship.steps % steps_in(20s))
  if steps == steps_in(10s) { world.add_butter() }
  if steps == steps_in(19s) { world.toss() }
  world.step(if round % 3 == 1 { direction(F32(round)) } else { Vec2.zero() })
}

// Whose limits apply to the age that has just ended. Once the taps have stopped, the country has
// until the last age to recover.
fn Voyage.viewer(self) -> Viewer {
  is_last_age = @world.ship.steps + steps_in(2s) >= steps_in(@options.sail_for)
  has_recovered = is_last_age and (@options.tap_for else @options.sail_for) < @options.sail_for
  if @options.tap_every is not none and not has_recovered { return :tapping }
  if @options.meddle { :meddling } else { :watching }
}

fn Voyage.taste(self, first: [Cell], last: [Cell]) -> List<Text> {
  // A larger pan comes in empty, and under quick taps may take ten seconds to get its sea.
  is_pan_new = @new_pan_at is some(step) and @world.ship.steps < step + steps_in(10s)

  var row = "{@world.ages.size}".pad_start(3), faults = List<Text>()
  for measure in Measure.all {
    value = measure.of_age(first, last)
    row.add(value.to_fixed(1).pad_start(11))
    if measure == :sea and is_pan_new and @options.taps_quickly() { continue }
    if not measure.allows(value, @viewer()) {
      faults.push("{measure.name} was {value.to_fixed(1)}%")
    }
  }

  Console.print(row)
  faults
}

fn has_all_endured(first: [Cell], last: [Cell]) -> Bool {
  for k, cell in last {
    if not (has_endured(first[k].up, cell.up) and has_endured(first[k].down, cell.down)) {
      return false
    }
  }

  true
}
