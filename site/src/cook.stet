// The cook, who tosses the pancake, catches it and keeps the sea topped up.
import bytes { Bytes }
import shading { Vec2, mix, smoothstep }
import ./flight { Flight }
import ./grid { pan_radius }
import ./ladle { Ladle, approach_steps, slowest_pour }
import ./lie { most_skew }
import ./pan { Pan }
import ./ship { Ship, steps_per_second }

// The cook's routine, in steps since the last catch.
const settled_at = 16
const first_ladle_at = 20
const sea_poured_at = 4 * steps_per_second
const ladle_empty_at = first_ladle_at + approach_steps + slowest_pour
const soonest_butter_at = 2 * steps_per_second
const butter_at = 7 * steps_per_second
const second_ladle_at = 28 * steps_per_second
const toss_at = 54 * steps_per_second

pub type Tosser = cook | viewer

// `pan_shift` is how far the cook has moved the pan off the burner. The voyage begins partway
// through the routine, so that there's soon a toss to see. `last_rest` is how many steps the
// pancake lay in the pan before the latest toss.
pub type Cook {
  pub readonly flight: Flight? = none,
  pub readonly pan_shift: Vec2 = Vec2.zero(),
  pub readonly ladle: Ladle = Ladle(),
  pub readonly since_catch: Int = 20 * steps_per_second,
  last_rest: Int = toss_at,
  tosser: Tosser? = none,
}

pub Cook is Bytes

pub fn Cook.new() -> Cook { Cook {} }

// This does nothing if the pancake is in the air already.
pub fn Cook.ask_for_toss(edit self, tosser: Tosser) {
  if @tosser is none { @tosser = tosser }
}

pub fn Cook.has_poured_sea(self) -> Bool { @since_catch >= sea_poured_at }

// The cook butters the new mountains once in each age, and sooner if the last age was a short one.
pub fn Cook.is_buttering(self) -> Bool {
  @since_catch == (@last_rest / 2).clamp(soonest_butter_at, butter_at)
}

pub fn Cook.is_tossing_for_viewer(self) -> Bool { @flight is not none and @tosser == some(:viewer) }

// Where the pancake's heart is in the picture, while it lies in the pan.
pub fn Cook.place_of_heart(self, pan: Pan) -> Vec2 { @pan_shift + pan.to_picture(pan.heart()) }

// Returns who tossed the pancake, if it was caught in this step.
pub fn Cook.step(edit self, edit pan: Pan, ship: Ship) -> Tosser? {
  // A toss lasts under two seconds, and ends in no way but a landing in the pan.
  spec steps_left = (old @flight)?.steps_left() else (2 * steps_per_second)
  claim if @flight is some(flight) { 0 < flight.steps_left() < steps_left }
  claim if old @flight is not none and @flight is none { Pan.land called }

  @ladle.step(edit pan)
  if @flight is not none { return @follow_flight(edit pan, ship) }
  @tend(edit pan, ship)
  none
}

fn Cook.tend(edit self, edit pan: Pan, ship: Ship) {
  @since_catch += 1
  @pan_shift *= 0.94
  if @since_catch <= settled_at {
    pan.rumple(1 / F32(settled_at))
    return
  }

  if @since_catch == first_ladle_at and not @is_rushed() { @ladle.fetch(edit pan) }
  if @since_catch == second_ladle_at { @ladle.fetch(edit pan) }
  if @since_catch >= toss_at { @ask_for_toss(:cook) }
  if @tosser is not none {
    @ladle.put_away()
    @last_rest = @since_catch
    @flight = Flight(@place_of_heart(pan), ship.tilt)
  }
}

// Each landing soaks up some of the sea. If a toss comes too soon for the ladle to make that good,
// the cook has it ready at the next catch, and empties it in no more time than that age lasted.
fn Cook.is_rushed(self) -> Bool { @last_rest < ladle_empty_at }

fn Cook.follow_flight(edit self, edit pan: Pan, ship: Ship) -> Tosser? {
  var flight = try @flight.take()
  flight.step(ship.tilt)
  @pan_shift = @pan_shift.mix(pan_place_under(flight), smoothstep(0, 1, flight.progress()))
  if @is_rushed() and flight.lands_in(approach_steps) {
    @ladle.fetch(edit pan, pour_steps: min(@last_rest, slowest_pour))
  }

  if not flight.is_over() {
    @flight = flight
    return none
  }

  pan.land(flight.position() - @pan_shift, flight.twist)
  if pan.lie.fills_pan() { pan.change_for_larger() }

  // Only now is it known how much of the sea is left.
  if @is_rushed() { pan.fill_ladle() }
  pan.plan_ranges(flight.drift, @force_of_landing(ship))
  @since_catch = 0
  @tosser.take()
}

// A pancake rumples more in a rough sea, and less if it has had little time to rise.
fn Cook.force_of_landing(self, ship: Ship) -> F32 {
  mix(0.45, 1, ship.wind) * (F32(rise_after(@since_catch)) / fully_risen)
}

const fully_risen = 2 * toss_at
const rested_at = 20 * steps_per_second

// How far a pancake has risen after some steps in the pan. It rises steadily from nothing until
// it has rested, and then more slowly.
fn rise_after(rest: Int) -> Int {
  claim if rest > 0 { result > 0 }
  claim if rest == toss_at { result == fully_risen }

  // A toss every twenty seconds leaves 1,100 steps in the pan. However that time is cut up, it's
  // worth no more than 67% of the cook's own toss.
  claim if rest >= 0 { result * 1100 * 100 <= rest * fully_risen * 67 }

  min(toss_at + rest, rest * (toss_at + rested_at) / rested_at)
}

// The cook moves the pan no further than the catch needs, so the pancake lands off center.
fn pan_place_under(flight: Flight) -> Vec2 {
  slack = F32(most_skew) / pan_radius
  flight.position() * (1 - slack / max(flight.position().length(), slack))
}
