// What the viewer has asked for with a tap or a button, which waits here for the world's next step.
import ./world { World }

const hurried_pace = 4

// This lasts from one voyage to the next.
pub var is_hurried = false

// How many steps the world takes in the time of one.
pub live speed = if @is_hurried { hurried_pace } else { 1 }

data Waiting { toss: Bool = false, butter: Bool = false, sugar: Bool = false }

var waiting = Waiting {}

pub fn toss() { @waiting.toss = true }
pub fn add_butter() { @waiting.butter = true }
pub fn add_sugar() { @waiting.sugar = true }
pub fn switch_pace() { @is_hurried = not @is_hurried }

pub fn forget() { @waiting = Waiting {} }

pub fn carry_out(edit world: World) {
  if replace(edit @waiting.toss, false) { world.toss() }
  if replace(edit @waiting.butter, false) { world.add_butter() }
  if replace(edit @waiting.sugar, false) { world.add_sugar() }
}
