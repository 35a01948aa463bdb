// Icing sugar, which a sieve sifts over the pancake, and which lies on its peaks as snow.
import bytes { Bytes }
import ./cell { Cell }
import ./flow { Depth }
import ./ship { steps_per_second }

// These are in steps since the press.
pub const first_snow_at = 20
pub const sieve_gone_at = 2 * steps_per_second
const thaw_at = 20 * steps_per_second
const snow_gone_at = 40 * steps_per_second
const thaw_steps = snow_gone_at - thaw_at

// These are in microns. Snow thickens for some way above its line.
pub const snow_line = 15_000
pub const full_snow = 7000

// So are these. A thinner film of batter or syrup isn't drawn, and snow lies on it. Each larger pan
// spreads such a film around the old lakes.
pub const thinnest_batter = 100
pub const thinnest_lake = 700

// The count stops once the snow has gone.
pub type SincePress = i32 where 0 <= it <= snow_gone_at

// `older` is the count that the press before had come to, when this one was made.
pub data Snow { steps: SincePress, older: SincePress }

pub const no_snow = Snow { steps: snow_gone_at, older: snow_gone_at }

pub fn Snow.is_gone(self) -> Bool { @steps == snow_gone_at }

pub fn Snow.is_sifting(self) -> Bool { @steps < sieve_gone_at }

// How much snow is on a cell's upper face, up to `full_snow`. `summit` is the highest land's
// height.
pub inline fn Snow.on(self, cell: Cell, summit: Depth) -> i32 {
  spec is_dry_peak =
    cell.up.height > 15_000 and cell.up.lake < 700 and cell.butter == 0 and cell.batter < 100

  claim 0 <= result <= full_snow
  claim if result > 0 { is_dry_peak and @steps < 40 * 60 }
  claim if is_dry_peak and 2 * 60 <= @steps <= 20 * 60 {
    result == min(cell.up.height - 15_000, full_snow)
  }

  // However low the summit is, it's the last to melt.
  claim if is_dry_peak and cell.up.height == summit and 2 * 60 <= @steps < 40 * 60 { result > 0 }

  if cell.up.lake >= thinnest_lake or cell.butter > 0 or cell.batter >= thinnest_batter { return 0 }
  fresh = unmelted(@steps, cell.up.height, summit)
  if not @is_sifting() { return fresh }
  fallen = fresh * max(@steps - first_snow_at, 0) / (sieve_gone_at - first_snow_at)
  max(fallen, unmelted(@older, cell.up.height, summit))
}

// In the thaw the snow line climbs to the summit. It starts slowly, since most snow lies low.
inline fn unmelted(steps: SincePress, height: Depth, summit: Depth) -> i32 {
  if steps == snow_gone_at { return 0 }
  thawed = max(steps - thaw_at, 0)
  climb = max(summit - snow_line, 0) * thawed / thaw_steps * thawed / thaw_steps
  (height - snow_line - climb).clamp(0, full_snow)
}

// What's lying at a press is all still there until the thaw of the fresh snow.
pub proof fn a_press_takes_no_snow_away(before: Snow, after: Snow, cell: Cell, summit: Depth) {
  require not before.is_sifting(), after.older == before.steps, after.steps <= 20 * 60

  claim after.on(cell, summit) >= before.on(cell, summit)
}

// Once the sieve has left, no place gains snow, and higher land keeps it for at least as long.
pub proof fn it_melts_upward(early: Snow, late: Snow, low: Cell, high: Cell, summit: Depth) {
  require 2 * 60 <= early.steps <= late.steps, low.up.height <= high.up.height
  require high.up.lake < 700, high.butter == 0, high.batter < 100

  claim late.on(low, summit) <= early.on(high, summit)
}

// `shaken_off` is the snow as it lay at the toss, for as long as the pancake is in the air.
pub type Sugar { pub readonly lying: Snow = no_snow, pub readonly shaken_off: Snow = no_snow }

pub Sugar is Bytes

pub fn Sugar.new() -> Sugar { Sugar {} }

pub fn Sugar.sift(edit self) {
  if not @lying.is_sifting() { @lying = Snow { steps: 0, older: @lying.steps } }
}

pub fn Sugar.step(edit self, is_in_pan: Bool) {
  if is_in_pan { @shaken_off = no_snow }
  if @lying.is_gone() { return }
  if is_in_pan { @lying.steps += 1 } else { @shaken_off = replace(edit @lying, no_snow) }
}
